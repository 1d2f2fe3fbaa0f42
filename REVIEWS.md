# Reviews

## 2027-01-08, of 7ebbac4

I tried the released page in Chromium, and found one bug.

### Bug: a press can be lost, without a word, when it finishes an entry

**Input.** Open the sample in a window that's 1,190 by 1,000 pixels. Copy the manager's note, and go
back to Customer. Type 600 as the Task chair's price, and without pressing Enter, click the middle of
**Copy the revised quote**.

**The right answer** is that the customer's copy is on the clipboard, with the chair at $600.00.
README.md says that copying and Mark as sent take in an unfinished entry first, and in most windows
they do.

**What it did.** The chair was locked at $600.00, the button moved up 31 pixels during the press, and
nothing was copied. The only sign is that "Copied." doesn't appear. The clipboard still had the
manager's note, with her costs and floors, for her to paste to the customer. A second press works.

The same happens with other buttons and widths, each from the sample and without Enter:

| Width | Entry | Press | What it did |
|-|-|-|-|
| 1,190 | 600 for the Task chair | Mark as sent | Recorded no offer, so later prices have no ceiling |
| 940 to 1,196 | 20 as the largest discount | Stop short of approval | Didn't choose it |
| 1,024 | 60 as the smallest margin | Add a line | Missed the button |
| 320 and 340 | 70,000 as their number | Copy the revised quote | Missed the button |
| 320, by touch | 70,000 as their number | Mark as sent | Neither asked nor recorded |

### For the owner to decide

These may be deliberate, but each could cost her something. "The desks and chairs" are 10 desks (list
1,000, cost 500, floor 800, First) and 20 chairs (500, 250, 400, Next). Steps are Tidy throughout.

1. **Another tab can end the Undo that New quote promises.** Its question says "Undo brings it back,
   until you reload or leave." Agree, and then type a customer's name in a second tab. Undo is now
   unavailable in the first, and the old quote and its offers are gone for good.
2. **Stop short can miss a number that she could meet by herself.** With the desks and chairs, a
   largest discount of 4.8% and a number of 19,060, it gives $19,100.00, "Still $40.00 over", and no
   Land exactly. Go to their number and then Land exactly meets it, with no approval.
3. **Land exactly is all or nothing, however much is at stake.** With 100,000 bolts (list 10, cost 5,
   floor 8) and a number of 959,900, they're $9.50, which is $9,900.00 under. The button is
   unavailable, though $9.59 would keep $9,000.00 of that.
4. **Revising again can lose an exact landing.** Take 24 at 1,230 (First), 5 at 1,340 (Last) and 100
   at 1,660 (Next), with floors at 80% of list. Enter 194,300 and land exactly. Go to their number
   then moves two prices, and ends $104.00 under. That happened in 2 of 583 generated landings.
5. **The steps can end under a number that tidy prices would meet.** Take 24 at 1,500 and 100 at 970,
   both Last, with floors at 80%. A number of 116,100 ends $120.00 under, though $1,400 and $825 meet
   it. Land exactly does recover this one.
6. **A line that's removed and added again can rise over its sent price.** Send the desks at $900,
   remove them, add them again and enter 19,500. They're $950, with no warning.
7. **A change of currency rewrites an offer in the customer's copy.** After sending $19,000.00 and
   choosing Euros, the next copy says "Changes since our offer of €19,000.00".

### What I tried, and found sound

- 6,000 random changes on the page, with amounts up to the limits. After each, a separate model
  checked the floors, ceilings, locks, total, gap, approval, the line that Land exactly names, and the
  sum of the listed changes.
- Quotes of 200 lines in six shapes, with each size of step. No revision took over 30 ms.
- Pasted rows with quotation marks, formulas, split numbers, repeated headings and Hebrew, and
  pasting the page's own rows back. Mistyped prices and limits.
- Double presses, Ctrl+Z inside a form, 21 offers, and removing the only line on the table's last page.
- Two tabs, going Back to a tab that had missed a change, full storage and a saved quote cut short.

## 2027-01-08, second review, of 41f447d

I tried the released page in Chromium, where the review above hadn't looked, and found three bugs.
Touch was Chromium's emulation, and not a real phone. The bug above hasn't been mended yet.

### Bug 1: by touch, a dragged counteroffer is thrown away as it's copied or marked as sent

**Input.** Open the sample on a touch screen that's 390 by 844 pixels. Tap their number and type
72000, without Enter. Drag the handle 40 pixels to the right with a finger. The total and the preview
of the copy both say $75,050.00. Scroll down, and tap **Copy the revised quote**.

**The right answer** is a copy of the counteroffer that she dragged to, against their number of
$72,000.00, since the drag came after the typing. With a mouse, or after Enter, her drag stands.

**What it did.** It said "Copied.", and the clipboard had "Total: $72,000.00" and "It meets your
figure". That gives away $3,050.00 more than the page showed as she pressed. **Mark as sent** in its
place records offer 1 at $72,000.00, without a question. Copying did the same at 360 and 820 pixels.

Until that tap, the verdict also gives the wrong gap. It says "Still $2,050.00 over their number"
beside 72000 and $75,050.00.

A price goes the same way. Type 600 for the Task chair without Enter, and make the same drag. The
prices that are shown then come to $73,450.00, under a total of $75,050.00. The tap on Copy revises
the quote again, and the desks go from $1,090.00 to $1,149.00.

### Bug 2: by touch, scrolling the page can revise the quote

**Input.** Open the sample on the same screen, where the track is just below the middle. Put a finger
on the middle of the track, away from the handle, and swipe straight up by 300 pixels to see the lines.

**The right answer** is that the page scrolls, and the total is still $73,000.00. She moved nothing
along the track, and meant only to scroll.

**What it did.** The page scrolled, and the quote was revised to $71,400.00 and saved. That's
$1,600.00 under their number, and the total had scrolled out of sight. The total changed in the same
way at 360 and 820 pixels. A swipe from near the track's left end put every unlocked line at its
floor, for $66,616.00. One Undo takes it back, if she notices before a reload.

### Bug 3: taking back typing with Ctrl+Z locks a price, or throws away a dragged total

**Input.** In the sample, select the Task chair's price, type 600, press Ctrl+Z, and press Tab.

**The right answer** is that nothing changes, since she took back all that she typed.

**What it did.** The chair was locked at $590.00. A number of 67,000, which the sample meets exactly,
then ends "Still $1,616.00 over". Typing 600, Enter and Ctrl+Z twice also locks it once the field is
left, and Redo is then unavailable.

In their number it costs money. Drag the sample to $74,800.00, type 7 over their number, and press
Ctrl+Z. The page is as it was, at $74,800.00. Click Copy the revised quote, and the copy's total is
$73,000.00.

### For the owner to decide

These follow on from the seven above.

8. **A pasted Total row becomes a line.** Under the desks and chairs, a row of column sums, `Total, 30,
   1500, 750, 1200` with tabs between, is added as 30 units. The only signs are "3 lines, coming to
   $65,000.00 at list" before she adds them, and the line itself.
9. **Pasted priorities are dropped unless their heading is Priority.** The page's own table heads that
   column "Discount". Paste the desks as Last and the chairs as First under that heading, and both are
   Next, without a word. A number of 19,000 then takes the desks down to $950.
10. **Changing the customer's name keeps the offers.** Mark the sample as sent, enter 72,000, and type
    another customer's name. Their copy lists the changes since the first customer's offer.

### What I tried, and found sound

- The handle's place at every notch of four quotes, of $20,000 to $1,050,000, at 19 widths from 320 to
  1,280 pixels. It never shifted.
- 200 lines with long names and 20 offers, which is 1.75 million characters when saved. It reloaded
  with the same total, and a move of the handle took about a tenth of a second.
- A number of 1,234,567,890,123,456.77 through a reload, a quote whose only line is free, and a saved
  quote without the fields that later versions added.
- Names with markup, emoji, half an emoji, a NUL or a leading `+`, `@` or `'`, through a reload and
  the spreadsheet rows.
- German, Arabic and Thai browsers, with the limits typed both ways, and an offer's date at UTC+14
  and UTC−11.
- Sorting by priority, and a reload or Back with a slow script, which changed nothing that was saved.
