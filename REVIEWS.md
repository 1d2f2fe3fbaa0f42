# Reviews

## 2027-01-08, of 7ebbac4

I tried the released page in Chromium, and found one bug.

### Bug: a press can be lost, without a word, when it finishes an entry

**Input.** Open the sample in a window that's 1,190 by 1,000 pixels. Copy the manager's note, and go
back to Customer. Type 600 as the Task chair's price, and without pressing Enter, click the middle of
**Copy the revised quote**.

**The right answer** is that the customer's copy is on the clipboard, with the chair at $600.00.
README.md says that copying and Mark as sent take in an unfinished entry first, and in most windows
they do.

**What it did.** The chair was locked at $600.00, the button moved up 31 pixels during the press, and
nothing was copied. The only sign is that "Copied." doesn't appear. The clipboard still had the
manager's note, with her costs and floors, for her to paste to the customer. A second press works.

The same happens with other buttons and widths, each from the sample and without Enter:

| Width | Entry | Press | What it did |
|-|-|-|-|
| 1,190 | 600 for the Task chair | Mark as sent | Recorded no offer, so later prices have no ceiling |
| 940 to 1,196 | 20 as the largest discount | Stop short of approval | Didn't choose it |
| 1,024 | 60 as the smallest margin | Add a line | Missed the button |
| 320 and 340 | 70,000 as their number | Copy the revised quote | Missed the button |
| 320, by touch | 70,000 as their number | Mark as sent | Neither asked nor recorded |

### For the owner to decide

These may be deliberate, but each could cost her something. "The desks and chairs" are 10 desks (list
1,000, cost 500, floor 800, First) and 20 chairs (500, 250, 400, Next). Steps are Tidy throughout.

1. **Another tab can end the Undo that New quote promises.** Its question says "Undo brings it back,
   until you reload or leave." Agree, and then type a customer's name in a second tab. Undo is now
   unavailable in the first, and the old quote and its offers are gone for good.
2. **Stop short can miss a number that she could meet by herself.** With the desks and chairs, a
   largest discount of 4.8% and a number of 19,060, it gives $19,100.00, "Still $40.00 over", and no
   Land exactly. Go to their number and then Land exactly meets it, with no approval.
3. **Land exactly is all or nothing, however much is at stake.** With 100,000 bolts (list 10, cost 5,
   floor 8) and a number of 959,900, they're $9.50, which is $9,900.00 under. The button is
   unavailable, though $9.59 would keep $9,000.00 of that.
4. **Revising again can lose an exact landing.** Take 24 at 1,230 (First), 5 at 1,340 (Last) and 100
   at 1,660 (Next), with floors at 80% of list. Enter 194,300 and land exactly. Go to their number
   then moves two prices, and ends $104.00 under. That happened in 2 of 583 generated landings.
5. **The steps can end under a number that tidy prices would meet.** Take 24 at 1,500 and 100 at 970,
   both Last, with floors at 80%. A number of 116,100 ends $120.00 under, though $1,400 and $825 meet
   it. Land exactly does recover this one.
6. **A line that's removed and added again can rise over its sent price.** Send the desks at $900,
   remove them, add them again and enter 19,500. They're $950, with no warning.
7. **A change of currency rewrites an offer in the customer's copy.** After sending $19,000.00 and
   choosing Euros, the next copy says "Changes since our offer of €19,000.00".

### What I tried, and found sound

- 6,000 random changes on the page, with amounts up to the limits. After each, a separate model
  checked the floors, ceilings, locks, total, gap, approval, the line that Land exactly names, and the
  sum of the listed changes.
- Quotes of 200 lines in six shapes, with each size of step. No revision took over 30 ms.
- Pasted rows with quotation marks, formulas, split numbers, repeated headings and Hebrew, and
  pasting the page's own rows back. Mistyped prices and limits.
- Double presses, Ctrl+Z inside a form, 21 offers, and removing the only line on the table's last page.
- Two tabs, going Back to a tab that had missed a change, full storage and a saved quote cut short.
