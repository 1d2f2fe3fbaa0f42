# Meet the Customer's Number

This page is for a sales representative whose customer says that the deal is on at a certain total.
It works backward from that total, lowers unit prices in tidy steps, and shows when a manager has to
approve. You then copy out the revised quote, with each concession listed. It runs in the browser,
which saves the open quote, and it sends nothing anywhere.

It's written in Stet, whose pages are experimental, and it has only been tried in Chromium.

    stet run --watch    # serves it at http://127.0.0.1:8080, with Node 22.15 or later
    stet test           # runs the tests, some of which need Chromium
    stet prove          # proves the claims
    stet release        # writes the site to site/dist

## Terms

- A **line** is one item of the quote. It has a quantity, and for one unit a **list price**, a
  **cost** and a **floor**, which is the lowest price allowed. Its **priority** says when it's asked
  for a discount: First, Next or Last. What it gives off its list price is its **concession**.
- **Their number** is the total that the customer asks for. The **verdict** beside it says how your
  total stands against it.
- An **offer** is a quote that you've marked as sent.
- A line's **ceiling** is its highest price. That's its list price, or its price in the last offer
  if that's lower. While its quantity is lower than was sent, its ceiling is its list price again.
- A line's **step** is a round amount of at most 0.1% (Fine), 1% (Tidy) or 4% (Round) of its list
  price, and at least a cent. Its **tidy prices** are its ceiling, its floor and the multiples of
  its step between them.
- A line is **locked** once you press its padlock or type its price.
- A **revision** works out the unlocked prices afresh.
- Your **limits** are the largest discount and the smallest margin that you may agree to without
  your manager's **approval**. They start at 10% and 25%, and apply to the whole quote.

## An example

1. The page opens on a sample. Press **New quote**, and type `Acme` beside **Quote for**.
2. Press **Paste lines**, paste these rows, and press **Add these lines**. The total is $20,000.00.

   ```
   Item,Quantity,List price,Cost,Floor,Priority
   Desk,10,1000,500,800,First
   Chair,20,500,250,400,Next
   ```

3. Type `17,560` as **Their number**, and press Enter. The desks go first, to their floor of
   $800.00. The chairs come down in steps of $5.00, to $475.00. That makes $17,500.00, so the
   verdict is "Met, and $60.00 under".
4. Press **Land exactly** to keep the $60.00. The chairs are locked at $478.00, and the verdict is
   "Met exactly". It also says "Needs approval", since the discount is 12.2%. The **Manager** tab
   has a note that you can copy to ask for that.
5. On the **Customer** tab, press **Copy the revised quote**. You can now paste this:

   ```
   Revised quote for Acme

   Desk: 10 × $800.00 = $8,000.00
   Chair: 20 × $478.00 = $9,560.00

   Total: $17,560.00
   That’s $2,440.00 off the original $20,000.00.
   It meets your figure of $17,560.00.

   Concessions
   • Desk: $1,000.00 → $800.00 each, saving $2,000.00
   • Chair: $500.00 → $478.00 each, saving $440.00
   ```

Once it has gone out, press **Mark as sent**, and the next round goes on from those prices. To make
a counteroffer, drag the handle along the track, or press **Stop short of approval** to go only as
far as your limits allow. The track shows which totals are your call, which need approval and which
are out of reach.

## The rules

A rule that's **proved** holds for every quote. The proofs are about the figures, and about one
change at a time, which they assume to finish. That it does is only tested. So is all that the page
shows, and that each control sends the change that it names. Undo, Redo, New quote, the sample and
another tab replace the whole quote, with its locks and offers, so they don't count as changes here.

### Every change

These are proved.

- **No price is under its floor or over its ceiling.** For a saved quote, that's checked as it
  loads.
- **The total is exactly the quantities times the unit prices,** in whole cents. Any gap between it
  and their number is reported exactly.
- **A change does what it says,** and alters nothing else but unlocked prices.
- **A refused change alters nothing.** Apart from the cases under Land exactly and Offers, a change
  is refused just when its line is gone, it would make over 200 lines, it types over a locked price,
  or it would leave a typed price, a locked price or a floor out of those bounds.

### Revising

These are proved.

- **Every change revises the quote, except for these,** which move no price and so leave a number
  met if it was: a lock at the price that's shown, a name, a currency, Mark as sent, and choosing
  the same steps again. The same goes for a cost or your limits, unless you're stopping short of
  approval. Land exactly has its own rule.
- **A revision meets or undercuts the number that you aim at,** which is theirs or the total that
  you dragged to. If the floors and locks don't allow that, the total is the lowest that they do. A
  dragged total outlasts a change of lines, so a large new line can send every price to its floor.
  Stop short has its own rule, under Approval.
- **Unlocked prices are at their ceilings** if those meet the number, if there's nothing to aim at,
  or after **Back to list** or **Back to last offer**.
- **A revision keeps to tidy prices, and wastes no whole step.** No unlocked line could go back up a
  step and still meet the number, even if the *small lines* made up for it. Those are the unlocked
  lines whose own step, times their quantity, fits in the amount by which the total is under.
- **A priority that isn't needed is asked only to come closer.** It isn't needed if the earlier ones
  could reach the number, or your limit, by themselves. Prices are first worked out without it, and
  change only if they miss the number or waste a step. Meeting the number, by any amount, counts as
  closer than missing it. The quote records just which lines were asked in this way, *out of turn*.
- **Once the number is met, such a line gives nothing that an earlier one could give** by one more
  whole step, with the total as close. That isn't proved where the earlier line's price isn't a
  multiple of its step, as with $649 in steps of $5.

These are only tested.

- Earlier priorities give before later ones that are also needed. Last is asked out of turn only if
  that comes closer than Next alone does.
- Lines of one priority give up the same percentage of their ceilings. A short search then moves
  each by up to about 3% of its list price, to find tidy prices that add up exactly to the number.
  So an unlocked price may rise as the total falls.
- A line of many units has a large step, and the small lines make up the difference, evenly and by
  priority. What its step leaves over goes back to its own priority first, and then to earlier ones.
  So a First line may sit over its floor while a Last line gives.
- A sentence over the table says why any line was asked out of turn, until the next revision.
- When floors or locks leave a gap, the verdict says that every line is at its floor, if that's so.
  Otherwise it says that every line is locked, or that every unlocked one is at its floor, and how
  much the locks hold back.

### Approval

These are proved.

- **A quote needs approval just when its discount or margin is past your limit,** going by its list
  prices and costs, even after an offer. One that loses money always needs it. It's judged to the
  cent, and never rounded back to a limit, so a discount of 10.04% is shown as 10.1%.
- **Stop short of approval needs none,** unless the highest prices would too. If it misses their
  number, or there isn't one, no unlocked line could give another whole step without approval.

It's only tested that the earlier priorities use that room first. A line's floor may be under its
cost. The line is marked when its price goes there, but that alone needs no approval.

### Locks

It's proved that **a locked line never moves.** It stays at the price that was locked until it's
unlocked or removed.

### Land exactly

These are proved.

- **It names a line just when the steps ended under their number, and some line will do.** A line
  will do if it's unlocked, the difference divides by its quantity into whole cents, and the new
  price isn't over its ceiling. Of those, it takes the latest priority, then the smallest quantity,
  then the first in the quote.
- **It makes the total their number,** to the cent. It raises that line's price and locks it there,
  moves no other price, and never makes a quote need approval.
- **It's refused just when the line or the price that it named is out of date.**

It's only tested that its button is in the verdict just when the steps ended under, and gives the
line's old and new price or says why no line will do. So is that it works from the keyboard, that
one Undo takes it back, and that the handle holds still as it appears, from 320 to 1,440 pixels. A
long name is cut to one line there, and its tooltip has all of it.

### Offers

These are proved.

- **Mark as sent adds an offer,** with the date, the lines, their number and the customer's copy as
  they stood. It's refused just when there are no lines, there are 20 offers already, or the lines,
  quantities and prices are the last offer's.
- **An offer never changes while it's on the list.** You can take back the last one, if there is
  one, and the one before then sets the ceilings. No other change adds or removes an offer.
- **A line is the same line through any edit,** so it keeps its sent price, and a new name alone
  isn't a change to send or to list. One that's removed and added again is a new line, with no lock
  and no sent price.

These are only tested.

- Marking asks whether your manager has agreed, if the quote needs approval, and taking back always
  asks. If another tab changes the quote meanwhile, nothing is done, and the page says so.
- If a floor or a locked price is in the way of taking back, the message names the line.
- An offer is listed with your device's date, and in the currency that it was sent in. After a
  change of currency its prices are still ceilings, and a new copy writes them with the new symbol.

### Copying

You can copy the customer's quote, a note for your manager, or spreadsheet rows. After an offer, the
first two also list what has changed since. These are proved.

- **The figures for the customer's copy multiply and add up.** Each line that's under its list price
  is among the concessions, and those add up to all that's taken off.
- **The listed changes add up exactly** to the total minus that of the last offer, or of the one
  before while nothing differs from the last. Each line that was added or removed, or whose quantity
  or price differs, is there with its true figures.
- **The customer's copy has no costs or floors.** Its text depends only on the names, quantities,
  list and revised prices, currency, their number, the offers, and which lines were in those. A
  revised price may itself be at its floor.

Writing those figures into the three texts is only tested, and so are the names and percentages in
them, and the manager's list of concessions. So is that copying records nothing, and that marking
leaves the copy word for word. If the browser refuses to copy, the text gets the focus. That it's
then selected was checked by hand.

### Typing, dragging and pressing

An **entry** is what you've typed in a field. These are only tested, and touch is Chromium's
emulation.

- An entry takes effect at Enter, when its field is left, or as you begin to move the total. A
  scroll leaves it unfinished. A reload asks before it loses what you're typing.
- Typing out the figure that's shown is an entry. Enter alone isn't one, and nor is typing that's
  wholly taken back with Ctrl+Z, which leaves Undo and Redo as they were.
- Outside a form, Ctrl+Z in one field doesn't reach back into another. After Enter, it may bring
  back the field's own old text, which is then a new entry.
- A press on a button finishes the entry first, and then acts once, even if the entry moves the
  button or is what makes it available. If the entry makes it unavailable, or changes what Land
  exactly named, the page says that the press did nothing.
- An unlocked line's padlock locks the price that's showing, before an entry in another field takes
  effect. If you're typing its own price, it locks that.
- A swipe from the track that sets off more sideways than up or down is a drag until the finger
  lifts. Any other only scrolls. A tap moves the total as the finger lifts, unless it's the touch
  that stops the page coasting, which was checked by hand.

### Amounts, rows and saving

These are only tested.

- A line has up to 1,000,000 whole units, at up to 10,000,000.00 each. There's no tax.
- An amount can be written as `73,000` or `73k`. It has a decimal point in every currency, so
  `12,50` is refused. So is another currency's symbol, such as `€70,000` in a dollar quote.
- In a pasted row with no spaces, every comma separates cells, so `Cable,1,200,5,2,3` is one cable
  at 200.00.
- One quote is kept at a time, and tabs share it. Its spreadsheet rows can be pasted back another
  day, which brings back the lines but not their locks, revised prices or offers.
- A saved quote keeps its prices as it loads, since you may have sent them, even if an older version
  worked them out. Any gap is still stated.
- Undo and Redo cover every change, and a whole drag counts as one.
- New quote asks first, unless the quote has no lines and no offers, or is the untouched sample.
  Your currency and limits carry over, so they don't count as touching it. The sample isn't offered
  in place of a quote that has offers.

## What it doesn't do

- The total isn't always the closest possible, since the rules about steps look at one line at a
  time. Other tidy prices may come closer, and Stop short may miss a number that you could meet
  without approval.
- A revision after a lock or Land exactly may move the other prices, even for the same number, and
  may end under a number that had been met exactly.
- A change in another tab ends Undo, even the Undo that New quote promises.
- A pasted Total row becomes a line, so leave it out.
- Under headings, pasted priorities are read only from a column headed Priority. Without one, every
  line is Next.
- Changing the customer's name keeps the offers, so press New quote for another customer.
- If an entry is refused, the page says so, and the button that you pressed still acts, on the
  unchanged quote. That includes Mark as sent.
- A browser that crashes may lose its last minute of saves.

## The code

site/src/rules has the rules, with no state or views. There, a quote's `target` is their number, and
its `policy` is your limits. Start at quote.stet, where `Quote.apply` makes every change.

| For | Read |
|-|-|
| What a change and a revision are proved against | effects.stet and pricing.stet |
| A revision's passes, in order | The tops of revise.stet and then settle.stet |
| The tools that those passes use | spreading.stet, search.stet, lowering.stet, raising.stet and trading.stet |
| Lines, steps, money and approval | line.stet, steps.stet, money.stet and approval.stet |
| The verdict, Land exactly and the track | outcome.stet, land_exactly.stet and scale.stet |
| Offers, and what's new since one | offer.stet and comparison.stet |
| The copied texts | figures.stet and letters.stet |
| Typed and pasted lines | typed_item.stet and sheet.stet |

site/src/desk.stet holds the open quote and its history, and site/src/views draws it. There,
entries.stet has the rule that an entry comes before a press or a drag, with its exceptions.
typing.stet says what counts as typing, and finger.stet tells a tap, a drag and a scroll apart.

Each file's tests are beside it. Their shared quotes are in rules/fixtures.tests, and their ways of
working the page are in views/helpers.tests. app.tests runs the example above.

The page uses Stet's look, data table, dialogs, tabs, toasts, tooltips, shortcuts, icons and undo.
It leaves out two parts that might have fitted. The range slider has two thumbs, so the one handle
here is the browser's own. The data table's grid edits cells by its row type's rules, and an edit
here has to go through the quote's, with a padlock and a priority that take one press.
