# Meet the Customer's Number

A quote reviser that works backward from the total a customer asks for. It lowers unit prices in
tidy steps, keeps them above their floors, and shows when a manager has to approve. It runs in the
browser, which saves the open quote, and it sends nothing anywhere.

It's written in Stet, whose pages are experimental. It has only been tried in Chromium.

    stet run --watch    # serves it at http://127.0.0.1:8080, with Node 22.15 or later
    stet test           # runs the tests, some of which need Chromium
    stet prove          # proves the claims
    stet release        # writes the site to site/dist

## Using it

1. Try the sample, or press **New quote** and add lines, by hand or from a spreadsheet. Each has a
   quantity, a list price, a cost, a floor, and a priority: First, Next or Last.
2. Type **their number**, as in `73,000` or `73k`. The prices come down to meet it. If the steps
   end under it, press **Land exactly** to keep the difference.
3. To make a counteroffer, **drag your total**, or press **Stop short of approval**. The track shows
   what's your call, what needs a manager and what's out of reach.
4. **Lock** any price that you've promised, or type one in. The other lines make up for it.
5. **Copy** the revised quote with its concessions, a note for your manager, or spreadsheet rows.
6. Press **Mark as sent** once it has gone out. The next round goes on from those prices.

## Land exactly

- **The button is in the verdict** just when that says that the steps didn't land exactly on their
  number. It names a line, with its old and new price, or says why no line will do.
- **One line takes back the whole difference,** and is locked there, like any other locked price. No
  other price moves, and one Undo takes the press back.
- **A line will do** if it's unlocked, the difference divides by its quantity into whole cents, and
  the new price isn't over its ceiling. So a concession that's locked, or was sent, isn't taken back.
- **Of those, it takes** the latest priority, then the smallest quantity, then the first in the quote.

## Typing, dragging and pressing

- **An entry takes effect** at Enter, when its field is left, or as you begin to move the total, by
  mouse or finger. A scroll leaves it unfinished.
- **Typing that's wholly taken back with Ctrl+Z** is no entry, and leaves Undo and Redo as they were.
  Nor is Enter alone. Typing out the figure that's shown is one. Outside a form, Ctrl+Z in one field
  doesn't reach back into another. After Enter, it may bring back the field's own old text, which is
  then a new entry.
- **A press on a button** finishes the entry first, and then acts once, even if the entry moves the
  button or is what makes it available. If the entry makes it unavailable, as any change does to
  Redo, the page says that the press did nothing. An unlocked line's padlock is the exception: it
  locks the price that's showing, before an entry in another field takes effect.
- **A swipe from the track goes by the way that it sets off.** If that's more sideways than up or
  down, it's a drag until the finger lifts. Any other swipe only scrolls, and changes nothing. A tap
  moves the total as the finger lifts, unless it's the touch that stops the page coasting.

## Offers

- **Mark as sent** records the quote as the next offer, and moves no price. Copying records nothing.
  If the quote needs approval, it first asks whether your manager has agreed. It's unavailable with
  no lines, after 20 offers, or while the lines, quantities and prices are the last offer's.
- **The offers** are saved with the quote, each with its date, their number then, its total and its
  customer's text. An offer never changes while it's on the list. You can take back the last one.
  The one before then rules again, and prices are revised. Undo and Redo cover both.
- **A line's ceiling** is its price in the last offer, or its list price if that's lower. It keeps
  its sent price through any edit, but while its quantity is lower than was sent, its ceiling is
  list. So is that of a line that was never sent.
- **Revising starts at the ceilings,** which count as tidy, and **Back to last offer** returns to
  them. A typed price over the sent price is refused, and so is any change that would leave a floor
  or a locked price over it. Discount, margin, approval and concessions still go by list and cost.
- **The customer's copy and the manager's note say what's new** since the last offer: each line whose
  quantity or price differs, or that was added or removed. Those add up exactly to the change in the
  total. While nothing differs from the last offer, they compare with the one before it.

## The rules

These are proved for every quote. The proofs are about the figures, and not how the page shows them.
Where they stop is listed after the rules.

- **No price is under its floor,** or over its list price. Wherever that can't be proved, as for a
  saved quote, it's checked as the page runs.
- **No price is over that line's price in the last offer,** unless its quantity is lower than was sent.
- **An offer never changes while it's on the list.** Marking adds one, with the quote's lines, their
  number and the customer's copy as they stood. Taking back removes the last, and no other change
  adds or removes any.
- **The listed changes add up exactly** to the total minus the total of the offer that they name.
  That's the last offer, or the one before while nothing differs from the last. Each has its line's
  true old and new figures, and no line that differs is left out.
- **A locked line never moves.** Locking a line, or typing its price, leaves it locked at that
  price until it's unlocked or removed.
- **A change does what it says,** and alters nothing else but unlocked prices. One that's refused
  alters nothing. A change is refused just when:
  - its line is gone, or it would make over 200 lines;
  - it types over a locked price;
  - it would leave a typed or locked price under the floor or over the ceiling, or a floor over the
    ceiling;
  - it's Mark as sent while that's unavailable, or taking back with no offer;
  - it's Land exactly, and the line or the price that was named is out of date.
- **After Land exactly, the total is their number,** to the cent. It raises the price of the line
  that it named and locks it there, and leaves every other line as it was. It never makes a quote
  need approval.
- **Land exactly names the line that's described above,** and names one just when the steps ended
  under their number and some line will do.
- **The total is exactly the quantities times the unit prices,** in whole cents.
- **The gap is exactly the total minus their number,** and is reported whenever there is one.
- **A lock, a name or a currency moves no price,** so a number that was met stays met. Nor does
  Mark as sent, typing the price that's shown, or choosing the same steps again. Nor do a cost or
  your approval limits, unless you're stopping short of approval. Land exactly moves its one price.
  Every other change *revises* the quote, which works out the unlocked prices afresh.
- **A revision meets or undercuts the number that you aim at,** which is theirs or the total that you
  dragged to. If the floors and locks don't allow that, the total is the lowest that they do. With
  nothing to aim at, or after Back to list or Back to last offer, unlocked prices are at their
  ceilings. Stop short has its own rule, below.
- **A revision keeps to tidy prices, and wastes no whole step,** even when you're stopping short.
  - Every unlocked price is its ceiling, its floor or a multiple of its step, a round amount.
  - If the ceilings meet the number, the unlocked prices are at them.
  - No unlocked line could go back up a whole step and still meet the number, even if the *small
    lines* made up for it. Those are the unlocked lines, of any priority, whose own step fits in the
    amount by which the total is under.
- **A quote needs approval just when its discount or margin is past your limit,** going by its own
  lines' list prices and costs. A quote that loses money always needs it. The lowest total that needs
  none is exact to the cent, and a percentage is never rounded to the wrong side of your limit.
- **Stop short of approval needs none,** unless the highest prices would too. If it misses their
  number, no unlocked line could give another whole step without approval.
- **A priority that isn't needed is asked only to come closer.** It isn't needed if the earlier ones
  could reach the number, or your limit, by themselves.
  - The prices are first worked out without it. They change only if they miss the number or waste a
    step, and then only to end closer. Meeting the number counts as closer than missing it.
  - Once the number is met, none of its lines gives what an earlier line could give by one more whole
    step, with the total as close. That isn't proved where the earlier line's price isn't a multiple
    of its step, as with $649 in steps of $5.
  - The quote records just which lines were asked in this way, for the sentence over the table.
- **The figures for the customer's copy multiply and add up.** Each line that's under its list price
  is among the concessions, and those add up to all that's taken off.
- **The customer's copy has no costs or floors.** Its text depends only on the names, quantities,
  list and revised prices, currency, their number, the offers that were sent, and which lines were in
  those. A revised price may itself be at its floor.

The proofs stop here.

- They're about one change at a time, and assume that it finishes. That it does is only tested.
- Undo, Redo, New quote, the sample and another tab replace the whole quote, locks, offers and all. A
  saved quote's prices are checked against their floors and ceilings as it loads, but not against its
  number.
- A line that's removed and added again is a new line, with no lock and no sent price.
- The total isn't always the closest possible, since the rules about whole steps look at one line at
  a time. Other tidy prices may come closer, and Stop short may miss a number that you could meet
  without approval.
- A lock or Land exactly keeps the other prices as they were. The next revision may move them, even
  for the same number, and may end under a number that had been met exactly.
- They say when a priority that isn't needed may give, and not how the needed ones share the rest.

These are only tested.

- That the page shows those figures, sends the change that each control names, and copies the text
  that was chosen. Page tests read them back, and measure the track and the bars.
- That a padlock locks the price that's showing, before an unfinished entry in another field takes
  effect, and locks a price that's being typed on its own line.
- That typing, dragging and pressing take effect in that order. Tests compare each kind of field
  before a drag or a tap, and the buttons at six sizes of window, with pressing Enter first.
- That a scroll, or typing that's taken back, changes nothing, and that a press which can't act says
  so. Touch is Chromium's emulation, and not a real phone. That a touch which stops a coasting page
  moves nothing was checked by hand.
- The verdict's words, such as whether it puts a gap down to floors or to locks.
- That the button for Land exactly shows when it should, sends the line and the price that it shows,
  and works from the keyboard, and that the handle holds still, at widths from 320 to 1,440 pixels.
- Writing the figures into the three copied texts, the percentages, and which concessions the
  manager's note lists. Tests read each text back on generated quotes.
- That marking leaves the copy word for word, and the names in the list of changes.
- The table of offers and its dates, and that marking and taking back ask first when they should.
- Reading and writing amounts and spreadsheet rows, and turning the handle's place into an amount.
- That earlier priorities give before later ones that are also needed, that the spread is even, and
  the search for tidy prices that add up exactly to the number.
- That Last is asked only if it comes closer than Next alone does, and that the earlier priorities
  use your room first when Stop short misses the number.
- Saving, Undo, two tabs at once, that New quote asks first, and that a reload asks before it loses
  what you're typing.
- That the text gets the focus if the browser refuses to copy it. A page test can't read a
  selection, so that all of it is then selected was checked by hand, in Chromium.

## Choices that the brief left open

- **Approval** is needed for a discount over 10% or a margin under 25%, on the whole quote. You can
  change both. A line may have a floor under its cost. It's marked when its price goes there, but
  that alone needs no approval. It's judged to the cent, so a discount of 10.04% needs approval.
  It's shown as 10.1%, since a figure that's past a limit is never rounded back to it.
- **Stop short of approval** ends at your limit or over it. If a large line's next step would pass
  the limit, smaller lines of any priority take the room that's left, the earlier ones first. It
  works without a number, and then gives your whole allowance away.
- **What a later line's step leaves over** goes back to the earlier lines, if it can't go back to
  that priority. So a small First line may sit over its floor while a Last line gives.
- **Meeting their number counts as closer than missing it,** by any amount. So Stop short will ask a
  later priority to end $90 under the number, where it would have ended $10 over.
- **A dragged total** outlasts a change of lines, so a large new line can send every price to its
  floor.
- **When floors or locks leave a gap,** the verdict says "Every line is at its floor" if that's so.
  Otherwise it says that every line is locked, or that every unlocked one is at its floor, and how
  much the locks hold back.
- **A step** is a round amount of at most 0.1% (Fine), 1% (Tidy) or 4% (Round) of the list price,
  and at least a cent.
- **Lines of one priority** give up the same percentage of their ceilings. A short search then trades
  steps between lines, by about 3% of list each, to land exactly on the number. If it finds no way,
  the total ends under, and the page says by how much. So a First line may sit just over its floor,
  and an unlocked price may rise as the total falls, though never past its ceiling.
- **Land exactly passes over** a line that's locked, would go over its sent price or would need a
  fraction of a cent, and takes the next that will do. If an unfinished entry or another tab changes
  the line or the price as you press, nothing is landed, the page says so, and the verdict shows what
  it would do now. A long name is cut to one line there, and its tooltip has all of it.
- **A line of many units** has a large step, and the small lines make up the difference, evenly and
  by priority. So they may give much more or much less than it does. If that takes a
  priority which isn't needed, a sentence over the table says why, until the prices are next revised.
- **A quote** has up to 200 lines, each of up to 1,000,000 whole units at up to 10,000,000.00. There's
  no tax. Amounts have a decimal point in every currency, and `12,50` is refused. So is an amount
  with another currency's symbol, such as `€70,000` in a dollar quote.
- **One quote is kept at a time.** The spreadsheet rows can be pasted back another day, which brings
  back the lines but not their locks, revised prices or offers. A browser that crashes may lose its
  last minute of saves.
- **New quote** asks first, unless the quote has no lines and no offers, or is the untouched sample.
  Your currency and approval limits don't count as changes to the sample, since they carry over to
  the new quote. The sample isn't offered in place of a quote that has offers.
- **Taking back is refused** if it would leave a floor or a locked price over the earlier offer's
  price. The message names the line.
- **A line is the same line through any edit,** so a new name alone isn't a change to send or to
  list. One that's removed and typed in again is a new line, with no sent price.
- **A change of currency** leaves each listed offer in the symbol that it was sent in. Its prices are
  still ceilings, and the new copy writes every figure with the new symbol.
- **Mark as sent** takes in an unfinished entry first, as copying does. If another tab changes the
  quote while you're being asked about marking or taking back, nothing is done, and the page says so.
  An offer's date is your device's.
- **A saved quote** keeps its prices as it loads, since you may have sent them, even if an older
  version worked them out. Any gap is still stated.
- **In a pasted row with no spaces,** every comma separates cells, so `Cable,1,200,5,2,3` is read as
  six cells: one cable at 200.00.

## Limits of today's page

- A change in another tab ends Undo, even the Undo that New quote promises.
- A pasted Total row becomes a line, so leave it out.
- Under headings, pasted priorities are read only from a column headed Priority. Without one, every
  line is Next.
- Changing the customer's name keeps the offers, so press New quote for another customer.
- If an entry is refused, the page says so, and the button that you pressed still acts, on the
  unchanged quote. That includes Mark as sent.

## The code

site/src/rules has the rules, with no state or views. Start at quote.stet, revise.stet and
settle.stet, which are proved against effects.stet and pricing.stet. figures.stet has what the customer
may know, offer.stet the offers that were sent, and comparison.stet what's new since one of them.
land_exactly.stet picks the line for Land exactly.
site/src/desk.stet holds the open quote and its history, and site/src/views draws it. There,
presses.stet, finger.stet and typing.stet work out what a press, a touch or a key was meant to do.

The page uses Stet's look, data table, dialogs, tabs, toasts, tooltips, shortcuts, icons and undo. It
leaves out two parts that might have fitted. The range slider has two thumbs, so the one handle here
is the browser's own. The data table's grid edits cells by its row type's rules, and an edit here has
to go through the quote's, with a padlock and a priority that take one press.
