// Works back from the customer's number to unit prices.
import ./landing
import ./line { Line, Priority, highest_total, lowest_total, total }
import ./steps { Steps, is_fair_move }

// Discounts are searched in billionths, which is less than a cent of the highest price.
const whole_price = 1_000_000_000

pub spec fn is_fair_revision(before: [Line], after: [Line], steps: Steps) -> Bool {
  after.size == before.size
    and every i in 0..before.size { is_fair_move(before[i], after[i], steps) }
}

pub fn revise(lines: [Line], steps: Steps, target: Int) -> List<Line> {
  claim is_fair_revision(lines, result, steps)

  // The number is met whenever it can be. Otherwise the gap is as small as it can be.
  claim total(result) <= target or total(result) == lowest_total(lines) > target

  // Nothing is given away to a customer who would pay the full price.
  claim if highest_total(lines) <= target { total(result) == highest_total(lines) }

  if highest_total(lines) <= target { return lines.map(line => steps.move(line, line.item.list)) }
  if lowest_total(lines) > target { return discounted(lines, steps, :last, whole_price) }

  priority = last_priority_needed(lines, steps, target)
  even = spread(lines, steps, priority, target)
  give_back(land(even, steps, priority, target), steps, target)
}

// Takes `share` off the lines that have this priority. Those that come before them go to their
// floors, and those that come after stay at their list prices.
fn discounted(lines: [Line], steps: Steps, priority: Priority, share: Int) -> List<Line> {
  lines.map(line => steps.move(line, wanted_price(line, priority, share)))
}

fn wanted_price(line: Line, priority: Priority, share: Int) -> Int {
  if line.item.priority.turn < priority.turn { return 0 }
  if line.item.priority.turn > priority.turn { return line.item.list }
  line.item.list - line.item.list * share / whole_price
}

fn last_priority_needed(lines: [Line], steps: Steps, target: Int) -> Priority {
  if total(discounted(lines, steps, :first, whole_price)) <= target { return :first }
  if total(discounted(lines, steps, :next, whole_price)) <= target { return :next }
  :last
}

// Gives the lines of one priority the smallest common discount that meets the target.
fn spread(lines: [Line], steps: Steps, priority: Priority, target: Int) -> List<Line> {
  proved require total(discounted(lines, steps, priority, whole_price)) <= target

  var too_little = 0, enough = whole_price
  while enough - too_little > 1 {
    invariant total(discounted(lines, steps, priority, enough)) <= target

    share = (too_little + enough) / 2
    if total(discounted(lines, steps, priority, share)) <= target {
      enough = share
    } else {
      too_little = share
    }
  }

  discounted(lines, steps, priority, enough)
}

// The search for a closer total only proposes prices, so no rule depends on it.
fn land(lines: [Line], steps: Steps, priority: Priority, target: Int) -> List<Line> {
  prices = landing.closest_prices(lines, steps, priority, target)
  var landed = List<Line>()
  for i, line in lines {
    landed.push(
      if line.item.priority.turn > priority.turn { line } else { steps.move(line, prices[i]) }
    )
  }

  if total(landed) <= target { landed } else { lines }
}

// Raises any price that can go up a step and still meet the target.
fn give_back(lines: [Line], steps: Steps, target: Int) -> List<Line> {
  var spare = target - total(lines), raised = List<Line>()
  for line in lines {
    higher = steps.move_within(line, line.price + spare / line.item.quantity)
    spare -= higher.amount() - line.amount()
    raised.push(higher)
  }

  raised
}
