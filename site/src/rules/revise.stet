// Works back from the customer's number to unit prices.
import ./landing
import ./line { Line, Priority, highest_total, highest_total_of, lowest_total_of, total, total_of }
import ./steps { Steps, is_fair_move, is_tidy }

// Discounts are searched in billionths, one of which is a cent of the highest price.
const whole_price = 1_000_000_000

pub spec fn is_fair_revision(before: [Line], after: [Line], steps: Steps) -> Bool {
  after.size == before.size
    and every i in 0..before.size { is_fair_move(before[i], after[i], steps) }
}

// The total if the lines up to this turn gave all that they can, and the rest gave nothing.
pub spec fn total_through(lines: [Line], turn: Int) -> Int {
  lines.sum(line => {
    bound = if line.item.priority.turn <= turn { line.item.floor } else { line.item.list }
    line.item.quantity * if line.is_locked { line.price } else { bound }
  })
}

pub spec fn spares_lines_after(lines: [Line], turn: Int) -> Bool {
  every line in lines {
    line.item.priority.turn <= turn or line.is_locked or line.price == line.item.list
  }
}

// Whether one step back up would cost more than `spare` on every line that was lowered.
pub spec fn has_no_step_within(lines: [Line], steps: Steps, spare: Int) -> Bool {
  every line in lines {
    line.is_locked
      or line.price == line.item.list
      or line.item.quantity * steps.size_for(line.item.list) > spare
  }
}

// No line gives anything if those of the earlier priorities could reach the target by themselves.
pub spec fn keeps_priorities(lines: [Line], target: Int) -> Bool {
  every priority: Priority {
    if total_through(lines, priority.turn) <= target { spares_lines_after(lines, priority.turn) }
  }
}

// The total is at the target or under it, or else as low as the floors and the locks allow.
pub spec fn meets(lines: [Line], target: Int) -> Bool {
  total_of(lines) <= target or total_of(lines) == lowest_total_of(lines)
}

pub spec fn is_at_list(lines: [Line]) -> Bool {
  every line in lines { line.is_locked or line.price == line.item.list }
}

pub spec fn has_tidy_prices(lines: [Line], steps: Steps) -> Bool {
  every line in lines { line.is_locked or is_tidy(line, steps) }
}

// All that a revision promises, said of the revised lines alone.
pub spec fn is_priced_for(lines: [Line], steps: Steps, target: Int) -> Bool {
  meets(lines, target)
    and has_tidy_prices(lines, steps)
    and has_no_step_within(lines, steps, target - total_of(lines))
    and keeps_priorities(lines, target)
    and if highest_total_of(lines) <= target { is_at_list(lines) }
}

// A revision moves no floor, list price or lock, so the totals that can be reached stay the same.
proof fn keeps_reach(before: [Line], after: [Line], steps: Steps, turn: Int) {
  about is_fair_revision(before, after, steps), total_through(after, turn)
  claim if is_fair_revision(before, after, steps) {
    total_through(after, turn) == total_through(before, turn)
  }
}

proof fn keeps_bounds(before: [Line], after: [Line], steps: Steps) {
  about is_fair_revision(before, after, steps)
  claim if is_fair_revision(before, after, steps) {
    lowest_total_of(after) == lowest_total_of(before)
      and highest_total_of(after) == highest_total_of(before)
  }
}

pub fn revise(lines: [Line], steps: Steps, target: Int) -> List<Line> {
  claim is_fair_revision(lines, result, steps) and is_priced_for(result, steps, target)

  // The number is met whenever it can be. Otherwise the gap is as small as it can be.
  claim total_of(result) <= target or total_of(result) == lowest_total_of(lines)

  // Nothing is given away to a customer who would pay the full price.
  claim if highest_total_of(lines) <= target { total_of(result) == highest_total_of(lines) }

  // No line gives a whole step more than it has to.
  claim has_no_step_within(result, steps, target - total_of(result))

  // A line is only asked once those before it aren't enough.
  claim every priority: Priority {
    if total_through(lines, priority.turn) <= target { spares_lines_after(result, priority.turn) }
  }

  if highest_total(lines) <= target { return discounted(lines, steps, :first, 0) }
  priority = last_priority_needed(lines, steps, target)
  deepest = discounted(lines, steps, priority, whole_price)
  if total(deepest) > target { return deepest }

  even = spread(lines, steps, priority, target)
  give_back(land(even, steps, priority, target), steps, target)
}

// Comes down to `minimum`, or to just over it if tidy prices don't add up to that.
pub fn revise_not_under(lines: [Line], steps: Steps, minimum: Int) -> List<Line> {
  claim is_fair_revision(lines, result, steps)
  claim total_of(result) >= minimum or every line in result { line.price == line.highest() }

  var revised = revise(lines, steps, minimum)
  while total(revised) < minimum {
    at = smallest_step_up(revised, steps) else break
    revised[at] = steps.move(revised[at], revised[at].price + 1)
  }

  revised
}

// Returns the position of the line whose next step up adds the least to the total.
fn smallest_step_up(lines: [Line], steps: Steps) -> Int? {
  claim if result is none {
    every line in lines { line.price == line.highest() }
  }

  var found: Int? = none, least = 0
  for i, line in lines {
    if line.price == line.highest() { continue }
    rise = steps.move(line, line.price + 1).amount() - line.amount()
    if found is none or rise < least { (found, least) = (i, rise) }
  }

  found
}

// Takes `share` off the lines that have this priority. Those that come before them go to their
// floors, and those that come after stay at their list prices.
fn discounted(lines: [Line], steps: Steps, priority: Priority, share: Int) -> List<Line> {
  claim is_fair_revision(lines, result, steps) and spares_lines_after(result, priority.turn)
  claim if share == whole_price { total_of(result) == total_through(lines, priority.turn) }
  claim if share == whole_price and priority == :last { total_of(result) == lowest_total_of(lines) }
  claim if share == 0 and priority == :first { total_of(result) == highest_total_of(lines) }

  lines.map(line => steps.move(line, wanted_price(line, priority, share)))
}

fn wanted_price(line: Line, priority: Priority, share: Int) -> Int {
  if line.item.priority.turn < priority.turn { return line.item.floor }
  if line.item.priority.turn > priority.turn { return line.item.list }
  line.item.list - line.item.list * share / whole_price
}

fn last_priority_needed(lines: [Line], steps: Steps, target: Int) -> Priority {
  if total(discounted(lines, steps, :first, whole_price)) <= target { return :first }
  if total(discounted(lines, steps, :next, whole_price)) <= target { return :next }
  :last
}

// Gives the lines of one priority the smallest common discount that meets the target.
fn spread(lines: [Line], steps: Steps, priority: Priority, target: Int) -> List<Line> {
  proved require total_through(lines, priority.turn) <= target
  claim is_fair_revision(lines, result, steps) and spares_lines_after(result, priority.turn)
  claim total_of(result) <= target

  var too_little = 0, enough = whole_price, best = discounted(lines, steps, priority, whole_price)
  while enough - too_little > 1 {
    share = (too_little + enough) / 2
    tried = discounted(lines, steps, priority, share)
    if total(tried) <= target { (enough, best) = (share, tried) } else { too_little = share }
  }

  best
}

// The search for a closer total only proposes prices, so no rule depends on it.
fn land(lines: [Line], steps: Steps, priority: Priority, target: Int) -> List<Line> {
  claim result == lines or (is_fair_revision(lines, result, steps) and total_of(result) <= target)
  claim if spares_lines_after(lines, priority.turn) { spares_lines_after(result, priority.turn) }

  prices = landing.closest_prices(lines, steps, priority, target)
  var landed = List<Line>()
  for i, line in lines {
    wanted = if line.item.priority.turn > priority.turn { line.item.list } else { prices[i] }
    landed.push(steps.move(line, wanted))
  }

  if total(landed) <= target { landed } else { lines }
}

// Raises any price that can go up a step and still meet the target.
fn give_back(lines: [Line], steps: Steps, target: Int) -> List<Line> {
  proved require total_of(lines) <= target
  proved require every line in lines { line.is_locked or is_tidy(line, steps) }
  claim has_no_step_within(result, steps, target - total_of(result))
  claim is_fair_revision(lines, result, steps) and total_of(result) <= target
  claim every i in 0..lines.size { result[i].price >= lines[i].price }

  var spare = target - total(lines), raised = List<Line>()
  for i, line in lines {
    invariant is_fair_revision(lines[..i], raised, steps)
    invariant 0 <= spare == target - total_of(lines) + total_of(lines[..i]) - total_of(raised)
    invariant has_no_step_within(raised, steps, spare)

    higher = steps.move_within(line, line.price + spare / line.item.quantity)
    spare -= higher.amount() - line.amount()
    raised.push(higher)
  }

  raised
}
