// Works back from the customer's number to unit prices, asking only the priorities that it needs.
import ./search
import ./line { Line, Priority, highest_total, highest_total_of, lowest_total_of, total, total_of }
import ./pricing {
  has_no_step_down, has_no_step_within, has_tidy_prices, is_at_ceiling, is_down_to,
  is_fair_revision, is_priced_for, is_priced_within, keeps_priorities, small_room_of,
  spares_lines_after, total_through, total_without_small,
}
import ./steps { Steps }

// Discounts are searched in billionths, one of which is a cent of the highest price.
const whole_price = 1_000_000_000

pub fn revise(lines: [Line], steps: Steps, target: Int) -> List<Line> {
  claim is_fair_revision(lines, result, steps) and is_priced_for(result, steps, target)

  // The number is met whenever it can be. Otherwise the gap is as small as it can be.
  claim total_of(result) <= target or total_of(result) == lowest_total_of(lines)
  claim total_of(result) <= target or every line in result { line.price == line.lowest() }

  // Nothing is given away to a customer who would pay the full price.
  claim if highest_total_of(lines) <= target { total_of(result) == highest_total_of(lines) }

  // No line gives a whole step more than it has to.
  claim has_no_step_within(result, steps, target - total_of(result))

  // A line is only asked once those before it aren't enough.
  claim every priority: Priority {
    if total_through(lines, priority) <= target { spares_lines_after(result, priority) }
  }

  if highest_total(lines) <= target { return discounted(lines, steps, :first, 0) }
  priority = last_priority_needed(lines, steps, target)
  deepest = discounted(lines, steps, priority, whole_price)
  if total(deepest) > target { return deepest }

  even = spread(lines, steps, priority, target)
  near = give_back(search_closer(even, steps, priority, target), steps, target)
  trade(near, steps, priority, target)
}

// Comes as near to the target as it can without going under `minimum`.
pub fn revise_within(lines: [Line], steps: Steps, target: Int, minimum: Int) -> List<Line> {
  claim is_fair_revision(lines, result, steps)
  claim is_priced_within(result, steps, target, minimum)

  revised = revise(lines, steps, max(target, minimum))
  if total(revised) >= minimum { return revised }

  // The priorities that were enough for the target have just reached `minimum` too.
  prove every priority: Priority {
    if spares_lines_after(revised, priority) {
      total_through(revised, priority) <= total_of(revised)
    }
  }

  stopped = revise_not_under(lines, steps, minimum)
  proof pricing.totals_are_ordered(stopped)
  if minimum <= total(stopped) <= target { give_back(stopped, steps, target) } else { stopped }
}

// Comes down to `minimum`, or to just over it if tidy prices don't add up to that.
fn revise_not_under(lines: [Line], steps: Steps, minimum: Int) -> List<Line> {
  claim is_fair_revision(lines, result, steps)
  claim total_of(result) >= minimum or every line in result { line.price == line.highest() }
  claim is_down_to(result, steps, minimum)
  claim keeps_priorities(result, minimum)
  claim if highest_total_of(lines) <= minimum { is_at_ceiling(result) }

  revised = step_up_to(revise(lines, steps, minimum), steps, minimum)
  if total(revised) <= minimum { return revised }

  // A step up on a large line can leave room that smaller lines are able to use.
  proof pricing.totals_are_ordered(revised)
  take_in_turn(revised, steps, last_priority_needed(lines, steps, minimum), minimum)
}

// Takes back a large line's step for as long as the small lines can make up for it. Each round ends
// less than a small line's step under the target, so fewer lines count as small in the next.
fn trade(lines: [Line], steps: Steps, priority: Priority, target: Int) -> List<Line> {
  proved require total_through(lines, priority) <= target < highest_total_of(lines)
  proved require total_of(lines) <= target and has_tidy_prices(lines, steps)
  proved require spares_lines_after(lines, priority)
  spec spare = target - total_of(result)
  claim is_fair_revision(lines, result, steps)
    and spares_lines_after(result, priority)
    and spare >= 0
  claim has_no_step_within(result, steps, spare + small_room_of(result, steps, priority, spare))

  var traded: List<Line> = lines
  while can_trade(traded, steps, priority, target - total(traded)) {
    invariant spares_lines_after(traded, priority)

    over = take_in_turn(step_up_to(traded, steps, target), steps, priority, target)
    traded = give_back(step_down_to(over, steps, priority, target), steps, target)
  }

  traded
}

pub fn can_trade(lines: [Line], steps: Steps, priority: Priority, spare: Int) -> Bool {
  claim result
    == not has_no_step_within(lines, steps, spare + small_room_of(lines, steps, priority, spare))

  room = lines.sum(line => {
    is_asked = not line.comes_after(priority) and step_worth(line, steps) <= spare
    if is_asked { line.item.quantity * (line.price - line.lowest()) } else { 0 }
  })

  lines.any(line => line.price < line.highest() and step_worth(line, steps) <= spare + room)
}

fn step_worth(line: Line, steps: Steps) -> Int {
  line.item.quantity * steps.size_for(line.item.list)
}

// Lowers the lines up to this priority, those with the smallest steps first, until the target is
// met.
pub fn step_down_to(lines: [Line], steps: Steps, priority: Priority, target: Int) -> List<Line> {
  proved require has_tidy_prices(lines, steps)
  spec asks_all = priority == :last
  claim is_fair_revision(lines, result, steps)
  claim if spares_lines_after(lines, priority) {
    spares_lines_after(result, priority)
      and (total_of(result) <= target or total_of(result) == total_through(result, priority))
  }

  // If the small lines are enough, it ends less than one of their steps under the target.
  claim every small: Int {
    if asks_all and total_without_small(lines, steps, small) <= target < total_of(lines) + small {
      total_of(result) <= target < total_of(result) + small
    }
  }

  var lowered: List<Line> = lines
  while total(lowered) > target {
    invariant every small: Int {
      if asks_all and total_without_small(lines, steps, small) <= target < total_of(lines) + small {
        total_without_small(lowered, steps, small) <= target < total_of(lowered) + small
      }
    }

    at = smallest_step_down(lowered, steps, priority) else break
    prove every small: Int {
      if asks_all and total_without_small(lowered, steps, small) <= target {
        step_worth(lowered[at], steps) <= small
      }
    } by {
      pricing.small_lines_run_out(lowered, steps, small)
    }

    spec before = lowered
    lowered[at] = steps.move_within(lowered[at], lowered[at].price - 1)
    prove total_of(before) - total_of(lowered) <= step_worth(before[at], steps)
  }

  lowered
}

fn smallest_step_down(lines: [Line], steps: Steps, priority: Priority) -> Int? {
  claim match result {
    none => every line in lines { line.comes_after(priority) or line.price == line.lowest() }
    some(at) => 0 <= at < lines.size
      and not lines[at].comes_after(priority)
      and every line in lines {
        line.comes_after(priority)
          or line.price == line.lowest()
          or step_worth(lines[at], steps) <= step_worth(line, steps)
      }
  }

  var found: Int? = none, least = 0
  for i, line in lines {
    invariant if found is some(at) {
      0 <= at < i and not lines[at].comes_after(priority) and least == step_worth(lines[at], steps)
    }

    if line.comes_after(priority) or line.price == line.lowest() { continue }
    worth = step_worth(line, steps)
    if found is none or worth < least { (found, least) = (i, worth) }
  }

  found
}

// Takes the room that's left over `minimum` from each priority in turn.
pub fn take_in_turn(lines: [Line], steps: Steps, priority: Priority, minimum: Int) -> List<Line> {
  proved require total_of(lines) >= minimum and has_tidy_prices(lines, steps)
  claim is_fair_revision(lines, result, steps) and total_of(result) >= minimum
  claim if spares_lines_after(lines, priority) { spares_lines_after(result, priority) }
  claim has_no_step_down(result, steps, priority, total_of(result) - minimum)
  claim every i in 0..lines.size { result[i].price <= lines[i].price }

  var lowered: List<Line> = lines
  for i, asked in Priority.all {
    // The earlier priorities have given all that they can, so this one takes only what they left.
    invariant every done in Priority.all[..i] {
      done.turn > priority.turn
        or has_no_step_down(lowered, steps, done, total_of(lowered) - minimum)
    }

    if asked.turn <= priority.turn { lowered = take_more(lowered, steps, asked, minimum) }
  }

  lowered
}

// Takes the smallest steps up, until the total is `minimum` or more.
fn step_up_to(lines: [Line], steps: Steps, minimum: Int) -> List<Line> {
  proved require has_tidy_prices(lines, steps)
  claim is_fair_revision(lines, result, steps)
  claim total_of(result) >= minimum or is_at_ceiling(result)
  claim every i in 0..lines.size { result[i].price >= lines[i].price }

  var raised: List<Line> = lines
  while total(raised) < minimum {
    at = smallest_step_up(raised, steps) else break
    raised[at] = steps.move(raised[at], raised[at].price + 1)
  }

  raised
}

// Lowers any price up to this priority that can go down a step and keep the total at `minimum` or
// more.
fn take_more(lines: [Line], steps: Steps, priority: Priority, minimum: Int) -> List<Line> {
  proved require total_of(lines) >= minimum and has_tidy_prices(lines, steps)
  claim is_fair_revision(lines, result, steps) and total_of(result) >= minimum
  claim has_no_step_down(result, steps, priority, total_of(result) - minimum)
  claim every i, line in lines {
    if line.comes_after(priority) { result[i] == line }
  }

  claim every i in 0..lines.size { result[i].price <= lines[i].price }

  // Going a percent at a time shares the room evenly, whatever order the lines are in.
  var lowered: List<Line> = lines
  for percent in 1..100 {
    if total(lowered) == minimum { break }
    lowered = lower_toward(lowered, steps, priority, percent, minimum)
  }

  lower_toward(lowered, steps, priority, 100, minimum)
}

// Lowers the lines up to this priority toward `percent` off, as far as `minimum` allows.
fn lower_toward(
  lines: [Line],
  steps: Steps,
  priority: Priority,
  percent: Int,
  minimum: Int,
) -> List<Line> {
  proved require total_of(lines) >= minimum and has_tidy_prices(lines, steps)
  claim is_fair_revision(lines, result, steps) and total_of(result) >= minimum
  claim if percent == 100 {
    has_no_step_down(result, steps, priority, total_of(result) - minimum)
  }

  claim every i, line in lines {
    if line.comes_after(priority) { result[i] == line }
  }

  claim every i in 0..lines.size { result[i].price <= lines[i].price }

  var spare = total(lines) - minimum, lowered = List<Line>()
  for i, line in lines {
    invariant 0 <= spare == total_of(lines) - minimum - total_of(lines[..i]) + total_of(lowered)
    invariant if percent == 100 { has_no_step_down(lowered, steps, priority, spare) }

    least = line.price - spare / line.item.quantity
    wanted = if percent == 100 { least } else { price_at(line, percent).clamp(least, line.price) }
    lower = if line.comes_after(priority) { line } else { steps.move(line, wanted) }
    spare -= line.amount() - lower.amount()
    lowered.push(lower)
  }

  lowered
}

fn price_at(line: Line, percent_off: Int) -> Int { line.ceiling() * (100 - percent_off) / 100 }

// Returns the position of the line whose next step up adds the least to the total. A tie goes to
// the lower price, which keeps lines that are alike together.
pub fn smallest_step_up(lines: [Line], steps: Steps) -> Int? {
  claim match result {
    none => every line in lines { line.price == line.highest() }
    some(at) => 0 <= at < lines.size
      and lines[at].price < lines[at].highest()
      and every line in lines {
        line.price == line.highest() or next_rise(lines[at], steps) <= step_worth(line, steps)
      }
  }

  var found: Int? = none, least = (0, 0)
  for i, line in lines {
    invariant if found is some(at) {
      0 <= at < i
        and lines[at].price < lines[at].highest()
        and least.0 == next_rise(lines[at], steps)
    }

    if line.price == line.highest() { continue }
    rise = (next_rise(line, steps), Int(line.price))
    if found is none or rise < least { (found, least) = (i, rise) }
  }

  found
}

fn next_rise(line: Line, steps: Steps) -> Int {
  claim result <= step_worth(line, steps)

  steps.move(line, line.price + 1).amount() - line.amount()
}

// Takes `share` off the lines that have this priority. Those that come before them go to their
// floors, and those that come after stay at their ceilings.
fn discounted(lines: [Line], steps: Steps, priority: Priority, share: Int) -> List<Line> {
  claim is_fair_revision(lines, result, steps) and spares_lines_after(result, priority)
  claim if share == whole_price { total_of(result) == total_through(lines, priority) }
  claim if share == whole_price and priority == :last { total_of(result) == lowest_total_of(lines) }
  claim if share == 0 and priority == :first { total_of(result) == highest_total_of(lines) }

  lines.map(line => steps.move(line, wanted_price(line, priority, share)))
}

fn wanted_price(line: Line, priority: Priority, share: Int) -> Int {
  if line.comes_before(priority) { return line.item.floor }
  if line.comes_after(priority) { return line.ceiling() }
  line.ceiling() - line.ceiling() * share / whole_price
}

pub fn last_priority_needed(lines: [Line], steps: Steps, target: Int) -> Priority {
  claim result == :last or total_through(lines, result) <= target
  claim result == :first or total_through(lines, :first) > target
  claim result != :last or total_through(lines, :next) > target

  if total(discounted(lines, steps, :first, whole_price)) <= target { return :first }
  if total(discounted(lines, steps, :next, whole_price)) <= target { return :next }
  :last
}

// Gives the lines of one priority the smallest common discount that meets the target.
fn spread(lines: [Line], steps: Steps, priority: Priority, target: Int) -> List<Line> {
  proved require total_through(lines, priority) <= target
  claim is_fair_revision(lines, result, steps) and spares_lines_after(result, priority)
  claim total_of(result) <= target

  var too_little = 0, enough = whole_price, best = discounted(lines, steps, priority, whole_price)
  while enough - too_little > 1 {
    share = (too_little + enough) / 2
    tried = discounted(lines, steps, priority, share)
    if total(tried) <= target { (enough, best) = (share, tried) } else { too_little = share }
  }

  best
}

// The search for a closer total only proposes prices, so no rule depends on it.
fn search_closer(lines: [Line], steps: Steps, priority: Priority, target: Int) -> List<Line> {
  claim result == lines or (is_fair_revision(lines, result, steps) and total_of(result) <= target)
  claim if spares_lines_after(lines, priority) { spares_lines_after(result, priority) }

  prices = search.closest_prices(lines, steps, priority, target)
  var found = List<Line>()
  for i, line in lines {
    wanted = if line.comes_after(priority) { line.ceiling() } else { prices[i] }
    found.push(steps.move(line, wanted))
  }

  if total(found) <= target { found } else { lines }
}

// Raises any price that can go up a step and still meet the target. The later priorities come
// first, and going a percent at a time shares each one's rise evenly.
pub fn give_back(lines: [Line], steps: Steps, target: Int) -> List<Line> {
  proved require total_of(lines) <= target and has_tidy_prices(lines, steps)
  claim has_no_step_within(result, steps, target - total_of(result))
  claim is_fair_revision(lines, result, steps) and total_of(result) <= target
  claim every i in 0..lines.size { result[i].price >= lines[i].price }
  claim total_of(result) >= total_of(lines)

  var raised: List<Line> = lines
  for priority in Priority.all.reversed() {
    for percent in reverse 0..100 {
      if not can_rise(raised, steps, priority, target) { break }
      raised = raise_toward(raised, steps, priority, percent, target)
    }
  }

  raise_toward(raised, steps, :first, 0, target)
}

fn can_rise(lines: [Line], steps: Steps, priority: Priority, target: Int) -> Bool {
  spare = target - total(lines)
  lines.any(line => line.item.priority == priority and 0 < next_rise(line, steps) <= spare)
}

// Raises the lines from this priority on toward `percent` off, as far as the target allows.
fn raise_toward(
  lines: [Line],
  steps: Steps,
  priority: Priority,
  percent: Int,
  target: Int,
) -> List<Line> {
  proved require total_of(lines) <= target and has_tidy_prices(lines, steps)
  spec is_free = priority == :first and percent == 0
  claim if is_free { has_no_step_within(result, steps, target - total_of(result)) }
  claim is_fair_revision(lines, result, steps) and total_of(result) <= target
  claim every i in 0..lines.size { result[i].price >= lines[i].price }
  claim total_of(result) >= total_of(lines)

  var spare = target - total(lines), raised = List<Line>()
  for i, line in lines {
    invariant is_fair_revision(lines[..i], raised, steps)
    invariant 0 <= spare == target - total_of(lines) + total_of(lines[..i]) - total_of(raised)
    invariant if is_free { has_no_step_within(raised, steps, spare) }

    most = line.price + spare / line.item.quantity
    limit = if percent == 0 { most } else { price_at(line, percent).clamp(line.price, most) }
    higher = if line.comes_before(priority) { line } else { steps.move_within(line, limit) }
    spare -= higher.amount() - line.amount()
    raised.push(higher)
  }

  raised
}
