// Prices that are worked out afresh, by one discount on all the lines of one priority.
import ./line { Line, Priority, highest_total_of, lowest_total_of, total, total_of }
import ./pricing { is_fair_revision, spares_lines_after, total_through }
import ./steps { Steps }

// Discounts are searched in billionths, one of which is a cent of the highest price.
const whole_price = 1_000_000_000

pub fn at_ceilings(lines: [Line], steps: Steps) -> List<Line> {
  discounted(lines, steps, :first, 0)
}

// The lines up to this priority give all that they can, and the rest give nothing.
pub fn at_floors_through(lines: [Line], steps: Steps, priority: Priority) -> List<Line> {
  discounted(lines, steps, priority, whole_price)
}

// Returns the first priority that can reach the target along with those before it, or else Last.
pub fn last_priority_needed(lines: [Line], steps: Steps, target: Int) -> Priority {
  claim result == :last or total_through(lines, result) <= target
  claim result == :first or total_through(lines, :first) > target
  claim result != :last or total_through(lines, :next) > target

  if total(at_floors_through(lines, steps, :first)) <= target { return :first }
  if total(at_floors_through(lines, steps, :next)) <= target { return :next }
  :last
}

// Gives the lines of one priority the smallest common discount that meets the target.
pub fn spread_evenly(lines: [Line], steps: Steps, priority: Priority, target: Int) -> List<Line> {
  proved require total_through(lines, priority) <= target
  claim is_fair_revision(lines, result, steps) and spares_lines_after(result, priority)
  claim total_of(result) <= target

  var too_little = 0, enough = whole_price, best = at_floors_through(lines, steps, priority)
  while enough - too_little > 1 {
    share = (too_little + enough) / 2
    tried = discounted(lines, steps, priority, share)
    if total(tried) <= target { (enough, best) = (share, tried) } else { too_little = share }
  }

  best
}

// Takes `share` off the lines that have this priority. Those that come before them go to their
// floors, and those that come after stay at their ceilings.
fn discounted(lines: [Line], steps: Steps, priority: Priority, share: Int) -> List<Line> {
  claim is_fair_revision(lines, result, steps) and spares_lines_after(result, priority)
  claim if share == whole_price { total_of(result) == total_through(lines, priority) }
  claim if share == whole_price and priority == :last { total_of(result) == lowest_total_of(lines) }
  claim if share == 0 and priority == :first { total_of(result) == highest_total_of(lines) }

  lines.map(line => steps.move(line, wanted_price(line, priority, share)))
}

fn wanted_price(line: Line, priority: Priority, share: Int) -> Int {
  if line.comes_before(priority) { return line.item.floor }
  if line.comes_after(priority) { return line.ceiling() }
  line.ceiling() - line.ceiling() * share / whole_price
}
