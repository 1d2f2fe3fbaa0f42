// Searches for tidy prices that add up to the target, since an even spread usually ends a little
// under it. It looks for the fewest steps, up on some lines and down on others. Each step is taken
// toward the target, so that no time goes on totals that are far from it.
import ./line { Line, Priority, total, total_of }
import ./pricing { is_fair_revision, spares_lines_after }
import ./steps { Steps }

// The search runs at every move of the slider, so it stops after finding this many totals.
const max_totals = 1000

// So that the spread stays even, a line strays by at most this much of its list price, or one step.
const max_stray_percent = 3

type Attempt { prices: List<Int>, total: Int }

// The search only proposes prices, and this checks them, so no rule depends on it.
pub fn search_closer(lines: [Line], steps: Steps, priority: Priority, target: Int) -> List<Line> {
  claim result == lines or (is_fair_revision(lines, result, steps) and total_of(result) <= target)
  claim if spares_lines_after(lines, priority) { spares_lines_after(result, priority) }

  prices = closest_prices(lines, steps, priority, target)
  var found = List<Line>()
  for i, line in lines {
    wanted = if line.comes_after(priority) { line.ceiling() } else { prices[i] }
    found.push(steps.move(line, wanted))
  }

  if total(found) <= target { found } else { lines }
}

// Returns a price for each line. Of the totals that it finds, theirs is the highest that isn't over
// the target. Lines that come after `priority` keep their prices.
fn closest_prices(lines: [Line], steps: Steps, priority: Priority, target: Int) -> List<Int> {
  var best = Attempt { prices: lines.map(line => Int(line.price)), total: total(lines) }
  var seen = Set.of([best.total]), waiting = Deque<Attempt>()
  waiting.push_back(best)

  while best.total != target and seen.size < max_totals {
    attempt = waiting.pop_front() else break
    for i, line in lines {
      if line.comes_after(priority) { continue }
      price = next_price(line, steps, attempt.prices[i], attempt.total < target) else continue
      reached = attempt.total + line.item.quantity * (price - attempt.prices[i])
      if seen.has(reached) { continue }
      seen.add(reached)

      var next = Attempt { prices: attempt.prices, total: reached }
      next.prices[i] = price
      if best.total < reached <= target { best = next }
      waiting.push_back(next)
    }
  }

  best.prices
}

// Returns the tidy price that's next to `price`, unless that strays too far from the line's own.
fn next_price(line: Line, steps: Steps, price: Int, goes_up: Bool) -> Int? {
  next = if goes_up { steps.move(line, price + 1) } else { steps.move_within(line, price - 1) }
  reach = max(steps.size_for(line.item.list), line.item.list * max_stray_percent / 100)
  if (next.price - line.price).abs() > reach { return none }
  next.price
}
