// An even spread usually ends a little under the customer's number. This looks for the fewest
// steps, up on some lines and down on others, that end exactly on it.
import ./line { Line, Priority, total }
import ./steps { Steps }

// The search runs at every move of the slider, so it stops after finding this many totals.
const max_totals = 1000

// So that the spread stays even, a line strays by at most this much of its list price, or one step.
const max_stray_percent = 3

type Attempt { prices: List<Int>, total: Int }

// Returns a price for each line. Of the totals that it finds, theirs is the highest that isn't over
// the target. Lines that come after `priority` keep their prices.
pub fn closest_prices(lines: [Line], steps: Steps, priority: Priority, target: Int) -> List<Int> {
  var best = Attempt { prices: lines.map(line => Int(line.price)), total: total(lines) }
  var seen = Set.of([best.total]), waiting = Deque<Attempt>()
  waiting.push_back(best)

  while best.total != target and seen.size < max_totals {
    attempt = waiting.pop_front() else break
    for i, line in lines {
      if line.item.priority.turn > priority.turn { continue }
      for price in neighbors(line, steps, attempt.prices[i]) {
        reached = attempt.total + line.item.quantity * (price - attempt.prices[i])
        if seen.has(reached) { continue }
        seen.add(reached)

        var next = Attempt { prices: attempt.prices, total: reached }
        next.prices[i] = price
        if best.total < reached <= target { best = next }
        waiting.push_back(next)
      }
    }
  }

  best.prices
}

// Returns the tidy prices on each side of `price` that are still near the line's own.
fn neighbors(line: Line, steps: Steps, price: Int) -> List<Int> {
  reach = max(steps.size_for(line.item.list), line.item.list * max_stray_percent / 100)
  sides = [Int(steps.move(line, price + 1).price), steps.move_within(line, price - 1).price]
  sides.filter(side => (side - line.price).abs() <= reach)
}
