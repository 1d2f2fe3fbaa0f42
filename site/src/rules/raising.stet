// The two ways to bring prices up from where they stand. *Giving back* never goes over the amount
// that it's given, so it may end under it. *Stepping up* goes on until it's at that amount or over.
import ./line { Line, Priority, total, total_of }
import ./pricing { has_no_step_within, has_tidy_prices, is_at_ceiling, is_fair_revision }
import ./steps { Steps }

// Raises any price that can go up a step and still meet the target. The later priorities come
// first, and going a percent at a time shares each one's rise evenly.
pub fn give_back(lines: [Line], steps: Steps, target: Int) -> List<Line> {
  proved require total_of(lines) <= target and has_tidy_prices(lines, steps)
  claim has_no_step_within(result, steps, target - total_of(result))
  claim is_fair_revision(lines, result, steps) and total_of(result) <= target
  claim every i in 0..lines.size { result[i].price >= lines[i].price }
  claim total_of(result) >= total_of(lines)

  var raised: List<Line> = lines
  for priority in Priority.all.reversed() {
    for percent in reverse 0..100 {
      if not can_rise(raised, steps, priority, target) { break }
      raised = give_back_to_percent(raised, steps, priority, percent, target)
    }
  }

  give_back_to_percent(raised, steps, :first, 0, target)
}

fn can_rise(lines: [Line], steps: Steps, priority: Priority, target: Int) -> Bool {
  spare = target - total(lines)
  lines.any(line => line.item.priority == priority and 0 < next_rise(line, steps) <= spare)
}

// Raises the lines from `earliest` on toward `percent` off, as far as the target allows.
fn give_back_to_percent(
  lines: [Line],
  steps: Steps,
  earliest: Priority,
  percent: Int,
  target: Int,
) -> List<Line> {
  proved require total_of(lines) <= target and has_tidy_prices(lines, steps)
  spec is_free = earliest == :first and percent == 0
  claim if is_free { has_no_step_within(result, steps, target - total_of(result)) }
  claim is_fair_revision(lines, result, steps) and total_of(result) <= target
  claim every i in 0..lines.size { result[i].price >= lines[i].price }
  claim total_of(result) >= total_of(lines)

  var spare = target - total(lines), raised = List<Line>()
  for i, line in lines {
    invariant is_fair_revision(lines[..i], raised, steps)
    invariant 0 <= spare == target - total_of(lines) + total_of(lines[..i]) - total_of(raised)
    invariant if is_free { has_no_step_within(raised, steps, spare) }

    most = line.price + spare / line.item.quantity
    limit = if percent == 0 { most } else { line.price_at(percent).clamp(line.price, most) }
    higher = if line.comes_before(earliest) { line } else { steps.move_within(line, limit) }
    spare -= higher.amount() - line.amount()
    raised.push(higher)
  }

  raised
}

// Takes the smallest steps up, until the total is `minimum` or more.
pub fn step_up_until_reached(lines: [Line], steps: Steps, minimum: Int) -> List<Line> {
  proved require has_tidy_prices(lines, steps)
  claim is_fair_revision(lines, result, steps)
  claim total_of(result) >= minimum or is_at_ceiling(result)
  claim every i in 0..lines.size { result[i].price >= lines[i].price }

  var raised: List<Line> = lines
  while total(raised) < minimum {
    at = smallest_step_up(raised, steps) else break
    raised[at] = steps.move(raised[at], raised[at].price + 1)
  }

  raised
}

// Returns the position of the line whose next step up adds the least to the total. A tie goes to
// the lower price, which keeps lines that are alike together.
pub fn smallest_step_up(lines: [Line], steps: Steps) -> Int? {
  claim match result {
    none => every line in lines { line.price == line.highest() }
    some(at) => 0 <= at < lines.size
      and lines[at].price < lines[at].highest()
      and every line in lines {
        line.price == line.highest() or next_rise(lines[at], steps) <= steps.worth(line)
      }
  }

  var found: Int? = none, least = (0, 0)
  for i, line in lines {
    invariant if found is some(at) {
      0 <= at < i
        and lines[at].price < lines[at].highest()
        and least.0 == next_rise(lines[at], steps)
    }

    if line.price == line.highest() { continue }
    rise = (next_rise(line, steps), Int(line.price))
    if found is none or rise < least { (found, least) = (i, rise) }
  }

  found
}

fn next_rise(line: Line, steps: Steps) -> Int {
  claim result <= steps.worth(line)

  steps.move(line, line.price + 1).amount() - line.amount()
}
