// The two ways to bring prices down from where they stand. *Taking room* never goes under the
// amount that it's given, so it may end over it. *Stepping down* goes on until it's at that amount
// or under it. Neither moves a line that comes after `latest`.
import ./line { Line, Priority, total, total_of }
import ./pricing {
  has_no_step_down, has_tidy_prices, is_fair_revision, spares_lines_after, total_through,
  total_without_small,
}
import ./steps { Steps }

// Takes the room that's left over `minimum` from each priority in turn.
pub fn take_room_in_turn(
  lines: [Line],
  steps: Steps,
  latest: Priority,
  minimum: Int,
) -> List<Line> {
  proved require total_of(lines) >= minimum and has_tidy_prices(lines, steps)
  claim is_fair_revision(lines, result, steps) and total_of(result) >= minimum
  claim if spares_lines_after(lines, latest) { spares_lines_after(result, latest) }
  claim has_no_step_down(result, steps, latest, total_of(result) - minimum)
  claim every i in 0..lines.size { result[i].price <= lines[i].price }

  var lowered: List<Line> = lines
  for i, asked in Priority.all {
    // The earlier priorities have given all that they can, so this one takes only what they left.
    invariant every done in Priority.all[..i] {
      done.turn > latest.turn or has_no_step_down(lowered, steps, done, total_of(lowered) - minimum)
    }

    if asked.turn <= latest.turn { lowered = take_room_evenly(lowered, steps, asked, minimum) }
  }

  lowered
}

// Lowers any price that can go down a step and keep the total at `minimum` or more.
fn take_room_evenly(lines: [Line], steps: Steps, latest: Priority, minimum: Int) -> List<Line> {
  proved require total_of(lines) >= minimum and has_tidy_prices(lines, steps)
  claim is_fair_revision(lines, result, steps) and total_of(result) >= minimum
  claim has_no_step_down(result, steps, latest, total_of(result) - minimum)
  claim every i, line in lines { not line.comes_after(latest) or result[i] == line }
  claim every i in 0..lines.size { result[i].price <= lines[i].price }

  // Going a percent at a time shares the room evenly, whatever order the lines are in.
  var lowered: List<Line> = lines
  for percent in 1..100 {
    if total(lowered) == minimum { break }
    lowered = take_room_to_percent(lowered, steps, latest, percent, minimum)
  }

  take_room_to_percent(lowered, steps, latest, 100, minimum)
}

// Lowers each line toward `percent` off, as far as `minimum` allows.
fn take_room_to_percent(
  lines: [Line],
  steps: Steps,
  latest: Priority,
  percent: Int,
  minimum: Int,
) -> List<Line> {
  proved require total_of(lines) >= minimum and has_tidy_prices(lines, steps)
  claim is_fair_revision(lines, result, steps) and total_of(result) >= minimum
  claim if percent == 100 {
    has_no_step_down(result, steps, latest, total_of(result) - minimum)
  }

  claim every i, line in lines { not line.comes_after(latest) or result[i] == line }
  claim every i in 0..lines.size { result[i].price <= lines[i].price }

  var spare = total(lines) - minimum, lowered = List<Line>()
  for i, line in lines {
    invariant 0 <= spare == total_of(lines) - minimum - total_of(lines[..i]) + total_of(lowered)
    invariant if percent == 100 { has_no_step_down(lowered, steps, latest, spare) }

    least = line.price - spare / line.item.quantity
    wanted = if percent == 100 { least } else { line.price_at(percent).clamp(least, line.price) }
    lower = if line.comes_after(latest) { line } else { steps.move(line, wanted) }
    spare -= line.amount() - lower.amount()
    lowered.push(lower)
  }

  lowered
}

// Takes the smallest steps down, until the target is met or no line can go lower.
pub fn step_down_until_met(
  lines: [Line],
  steps: Steps,
  latest: Priority,
  target: Int,
) -> List<Line> {
  proved require has_tidy_prices(lines, steps)
  spec asks_all = latest == :last
  claim is_fair_revision(lines, result, steps)
  claim if spares_lines_after(lines, latest) {
    spares_lines_after(result, latest)
      and (total_of(result) <= target or total_of(result) == total_through(result, latest))
  }

  // If the small lines are enough, it ends less than one of their steps under the target.
  claim every small: Int {
    if asks_all and total_without_small(lines, steps, small) <= target < total_of(lines) + small {
      total_of(result) <= target < total_of(result) + small
    }
  }

  var lowered: List<Line> = lines
  while total(lowered) > target {
    invariant every small: Int {
      if asks_all and total_without_small(lines, steps, small) <= target < total_of(lines) + small {
        total_without_small(lowered, steps, small) <= target < total_of(lowered) + small
      }
    }

    at = smallest_step_down(lowered, steps, latest) else break
    prove every small: Int {
      if asks_all and total_without_small(lowered, steps, small) <= target {
        steps.worth(lowered[at]) <= small
      }
    } by {
      pricing.small_lines_run_out(lowered, steps, small)
    }

    spec before = lowered
    lowered[at] = steps.move_within(lowered[at], lowered[at].price - 1)
    prove total_of(before) - total_of(lowered) <= steps.worth(before[at])
  }

  lowered
}

fn smallest_step_down(lines: [Line], steps: Steps, latest: Priority) -> Int? {
  claim match result {
    none => every line in lines { line.comes_after(latest) or line.price == line.lowest() }
    some(at) => 0 <= at < lines.size and not lines[at].comes_after(latest) and every line in lines {
      line.comes_after(latest)
        or line.price == line.lowest()
        or steps.worth(lines[at]) <= steps.worth(line)
    }
  }

  var found: Int? = none, least = 0
  for i, line in lines {
    invariant if found is some(at) {
      0 <= at < i and not lines[at].comes_after(latest) and least == steps.worth(lines[at])
    }

    if line.comes_after(latest) or line.price == line.lowest() { continue }
    worth = steps.worth(line)
    if found is none or worth < least { (found, least) = (i, worth) }
  }

  found
}
