// One step of a line with many units can be worth far more than the total needed to come down. A
// *trade* takes that step back, and has the small lines make up for it. A line is *small* if its
// own step fits in `spare`, the amount by which the total is under the target.
import ./line { Line, Priority, total, total_of }
import ./lowering { step_down_until_met, take_room_in_turn }
import ./pricing {
  has_no_step_within, has_tidy_prices, is_fair_revision, small_room_of, spares_lines_after,
  total_through, total_without_small,
}
import ./raising { give_back }
import ./steps { Steps }

// Whether the small lines up to `latest` have the room to make up for some line's step.
pub fn can_trade(lines: [Line], steps: Steps, latest: Priority, spare: Int) -> Bool {
  claim result
    == not has_no_step_within(lines, steps, spare + small_room_of(lines, steps, latest, spare))

  room = lines.sum(line => {
    is_asked = not line.comes_after(latest) and steps.worth(line) <= spare
    if is_asked { line.item.quantity * (line.price - line.lowest()) } else { 0 }
  })

  lines.any(line => line.price < line.highest() and steps.worth(line) <= spare + room)
}

// Has the lines up to `latest` bring the total back down to the target, if they can. They first
// take the room that there is, by priority and evenly. What's left is less than a step, so they
// step past the target, and then give back whatever that overshot.
pub fn make_up(lines: [Line], steps: Steps, latest: Priority, target: Int) -> List<Line> {
  proved require total_of(lines) >= target and has_tidy_prices(lines, steps)
  claim is_fair_revision(lines, result, steps)
  claim if spares_lines_after(lines, latest) and total_through(lines, latest) <= target {
    spares_lines_after(result, latest) and total_of(result) <= target
  }

  // If the small lines are enough, it ends less than one of their steps under the target.
  claim every small: Int {
    if latest == :last and small > 0 and total_without_small(lines, steps, small) <= target {
      target - small < total_of(result) <= target
    }
  }

  over = take_room_in_turn(lines, steps, latest, target)
  lowered = step_down_until_met(over, steps, latest, target)
  if total(lowered) > target { lowered } else { give_back(lowered, steps, target) }
}
