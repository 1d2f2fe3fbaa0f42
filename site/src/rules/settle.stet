// The second stage of a revision, and where a quote asks for one. The first stage, in revise.stet,
// asks only the priorities that it needs, and their steps may be too large to come close to the
// target. So this starts from its prices, and may ask the later priorities too. Once the target is
// met, `close_in` repeats two passes until neither applies.
//
// 1. Hand over. An earlier line gives a step in the place of a line whose priority isn't needed, so
//    that the later line gives no more than it has to. This goes first, and undoes any such excess
//    from the other pass.
// 2. Cover a step. A large line takes back a step, and the small lines of any priority make up for
//    it, so that less is given away.
//
// Stop short of approval may still be over the target after the first stage. `settle_within` then
// has two ways to come closer without going under `minimum`, and keeps the better.
import ./line { Line, Priority, total, total_of }
import ./lowering { take_room_in_turn }
import ./pricing {
  could_give_instead, has_no_step_to_cover, has_no_step_to_hand_over, has_tidy_prices,
  ids_out_of_turn, improves_on, is_fair_revision, is_settled_for, is_settled_within,
  keeps_priorities, last_priority_for, total_without_small,
}
import ./raising { give_back, smallest_step_up }
import ./revise { revise_within }
import ./spreading { last_priority_needed }
import ./steps { Steps }
import ./trading { can_trade, make_up }

pub fn settle(lines: [Line], steps: Steps, target: Int) -> List<Line> {
  claim is_fair_revision(lines, result, steps) and is_settled_for(result, steps, target)
  claim improves_on(revise.revise(lines, steps, target), result, steps, target)

  plain = revise.revise(lines, steps, target)
  if total(plain) > target { plain } else { close_in(plain, steps, target) }
}

// Comes as near to the target as it can without going under `minimum`.
pub fn settle_within(lines: [Line], steps: Steps, target: Int, minimum: Int) -> List<Line> {
  claim is_fair_revision(lines, result, steps) and is_settled_within(result, steps, target, minimum)
  claim improves_on(revise_within(lines, steps, target, minimum), result, steps, target)

  plain = revise_within(lines, steps, target, minimum)
  if total(plain) < minimum { return plain }
  if total(plain) <= target { return close_in(plain, steps, target) }

  // The first way is to take the room that's left from any priority.
  var taken = take_room_in_turn(plain, steps, :last, minimum)
  proof pricing.lowering_shows(plain, taken, steps)
  if total(taken) <= target {
    taken = close_in(give_back(taken, steps, target), steps, target)
  }

  prove is_settled_within(taken, steps, target, minimum)
  if target < minimum { return taken }

  // The second is to settle as if there were no minimum, since trading steps can meet a target that
  // taking one step after another would miss.
  traded = settle(lines, steps, target)
  if not (minimum <= total(traded) <= target) { return taken }
  prove improves_on(plain, traded, steps, target)
  if total(taken) <= target and merit(taken) > merit(traded) { taken } else { traded }
}

// Of two ways to meet a number, the better one gives less, or else asks fewer priorities.
fn merit(lines: [Line]) -> (Int, Int) {
  asked = lines.filter(line => line.price < line.highest()).map(line => line.item.priority.turn)
  (total(lines), -(asked.max() else 0))
}

// Brings a total that meets the target closer to it. Each round either raises the total, or moves
// some of the concession to an earlier priority.
fn close_in(lines: [Line], steps: Steps, target: Int) -> List<Line> {
  proved require total_of(lines) <= target and has_tidy_prices(lines, steps)
  spec spare = target - total_of(result)
  claim is_fair_revision(lines, result, steps) and total_of(lines) <= total_of(result) <= target
  claim has_no_step_to_cover(result, steps, target)
  claim has_no_step_to_hand_over(result, steps, last_priority_for(lines, target), spare)
  claim if keeps_priorities(lines, target) { improves_on(lines, result, steps, target) }

  needed = last_priority_needed(lines, steps, target)
  var closer: List<Line> = lines
  loop {
    if hand_over(closer, steps, needed, target) is some(handed) {
      closer = give_back(handed, steps, target)
    } else if can_trade(closer, steps, :last, target - total(closer)) {
      closer = cover_a_step(closer, steps, needed, target)
    } else {
      return closer
    }
  }
}

// Takes back the smallest step. A priority makes up for it only if those before it can't do so and
// leave the total closer.
fn cover_a_step(lines: [Line], steps: Steps, needed: Priority, target: Int) -> List<Line> {
  proved require total_of(lines) <= target and has_tidy_prices(lines, steps)
  proved require not has_no_step_to_cover(lines, steps, target)
  claim is_fair_revision(lines, result, steps) and total_of(lines) < total_of(result) <= target

  at = smallest_step_up(lines, steps) else panic("some line gives a step")
  var raised: List<Line> = lines
  raised[at] = steps.move(lines[at], lines[at].price + 1)
  if total(raised) <= target { return raised }

  spec spare = target - total_of(lines)
  proof pricing.small_room_adds_up(lines, steps, spare)
  prove total_of(raised) - total_of(lines)
    <= spare + pricing.small_room_of(lines, steps, :last, spare)
  prove total_without_small(raised, steps, spare) <= target
  for priority in [Priority.first, :next] {
    if priority.turn < needed.turn { continue }
    tried = make_up(raised, steps, priority, target)
    if total(lines) < total(tried) <= target { return tried }
  }

  make_up(raised, steps, :last, target)
}

// Has an earlier line give one more step in the place of a line whose priority isn't needed.
// Returns none if that can't be done without ending farther from the target.
fn hand_over(lines: [Line], steps: Steps, needed: Priority, target: Int) -> List<Line>? {
  proved require total_of(lines) <= target and has_tidy_prices(lines, steps)
  claim match result {
    none => has_no_step_to_hand_over(lines, steps, needed, target - total_of(lines))
    some(handed) => is_fair_revision(lines, handed, steps)
      and total_of(lines) <= total_of(handed) <= target
      and not pricing.spares_lines_after(lines, needed)
  }

  spare = target - total(lines)
  for i, late in lines {
    invariant every done in lines[..i] {
      not done.comes_after(needed)
        or every early in lines { not could_give_instead(early, done, steps, spare) }
    }

    if not late.comes_after(needed) or late.price == late.highest() { continue }
    for j, early in lines {
      invariant every done in lines[..j] { not could_give_instead(done, late, steps, spare) }

      (lower, higher) = exchange(early, late, steps, spare) else continue
      var handed: List<Line> = lines
      handed[i] = higher
      handed[j] = lower
      return handed
    }
  }

  none
}

// Returns `early` a step lower, and `late` higher by as much or by up to `spare` more.
fn exchange(early: Line, late: Line, steps: Steps, spare: Int) -> (Line, Line)? {
  claim if result is none { not could_give_instead(early, late, steps, spare) }

  if not early.comes_before(late.item.priority) { return none }
  lower = steps.move_within(early, early.price - 1)
  spec step = steps.size_for(early.item.list)
  prove if not early.is_locked
      and early.price % step == 0
      and early.price - step >= early.item.floor {
    lower.price == early.price - step
  }

  given = early.amount() - lower.amount()
  higher = steps.move_within(late, late.price + (given + spare) / late.item.quantity)
  prove every price in late.price..=late.ceiling() {
    if not late.is_locked
        and (price == late.ceiling() or price % steps.size_for(late.item.list) == 0)
        and late.item.quantity * (price - late.price) <= given + spare {
      price <= higher.price
    }
  }

  if 0 < given <= higher.amount() - late.amount() { (lower, higher) } else { none }
}

// The ids of the lines that give something, although their priority isn't needed.
pub fn find_out_of_turn(lines: [Line], steps: Steps, target: Int) -> List<Int> {
  claim result == ids_out_of_turn(lines, target)

  needed = last_priority_needed(lines, steps, target)
  lines
    .filter(line => line.comes_after(needed) and line.price < line.highest())
    .map(line => line.id)
}
