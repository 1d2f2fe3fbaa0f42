// What a revision's prices have to be. None of this runs. It builds up to `is_priced_for` and
// `is_priced_within`, which revise.stet is proved against, and then to `is_settled_for` and
// `is_settled_within`, for settle.stet and `Quote.apply`.
import ./line {
  Line, Priority, cost_total_of, highest_total_of, list_total_of, lowest_total_of, total_of,
}
import ./steps { Steps, is_fair_move, is_tidy }

pub spec fn is_fair_revision(before: [Line], after: [Line], steps: Steps) -> Bool {
  after.size == before.size
    and every i in 0..before.size { is_fair_move(before[i], after[i], steps) }
}

// The total if the lines up to this priority gave all that they can, and the rest gave nothing.
pub spec fn total_through(lines: [Line], priority: Priority) -> Int {
  lines.sum(line => {
    bound = if line.item.priority.turn <= priority.turn { line.item.floor } else { line.ceiling() }
    line.item.quantity * if line.is_locked { line.price } else { bound }
  })
}

// The same for the lines before this priority.
spec fn total_before(lines: [Line], priority: Priority) -> Int {
  match priority {
    :first => highest_total_of(lines)
    :next => total_through(lines, :first)
    :last => total_through(lines, :next)
  }
}

pub spec fn spares_lines_after(lines: [Line], priority: Priority) -> Bool {
  every line in lines {
    line.item.priority.turn <= priority.turn or line.is_locked or line.price == line.ceiling()
  }
}

// Whether one step back up would cost more than `spare` on every line that was lowered.
pub spec fn has_no_step_within(lines: [Line], steps: Steps, spare: Int) -> Bool {
  every line in lines {
    line.is_locked
      or line.price == line.ceiling()
      or line.item.quantity * steps.size_for(line.item.list) > spare
  }
}

// No line gives anything if those of the earlier priorities could reach the target by themselves.
pub spec fn keeps_priorities(lines: [Line], target: Int) -> Bool {
  every priority: Priority {
    if total_through(lines, priority) <= target { spares_lines_after(lines, priority) }
  }
}

// The total is at the target or under it, or else as low as the floors and the locks allow.
pub spec fn meets(lines: [Line], target: Int) -> Bool {
  total_of(lines) <= target or total_of(lines) == lowest_total_of(lines)
}

pub spec fn is_at_ceiling(lines: [Line]) -> Bool {
  every line in lines { line.is_locked or line.price == line.ceiling() }
}

pub spec fn has_tidy_prices(lines: [Line], steps: Steps) -> Bool {
  every line in lines { line.is_locked or is_tidy(line, steps) }
}

pub spec fn gives_no_more_than_needed(lines: [Line], steps: Steps, target: Int) -> Bool {
  has_no_step_within(lines, steps, target - total_of(lines))
    and keeps_priorities(lines, target)
    and if highest_total_of(lines) <= target { is_at_ceiling(lines) }
}

pub spec fn last_priority_for(lines: [Line], target: Int) -> Priority {
  if total_through(lines, :first) <= target { return :first }
  if total_through(lines, :next) <= target { :next } else { :last }
}

// What the lines up to this priority could still give, of those whose step is worth `spare` or
// less.
pub spec fn small_room_of(lines: [Line], steps: Steps, priority: Priority, spare: Int) -> Int {
  lines.sum(line => {
    is_small = line.item.quantity * steps.size_for(line.item.list) <= spare
    is_asked = not line.is_locked and line.item.priority.turn <= priority.turn
    if is_small and is_asked { line.item.quantity * (line.price - line.item.floor) } else { 0 }
  })
}

// No line could take back a step, even if the small lines gave all that they can to make up for it.
pub spec fn has_no_step_to_trade(lines: [Line], steps: Steps, target: Int) -> Bool {
  spare = target - total_of(lines)
  room = small_room_of(lines, steps, last_priority_for(lines, target), spare)
  has_no_step_within(lines, steps, spare + room)
}

// All that a revision by the needed priorities promises, said of the revised lines alone.
pub spec fn is_priced_for(lines: [Line], steps: Steps, target: Int) -> Bool {
  meets(lines, target)
    and has_tidy_prices(lines, steps)
    and gives_no_more_than_needed(lines, steps, target)
    and has_no_step_to_trade(lines, steps, target)
}

// Whether one step down would take more than `spare` on every line up to this priority that could
// fall.
pub spec fn has_no_step_down(lines: [Line], steps: Steps, priority: Priority, spare: Int) -> Bool {
  every line in lines {
    line.is_locked
      or line.item.priority.turn > priority.turn
      or line.price == line.item.floor
      or line.item.quantity * steps.size_for(line.item.list) > spare
  }
}

// No line whose priority is needed could give another step and keep the total at `minimum`.
pub spec fn is_down_to(lines: [Line], steps: Steps, minimum: Int) -> Bool {
  every priority: Priority {
    total_before(lines, priority) <= minimum
      or has_no_step_down(lines, steps, priority, total_of(lines) - minimum)
  }
}

// All that it promises if it mustn't go under `minimum`.
pub spec fn is_priced_within(lines: [Line], steps: Steps, target: Int, minimum: Int) -> Bool {
  (total_of(lines) >= minimum or is_at_ceiling(lines))
    and (total_of(lines) <= target or is_down_to(lines, steps, minimum))
    and has_tidy_prices(lines, steps)
    and gives_no_more_than_needed(lines, steps, max(target, minimum))
}

// No line gives a whole step that the small lines, of any priority, could cover.
pub spec fn has_no_step_to_cover(lines: [Line], steps: Steps, target: Int) -> Bool {
  spare = target - total_of(lines)
  has_no_step_within(lines, steps, spare + small_room_of(lines, steps, :last, spare))
}

// The total if every line whose step is worth `spare` or less went to its floor.
pub spec fn total_without_small(lines: [Line], steps: Steps, spare: Int) -> Int {
  lines.sum(line => {
    is_small = line.item.quantity * steps.size_for(line.item.list) <= spare
    line.item.quantity * if is_small and not line.is_locked { line.item.floor } else { line.price }
  })
}

// Whether `early` could give one more whole step, and `late` take back at least as much, without
// raising the total by more than `spare`.
pub spec fn could_give_instead(early: Line, late: Line, steps: Steps, spare: Int) -> Bool {
  step = steps.size_for(early.item.list)
  worth = early.item.quantity * step
  early.item.priority.turn < late.item.priority.turn
    and not (early.is_locked or late.is_locked)
    and early.price % step == 0
    and early.price - step >= early.item.floor
    and any price in late.price..=late.ceiling() {
      (price == late.ceiling() or price % steps.size_for(late.item.list) == 0)
        and worth <= late.item.quantity * (price - late.price) <= worth + spare
    }
}

// No line after this priority gives what an earlier line could give in its place.
pub spec fn has_no_step_to_hand_over(
  lines: [Line],
  steps: Steps,
  priority: Priority,
  spare: Int,
) -> Bool {
  every late in lines {
    late.item.priority.turn <= priority.turn
      or every early in lines { not could_give_instead(early, late, steps, spare) }
  }
}

// The prices that the needed priorities reach are changed only to come closer to the target, and
// only if they miss it or give away a step that could be covered.
pub spec fn improves_on(plain: [Line], lines: [Line], steps: Steps, target: Int) -> Bool {
  is_better = if total_of(plain) > target {
    total_of(lines) < total_of(plain)
  } else {
    total_of(plain) < total_of(lines) <= target and not has_no_step_to_cover(plain, steps, target)
  }

  is_fair_revision(plain, lines, steps) and (lines == plain or is_better)
}

// All that the prices for a number promise, once any priority may have been asked.
pub spec fn is_settled_for(lines: [Line], steps: Steps, target: Int) -> Bool {
  needed = last_priority_for(lines, target)
  meets(lines, target)
    and has_tidy_prices(lines, steps)
    and has_no_step_to_cover(lines, steps, target)
    and has_no_step_to_hand_over(lines, steps, needed, target - total_of(lines))
    and (if highest_total_of(lines) <= target { is_at_ceiling(lines) })
    and any plain: List<Line> {
      is_priced_for(plain, steps, target) and improves_on(plain, lines, steps, target)
    }
}

// All that they promise if they mustn't go under `minimum`.
pub spec fn is_settled_within(lines: [Line], steps: Steps, target: Int, minimum: Int) -> Bool {
  needed = last_priority_for(lines, max(target, minimum))
  room = total_of(lines) - minimum
  (room >= 0 or is_at_ceiling(lines))
    and (total_of(lines) <= target or has_no_step_down(lines, steps, :last, room))
    and has_tidy_prices(lines, steps)
    and has_no_step_to_cover(lines, steps, target)
    and has_no_step_to_hand_over(lines, steps, needed, target - total_of(lines))
    and any plain: List<Line> {
      is_priced_within(plain, steps, target, minimum) and improves_on(plain, lines, steps, target)
    }
}

// The unlocked lines that give something, although the earlier priorities could reach the target.
pub spec fn ids_out_of_turn(lines: [Line], target: Int) -> [Int] {
  lines
    .filter(line => {
      not line.is_locked
        and line.price < line.ceiling()
        and line.item.priority.turn > last_priority_for(lines, target).turn
    })
    .map(line => line.id)
}

// A revision moves no floor, ceiling or lock, so the totals that can be reached stay the same.
pub proof fn keeps_reach(before: [Line], after: [Line], steps: Steps, priority: Priority) {
  about is_fair_revision(before, after, steps), total_through(after, priority)
  claim if is_fair_revision(before, after, steps) {
    total_through(after, priority) == total_through(before, priority)
  }
}

pub proof fn keeps_bounds(before: [Line], after: [Line], steps: Steps) {
  about is_fair_revision(before, after, steps)
  claim if is_fair_revision(before, after, steps) {
    lowest_total_of(after) == lowest_total_of(before)
      and highest_total_of(after) == highest_total_of(before)
      and list_total_of(after) == list_total_of(before)
      and cost_total_of(after) == cost_total_of(before)
  }
}

pub proof fn totals_are_ordered(lines: [Line]) {
  claim total_through(lines, :next) <= total_through(lines, :first)
  claim total_of(lines) <= highest_total_of(lines)
}

// These three show that the small lines do cover a step, if they have the room for it.
pub proof fn small_room_adds_up(lines: [Line], steps: Steps, spare: Int) {
  claim total_without_small(lines, steps, spare) + small_room_of(lines, steps, :last, spare)
    == total_of(lines)
}

pub proof fn lowering_keeps_cover(before: [Line], after: [Line], steps: Steps, spare: Int) {
  about is_fair_revision(before, after, steps), total_without_small(before, steps, spare)
  claim if is_fair_revision(before, after, steps)
      and (every i in 0..before.size { after[i].price <= before[i].price }) {
    total_without_small(after, steps, spare) <= total_without_small(before, steps, spare)
  }
}

pub proof fn small_lines_run_out(lines: [Line], steps: Steps, spare: Int) {
  about total_without_small(lines, steps, spare)
  claim if has_no_step_down(lines, steps, :last, spare) {
    total_without_small(lines, steps, spare) == total_of(lines)
  }
}

// Any price that's lowered shows in the total.
pub proof fn lowering_shows(before: [Line], after: [Line], steps: Steps) {
  require is_fair_revision(before, after, steps)
  require every i in 0..before.size { after[i].price <= before[i].price }
  claim after == before or total_of(after) < total_of(before)

  if before.size > 0 { lowering_shows(before[1..], after[1..], steps) }
}
