// The first stage of a revision, which works back from a target to unit prices, and asks only the
// priorities that it needs. settle.stet has the second. If the ceilings meet the target, or the
// floors can't, there's nothing to choose. Otherwise it makes four passes.
//
// 1. Spread. The last priority that's needed takes one common discount, and those before it go to
//    their floors. That's fair, but whole steps usually leave the total under the target.
// 2. Search. A few steps up and down may add up exactly to the target.
// 3. Give back. If they don't, no line should give a step that it has no need to.
// 4. Trade. Nor should a large line give a step that the small lines could make up for.
//
// Stop short of approval mustn't go under a `minimum`, though those passes may end under it. If
// they do, `revise_within` steps back up, and takes the room that this leaves from smaller steps.
import ./line { Line, Priority, highest_total, highest_total_of, total, total_of }
import ./lowering { take_room_in_turn }
import ./pricing {
  has_no_step_within, has_tidy_prices, is_at_ceiling, is_down_to, is_fair_revision, is_priced_for,
  is_priced_within, keeps_priorities, small_room_of, spares_lines_after, total_through,
}
import ./raising { give_back, step_up_until_reached }
import ./search { search_closer }
import ./spreading { at_ceilings, at_floors_through, last_priority_needed, spread_evenly }
import ./steps { Steps }
import ./trading { can_trade, make_up }

pub fn revise(lines: [Line], steps: Steps, target: Int) -> List<Line> {
  claim is_fair_revision(lines, result, steps) and is_priced_for(result, steps, target)

  // If the target is missed, no line has anything left to give.
  claim total_of(result) <= target or every line in result { line.price == line.lowest() }

  if highest_total(lines) <= target { return at_ceilings(lines, steps) }
  needed = last_priority_needed(lines, steps, target)
  deepest = at_floors_through(lines, steps, needed)
  if total(deepest) > target { return deepest }

  spread = spread_evenly(lines, steps, needed, target)
  searched = search_closer(spread, steps, needed, target)
  given_back = give_back(searched, steps, target)
  trade(given_back, steps, needed, target)
}

// Comes as near to the target as it can without going under `minimum`.
pub fn revise_within(lines: [Line], steps: Steps, target: Int, minimum: Int) -> List<Line> {
  claim is_fair_revision(lines, result, steps)
  claim is_priced_within(result, steps, target, minimum)

  revised = revise(lines, steps, max(target, minimum))
  if total(revised) >= minimum { return revised }

  // The priorities that were enough for the target have just reached `minimum` too.
  prove every priority: Priority {
    if spares_lines_after(revised, priority) {
      total_through(revised, priority) <= total_of(revised)
    }
  }

  // If the ceilings met the target, these prices are at them, so even those are under `minimum`.
  prove if highest_total_of(lines) <= target { total_of(revised) == highest_total_of(lines) }

  stopped = revise_not_under(lines, steps, minimum)
  proof pricing.totals_are_ordered(stopped)

  // Once the target is met, there's no reason to go on down to `minimum`.
  if minimum <= total(stopped) <= target { give_back(stopped, steps, target) } else { stopped }
}

// Comes down to `minimum`, or to just over it if tidy prices don't add up to that.
fn revise_not_under(lines: [Line], steps: Steps, minimum: Int) -> List<Line> {
  claim is_fair_revision(lines, result, steps)
  claim total_of(result) >= minimum or every line in result { line.price == line.highest() }
  claim is_down_to(result, steps, minimum)
  claim keeps_priorities(result, minimum)
  claim if highest_total_of(lines) <= minimum { is_at_ceiling(result) }

  revised = step_up_until_reached(revise(lines, steps, minimum), steps, minimum)
  if total(revised) <= minimum { return revised }

  // A step up on a large line can leave room that smaller lines are able to use.
  proof pricing.totals_are_ordered(revised)
  take_room_in_turn(revised, steps, last_priority_needed(lines, steps, minimum), minimum)
}

// Takes back a large line's step for as long as the small lines can make up for it. Each round ends
// less than a small line's step under the target, so fewer lines count as small in the next.
fn trade(lines: [Line], steps: Steps, needed: Priority, target: Int) -> List<Line> {
  proved require total_through(lines, needed) <= target < highest_total_of(lines)
  proved require total_of(lines) <= target and has_tidy_prices(lines, steps)
  proved require spares_lines_after(lines, needed)
  spec spare = target - total_of(result)
  claim is_fair_revision(lines, result, steps) and spares_lines_after(result, needed) and spare >= 0
  claim has_no_step_within(result, steps, spare + small_room_of(result, steps, needed, spare))

  var traded: List<Line> = lines
  while can_trade(traded, steps, needed, target - total(traded)) {
    invariant spares_lines_after(traded, needed)

    raised = step_up_until_reached(traded, steps, target)
    prove is_fair_revision(lines, raised, steps)
    prove total_through(raised, needed) <= target < highest_total_of(raised)
    prove total_of(raised) >= target
    traded = make_up(raised, steps, needed, target)
  }

  traded
}
