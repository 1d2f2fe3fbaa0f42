// How the quote stands against the customer's number.
import ./line { highest_total, highest_total_of, lowest_total, lowest_total_of, total_of }
import ./quote { Quote }

pub type Obstacle = floors_and_locks | approval | choice

pub type Outcome =
  | no_number
  | exact
  // The steps didn't land exactly on their number.
  | under(by: Int)
  | dragged_under(by: Int)
  | already_under(by: Int)
  | short(gap: Int, obstacle: Obstacle)

pub fn outcome_of(quote: Quote) -> Outcome {
  spec sum = total_of(quote.lines)
  claim match result {
    :no_number => quote.target is none
    :exact => quote.target is some(number) and sum == number
    :under(by) | :dragged_under(by) | :already_under(by) =>
      quote.target is some(number) and 0 < by == number - sum
    :short(gap, _) => quote.target is some(number) and 0 < gap == sum - number
  }

  // She's told that there's no more room, or that nothing had to come down, exactly when that's so.
  claim if result is :short(_, reason) {
    (reason == :floors_and_locks) == (sum == lowest_total_of(quote.lines))
      and (reason == :floors_and_locks or (reason == :approval) == (quote.aim == :own_limit))
  }

  claim if result is :under(_) | :dragged_under(_) | :already_under(_) {
    (result is :already_under(_)) == (sum == highest_total_of(quote.lines))
  }

  // The steps are blamed only for a total that she didn't drag to.
  claim if result is :under(_) | :dragged_under(_) {
    (result is :dragged_under(_)) == (quote.aim is :total(_))
  }

  target = quote.target else return :no_number
  total = line.total(quote.lines)
  if total == target { return :exact }
  if total > target { return :short(total - target, obstacle(quote)) }

  if total == highest_total(quote.lines) {
    :already_under(target - total)
  } else if quote.aim is :total(_) {
    :dragged_under(target - total)
  } else {
    :under(target - total)
  }
}

fn obstacle(quote: Quote) -> Obstacle {
  if line.total(quote.lines) == lowest_total(quote.lines) { return :floors_and_locks }
  if quote.aim == :own_limit { :approval } else { :choice }
}
