import json
import ./fixtures {
  Draft, Move, desks, desks_and_chairs, item_of, mark, mixed_lines, padlock, prices,
}
import ./line { Item, Priority }
import ./quote { Change, Refusal, max_lines }

const desk = 0
const chair = 1

// The line's id, with its old and new price.
fn named(quote: Quote) -> (Int, Int, Int)? {
  find_landing(quote).map(found => (found.line.id, Int(found.line.price), Int(found.price)))
}

test "Land exactly passes over a line with no concession, and otherwise takes the latest priority" {
  expect named(desks_and_chairs([:set_target(19_060_00)])) == (desk, 900_00, 906_00)
  expect named(desks_and_chairs([:set_target(17_560_00)])) == (chair, 475_00, 478_00)
}

test "of one priority, Land exactly takes the smallest quantity, and then the first in the quote" {
  var quote = desks_and_chairs([:set_priority(desk, :next), :set_target(19_060_00)])
  expect named(quote) == (desk, 950_00, 956_00)

  later_desks = Item { ..desks, priority: :next }
  for change in [Change.remove(desk), :add([later_desks, later_desks]), :set_target(28_560_00)] {
    quote.apply(change)
  }

  expect prices(quote) == [475_00, 950_00, 950_00]
  expect named(quote) == (quote.lines[1].id, 950_00, 956_00)
}

test "Land exactly passes over a locked line" {
  quote = desks_and_chairs([:set_target(17_560_00), :lock_at(chair, 475_00)])
  expect named(quote) == (desk, 800_00, 806_00)
}

test "Land exactly doesn't take back a concession that was sent, unless the quantity is lower now" {
  var quote = desks_and_chairs([:set_priority(desk, :last), :lock_at(desk, 900_00), mark])
  for change in [Change.unlock(desk), :set_target(18_560_00)] { quote.apply(change) }
  expect quote.lines[desk].price == 900_00 and named(quote) == (chair, 475_00, 478_00)

  quote.apply(:replace(desk, Item { ..desks, quantity: 8 }))
  quote.apply(:set_target(17_240_00))
  expect named(quote) == (desk, 900_00, 905_00)
}

test "Land exactly passes over a line whose price would have a fraction of a cent" {
  expect named(desks_and_chairs([:set_target(17_560_10)])) == (desk, 800_00, 806_01)
  expect named(desks_and_chairs([:set_target(17_560_01)])) is none
}

// A revision would have given these back, but a saved quote keeps its prices.
test "Land exactly may raise a line just as far as its ceiling" {
  saved = json.encode(desks_and_chairs([:set_target(19_900_00)]))
  var quote = json.decode<Quote>(saved.replace("1990000", "2000000"))
  expect named(quote) == (desk, 990_00, 1_000_00)
  quote = json.decode<Quote>(saved.replace("1990000", "2000010"))
  expect named(quote) is none
}

test "Land exactly names no line unless it was the steps that ended under their number" {
  last = each(
    Change.set_target(none),
    :set_target(19_000_00),
    :set_target(20_500_00),
    :set_target(15_000_00),
    :set_aim(:total(16_000_00)),
    mark,
  )
  expect named(desks_and_chairs([:set_target(19_060_00), last])) is none
}

fn landing_of(quote: Quote) -> Change {
  :land_exactly(find_landing(quote) else panic("some line will do"))
}

test "Land exactly locks the named line, and unlocking it revises the quote" {
  before = desks_and_chairs([:set_target(17_560_00)])
  var quote = copy before
  quote.apply(landing_of(quote))
  expect prices(quote) == [800_00, 478_00]
  expect quote.lines.map(line => line.is_locked) == [false, true]
  quote.apply(:unlock(chair))
  expect quote == before
}

test "Land exactly is refused once the quote would name another line or price, or none" {
  var quote = desks_and_chairs([:set_target(17_560_00)])
  shown = landing_of(quote)
  quote.apply(
    each(Change.set_target(17_580_00), padlock(quote, chair), :remove(chair), mark, shown)
  )
  before = copy quote
  expect quote.apply(shown) fails Refusal.out_of_date
  expect quote == before
}

test "the largest quote lands to the cent" {
  var quote = Quote()
  quote.apply(:add(List.filled(max_lines, item_of(line.max_quantity, money.max_price, 0))))
  quote.apply(:set_target(money.max_total / 2 + line.max_quantity))
  quote.apply(landing_of(quote))
  expect quote.deal().total == quote.target and quote.lines.count(line => line.is_locked) == 1
}

// Tries typing a price into each line in turn, in the order that the lines should be taken.
fn slow_landing(quote: Quote, difference: Int) -> (Int, Int)? {
  for priority in [Priority.last, :next, :first] {
    for line in quote.lines.sorted_by(line => line.item.quantity) {
      price = line.price + difference / line.item.quantity
      if line.item.priority != priority or line.concession() < difference { continue }
      if line.item.quantity * price != line.amount() + difference { continue }
      var tried = quote
      tried.apply(:lock_at(line.id, price)) catch _ { continue }
      return (line.id, price)
    }
  }

  none
}

// It has to take the line that the slow search does, and move no other.
fn expect_landing(take quote: Quote, target: Int) {
  quote.apply(:set_target(target))
  difference = target - quote.deal().total
  expected = if difference > 0 { slow_landing(quote, difference) } else { none }
  expect find_landing(quote).map(found => (found.line.id, Int(found.price))) == expected

  (id, price) = expected else return
  lines = quote.lines.map(line => {
    if line.id == id { Line { ..line, price, is_locked: true } } else { line }
  })

  quote.apply(landing_of(quote))
  expect quote.lines == lines and quote.deal().total == target
}

test "Land exactly agrees with a slow search after any moves" (
  draft: Draft,
  moves: List<Move>,
  cents_off: u16,
) {
  var quote = draft.quote()
  for move in moves {
    quote.apply(move.change(quote)) catch _ { continue }
  }

  expect_landing(quote, max(0, quote.deal().total - cents_off))
}

test "Land exactly agrees with a slow search on everyday quotes, where several lines will do" (
  seed: u64,
) {
  (lines, target) = mixed_lines(seed)
  var quote = Quote()
  quote.apply(:add(lines.map(line => line.item)))
  expect_landing(quote, target)
}
