import json
import ./fixtures {
  after_first_offer, after_second_offer, desks, lamps, mark, office_quote, prices,
}
import ./letters { for_customer }
import ./line { Item }
import ./quote { Change, Quote, Refusal }
import ./sample { sample_quote }

const desk = 0

test "the sample's chair doesn't rise once it has been sent" {
  var quote = sample_quote()
  offered = prices(quote)
  quote.apply(mark)
  expect prices(quote) == offered and offered[1] == 590_00
  quote.apply(:set_target(72_000_00))
  expect quote.deal().total <= 72_000_00 and prices(quote)[6] == 1_800_00
  for i, price in prices(quote) { expect price <= offered[i] }
}

test "a higher number, or going back, stops at the last offer" {
  change = each(Change.set_target(21_500_00), :set_target(none), :set_aim(:ceilings))
  expect prices(after_first_offer([:set_target(0), change])) == [900_00, 500_00, 2_000_00]
}

test "a typed price or a floor over the sent price is refused, and a lower list price is taken" {
  var quote = after_first_offer([:set_target(21_500_00)])
  expect quote.apply(:lock_at(desk, 900_01)) fails Refusal.over_sent(900_00, 1_000_00)
  expect quote.apply(:replace(desk, Item { ..desks, floor: 900_01 })) fails Refusal.floor_over_sent(
    "Desk",
    900_00,
  )
  quote.apply(:replace(desk, Item { ..desks, list: 850_00 }))
  expect prices(quote) == [850_00, 500_00, 2_000_00]
  expect quote.apply(:lock_at(desk, 900_00)) fails Refusal.over_list(850_00)
  quote.apply(:replace(desk, Item { ..desks, list: 1_200_00, floor: 900_00 }))
  expect prices(quote) == [900_00, 500_00, 2_000_00]
}

test "a sent price counts as tidy, whatever the steps" {
  var quote = office_quote([:lock_at(desk, 937_00), mark, :unlock(desk), :set_steps(:round)])
  expect prices(quote) == [937_00, 500_00, 2_000_00] and quote.offers[0].total() == 21_370_00
  quote.apply(:set_target(21_250_00))
  expect prices(quote) == [925_00, 500_00, 2_000_00]
}

test "a sent price holds for more units, and not for fewer" {
  var quote =
    after_first_offer([:set_aim(:ceilings), :replace(desk, Item { ..desks, quantity: 12 })])
  expect prices(quote)[desk] == 900_00 and quote.deal().total == 22_800_00
  quote.apply(:replace(desk, Item { ..desks, quantity: 8 }))
  expect prices(quote)[desk] == 1_000_00 and quote.deal().total == 20_000_00
  quote.apply(:lock_at(desk, 1_000_00))
  expect quote.apply(:replace(desk, desks)) fails Refusal.locked_over_sent("Desk", 900_00)
  quote.apply(:unlock(desk))
  quote.apply(:replace(desk, desks))
  expect prices(quote)[desk] == 900_00
}

test "a renamed line keeps its sent price, a new one has none, and the offer stays as it was" {
  bench = Item { ..desks, name: "Bench" }
  quote = after_first_offer([:set_aim(:ceilings), :replace(desk, bench), :remove(2), :add([desks])])
  expect prices(quote) == [900_00, 500_00, 1_000_00]
  expect quote.offers == after_first_offer([]).offers
  expect quote.offers[0].text == for_customer(office_quote([:set_target(21_000_00)]))
}

test "stopping short goes by list, and stays at an offer that was past her limit" {
  var quote = after_second_offer([:set_target(19_000_00)])
  expect prices(quote) == [800_00, 450_00, 2_000_00] and quote.needs_approval()
  quote.apply(:set_aim(:own_limit))
  expect prices(quote) == [800_00, 490_00, 2_000_00]
  for change in [Change.set_aim(:their_number), mark, :set_aim(:own_limit)] { quote.apply(change) }
  expect prices(quote) == [800_00, 450_00, 2_000_00]
}

test "once an offer is taken back, the one before rules again" {
  var quote = after_second_offer([:set_target(20_500_00)])
  expect prices(quote) == [800_00, 495_00, 2_000_00]
  quote.apply(:take_back)
  expect prices(quote) == [850_00, 500_00, 2_000_00]
  quote.apply(:set_target(none))
  expect prices(quote) == [900_00, 500_00, 2_000_00]
  quote.apply(:take_back)
  expect quote == office_quote([])
  expect quote.apply(:take_back) fails Refusal.no_offer
}

test "taking back is refused if it would leave a lock or a floor over the earlier offer's price" {
  (change, refusal) = each(
    (Change.lock_at(desk, 1_000_00), Refusal.locked_over_sent("Desk", 900_00)),
    (:replace(desk, Item { ..desks, floor: 950_00 }), :floor_over_sent("Desk", 900_00)),
  )
  fewer = Item { ..desks, quantity: 8 }
  var quote = after_first_offer([
    :set_aim(:ceilings),
    :replace(desk, fewer),
    mark,
    :replace(desk, desks),
    change,
  ])
  before = copy quote
  var refused: Refusal? = none
  quote.apply(:take_back) catch e { refused = e }
  expect refused == refusal and quote == before
}

test "a quote isn't marked with no lines, with nothing new, or after twenty offers" {
  expect office_quote([:remove(0), :remove(1), :remove(2), mark]) fails Refusal.no_lines
  var quote =
    after_first_offer([:set_target(none), :replace(desk, Item { ..desks, name: "Bench" })])
  expect quote.apply(mark) fails Refusal.already_sent
  for _ in 0..19 {
    quote.apply(:add([lamps]))
    quote.apply(mark)
  }

  quote.apply(:add([lamps]))
  expect quote.apply(mark) fails Refusal.too_many_offers
}

test "offers are saved with the quote, which isn't read if a price is over the sent one" {
  quote = after_first_offer([:set_target(20_500_00)])
  expect json.try_decode<Quote>(json.encode(quote)) == quote
  expect json.try_decode<Quote>(json.encode(quote).replace(`"price":85000`, `"price":90001`))
    is none
}

test "a quote that was saved before there were offers has none" {
  item = `{"name":"Desk","quantity":10,"list":100000,"cost":50000,"floor":80000,"priority":"first"}`
  saved = `{"lines":[{"id":0,"item":` + item + `,"price":90000,"is_locked":false}],"next_id":1}`
  var quote = json.decode<Quote>(saved)
  expect quote.offers.is_empty() and prices(quote) == [900_00]
  quote.apply(:set_aim(:ceilings))
  expect prices(quote) == [1_000_00]
}

test "a saved quote isn't read if a line has lost its sent price" {
  saved = json.encode(after_first_offer([]))
  expect json.try_decode<Quote>(saved.replace(`"sent":`, `"lost":`)) is none
}

test "the largest quote takes twenty offers, and reads back" {
  set_time_limit(120s)
  var quote = Quote()
  quote.apply(:add(List.filled(max_lines, fixtures.item_of(line.max_quantity, money.max_price, 0))))
  for round in 0..max_offers {
    quote.apply(:set_target(money.max_total / 20 * (20 - round)))
    quote.apply(mark)
  }

  expect quote.offers[0].total() == money.max_total
  expect quote.offers[19].text.contains("In all: down $100,000,000,000,000.00")
  expect json.try_decode<Quote>(json.encode(quote)) == quote
}
