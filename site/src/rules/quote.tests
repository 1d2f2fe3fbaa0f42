import ./fixtures { Sketch, chairs_quote, item_of, lines_of, padlock, prices, small_quote }
import ./sample { sample_quote }

// The ids of the lines in the small quote, and in the chairs' quote.
const chair = 0
const delivery = 1
const installation = 1

test "prices follow the number down, and go back to list when it's cleared" {
  expect prices(small_quote([:set_target(950_00)])) == [95_00, 0]
  expect prices(small_quote([:set_target(950_00), :set_target(none)])) == [100_00, 200_00]
}

test "the number is met again after each change to the lines" {
  var quote = small_quote([:set_target(1_100_00)])
  changes: List<(Change, List<Int>)> = [
    (:lock_at(delivery, 150_00), [95_00, 150_00]),
    (:unlock(delivery), [100_00, 100_00]),
    (:set_priority(delivery, :last), [90_00, 200_00]),
    (:replace(chair, item_of(12, 100_00, 70_00)), [75_00, 200_00]),
    (:add([item_of(1, 30_00, 30_00)]), [73_00, 194_00, 30_00]),
    (:set_steps(:fine), [72_50, 200_00, 30_00]),
    (:remove(delivery), [89_10, 30_00]),
  ]
  for (change, expected) in changes {
    quote.apply(change)
    expect prices(quote) == expected
  }
}

test "a line is locked where it stands, in both directions, until it's unlocked" {
  var quote = small_quote([:set_target(1_100_00), :lock_at(delivery, 100_00), :set_target(950_00)])
  expect prices(quote) == [85_00, 100_00]
  quote.apply(:set_target(none))
  expect prices(quote) == [100_00, 100_00]
  quote.apply(:unlock(delivery))
  expect prices(quote) == [100_00, 200_00]
}

test "a price of her own has to be between the floor and the list price" {
  var quote = small_quote([:set_target(1_100_00)])
  expect quote.apply(:lock_at(chair, 79_99)) fails Refusal.under_floor(80_00)
  expect quote.apply(:lock_at(chair, 100_01)) fails Refusal.over_list(100_00)
  quote.apply(:lock_at(chair, 94_90))
  expect prices(quote) == [94_90, 151_00]
  expect quote.apply(:lock_at(chair, 90_00)) fails Refusal.locked(94_90)
}

test "a floor can't be raised over a locked price" {
  var quote = small_quote([:lock_at(chair, 85_00)])
  expect quote.apply(:replace(chair, item_of(10, 100_00, 90_00))) fails Refusal.locked(85_00)
  quote.apply(:replace(chair, item_of(20, 120_00, 85_00)))
  expect prices(quote) == [85_00, 200_00]
}

test "a line that's removed twice takes no other with it" {
  var quote = small_quote([:set_target(150_00), :remove(chair)])
  expect quote.apply(:remove(chair)) fails Refusal.no_such_line
  expect prices(quote) == [150_00]
}

test "a new line doesn't take the id of one that was removed" {
  var quote = small_quote([:lock_at(chair, 91_00), :remove(delivery), :add([item_of(1, 5_00, 0)])])
  expect quote.lines.map(line => (line.id, line.is_locked)) == [(chair, true), (2, false)]
  expect quote.apply(:lock_at(delivery, 200_00)) fails Refusal.no_such_line
}

test "approval counts every unit's list price and cost, on locked lines too" {
  var quote = small_quote([:lock_at(chair, 88_00)])
  expect quote.deal() == Deal { list: 1_200_00, cost: 600_00, total: 1_080_00 }
  expect quote.approval_threshold() == 1_080_00 and not quote.needs_approval()
  quote.apply(:replace(chair, Item { ..quote.lines[chair].item, cost: 71_01 }))
  expect quote.approval_threshold() == 1_080_14 and quote.needs_approval()
}

test "avoiding approval stops the total at the limit, and follows that limit" {
  var quote = small_quote([:set_target(900_00), :set_aim(:own_limit)])
  expect quote.deal().total == 1_080_00 and not quote.needs_approval()
  quote.apply(:set_policy(Policy { max_discount: 20 }))
  expect quote.deal().total == 960_00
  quote.apply(:set_policy(Policy { max_discount: 30 }))
  expect quote.deal().total == 900_00
}

test "stopping short takes the rest of her limit from a small line, of any priority" {
  quote = chairs_quote([
    :set_priority(installation, each(Priority.first, :next, :last)),
    :set_target(58_000_00),
    :set_aim(:own_limit),
  ])
  expect prices(quote) == [625_00, 2_200_00]
}

test "stopping short meets a number that's just within her limit, and gives no more" {
  quote =
    chairs_quote([:set_priority(installation, :next), :set_target(65_000_00), :set_aim(:own_limit)])
  expect prices(quote) == [625_00, 2_500_00]
}

test "she can stop anywhere on the way, until they name a new number" {
  var quote = small_quote([:set_target(900_00), :set_aim(:total(1_050_00))])
  expect quote.deal().total == 1_050_00 and quote.target == 900_00
  quote.apply(:set_target(1_000_00))
  expect quote.deal().total == 1_000_00
}

test "the largest quote is revised, and takes no more lines" {
  var quote = Quote()
  quote.apply(:add(List.filled(max_lines, item_of(line.max_quantity, money.max_price, 0))))
  expect quote.deal().total == money.max_total
  quote.apply(:set_target(money.max_total / 2 + 1))
  expect quote.deal().total == money.max_total / 2
  expect quote.apply(:add([item_of(1, 1, 1)])) fails Refusal.too_many_lines
}

test "a saved quote reads back, unless a price in it is under its floor" {
  quote = small_quote([:set_target(950_00), :lock_at(chair, 95_00)])
  expect json.try_decode<Quote>(json.encode(quote)) == quote
  expect json.try_decode<Quote>(json.encode(quote).replace(`"price":9500`, `"price":7999`)) is none
}

test "stopping short needs no approval, unless the list prices do" (
  sketches: List<Sketch>,
  policy: Policy,
  target: Total?,
) {
  var quote = Quote(policy: policy)
  quote.apply(:add(lines_of(sketches[..min(sketches.size, max_lines)]).map(line => line.item)))
  is_needed_at_list = quote.needs_approval()
  quote.apply(:set_target(target))
  quote.apply(:set_aim(:own_limit))
  expect quote.needs_approval() == is_needed_at_list
}

test "locking a line changes no price" (sketches: List<Sketch>, percent_off: u8) {
  var quote = small_quote([])
  quote.apply(:add(lines_of(sketches[..min(sketches.size, max_lines - 2)]).map(line => line.item)))
  quote.apply(:set_target(quote.deal().list * (100 - Int(percent_off) % 50) / 100))
  before = prices(quote)
  quote.apply(padlock(quote, chair))
  expect prices(quote) == before
}

test "a large line doesn't give a step that a small one could give for less" {
  var quote =
    chairs_quote([:set_priority(installation, :next), :set_target(65_000_00), :set_aim(:own_limit)])
  quote.apply(:set_aim(:their_number))
  expect prices(quote) == [625_00, 2_500_00] and not quote.needs_approval()
  quote.apply(:set_target(67_750_00))
  expect prices(quote) == [649_00, 2_800_00]
}

test "correcting a line's name after a lock moves no price" {
  var quote = sample_quote()
  quote.apply(:set_target(77_000_00))
  quote.apply(padlock(quote, 5))
  before = prices(quote)
  quote.apply(:replace(2, Item { ..quote.lines[2].item, name: "Phone booth" }))
  expect prices(quote) == before
}

test "a later priority is asked before a large step gives money away" {
  aim = each(Aim.their_number, Aim.own_limit)
  quote = chairs_quote([:set_target(65_000_00), :set_aim(aim)])
  expect prices(quote) == [625_00, 2_500_00] and not quote.needs_approval()
  expect prices(chairs_quote([:set_target(67_500_00), :set_aim(aim)])) == [649_00, 2_600_00]
}

test "a later priority stays at list if asking it brings the total no closer" {
  expect prices(chairs_quote([:set_target(each(65_700_00, 65_750_00))])) == [625_00, 3_200_00]
  expect prices(chairs_quote([:set_target(64_000_00)])) == [600_00, 3_200_00]
  expect prices(chairs_quote([:lock_at(installation, 3_200_00), :set_target(65_000_00)]))
    == [600_00, 3_200_00]
}

test "stopping short takes the room that's left from a later priority" {
  quote = chairs_quote([:set_target(60_000_00), :set_aim(:own_limit)])
  expect prices(quote) == [625_00, 2_200_00] and not quote.needs_approval()
}

test "of the priorities that aren't needed, Next is asked before Last" {
  training = Item { ..fixtures.installation, priority: :next }
  var quote = chairs_quote([:set_priority(chair, :first), :add([training]), :set_target(68_200_00)])
  expect prices(quote) == [625_00, 3_200_00, 2_500_00]
  quote.apply(:set_target(68_250_00))
  expect prices(quote) == [625_00, 3_200_00, 2_500_00]
}

test "a lock doesn't make a line that was needed seem to give out of turn" {
  items = [
    item_of(100, 910_00, 791_70, priority: :last),
    item_of(1, 1_101_00, 550_50),
    item_of(1, 108_00, 93_96, priority: :last),
  ]
  var quote = Quote()
  quote.apply(:add(items))
  quote.apply(:set_target(83_037_46))
  quote.apply(padlock(quote, 0))
  expect prices(quote) == [820_00, 930_00, 107_00] and quote.out_of_turn.is_empty()
}

test "a quote that was saved before lines gave out of turn keeps its prices" {
  quote = chairs_quote([:set_target(64_000_00)])
  saved = json.encode(quote).replace(`"out_of_turn":[],`, "").replace("6400000", "6500000")
  expect not saved.contains("out_of_turn")
  loaded = json.decode<Quote>(saved)
  expect loaded.target == 65_000_00 and prices(loaded) == [600_00, 3_200_00]
  expect loaded.out_of_turn.is_empty()
}

// It's written out, so that a new name in the code can't change what's saved.
const saved_text = """
  \{"customer":"Acme","currency":"euro","lines":[\{"id":0,"item":\{"name":"Desk","quantity":10,
  "list":100000,"cost":50000,"floor":80000,"priority":"first"},"price":90000,"is_locked":true,
  "sent":\{"quantity":10,"price":90000}}],"target":900000,"aim":AIM,"steps":"tidy",
  "policy":\{"max_discount":10.0,"min_margin":25.0},"out_of_turn":[],"offers":[\{"date":"2027-01-08",
  "currency":"dollar","target":900000,"lines":[\{"id":0,"name":"Desk","terms":\{"quantity":10,
  "price":90000}}],"text":"Revised quote"}],"next_id":1}
  """

test "a saved quote is read and written under the names that it has always had" {
  (aim, saved_aim) = each(
    (Aim.their_number, `"their_number"`),
    (:own_limit, `"own_limit"`),
    (:ceilings, `"list"`),
    (:total(9_000_00), `{"total":900000}`),
  )
  saved = saved_text.replace("\n", "").replace("AIM", saved_aim)
  quote = json.decode<Quote>(saved)
  expect quote.aim == aim and json.encode(quote) == saved
}
