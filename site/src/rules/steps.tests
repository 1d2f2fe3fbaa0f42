import ./fixtures { line_of, sent_at }

test "a step suits the size of its price" {
  expect Steps.all.map(steps => steps.size_for(649_00)) == [50, 5_00, 25_00]
  expect Steps.tidy.size_for(100_00) == 1_00
  expect Steps.tidy.size_for(99_99) == 50
  expect Steps.tidy.size_for(each(0, 12)) == 1
  expect Steps.round.size_for(money.max_price) == 1_000_00
}

test "a price walks from its list price to its floor by multiples of its step" {
  var line = line_of(1, 649_00, 632_37), prices = List<Int>()
  for _ in 0..5 {
    line = Steps.tidy.move_within(line, line.price - 1)
    prices.push(line.price)
  }

  expect prices == [645_00, 640_00, 635_00, 632_37, 632_37]
  expect Steps.tidy.move(line, 632_38).price == 635_00
  expect Steps.tidy.move(line, 645_01).price == 649_00
}

test "a locked line doesn't move" (wanted: Price) {
  line = Line { ..line_of(1, 649_00, 500_00), price: 599_99, is_locked: true }
  expect Steps.tidy.move(line, wanted) == line
  expect Steps.tidy.move_within(line, wanted) == line
}

test "a sent price is tidy and is the highest, and the step still goes by the list price" {
  line = sent_at(line_of(1, 1_000_00, 800_00), 937_00)
  expect Steps.tidy.move(line, each(930_01, 937_00, 1_000_00)).price == 937_00
  expect Steps.tidy.move_within(line, each(937_00, 1_000_00)).price == 937_00
  expect Steps.tidy.move_within(line, 936_99).price == 930_00
}
