test "amounts are shown with every cent" {
  expect Currency.dollar.show(0) == "$0.00"
  expect Currency.euro.show(1_234_567_05) == "€1,234,567.05"
  expect Currency.pound.show(-50) == "−£0.50"
}

test "an amount that's shown reads back as itself" (currency: Currency, cents: Total) {
  expect parse(currency.show(cents)) == cents
}

test "amounts are read as people write them" {
  expect parse(" $ 48,500 ") == 48_500_00
  expect parse("48.5K") == 48_500_00
  expect parse("12.5") == 12_50
  expect parse(".05") == 5
  expect parse_count("1,200") == 1200
}

test "an amount that would need a guess is refused" {
  expect parse(each("", "$", ".", "k", "-5", "+5", "1.-5", "1e3", "1.2.3", "ten")) is none
  expect parse(each("12,50", "1.234,50", "0,500", ",500", "1234,567", "1.005")) is none
  expect parse("9".repeat(each(16, 30))) is none
  expect parse_count("2.5") is none
}

test "shares are rounded to the nearest tenth of a percent" {
  expect percent(share(1, 3)) == "33.3%"
  expect percent(share(2, 3)) == "66.7%"
  expect percent(share(-1, 8)) == "−12.5%"
  expect percent(share(max_total, max_total)) == "100.0%"
  expect percent(share(5, 0)) == "–"
}
