// These read the copied texts back as their readers would, without the page's parser or its sums.
import ./approval { Percent, Policy }
import ./fixtures { Draft, cents_in }

// Returns the amounts in a row, in cents. The drawn names have no currency symbols in them.
fn amounts(row: Str, quote: Quote) -> List<Int> {
  row.split(' ').list().filter_map(word => cents_in(try word.strip_prefix(quote.currency.symbol)))
}

fn paragraphs_of(text: Str) -> List<List<Text>> {
  text.split_text("\n\n").map(paragraph => paragraph.lines().map(row => Text(row)))
}

fn sum_of(quote: Quote, unit: fn(Line) -> Int) -> Int {
  quote.lines.sum(line => line.item.quantity * unit(line))
}

fn expect_totals(rows: [Text], quote: Quote) {
  total = sum_of(quote, line => line.price)
  list = sum_of(quote, line => line.item.list)
  var expected: List<(Text, List<Int>)> = [("Total: ", [total])]
  if total < list { expected.push((" off the original ", [list - total, list])) }
  match quote.target {
    none => {}
    some(target) if total > target => expected.push((" over ", [total - target, target]))
    some(target) if total < target => expected.push((" under ", [target - total, target]))
    some(target) => expected.push(("It meets ", [target]))
  }

  expect rows.size == expected.size
  for i, (words, figures) in expected {
    expect rows[i].contains(words) and amounts(rows[i], quote) == figures
  }
}

// `ending` is the last paragraph, or no paragraph if nothing was conceded.
fn expect_concessions(ending: [List<Text>], quote: Quote, has_backing: Bool) {
  lowered = quote.lines.filter(line => line.price < line.item.list)
  expect ending.size == min(lowered.size, 1)
  rows = ending.first() else return
  expect rows[0] == "Concessions" and rows.size == lowered.size + 1

  var saved = 0
  for i, line in lowered {
    (row, item) = (rows[i + 1], line.item)
    var expected: List<Int> = [item.list, line.price, item.quantity * (item.list - line.price)]
    if has_backing { expected.extend([item.floor, item.cost]) }
    expect row.starts_with("• {item.name}: ") and amounts(row, quote) == expected
    expect row.contains(" each") == (item.quantity > 1)
    saved += amounts(row, quote)[2]
  }

  expect saved == sum_of(quote, line => line.item.list - line.price)
}

fn expect_customers_copy(quote: Quote) {
  parts = paragraphs_of(for_customer(quote))
  expect parts[0] == ["Revised quote for Acme"] and parts[1].size == quote.lines.size

  var total = 0
  for i, row in parts[1] {
    line = quote.lines[i]
    [name, count, "×", _, "=", _] = row.split(' ').list() else panic("that's no line")
    [price, amount] = amounts(row, quote) else panic("a line has two amounts")
    quantity = count.replace(",", "").to_int() else panic("that's no quantity")
    expect name == "{line.item.name}:" and quantity == line.item.quantity and price == line.price
    expect quantity * price == amount
    total += amount
  }

  expect amounts(parts[2][0], quote) == [total]
  expect_totals(parts[2], quote)
  expect_concessions(parts[3..], quote, false)
}

fn tenths_in(row: Str) -> Int {
  row.split(' ').list()[1].replace("%,", "").replace(".", "").replace("−", "-").to_int()
    else panic("that's no share")
}

// The row's first percentage has to be within half a tenth of the true share. But one that's
// past a limit, and would be rounded to it, has to be the next tenth beyond.
fn expect_share(row: Str, part: Int, whole: Int, passed_limit: Int?) {
  if whole == 0 {
    expect row.split(' ').list()[1] == "–,"
    return
  }

  if passed_limit is some(limit) {
    beyond = i128(part) * 1000 - i128(limit) * whole
    if beyond.abs() * 2 <= whole {
      expect tenths_in(row) == if beyond > 0 { limit + 1 } else { limit - 1 }
      return
    }
  }

  expect -whole <= (i128(tenths_in(row)) * whole - i128(part) * 1000) * 2 <= whole
}

fn expect_managers_note(quote: Quote) {
  parts = paragraphs_of(for_manager(quote))
  total = sum_of(quote, line => line.price)
  list = sum_of(quote, line => line.item.list)
  cost = sum_of(quote, line => line.item.cost)
  Policy { max_discount, min_margin } = quote.policy
  is_deep = i128(list - total) * 1000 > i128(list) * max_discount.units
  is_thin = i128(total - cost) * 1000 < i128(total) * min_margin.units

  expect parts[0]
    == ["{if is_deep or is_thin { "Approval" } else { "No approval" }} needed for Acme"]
  expect_totals(parts[1], quote)
  [discount, margin] = parts[2] else panic("there are two limits")
  expect_share(discount, list - total, list, if is_deep { max_discount.units } else { none })
  expect discount.ends_with("{if is_deep { "over" } else { "within" }} my limit of {max_discount}%")
  expect_share(margin, total - cost, total, if is_thin { min_margin.units } else { none })
  expect margin.ends_with("{if is_thin { "under" } else { "meeting" }} my minimum of {min_margin}%")
  expect_concessions(parts[3..], quote, true)
}

test "the customer's copy multiplies and adds up, and has each concession and any gap" (
  draft: Draft,
) {
  expect_customers_copy(draft.quote())
}

test "the manager's note has the right verdict, figures and concessions" (draft: Draft) {
  expect_managers_note(draft.quote())
}

test "the note's percentages bear out its verdicts, however near the limits are" (draft: Draft) {
  var quote = draft.quote()
  quote.apply(:set_aim(:their_number))
  deal = quote.deal()
  if deal.total == 0 { return }

  for nudge in -1..=1 {
    most = (deal.concession() * 1000 / deal.list + nudge).clamp(0, 1000)
    least = (deal.profit() * 1000 / deal.total + nudge).clamp(0, 999)
    policy = Policy { max_discount: Percent.units(most), min_margin: Percent.units(least) }
    quote.apply(:set_policy(policy))
    expect_managers_note(quote)

    [discount, margin] = paragraphs_of(for_manager(quote))[2] else panic("there are two limits")
    expect discount.contains(" over ") == (tenths_in(discount) > most)
    expect margin.contains(" under ") == (tenths_in(margin) < least)
  }
}

test "the customer's copy has no word of costs, floors or approval" (draft: Draft) {
  text = for_customer(draft.quote()).lower_ascii()
  for word in ["cost", "floor", "margin", "approval", "limit", "lock"] {
    expect not text.contains(word)
  }
}

test "the copies are right for a concession of a cent, and for a quote that's free" {
  var quote = Quote()
  quote.apply(:set_customer("Acme"))
  quote.apply(:add([fixtures.item_of(1, 200_00, 0)]))
  quote.apply(:lock_at(0, each(199_99, 0)))
  expect_customers_copy(quote)
  expect_managers_note(quote)
}

test "the copies are right for the largest quote" {
  var quote = Quote()
  quote.apply(:set_customer("Acme"))
  quote.apply(:add(List.filled(200, fixtures.item_of(line.max_quantity, money.max_price, 1))))
  quote.apply(:set_target(money.max_total / 3))
  expect_customers_copy(quote)
  expect_managers_note(quote)
}
