import test_tabs { BrowserTab, open_tab }
import ../rules/fixtures { cents_in, desks_and_chairs }
import ./helpers { enter, open_on, open_small_quote, shown_prices, text_of }

with test_tabs

fn verdict(tab: BrowserTab) -> Text { text_of(tab, ".verdict :is(h2, p)") }

test "typing their number revises the lines" {
  tab = open_small_quote([])
  enter(tab, "Their number", "$0.95k")
  expect tab.value("Their number") == "950.00"
  expect text_of(tab, ".total") == "$950.00"
  expect text_of(tab, ".amount") == "$950.00 | $0.00"
  expect text_of(tab, ".concession") == "−$50.00 | −$200.00"
  expect text_of(tab, ".cost") == "Cost $50.00 | Under its cost of $100.00"
  expect verdict(tab) == "Met exactly | That takes $250.00 off 2 lines."

  enter(tab, "Their number", "")
  expect text_of(tab, ".total") == "$1,200.00"
  expect verdict(tab).starts_with("What’s their number?")
}

test "any difference from their number is stated, with its reason" {
  tab = open_small_quote([])
  enter(tab, "Their number", "725.50")
  expect verdict(tab) == "Still $74.50 over their number | Every line is at its floor."
  enter(tab, "Their number", "1,100.40")
  expect verdict(tab).starts_with("Met, and $0.40 under")
  enter(tab, "Their number", "1500")
  expect verdict(tab).starts_with("Already $300.00 under")
  expect text_of(tab, ".total") == "$1,200.00"
}

test "a gap says how much the locks hold back" {
  tab = open_small_quote([:lock_at(0, 93_00), :set_target(900_00)])
  expect verdict(tab)
    == "Still $30.00 over their number | Every unlocked line is at its floor. Locks hold back $130.00."
}

test "with every line locked, the verdict points to the locks, unless they hold nothing back" {
  tab = open_on(desks_and_chairs([]))
  enter(tab, "Their number", "19,000")
  for name in ["Lock Desk", "Lock Chair"] { tab.click(name) }
  enter(tab, "Their number", "16,000")
  expect verdict(tab)
    == "Still $3,000.00 over their number | Every line is locked. Locks hold back $3,000.00."
  tab.click("Lock Chair")
  expect verdict(tab)
    == "Still $1,000.00 over their number | Every unlocked line is at its floor. Locks hold back $1,000.00."

  tab.click("Lock Desk")
  enter(tab, "Their number", "15,000")
  for name in ["Lock Desk", "Lock Chair"] { tab.click(name) }
  expect verdict(tab) == "Still $1,000.00 over their number | Every line is at its floor."
}

test "whichever lines are locked, a gap is put down only to what's really in the way" {
  // Their floors are $800 and $400.
  (desk, chair) = (each(none, 800_00, 900_00), each(none, 400_00, 500_00))
  var quote = desks_and_chairs([:set_target(15_000_00)])
  if desk is some(price) { quote.apply(:lock_at(0, price)) }
  if chair is some(price) { quote.apply(:lock_at(1, price)) }
  reason = text_of(open_on(quote), ".verdict p")

  (blame, held) = reason.cut_text(" Locks hold back $")
  held_back = held.map(amount => cents_in(amount[..amount.size - 1])) else 0
  expect held_back == quote.deal().total - 16_000_00
  unlocked = quote.lines.filter(line => not line.is_locked)
  match blame {
    "Every line is at its floor." => expect quote.lines.all(line => line.price == line.item.floor)
    "Every line is locked." => expect unlocked.is_empty() and held_back > 0
    else => {
      expect blame == "Every unlocked line is at its floor." and held_back > 0
      expect not unlocked.is_empty() and unlocked.all(line => line.price == line.item.floor)
    }
  }
}

test "text that isn't an amount changes nothing" {
  tab = open_small_quote([:set_target(1_100_00)])
  enter(tab, "Their number", "9,50")
  expect tab.screen().contains("“9,50” isn’t an amount.")
  expect tab.value("Their number") == "1,100.00" and text_of(tab, ".total") == "$1,100.00"
}

test "a number in another currency is refused" {
  tab = open_tab("/")
  enter(tab, "Their number", "€70,000")
  expect tab.value("Their number") == "73,000.00"
  expect tab.screen().contains("“€70,000” is in another currency. This quote is in dollars ($).")

  tab.type("Currency", "Euros")
  enter(tab, "Their number", "$70,000")
  expect tab.value("Their number") == "73,000.00"
  expect tab.screen().contains("This quote is in euros (€).")
  enter(tab, "Their number", "€70,000")
  expect text_of(tab, ".total") == "€70,000.00"
}

test "the list total is met with no concession, and a number far under the floors is off the scale" {
  tab = open_on(desks_and_chairs([]))
  enter(tab, "Their number", "20,000")
  expect verdict(tab) == "Met exactly | No price has to come down."
  expect text_of(tab, ".flag-label") == "Their number"

  enter(tab, "Their number", "10,000")
  expect text_of(tab, ".total, .verdict h2") == "$16,000.00 | Still $6,000.00 over their number"
  expect text_of(tab, ".flag-label") == "Their number is off the scale"
}

test "Stop short of approval ends at her limit, with their number or without one" {
  tab = open_on(desks_and_chairs([]))
  enter(tab, "Their number", "17,000")
  tab.click("Stop short of approval")
  expect shown_prices(tab) == "800.00 | 500.00"
  expect text_of(tab, ".total") == "$18,000.00"
  expect verdict(tab)
    == "Still $1,000.00 over their number | You’ve stopped short of needing your manager."

  enter(tab, "Their number", "")
  expect text_of(tab, ".total") == "$20,000.00"
  tab.click("Stop short of approval")
  expect text_of(tab, ".total, .verdict h2, .sign-off")
    == "$18,000.00 | What’s their number? | Your call"
}
