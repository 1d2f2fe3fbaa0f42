import test_tabs { BrowserTab, css }
import ../rules/fixtures { after_first_offer, chairs_quote, installation, lamps }
import ./helpers { enter, open_on, text_of }

with test_tabs

const usual = "Discounts come from First lines, then Next, then Last. Locked prices stay put."

test "the page says why a later priority was asked, and only when it was" {
  tab = open_on(chairs_quote([]))
  enter(tab, "Their number", "65,000")
  tab.click(each("Go to their number", "Stop short of approval"))
  tab.reload()
  expect text_of(tab, ".total, .verdict h2, .sign-off") == "$65,000.00 | Met exactly | Your call"
  expect text_of(tab, ".turns")
    == "Installation was asked, because an earlier line’s step would give away more."

  enter(tab, "Their number", "65,700")
  expect text_of(tab, ".verdict h2, .turns") == "Met exactly | {usual}"
  enter(tab, "Their number", "65,750")
  expect text_of(tab, ".verdict h2, .turns") == "Met, and $50.00 under | {usual}"

  // The chairs are at their floor, so the installation's turn has come.
  enter(tab, "Their number", "53,000")
  expect text_of(tab, ".turns, .amount") == "{usual} | $50,000.00 | $3,000.00"
}

test "when she stops short of their number, her limit is why a later priority was asked" {
  tab = open_on(chairs_quote([:set_target(60_000_00)]))
  tab.click("Stop short of approval")
  expect text_of(tab, ".total, .verdict h2, .sign-off")
    == "$64,700.00 | Still $4,700.00 over their number | Your call"
  expect text_of(tab, ".turns")
    == "Installation was asked, because an earlier line’s step would need approval."
}

test "the lines that are asked out of turn are counted, if a dragged total asks several" {
  tab = open_on(chairs_quote([:add([installation]), :set_aim(:total(68_200_00))]))
  expect text_of(tab, ".turns").starts_with("2 later lines were asked, because")
}

test "the copied texts list a concession that was asked out of turn like any other" {
  tab = open_on(chairs_quote([:set_target(65_000_00)]))
  for reader in ["Customer", "Manager"] {
    tab.click(reader)
    expect text_of(tab, ".letter").contains("• Installation: $3,200.00 → $2,500.00, saving $700.00")
  }

  tab.click("Spreadsheet")
  expect text_of(tab, ".letter").ends_with("Last 2500.00 2500.00 700.00")
}

test "the table holds still as the page says why a later priority was asked" {
  tab = open_on(chairs_quote([:set_target(65_700_00)]))
  tab.resize(each(390, 1280), 800)
  room = tab.bounding_box(css(".lines > header")).height
  enter(tab, "Their number", "65,000")
  expect tab.bounding_box(css(".lines > header")).height == room
}

fn edit_desk(tab: BrowserTab, field: Str, text: Str) {
  tab.click("Edit Desk")
  enter(tab, css("#typed-{field}"), text)
}

test "each line shows its sent price, unless it was added since" {
  tab = open_on(after_first_offer([:set_target(19_900_00), :add([lamps])]))
  expect text_of(tab, ".sent") == "Sent at $900.00 | Sent at $500.00 | Sent at $2,000.00"
  tab.click("Back to last offer")
  expect text_of(tab, ".concession") == "−$1,000.00 | at list | at list | at list"
}

test "a typed price or a floor over the sent price is refused, naming it" {
  tab = open_on(after_first_offer([:set_target(21_500_00)]))
  enter(tab, "Unit price of Desk", "950")
  expect tab.screen().contains("That’s over this line’s sent price of $900.00.")
  expect tab.value("Unit price of Desk") == "900.00"
  edit_desk(tab, "floor", "950")
  expect text_of(tab, ".problem")
    == "That would leave the floor of Desk over its sent price of $900.00."
  tab.click("Cancel")

  edit_desk(tab, "list", "850")
  expect tab.value("Unit price of Desk") == "850.00" and text_of(tab, ".total") == "$20,500.00"
  enter(tab, "Unit price of Desk", "950")
  expect tab.screen().contains("sent price of $900.00, and its list price of $850.00.")
}

test "a line says when its quantity is too low for its sent price to hold" {
  tab = open_on(after_first_offer([:set_aim(:ceilings)]))
  edit_desk(tab, "quantity", "8")
  expect text_of(tab, ".lifted") == "Sent at $900.00 for 10. With fewer, it can go up to list."
  tab.click("Lock Desk")
  edit_desk(tab, "quantity", "10")
  expect text_of(tab, ".problem").contains("Desk locked over its sent price of $900.00")
  tab.click("Cancel")

  tab.click("Lock Desk")
  edit_desk(tab, "quantity", "10")
  expect tab.value("Unit price of Desk") == "900.00" and tab.count(css(".lifted")) == 0
}
