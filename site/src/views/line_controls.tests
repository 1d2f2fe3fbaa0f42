import json
import test_tabs { BrowserTab, css, open_tab }
import ../rules/fixtures { item_of, small_quote }
import ./helpers { enter, open_small_quote, shown_price, shown_prices, text_of }

with test_tabs

test "a locked line holds its price while the others make up for it" {
  tab = open_small_quote([:set_target(1_150_00)])
  tab.click("Lock Delivery")
  enter(tab, "Their number", "1000")
  expect shown_prices(tab) == "85.00 | 150.00 locked"
  tab.click("Back to list")
  expect shown_prices(tab) == "100.00 | 150.00 locked"
  tab.click("Lock Delivery")
  expect shown_prices(tab) == "100.00 | 200.00"
}

test "a typed price is locked, unless it's outside the floor and the list price" {
  tab = open_small_quote([:set_target(1_100_00)])
  enter(tab, "Unit price of Chair", "79.99")
  expect tab.screen().contains("That’s under this line’s floor of $80.00.")
  enter(tab, "Unit price of Chair", "101")
  expect tab.screen().contains("That’s over this line’s list price of $100.00.")
  enter(tab, "Unit price of Chair", "")
  expect shown_prices(tab) == "100.00 | 100.00"

  enter(tab, "Unit price of Chair", "94.9")
  expect shown_prices(tab) == "94.90 locked | 151.00"
}

test "typing a price and then pressing its padlock locks that price" {
  tab = open_small_quote([:set_target(1_100_00)])
  tab.type("Unit price of Chair", "94.90")
  if each(true, false) { tab.click("Lock Chair") } else { tab.tap("Lock Chair") }
  expect shown_prices(tab) == "94.90 locked | 151.00"

  tab.press_in("Lock Chair", "enter")
  expect tab.is_focused("Lock Chair") and shown_prices(tab) == "100.00 | 100.00"
}

test "the same goes for the price that's already shown" {
  tab = open_small_quote([:set_target(950_00)])
  tab.type("Unit price of Chair", "95.00")
  if each(true, false) { tab.click("Lock Chair") } else { tab.tap("Lock Chair") }
  expect shown_price(tab, "Chair") == "95.00 locked"
}

test "changing a priority moves the concession" {
  tab = open_small_quote([:set_target(1_150_00)])
  tab.type("When to discount Delivery", "Last")
  expect shown_prices(tab) == "95.00 | 200.00"
}

test "finer steps come closer to the number" {
  tab = open_small_quote([:set_target(1_153_40)])
  for (choice, total) in [("Round", "$1,150.00"), ("Tidy", "$1,153.00"), ("Fine", "$1,153.40")] {
    tab.click(choice)
    expect text_of(tab, ".total") == total
  }
}

test "each bar shows how much of its line's room has been given" {
  tab = open_small_quote([:set_target(950_00)])
  bar = tab.bounding_boxes(css(".bar"))[0]
  expect tab.bounding_boxes(css(".given")).map(box => (box.width * 100.0 / bar.width).round())
    == [25.0, 100.0]
}

test "a price's tip names its step, which follows the list price" {
  tab = open_small_quote([:set_target(950_00)])
  expect tab.attribute("Unit price of Chair", "data-tip")
    == "Moves in steps of $1.00. Type a price to lock it there."
}

test "a padlock locks the price that's showing, even while their number is being typed" {
  tab = open_tab("/")
  tab.type("Their number", "70,000")
  tab.click("Lock Task chair")
  expect shown_price(tab, "Task chair") == "590.00 locked"
  expect tab.value("Their number") == "70,000.00"

  in_order = open_tab("/", browser: "another")
  in_order.click("Lock Task chair")
  enter(in_order, "Their number", "70,000")
  expect text_of(tab, ".amount") == text_of(in_order, ".amount")
}

// Each of these would move the delivery from $80.
const unfinished = [
  ("Their number", "1150"),
  ("Unit price of Chair", "95"),
  ("Largest discount without approval", "5"),
  ("Smallest margin without approval", "48"),
]

test "whatever she's typing and however she presses, the lock comes first" {
  set_time_limit(120s)
  (field, text) = unfinished[each(0..unfinished.size)]
  tab = open_small_quote([:set_target(900_00), :set_aim(:own_limit)])
  tab.type(field, text)
  if each(true, false) { tab.click("Lock Delivery") } else { tab.tap("Lock Delivery") }
  expect tab.value("Unit price of Delivery") == "80.00"
  hurried = tab.stored(:local, "quote")

  for _ in 0..2 { tab.click("Undo") }
  tab.click("Lock Delivery")
  enter(tab, field, text)
  expect tab.stored(:local, "quote") == hurried
}

test "it locks the price that's showing, even if this tab has missed another's change" {
  tab = open_small_quote([:set_target(1_150_00)])
  tab.store(:local, "quote", json.encode(small_quote([:set_target(1_100_00)])), is_heard: false)
  tab.click("Lock Delivery")
  expect shown_prices(tab) == "95.00 | 150.00 locked"
}

test "a long entry in a price doesn't move the columns" {
  tab = open_tab("/")
  heading = tab.bounding_box("Qty").x
  tab.type("Unit price of Standing desk", "ann@example.com")
  expect tab.bounding_box("Qty").x == heading
  tab.click("Qty")
  expect tab.texts(css(".quantity"))[..3] == ["1", "1", "2"]
}

test "a price's field is wide enough for its list price" {
  list = each(999_99, 8_888_88, 88_888_88, 10_000_000_00)
  tab = open_small_quote([:add([item_of(1, list, 0)])])
  expect not tab.overflows_horizontally("Unit price of Widget")
}
