import json
import test_tabs { css, open_tab }
import ../rules/fixtures { item_of, small_quote }
import ./helpers { enter, open_small_quote, shown_prices, text_of }

with test_tabs

test "a locked line holds its price while the others make up for it" {
  tab = open_small_quote([:set_target(1_150_00)])
  tab.click("Lock Delivery")
  enter(tab, "Their number", "1000")
  expect shown_prices(tab) == "85.00 | 150.00 locked"
  tab.click("Back to list")
  expect shown_prices(tab) == "100.00 | 150.00 locked"
  tab.click("Lock Delivery")
  expect shown_prices(tab) == "100.00 | 200.00"
}

test "a typed price is locked, unless it's outside the floor and the list price" {
  tab = open_small_quote([:set_target(1_100_00)])
  enter(tab, "Unit price of Chair", "79.99")
  expect tab.screen().contains("That’s under this line’s floor of $80.00.")
  enter(tab, "Unit price of Chair", "101")
  expect tab.screen().contains("That’s over this line’s list price of $100.00.")
  enter(tab, "Unit price of Chair", "")
  expect shown_prices(tab) == "100.00 | 100.00"

  enter(tab, "Unit price of Chair", "94.9")
  expect shown_prices(tab) == "94.90 locked | 151.00"
}

test "changing a priority moves the concession" {
  tab = open_small_quote([:set_target(1_150_00)])
  tab.type("When to discount Delivery", "Last")
  expect shown_prices(tab) == "95.00 | 200.00"
}

test "finer steps come closer to the number" {
  tab = open_small_quote([:set_target(1_153_40)])
  for (choice, total) in [("Round", "$1,150.00"), ("Tidy", "$1,153.00"), ("Fine", "$1,153.40")] {
    tab.click(choice)
    expect text_of(tab, ".total") == total
  }
}

test "each bar shows how much of its line's room has been given" {
  tab = open_small_quote([:set_target(950_00)])
  bar = tab.bounding_boxes(css(".bar"))[0]
  expect tab.bounding_boxes(css(".given")).map(box => (box.width * 100.0 / bar.width).round())
    == [25.0, 100.0]
}

test "a price's tip names its step, which follows the list price" {
  tab = open_small_quote([:set_target(950_00)])
  expect tab.attribute("Unit price of Chair", "data-tip")
    == "Moves in steps of $1.00. Type a price to lock it there."
}

test "a padlock locks the price that's showing, even if this tab has missed another's change" {
  tab = open_small_quote([:set_target(1_150_00)])
  tab.store(:local, "quote", json.encode(small_quote([:set_target(1_100_00)])), is_heard: false)
  tab.click("Lock Delivery")
  expect shown_prices(tab) == "95.00 | 150.00 locked"
}

test "a long entry in a price doesn't move the columns" {
  tab = open_tab("/")
  heading = tab.bounding_box("Qty").x
  tab.type("Unit price of Standing desk", "ann@example.com")
  expect tab.bounding_box("Qty").x == heading
  tab.click("Qty")
  expect tab.texts(css(".quantity"))[..3] == ["1", "1", "2"]
}

test "a price's field is wide enough for its list price" {
  list = each(999_99, 8_888_88, 88_888_88, 10_000_000_00)
  tab = open_small_quote([:add([item_of(1, list, 0)])])
  expect not tab.overflows_horizontally("Unit price of Widget")
}
