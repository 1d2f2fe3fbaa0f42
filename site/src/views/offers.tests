import test_tabs { BrowserTab, css, open_blank_tab, open_tab }
import time
import ../copier { Copier }
import ../rules/fixtures {
  after_first_offer, after_second_offer, desks, desks_and_chairs, mark, office_quote,
}
import ../rules/line { Item }
import ./helpers { RefusingCopier, enter, open_on, saved_quote, text_of }

with test_tabs

fn rows(tab: BrowserTab) -> List<Text> {
  tab.texts(css(".offers tbody :is(th, td)")).chunks(5).map(cells => cells.join(" | "))
}

test "each offer is listed as it was sent, after a reload or a change of currency too" {
  tab = open_on(after_second_offer([:set_target(none), :add([desks]), mark]))
  tab.type("Currency", each("Dollars", "Euros"))
  tab.reload()
  expect rows(tab) == [
    "Offer 1 | Jan 8, 2027 | $21,000.00 | $21,000.00 | –",
    "Offer 2 | Jan 8, 2027 | $19,900.00 | $19,900.00 | down $1,100.00",
    "Offer 3 | Jan 8, 2027 | – | $29,900.00 | up $10,000.00",
  ]
}

test "a marked offer joins the list, with their number and the date where she is" {
  (zone, offset) = each(("Pacific/Kiritimati", 14h), ("Pacific/Pago_Pago", -11h))
  open_on(after_first_offer([:set_target(19_000_00), :set_aim(:total(19_900_00))])).close()
  tab = open_blank_tab()
  tab.set_time_zone(zone)
  tab.visit("/")
  tab.click("Mark as sent")
  today = time.date(Clock.now() + offset)
  tab.reload()
  expect saved_quote(tab).offers[1].date == today
  expect rows(tab)[1].ends_with("{today.year} | $19,000.00 | $19,900.00 | down $1,100.00")
}

test "an offer's text is read and copied just as it was, whatever has changed since" {
  tab = open_on(office_quote([:set_target(21_000_00)]))
  tab.click("Copy the revised quote")
  (copied, shown) = (tab.copied(), text_of(tab, ".letter"))
  tab.click("Mark as sent")
  enter(tab, "Quote for", "Acme")
  tab.click("Edit Desk")
  enter(tab, "Item name", "Bench")
  tab.click("Edit Installation")
  tab.click("Remove")
  tab.click("Copy the revised quote")
  tab.click("Mark as sent")

  tab.click("Read offer 1")
  tab.click("Copy this offer")
  expect text_of(tab, ".sent-text") == shown and tab.copied() == copied
  tab.click("Close")
  tab.click("Read offer 2")
  expect text_of(tab, ".sent-text").starts_with("Revised quote for Acme Bench: 10 × $900.00")
}

test "if the browser won't copy an offer, she's taken to its text" with Copier = RefusingCopier {} {
  tab = open_on(after_first_offer([]))
  tab.click("Read offer 1")
  tab.click("Copy this offer")
  expect tab.is_focused(css(".sent-text")) and tab.screen().contains("The text is selected")
}

test "the last offer is taken back once she confirms, and Undo and Redo cover that" {
  tab = open_on(after_second_offer([]))
  enter(tab, "Their number", "20,500")
  before = saved_quote(tab)
  tab.click("Take back offer 2")
  tab.click("Cancel")
  expect saved_quote(tab) == before and text_of(tab, ".total") == "$19,900.00"

  tab.click("Take back offer 2")
  tab.click("Take it back")
  expect text_of(tab, ".total, .amount") == "$20,500.00 | $8,500.00 | $10,000.00 | $2,000.00"
  expect text_of(tab, ".letter").contains(
    "offer of $21,000.00 • Desk: 10 at $900.00 → 10 at $850.00, down $500.00 In all: down $500.00"
  )
  tab.click("Undo")
  expect saved_quote(tab) == before and rows(tab).size == 2
  tab.click("Redo")
  expect rows(tab).size == 1
  tab.click("Take back offer 1")
  tab.click("Take it back")
  expect tab.count(css(".offers")) == 0
  tab.press("ctrl+z")
  expect rows(tab).size == 1
}

test "an offer that another tab has marked meanwhile isn't the one that's taken back" {
  first = open_on(after_first_offer([:set_target(19_900_00)]))
  second = open_tab("/")
  first.click("Take back offer 1")
  second.click("Mark as sent")
  first.click("Take it back")
  expect rows(first).size == 2 and first.screen().contains("has just changed")
}

test "if a lock is in the way of taking back, she's told which" {
  fewer = Item { ..desks, quantity: 8 }
  quote = after_first_offer([:replace(0, fewer), :lock_at(0, 1_000_00), mark, :replace(0, desks)])
  tab = open_on(quote)
  tab.click("Take back offer 2")
  tab.click("Take it back")
  expect tab.screen().contains("Desk locked over its sent price of $900.00") and rows(tab).size == 2
}

test "the offers, the sent prices and an offer's text fit a phone, a tablet and a laptop" {
  tab = open_on(after_second_offer([:replace(0, Item { ..desks, quantity: 8 })]))
  for width in [340, 780, 1220] {
    tab.resize(width, 700)
    for part in ["html", ".offers", ".offers tbody tr:last-child", ".lifted"] {
      expect not tab.overflows_horizontally(css(part))
    }

    expect tab.bounding_box(css(".offers table")).width <= tab.bounding_box(css(".offers")).width
    tab.click("Read offer 2")
    box = tab.bounding_box(css("dialog"))
    expect box.x >= 0.0 and box.x + box.width <= F64(width) and box.y + box.height <= 700.0
    expect not tab.overflows_horizontally(css(".sent-text"))
    tab.press("escape")
  }
}

test "a new customer and currency keep the offers, and the copy compares in the new symbol" {
  tab = open_on(desks_and_chairs([]))
  enter(tab, "Their number", "19,000")
  tab.click("Mark as sent")
  enter(tab, "Their number", "18,500")
  enter(tab, "Quote for", "Acme")
  tab.type("Currency", "Euros")
  tab.click("Copy the revised quote")
  copied = tab.copied() else ""
  expect copied.starts_with("Revised quote for Acme\n")
  expect copied.contains("Changes since our offer of €19,000.00\n")
  expect copied.contains("• Desk: 10 at €900.00 → 10 at €850.00, down €500.00\n")
  expect rows(tab).size == 1 and rows(tab)[0].ends_with("| $19,000.00 | $19,000.00 | –")
}
