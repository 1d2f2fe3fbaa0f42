import json
import test_tabs { BrowserTab, css, open_blank_tab }
import ../rules/fixtures { desks, desks_and_chairs, item_of }
import ../rules/line { Item }
import ../rules/quote { Quote, max_lines }
import ./helpers {
  enter, handle, open_desks_and_chairs, open_on, saved_quote, shown_prices, text_of,
}

with test_tabs

const land = "Land exactly"

fn hint(tab: BrowserTab) -> Text { text_of(tab, "#land-hint") }

test "Land exactly names a line and its prices, and lands there for good" {
  tab = open_desks_and_chairs("19,060")
  expect shown_prices(tab) == "900.00 | 500.00"
    and text_of(tab, ".verdict h2") == "Met, and $60.00 under"
  expect hint(tab) == "Desk from $900.00 to $906.00"
  tab.click(land)
  if each(false, true) { tab.reload() }
  expect shown_prices(tab) == "906.00 locked | 500.00" and not tab.is_visible(land)
  expect text_of(tab, ".total, .verdict h2") == "$19,060.00 | Met exactly"
  expect text_of(tab, ".letter").contains("Desk: 10 × $906.00 = $9,060.00")
  expect text_of(tab, ".letter").contains("• Desk: $1,000.00 → $906.00 each, saving $940.00")
}

test "one Undo takes back Land exactly, and Redo lands it again" {
  tab = open_desks_and_chairs("17,560")
  expect shown_prices(tab) == "800.00 | 475.00"
  tab.click(land)
  expect shown_prices(tab) == "800.00 | 478.00 locked"
  tab.click("Undo")
  expect shown_prices(tab) == "800.00 | 475.00"
  tab.click("Redo")
  expect shown_prices(tab) == "800.00 | 478.00 locked"
}

test "of two lines with one priority, Land exactly takes the smaller quantity" {
  tab = open_on(desks_and_chairs([]))
  tab.type("When to discount Desk", "Next")
  enter(tab, "Their number", "19,060")
  expect shown_prices(tab) == "950.00 | 475.00"
  tab.click(land)
  expect shown_prices(tab) == "956.00 locked | 475.00"
}

test "Land exactly gives a tie to the first in the quote, however the table is sorted" {
  bench = Item { ..desks, name: "Bench" }
  tab = open_on(desks_and_chairs([:add([bench]), :set_target(29_005_00)]))
  tab.click("Item")
  expect tab.texts(css(".name")) == ["Bench", "Chair", "Desk"]
  expect hint(tab) == "Desk from $950.00 to $950.50"
}

test "unlocking a landed line revises the quote, and brings Land exactly back" {
  tab = open_on(desks_and_chairs([]))
  tab.click("Round")
  enter(tab, "Their number", "19,123.50")
  expect shown_prices(tab) == "900.00 | 500.00"
  tab.click(land)
  expect shown_prices(tab) == "912.35 locked | 500.00"
  tab.click("Lock Desk")
  expect shown_prices(tab) == "900.00 | 500.00" and tab.is_enabled(land)
}

test "approval follows from the price that Land exactly sets" {
  tab = open_on(desks_and_chairs([]))
  enter(tab, "Largest discount without approval", "4.8")
  enter(tab, "Their number", "19,060")
  expect text_of(tab, ".sign-off, .discount strong") == "Needs approval | 5.0% discount"
  tab.click(land)
  expect text_of(tab, ".sign-off, .discount strong") == "Your call | 4.7% discount"
}

test "the changes since the last offer follow from the price that Land exactly sets" {
  tab = open_desks_and_chairs("19,000")
  tab.click("Mark as sent")
  enter(tab, "Their number", "18,530")
  expect shown_prices(tab) == "850.00 | 500.00"
  tab.click(land)
  expect shown_prices(tab) == "853.00 locked | 500.00"
  change = "• Desk: 10 at $900.00 → 10 at $853.00, down $470.00"
  expect text_of(tab, ".letter")
    .contains("Changes since our offer of $19,000.00 {change} In all: down $470.00")
}

test "Land exactly works after Stop short of approval, and its line then stays" {
  tab = open_desks_and_chairs("19,060")
  tab.click("Stop short of approval")
  expect text_of(tab, ".total") == "$19,000.00"
  tab.click(land)
  expect shown_prices(tab) == "906.00 locked | 500.00"
  enter(tab, "Their number", "18,860")
  expect shown_prices(tab) == "906.00 locked | 490.00"
}

test "Land exactly isn't shown unless the steps ended under their number" {
  tab = open_desks_and_chairs("19,060")
  expect tab.is_visible(land)
  match each("", "19,000", "20,500", "15,000", "drag") {
    "drag" => tab.type(handle, "0")
    number => enter(tab, "Their number", number)
  }

  expect not tab.is_visible(land) and tab.count(css("#land-hint")) == 0
}

test "Land exactly says why if no line will do" {
  tab = open_desks_and_chairs("19,060.01")
  expect tab.is_disabled(land)
  expect hint(tab) == "It doesn’t divide into whole cents on any unlocked line with room to rise."
}

test "Land exactly works from the keyboard, which keeps its place" {
  tab = open_desks_and_chairs("19,060")
  tab.press("tab")
  expect tab.is_focused(land)
  tab.press(each("enter", "space"))
  expect shown_prices(tab) == "906.00 locked | 500.00" and tab.is_focused(css(".verdict"))
  tab.press("tab")
  expect tab.is_focused(handle)
  tab.press("ctrl+z")
  expect shown_prices(tab) == "900.00 | 500.00"
}

test "Land exactly does nothing if this tab has missed another's change" {
  tab = open_desks_and_chairs("19,060")
  other = desks_and_chairs([:set_target(17_560_00)])
  tab.store(:local, "quote", json.encode(other), is_heard: false)
  tab.click(land)
  expect saved_quote(tab) == other and tab.screen().contains("has just changed")
  expect hint(tab) == "Chair from $475.00 to $478.00"
}

test "Tab from a new number goes to Land exactly if that's then available, or else to the handle" {
  tab = open_desks_and_chairs(each("19,060", "18,000"))
  (number, next) = each(("17,560", land), ("19,000", handle), ("19,060.01", handle))
  tab.type("Their number", number)
  tab.press("tab")
  expect tab.is_focused(next)
}

test "Land exactly fits a phone, and the handle holds still as it comes and goes" {
  set_time_limit(120s)
  name = "Height-adjustable desk in oiled oak, with a cable tray and a ten-year warranty, fitted"
  dear = Item { ..desks, name, list: 10_000_000_00, floor: 8_000_000_00 }
  (item, number) = each((desks, "19,060"), (desks, "17,560.01"), (dear, "85,010,060"))
  tab = open_blank_tab()
  if each(true, false) { tab.add_touch_screen() }
  tab.store(:local, "quote", json.encode(desks_and_chairs([:replace(0, item)])))
  tab.visit("/")
  enter(tab, "Their number", number)
  for width in [320, 390, 641, 768, 1160, 1440] {
    tab.resize(width, 800)
    tab.click("Go to their number")
    top = tab.bounding_box(handle).y
    expect tab.is_visible(land) and not tab.overflows_horizontally(css(".verdict"))
    expect not tab.overflows_horizontally(css("html"))
    for key in ["right", "home"] {
      tab.press_in(handle, key)
      expect not tab.is_visible(land) and tab.bounding_box(handle).y == top
    }
  }
}

// A JavaScript number would lose cents here.
test "the longest and dearest quote lands to the cent, on a line of any page" {
  set_time_limit(120s)
  ships = Item { ..item_of(999_999, 9_999_999_99, 0, priority: :first), name: "Ship" }
  var quote = Quote()
  quote.apply(
    :add(List.filled(max_lines - 1, ships) + [Item { ..ships, name: "Tug", quantity: 1 }])
  )
  tab = open_on(quote)
  enter(tab, "Their number", "1,000,000,000,000,000.01")
  expect hint(tab).starts_with("Tug from ")
  tab.click(land)
  expect text_of(tab, ".total, .verdict h2") == "$1,000,000,000,000,000.01 | Met exactly"
}
