import json
import test_tabs { BrowserTab, css, open_blank_tab }
import ../copier { Copier }
import ../rules/fixtures { cents_in, desks_and_chairs, small_quote }
import ../rules/quote { Change, Quote }

// Opens the page on the small quote, whose figures are easy to work out by hand.
pub fn open_small_quote(changes: [Change]) -> BrowserTab { open_on(small_quote(changes)) }

pub fn open_on(quote: Quote) -> BrowserTab {
  tab = open_blank_tab()
  tab.store(:local, "quote", json.encode(quote))
  tab.visit("/")
  tab
}

// Opens the page on the desks and chairs, and enters their number.
pub fn open_desks_and_chairs(number: Str) -> BrowserTab {
  tab = open_on(desks_and_chairs([]))
  enter(tab, "Their number", number)
  tab
}

// Opens the sample on a touch screen.
pub fn open_phone(width: Int = 390) -> BrowserTab {
  tab = open_blank_tab()
  tab.add_touch_screen()
  tab.resize(width, 844)
  tab.visit("/")
  tab
}

pub fn enter(tab: BrowserTab, field: Str, text: Str) {
  tab.type(field, text)
  tab.press_in(field, "enter")
}

pub fn paste_lines(tab: BrowserTab, rows: Str) {
  tab.click("Paste lines")
  tab.paste("Rows", rows)
  tab.click("Add these lines")
}

pub fn text_of(tab: BrowserTab, selector: Str) -> Text { tab.texts(css(selector)).join(" | ") }

pub fn saved_quote(tab: BrowserTab) -> Quote {
  json.decode<Quote>(tab.stored(:local, "quote") else "")
}

// A line's unit price, as in "590.00" or "590.00 locked".
pub fn shown_price(tab: BrowserTab, name: Str) -> Text {
  lock = if tab.attribute("Lock {name}", "aria-pressed") == "true" { " locked" } else { "" }
  "{tab.value("Unit price of {name}")}{lock}"
}

pub fn shown_prices(tab: BrowserTab) -> Text {
  tab.texts(css(".name")).map(name => shown_price(tab, name)).join(" | ")
}

pub fn cents_shown(figure: Str) -> Int { cents_in(figure.replace("$", "")) }

pub const handle = "Drag your total"

// This is `--handle` in slider.css. The handle's middle stops half of it short of either end.
const handle_width = 26.0

// How far into the slider the handle's middle is, in pixels, at this share of the track.
pub fn handle_x(tab: BrowserTab, share: F64) -> F64 {
  handle_width / 2.0 + (tab.bounding_box(handle).width - handle_width) * share
}

// Where the sample's handle is, as a share of the track.
pub const on_handle = 194.0 / 323.0

// Puts a finger down at this share of the track, moves it by each of `moves`, and lifts it.
pub fn swipe(tab: BrowserTab, share: F64, moves: [(F64, F64)]) {
  var x = handle_x(tab, share), y = 22.0
  tab.finger_down(handle, x, y)
  for (right, down) in moves {
    x += right
    y += down
    tab.finger_move(handle, x, y)
  }

  tab.finger_up()
}

// For the sample, whose care plan is locked.
pub fn expect_rules_on_screen(tab: BrowserTab) {
  quantities = tab.texts(css(".quantity"))
  floors = tab.texts(css(".floor"))
  amounts = tab.texts(css(".amount"))
  var total = 0
  for i, name in tab.texts(css(".name")) {
    quantity = quantities[i].to_int() else panic("that's no quantity")
    price = cents_shown(tab.value("Unit price of {name}"))
    expect price >= cents_shown(floors[i]) and quantity * price == cents_shown(amounts[i])
    total += cents_shown(amounts[i])
  }

  expect tab.texts(css(".total, .table-total")).map(shown => cents_shown(shown)) == [total, total]
  expect tab.value("Unit price of Care plan") == "1,800.00"
  gap = total - cents_shown(tab.value("Their number"))
  headline = text_of(tab, ".verdict h2")
  expect headline.starts_with("Still ") == (gap > 0)
  if gap > 0 { expect cents_shown(headline.split(' ').list()[1]) == gap }
}

pub data RefusingCopier {}

pub RefusingCopier is Copier {
  fn write(self, _text: Str) -> Copier.write { :refused }
}
