import json
import test_tabs { BrowserTab, css, open_blank_tab }
import ../copier { Copier }
import ../rules/fixtures { small_quote }
import ../rules/quote { Change, Quote }

// Opens the page on the small quote, whose figures are easy to work out by hand.
pub fn open_small_quote(changes: [Change]) -> BrowserTab { open_on(small_quote(changes)) }

pub fn open_on(quote: Quote) -> BrowserTab {
  tab = open_blank_tab()
  tab.store(:local, "quote", json.encode(quote))
  tab.visit("/")
  tab
}

// Opens the sample on a touch screen.
pub fn open_phone(width: Int = 390) -> BrowserTab {
  tab = open_blank_tab()
  tab.add_touch_screen()
  tab.resize(width, 844)
  tab.visit("/")
  tab
}

pub fn enter(tab: BrowserTab, field: Str, text: Str) {
  tab.type(field, text)
  tab.press_in(field, "enter")
}

pub fn paste_lines(tab: BrowserTab, rows: Str) {
  tab.click("Paste lines")
  tab.paste("Rows", rows)
  tab.click("Add these lines")
}

pub fn text_of(tab: BrowserTab, selector: Str) -> Text { tab.texts(css(selector)).join(" | ") }

pub fn saved_quote(tab: BrowserTab) -> Quote {
  json.decode<Quote>(tab.stored(:local, "quote") else "")
}

// This reads a figure off the page without the page's own parser.
fn digits(shown: Str) -> Int {
  shown.replace("$", "").replace(",", "").replace(".", "").to_int() else panic("that's no figure")
}

// For the sample, whose care plan is locked.
pub fn expect_rules_on_screen(tab: BrowserTab) {
  quantities = tab.texts(css(".quantity"))
  floors = tab.texts(css(".floor"))
  amounts = tab.texts(css(".amount"))
  var total = 0
  for i, name in tab.texts(css(".name")) {
    price = digits(tab.value("Unit price of {name}"))
    expect price >= digits(floors[i]) and digits(quantities[i]) * price == digits(amounts[i])
    total += digits(amounts[i])
  }

  expect tab.texts(css(".total, .table-total")).map(shown => digits(shown)) == [total, total]
  expect tab.value("Unit price of Care plan") == "1,800.00"
  gap = total - digits(tab.value("Their number"))
  headline = text_of(tab, ".verdict h2")
  expect headline.starts_with("Still ") == (gap > 0)
  if gap > 0 { expect digits(headline.split(' ').list()[1]) == gap }
}

pub data RefusingCopier {}

pub RefusingCopier is Copier {
  fn write(self, _text: Str) -> Copier.write { :refused }
}
