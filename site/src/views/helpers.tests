import json
import test_tabs { BrowserTab, css, open_blank_tab }
import ../copier { Copier }
import ../rules/fixtures { small_quote }
import ../rules/quote { Change, Quote }

// Opens the page on the small quote, whose figures are easy to work out by hand.
pub fn open_small_quote(changes: [Change]) -> BrowserTab { open_on(small_quote(changes)) }

pub fn open_on(quote: Quote) -> BrowserTab {
  tab = open_blank_tab()
  tab.store(:local, "quote", json.encode(quote))
  tab.visit("/")
  tab
}

// Opens the sample on a touch screen.
pub fn open_phone(width: Int = 390) -> BrowserTab {
  tab = open_blank_tab()
  tab.add_touch_screen()
  tab.resize(width, 844)
  tab.visit("/")
  tab
}

pub fn enter(tab: BrowserTab, field: Str, text: Str) {
  tab.type(field, text)
  tab.press_in(field, "enter")
}

pub fn text_of(tab: BrowserTab, selector: Str) -> Text { tab.texts(css(selector)).join(" | ") }

pub fn saved_quote(tab: BrowserTab) -> Quote {
  json.decode<Quote>(tab.stored(:local, "quote") else "")
}

pub data RefusingCopier {}

pub RefusingCopier is Copier {
  fn write(self, _text: Str) -> Copier.write { :refused }
}
