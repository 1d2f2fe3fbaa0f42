import json
import test_tabs { BrowserTab, css, open_blank_tab }
import ../rules/fixtures { small_quote }
import ../rules/quote { Change }

// Opens the page on the small quote, whose figures are easy to work out by hand.
pub fn open_small_quote(changes: [Change]) -> BrowserTab {
  tab = open_blank_tab()
  tab.store(:local, "quote", json.encode(small_quote(changes)))
  tab.visit("/")
  tab
}

pub fn enter(tab: BrowserTab, field: Str, text: Str) {
  tab.type(field, text)
  tab.press_in(field, "enter")
}

pub fn text_of(tab: BrowserTab, selector: Str) -> Text { tab.texts(css(selector)).join(" | ") }
