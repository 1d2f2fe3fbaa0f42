import test_tabs { BrowserTab, open_tab }
import ./rules/fixtures { desks_and_chairs }
import ./views/helpers { enter, handle, handle_x, open_on, open_small_quote, text_of }

with test_tabs

// Drags the handle through these shares of the track, which runs from $720 to $1,200.
fn drag(tab: BrowserTab, shares: [F64]) {
  for i, share in shares {
    tab.point_at(handle, handle_x(tab, share), 20.0)
    if i == 0 { tab.pointer_down() }
  }

  tab.pointer_up()
}

test "each drag is one step to undo" {
  tab = open_small_quote([])
  drag(tab, [1.0, 0.9, 0.75])
  drag(tab, [0.75, 0.6, 0.5])
  expect text_of(tab, ".total") == "$960.00"
  tab.press("ctrl+z")
  expect text_of(tab, ".total") == "$1,080.00"
  tab.click("Undo")
  expect text_of(tab, ".total") == "$1,200.00" and tab.is_disabled("Undo")
  tab.click("Redo")
  tab.press("ctrl+shift+z")
  expect text_of(tab, ".total") == "$960.00" and tab.is_disabled("Redo")
}

test "a change that's refused, or makes no difference, leaves nothing to undo" {
  tab = open_small_quote([])
  enter(tab, "Unit price of Chair", "1")
  tab.click("Tidy")
  expect tab.is_disabled("Undo")
}

test "the quote outlasts a reload" {
  tab = open_small_quote([])
  enter(tab, "Quote for", " Acme ")
  tab.type("Currency", "Euros")
  enter(tab, "Unit price of Chair", "91")
  enter(tab, "Their number", "1000")
  tab.reload()
  expect tab.value("Quote for") == "Acme" and text_of(tab, ".amount") == "€910.00 | €90.00"
}

test "two tabs share the quote, and neither can undo the other's work" {
  first = open_small_quote([])
  second = open_tab("/")
  enter(first, "Unit price of Chair", "91")
  enter(second, "Their number", "1000")
  expect text_of(first, ".amount") == "$910.00 | $90.00" and first.is_disabled("Undo")
}

test "the page still works when the browser can't save" {
  tab = open_small_quote([])
  tab.set_storage_full(true)
  enter(tab, "Unit price of Chair", "91")
  enter(tab, "Their number", "1000")
  expect text_of(tab, ".amount") == "$910.00 | $90.00"
}

test "a change in another tab ends Undo, even the one that New quote promises" {
  first = open_on(desks_and_chairs([]))
  enter(first, "Their number", "19,000")
  for name in ["Mark as sent", "New quote", "Replace it"] { first.click(name) }
  expect first.is_enabled("Undo")
  enter(open_tab("/"), "Quote for", "Acme")
  expect first.value("Quote for") == "Acme" and first.is_disabled("Undo")
}
