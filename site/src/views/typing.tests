// What counts as typing: for an entry, and for asking before a reload.
import test_tabs { BrowserTab, open_tab }
import ./helpers {
  enter, handle, open_phone, open_small_quote, saved_quote, shown_price, shown_prices, swipe,
  text_of,
}

with test_tabs

type Ending = enter | tab | click

fn finish(tab: BrowserTab, field: Str, text: Str, ending: Ending) {
  tab.type(field, text)
  match ending {
    :enter | :tab => tab.press_in(field, ending.name)
    :click => tab.click("Manager")
  }
}

test "an amount takes effect once, whether it's new or not, however the entry ends" {
  set_time_limit(120s)
  tab = open_small_quote([:set_target(950_00), :set_aim(:ceilings)])
  (price, number) = each(("100.00", "950.00"), ("100", "950"))
  ending = each(Ending.enter, Ending.tab, Ending.click)
  finish(tab, "Unit price of Chair", price, ending)
  finish(tab, "Their number", number, ending)
  expect text_of(tab, ".amount") == "$1,000.00 | $0.00"
  expect not tab.screen().contains("Unlock the line first.")

  for _ in 0..2 { tab.click("Undo") }
  expect text_of(tab, ".total") == "$1,200.00" and tab.is_disabled("Undo")
}

test "passing through an amount's field changes nothing" {
  tab = open_small_quote([:set_target(950_00), :set_aim(:ceilings)])
  for field in ["Unit price of Chair", "Their number"] { tab.press_in(field, "tab") }
  expect tab.is_disabled("Undo")
}

const chair = "Unit price of Task chair"

fn press_keys(tab: BrowserTab, keys: Str) {
  for key in keys.words() { tab.press(key) }
}

test "a price that's typed and taken back isn't locked" {
  tab = open_tab("/")
  tab.type(chair, "600")
  press_keys(tab, "ctrl+z tab")
  expect shown_price(tab, "Task chair") == "590.00"
  enter(tab, "Their number", "67,000")
  expect text_of(tab, ".verdict h2") == "Met exactly"
}

test "a Ctrl+Z too many after Enter locks nothing, and keeps Redo" {
  tab = open_tab("/")
  tab.type(chair, "600")
  press_keys(tab, "enter ctrl+z ctrl+z tab")
  expect shown_price(tab, "Task chair") == "590.00"
  tab.click("Redo")
  expect shown_price(tab, "Task chair") == "600.00 locked"
}

test "typing out the price that's shown locks it" {
  tab = open_tab("/")
  tab.type(chair, "590.00")
  tab.press("tab")
  expect shown_price(tab, "Task chair") == "590.00 locked"
}

test "a price that's typed out as it's shown holds through the next revision" {
  tab = open_small_quote([:set_target(950_00)])
  enter(tab, "Unit price of Chair", "95.00")
  enter(tab, "Their number", "900")
  expect shown_prices(tab) == "95.00 locked | 0.00"
}

test "typing that's taken back in their number doesn't throw away a dragged total" {
  tab = open_tab("/")
  tab.type(handle, "224")
  tab.type("Their number", "7")
  tab.press("ctrl+z")
  tab.click("Copy the revised quote")
  expect text_of(tab, ".total") == "$74,500.00"
  expect (tab.copied() else "").contains("Total: $74,500.00")
}

// An entry of either amount would show here, and so would any step that's added to the history.
fn open_with_history() -> BrowserTab {
  tab = open_tab("/")
  tab.type(handle, "224")
  for name in ["Round", "Undo"] { tab.click(name) }
  tab
}

// Each starts with the field's text selected. SAME stands for typing out that text.
fn type_keys(tab: BrowserTab, field: Str, keys: Str) {
  shown = tab.value(field)
  tab.press_in(field, "ctrl+a")
  for key in keys.words() {
    if key == "SAME" { tab.type(field, shown) } else { tab.press(key) }
  }
}

test "keys that leave no typing behind change nothing, in any field, however it's left" {
  set_time_limit(120s)
  field = each(
    chair,
    "Their number",
    "Quote for",
    "Largest discount without approval",
    "Smallest margin without approval",
  )
  tab = open_with_history()
  before = saved_quote(tab)
  for keys in [
    "", "7 ctrl+z", "7 ctrl+z ctrl+z", "7 ctrl+z ctrl+shift+z ctrl+z", "SAME ctrl+z",
    "end backspace ctrl+z", "home backspace ctrl+z", "7 home 1 ctrl+z ctrl+z",
    "7 ctrl+z 8 ctrl+z", "SAME left 1 ctrl+z ctrl+z",
  ] {
    for ending in ["tab", "enter tab"] {
      type_keys(tab, field, "{keys} {ending}")
      expect saved_quote(tab) == before and tab.is_enabled("Redo")
    }
  }
}

test "an amount that's typed out still counts, if it's only partly taken back, or put back" {
  set_time_limit(120s)
  field = each(chair, "Their number")
  tab = open_with_history()
  before = saved_quote(tab)
  enter(tab, field, tab.value(field))
  entered = saved_quote(tab)
  expect entered != before
  for keys in [
    "7 ctrl+z SAME",
    "SAME ctrl+z ctrl+shift+z",
    "SAME left 1 ctrl+z",
    "end backspace 0",
  ] {
    tab.click("Undo")
    type_keys(tab, field, "{keys} tab")
    expect saved_quote(tab) == entered
  }
}

test "a Ctrl+Z too many doesn't reach back into a field that she has finished with" {
  set_time_limit(120s)
  (field, text) = each(
    ("Quote for", "Acme"),
    ("Their number", "72,000.00"),
    ("Largest discount without approval", "20"),
    ("Smallest margin without approval", "30"),
  )
  tab = open_tab("/")
  enter(tab, field, text)
  before = saved_quote(tab)
  type_keys(tab, chair, "7 ctrl+z ctrl+z ctrl+z tab")
  expect saved_quote(tab) == before and tab.value(field) == text
}

test "a reload asks first while a field is being typed in, and not once it's saved" {
  tab = open_small_quote([])
  field = each("Quote for", "Their number", "Largest discount without approval")
  enter(tab, field, "15")
  tab.type(handle, "66")
  tab.reload()
  expect tab.browser_messages().is_empty()
  tab.type(field, "20")
  tab.reload()
  expect tab.browser_messages() == ["Leave site?"]
}

test "a reload asks first for a form that she has typed in, wherever the focus is" {
  tab = open_small_quote([])
  (button, field) = each(("Edit Chair", "Item name"), ("Paste lines", "Rows"))
  tab.click(button)
  tab.type(field, "Lamp")
  tab.press("escape")
  tab.reload()
  expect tab.browser_messages().is_empty()

  tab.click(button)
  tab.type(field, "Lamp")
  tab.focus("Cancel")
  tab.reload()
  expect tab.browser_messages() == ["Leave site?"]
}

test "a reload asks before it loses a half-filled form" {
  tab = open_small_quote([])
  tab.click("Add a line")
  tab.type("Item name", "Desk")
  tab.reload()
  expect tab.browser_messages() == ["Leave site?"]
}

// After an interrupted touch, the browser has the slider report a change as the next one ends.
test "a scroll from the track doesn't stop a reload from asking, even after an interrupted touch" {
  set_time_limit(120s)
  tab = open_phone()
  tab.finger_down(handle, 30.0, 22.0)
  tab.cancel_touch()
  enter(tab, "Their number", "76,543")
  tab.type("Quote for", "Acme")
  swipe(tab, 0.5, [(0.0, -60.0)])
  tab.reload()
  expect tab.browser_messages() == ["Leave site?"]
}
