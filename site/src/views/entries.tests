import test_tabs { BrowserTab, css, open_tab }
import ./helpers { enter, open_phone, saved_quote, shown_price, text_of }

with test_tabs

fn open_window(width: Int) -> BrowserTab {
  tab = open_tab("/")
  tab.resize(width, 1000)
  tab
}

test "a click that finishes a price copies the quote with it, in place of the manager's note" {
  tab = open_window(1180)
  for button in ["Manager", "Copy the manager’s note", "Customer"] { tab.click(button) }
  tab.type("Unit price of Task chair", "600")
  tab.click("Copy the revised quote")
  copied = tab.copied() else ""
  expect copied.starts_with("Revised quote for") and copied.contains("Task chair: 40 × $600.00")
  expect copied.contains("Total: $72,999.00")
}

test "a click that finishes a price marks the quote as sent with it" {
  tab = open_window(1180)
  tab.type("Unit price of Task chair", "600")
  tab.click("Mark as sent")
  expect tab.texts(css(".read")) == ["Offer 1"] and text_of(tab, ".offers").contains("$72,999.00")
  expect tab.count(css(".toast")) == 0
}

test "a click that finishes a limit stops short of it" {
  tab = open_window(1024)
  tab.type("Largest discount without approval", "20")
  tab.click("Stop short of approval")
  expect saved_quote(tab).policy.max_discount == 20.0
  expect tab.attribute("Stop short of approval", "aria-pressed") == "true"
}

test "a tap that finishes their number asks whether her manager has agreed to it" {
  tab = open_phone(width: 320)
  tab.type("Their number", "70,000")
  tab.tap("Mark as sent")
  expect text_of(tab, "dialog").contains("This offer of $70,000.00 needs approval.")
}

test "a click that finishes a price unlocks another line" {
  tab = open_window(1180)
  tab.type("Unit price of Task chair", "600")
  tab.click("Lock Care plan")
  expect saved_quote(tab).lines.filter(line => line.is_locked).map(line => line.item.name)
    == ["Task chair"]
}

fn press(tab: BrowserTab, button: Str, by_finger: Bool) {
  if by_finger { tab.tap(button) } else { tab.click(button) }
}

// These are read off the page, so that a new button is tried too. One line stands for the rest. The
// padlock of an unlocked line has its own rule, which line_controls.tests tries.
fn available_buttons(tab: BrowserTab) -> List<Text> {
  tab.screen()
    .split('[')
    .list()[1..]
    .map(piece => piece.cut(']').0.cut(':').0.replace(", on", ""))
    .filter(name => not name.ends_with(", disabled"))
    .filter(name => name.ends_with("Care plan") or name.cut(' ').0 is not "Edit" | "Lock")
}

// The limits move nearly every button, by shortening the track's legend.
const hurries = [
  (320, true, "Their number", "70,000"),
  (340, false, "Smallest margin without approval", "60"),
  (1024, false, "Largest discount without approval", "20"),
  (1024, true, "Smallest margin without approval", "60"),
  (1180, false, "Unit price of Task chair", "560"),
  (1440, true, "Their number", "60,000"),
]

test "whatever she's typing and whichever button she presses, it's as if she had pressed Enter" {
  set_time_limit(5m)
  (width, by_finger, field, text) = hurries[each(0..hurries.size)]
  tab = if by_finger { open_phone(width: width) } else { open_window(width) }

  // In a page that's scrolled, the browser makes up for what moves above the window.
  tab.resize(width, 4000)
  tab.click("Mark as sent")
  start = tab.stored(:local, "quote")
  enter(tab, "Their number", "72,000")
  buttons = available_buttons(tab)
  expect buttons.has("Take back offer 1") and buttons.has("Lock Care plan")

  for button in buttons {
    var endings = List<(Text, Text?, Text?)>()
    for is_hurried in [false, true] {
      tab.store(:local, "quote", start)
      tab.reload()
      enter(tab, "Their number", "72,000")
      tab.set_clipboard("")
      if is_hurried { tab.type(field, text) } else { enter(tab, field, text) }
      press(tab, button, by_finger)
      endings.push((tab.screen(), tab.stored(:local, "quote"), tab.copied()))
    }

    expect endings[1] == endings[0]
  }
}

test "a button that the entry makes unavailable says that it did nothing" {
  set_time_limit(120s)
  (button, number) = each(("Redo", "72,500"), ("Go to their number", ""), ("Mark as sent", "73k"))
  tab = open_tab("/")
  tab.click("Mark as sent")
  enter(tab, "Their number", "72,000")
  for name in ["Round", "Undo"] { tab.click(name) }
  tab.type("Their number", number)
  press(tab, button, each(true, false))
  expect tab.is_disabled(button) and text_of(tab, ".toast").contains("so the press did nothing")
  expect saved_quote(tab).offers.size == 1 and saved_quote(tab).steps == :tidy
}

test "a button that the entry makes available acts too" {
  set_time_limit(120s)
  tab = open_phone(width: each(320, 1280))
  tab.click("Mark as sent")
  tab.type("Their number", "70,000")
  expect tab.is_disabled("Mark as sent")
  if each(true, false) {
    tab.finger_down(css(".mark-sent"), 100.0, 15.0)
    tab.finger_up()
  } else {
    tab.point_at(css(".mark-sent"), 100.0, 15.0)
    tab.pointer_down()
    tab.pointer_up()
  }

  tab.click("Yes, mark as sent")
  expect tab.texts(css(".read")) == ["Offer 1", "Offer 2"]
}

test "a press that slides off its button does nothing" {
  tab = open_window(1180)
  tab.type("Unit price of Task chair", "600")
  tab.hover("Mark as sent")
  tab.pointer_down()
  tab.hover(css(".letter"))
  tab.pointer_up()
  tab.press("tab")
  expect saved_quote(tab).offers.is_empty() and text_of(tab, ".total") == "$72,999.00"
}

test "a button still acts, on the unchanged quote, if the entry before it is refused" {
  tab = open_tab("/")
  tab.type("Unit price of Task chair", "500")
  tab.click("Mark as sent")
  expect text_of(tab, ".toast").contains("That’s under this line’s floor of $540.00.")
  expect shown_price(tab, "Task chair") == "590.00"
  expect tab.texts(css(".read")) == ["Offer 1"] and saved_quote(tab).offers[0].total() == 73_000_00
}
