// An unfinished entry before a press, then before a drag or a scroll, and then the two exceptions.
import test_tabs { BrowserTab, css, open_tab, role }
import ../rules/quote { Change }
import ../rules/sample { sample_quote }
import ./helpers {
  cents_shown, enter, expect_rules_on_screen, handle, on_handle, open_desks_and_chairs, open_on,
  open_phone, open_small_quote, saved_quote, shown_price, shown_prices, swipe, text_of,
}

with test_tabs

// Something to type in each kind of field of the sample, with the figures that it already shows
// too.
table Entry         | field: Str                          | text: Str {
  customer          | "Quote for"                         | "Acme"
  higher_number     | "Their number"                      | "75000"
  same_number       | "Their number"                      | "73,000.00"
  lower_number      | "Their number"                      | "70,000"
  impossible_number | "Their number"                      | "60,000"
  higher_price      | "Unit price of Task chair"          | "600"
  same_price        | "Unit price of Task chair"          | "590.00"
  lower_price       | "Unit price of Task chair"          | "560"
  higher_discount   | "Largest discount without approval" | "20"
  lower_discount    | "Largest discount without approval" | "5"
  higher_margin     | "Smallest margin without approval"  | "35"
  impossible_margin | "Smallest margin without approval"  | "60"
}

fn open_window(width: Int) -> BrowserTab {
  tab = open_tab("/")
  tab.resize(width, 1000)
  tab
}

fn press(tab: BrowserTab, button: Str, by_finger: Bool) {
  if by_finger { tab.tap(button) } else { tab.click(button) }
}

test "a number that's typed without Enter is in the copy" {
  tab = open_small_quote([:set_target(950_00)])
  tab.type("Their number", "1250")
  tab.click("Copy the revised quote")
  expect (tab.copied() else "").ends_with(
    "Total: $1,200.00\nIt’s $50.00 under your figure of $1,250.00."
  )
}

test "a click that finishes a price copies the quote with it, in place of the manager's note" {
  tab = open_window(1180)
  for button in ["Manager", "Copy the manager’s note", "Customer"] { tab.click(button) }
  tab.type("Unit price of Task chair", "600")
  tab.click("Copy the revised quote")
  copied = tab.copied() else ""
  expect copied.starts_with("Revised quote for") and copied.contains("Task chair: 40 × $600.00")
  expect copied.contains("Total: $72,999.00")
}

test "a click that finishes a price marks the quote as sent with it" {
  tab = open_window(1180)
  tab.type("Unit price of Task chair", "600")
  tab.click("Mark as sent")
  expect tab.texts(css(".read")) == ["Offer 1"] and text_of(tab, ".offers").contains("$72,999.00")
  expect tab.count(css(".toast")) == 0
}

test "a click that finishes a limit stops short of it" {
  tab = open_window(1024)
  tab.type("Largest discount without approval", "20")
  tab.click("Stop short of approval")
  expect saved_quote(tab).policy.max_discount == 20.0
  expect tab.attribute("Stop short of approval", "aria-pressed") == "true"
}

test "a tap that finishes their number asks whether her manager has agreed to it" {
  tab = open_phone(width: 320)
  tab.type("Their number", "70,000")
  tab.tap("Mark as sent")
  expect text_of(tab, "dialog").contains("This offer of $70,000.00 needs approval.")
}

test "a click that finishes a price unlocks another line" {
  tab = open_window(1180)
  tab.type("Unit price of Task chair", "600")
  tab.click("Lock Care plan")
  expect saved_quote(tab).lines.filter(line => line.is_locked).map(line => line.item.name)
    == ["Task chair"]
}

// These are read off the page, so that a new button is tried too. One line stands for the rest. The
// padlock of an unlocked line is an exception, which is tried further down.
fn available_buttons(tab: BrowserTab) -> List<Text> {
  tab.screen()
    .split('[')
    .list()[1..]
    .map(piece => piece.cut(']').0.cut(':').0.replace(", on", ""))
    .filter(name => not name.ends_with(", disabled"))
    .filter(name => name.ends_with("Care plan") or name.cut(' ').0 is not "Edit" | "Lock")
}

test "whatever she's typing and whichever button she presses, it's as if she had pressed Enter" {
  set_time_limit(5m)

  // At these widths the entries move buttons. The limits move nearly all, by shortening the legend.
  (width, by_finger, entry) = each(
    (320, true, Entry.lower_number),
    (340, false, Entry.impossible_margin),
    (1024, false, Entry.higher_discount),
    (1024, true, Entry.impossible_margin),
    (1180, false, Entry.lower_price),
    (1440, true, Entry.impossible_number),
  )
  (field, text) = (entry.field, entry.text)
  tab = if by_finger { open_phone(width: width) } else { open_window(width) }

  // In a page that's scrolled, the browser makes up for what moves above the window.
  tab.resize(width, 4000)
  tab.click("Mark as sent")
  start = tab.stored(:local, "quote")
  enter(tab, "Their number", "72,000")
  buttons = available_buttons(tab)
  expect buttons.has("Take back offer 1") and buttons.has("Lock Care plan")

  for button in buttons {
    var endings = List<(Text, Text?, Text?)>()
    for is_hurried in [false, true] {
      tab.store(:local, "quote", start)
      tab.reload()
      enter(tab, "Their number", "72,000")
      tab.set_clipboard("")
      if is_hurried { tab.type(field, text) } else { enter(tab, field, text) }
      press(tab, button, by_finger)
      endings.push((tab.screen(), tab.stored(:local, "quote"), tab.copied()))
    }

    expect endings[1] == endings[0]
  }
}

test "a button that the entry makes unavailable says that it did nothing" {
  set_time_limit(120s)
  (button, number) = each(("Redo", "72,500"), ("Go to their number", ""), ("Mark as sent", "73k"))
  tab = open_tab("/")
  tab.click("Mark as sent")
  enter(tab, "Their number", "72,000")
  for name in ["Round", "Undo"] { tab.click(name) }
  tab.type("Their number", number)
  press(tab, button, each(true, false))
  expect tab.is_disabled(button) and text_of(tab, ".toast").contains("so the press did nothing")
  expect saved_quote(tab).offers.size == 1 and saved_quote(tab).steps == :tidy
}

test "a button that the entry makes available acts on the same press" {
  set_time_limit(120s)
  tab = open_phone(width: each(320, 1280))
  tab.click("Mark as sent")
  tab.type("Their number", "70,000")
  expect tab.is_disabled("Mark as sent")
  if each(true, false) {
    tab.finger_down(css(".mark-sent"), 100.0, 15.0)
    tab.finger_up()
  } else {
    tab.point_at(css(".mark-sent"), 100.0, 15.0)
    tab.pointer_down()
    tab.pointer_up()
  }

  tab.click("Yes, mark as sent")
  expect tab.texts(css(".read")) == ["Offer 1", "Offer 2"]
}

test "a press that slides off its button does nothing" {
  tab = open_window(1180)
  tab.type("Unit price of Task chair", "600")
  tab.hover("Mark as sent")
  tab.pointer_down()
  tab.hover(css(".letter"))
  tab.pointer_up()
  tab.press("tab")
  expect saved_quote(tab).offers.is_empty() and text_of(tab, ".total") == "$72,999.00"
}

test "a button still acts, on the unchanged quote, if the entry before it is refused" {
  tab = open_tab("/")
  tab.type("Unit price of Task chair", "500")
  tab.click("Mark as sent")
  expect text_of(tab, ".toast").contains("That’s under this line’s floor of $540.00.")
  expect shown_price(tab, "Task chair") == "590.00"
  expect tab.texts(css(".read")) == ["Offer 1"] and saved_quote(tab).offers[0].total() == 73_000_00
}

test "a counteroffer that's dragged by finger stands, against the number that she was typing" {
  set_time_limit(120s)
  tab = open_phone()
  tab.type("Their number", "72000")
  swipe(tab, on_handle, [(40.0, 0.0)])
  total = text_of(tab, ".total")
  expect cents_shown(total) > 73_000_00 and tab.value("Their number") == "72,000.00"
  expect_rules_on_screen(tab)

  if each(true, false) {
    tab.tap("Copy the revised quote")
    expect (tab.copied() else "").contains("Total: {total}")
  } else {
    tab.tap("Mark as sent")
    expect text_of(tab, ".offers tbody tr").contains("$72,000.00 {total}")
  }

  expect text_of(tab, ".total") == total
}

test "a price that she was typing is locked before a finger drags the rest" {
  set_time_limit(120s)
  tab = open_phone()
  tab.type("Unit price of Task chair", "600")
  swipe(tab, on_handle, [(40.0, 0.0)])
  expect shown_price(tab, "Task chair") == "600.00 locked"
  expect_rules_on_screen(tab)

  dragged = saved_quote(tab)
  tab.tap("Copy the revised quote")
  expect saved_quote(tab) == dragged and dragged.aim is :total(_)
}

// A finger leaves the mouse resting on this button, whose tooltip then says Undo too.
fn undo(tab: BrowserTab) { tab.click(role(:button, "Undo")) }

type Way = finger_drag | tap | click

fn move_total(tab: BrowserTab, way: Way) {
  match way {
    :finger_drag => swipe(tab, 0.8, [(-40.0, 0.0)])
    :tap => tab.tap(handle)
    :click => tab.click(handle)
  }
}

test "whatever she's typing, and however she moves the total, it's as if she had pressed Enter" {
  set_time_limit(5m)
  way = Way.all[each(0..Way.all.size)]
  tab = open_phone()
  for entry in Entry.all {
    enter(tab, entry.field, entry.text)
    entered = saved_quote(tab)
    move_total(tab, way)
    moved = saved_quote(tab)
    expect moved.aim is :total(_)
    while tab.is_enabled(role(:button, "Undo")) { undo(tab) }

    tab.type(entry.field, entry.text)
    move_total(tab, way)
    tab.focus("Currency")
    expect saved_quote(tab) == moved
    undo(tab)
    expect saved_quote(tab) == entered
    while tab.is_enabled(role(:button, "Undo")) { undo(tab) }
  }
}

test "no scroll changes the quote, its history or an unfinished entry, wherever it starts" {
  set_time_limit(120s)
  tab = open_phone()
  for name in ["Fine", "Round", "Undo"] { tab.tap(name) }
  before = saved_quote(tab)
  tab.type("Their number", "72000")

  // There's one of each kind of control.
  for control in [
    handle, "Back to list", "Quote for", "Currency", "Redo", "Lock Task chair",
    "Unit price of Task chair", "When to discount Task chair", "Manager", "Mark as sent",
  ] {
    // The wheel brings it into sight, and then to the middle, where there's room for a swipe.
    tab.scroll_by(control, 0.0, 10.0)
    box = tab.bounding_box(control)
    tab.scroll_by(control, 0.0, box.y - 400.0)
    (x, y) = (box.width / 2.0, box.height / 2.0)
    for down in [30.0, -30.0] {
      tab.finger_down(control, x, y)
      tab.finger_move(control, x, y + down)
      tab.finger_up()
      expect saved_quote(tab) == before
    }
  }

  expect tab.is_enabled("Redo") and tab.is_focused("Their number")
  expect tab.value("Their number") == "72000"
  tab.reload()
  expect tab.browser_messages() == ["Leave site?"]
}

test "Land exactly does nothing if an entry changes the line or the price that it named" {
  set_time_limit(120s)
  (number, unlanded) = each(("17,560", "800.00 | 475.00"), ("19,070", "900.00 | 500.00"))
  tab = open_desks_and_chairs("19,060")
  tab.type("Their number", number)
  press(tab, "Land exactly", each(true, false))
  expect shown_prices(tab) == unlanded and tab.is_enabled("Land exactly")
  expect text_of(tab, ".toast").contains("so the press did nothing")
}

test "Land exactly acts if an unfinished entry leaves it naming the same line and price" {
  tab = open_desks_and_chairs("19,060")
  (field, text) = each(("Quote for", "Acme"), ("Their number", "19,060.00"))
  tab.type(field, text)
  tab.click("Land exactly")
  expect shown_prices(tab) == "906.00 locked | 500.00"
}

test "typing a price and then pressing its padlock locks that price" {
  tab = open_small_quote([:set_target(1_100_00)])
  tab.type("Unit price of Chair", "94.90")
  press(tab, "Lock Chair", each(true, false))
  expect shown_prices(tab) == "94.90 locked | 151.00"

  tab.press_in("Lock Chair", "enter")
  expect tab.is_focused("Lock Chair") and shown_prices(tab) == "100.00 | 100.00"
}

test "typing out the price that's shown and then pressing its padlock leaves it locked" {
  tab = open_small_quote([:set_target(950_00)])
  tab.type("Unit price of Chair", "95.00")
  press(tab, "Lock Chair", each(true, false))
  expect shown_price(tab, "Chair") == "95.00 locked"
}

test "a padlock locks the price that's showing, even while their number is being typed" {
  tab = open_tab("/")
  tab.type("Their number", "70,000")
  tab.click("Lock Task chair")
  expect shown_price(tab, "Task chair") == "590.00 locked"
  expect tab.value("Their number") == "70,000.00"

  in_order = open_tab("/", browser: "another")
  in_order.click("Lock Task chair")
  enter(in_order, "Their number", "70,000")
  expect text_of(tab, ".amount") == text_of(in_order, ".amount")
}

test "whatever she's typing and however she presses another line's padlock, the lock comes first" {
  set_time_limit(5m)
  by_finger = each(true, false)
  var quote = sample_quote()
  for change in [Change.set_target(67_000_00), :set_aim(:own_limit)] { quote.apply(change) }
  tab = open_on(quote)
  price = shown_price(tab, "Standing desk")
  for entry in Entry.all {
    // If it came first, the entry would move the price, unless it's one that revises nothing.
    enter(tab, entry.field, entry.text)
    expect (shown_price(tab, "Standing desk") == price) == (entry is :customer | :same_price)
    undo(tab)

    tab.type(entry.field, entry.text)
    press(tab, "Lock Standing desk", by_finger)
    expect shown_price(tab, "Standing desk") == "{price} locked"
    hurried = saved_quote(tab)

    for _ in 0..2 { undo(tab) }
    tab.click("Lock Standing desk")
    enter(tab, entry.field, entry.text)
    expect saved_quote(tab) == hurried
    for _ in 0..2 { undo(tab) }
  }
}
