import test_tabs
import ./helpers { cents_shown, handle, on_handle, open_phone, swipe, text_of }

with test_tabs

test "a swipe up from the track only scrolls" {
  set_time_limit(120s)
  tab = open_phone()
  top = tab.bounding_box(handle).y
  swipe(tab, each(0.5, 0.03, on_handle), [(0.0, -200.0)])
  expect tab.bounding_box(handle).y < top
  expect text_of(tab, ".total") == "$73,000.00" and tab.is_disabled("Undo")
  expect tab.attribute("Go to their number", "aria-pressed") == "true"
  tab.reload()
  expect text_of(tab, ".total") == "$73,000.00"
}

test "a tap on the track moves the total, and one Undo takes back a tap or a whole drag" {
  set_time_limit(120s)
  tab = open_phone()
  tab.tap(handle)
  expect text_of(tab, ".total") == "$71,400.00"
  swipe(tab, 0.5, [(40.0, 0.0), (40.0, 0.0)])
  expect cents_shown(text_of(tab, ".total")) > 75_000_00
  tab.tap("Undo")
  expect text_of(tab, ".total") == "$71,400.00"
  tab.tap("Undo")
  expect text_of(tab, ".total") == "$73,000.00" and tab.is_disabled("Undo")
}

test "a swipe from the track either drags or scrolls, by the way that it sets off" {
  set_time_limit(120s)
  (right, down) = each((0.0, 90.0), (30.0, 90.0), (85.0, 90.0), (90.0, 90.0), (90.0, 80.0))
  sign = each(1.0, -1.0)
  tab = open_phone()
  (top, notch) = (tab.bounding_box(handle).y, tab.value(handle))

  // Turning afterward makes no difference.
  turn = if right > down { (0.0, -90.0) } else { (sign * 60.0, 0.0) }
  swipe(tab, 0.5, [(sign * right, -down), turn])
  is_drag = right > down

  // It's up to the browser whether an exact diagonal scrolls.
  if right != down { expect (tab.bounding_box(handle).y == top) == is_drag }
  expect (text_of(tab, ".total") != "$73,000.00") == is_drag and tab.is_enabled("Undo") == is_drag
  expect (tab.value(handle) != notch) == is_drag
}

test "a touch that's interrupted moves nothing, and the keys still work after it" {
  tab = open_phone()
  tab.finger_down(handle, 30.0, 22.0)
  tab.cancel_touch()
  expect tab.is_disabled("Undo")
  tab.press_in(handle, "right")
  expect text_of(tab, ".total") == "$73,050.00"
}
