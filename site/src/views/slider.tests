import test_tabs { BrowserTab, css }
import ../rules/fixtures { after_first_offer, desks_and_chairs, mark }
import ./helpers {
  cents_shown, enter, handle, handle_x, open_on, open_small_quote, paste_lines, text_of,
}

with test_tabs

// The small quote's scale runs from $720 to $1,200, in 96 notches of $5.
fn dollars_at(tab: BrowserTab, x: F64) -> F64 {
  track = tab.bounding_box(css(".track"))
  (720.0 + 480.0 * (x - track.x) / track.width).round()
}

fn span_of(tab: BrowserTab, selector: Str) -> (F64, F64) {
  box = tab.bounding_box(css(selector))
  (dollars_at(tab, box.x), dollars_at(tab, box.x + box.width))
}

test "dragging moves the total, leaves their number, and states the gap" {
  tab = open_small_quote([:set_target(900_00)])
  tab.type(handle, "66")
  expect text_of(tab, ".total") == "$1,050.00" and tab.value("Their number") == "900.00"
  expect text_of(tab, ".verdict h2") == "Still $150.00 over their number"
  expect text_of(tab, ".verdict p") == "There’s room for $250.00 more off."
}

test "the handle snaps to their number, and stops at the floors" {
  tab = open_small_quote([:set_target(1_101_00), :set_aim(:ceilings)])
  tab.type(handle, "76")
  expect text_of(tab, ".total") == "$1,101.00"
  tab.type(handle, "3")
  expect text_of(tab, ".total") == "$800.00" and tab.value(handle) == "16"
}

test "prices follow the pointer before it's let go" {
  tab = open_small_quote([])
  tab.point_at(handle, handle_x(tab, 1.0), 20.0)
  tab.pointer_down()
  tab.point_at(handle, handle_x(tab, 0.5), 20.0)
  expect text_of(tab, ".amount") == "$960.00 | $0.00"
  tab.point_at(handle, 30.0, 20.0)
  tab.point_at(handle, 1.0, 20.0)
  expect tab.value(handle) == "16"
  tab.pointer_up()
  expect text_of(tab, ".total") == "$800.00"
}

test "the arrow keys get past a price step that's wider than a notch" {
  tab = open_small_quote([:lock_at(1, 200_00), :set_target(1_100_00)])
  for _ in 0..2 { tab.press_in(handle, "right") }
  expect text_of(tab, ".total") == "$1,110.00"
}

test "the track draws the floors, the approval limit and the gap where they are" {
  tab = open_small_quote([:lock_at(0, 89_00), :set_target(900_00), :set_aim(:total(1_000_00))])
  expect span_of(tab, ".zone.beyond:not(.above)") == (720.0, 890.0)
  expect span_of(tab, ".zone.manager") == (720.0, 1080.0)
  expect span_of(tab, ".flag") == (900.0, 1000.0)
  expect tab.texts(css(".legend li"))
    == ["Out of reach under $890.00", "Needs approval under $1,080.00", "Your call up to $1,090.00"]
  tab.click("Lock Chair")
  expect tab.is_visible("Your call up to list, $1,200.00") and tab.count(css(".zone.beyond")) == 1
}

test "the buttons under the track take the total where they say" {
  tab = open_small_quote([:set_target(900_00)])
  tab.click("Stop short of approval")
  expect text_of(tab, ".total, .verdict h2") == "$1,080.00 | Still $180.00 over their number"
  tab.click("Back to list")
  expect text_of(tab, ".total") == "$1,200.00"
  tab.click("Go to their number")
  expect text_of(tab, ".total") == "$900.00"
}

test "no total is called hers if the locks keep them all under her limit" {
  tab = open_small_quote([:lock_at(0, 85_00)])
  expect tab.texts(css(".legend li"))
    == ["Out of reach under $850.00", "Needs approval up to $1,050.00"]
}

test "the track's open part is just where the handle can go" {
  set_time_limit(120s)
  tab = open_small_quote([each(:lock_at(0, 85_00), :lock_at(0, 95_00), :lock_at(1, 50_00))])
  hatched = tab.bounding_boxes(css(".zone.beyond"))
  expect hatched.size == 2
  for (key, x) in [("home", hatched[0].x + hatched[0].width), ("end", hatched[1].x)] {
    tab.press_in(handle, key)
    expect dollars_at(tab, x) * 100.0 == F64(cents_shown(text_of(tab, ".total")))
  }
}

test "after an offer, a higher number, the top of the track and going back all end at that offer" {
  tab = open_on(after_first_offer([:set_target(19_900_00)]))
  match each("number", "drag", "button") {
    "number" => {
      enter(tab, "Their number", "21,500")
      expect text_of(tab, ".verdict h2") == "Already $500.00 under"
    }
    "drag" => tab.type(handle, tab.attribute(handle, "max") else "")
    else => tab.click("Back to last offer")
  }

  expect text_of(tab, ".total, .amount") == "$21,000.00 | $9,000.00 | $10,000.00 | $2,000.00"
  expect not text_of(tab, ".panel").contains("list")
}

test "the track shows the totals over the last offer as out of reach" {
  tab = open_small_quote([:set_target(1_100_00), mark])
  expect span_of(tab, ".zone.above") == (1100.0, 1200.0)
  expect tab.texts(css(".legend li"))[2..] == ["Your call up to $1,100.00"]
}

test "a dragged total outlasts a new line, until she goes back to their number" {
  tab = open_on(desks_and_chairs([]))
  enter(tab, "Their number", "19,000")
  tab.press_in(handle, "home")
  expect text_of(tab, ".total") == "$16,000.00"
  paste_lines(tab, "Lamp,5,100,40,80,Last")
  expect text_of(tab, ".amount") == "$8,000.00 | $8,000.00 | $400.00"
  expect text_of(tab, ".total, .verdict h2") == "$16,400.00 | Met, and $2,600.00 under"

  tab.click("Go to their number")
  expect text_of(tab, ".total, .concession") == "$19,000.00 | −$1,500.00 | at list | at list"
  expect tab.value("Unit price of Desk") == "850.00"
}
