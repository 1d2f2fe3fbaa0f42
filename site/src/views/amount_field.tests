import test_tabs { BrowserTab }
import ./helpers { open_small_quote, text_of }

with test_tabs

type Ending = enter | tab | click

fn finish(tab: BrowserTab, field: Str, text: Str, ending: Ending) {
  tab.type(field, text)
  match ending {
    :enter | :tab => tab.press_in(field, ending.name)
    :click => tab.click("Manager")
  }
}

test "an amount takes effect once, whether it's new or not, however the entry ends" {
  set_time_limit(120s)
  tab = open_small_quote([:set_target(950_00), :set_aim(:list)])
  (price, number) = each(("100.00", "950.00"), ("100", "950"))
  ending = each(Ending.enter, Ending.tab, Ending.click)
  finish(tab, "Unit price of Chair", price, ending)
  finish(tab, "Their number", number, ending)
  expect text_of(tab, ".amount") == "$1,000.00 | $0.00"
  expect not tab.screen().contains("Unlock the line first.")

  for _ in 0..2 { tab.click("Undo") }
  expect text_of(tab, ".total") == "$1,200.00" and tab.is_disabled("Undo")
}

test "passing through an amount's field changes nothing" {
  tab = open_small_quote([:set_target(950_00), :set_aim(:list)])
  for field in ["Unit price of Chair", "Their number"] { tab.press_in(field, "tab") }
  expect tab.is_disabled("Undo")
}
