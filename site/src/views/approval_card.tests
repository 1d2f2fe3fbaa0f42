import test_tabs
import ./helpers { enter, open_small_quote, text_of }

with test_tabs

test "approval is needed as soon as the discount passes her limit" {
  tab = open_small_quote([:set_target(1_080_00)])
  expect text_of(tab, ".approval h2") == "Your call: no approval needed"
  expect text_of(tab, ".discount :is(strong, small)") == "10.0% discount | $120.00 off list"
  expect text_of(tab, ".margin :is(strong, small)") == "44.4% margin | $480.00 after cost"
  expect text_of(tab, ".sign-off") == "Your call"

  enter(tab, "Their number", "1079")
  expect text_of(tab, ".approval h2") == "Needs your manager’s approval"
  expect text_of(tab, ".over strong") == "10.1% discount"
  expect text_of(tab, ".sign-off") == "Needs approval"
}

test "her limits move the line on the slider" {
  tab = open_small_quote([:set_target(950_00)])
  enter(tab, "Largest discount without approval", "22.5")
  expect text_of(tab, ".approval h2") == "Your call: no approval needed"
  expect text_of(tab, ".legend b") == "$800.00 | $930.00 | $1,200.00"

  enter(tab, "Smallest margin without approval", "40")
  expect text_of(tab, ".over strong") == "36.8% margin"
  expect text_of(tab, ".legend b") == "$800.00 | $1,000.00 | $1,200.00"
}

test "a limit that can't be one is turned down" {
  tab = open_small_quote([])
  for typed in ["100", "-1", "lots", ""] {
    tab.type("Smallest margin without approval", typed)
    tab.click("Back to list")
    expect tab.value("Smallest margin without approval") == "25.0"
  }
}

test "a quote that needs approval even at list says so" {
  tab = open_small_quote([:set_target(950_00)])
  enter(tab, "Smallest margin without approval", "60")
  tab.click("Stop short of approval")
  expect text_of(tab, ".total, .verdict p") == "$1,200.00 | Even this total needs approval."
  expect tab.is_visible("Needs approval even at list, $1,200.00")
}

test "a discount that's just past her limit isn't shown as the limit itself" {
  tab = open_small_quote([:lock_at(1, 79_52)])
  expect text_of(tab, ".over strong") == "10.1% discount"
  tab.click("Manager")
  expect text_of(tab, ".letter").contains("Discount: 10.1%, over my limit of 10.0%")
}

test "a margin that's just under her limit isn't shown as the limit itself" {
  tab = open_small_quote([:set_target(1_100_00)])
  enter(tab, "Smallest margin without approval", "45.5")
  expect text_of(tab, ".over strong") == "45.4% margin"
}
