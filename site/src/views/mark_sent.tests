import test_tabs { css, open_tab }
import ../rules/fixtures { after_first_offer, after_second_offer, lamps, office_quote }
import ./helpers { enter, open_on, saved_quote, text_of }

with test_tabs

const mark_button = "Mark as sent"

test "marking the sample moves no price and alters no word, and New quote then asks" {
  tab = open_tab("/")
  before = text_of(tab, ".amount, .letter")
  tab.click(mark_button)
  expect text_of(tab, ".amount, .letter") == before and tab.is_disabled(mark_button)
  expect text_of(tab, "#mark-hint") == "These lines, quantities and prices are your last offer."
  tab.click("New quote")
  tab.click("Cancel")

  enter(tab, "Their number", "72,000")
  expect text_of(tab, ".verdict h2").starts_with("Met") and tab.is_enabled(mark_button)
  expect saved_quote(tab).lines[1].price <= 590_00
  expect tab.value("Unit price of Care plan") == "1,800.00"
}

test "copying records nothing, and Undo and Redo cover marking" {
  tab = open_on(office_quote([:set_target(21_000_00)]))
  tab.click("Copy the revised quote")
  expect saved_quote(tab).offers.is_empty()
  tab.press_in(mark_button, "enter")
  marked = saved_quote(tab)
  expect marked.offers.map(offer => offer.text) == [tab.copied() else ""]
  tab.press("ctrl+z")
  expect saved_quote(tab) == office_quote([:set_target(21_000_00)])
  tab.click("Redo")
  expect saved_quote(tab) == marked
}

test "a quote that needs approval is marked only if her manager has agreed" {
  tab = open_on(after_second_offer([]))
  enter(tab, "Their number", "19,000")
  expect text_of(tab, ".discount strong, .sign-off") == "Needs approval | 13.6% discount"
  tab.click(mark_button)
  expect tab.has_text(css("dialog"), "This offer of $19,000.00 needs approval.")
  if each(true, false) { tab.click("Cancel") } else { tab.press("escape") }
  expect saved_quote(tab).offers.size == 2

  tab.click(mark_button)
  tab.click("Yes, mark as sent")
  tab.click("Stop short of approval")
  expect saved_quote(tab).offers.size == 3 and text_of(tab, ".total") == "$19,000.00"
}

test "a second Enter doesn't answer for her manager" {
  tab = open_on(office_quote([:set_target(19_000_00)]))
  tab.press_in(mark_button, "enter")
  tab.press("enter")
  expect saved_quote(tab).offers.is_empty()
}

test "her manager's yes doesn't cover a quote that another tab has changed meanwhile" {
  first = open_on(office_quote([:set_target(19_000_00)]))
  second = open_tab("/")
  first.click(mark_button)
  enter(second, "Their number", "18,000")
  first.click("Yes, mark as sent")
  expect saved_quote(first).offers.is_empty() and first.screen().contains("has just changed")
}

test "Mark as sent says why it's unavailable with no lines, or after twenty offers" {
  tab = open_tab("/")
  tab.click("New quote")
  expect tab.is_disabled(mark_button) and tab.is_visible("There are no lines to send.")

  var quote = office_quote([])
  for _ in 0..20 {
    quote.apply(fixtures.mark)
    quote.apply(:add([lamps]))
  }

  full = open_on(quote)
  expect full.is_disabled(mark_button) and full.is_visible("A quote can have up to 20 offers.")
}

test "offers aren't replaced unasked, even with no lines left, and a new quote has none" {
  tab = open_on(after_first_offer([:remove(0), :remove(1), :remove(2)]))
  expect not tab.is_visible("Or open the sample")
  tab.click("New quote")
  tab.click("Replace it")
  expect saved_quote(tab).offers.is_empty() and tab.is_visible("Or open the sample")
}

test "a quote is marked as it stands when the browser can't save" {
  tab = open_on(office_quote([]))
  tab.set_storage_full(true)
  enter(tab, "Their number", "21,000")
  tab.click(mark_button)
  enter(tab, "Their number", "21,500")
  expect text_of(tab, ".total") == "$21,000.00"
}
