import test_tabs { css, open_tab }
import ./helpers { enter, text_of }

with test_tabs

test "New quote asks first, and replaces the quote only if she agrees" {
  tab = open_tab("/")
  enter(tab, "Their number", "72,000")
  saved = tab.stored(:local, "quote")
  tab.click("New quote")
  expect tab.stored(:local, "quote") == saved
  expect tab.has_text(css("dialog"), "This quote will be replaced.")
  if each(true, false) { tab.click("Cancel") } else { tab.press("escape") }
  expect tab.count(css("dialog")) == 0
  tab.reload()
  expect tab.stored(:local, "quote") == saved and text_of(tab, ".total") == "$72,000.00"

  tab.click("New quote")
  tab.click("Replace it")
  expect tab.is_visible("Start with the quote you sent")
  tab.click("Undo")
  expect tab.stored(:local, "quote") == saved and text_of(tab, ".total") == "$72,000.00"
}

test "New quote asks after any change to the sample, and a second Enter doesn't agree" {
  tab = open_tab("/")
  tab.click(each("Lock Task chair", "Round", "Back to list"))
  tab.press_in("New quote", "enter")
  expect tab.count(css("dialog")) == 1
  tab.press("enter")
  expect tab.count(css(".name")) == 7 and tab.is_focused("New quote")
}

test "New quote doesn't ask about an untouched sample, or a quote with no lines" {
  tab = open_tab("/")
  tab.click("New quote")
  enter(tab, "Quote for", "Acme")
  tab.click("New quote")
  expect tab.value("Quote for") == ""

  tab.type("Currency", "Euros")
  tab.click("Or open the sample")
  tab.reload()
  tab.click("New quote")
  expect tab.is_visible("Start with the quote you sent")
}
