import test_tabs { BrowserTab, css, open_tab }
import ./helpers { open_phone, saved_quote, text_of }

with test_tabs

fn open_window(width: Int) -> BrowserTab {
  tab = open_tab("/")
  tab.resize(width, 1000)
  tab
}

test "a click that finishes a price copies the quote with it, in place of the manager's note" {
  tab = open_window(1180)
  for button in ["Manager", "Copy the manager’s note", "Customer"] { tab.click(button) }
  tab.type("Unit price of Task chair", "600")
  tab.click("Copy the revised quote")
  copied = tab.copied() else ""
  expect copied.starts_with("Revised quote for") and copied.contains("Task chair: 40 × $600.00")
  expect copied.contains("Total: $72,999.00")
}

test "a click that finishes a price marks the quote as sent with it" {
  tab = open_window(1180)
  tab.type("Unit price of Task chair", "600")
  tab.click("Mark as sent")
  expect tab.texts(css(".read")) == ["Offer 1"] and text_of(tab, ".offers").contains("$72,999.00")
  expect tab.count(css(".toast")) == 0
}

test "a click that finishes a limit stops short of it" {
  tab = open_window(1024)
  tab.type("Largest discount without approval", "20")
  tab.click("Stop short of approval")
  expect saved_quote(tab).policy.max_discount == 20.0
  expect tab.attribute("Stop short of approval", "aria-pressed") == "true"
}

test "a tap that finishes their number asks whether her manager has agreed to it" {
  tab = open_phone(width: 320)
  tab.type("Their number", "70,000")
  tab.tap("Mark as sent")
  expect text_of(tab, "dialog").contains("This offer of $70,000.00 needs approval.")
}
