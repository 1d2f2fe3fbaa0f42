import test_tabs
import ./helpers { open_small_quote, text_of }

with test_tabs

test "pasted rows are summed up, and then added" {
  tab = open_small_quote([])
  tab.click("Paste lines")
  expect tab.is_disabled("Add these lines")
  tab.type("Rows", "Lamp\t3\t20\t8\t25")
  expect text_of(tab, ".reading") == "Row 1: The floor can’t be over the list price."
  expect tab.is_disabled("Add these lines")

  tab.type("Rows", "Lamp\t3\t20\t8\t15\nRug\t1\t99.50\t40\t70")
  expect text_of(tab, ".reading") == "2 lines, coming to $159.50 at list."
  tab.double_click("Add these lines")
  expect text_of(tab, ".name, .table-total") == "Chair | Delivery | Lamp | Rug | $1,359.50"
}

test "too many rows add none" {
  tab = open_small_quote([])
  tab.click("Paste lines")
  tab.paste("Rows", "Lamp,3,20,8,15\n".repeat(199))
  tab.click("Add these lines")
  expect text_of(tab, ".reading") == "A quote can have up to 200 lines."
  tab.click("Cancel")
  expect text_of(tab, ".table-total") == "$1,200.00"
}

test "more rows than a quote can hold are turned down before they're added up" {
  tab = open_small_quote([])
  tab.click("Paste lines")
  tab.paste("Rows", "Ship,1000000,10000000,1,1\n".repeat(201))
  expect text_of(tab, ".reading") == "A quote can have up to 200 lines."
}

test "a first row in another currency is refused as a row, and not taken for headings" {
  tab = open_small_quote([])
  tab.click("Paste lines")
  tab.paste("Rows", "Lamp, 2, £90, 40, 70")
  expect text_of(tab, ".reading")
    == "Row 1: List price is in another currency. This quote is in dollars ($)."
  expect tab.is_disabled("Add these lines")
}
