import test_tabs { open_tab }
import ./helpers { enter, open_small_quote, paste_lines, shown_prices, text_of }

with test_tabs

test "pasted rows are summed up, and then added" {
  tab = open_small_quote([])
  tab.click("Paste lines")
  expect tab.is_disabled("Add these lines")
  tab.type("Rows", "Lamp\t3\t20\t8\t25")
  expect text_of(tab, ".reading") == "Row 1: The floor can’t be over the list price."
  expect tab.is_disabled("Add these lines")

  tab.type("Rows", "Lamp\t3\t20\t8\t15\nRug\t1\t99.50\t40\t70")
  expect text_of(tab, ".reading") == "2 lines, coming to $159.50 at list."
  tab.double_click("Add these lines")
  expect text_of(tab, ".name, .table-total") == "Chair | Delivery | Lamp | Rug | $1,359.50"
}

test "too many rows add none" {
  tab = open_small_quote([])
  tab.click("Paste lines")
  tab.paste("Rows", "Lamp,3,20,8,15\n".repeat(199))
  tab.click("Add these lines")
  expect text_of(tab, ".reading") == "A quote can have up to 200 lines."
  tab.click("Cancel")
  expect text_of(tab, ".table-total") == "$1,200.00"
}

test "more rows than a quote can hold are turned down before they're added up" {
  tab = open_small_quote([])
  tab.click("Paste lines")
  tab.paste("Rows", "Ship,1000000,10000000,1,1\n".repeat(201))
  expect text_of(tab, ".reading") == "A quote can have up to 200 lines."
}

test "a first row in another currency is refused as a row, and not taken for headings" {
  tab = open_small_quote([])
  tab.click("Paste lines")
  tab.paste("Rows", "Lamp, 2, £90, 40, 70")
  expect text_of(tab, ".reading")
    == "Row 1: List price is in another currency. This quote is in dollars ($)."
  expect tab.is_disabled("Add these lines")
}

test "a pasted Total row becomes a line" {
  tab = open_tab("/")
  tab.click("New quote")
  tab.click("Paste lines")
  rows = ["Desk,10,1000,500,800", "Chair,20,500,250,400", "Total,30,1500,750,1200"]
  tab.paste("Rows", rows.join("\n").replace(",", "\t"))
  expect text_of(tab, ".reading") == "3 lines, coming to $65,000.00 at list."
  tab.click("Add these lines")
  expect text_of(tab, ".name") == "Desk | Chair | Total"
}

test "priorities under a heading other than Priority aren't read" {
  tab = open_tab("/")
  tab.click("New quote")
  paste_lines(tab, """
    Item,Quantity,List price,Cost,Floor,Discount
    Desk,10,1000,500,800,Last
    Chair,20,500,250,400,First
    """)
  expect tab.value("When to discount Desk") == "next"
    and tab.value("When to discount Chair") == "next"
  enter(tab, "Their number", "19,000")
  expect shown_prices(tab) == "950.00 | 475.00"
}
