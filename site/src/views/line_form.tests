import test_tabs { BrowserTab, css, open_tab }
import ./helpers { open_small_quote, text_of }

with test_tabs

fn fill(tab: BrowserTab, field: Field, text: Str) { tab.type(css("#typed-{field.name}"), text) }

test "a new line takes its share of the concession" {
  tab = open_small_quote([:set_target(1_235_00)])
  tab.click("Add a line")
  for (field, text) in [
    (Field.item, "Desk"),
    (:quantity, "3"),
    (:list, "100"),
    (:cost, "41"),
    (:floor, "70"),
  ] {
    fill(tab, field, text)
  }

  tab.double_click("Save")
  expect text_of(tab, ".name") == "Chair | Delivery | Desk"
  expect text_of(tab, ".amount") == "$950.00 | $0.00 | $285.00"
  expect text_of(tab, ".cost").ends_with("$41.00") and text_of(tab, ".floor").ends_with("$70.00")
}

test "each mistake is explained, and the form stays open on it" {
  tab = open_small_quote([])
  tab.click("Add a line")
  attempts = [
    (Field.quantity, "0", "The item needs a name."),
    (:item, "Desk", "Quantity has to be a whole number from 1 to 1,000,000."),
    (:quantity, "2", "List price has to be an amount like 1,250.00."),
    (:list, "10000001", "List price can be up to 10,000,000.00."),
    (:list, "100", "Cost has to be an amount like 1,250.00."),
    (:cost, "50", "Floor has to be an amount like 1,250.00."),
    (:floor, "100.01", "The floor can’t be over the list price."),
  ]
  for (field, text, problem) in attempts {
    fill(tab, field, text)
    tab.press("enter")
    expect text_of(tab, ".problem") == problem
  }

  tab.click("Cancel")
  expect text_of(tab, ".name") == "Chair | Delivery"
}

test "an edit can't move a locked price" {
  tab = open_small_quote([:lock_at(0, 85_00)])
  tab.click("Edit Chair")
  fill(tab, :floor, "90")
  tab.click("Save")
  expect text_of(tab, ".problem").contains("locked at $85.00")
  fill(tab, :floor, "85")
  fill(tab, :quantity, "12")
  tab.click("Save")
  expect text_of(tab, ".amount") == "$1,020.00 | $200.00"
}

test "a removed line comes back with Undo" {
  tab = open_small_quote([:set_target(950_00)])
  tab.click("Edit Chair")
  tab.click("Remove")
  expect text_of(tab, ".name, .amount") == "Delivery | $200.00"
  tab.click("Undo")
  expect text_of(tab, ".amount") == "$950.00 | $0.00"
}

test "a form doesn't put back a floor that another tab has raised" {
  first = open_small_quote([])
  second = open_tab("/")
  first.click("Edit Chair")
  second.click("Edit Chair")
  fill(second, :floor, "95")
  second.click("Save")
  first.click("Save")
  expect text_of(first, ".problem").starts_with("Another tab has changed this line.")
  expect text_of(second, ".floor") == "$95.00 | $0.00"
}
