import test_tabs { css }
import ../copier { Copier }
import ../rules/approval { Policy }
import ./helpers { RefusingCopier, open_small_quote, text_of }

with test_tabs

test "the customer's copy lists each concession, and nothing private" {
  tab = open_small_quote([:set_customer("Acme"), :set_target(950_00)])
  tab.click("Copy the revised quote")
  expect tab.copied() == """
    Revised quote for Acme

    Chair: 10 × $95.00 = $950.00
    Delivery: 1 × $0.00 = $0.00

    Total: $950.00
    That’s $250.00 off the original $1,200.00.
    It meets your figure of $950.00.

    Concessions
    • Chair: $100.00 → $95.00 each, saving $50.00
    • Delivery: $200.00 → $0.00, saving $200.00
    """
  expect text_of(tab, ".caution") == "Get your manager’s approval before you send this."
}

test "the manager's copy has the gap, the limits, the floors and the costs" {
  tab = open_small_quote([:lock_at(1, 200_00), :set_target(975_00)])
  tab.click("Manager")
  tab.click("Copy the manager’s note")
  expect tab.copied() == """
    Approval needed

    Total: $1,000.00
    That’s $200.00 off the original $1,200.00.
    It’s still $25.00 over their figure of $975.00.

    Discount: 16.7%, over my limit of 10.0%
    Margin: 40.0%, meeting my minimum of 25.0%

    Concessions
    • Chair: $100.00 → $80.00 each, saving $200.00 (floor $80.00, cost $50.00)
    """
  expect text_of(tab, ".caution").contains("Keep it in the company.")
}

test "the spreadsheet's copy has a row for each line" {
  tab = open_small_quote([:set_target(950_00)])
  tab.click("Spreadsheet")
  tab.click("Copy the rows")
  expect (tab.copied() else "").replace("\t", "|").lines() == [
    "Item|Quantity|List price|Cost|Floor|Priority|Revised price|Amount|Concession",
    "Chair|10|100.00|50.00|80.00|Next|95.00|950.00|50.00",
    "Delivery|1|200.00|100.00|0.00|First|0.00|0.00|200.00",
  ]
}

test "each preview shows what's copied" {
  tab = open_small_quote([:set_target(950_00)])
  for reader in Reader.all {
    tab.click(reader.label)
    tab.click(reader.button)
    shown = text_of(tab, ".letter")
    copied = tab.copied() else ""
    expect shown.words().list() == copied.words().list()
  }
}

test "the manager's note says when it's the margin that needs approval" {
  tab = open_small_quote([:set_policy(Policy { min_margin: 48 }), :set_target(1_100_00)])
  tab.click("Manager")
  expect text_of(tab, ".letter").contains("Discount: 8.3%, within my limit of 10.0%")
  expect text_of(tab, ".letter").contains("Margin: 45.5%, under my minimum of 48.0%")
}

test "if the browser won't copy, she's taken to the text" with Copier = RefusingCopier {} {
  tab = open_small_quote([:set_target(950_00)])
  for reader in Reader.all {
    tab.click(reader.label)
    tab.press_in(reader.button, "enter")
    expect tab.is_focused(css(".letter")) and tab.screen().contains("The text is selected")
  }
}
