import test_tabs { BrowserTab, css, open_tab }
import ./rules/money { Currency }
import ./views/helpers {
  enter, expect_rules_on_screen, handle, open_small_quote, paste_lines, shown_prices, text_of,
}

with test_tabs

test "a first visit shows the sample's lines" {
  tab = open_tab("/")
  expect tab.texts(css(".name"))[..2] == ["Standing desk", "Task chair"]
  expect tab.texts(css(".quantity")) == ["24", "40", "2", "48", "24", "1", "1"]
  expect tab.texts(css(".cost"))[..2] == ["Cost $690.00", "Cost $372.00"]
  expect tab.texts(css(".floor"))[..2] == ["$960.00", "$540.00"]
  expect tab.texts(css(".list-price"))[..2] == ["$1,149.00", "$649.00"]
  expect tab.texts(css(".table-total")) == ["$73,000.00"]
}

test "README.md's example runs as it's shown" {
  tab = open_tab("/")
  tab.click("New quote")
  tab.type("Quote for", "Acme")
  paste_lines(tab, """
    Item,Quantity,List price,Cost,Floor,Priority
    Desk,10,1000,500,800,First
    Chair,20,500,250,400,Next
    """)
  expect text_of(tab, ".total") == "$20,000.00"

  enter(tab, "Their number", "17,560")
  expect shown_prices(tab) == "800.00 | 475.00"
  expect text_of(tab, ".total, .verdict h2") == "$17,500.00 | Met, and $60.00 under"

  tab.click("Land exactly")
  expect shown_prices(tab) == "800.00 | 478.00 locked"
  expect text_of(tab, ".verdict h2, .sign-off, .discount strong")
    == "Met exactly | Needs approval | 12.2% discount"

  tab.click("Copy the revised quote")
  expect tab.copied() == """
    Revised quote for Acme

    Desk: 10 × $800.00 = $8,000.00
    Chair: 20 × $478.00 = $9,560.00

    Total: $17,560.00
    That’s $2,440.00 off the original $20,000.00.
    It meets your figure of $17,560.00.

    Concessions
    • Desk: $1,000.00 → $800.00 each, saving $2,000.00
    • Chair: $500.00 → $478.00 each, saving $440.00
    """
}

test "the figures on the screen keep the rules all along the slider" {
  set_time_limit(120s)
  tab = open_tab("/")
  for steps in ["Fine", "Tidy", "Round"] {
    tab.click(steps)
    for position in 0..=150 by 30 {
      tab.type(handle, "{position}")
      expect_rules_on_screen(tab)
    }
  }
}

test "a new quote keeps her limits, and one Undo brings the last one back" {
  tab = open_small_quote([:set_target(950_00)])
  enter(tab, "Largest discount without approval", "15")
  tab.double_click("New quote")
  tab.click("Replace it")
  tab.click("New quote")
  expect tab.is_visible("Start with the quote you sent")
  tab.click("Undo")
  expect text_of(tab, ".total") == "$950.00"

  tab.click("New quote")
  tab.click("Replace it")
  tab.click("Or open the sample")
  expect text_of(tab, ".total") == "$73,000.00"
  expect tab.value("Largest discount without approval") == "15.0"
}

test "a saved price that's under its floor isn't shown" {
  tab = open_small_quote([])
  saved = tab.stored(:local, "quote") else ""
  tab.store(:local, "quote", saved.replace(`"price":10000`, `"price":100`))
  tab.reload()
  expect tab.is_visible("Your saved quote couldn’t be read, so this is the sample.")
}

// Gives the page this amount in one of the places that read one. 90 would do in any of them.
fn offer_amount(tab: BrowserTab, place: Str, amount: Str) {
  match place {
    "list" | "cost" | "floor" => {
      tab.click("Edit Chair")
      enter(tab, css("#typed-{place}"), amount)
    }
    "Rows" => {
      tab.click("Paste lines")
      tab.paste("Rows", each("A,1,{amount},1,1", "A,1,99,{amount},1", "A\t1\t99\t1\t{amount}"))
      if tab.is_enabled("Add these lines") { tab.click("Add these lines") }
    }
    else => enter(tab, place, amount)
  }
}

test "wherever an amount is read, it's taken only with the quote's own symbol" {
  set_time_limit(120s)
  currency = Currency.all[each(0..Currency.all.size)]
  place = each("Their number", "Unit price of Chair", "list", "cost", "floor", "Rows")
  symbol = each("$", "€", "£", "¥")
  tab = open_small_quote([:set_currency(currency)])
  before = tab.stored(:local, "quote")
  offer_amount(tab, place, "{symbol}90")

  is_refused = symbol != currency.symbol
  expect (tab.stored(:local, "quote") == before) == is_refused
  expect tab.screen().contains("This quote is in {currency.name}s") == is_refused
}

test "the page fits a phone, a tablet and a laptop" {
  tab = open_tab("/")
  for width in [340, 768, 1220] {
    tab.resize(width, 800)
    expect not tab.overflows_horizontally(css("html"))
    expect tab.bounding_box(css("table")).width <= tab.bounding_box(css(".lines")).width
    expect not tab.overflows_horizontally(css("tbody tr:first-child"))
    expect not tab.overflows_horizontally(css("tbody tr:first-child td:has(.room)"))
  }
}

test "the longest quote comes in pages, under the total of them all" {
  set_time_limit(120s)
  tab = open_tab("/")
  tab.click("New quote")
  paste_lines(tab, List.filled_by(200, i => "Part {i},2,{101 + i},40,80").join("\n"))
  expect text_of(tab, ".table-total") == "$80,200.00"
  enter(tab, "Their number", "70k")
  for _ in 0..10 { tab.press_in(handle, "left") }
  expect text_of(tab, ".table-total") == "$65,000.00"
  expect text_of(tab, ".verdict p") == "That’s more off than they asked for."
  expect tab.count(css(".name")) == 25 and tab.is_visible(css(".lines nav"))
}

// A JavaScript number would lose cents here, and the rules' own tests don't run as JavaScript.
test "the page keeps every cent of a huge total" {
  set_time_limit(120s)
  tab = open_tab("/")
  tab.click("New quote")
  paste_lines(tab, List.filled_by(11, i => "Ship {i},999999,9999999.99,1,9999998.99").join("\n"))
  expect text_of(tab, ".table-total") == "$109,999,889,890,000.11"
  enter(tab, "Their number", "0.02")
  expect text_of(tab, ".verdict h2") == "Still $109,999,878,890,011.09 over their number"
  tab.click("Copy the revised quote")
  expect (tab.copied() else "").contains("Total: $109,999,878,890,011.11")
}

test "random use doesn't break the page" {
  set_time_limit(120s)
  open_tab("/").run_random_steps(80)
}
