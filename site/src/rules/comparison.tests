import ./fixtures {
  Draft, Move, after_first_offer, after_second_offer, cents_in, desks, lamps, office_quote,
}
import ./letters { for_customer, for_manager }
import ./line { Item, Line }
import ./quote { Quote }

const desk = 0

fn section_of(text: Str) -> List<Text> {
  found = text.split_text("\n\n").first_where(part => part.starts_with("Changes ")) else return []
  found.lines().map(row => Text(row))
}

// The rows of the section, which has to be the same in both texts.
fn news(quote: Quote) -> List<Text> {
  expect section_of(for_manager(quote)) == section_of(for_customer(quote))
  section_of(for_customer(quote))
}

test "the changes come before the concessions, and marking leaves both texts word for word" {
  quote = after_first_offer([:set_target(19_900_00)])
  expect for_customer(quote).ends_with("""
    It meets your figure of $19,900.00.

    Changes since our offer of $21,000.00
    • Desk: 10 at $900.00 → 10 at $800.00, down $1,000.00
    • Chair: 20 at $500.00 → 20 at $495.00, down $100.00
    In all: down $1,100.00

    Concessions
    • Desk: $1,000.00 → $800.00 each, saving $2,000.00
    • Chair: $500.00 → $495.00 each, saving $100.00
    """)
  expect for_manager(quote).contains("\n\n{news(quote).join("\n")}\n\nConcessions\n")
  expect for_customer(after_second_offer([])) == for_customer(quote)
  expect for_manager(after_second_offer([])) == for_manager(quote)
}

test "no changes are listed before an offer, or while the only one is unchanged but for a name" {
  expect news(office_quote([:set_target(21_000_00)])).is_empty()
  expect news(after_first_offer([])).is_empty()
  expect news(after_first_offer([:replace(desk, Item { ..desks, name: "Bench" })])).is_empty()
}

test "a new quantity is a change, even if the amount is the same" {
  (quantity, price, rise) = each(
    (12, "$900.00", "up $1,800.00"),
    (8, "$1,000.00", "down $1,000.00"),
    (9, "$1,000.00", "same amount"),
  )
  quote = after_first_offer([:set_aim(:ceilings), :replace(desk, Item { ..desks, quantity })])
  expect news(quote) == [
    "Changes since our offer of $21,000.00",
    "• Desk: 10 at $900.00 → {quantity} at {price}, {rise}",
    "In all: {rise}",
  ]
}

test "lines that were added or removed are listed, and one that was renamed isn't" {
  bench = Item { ..desks, name: "Bench" }
  quote = after_first_offer([:set_aim(:ceilings), :replace(desk, bench), :remove(2), :add([lamps])])
  expect quote.deal().total == 19_500_00
  expect news(quote) == [
    "Changes since our offer of $21,000.00",
    "• Lamp: added, 5 at $100.00, up $500.00",
    "• Installation: removed, was 1 at $2,000.00, down $2,000.00",
    "In all: down $1,500.00",
  ]
}

fn total_on(paper: [Line]) -> Int { paper.sum(line => line.item.quantity * line.price) }

fn rise_in(row: Str, symbol: Str) -> Int {
  if row.ends_with(" same amount") { return 0 }
  [.., way, figure] = row.split(' ').list() else panic("that's no change")
  expect way is "up" | "down"
  cents_in(figure.replace(symbol, "")) * if way == "up" { 1 } else { -1 }
}

// Reads the section as a customer would, with the earlier offer in their other hand.
fn expect_news_since(paper: [Line], quote: Quote) {
  currency = quote.currency
  var expected = List<(Text, Int)>()
  for line in quote.lines {
    now = "{line.item.quantity} at {currency.show(line.price)}"
    match paper.first_where(was => was.id == line.id) {
      none => expected.push(("{line.item.name}: added, {now}", total_on([line])))
      some(was) if (was.item.quantity, was.price) == (line.item.quantity, line.price) => {}
      some(was) => {
        then = "{was.item.quantity} at {currency.show(was.price)}"
        expected.push(("{line.item.name}: {then} → {now}", total_on([line]) - total_on([was])))
      }
    }
  }

  for was in paper.filter(sold => quote.lines.all(line => line.id != sold.id)) {
    then = "{was.item.quantity} at {currency.show(was.price)}"
    expected.push(("{was.item.name}: removed, was {then}", -total_on([was])))
  }

  rows = news(quote)
  expect rows.size == expected.size + 2
  expect rows[0] == "Changes since our offer of {currency.show(total_on(paper))}"
  for i, (words, rise) in expected {
    expect rows[i + 1].replace(",", "").starts_with("• {words} ".replace(",", ""))
    expect rise_in(rows[i + 1], currency.symbol) == rise
  }

  expect rise_in(rows[rows.size - 1], currency.symbol) == total_on(quote.lines) - total_on(paper)
}

test "a customer who keeps each offer finds no price raised, and every change listed" (
  draft: Draft,
  rounds: List<(Move, Move)>,
) {
  var quote = draft.quote(), papers = List<List<Line>>(), texts = List<Text>()
  for move in rounds.flat_map(((first, second)) => [Move.send, first, second]) {
    text = for_customer(quote)
    quote.apply(move.change(quote)) catch _ { continue }
    if move == :send {
      expect for_customer(quote) == text
      papers.push(quote.lines)
      texts.push(text)
    } else if move == :take_back {
      _ = papers.pop()
      _ = texts.pop()
    }

    expect quote.offers.map(offer => offer.text) == texts
    for was in papers.last() else [] {
      for line in quote.lines.filter(it => it.id == was.id) {
        expect line.price <= was.price or line.item.quantity < was.item.quantity
      }
    }

    match papers.last_where(paper => figures_on(paper) != figures_on(quote.lines)) {
      some(paper) => expect_news_since(paper, quote)
      none => expect news(quote).is_empty()
    }
  }
}

fn figures_on(paper: [Line]) -> List<(Int, Int, Int)> {
  paper.map(line => (line.id, line.item.quantity, line.price))
}
