// The revised quote as plain text. Nothing is lined up with spaces, so it reads well in any font.
import ./line { Line }
import ./money { Currency, percent }
import ./outcome { outcome_of }
import ./quote { Quote }

// This must never mention a cost, a floor, a margin or an approval.
pub fn for_customer(quote: Quote) -> Text {
  currency = quote.currency
  paragraphs([
    [title("Revised quote", quote)],
    quote.lines.map(line => priced(line, currency)),
    totals(quote) + standing(quote, "your"),
    section("Concessions", conceded(quote).map(line => concession(line, currency))),
  ])
}

pub fn for_manager(quote: Quote) -> Text {
  currency = quote.currency
  paragraphs([
    [title(if quote.needs_approval() { "Approval needed" } else { "No approval needed" }, quote)],
    totals(quote) + standing(quote, "their"),
    limits(quote),
    section(
      "Concessions",
      conceded(quote).map(line => concession(line, currency) + backing(line, currency)),
    ),
  ])
}

fn paragraphs(parts: [List<Text>]) -> Text {
  parts.filter(part => not part.is_empty()).map(part => part.join("\n")).join("\n\n")
}

fn section(heading: Text, rows: List<Text>) -> List<Text> {
  if rows.is_empty() { [] } else { [heading] + rows }
}

fn title(subject: Str, quote: Quote) -> Text {
  if quote.customer.is_blank() { subject } else { "{subject} for {quote.customer}" }
}

fn priced(line: Line, currency: Currency) -> Text {
  units = "{line.item.quantity.with_commas()} × {currency.show(line.price)}"
  "{line.item.name}: {units} = {currency.show(line.amount())}"
}

fn totals(quote: Quote) -> List<Text> {
  deal = quote.deal()
  total = "Total: {quote.currency.show(deal.total)}"
  if deal.concession() == 0 { return [total] }
  [
    total,
    "That’s {quote.currency.show(deal.concession())} off the original {quote.currency.show(deal.list)}.",
  ]
}

fn standing(quote: Quote, whose: Str) -> List<Text> {
  target = quote.target else return []
  figure = "{whose} figure of {quote.currency.show(target)}"
  match outcome_of(quote) {
    :no_number => []
    :exact => ["It meets {figure}."]
    :under(by) | :already_under(by) => ["It’s {quote.currency.show(by)} under {figure}."]
    :short(gap, _) => ["It’s still {quote.currency.show(gap)} over {figure}."]
  }
}

fn conceded(quote: Quote) -> List<Line> { quote.lines.filter(line => line.concession() > 0) }

fn concession(line: Line, currency: Currency) -> Text {
  prices = "{currency.show(line.item.list)} → {currency.show(line.price)}"
  per_unit = if line.item.quantity > 1 { " each" } else { "" }
  "• {line.item.name}: {prices}{per_unit}, saving {currency.show(line.concession())}"
}

fn backing(line: Line, currency: Currency) -> Text {
  " (floor {currency.show(line.item.floor)}, cost {currency.show(line.item.cost)})"
}

fn limits(quote: Quote) -> List<Text> {
  (deal, policy) = (quote.deal(), quote.policy)
  discount = if policy.is_discount_too_deep(deal) { "over" } else { "within" }
  margin = if policy.is_margin_too_thin(deal) { "under" } else { "meeting" }
  [
    "Discount: {percent(deal.concession(), deal.list)}, {discount} my limit of {policy.max_discount}%",
    "Margin: {percent(deal.profit(), deal.total)}, {margin} my minimum of {policy.min_margin}%",
  ]
}
