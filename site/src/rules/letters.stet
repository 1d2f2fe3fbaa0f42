// The revised quote as plain text. Nothing is lined up with spaces, so it reads well in any font.
import ./comparison { Comparison, Difference }
import ./line { Line, Terms }
import ./money { Currency, percent }
import ./offer { Offer, Row, Standing, look_alike, offer_of, row_of }
import ./quote { Quote }
import ./sent { as_sent }

pub fn for_customer(quote: Quote) -> Text { revised_quote(offer_of(quote)) }

// No cost, floor or limit makes any difference to the customer's copy, even to its wording. This is
// only here to be proved, and nothing calls it.
pub fn keeps_the_rest_private(a: Quote, b: Quote) -> Bool {
  proved require look_alike(a, b)
  claim result

  // The two quotes make the same offer, which is all that the copy is written from.
  (first, second) = (offer_of(a), offer_of(b))
  prove identical(first.rows, second.rows)
  prove identical(a.lines.map(as_sent), b.lines.map(as_sent))
  for_customer(a) == for_customer(b)
}

fn revised_quote(offer: Offer) -> Text {
  paragraphs([
    [title("Revised quote", offer)],
    offer.rows.map(row => priced(row, offer.currency)),
    totals(offer) + standing(offer, "your"),
    changes(offer),
    section("Concessions", offer.concessions.map(row => concession(row, offer.currency))),
  ])
}

pub fn for_manager(quote: Quote) -> Text {
  offer = offer_of(quote)
  conceded = quote.lines.filter(line => line.concession() > 0)
  paragraphs([
    [title(if quote.needs_approval() { "Approval needed" } else { "No approval needed" }, offer)],
    totals(offer) + standing(offer, "their"),
    limits(quote),
    changes(offer),
    section("Concessions", conceded.map(line => backed_concession(line, offer.currency))),
  ])
}

fn paragraphs(parts: [List<Text>]) -> Text {
  parts.filter(part => not part.is_empty()).map(part => part.join("\n")).join("\n\n")
}

fn section(heading: Text, rows: List<Text>) -> List<Text> {
  if rows.is_empty() { [] } else { [heading] + rows }
}

fn title(subject: Str, offer: Offer) -> Text {
  if offer.customer.is_blank() { subject } else { "{subject} for {offer.customer}" }
}

fn priced(row: Row, currency: Currency) -> Text {
  units = "{row.quantity.with_commas()} × {currency.show(row.price)}"
  "{row.name}: {units} = {currency.show(row.amount)}"
}

fn totals(offer: Offer) -> List<Text> {
  currency = offer.currency
  total = "Total: {currency.show(offer.total)}"
  if offer.saving == 0 { return [total] }
  [total, "That’s {currency.show(offer.saving)} off the original {currency.show(offer.list)}."]
}

fn standing(offer: Offer, whose: Str) -> List<Text> {
  Standing { target, gap } = offer.standing else return []
  figure = "{whose} figure of {offer.currency.show(target)}"
  if gap > 0 {
    return ["It’s still {offer.currency.show(gap)} over {figure}."]
  }

  if gap < 0 { return ["It’s {offer.currency.show(-gap)} under {figure}."] }
  ["It meets {figure}."]
}

fn changes(offer: Offer) -> List<Text> {
  Comparison { since, differences, rise } = offer.changes else return []
  if differences.is_empty() { return [] }
  ["Changes since our offer of {offer.currency.show(since)}"]
    + differences.map(difference => change(difference, offer.currency))
    + ["In all: {offer.currency.show_rise(rise)}"]
}

fn change(difference: Difference, currency: Currency) -> Text {
  figures = match difference.kind {
    :added(terms) => "added, {units_at(terms, currency)}"
    :changed(from, to) => "{units_at(from, currency)} → {units_at(to, currency)}"
    :removed(terms) => "removed, was {units_at(terms, currency)}"
  }

  "• {difference.name}: {figures}, {currency.show_rise(difference.rise())}"
}

fn units_at(terms: Terms, currency: Currency) -> Text {
  "{terms.quantity.with_commas()} at {currency.show(terms.price)}"
}

fn concession(row: Row, currency: Currency) -> Text {
  prices = "{currency.show(row.list)} → {currency.show(row.price)}"
  per_unit = if row.quantity > 1 { " each" } else { "" }
  "• {row.name}: {prices}{per_unit}, saving {currency.show(row.saving)}"
}

fn backed_concession(line: Line, currency: Currency) -> Text {
  backing = "floor {currency.show(line.item.floor)}, cost {currency.show(line.item.cost)}"
  "{concession(row_of(line), currency)} ({backing})"
}

fn limits(quote: Quote) -> List<Text> {
  (deal, policy) = (quote.deal(), quote.policy)
  discount = if policy.is_discount_too_deep(deal) { "over" } else { "within" }
  margin = if policy.is_margin_too_thin(deal) { "under" } else { "meeting" }
  [
    "Discount: {percent(policy.shown_discount(deal))}, {discount} my limit of {policy.max_discount}%",
    "Margin: {percent(policy.shown_margin(deal))}, {margin} my minimum of {policy.min_margin}%",
  ]
}
