// The revised quote as plain text. Nothing is lined up with spaces, so it reads well in any font.
import ./comparison { Comparison, Difference }
import ./figures { Figures, Row, Standing, figures_of, look_alike, row_of }
import ./line { Line, Terms }
import ./money { Currency, percent }
import ./offer { as_sent }
import ./quote { Quote }

pub fn for_customer(quote: Quote) -> Text { revised_quote(figures_of(quote)) }

// No cost, floor or limit makes any difference to the customer's copy, even to its wording. This is
// only here to be proved, and nothing calls it.
pub fn keeps_the_rest_private(a: Quote, b: Quote) -> Bool {
  proved require look_alike(a, b)
  claim result

  // The two quotes have the same figures, which are all that the copy is written from.
  (first, second) = (figures_of(a), figures_of(b))
  prove identical(first.rows, second.rows)
  prove identical(a.lines.map(as_sent), b.lines.map(as_sent))
  for_customer(a) == for_customer(b)
}

fn revised_quote(figures: Figures) -> Text {
  paragraphs([
    [title("Revised quote", figures)],
    figures.rows.map(row => priced(row, figures.currency)),
    totals(figures) + standing(figures, "your"),
    changes(figures),
    section("Concessions", figures.concessions.map(row => concession(row, figures.currency))),
  ])
}

pub fn for_manager(quote: Quote) -> Text {
  figures = figures_of(quote)
  conceded = quote.lines.filter(line => line.concession() > 0)
  paragraphs([
    [title(if quote.needs_approval() { "Approval needed" } else { "No approval needed" }, figures)],
    totals(figures) + standing(figures, "their"),
    limits(quote),
    changes(figures),
    section("Concessions", conceded.map(line => backed_concession(line, figures.currency))),
  ])
}

fn paragraphs(parts: [List<Text>]) -> Text {
  parts.filter(part => not part.is_empty()).map(part => part.join("\n")).join("\n\n")
}

fn section(heading: Text, rows: List<Text>) -> List<Text> {
  if rows.is_empty() { [] } else { [heading] + rows }
}

fn title(subject: Str, figures: Figures) -> Text {
  if figures.customer.is_blank() { subject } else { "{subject} for {figures.customer}" }
}

fn priced(row: Row, currency: Currency) -> Text {
  units = "{row.quantity.with_commas()} × {currency.show(row.price)}"
  "{row.name}: {units} = {currency.show(row.amount)}"
}

fn totals(figures: Figures) -> List<Text> {
  currency = figures.currency
  total = "Total: {currency.show(figures.total)}"
  if figures.saving == 0 { return [total] }
  [total, "That’s {currency.show(figures.saving)} off the original {currency.show(figures.list)}."]
}

fn standing(figures: Figures, whose: Str) -> List<Text> {
  Standing { target, gap } = figures.standing else return []
  figure = "{whose} figure of {figures.currency.show(target)}"
  if gap > 0 {
    return ["It’s still {figures.currency.show(gap)} over {figure}."]
  }

  if gap < 0 {
    return ["It’s {figures.currency.show(-gap)} under {figure}."]
  }

  ["It meets {figure}."]
}

fn changes(figures: Figures) -> List<Text> {
  Comparison { since, differences, rise } = figures.changes else return []
  if differences.is_empty() { return [] }
  ["Changes since our offer of {figures.currency.show(since)}"]
    + differences.map(difference => change(difference, figures.currency))
    + ["In all: {figures.currency.show_rise(rise)}"]
}

fn change(difference: Difference, currency: Currency) -> Text {
  terms_text = match difference.kind {
    :added(terms) => "added, {units_at(terms, currency)}"
    :changed(from, to) => "{units_at(from, currency)} → {units_at(to, currency)}"
    :removed(terms) => "removed, was {units_at(terms, currency)}"
  }

  "• {difference.name}: {terms_text}, {currency.show_rise(difference.rise())}"
}

fn units_at(terms: Terms, currency: Currency) -> Text {
  "{terms.quantity.with_commas()} at {currency.show(terms.price)}"
}

fn concession(row: Row, currency: Currency) -> Text {
  prices = "{currency.show(row.list)} → {currency.show(row.price)}"
  per_unit = if row.quantity > 1 { " each" } else { "" }
  "• {row.name}: {prices}{per_unit}, saving {currency.show(row.saving)}"
}

fn backed_concession(line: Line, currency: Currency) -> Text {
  backing = "floor {currency.show(line.item.floor)}, cost {currency.show(line.item.cost)}"
  "{concession(row_of(line), currency)} ({backing})"
}

fn limits(quote: Quote) -> List<Text> {
  (deal, policy) = (quote.deal(), quote.policy)
  discount = if policy.is_discount_too_deep(deal) { "over" } else { "within" }
  margin = if policy.is_margin_too_thin(deal) { "under" } else { "meeting" }
  [
    "Discount: {percent(policy.shown_discount(deal))}, {discount} my limit of {policy.max_discount}%",
    "Margin: {percent(policy.shown_margin(deal))}, {margin} my minimum of {policy.min_margin}%",
  ]
}
