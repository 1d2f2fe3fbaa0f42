// The offers that she has sent. Each has only what the customer was told.
import json { Json }
import time { Date }
import ./letters
import ./line { Line, Terms }
import ./money { Currency, Total }
import ./quote { Quote, max_lines }

pub const max_offers = 20

// `id` is that of the quote's line, which keeps it through any edit.
pub data SentLine { id: Int, name: Text, terms: Terms }

pub type Offer {
  pub readonly date: Date,
  pub readonly currency: Currency,
  pub readonly target: Total?,
  pub readonly lines: List<SentLine>,
  // The customer's copy is kept whole, so that no later version of the page can reword it.
  pub readonly text: Text,
}
  claim @lines.size <= max_lines
  // Ids rise, as they did in the quote.
  // allow(slow-guard): An offer has at most 200 lines.
  claim every later in 0..@lines.size {
    every earlier in 0..later { @lines[earlier].id < @lines[later].id }
  }

pub Offer is Json

pub fn Offer.new(quote: Quote, date: Date) -> Offer {
  Offer {
    date,
    currency: quote.currency,
    target: quote.target,
    lines: quote.lines.map(as_sent),
    text: letters.for_customer(quote),
  }
}

pub fn Offer.total(self) -> Total { @lines.sum(line => line.terms.amount()) }

pub spec fn sent_total_of(lines: [SentLine]) -> Int {
  lines.sum(line => line.terms.quantity * line.terms.price)
}

pub fn as_sent(line: Line) -> SentLine {
  SentLine { id: line.id, name: line.item.name, terms: line.terms() }
}

// Whether these are its lines, quantities and prices. A new name doesn't count.
pub fn Offer.matches(self, lines: [SentLine]) -> Bool {
  @lines.map(line => (line.id, line.terms)) == lines.map(line => (line.id, line.terms))
}

pub fn find_terms(lines: [SentLine], id: Int) -> Terms? {
  lines.first_where(line => line.id == id)?.terms
}
