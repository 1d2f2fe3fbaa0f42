// The offers that she has sent. Each has only what the customer was told.
import time { Date }
import ./line { Line, Terms }
import ./money { Currency, Total }
import ./quote { max_lines }

pub const max_offers = 20

// `id` is that of the quote's line, which keeps it through any edit.
pub data SentLine { id: Int, name: Text, terms: Terms }

pub type SentLines = List<SentLine> where it.size <= max_lines

pub data SentOffer {
  date: Date,
  currency: Currency,
  target: Total?,
  lines: SentLines,
  // The customer's copy is kept whole, so that no later version of the page can reword it.
  text: Text,
}

pub fn SentOffer.total(self) -> Total { @lines.sum(line => line.terms.amount()) }

pub fn as_sent(line: Line) -> SentLine {
  SentLine { id: line.id, name: line.item.name, terms: line.terms() }
}

// Whether these are its lines, quantities and prices. A new name doesn't count.
pub fn SentOffer.matches(self, lines: [Line]) -> Bool {
  @lines.map(line => (line.id, line.terms)) == lines.map(line => (line.id, line.terms()))
}

pub fn find_terms(lines: [SentLine], id: Int) -> Terms? {
  lines.first_where(line => line.id == id)?.terms
}
