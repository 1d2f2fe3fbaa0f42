// What's new in a quote, since an offer that she sent.
import ./line { Terms }
import ./sent { SentLine, SentOffer, find_terms }

pub type Kind = added(Terms) | changed(from: Terms, to: Terms) | removed(Terms)

pub data Difference { id: Int, name: Text, kind: Kind }

// How far the line's amount went up. It's negative if that went down.
pub fn Difference.rise(self) -> Int {
  match @kind {
    :added(terms) => terms.amount()
    :changed(from, to) => to.amount() - from.amount()
    :removed(terms) => -terms.amount()
  }
}

// `since` is the total of the earlier offer.
pub data Comparison { since: Int, differences: List<Difference>, rise: Int }

// Returns none if there's no offer to compare with.
pub fn compare(offers: [SentOffer], lines: [SentLine]) -> Comparison? {
  // The last offer is passed over while the quote is that offer, so marking doesn't alter the copy.
  is_sent = (try offers.last()).matches(lines)
  earlier = try offers.get(offers.size - if is_sent { 2 } else { 1 })
  differences = differences_between(earlier.lines, lines)
  Comparison { since: earlier.total(), rise: differences.sum(it => it.rise()), differences }
}

// They come in the quote's order, with the removed lines last.
fn differences_between(before: [SentLine], after: [SentLine]) -> List<Difference> {
  touched = after.filter(line => find_terms(before, line.id) != line.terms)
  gone = before.filter(line => find_terms(after, line.id) is none)
  touched.map(line => difference_from(before, line))
    + gone.map(line => Difference { id: line.id, name: line.name, kind: :removed(line.terms) })
}

fn difference_from(before: [SentLine], line: SentLine) -> Difference {
  kind: Kind = match find_terms(before, line.id) {
    some(terms) => :changed(terms, line.terms)
    none => :added(line.terms)
  }

  Difference { id: line.id, name: line.name, kind }
}
