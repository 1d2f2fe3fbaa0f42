// What's new in a quote, since an offer that she sent.
import ./line { Terms }
import ./offer { Offer, SentLine, find_terms, sent_total_of }

pub type Kind = added(Terms) | changed(from: Terms, to: Terms) | removed(Terms)

pub data Difference { id: Int, name: Text, kind: Kind }

// How far the line's amount went up. It's negative if that went down.
pub fn Difference.rise(self) -> Int {
  match @kind {
    :added(terms) => terms.amount()
    :changed(from, to) => to.amount() - from.amount()
    :removed(terms) => -terms.amount()
  }
}

// `since` is the total of the earlier offer.
pub data Comparison { since: Int, differences: List<Difference>, rise: Int }

// Returns none if there's no offer to compare with.
pub fn compare(offers: [Offer], lines: [SentLine]) -> Comparison? {
  proved require have_rising_ids(lines)
  spec at = offers.size - if offers.last() is some(last) and last.matches(lines) { 2 } else { 1 }
  claim (result is none) == (at < 0)
  claim if result is some(found) {
    found.since == sent_total_of(offers[at].lines)
      and lists_changes(offers[at].lines, lines, found.differences)
      and found.differences.sum(it => it.rise()) == found.rise == sent_total_of(lines) - found.since
  }

  // The last offer is passed over while the quote is that offer, so marking doesn't alter the copy.
  is_sent = (try offers.last()).matches(lines)
  earlier = try offers.get(offers.size - if is_sent { 2 } else { 1 })
  differences = differences_between(earlier.lines, lines)
  Comparison { since: earlier.total(), rise: differences.sum(it => it.rise()), differences }
}

// They come in the quote's order, with the removed lines last.
fn differences_between(before: [SentLine], after: [SentLine]) -> List<Difference> {
  proved require have_rising_ids(before) and have_rising_ids(after)
  claim lists_changes(before, after, result)
  claim result.sum(it => it.rise()) == sent_total_of(after) - sent_total_of(before)

  proof kept_lines_add_up(before, after)
  touched = after.filter(line => find_terms(before, line.id) != line.terms)
  gone = before.filter(line => find_terms(after, line.id) is none)
  present = touched.map(line => difference_from(before, line))
  removed =
    gone.map(line => Difference { id: line.id, name: line.name, kind: :removed(line.terms) })
  prove present.sum(it => it.rise())
    == touched.sum(line => line.terms.amount() - amount_of(before, line.id))
  prove present.sum(it => it.rise())
    == after.sum(line => line.terms.amount() - amount_of(before, line.id))
  prove present.sum(it => it.rise())
    == sent_total_of(after) - after.sum(line => amount_of(before, line.id))
  prove removed.sum(it => it.rise()) == -sent_total_of(gone)
  prove sent_total_of(gone) == removed_total(before, after)
  present + removed
}

fn difference_from(before: [SentLine], line: SentLine) -> Difference {
  kind: Kind = match find_terms(before, line.id) {
    some(terms) => :changed(terms, line.terms)
    none => :added(line.terms)
  }

  Difference { id: line.id, name: line.name, kind }
}

spec fn have_rising_ids(lines: [SentLine]) -> Bool {
  every later in 0..lines.size {
    every earlier in 0..later { lines[earlier].id < lines[later].id }
  }
}

// Each difference is true, and a line that has none is on the same terms as it was.
spec fn lists_changes(before: [SentLine], after: [SentLine], differences: [Difference]) -> Bool {
  (every difference in differences { difference.is_true_of(before, after) })
    and (every line in after {
      has_line(before, line.id, line.terms) or any it in differences { it.id == line.id }
    })
    and every line in before {
      has_line(after, line.id, line.terms) or any it in differences { it.id == line.id }
    }
}

spec fn Difference.is_true_of(self, before: [SentLine], after: [SentLine]) -> Bool {
  match @kind {
    :added(terms) => has_line(after, @id, terms) and not has_id(before, @id)
    :changed(from, to) => from != to and has_line(before, @id, from) and has_line(after, @id, to)
    :removed(terms) => has_line(before, @id, terms) and not has_id(after, @id)
  }
}

spec fn has_line(lines: [SentLine], id: Int, terms: Terms) -> Bool {
  any line in lines { line.id == id and line.terms == terms }
}

spec fn has_id(lines: [SentLine], id: Int) -> Bool {
  any line in lines { line.id == id }
}

spec fn amount_of(lines: [SentLine], id: Int) -> Int {
  if find_terms(lines, id) is some(terms) { terms.quantity * terms.price } else { 0 }
}

spec fn removed_total(before: [SentLine], after: [SentLine]) -> Int {
  before.sum(line => if has_id(after, line.id) {
    0
  } else {
    line.terms.quantity * line.terms.price
  })
}

// Each earlier line is counted just once, either as a line that's still there or as a removed one.
proof fn kept_lines_add_up(before: [SentLine], after: [SentLine]) {
  require have_rising_ids(before) and have_rising_ids(after)
  claim after.sum(line => amount_of(before, line.id)) + removed_total(before, after)
    == sent_total_of(before)

  if after.size > 0 { kept_lines_add_up(before, after[1..]) }
}
