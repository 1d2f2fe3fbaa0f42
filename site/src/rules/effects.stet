// What each change has to do to a quote, and what it has to leave alone. None of this runs. It's
// what `Quote.apply` is proved against, so it shares no code with that. It follows the order of
// those claims: any change, then revisions, locks, Land exactly and offers.
import time { Date }
import ./approval { Policy }
import ./land_exactly { Landing }
import ./letters
import ./line { Item, Line, highest_total_of, total_of }
import ./money { Total }
import ./offer { Offer, max_offers }
import ./pricing { ids_out_of_turn, is_at_ceiling, is_settled_for, is_settled_within, meets }
import ./quote { Aim, Change, Quote, max_lines }

pub spec fn is_refused(quote: Quote, change: Change) -> Bool {
  (lines, offers) = (quote.lines, quote.offers)
  match change {
    :add(items) => lines.size + items.size > max_lines
    :replace(id, item) => not any line in lines {
      line.id == id
        and (not line.is_locked or item.floor <= line.price <= item.list)
        and can_honor(offers, line, item)
    }
    :lock_at(id, price) => not any line in lines {
      line.id == id
        and not line.is_locked
        and line.item.floor <= price <= line.item.list
        and honors(offers, id, line.item.quantity, price)
    }
    :remove(id) | :set_priority(id, _) | :unlock(id) => not any line in lines { line.id == id }
    :land_exactly(named) => not is_landing(quote, named)
    :mark_sent(_) => lines.is_empty()
      or offers.size == max_offers
      or (offers.last() is some(last) and has_same_terms(last, lines))
    :take_back => offers.is_empty()
      or any line in lines { not can_honor(offers[..offers.size - 1], line, line.item) }
    else => false
  }
}

pub spec fn has_settings_after(before: Quote, change: Change, after: Quote) -> Bool {
  customer = if change is :set_customer(given) { given } else { before.customer }
  currency = if change is :set_currency(given) { given } else { before.currency }
  target = if change is :set_target(given) { given } else { before.target }
  steps = if change is :set_steps(given) { given } else { before.steps }
  policy = if change is :set_policy(given) { given } else { before.policy }
  aim = match change {
    :set_aim(given) => given
    :set_target(_) => :their_number
    else => before.aim
  }

  after.customer == customer
    and after.currency == currency
    and after.target == target
    and after.steps == steps
    and after.policy == policy
    and after.aim == aim
}

// Each line of `after` is accounted for, in order.
pub spec fn has_lines_after(before: [Line], change: Change, after: [Line]) -> Bool {
  match change {
    :add(items) => after.size == before.size + items.size
      and (every i, line in before { is_kept(line, after[i]) })
      and every i, item in items {
        after[before.size + i].item == item and not after[before.size + i].is_locked
      }
    // Ids rise, so the lines that close the gap are those with higher ones.
    :remove(id) => after.size == before.size - 1 and every i, line in after {
      is_kept(before[if before[i].id < id { i } else { i + 1 }], line)
    }
    else => after.size == before.size
      and every i, line in before { is_line_after(line, change, after[i]) }
  }
}

spec fn is_line_after(before: Line, change: Change, after: Line) -> Bool {
  has_item = match change {
    :replace(id, item) if id == before.id => after.item == item
    :set_priority(id, priority) if id == before.id => after.item == Item { ..before.item, priority }
    else => after.item == before.item
  }

  has_lock = match change {
    :lock_at(id, price) if id == before.id => locked_price(after) == price
    :land_exactly(named) if named.line.id == before.id => locked_price(after) == named.price
    :unlock(id) if id == before.id => not after.is_locked
    else => locked_price(after) == locked_price(before)
  }

  after.id == before.id and has_item and has_lock
}

spec fn is_kept(before: Line, after: Line) -> Bool {
  after.id == before.id
    and after.item == before.item
    and locked_price(after) == locked_price(before)
}

spec fn locked_price(line: Line) -> Int? {
  if line.is_locked { line.price } else { none }
}

// Prices are revised when she names an aim, or alters something that they're worked out from.
pub spec fn revises_prices(before: Quote, change: Change) -> Bool {
  match change {
    :set_target(_) | :set_aim(_) | :add(_) | :remove(_) | :set_priority(_, _) | :unlock(_) => true
    :take_back => true
    :set_steps(steps) => steps != before.steps
    :set_policy(_) => before.aim == :own_limit
    :replace(id, item) => any line in before.lines {
      line.id == id and not are_priced_alike(line.item, item, before.aim)
    }
    :lock_at(id, price) => any line in before.lines { line.id == id and line.price != price }
    :set_customer(_) | :set_currency(_) | :land_exactly(_) | :mark_sent(_) => false
  }
}

// A cost matters only to approval.
spec fn are_priced_alike(a: Item, b: Item, aim: Aim) -> Bool {
  a.quantity == b.quantity
    and a.list == b.list
    and a.floor == b.floor
    and a.priority == b.priority
    and (a.cost == b.cost or aim != :own_limit)
}

// These prices are right for the quote's aim. That includes meeting a number that she has named or
// dragged to, unless the floors and the locks are in the way.
pub spec fn suits_aim(quote: Quote, lines: [Line]) -> Bool {
  match (quote.aim, quote.target) {
    (:total(wanted), _) | (:their_number, some(wanted)) =>
      is_settled_for(lines, quote.steps, wanted)
    (:ceilings, _) | (:their_number, none) => is_at_ceiling(lines)
    (:own_limit, _) =>
      is_settled_within(lines, quote.steps, quote.target else 0, quote.policy.lowest_allowed(lines))
  }
}

pub spec fn asked_out_of_turn(quote: Quote) -> [Int] {
  lines = quote.lines
  match (quote.aim, quote.target) {
    (:total(wanted), _) | (:their_number, some(wanted)) => ids_out_of_turn(lines, wanted)
    (:ceilings, _) | (:their_number, none) => []
    (:own_limit, _) =>
      ids_out_of_turn(lines, max(quote.target else 0, quote.policy.lowest_allowed(lines)))
  }
}

// `suits_aim` covers this, but only by way of the lowest allowed total, so it's said outright too.
pub spec fn avoids_approval(policy: Policy, lines: [Line]) -> Bool {
  policy.allows(lines, total_of(lines)) or not policy.allows(lines, highest_total_of(lines))
}

// No price has moved, and any number that was met still is.
pub spec fn keeps_prices(before: [Line], after: [Line]) -> Bool {
  (every i, line in before { after[i].price == line.price })
    and every number: Total { not meets(before, number) or meets(after, number) }
}

// Until it's unlocked or removed, a locked line stays in the quote, locked at the same price.
// `has_lines_after` covers this, but it's the promise that she relies on, so it's said outright
// too.
pub spec fn keeps_locked_lines(before: [Line], change: Change, after: [Line]) -> Bool {
  every locked in before {
    if locked.is_locked and change != :unlock(locked.id) {
      (change == :remove(locked.id) or any line in after { line.id == locked.id })
        and every line in after {
          line.id != locked.id or (line.is_locked and line.price == locked.price)
        }
    }
  }
}

// The total is their number, the named line alone has risen, and no approval has become needed.
pub spec fn has_landed(before: Quote, named: Landing, after: Quote) -> Bool {
  was_allowed = after.policy.allows(before.lines, total_of(before.lines))
  (after.target is some(number) and total_of(after.lines) == number)
    and before.lines.has(named.line)
    and (every i, line in before.lines {
      if line == named.line {
        line.price < after.lines[i].price == named.price
      } else {
        after.lines[i] == line
      }
    })
    and if was_allowed { after.policy.allows(after.lines, total_of(after.lines)) }
}

// The line is the one to take, of those that will do, and the price takes back the difference.
pub spec fn is_landing(quote: Quote, named: Landing) -> Bool {
  has_missed_by_steps(quote)
    and quote.lines.has(named.line)
    and will_do(quote, named.line)
    and named.line.item.quantity * (named.price - named.line.price) == difference_of(quote)
    and every other in quote.lines {
      not (will_do(quote, other) and goes_before(other, named.line))
    }
}

// The total is under their number, though she didn't drag it there and some price could be higher.
pub spec fn has_missed_by_steps(quote: Quote) -> Bool {
  difference_of(quote) > 0
    and quote.aim is not :total(_)
    and total_of(quote.lines) != highest_total_of(quote.lines)
}

spec fn difference_of(quote: Quote) -> Int { (quote.target else 0) - total_of(quote.lines) }

pub spec fn will_do(quote: Quote, line: Line) -> Bool {
  (quantity, difference) = (line.item.quantity, difference_of(quote))
  quantity * (line.item.list - line.price) >= difference
    and not line.is_locked
    and difference % quantity == 0
    and honors(quote.offers, line.id, quantity, line.price + difference / quantity)
}

// Ids rise, so the first in the quote has the lowest.
spec fn goes_before(a: Line, b: Line) -> Bool {
  if a.item.priority != b.item.priority { return a.item.priority.turn > b.item.priority.turn }
  if a.item.quantity != b.item.quantity { a.item.quantity < b.item.quantity } else { a.id < b.id }
}

pub spec fn has_offers_after(before: Quote, change: Change, after: [Offer]) -> Bool {
  count = before.offers.size
  match change {
    :mark_sent(date) => after.size == count + 1 and records(after[count], before, date)
    :take_back => after.size == count - 1
    else => after.size == count
  }
}

spec fn records(offer: Offer, quote: Quote, date: Date) -> Bool {
  has_same_terms(offer, quote.lines)
    and (every i, line in quote.lines { offer.lines[i].name == line.item.name })
    and offer.date == date
    and offer.currency == quote.currency
    and offer.target == quote.target
    and offer.text == letters.for_customer(quote)
}

// The lines, quantities and prices are the offer's.
pub spec fn has_same_terms(offer: Offer, lines: [Line]) -> Bool {
  offer.lines.size == lines.size and every i, line in lines {
    offer.lines[i].id == line.id
      and offer.lines[i].terms.quantity == line.item.quantity
      and offer.lines[i].terms.price == line.price
  }
}

// The line carries its own terms from the last offer, and has none if it wasn't in that.
pub spec fn has_sent_terms(offers: [Offer], line: Line) -> Bool {
  last = offers.last() else return line.sent is none
  (every offered in last.lines { offered.id != line.id or line.sent == offered.terms })
    and (line.sent is none or any offered in last.lines { offered.id == line.id })
}

// The price isn't over this line's in the last offer, unless the quantity is lower than was sent.
pub spec fn honors(offers: [Offer], id: Int, quantity: Int, price: Int) -> Bool {
  offers.is_empty() or every offered in offers[offers.size - 1].lines {
    offered.id != id or price <= offered.terms.price or quantity < offered.terms.quantity
  }
}

spec fn can_honor(offers: [Offer], line: Line, item: Item) -> Bool {
  honors(offers, line.id, item.quantity, if line.is_locked { line.price } else { item.floor })
}
