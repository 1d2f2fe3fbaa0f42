// A quote, and every change that the page can make to one.
import json { Json }
import time { Date }
import ./approval { Deal, Policy }
import ./effects {
  asked_out_of_turn, avoids_approval, has_landed, has_lines_after, has_offers_after, has_sent_terms,
  has_settings_after, honors, is_refused, keeps_locked_lines, keeps_prices, revises_prices,
  suits_aim,
}
import ./land_exactly { Landing, find_landing }
import ./line { Item, Line, Priority, Terms, cost_total_of, list_total_of, total_of }
import ./money { Currency, Price, Total }
import ./offer { Offer, as_sent, find_terms, max_offers }
import ./pricing { is_fair_revision }
import ./settle { find_out_of_turn, settle_within }
import ./steps { Steps }

pub const max_lines = 200

// Where she wants the total. `own_limit` is Stop short of approval, `ceilings` is Back to list or
// Back to last offer, and `total` is where she dragged it.
pub type Aim = their_number | own_limit | ceilings | total(Total)

// Saved quotes say "list", from when every ceiling was a list price, so that name has to stay.
pub Aim is Json { ceilings as "list" }

pub type Quote {
  pub readonly customer: Text = "",
  pub readonly currency: Currency = :dollar,
  pub readonly lines: List<Line> = [],
  // The customer's number, if they have named one.
  pub readonly target: Total? = none,
  pub readonly aim: Aim = :their_number,
  pub readonly steps: Steps = :tidy,
  pub readonly policy: Policy = Policy {},
  // The ids of the lines that the last revision lowered although their priority wasn't needed. The
  // prices can't tell, since a lock changes which priorities are needed and revises nothing.
  pub readonly out_of_turn: List<Int> = [],
  // Oldest first.
  pub readonly offers: List<Offer> = [],
  next_id: Int = 0,
}
  claim @lines.size <= max_lines
  // Ids rise, so no two lines share one.
  // allow(slow-guard): A quote has at most 200 lines.
  claim every later in 0..@lines.size {
    @lines[later].id < @next_id
      and every earlier in 0..later { @lines[earlier].id < @lines[later].id }
  }
  claim @offers.size <= max_offers
  // A new line can't be taken for one that was sent.
  claim every offer in @offers {
    every offered in offer.lines { offered.id < @next_id }
  }
  claim every line in @lines { has_sent_terms(@offers, line) }

pub Quote is Json

pub type Change =
  | set_customer(Text)
  | set_currency(Currency)
  | set_target(Total?)
  | set_aim(Aim)
  | set_steps(Steps)
  | set_policy(Policy)
  | add(List<Item>)
  | replace(id: Int, item: Item)
  | remove(id: Int)
  | set_priority(id: Int, priority: Priority)
  // A typed price sends this, and so does a padlock, with the price that it shows.
  | lock_at(id: Int, price: Total)
  | unlock(id: Int)
  | land_exactly(Landing)
  | mark_sent(Date)
  | take_back

pub type Refusal =
  | no_such_line
  | too_many_lines
  | locked(at: Price)
  | under_floor(Price)
  | over_list(Price)
  | over_sent(sent: Price, list: Price)
  | floor_over_sent(name: Text, sent: Price)
  | locked_over_sent(name: Text, sent: Price)
  | no_lines
  | too_many_offers
  | already_sent
  | no_offer
  | out_of_date

// No unit price is over its price in the last offer, unless its quantity is lower than was sent.
pub proof fn never_raises_a_sent_price(quote: Quote) {
  claim every line in quote.lines {
    honors(quote.offers, line.id, line.item.quantity, line.price)
  }
}

pub fn Quote.new(currency: Currency = :dollar, policy: Policy = Policy {}) -> Quote {
  Quote { currency, policy }
}

// Its claims are grouped by README.md's rules, and effects.stet spells each of them out.
pub fn Quote.apply(edit self, change: Change) {
  // A change does what it says, and alters nothing else but unlocked prices.
  claim fails == is_refused(old self, change)
  claim if fails { identical(self, old self) }
  claim if succeeds { has_settings_after(old self, change, self) }
  claim if succeeds { has_lines_after(old @lines, change, @lines) }
  claim if succeeds { has_offers_after(old self, change, @offers) }

  // An id is never used again, so a change that's meant for a removed line can't reach another.
  claim @next_id >= old @next_id
  claim every i in (old @lines).size..@lines.size { @lines[i].id >= old @next_id }

  // A revision suits her aim, and records the lines that it asked out of turn.
  spec has_revised = succeeds and revises_prices(old self, change)
  claim if has_revised { suits_aim(self, @lines) }
  claim @out_of_turn == if has_revised { asked_out_of_turn(self) } else { old @out_of_turn }

  // Stop short of approval needs none, unless the highest prices would too.
  claim if has_revised and @aim == :own_limit { avoids_approval(@policy, @lines) }

  // No other change moves a price, apart from Land exactly.
  claim if not revises_prices(old self, change) and change is not :land_exactly(_) {
    keeps_prices(old @lines, @lines)
  }

  // A locked line never moves.
  claim keeps_locked_lines(old @lines, change, @lines)

  // Land exactly makes the total their number, and never sends her to her manager.
  claim if succeeds and change is :land_exactly(named) { has_landed(old self, named, self) }

  // An offer never changes while it's on the list.
  claim every i in 0..min(@offers.size, (old @offers).size) { @offers[i] == (old @offers)[i] }

  is_revised = @is_revised_by(change)
  match change {
    :set_customer(name) => @customer = name
    :set_currency(currency) => @currency = currency
    :set_target(target) => (@target, @aim) = (target, :their_number)
    :set_aim(aim) => @aim = aim
    :set_steps(steps) => @steps = steps
    :set_policy(policy) => @policy = policy
    :add(items) => @add(items)
    :replace(id, item) => @replace(@position_of(id), item)
    :remove(id) => _ = @lines.remove(@position_of(id))
    :set_priority(id, priority) => @lines[@position_of(id)].item.priority = priority
    :lock_at(id, price) => @lock_at(@position_of(id), price)
    :unlock(id) => @lines[@position_of(id)].is_locked = false
    :land_exactly(named) => @land_exactly(named)
    :mark_sent(date) => @mark_sent(date)
    :take_back => @take_back()
  }

  if is_revised {
    @lines = @revised_lines()
    @out_of_turn = find_out_of_turn(@lines, @steps, @aimed_total())
  }
}

// Many sets of prices reach the same total, so a needless search could shuffle them for no gain.
fn Quote.is_revised_by(self, change: Change) -> Bool {
  match change {
    :set_customer(_) | :set_currency(_) | :land_exactly(_) | :mark_sent(_) => false
    :set_steps(steps) => steps != @steps
    :set_policy(_) => @aim == :own_limit
    :lock_at(id, price) => price != @lines[@position_of(id)].price
    :replace(id, item) => {
      before = @lines[@position_of(id)].item
      cost = if @aim == :own_limit { item.cost } else { before.cost }
      Item { ..item, name: before.name, cost } != before
    }
    else => true
  }
}

fn Quote.revised_lines(self) -> List<Line> {
  claim is_fair_revision(@lines, result, @steps) and suits_aim(self, result)
  claim if @aim == :own_limit { avoids_approval(@policy, result) }

  if @aim == :own_limit {
    settle_within(@lines, @steps, @target else 0, @approval_threshold())
  } else {
    settle.settle(@lines, @steps, @aimed_total())
  }
}

fn Quote.aimed_total(self) -> Int {
  match @aim {
    :their_number => @target else money.max_total
    :own_limit => max(@target else 0, @approval_threshold())
    :ceilings => money.max_total
    :total(wanted) => wanted
  }
}

fn Quote.position_of(self, id: Int) -> Size {
  @lines.find_where(line => line.id == id) else fail Refusal.no_such_line
}

fn Quote.add(edit self, items: [Item]) {
  if @lines.size + items.size > max_lines { fail Refusal.too_many_lines }
  @lines.append(List.filled_by(items.size, i => Line {
    id: @next_id + i,
    item: items[i],
    price: items[i].list,
  }))

  @next_id += items.size
}

fn Quote.replace(edit self, at: Size, item: Item) {
  @lines[at] = refitted(@lines[at], item, @lines[at].sent)
}

// Returns the line within new bounds, or fails if they leave its floor or its locked price outside.
fn refitted(before: Line, item: Item, terms: Terms?) -> Line {
  ceiling = item.ceiling(terms)
  if item.floor > ceiling { fail Refusal.floor_over_sent(item.name, ceiling) }
  price = if before.is_locked { before.price } else { before.price.clamp(item.floor, ceiling) }
  if not (item.floor <= price <= item.list) { fail Refusal.locked(price) }
  if price > ceiling { fail Refusal.locked_over_sent(item.name, ceiling) }
  Line { ..before, item, price, sent: terms }
}

fn Quote.lock_at(edit self, at: Size, price: Total) {
  before = @lines[at]
  if before.is_locked { fail Refusal.locked(before.price) }
  if price < before.item.floor { fail Refusal.under_floor(before.item.floor) }
  if before.sent is some(terms) and terms.holds_for(before.item) and price > terms.price {
    fail Refusal.over_sent(terms.price, before.item.list)
  }

  if price > before.item.list { fail Refusal.over_list(before.item.list) }
  @lines[at] = Line { ..before, price, is_locked: true }
}

// The quote may have changed since she was shown `named`, and she has agreed to no other.
fn Quote.land_exactly(edit self, named: Landing) {
  if find_landing(self) != named { fail Refusal.out_of_date }
  @lines[@position_of(named.line.id)] = Line { ..named.line, price: named.price, is_locked: true }
}

// Returns none if the quote can be marked as sent.
pub fn Quote.why_not_send(self) -> Refusal? {
  if @lines.is_empty() { return :no_lines }
  if @offers.size >= max_offers { return :too_many_offers }
  if @offers.last() is some(last) and last.matches(@lines.map(as_sent)) {
    :already_sent
  } else {
    none
  }
}

fn Quote.mark_sent(edit self, date: Date) {
  if @why_not_send() is some(refusal) { fail refusal }
  @offers.push(Offer(self, date))
  @lines = @lines.map(line => Line { ..line, sent: line.terms() })
}

fn Quote.take_back(edit self) {
  if @offers.is_empty() { fail Refusal.no_offer }
  kept = @offers.size - 1
  @lines = @lines.map(line => {
    terms = if kept == 0 { none } else { find_terms(@offers[kept - 1].lines, line.id) }
    refitted(line, line.item, terms)
  })

  @offers.truncate(kept)
}

pub fn Quote.deal(self) -> Deal {
  claim result.total == total_of(@lines)
  claim result.list == list_total_of(@lines) and result.cost == cost_total_of(@lines)

  Deal {
    list: @lines.sum(line => line.list_amount()),
    cost: @lines.sum(line => line.cost_amount()),
    total: line.total(@lines),
  }
}

pub fn Quote.needs_approval(self) -> Bool {
  claim result == not @policy.allows(@lines, total_of(@lines))

  // Whatever the limits are, a quote that loses money goes to a manager.
  claim if total_of(@lines) < cost_total_of(@lines) { result }

  @policy.needs_approval(@deal())
}

pub fn Quote.approval_threshold(self) -> Int {
  claim every total: Total { @policy.allows(@lines, total) == (total >= result) }
  claim result == @policy.lowest_allowed(@lines)

  deal = @deal()
  @policy.threshold(deal.list, deal.cost)
}
