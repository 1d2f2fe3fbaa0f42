// When a quote needs a manager. That depends on its total alone, so it can be drawn on the slider.
import json { Json }
import ./line { Line, cost_total_of, list_total_of }
import ./money { Total, max_total, share }

pub type Percent = Decimal(1)
pub type DiscountLimit = Percent where 0 <= it <= 100, "Enter a percentage from 0 to 100."
pub type MarginLimit = Percent where 0 <= it < 100, "Enter a percentage from 0 to 99.9."

// What the representative may agree to by herself. A figure that's exactly at its limit is allowed.
pub data Policy { max_discount: DiscountLimit = 10, min_margin: MarginLimit = 25 }
pub Policy is Json

pub data Deal { list: Total, cost: Total, total: Total }

pub fn Deal.concession(self) -> Int { @list - @total }

pub fn Deal.profit(self) -> Int { @total - @cost }

// Percentages are counted in tenths.
const whole = 1000

// The claims use these four, which share no code with the page. A limit of 10% on the discount
// means that the total is at least 90% of list.
pub spec fn Policy.allows_discount(self, list: Int, total: Int) -> Bool {
  total * 1000 >= list * (1000 - @max_discount.units)
}

// A margin of at least 25% means that the cost is at most 75% of the total.
pub spec fn Policy.allows_margin(self, cost: Int, total: Int) -> Bool {
  cost * 1000 <= total * (1000 - @min_margin.units)
}

// Whether she may sell these lines for this total without asking anyone.
pub spec fn Policy.allows(self, lines: [Line], total: Int) -> Bool {
  @allows_discount(list_total_of(lines), total) and @allows_margin(cost_total_of(lines), total)
}

// The lowest total that's allowed, or one that's over `max_total` if none is.
pub spec fn Policy.lowest_allowed(self, lines: [Line]) -> Int {
  claim every total: Total { @allows(lines, total) == (total >= result) }

  by_discount = (list_total_of(lines) * (1000 - @max_discount.units)).ceil_div(1000)
  by_margin = (cost_total_of(lines) * 1000).ceil_div(1000 - @min_margin.units)
  min(max(by_discount, by_margin), max_total + 1)
}

pub fn Policy.is_discount_too_deep(self, deal: Deal) -> Bool {
  claim result == not @allows_discount(deal.list, deal.total)

  (i128(deal.list) - deal.total) * whole > i128(deal.list) * @max_discount.units
}

// The margin is the share of the total that isn't cost.
pub fn Policy.is_margin_too_thin(self, deal: Deal) -> Bool {
  claim result == not @allows_margin(deal.cost, deal.total)

  (i128(deal.total) - deal.cost) * whole < i128(deal.total) * @min_margin.units
}

// The discount to show, in tenths of a percent. One that's past the limit isn't rounded back to it.
pub fn Policy.shown_discount(self, deal: Deal) -> i128? {
  claim (result is none) == (deal.list == 0)
  claim if result is some(tenths) {
    (tenths <= @max_discount.units) == @allows_discount(deal.list, deal.total)
  }

  nearest = try share(deal.concession(), deal.list)
  if @is_discount_too_deep(deal) { max(nearest, i128(@max_discount.units) + 1) } else { nearest }
}

// The same for the margin.
pub fn Policy.shown_margin(self, deal: Deal) -> i128? {
  claim (result is none) == (deal.total == 0)
  claim if result is some(tenths) {
    (tenths >= @min_margin.units) == @allows_margin(deal.cost, deal.total)
  }

  nearest = try share(deal.profit(), deal.total)
  if @is_margin_too_thin(deal) { min(nearest, i128(@min_margin.units) - 1) } else { nearest }
}

pub fn Policy.needs_approval(self, deal: Deal) -> Bool {
  // Whatever the limits are, a deal that loses money goes to a manager.
  claim if deal.total < deal.cost { result }

  @is_discount_too_deep(deal) or @is_margin_too_thin(deal)
}

// Returns the lowest total that needs no approval.
pub fn Policy.threshold(self, list: Total, cost: Total) -> Int {
  claim every total: Total {
    @needs_approval(Deal { list, cost, total }) == (total < result)
  }

  by_discount = divide_up(i128(list) * (whole - @max_discount.units), whole)
  by_margin = divide_up(i128(cost) * whole, whole - @min_margin.units)
  Int(min(max(by_discount, by_margin), max_total + 1))
}

fn divide_up(amount: i128, divisor: i128) -> i128 { (amount + divisor - 1) / divisor }
