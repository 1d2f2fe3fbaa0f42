// Prices move in tidy steps. A line's tidy prices are its ceiling, its floor, and the multiples
// of its step that lie between them.
import json { Json }
import ./line { Line }
import ./money { Price }

// A step is at most one of this many `parts` of the list price, and is never under a cent.
pub table Steps | label: Str | parts: Int {
  fine          | "Fine"     | 1000
  tidy          | "Tidy"     | 100
  round         | "Round"    | 25
}

pub Steps is Json

pub type Step = Price where it >= 1

const sizes: List<Step> = [
  1, 5, 10, 25, 50, 1_00, 5_00, 10_00, 25_00, 50_00, 100_00, 250_00, 500_00, 1_000_00,
]

spec fn is_round(cents: Int) -> Bool {
  cents is 1 | 5 | 10 | 25 | 50
    or (cents % 100 == 0 and cents / 100 is 1 | 5 | 10 | 25 | 50 | 100 | 250 | 500 | 1000)
}

pub fn Steps.size_for(self, list: Price) -> Step {
  claim result == 1 or result * @parts <= list
  claim is_round(result)

  // It isn't needlessly small, since steps of a cent would make every price count as tidy.
  claim result == 1_000_00 or result * 5 * @parts > list

  sizes.last_where(size => size * @parts <= list) else 1
}

// What one whole step of this line's price adds to the total, or takes off it.
pub fn Steps.worth(self, line: Line) -> Int { line.item.quantity * @size_for(line.item.list) }

pub spec fn is_tidy(line: Line, steps: Steps) -> Bool {
  line.price == line.ceiling()
    or line.price == line.item.floor
    or line.price % steps.size_for(line.item.list) == 0
}

// A revision may change only the price of a line that isn't locked, and only to a tidy one.
pub spec fn is_fair_move(before: Line, after: Line, steps: Steps) -> Bool {
  after.id == before.id
    and after.item == before.item
    and after.sent == before.sent
    and after.is_locked == before.is_locked
    and if before.is_locked { after.price == before.price } else { is_tidy(after, steps) }
}

// Returns the line at the first tidy price from `wanted` up, or at its ceiling if there's none.
// The search changes prices only through this, which leaves a locked line as it is.
pub fn Steps.move(self, line: Line, wanted: Int) -> Line {
  claim is_fair_move(line, result, self)
  claim if wanted <= line.item.floor { result.price == line.lowest() }
  claim if wanted >= line.ceiling() { result.price == line.highest() }
  claim result.price >= min(wanted, line.highest())
  claim result.price == line.lowest() or result.price - @size_for(line.item.list) < wanted
  claim if wanted <= line.price and is_tidy(line, self) { result.price <= line.price }

  if line.is_locked { return line }
  if wanted <= line.item.floor { return Line { ..line, price: line.item.floor } }
  step = @size_for(line.item.list)
  Line { ..line, price: min(wanted.ceil_div(step) * step, line.ceiling()) }
}

// Returns the line at the first tidy price from `limit` down, or at its floor if there's none.
pub fn Steps.move_within(self, line: Line, limit: Int) -> Line {
  claim is_fair_move(line, result, self)
  claim if limit >= line.price { result.price <= limit }
  claim if limit >= line.price and is_tidy(line, self) { result.price >= line.price }
  claim result.price == line.highest() or result.price + @size_for(line.item.list) > limit
  claim every price in 0..=min(limit, line.highest()) {
    if price == line.ceiling() or price % @size_for(line.item.list) == 0 { price <= result.price }
  }

  step = @size_for(line.item.list)
  @move(line, if limit >= line.ceiling() { limit } else { limit.floor_div(step) * step })
}
