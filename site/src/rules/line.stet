// One line of a quote, and the prices that it may take.
import fields
import json { Json }
import ./money { Price, max_price }

pub const max_quantity = 1_000_000

pub type Quantity = Int where 1 <= it <= max_quantity

// The order in which lines are asked for a discount. `turn` is only for comparing two of these.
pub table Priority | label: Str | turn: Int {
  first            | "First"    | 1
  next             | "Next"     | 2
  last             | "Last"     | 3
}

pub Priority is Json

// What's being sold. Its amounts are for one unit, and its floor may be under its cost, as when
// delivery can be thrown in for free.
pub data Item {
  name: Text,
  quantity: Quantity,
  list: Price,
  cost: Price,
  floor: Price,
  priority: Priority,
} where floor <= list

// How many units an offer had, and at what price for one.
pub data Terms { quantity: Quantity, price: Price }

pub fn Terms.amount(self) -> Int { @quantity * @price }

// A price was offered for that quantity, so it doesn't hold for fewer.
pub fn Terms.holds_for(self, item: Item) -> Bool { item.quantity >= @quantity }

// Since the floor and the ceiling are part of the type, a line that's priced outside them can't be
// built or loaded.
pub data Line {
  key id: Int,
  item: Item,
  price: Price,
  is_locked: Bool = false,
  // Its terms in the last offer, if it was in that.
  sent: Terms? = none,
} where item.floor <= price <= item.ceiling(sent)

pub Line is Json
pub Line is fields.Fields

// The highest price that it may have.
pub fn Item.ceiling(self, sent: Terms?) -> Price {
  claim result <= @list
  claim if sent is some(terms) and @quantity >= terms.quantity {
    result <= terms.price and (result == terms.price or result == @list)
  } else {
    result == @list
  }

  if sent is some(terms) and terms.holds_for(self) { min(terms.price, @list) } else { @list }
}

pub fn Line.ceiling(self) -> Price { @item.ceiling(@sent) }
pub fn Line.price_at(self, percent_off: Int) -> Int { @ceiling() * (100 - percent_off) / 100 }
pub fn Line.terms(self) -> Terms { Terms { quantity: @item.quantity, price: @price } }

pub fn Line.comes_before(self, priority: Priority) -> Bool { @item.priority.turn < priority.turn }
pub fn Line.comes_after(self, priority: Priority) -> Bool { @item.priority.turn > priority.turn }

pub fn Line.amount(self) -> Int { @item.quantity * @price }
pub fn Line.list_amount(self) -> Int { @item.quantity * @item.list }
pub fn Line.floor_amount(self) -> Int { @item.quantity * @item.floor }

pub fn Line.cost_amount(self) -> Int { @item.quantity * @item.cost }
pub fn Line.concession(self) -> Int { @list_amount() - @amount() }

pub fn Line.lowest(self) -> Price {
  if @is_locked { @price } else { @item.floor }
}

pub fn Line.highest(self) -> Price {
  if @is_locked { @price } else { @ceiling() }
}

pub fn total(lines: [Line]) -> Int {
  claim result == total_of(lines)

  lines.sum(line => line.amount())
}

pub fn lowest_total(lines: [Line]) -> Int {
  claim result == lowest_total_of(lines)

  lines.sum(line => line.item.quantity * line.lowest())
}

pub fn highest_total(lines: [Line]) -> Int {
  claim result == highest_total_of(lines)

  lines.sum(line => line.item.quantity * line.highest())
}

// The claims use these, which share no code with the page and can't overflow.
pub spec fn total_of(lines: [Line]) -> Int { lines.sum(line => line.item.quantity * line.price) }

pub spec fn list_total_of(lines: [Line]) -> Int {
  lines.sum(line => line.item.quantity * line.item.list)
}

pub spec fn cost_total_of(lines: [Line]) -> Int {
  lines.sum(line => line.item.quantity * line.item.cost)
}

pub spec fn lowest_total_of(lines: [Line]) -> Int {
  lines.sum(line => line.item.quantity * if line.is_locked { line.price } else { line.item.floor })
}

pub spec fn highest_total_of(lines: [Line]) -> Int {
  claim result <= lines.size * max_quantity * max_price

  proof sum_bounds(
    lines,
    line => line.item.quantity * if line.is_locked { line.price } else { line.ceiling() },
    0,
    max_quantity * max_price,
  )

  lines.sum(line => line.item.quantity * if line.is_locked { line.price } else { line.ceiling() })
}
