import ./line { Item, Line, Priority, Quantity }
import ./money { Price }
import ./quote { Change, Quote }

pub fn item_of(quantity: Quantity, list: Price, floor: Price, priority: Priority = :next) -> Item {
  Item { name: "Widget", quantity, list, cost: list / 2, floor, priority }
}

pub fn line_of(quantity: Quantity, list: Price, floor: Price, priority: Priority = :next) -> Line {
  Line { id: 0, item: item_of(quantity, list, floor, priority: priority), price: list }
}

// A generated line. Its numbers are small, so that steps, floors and targets often tie.
pub data Sketch { extra_units: u8, floor: u16, room: u16, priority: Priority, locked_off: u16? }

pub fn Sketch.line(self, id: Int) -> Line {
  list = Int(@floor) + @room
  item = item_of(Int(@extra_units) + 1, list, @floor, priority: @priority)
  Line {
    id,
    item,
    price: list - min(@locked_off else 0, @room),
    is_locked: @locked_off is not none,
  }
}

pub fn lines_of(sketches: [Sketch]) -> List<Line> {
  List.filled_by(sketches.size, i => sketches[i].line(i))
}

// Ten chairs at $100 that may go down to $80, and a $200 delivery that may be free and goes first.
// That's $1,200 at list and $800 at the floors. It costs $600, and needs approval under $1,080.
pub fn small_quote(changes: [Change]) -> Quote {
  chairs = Item { ..item_of(10, 100_00, 80_00), name: "Chair" }
  delivery = Item { ..item_of(1, 200_00, 0, priority: :first), name: "Delivery" }
  var quote = Quote()
  quote.apply(:add([chairs, delivery]))
  for change in changes { quote.apply(change) }
  quote
}
