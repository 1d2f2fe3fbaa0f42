import ./line { Item, Line, Priority, Quantity }
import ./money { Price }

pub fn item_of(quantity: Quantity, list: Price, floor: Price, priority: Priority = :next) -> Item {
  Item { name: "Widget", quantity, list, cost: list / 2, floor, priority }
}

pub fn line_of(quantity: Quantity, list: Price, floor: Price, priority: Priority = :next) -> Line {
  Line { id: 0, item: item_of(quantity, list, floor, priority: priority), price: list }
}

// A generated line. Its numbers are small, so that steps, floors and targets often tie.
pub data Sketch { extra_units: u8, floor: u16, room: u16, priority: Priority, locked_off: u16? }

pub fn Sketch.line(self, id: Int) -> Line {
  list = Int(@floor) + @room
  item = item_of(Int(@extra_units) + 1, list, @floor, priority: @priority)
  Line {
    id,
    item,
    price: list - min(@locked_off else 0, @room),
    is_locked: @locked_off is not none,
  }
}

pub fn lines_of(sketches: [Sketch]) -> List<Line> {
  List.filled_by(sketches.size, i => sketches[i].line(i))
}
