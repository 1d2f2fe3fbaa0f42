import ./line { Item, Line, Priority, Quantity }
import ./money { Price }

pub fn item_of(quantity: Quantity, list: Price, floor: Price, priority: Priority = :next) -> Item {
  Item { name: "Widget", quantity, list, cost: list / 2, floor, priority }
}

pub fn line_of(quantity: Quantity, list: Price, floor: Price, priority: Priority = :next) -> Line {
  Line { id: 0, item: item_of(quantity, list, floor, priority: priority), price: list }
}
