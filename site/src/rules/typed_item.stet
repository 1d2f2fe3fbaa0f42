// An item as someone has typed or pasted it.
import unicode
import ./line { Item, Priority, Quantity, max_quantity }
import ./money { Currency, Price, grouped, max_price }

pub table Field | label: Str {
  item          | "Item"
  quantity      | "Quantity"
  list          | "List price"
  cost          | "Cost"
  floor         | "Floor"
  priority      | "Priority"
}

pub data Mistake { field: Field, message: Text }

pub data TypedItem {
  name: Text = "",
  quantity: Text = "1",
  list: Text = "",
  cost: Text = "",
  floor: Text = "",
  priority: Priority = :next,
}

pub fn as_typed(item: Item) -> TypedItem {
  TypedItem {
    name: item.name,
    quantity: "{item.quantity}",
    list: grouped(item.list),
    cost: grouped(item.cost),
    floor: grouped(item.floor),
    priority: item.priority,
  }
}

// Fails with the first Mistake. A blank floor or cost is one, since a zero in its place could give
// the item away.
pub fn TypedItem.item(self, currency: Currency) -> Item {
  name = unicode.trim(@name.lines().join(" "))
  if name.is_empty() {
    fail Mistake { field: :item, message: "The item needs a name." }
  }

  quantity = read_quantity(@quantity)
  list = read_price(@list, :list, currency)
  cost = read_price(@cost, :cost, currency)
  floor = read_price(@floor, :floor, currency)
  if floor > list {
    fail Mistake { field: :floor, message: "The floor can’t be over the list price." }
  }

  Item { name, quantity, list, cost, floor, priority: @priority }
}

fn read_quantity(text: Str) -> Quantity {
  if money.parse_count(text) is some(count) and Quantity.of(count) is some(quantity) {
    return quantity
  }

  message = "Quantity has to be a whole number from 1 to {max_quantity.with_commas()}."
  fail Mistake { field: :quantity, message }
}

fn read_price(text: Str, field: Field, currency: Currency) -> Price {
  cents = currency.read(text) catch misreading {
    message = match misreading {
      :not_an_amount => "{field.label} has to be an amount like 1,250.00."
      :other_currency => currency.explain_other(field.label)
    }

    fail Mistake { field, message }
  }

  Price.of(cents)
    else fail Mistake { field, message: "{field.label} can be up to {grouped(max_price)}." }
}
