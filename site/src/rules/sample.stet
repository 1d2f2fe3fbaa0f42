// The quote that a first visit opens with, part of the way through its negotiation.
import ./approval { Policy }
import ./line { Item, Priority, Quantity }
import ./money { Currency, Price }
import ./quote { Change, Quote }

table Product | label: Str | quantity: Quantity | list: Price | cost: Price | floor: Price
    | priority: Priority {
  desk         | "Standing desk"  | 24 | 1_149_00 | 690_00   | 960_00   | :next
  chair        | "Task chair"     | 40 | 649_00   | 372_00   | 540_00   | :next
  booth        | "Acoustic booth" | 2  | 6_890_00 | 5_050_00 | 6_300_00 | :last
  arm          | "Monitor arm"    | 48 | 129_00   | 58_00    | 98_50    | :first
  tray         | "Cable tray"     | 24 | 38_50    | 14_00    | 27_00    | :first
  installation | "Installation"   | 1  | 3_200_00 | 1_900_00 | 2_200_00 | :first
  care_plan    | "Care plan"      | 1  | 1_800_00 | 700_00   | 1_200_00 | :last
}

fn Product.item(self) -> Item {
  Item {
    name: @label,
    quantity: @quantity,
    list: @list,
    cost: @cost,
    floor: @floor,
    priority: @priority,
  }
}

pub fn sample_quote(currency: Currency = :dollar, policy: Policy = Policy {}) -> Quote {
  changes: List<Change> = [
    :set_customer("Harbor & Finch Architects"),
    :add(Product.all.map(product => product.item())),
    :lock_at(Int(Product.care_plan), Product.care_plan.list),
    :set_target(73_000_00),
  ]
  var quote = Quote(currency: currency, policy: policy)
  for change in changes {
    quote.apply(change) catch _ { panic("the sample breaks a rule") }
  }

  quote
}
