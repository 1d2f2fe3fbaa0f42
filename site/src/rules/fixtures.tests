import random
import time { Date }
import ./approval { Policy }
import ./line { Item, Line, Priority, Quantity, Terms }
import ./money { Currency, Price }
import ./quote { Change, Quote }
import ./steps { Steps }

pub fn item_of(quantity: Quantity, list: Price, floor: Price, priority: Priority = :next) -> Item {
  Item { name: "Widget", quantity, list, cost: list / 2, floor, priority }
}

pub fn line_of(quantity: Quantity, list: Price, floor: Price, priority: Priority = :next) -> Line {
  Line { id: 0, item: item_of(quantity, list, floor, priority: priority), price: list }
}

// The line as it is just after it has been sent at this price.
pub fn sent_at(line: Line, price: Price) -> Line {
  Line { ..line, price, sent: Terms { quantity: line.item.quantity, price } }
}

// A generated line. Its numbers are small, so that steps, floors and targets often tie.
pub data Sketch { extra_units: u8, floor: u16, room: u16, priority: Priority, locked_off: u16? }

pub fn Sketch.line(self, id: Int) -> Line {
  list = Int(@floor) + @room
  item = item_of(Int(@extra_units) + 1, list, @floor, priority: @priority)
  Line {
    id,
    item,
    price: list - min(@locked_off else 0, @room),
    is_locked: @locked_off is not none,
  }
}

pub fn lines_of(sketches: [Sketch]) -> List<Line> {
  List.filled_by(sketches.size, i => sketches[i].line(i))
}

// Unlocked lines at everyday prices, with single units beside hundreds, so that one line's step can
// be worth more than all of another's room. The number that comes with them is within their reach.
pub fn mixed_lines(seed: u64) -> (List<Line>, Int) {
  var rng = random.new(seed), lines = List<Line>()
  for _ in 0..2 + rng.below(6) {
    quantity = [1, 1, 1, 2, 5, 24, 100, 500][rng.below(8)]
    dollars = 10 + rng.below(2000)
    priority = Priority.all[rng.below(3)]
    drawn = line_of(quantity, dollars * 100, dollars * (50 + rng.below(45)), priority: priority)
    lines.append(List.filled(1 + rng.below(2), drawn))
  }

  (high, low) = (line.highest_total(lines), line.lowest_total(lines))
  (lines, low + rng.below(high - low))
}

// A generated quote. Its costs are a share of list, and its number is a share of the way from list
// to the floors, which runs a little past both.
pub data Draft {
  lines: List<(Sketch, u8)>,
  currency: Currency,
  steps: Steps,
  policy: Policy,
  depth: u8?,
  stops_short: Bool,
} where 1 <= lines.size <= 12

pub fn Draft.quote(self) -> Quote {
  var quote = Quote(currency: @currency, policy: @policy)
  quote.apply(:set_customer("Acme"))
  quote.apply(:set_steps(@steps))
  for id, (sketch, cost_share) in @lines {
    line = sketch.line(id)
    cost = line.item.list * cost_share / 200
    quote.apply(:add([Item { ..line.item, name: "Part-{id}", cost }]))
    if line.is_locked { quote.apply(:lock_at(id, line.price)) }
  }

  (high, low) = (line.highest_total(quote.lines), line.lowest_total(quote.lines))
  if @depth is some(depth) {
    quote.apply(:set_target(max(0, high - (high - low) * (Int(depth) - 10) / 230)))
  }

  if @stops_short { quote.apply(:set_aim(:own_limit)) }
  quote
}

// Something that she does between offers. `at` picks a line.
pub type Move =
  | send
  | take_back
  | ask(share: u8)
  | stop_short
  | go_back
  | choose(Steps)
  | add(Sketch)
  | remove(at: u8)
  | rename(at: u8)
  | resize(at: u8, by: i8)
  | set_floor(at: u8, share: u8)
  | set_room(at: u8, room: u16)
  | type_price(at: u8, share: u8)
  | unlock(at: u8)

// The quote may refuse it.
pub fn Move.change(self, quote: Quote) -> Change {
  (id, item) = match self {
    :remove(at)
          | :rename(at)
          | :resize(at, _)
          | :set_floor(at, _)
          | :set_room(at, _)
          | :type_price(at, _)
          | :unlock(at) if not quote.lines.is_empty() => {
      picked = quote.lines[Int(at) % quote.lines.size]
      (picked.id, picked.item)
    }
    else => (-1, lamps)
  }

  match self {
    :send => mark
    :take_back => :take_back
    :ask(share) => :set_target(quote.deal().total * (800 + Int(share)) / 1000)
    :stop_short => :set_aim(:own_limit)
    :go_back => :set_aim(:ceilings)
    :choose(steps) => :set_steps(steps)
    :add(sketch) => :add([sketch.line(0).item])
    :remove(_) => :remove(id)
    :rename(_) => :replace(id, Item { ..item, name: "Renamed" })
    :resize(_, by) => :replace(id, Item { ..item, quantity: max(1, item.quantity + by) })
    :set_floor(_, share) => :replace(id, Item { ..item, floor: item.list * share / 255 })
    :set_room(_, room) => :replace(id, Item { ..item, list: item.floor + room })
    :type_price(_, share) => :lock_at(id, item.floor + (item.list - item.floor) * share / 255)
    :unlock(_) => :unlock(id)
  }
}

pub fn prices(quote: Quote) -> List<Int> { prices_on(quote.lines) }
pub fn prices_on(lines: [Line]) -> List<Int> { lines.map(line => line.price) }

// What the padlock of the line at this position sends, while the line is unlocked.
pub fn padlock(quote: Quote, at: Int) -> Change {
  :lock_at(quote.lines[at].id, quote.lines[at].price)
}

const punctuation = ascii_set(".,)")

// Reads a figure such as "1,250.00" without the page's own parser. Punctuation may follow it.
pub fn cents_in(figure: Str) -> Int {
  (whole, some(fraction)) = figure.trim_chars(punctuation).cut('.') else panic("that has no cents")
  expect fraction.size == 2
  "{whole.replace(",", "")}{fraction}".to_int() else panic("that's no figure")
}

// Ten chairs at $100 that may go down to $80, and a $200 delivery that may be free and goes first.
// That's $1,200 at list and $800 at the floors. It costs $600, and needs approval under $1,080.
pub fn small_quote(changes: [Change]) -> Quote {
  chairs = Item { ..item_of(10, 100_00, 80_00), name: "Chair" }
  delivery = Item { ..item_of(1, 200_00, 0, priority: :first), name: "Delivery" }
  var quote = Quote()
  quote.apply(:add([chairs, delivery]))
  for change in changes { quote.apply(change) }
  quote
}

pub const installation = Item {
  name: "Installation",
  quantity: 1,
  list: 3_200_00,
  cost: 1_900_00,
  floor: 2_200_00,
  priority: :last,
}

// A hundred chairs at $649, which are Next, and the installation. A step is $2,500 on the chairs
// and $100 on the installation. The list total is $68,100, and approval is needed under $64,695.
pub fn chairs_quote(changes: [Change]) -> Quote {
  chairs = Item { ..item_of(100, 649_00, 500_00), name: "Chair", cost: 300_00 }
  var quote = Quote(policy: Policy { max_discount: 5 })
  quote.apply(:add([chairs, installation]))
  quote.apply(:set_steps(:round))
  for change in changes { quote.apply(change) }
  quote
}

pub const mark = Change.mark_sent(Date { year: 2027, month: 1, day: 8 })

pub const desks = Item { ..item_of(10, 1_000_00, 800_00, priority: :first), name: "Desk" }
pub const lamps = Item { ..item_of(5, 100_00, 80_00, priority: :last), name: "Lamp", cost: 40_00 }

// Ten desks at $1,000, twenty chairs at $500 and a $2,000 installation, which are asked in that
// order. The list total is $22,000, and approval is needed under $19,800.
pub fn office_quote(changes: [Change]) -> Quote {
  chairs = Item { ..item_of(20, 500_00, 400_00), name: "Chair" }
  fitting = Item { ..item_of(1, 2_000_00, 1_500_00, priority: :last), name: "Installation" }
  var quote = Quote()
  quote.apply(:add([desks, chairs, fitting]))
  for change in changes { quote.apply(change) }
  quote
}

// The same without the installation. The list total is $20,000.
pub fn desks_and_chairs(changes: List<Change>) -> Quote {
  office_quote([Change.remove(2)] + changes)
}

// The first offer is $21,000, with the desks at $900.
pub fn after_first_offer(changes: List<Change>) -> Quote {
  office_quote([Change.set_target(21_000_00), mark] + changes)
}

// The second is $19,900, with the desks at $800 and the chairs at $495.
pub fn after_second_offer(changes: List<Change>) -> Quote {
  after_first_offer([Change.set_target(19_900_00), mark] + changes)
}
