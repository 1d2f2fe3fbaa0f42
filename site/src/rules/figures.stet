// The figures that go into the copied texts. They are only what the customer may know.
import ./comparison { Comparison, compare }
import ./line { Line, list_total_of, total_of }
import ./money { Currency }
import ./offer { as_sent }
import ./quote { Quote }

pub data Row { name: Text, quantity: Int, list: Int, price: Int, amount: Int, saving: Int }

// The gap is negative if the total is under their number.
pub data Standing { target: Int, gap: Int }

pub data Figures {
  customer: Text,
  currency: Currency,
  rows: List<Row>,
  concessions: List<Row>,
  list: Int,
  total: Int,
  saving: Int,
  standing: Standing?,
  changes: Comparison?,
}

spec fn Row.shows(self, line: Line) -> Bool {
  @name == line.item.name
    and @quantity == line.item.quantity
    and @list == line.item.list
    and @price == line.price
    and @amount == @quantity * @price
    and @saving == @quantity * @list - @amount
}

pub fn row_of(line: Line) -> Row {
  claim result.shows(line)

  Row {
    name: line.item.name,
    quantity: line.item.quantity,
    list: line.item.list,
    price: line.price,
    amount: line.amount(),
    saving: line.concession(),
  }
}

pub fn figures_of(quote: Quote) -> Figures {
  claim result.customer == quote.customer and result.currency == quote.currency

  // Each line has its row, and each row that's under its list price is a concession.
  claim result.rows.size == quote.lines.size
  claim every i, line in quote.lines { result.rows[i].shows(line) }
  claim result.concessions == result.rows.filter(row => row.price < row.list)

  // The rows add up to the total, and the concessions to all that's taken off.
  claim result.total == total_of(quote.lines) and result.list == list_total_of(quote.lines)
  claim result.rows.sum(row => row.amount) == result.total
  claim result.concessions.sum(row => row.saving) == result.saving == result.list - result.total

  // The listed changes add up to the total, minus the total of the offer that they name.
  claim result.changes == compare(quote.offers, quote.lines.map(as_sent))
  claim if result.changes is some(changes) {
    changes.differences.sum(it => it.rise()) == changes.rise == result.total - changes.since
  }

  claim match result.standing {
    none => quote.target is none
    some(standing) => quote.target is some(number)
      and standing.target == number
      and standing.gap == result.total - number
  }

  deal = quote.deal()
  rows = quote.lines.map(row_of)
  Figures {
    customer: quote.customer,
    currency: quote.currency,
    concessions: rows.filter(row => row.price < row.list),
    rows,
    list: deal.list,
    total: deal.total,
    saving: deal.concession(),
    standing: quote.target.map(target => Standing { target, gap: deal.total - target }),
    changes: compare(quote.offers, quote.lines.map(as_sent)),
  }
}

// Whether two quotes agree on all that the customer may know. Their costs, floors, priorities,
// locks, steps, aims and approval limits may differ.
pub spec fn look_alike(a: Quote, b: Quote) -> Bool {
  a.customer == b.customer
    and a.currency == b.currency
    and a.target == b.target
    and identical(a.offers, b.offers)
    and a.lines.size == b.lines.size
    and every i in 0..a.lines.size { are_offered_alike(a.lines[i], b.lines[i]) }
}

spec fn are_offered_alike(a: Line, b: Line) -> Bool {
  a.id == b.id
    and a.item.name == b.item.name
    and a.item.quantity == b.item.quantity
    and a.item.list == b.item.list
    and a.price == b.price
}
