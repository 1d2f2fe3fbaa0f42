// The steps often end a little under the customer's number. One line can take that back, at a price
// that needn't be tidy.
import ./line { Line }
import ./money { Price }
import ./outcome { outcome_of }
import ./quote { Quote }

// A line as it stands, and the price at which it would bring the total up to their number.
pub data TopUp { line: Line, price: Price }

// Returns none unless the steps ended under their number, and some line will do.
pub fn find_top_up(quote: Quote) -> TopUp? {
  :under(difference) = outcome_of(quote) else return none
  able = quote.lines.filter(line => can_take_back(line, difference))
  chosen = try able.min_by(line => (-line.item.priority.turn, line.item.quantity, line.id))
  TopUp { line: chosen, price: chosen.price + difference / chosen.item.quantity }
}

// A large enough concession won't do if it's locked or was sent, or if the new price would have a
// fraction of a cent.
fn can_take_back(line: Line, difference: Int) -> Bool {
  quantity = line.item.quantity
  difference % quantity == 0 and difference / quantity <= line.highest() - line.price
}
