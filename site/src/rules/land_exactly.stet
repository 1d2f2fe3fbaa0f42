// Picks the line for Land exactly. The steps often end a little under the customer's number, and
// one line can take that back, at a price that needn't be tidy.
import ./effects { has_missed_by_steps, is_landing, will_do }
import ./line { Line }
import ./money { Price }
import ./outcome { outcome_of }
import ./quote { Quote }

// A line as it stands, and the price at which it would bring the total up to their number.
pub data Landing { line: Line, price: Price }

// Returns none unless the steps ended under their number, and some line will do.
pub fn find_landing(quote: Quote) -> Landing? {
  claim every named: Landing { (result == named) == is_landing(quote, named) }
  claim (result is not none)
    == (has_missed_by_steps(quote) and any line in quote.lines { will_do(quote, line) })

  :under(difference) = outcome_of(quote) else return none
  prove every line in quote.lines { can_take_back(line, difference) == will_do(quote, line) }
  able = quote.lines.filter(line => can_take_back(line, difference))
  chosen = try able.min_by(line => (-line.item.priority.turn, line.item.quantity, line.id))
  found = Landing { line: chosen, price: chosen.price + difference / chosen.item.quantity }
  prove is_landing(quote, found)

  found
}

// A large enough concession won't do if it's locked or was sent, or if the new price would have a
// fraction of a cent.
fn can_take_back(line: Line, difference: Int) -> Bool {
  quantity = line.item.quantity
  difference % quantity == 0 and difference / quantity <= line.highest() - line.price
}
