// A bar that shows where a line's price stands between its floor and its list price, over the
// price that was last sent.
import ../desk { show }
import ../rules/line { Item, Line, Terms }

pub view PriceRoom(line: Line) {
  room = line.item.list - line.item.floor
  given = if room == 0 { 0 } else { (line.item.list - line.price) * 100 / room }

  <div class="room" class.locked={line.is_locked} class.at-floor={line.price == line.item.floor}>
    <div class="bar"><div class="given" style.width="{given}%"></div></div>
    <small class="floor">{show(line.item.floor)}</small>
    <small class="list-price">{show(line.item.list)}</small>
    if line.sent is some(terms) {
      <small class="sent" class.lifted={not terms.holds_for(line.item)}>
        {describe(terms, line.item)}
      </small>
    }
  </div>
}

fn describe(terms: Terms, item: Item) -> Text {
  sent = "Sent at {show(terms.price)}"
  if terms.holds_for(item) { return sent }
  "{sent} for {terms.quantity.with_commas()}. With fewer, it can go up to list."
}
