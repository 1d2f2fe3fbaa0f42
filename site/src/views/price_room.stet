// A bar that shows where a line's price stands between its floor and its list price.
import ../desk { show }
import ../rules/line { Line }

pub view PriceRoom(line: Line) {
  room = line.item.list - line.item.floor
  given = if room == 0 { 0 } else { (line.item.list - line.price) * 100 / room }

  <div class="room" class.locked={line.is_locked} class.at-floor={line.price == line.item.floor}>
    <div class="bar"><div class="given" style.width="{given}%"></div></div>
    <small class="floor">{show(line.item.floor)}</small>
    <small class="list-price">{show(line.item.list)}</small>
  </div>
}
