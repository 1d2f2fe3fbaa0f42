// The button that has one line take back what the steps left under their number.
import ../desk { show }
import ../rules/top_up { find_top_up }

pub view LandExactly() {
  top_up = find_top_up(desk.open_quote)

  // A press here may leave a field, which revises the quote before the click comes. The key then
  // replaces the button, so that the press can't go on to a line or a price that she hasn't seen.
  <button
    key={top_up.map(named => (named.line.id, named.line.price, named.price))}
    class="small land"
    disabled={top_up is none}
    aria-describedby="land-hint"
    on.click={if top_up is some(named) { desk.apply(:land_exactly(named)) }}
  >
    "Land exactly"
  </button>
  <small id="land-hint" class="land-hint">
    if top_up is some(named) {
      name = named.line.item.name
      <b class="land-name" data-tip={name}>{name}</b>
      " from {show(named.line.price)} to {show(named.price)}"
    } else {
      "It doesn’t divide into whole cents on any unlocked line with room to rise."
    }
  </small>
}
