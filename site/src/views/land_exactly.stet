// The button that has one line take back what the steps left under their number.
import ../desk { show }
import ../rules/land_exactly { find_landing }
import ./entries { ButtonAsShown }

pub view LandExactly() {
  landing = find_landing(desk.open_quote)

  // This is one of the exceptions in entries.stet.
  <ButtonAsShown
    shown={landing.map(named => "{named.line.id} {named.line.price} {named.price}") else ""}
    class="small land"
    disabled={landing is none}
    aria-describedby="land-hint"
    on.click={if landing is some(named) { desk.apply(:land_exactly(named)) }}
  >
    "Land exactly"
  </ButtonAsShown>
  <small id="land-hint" class="land-hint">
    if landing is some(named) {
      name = named.line.item.name
      <b class="land-name" data-tip={name}>{name}</b>
      " from {show(named.line.price)} to {show(named.price)}"
    } else {
      "It doesn’t divide into whole cents on any unlocked line with room to rise."
    }
  </small>
}
