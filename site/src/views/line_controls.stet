// The controls that steer a revision: each line's priority, price and lock, and the size of the
// steps.
import icons { Icon }
import ../desk { show }
import ../rules/line { Line, Priority }
import ../rules/money
import ../rules/steps { Steps }
import ./amount_field { AmountField }
import ./entries { ButtonAsShown }

pub view PriorityChoice(line: Line) {
  <select
    aria-label="When to discount {line.item.name}"
    value={line.item.priority}
    on.change={desk.apply(:set_priority(line.id, value))}
  >
    for priority in Priority.all { <option value={priority.name}>{priority.label}</option> }
  </select>
}

pub view UnitPrice(line: Line) {
  step = show(desk.open_quote.steps.size_for(line.item.list))

  // If the field grew with what's typed, leaving it could move a column from under her press.
  longest = money.grouped(line.item.list).size

  <div class="unit-price" class.locked={line.is_locked}>
    <LockButton line={line}/>
    <AmountField
      id={price_id(line)}
      class="price"
      style.width="calc({longest}ch + 1.25rem)"
      aria-label="Unit price of {line.item.name}"
      data-tip={
        if line.is_locked {
          "Unlock it to change it."
        } else {
          "Moves in steps of {step}. Type a price to lock it there."
        }
      }
      readonly={line.is_locked}
      amount={line.price}
      on.enter={if value is some(price) { desk.apply(:lock_at(line.id, price)) }}
    />
  </div>
}

fn price_id(line: Line) -> HtmlName { "price-{line.id}" }

// While its line is unlocked, this is one of the exceptions in entries.stet.
view LockButton(line: Line) {
  fn toggle() {
    desk.apply(if line.is_locked { :unlock(line.id) } else { :lock_at(line.id, line.price) })

    // That replaces the button, so this focuses the new one, which finishes any entry too.
    Window.focus("lock-{line.id}")
  }

  <ButtonAsShown
    shown={if line.is_locked { "locked" } else { "unlocked" }}
    own_field={if line.is_locked { none } else { price_id(line) }}
    id="lock-{line.id}"
    class="ghost icon small lock"
    aria-label="Lock {line.item.name}"
    aria-pressed={line.is_locked}
    data-tip={if line.is_locked { "Unlock this price" } else { "Lock this price" }}
    on.click={toggle()}
  >
    <Icon name={if line.is_locked { icons.lock } else { icons.lock_open }}/>
  </ButtonAsShown>
}

pub view StepsChoice() {
  <div class="steps">
    <span id="steps-label" class="muted">"Price steps"</span>
    <div class="segmented" role="group" aria-labelledby="steps-label">
      for choice in Steps.all {
        <button
          class="small"
          aria-pressed={desk.open_quote.steps == choice}
          on.click={desk.apply(:set_steps(choice))}
        >
          {choice.label}
        </button>
      }
    </div>
  </div>
}
