// The controls that steer a revision: each line's priority, price and lock, and the size of the
// steps.
import icons { Icon }
import ../desk { show }
import ../rules/line { Line, Priority }
import ../rules/money
import ../rules/steps { Steps }
import ./amount_field { AmountField }

pub view PriorityChoice(line: Line) {
  <select
    aria-label="When to discount {line.item.name}"
    value={line.item.priority}
    on.change={desk.apply(:set_priority(line.id, value))}
  >
    for priority in Priority.all { <option value={priority.name}>{priority.label}</option> }
  </select>
}

pub view UnitPrice(line: Line) {
  var is_in_field = false
  step = show(desk.open_quote.steps.size_for(line.item.list))

  // If the field grew with what's typed, leaving it could move a column from under her press.
  longest = money.grouped(line.item.list).size

  <div class="unit-price" class.locked={line.is_locked}>
    <LockButton line={line} is_in_field={@is_in_field}/>
    <AmountField
      class="price"
      style.width="calc({longest}ch + 1.25rem)"
      aria-label="Unit price of {line.item.name}"
      data-tip={
        if line.is_locked {
          "Unlock it to change it."
        } else {
          "Moves in steps of {step}. Type a price to lock it there."
        }
      }
      readonly={line.is_locked}
      amount={line.price}
      on.focusin={@is_in_field = true}
      on.focusout={@is_in_field = false}
      on.enter={if value is some(price) { desk.apply(:lock_at(line.id, price)) }}
    />
  </div>
}

// `is_in_field` says whether the focus is in this line's own price.
view LockButton(line: Line, is_in_field: Bool) {
  fn toggle() {
    desk.apply(if line.is_locked { :unlock(line.id) } else { :lock_at(line.id, line.price) })
    Window.focus("lock-{line.id}")
  }

  // Leaving another field could revise this price before the click comes. So the focus stays there
  // until `toggle` has locked the line.
  fn press(event: PointerEvent) {
    if not (line.is_locked or is_in_field) { event.prevent_default() }
  }

  // A press here may leave a typed price, which locks the line before the click comes. The key then
  // replaces the button, so that the same press doesn't go on to unlock it.
  <button
    key={line.is_locked}
    id="lock-{line.id}"
    class="ghost icon small lock"
    aria-label="Lock {line.item.name}"
    aria-pressed={line.is_locked}
    data-tip={if line.is_locked { "Unlock this price" } else { "Lock this price" }}
    data-has-entry-rule={not line.is_locked}
    on.mousedown={press(event)}
    on.click={toggle()}
  >
    <Icon name={if line.is_locked { icons.lock } else { icons.lock_open }}/>
  </button>
}

pub view StepsChoice() {
  <div class="steps">
    <span id="steps-label" class="muted">"Price steps"</span>
    <div class="segmented" role="group" aria-labelledby="steps-label">
      for choice in Steps.all {
        <button
          class="small"
          aria-pressed={desk.open_quote.steps == choice}
          on.click={desk.apply(:set_steps(choice))}
        >
          {choice.label}
        </button>
      }
    </div>
  </div>
}
