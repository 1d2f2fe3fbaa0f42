// The controls that steer a revision: each line's priority, price and lock, and the size of the
// steps.
import icons { Icon }
import ../desk { show }
import ../rules/line { Line, Priority }
import ../rules/steps { Steps }
import ./amount_field { AmountField }

pub view PriorityChoice(line: Line) {
  <select
    aria-label="When to discount {line.item.name}"
    value={line.item.priority}
    on.change={desk.apply(:set_priority(line.id, value))}
  >
    for priority in Priority.all { <option value={priority.name}>{priority.label}</option> }
  </select>
}

pub view UnitPrice(line: Line) {
  step = show(desk.open_quote.steps.size_for(line.item.list))

  <div class="unit-price" class.locked={line.is_locked}>
    <LockButton line={line}/>
    <AmountField
      class="price"
      aria-label="Unit price of {line.item.name}"
      data-tip={
        if line.is_locked {
          "Unlock it to change it."
        } else {
          "Moves in steps of {step}. Type a price to lock it there."
        }
      }
      readonly={line.is_locked}
      amount={line.price}
      on.enter={if value is some(price) { desk.apply(:lock_at(line.id, price)) }}
    />
  </div>
}

view LockButton(line: Line) {
  fn toggle() {
    desk.apply(if line.is_locked { :unlock(line.id) } else { :lock(line.id) })
    Window.focus("lock-{line.id}")
  }

  // A press here may leave a typed price, which locks the line before the click comes. The key then
  // replaces the button, so that the same press doesn't go on to unlock it.
  <button
    key={line.is_locked}
    id="lock-{line.id}"
    class="ghost icon small lock"
    aria-label="Lock {line.item.name}"
    aria-pressed={line.is_locked}
    data-tip={if line.is_locked { "Unlock this price" } else { "Lock this price" }}
    on.click={toggle()}
  >
    <Icon name={if line.is_locked { icons.lock } else { icons.lock_open }}/>
  </button>
}

pub view StepsChoice() {
  <div class="steps">
    <span id="steps-label" class="muted">"Price steps"</span>
    <div class="segmented" role="group" aria-labelledby="steps-label">
      for choice in Steps.all {
        <button
          class="small"
          aria-pressed={desk.open_quote.steps == choice}
          on.click={desk.apply(:set_steps(choice))}
        >
          {choice.label}
        </button>
      }
    </div>
  </div>
}
