// A browser leaves a field as a button goes down, and clicks only what's under the pointer as it
// comes up. An entry that took effect in between could move the button away. So here the field is
// left as the button comes up, when the browser has already chosen what to click.
import browser
import widgets/toasts

// A browser sends no mousedown from an unavailable button, so the entry can't be held back for one.
// It may be just what makes the button available, so `unavailable_at` has where the button was.
data Press { button: HTMLButtonElement, unavailable_at: DOMRect? }

// The press that's under way, if it began with the focus in a field.
var current: Press? = none

// A button that deals with unfinished entries by itself says `data-has-entry-rule={true}`.
pub fn keep_presses() {
  document.on_pointerdown(event => @current = press_of(event))
  document.on_mousedown(event => {
    // A browser may give a tap to a button that the finger only came near.
    @current = press_of(event)
    if @current is not none { event.prevent_default() }
  })

  document.on_mouseup(event => release(event))
}

fn press_of(event: MouseEvent) -> Press? {
  if event.button != 0 or document.active_element?.as<HTMLInputElement>() is none { return none }
  button = try button_under(event)
  if button.get_attribute("data-has-entry-rule") == "true" { return none }
  Press {
    button,
    unavailable_at: if button.disabled { button.get_bounding_client_rect() } else { none },
  }
}

fn button_under(event: MouseEvent) -> HTMLButtonElement? {
  event.target?.as<Element>()?.closest("button")
}

fn release(event: MouseEvent) {
  Press { button, unavailable_at } = @current.take() else return
  if button_under(event) == button {
    finish_entry(button)
  } else if unavailable_at is some(box) and is_within(event, box) {
    click_moved(button)
  }
}

fn is_within(event: MouseEvent, box: DOMRect) -> Bool {
  box.left <= event.client_x <= box.right and box.top <= event.client_y <= box.bottom
}

// This is over before the click comes.
action finish_entry(button: HTMLButtonElement) {
  restart if running

  button.focus(focus_visible: false, prevent_scroll: true)

  // The field that was left has its turn during the first wait, and is drawn by the second.
  for _ in 0..2 { await next_draw() }
  if button.disabled or not button.is_connected {
    toasts.show("What you typed changed that button, so the press did nothing.", kind: :warning)
  }
}

// This does nothing if the button is still unavailable.
action click_moved(button: HTMLButtonElement) {
  restart if running

  button.focus(focus_visible: false, prevent_scroll: true)
  await button.click()
}
