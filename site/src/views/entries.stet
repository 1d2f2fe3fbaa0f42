// An *entry* is what she has typed in a field. It takes effect at Enter or when the field is left,
// and is unfinished until then. typing.stet says what counts as typing.
//
// The rule is that an entry takes effect before a press or a drag, as if she had pressed Enter
// first. The page keeps it by having the field left at the right moment.
//
// - A mouse on the track leaves the field as it goes down, which is right.
// - A finger on the track never leaves it. So finger.stet calls `leave_field` as a drag sets off,
//   and `finish_entry` before a tap. A scroll calls neither, and the entry stays unfinished.
// - A press on a button leaves it too soon, which `watch_presses` puts right for every button.
//
// There are two exceptions, where finishing the entry first would have a press act on a price that
// she hasn't seen. Both are drawn by `ButtonAsShown`.
//
// - Land exactly does nothing if the entry changes the line or the price that it named.
// - An unlocked line's padlock acts before an entry in another field, which could move its price.
//   An entry in the line's own price locks the line by itself, and the press then does no more.
import browser
import widgets/toasts

// Moves the focus to the control that she's using, with no ring or scroll to show for it.
pub fn leave_field(control: HTMLElement) {
  control.focus(focus_visible: false, prevent_scroll: true)
}

// The field's handler can't run in the middle of this one, so it has its turn during the wait.
pub fn finish_entry(control: HTMLElement) {
  leave_field(control)
  await next_draw()
}

// A browser sends no mousedown from an unavailable button, so the entry can't be held back for one.
// It may be just what makes the button available, so `unavailable_at` has where the button was.
data Press { button: HTMLButtonElement, unavailable_at: DOMRect? }

// The press that's under way, if it has an entry to finish.
var current: Press? = none

// A browser leaves a field as a button goes down, and clicks only what's under the pointer as it
// comes up. An entry that took effect in between could move the button away. So here the field is
// left as the button comes up, when the browser has already chosen what to click.
pub fn watch_presses() {
  document.on_pointerdown(event => @current = press_of(event))
  document.on_mousedown(event => {
    // This looks again, since a browser may give a tap to a button that the finger only came near.
    @current = press_of(event)

    // That keeps the focus where it is.
    if @current is not none or acts_first(event) { event.prevent_default() }
  })

  document.on_mouseup(event => release(event))
}

fn press_of(event: MouseEvent) -> Press? {
  if event.button != 0 or document.active_element?.as<HTMLInputElement>() is none { return none }
  button = try button_under(event)
  if own_field_of(button) is not none { return none }
  Press {
    button,
    unavailable_at: if button.disabled { button.get_bounding_client_rect() } else { none },
  }
}

fn button_under(event: MouseEvent) -> HTMLButtonElement? {
  event.target?.as<Element>()?.closest("button")
}

fn release(event: MouseEvent) {
  Press { button, unavailable_at } = @current.take() else return
  if button_under(event) == button {
    finish_before_click(button)
  } else if unavailable_at is some(box) and is_within(event, box) {
    click_moved(button)
  }
}

fn is_within(event: MouseEvent, box: DOMRect) -> Bool {
  box.left <= event.client_x <= box.right and box.top <= event.client_y <= box.bottom
}

// This is over before the click comes, since waiting for a draw lets no event in.
action finish_before_click(button: HTMLButtonElement) {
  restart if running

  await finish_entry(button)

  // The entry has changed the quote, but only the next draw shows what it did to the button.
  await next_draw()
  if button.disabled or not button.is_connected {
    toasts.show("What you typed changed that button, so the press did nothing.", kind: :warning)
  }
}

// This does nothing if the button is still unavailable.
action click_moved(button: HTMLButtonElement) {
  restart if running

  leave_field(button)
  await button.click()
}

// A button that does only what it showed as it went down. If an entry changes `shown`, the key
// replaces the button, and the browser has nothing left to click. `finish_before_click` notices
// that, and tells her.
//
// If it names its `own_field`, by id, `watch_presses` finishes no entry for it, and says nothing.
// An entry in that field takes effect as the button goes down, in the browser's own way. Any other
// stays unfinished, until the button's handler has acted and moved the focus.
pub view ButtonAsShown(shown: Text, own_field: HtmlName? = none, children: view(), ...button) {
  <button key={shown} data-own-field={own_field} ...>children()</button>
}

fn own_field_of(button: HTMLButtonElement) -> Text? { button.get_attribute("data-own-field") }

fn acts_first(event: MouseEvent) -> Bool {
  button = button_under(event) else return false
  own_field_of(button) is some(id) and document.active_element?.id != id
}
