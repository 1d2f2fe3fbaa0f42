// Follows what's typed in the field that has the focus, until the browser reports a change or the
// focus moves. The text can't tell whether there's an entry, since she may have typed out the very
// figure that was there, or taken all of her typing back with Ctrl+Z.
import browser

// The browser takes back a run of keys as one step, and starts another if the caret is moved. It
// may start more than are counted here, which errs toward changing nothing. `run_end` is the
// selection that the run's last key left, or none if the next key starts a new run.
data Typing { steps: Int = 0, steps_undone: Int = 0, run_end: (Int?, Int?)? = none }

var current: Typing? = none

// A reload asks first from the first key on, even if that's been taken back, since asking is cheap.
pub live has_begun = @current is not none

// Whether Ctrl+Z has left any of it, which is what makes it an entry.
pub live any_stands = @current is some(it) and it.steps > it.steps_undone

// A field's own `on.input` won't do, since Stet would put the field's value back after each key.
pub fn watch_typing() {
  document.on_beforeinput(event => {
    keep_undo_in_field(event)
    begin_key(event)
  })

  document.on_input(event => count_key(event))
  document.on_change(event => if is_at_focus(event) { forget() })
  document.on_focusout(_ => forget())

  // A field that closes with its dialog is never left, but the focus does arrive somewhere else.
  document.on_focusin(_ => forget())
}

fn forget() { @current = none }

// For a field whose typing has just taken effect, so that it doesn't do so again as it's left.
pub fn reset_steps() { @current = @current.map(_ => Typing {}) }

fn begin_key(event: Event) {
  typing = @current else Typing {}
  has_moved = is_at_focus(event) and typing.run_end != selection_in(event)
  @current = if has_moved { Typing { ..typing, run_end: none } } else { typing }
}

fn count_key(event: Event) {
  if not is_at_focus(event) { return }
  typing = @current else return
  @current = match event.as<InputEvent>()?.input_type else "" {
    // These go on into typing that has already taken effect, which isn't counted.
    "historyUndo" => typing.stepped_back(1)
    "historyRedo" => typing.stepped_back(-1)
    else => typing.with_key(selection_in(event))
  }
}

fn Typing.stepped_back(self, count: Int) -> Typing {
  Typing { steps: @steps, steps_undone: max(0, @steps_undone + count), run_end: none }
}

fn Typing.with_key(self, selection: (Int?, Int?)) -> Typing {
  steps = if @run_end is none { max(0, @steps - @steps_undone) + 1 } else { @steps }
  Typing { steps, steps_undone: 0, run_end: selection }
}

// A finger on the track sends the slider's events while the focus is still in a field.
fn is_at_focus(event: Event) -> Bool { event.target?.as<Element>() == document.active_element }

fn selection_in(event: Event) -> (Int?, Int?) {
  field = event.target?.as<HTMLInputElement>() else return (none, none)
  (field.selection_start, field.selection_end)
}

// A browser has one undo list for all of a page's fields, so a Ctrl+Z too many would go on to put
// back the old text of an entry that has taken effect. A form's fields are all still unfinished.
fn keep_undo_in_field(event: InputEvent) {
  field = event.target?.as<Element>() else return
  is_elsewhere = not is_at_focus(event) and field.closest("dialog") is none
  if is_elsewhere and event.input_type.starts_with("history") { event.prevent_default() }
}
