// Follows what's typed in a field, to tell whether Ctrl+Z has taken all of it back. The text can't
// tell, since she may have typed out the very figure that was there.
import browser

pub helper typing_in_field() {
  // The browser takes back a run of keys as one step, and starts another if the caret is moved. It
  // may start more than are counted here, which errs toward changing nothing.
  var steps = 0
  var steps_undone = 0

  // The selection that the run's last key left, or none if the next key starts a new run.
  var run_end: (Int?, Int?)? = none

  pub live any_stands = @steps > @steps_undone

  // An `on.input` handler won't do, since Stet would put the field's value back after each key.
  pub fn watch(field: HTMLInputElement) {
    field.on_beforeinput(_ => if @run_end != selection_in(field) { @run_end = none })
    field.on_input(event => note(event.as<InputEvent>()?.input_type else "", field))
  }

  fn note(input_type: Str, field: HTMLInputElement) {
    match input_type {
      // These go on into typing that has already taken effect, which isn't counted.
      "historyUndo" => step_through(1)
      "historyRedo" => step_through(-1)
      else => {
        if @run_end is none { @steps = max(0, @steps - @steps_undone) + 1 }
        @steps_undone = 0
        @run_end = selection_in(field)
      }
    }
  }

  fn step_through(back: Int) {
    @steps_undone = max(0, @steps_undone + back)
    @run_end = none
  }

  pub fn forget() {
    @steps = 0
    @steps_undone = 0
    @run_end = none
  }
}

fn selection_in(field: HTMLInputElement) -> (Int?, Int?) {
  (field.selection_start, field.selection_end)
}

// A browser has one undo list for all of a page's fields, so a Ctrl+Z too many would go on to put
// back the old text of an entry that has taken effect. A form's fields are all still unfinished.
pub fn keep_undo_in_field() {
  document.on_beforeinput(event => {
    field = event.target?.as<Element>() else return
    is_elsewhere = field != document.active_element and field.closest("dialog") is none
    if is_elsewhere and event.input_type.starts_with("history") { event.prevent_default() }
  })
}
