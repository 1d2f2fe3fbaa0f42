// The form that adds a line, or changes or removes one.
import widgets/dialog
import ../desk
import ../rules/line { Line, Priority }
import ../rules/quote { Change }
import ../rules/typed_item { Field, TypedItem, as_typed }
import ./unsaved { AskBeforeLeaving }

// `line` is as it was when the form opened, or none for a new one.
pub view LineForm(line: Line?, on.close) {
  live untouched = if line is some(opened) { as_typed(opened.item) } else { TypedItem {} }
  var typed = @untouched
  var problem: Text? = none

  fn submit() {
    item = @typed.item(desk.open_quote.currency) catch mistake {
      @problem = mistake.message
      Window.focus("typed-{mistake.field.name}")
      return
    }

    finish(if line is some(opened) { :replace(opened.id, item) } else { :add([item]) })
  }

  fn finish(change: Change) {
    if line is some(opened) and not is_current(opened) {
      @problem = "Another tab has changed this line. Cancel, and look at it again."
      return
    }

    desk.try_apply(change) catch refusal {
      @problem = desk.explain(refusal)
      return
    }

    on.close()
  }

  // A stray click outside this kind of dialog doesn't close it, so it can't lose a half-filled
  // form.
  <dialog.AlertDialog aria-labelledby="line-form-title" on.close={on.close()}>
    <form on.submit={submit()}>
      <h2 id="line-form-title">
        if line is none { "New line" } else { "Edit line" }
      </h2>
      <label>
        "Item name" <input id="typed-item" autocomplete="off" value={edit @typed.name}/>
      </label>
      <div class="pairs">
        <NumberField field={:quantity} hint="How many they’re buying" text={edit @typed.quantity}/>
        <NumberField field={:list} hint="What you quoted for one" text={edit @typed.list}/>
        <NumberField field={:cost} hint="What one costs you" text={edit @typed.cost}/>
        <NumberField field={:floor} hint="The lowest price allowed" text={edit @typed.floor}/>
      </div>
      <label>
        "When to discount it"
        <select value={edit @typed.priority}>
          for priority in Priority.all { <option value={priority.name}>{priority.label}</option> }
        </select>
      </label>
      if @problem is some(message) { <p class="alert danger problem" role="alert">{message}</p> }
      <footer>
        if line is some(opened) {
          <button type="button" class="ghost remove" on.click={finish(:remove(opened.id))}>
            "Remove"
          </button>
        }
        <button type="button" on.click={on.close()}>"Cancel"</button>
        <button class="primary">"Save"</button>
      </footer>
    </form>
  </dialog.AlertDialog>
  if @typed != @untouched { <AskBeforeLeaving/> }
}

fn is_current(opened: Line) -> Bool {
  desk.open_quote.lines.any(line => line.id == opened.id and line.item == opened.item)
}

view NumberField(field: Field, hint: Str, edit text: Text) {
  <label>
    {field.label}
    <input id="typed-{field.name}" inputmode="decimal" autocomplete="off" value={edit @text}/>
    <small>{hint}</small>
  </label>
}
