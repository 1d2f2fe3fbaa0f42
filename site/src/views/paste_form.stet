// The form that adds lines from a spreadsheet's rows.
import widgets/dialog
import ../desk { show }
import ../rules/sheet { Items }
import ./unsaved { AskBeforeLeaving }

type Reading = items(Items) | problem(Text)

fn reading_of(text: Str) -> Reading {
  items = sheet.read(text, desk.open_quote.currency) catch e { return :problem(e.message) }
  :items(items)
}

pub view PasteForm(on.close) {
  var text = ""
  var refusal: Text? = none
  live reading: Reading = if @refusal is some(message) {
    :problem(message)
  } else {
    reading_of(@text)
  }

  fn submit() {
    :items(items) = @reading else return
    desk.try_apply(:add(items)) catch e {
      @refusal = desk.explain(e)
      return
    }

    on.close()
  }

  <dialog.AlertDialog class="paste" aria-labelledby="paste-title" on.close={on.close()}>
    <form on.submit={submit()}>
      <h2 id="paste-title">"Paste lines from a spreadsheet"</h2>
      <p class="muted">
        "The columns are " <b>"Item, Quantity, List price, Cost, Floor"</b> " and, if you like, "
        <b>"Priority"</b>
        ". Under those headings they can come in any order. Amounts are for one unit."
      </p>
      <textarea
        aria-label="Rows"
        wrap="off"
        spellcheck="false"
        placeholder="Desk lamp, 12, 89.00, 41.00, 70.00, First"
        value={edit @text}
        on.input={@refusal = none}
      ></textarea>
      <p class="reading" class.danger={@reading is :problem(_)} role="status">
        {describe(@reading)}
      </p>
      <footer>
        <button type="button" on.click={on.close()}>"Cancel"</button>
        <button class="primary" disabled={@reading is not :items([_, ..])}>
          "Add these lines"
        </button>
      </footer>
    </form>
  </dialog.AlertDialog>
  if not @text.is_blank() { <AskBeforeLeaving/> }
}

fn describe(reading: Reading) -> Text {
  match reading {
    :problem(message) => message
    :items([]) => "No lines yet."
    :items(items) => {
      at_list = sheet.list_total(items)
      "{items.size.with_noun("line", "lines")}, coming to {show(at_list)} at list."
    }
  }
}
