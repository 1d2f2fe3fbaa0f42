// The top of the page, with what applies to the quote as a whole.
import icons { Icon }
import unicode
import widgets/dialog
import ../desk
import ../rules/money { Currency }

pub view Masthead() {
  action start_new() {
    skip if running

    if desk.has_work_to_lose() {
      agrees = await dialog.confirm(
        "Start a new quote?",
        detail: "This quote will be replaced. Undo brings it back, until you reload or leave.",
        accept: "Replace it",
        is_destructive: true,
      )
      if not agrees { return }
    }

    desk.start_new()
  }

  <header>
    <h1>"Meet the Customer’s Number"</h1>
    <label>
      "Quote for"
      <input
        placeholder="The customer’s name"
        autocomplete="off"
        value={desk.open_quote.customer}
        on.change={desk.apply(:set_customer(unicode.trim(value)))}
      />
    </label>
    <div class="tools">
      <select
        aria-label="Currency"
        data-tip="This changes the symbol, and converts nothing."
        value={desk.open_quote.currency}
        on.change={desk.apply(:set_currency(value))}
      >
        for currency in Currency.all { <option value={currency.name}>{currency.label}</option> }
      </select>
      <button
        class="ghost icon"
        aria-label="Undo"
        data-tip="Undo"
        disabled={not desk.can_undo}
        on.click={desk.go_back()}
      >
        <Icon name={icons.undo_2}/>
      </button>
      <button
        class="ghost icon"
        aria-label="Redo"
        data-tip="Redo"
        disabled={not desk.can_redo}
        on.click={desk.go_forward()}
      >
        <Icon name={icons.redo_2}/>
      </button>
      <button on.click={start_new()}><Icon name={icons.file_plus}/>"New quote"</button>
    </div>
  </header>
}
