// The quote that's open. It's saved in the browser at each change.
import storage
import widgets/toasts
import ./rules/quote { Change, Refusal, max_lines }
import ./rules/sample { sample_quote }

live saved = storage.slot("quote", sample_quote())

pub live open_quote = @saved.value
pub live deal = @open_quote.deal()

pub fn show(cents: Int) -> Text { @open_quote.currency.show(cents) }

// Makes a change, or tells the person why it can't be made.
pub fn apply(change: Change) {
  @saved.change(it => it.apply(change)) catch refusal {
    toasts.show(explain(refusal), kind: :warning)
  }
}

pub fn explain(refusal: Refusal) -> Text {
  match refusal {
    :no_such_line => "That line is no longer in the quote."
    :too_many_lines => "A quote can have up to {max_lines} lines."
    :locked(price) =>
      "That would move a price that’s locked at {show(price)}. Unlock the line first."
    :under_floor(floor) => "That’s under this line’s floor of {show(floor)}."
    :over_list(list) => "That’s over this line’s list price of {show(list)}."
  }
}
