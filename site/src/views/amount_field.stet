// A field for an amount of money, which takes effect at Enter or when it's left.
import widgets/toasts
import ../rules/money { Total }

// It sends none if it's left blank. Text that isn't an amount is turned down, so that the field
// never goes on showing a figure that the quote doesn't have.
pub view AmountField(amount: Total?, on.enter: Total?, ...input) {
  fn enter(text: Str) {
    if text.is_blank() {
      on.enter(none)
    } else if money.parse(text) is some(cents) {
      on.enter(cents)
    } else {
      toasts.show("“{text}” isn’t an amount. Write one like 1,250.00 or 48.5k.", kind: :warning)
    }
  }

  <input
    inputmode="decimal"
    autocomplete="off"
    value={amount.map(cents => money.grouped(cents)) else ""}
    on.change={enter(value)}
    ...
  />
}
