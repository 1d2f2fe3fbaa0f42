// A field for an amount of money, which takes effect at Enter or when it's left.
import widgets/toasts
import ../desk
import ../rules/money { Total }
import ./typing

// It sends none if it's left blank. Text that isn't an amount is turned down, so that the field
// never goes on showing a figure that the quote doesn't have.
pub view AmountField(amount: Total?, on.enter: Total?, ...input) {
  live shown = amount.map(cents => money.grouped(cents)) else ""

  fn enter(text: Str) {
    typing.reset_steps()
    if text.is_blank() {
      on.enter(none)
      return
    }

    currency = desk.open_quote.currency
    cents = currency.read(text) catch misreading {
      message = match misreading {
        :not_an_amount => "“{text}” isn’t an amount. Write one like 1,250.00 or 48.5k."
        :other_currency => currency.explain_other("“{text}”")
      }

      toasts.show(message, kind: :warning)
      return
    }

    on.enter(cents)
  }

  // The browser reports no change if she types just what was there, but she means it all the same.
  fn enter_if_retyped(text: Str) {
    if typing.any_stands and text == @shown { enter(text) }
  }

  <input
    inputmode="decimal"
    autocomplete="off"
    value={@shown}
    on.change={enter(value)}
    on.keydown.enter={enter_if_retyped(value)}
    on.blur={enter_if_retyped(value)}
    ...
  />
}
