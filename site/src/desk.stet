// The quote that's open. It's saved in the browser at each change.
import storage
import ./rules/sample { sample_quote }

live saved = storage.slot("quote", sample_quote())

pub live quote = @saved.value
pub live deal = @quote.deal()

pub fn money(cents: Int) -> Text { @quote.currency.show(cents) }
