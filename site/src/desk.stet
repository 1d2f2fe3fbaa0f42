// The quote that's open, and its history. It's saved in the browser at each change.
import storage
import extra/undo { History }
import widgets/toasts
import ./rules/offer { max_offers }
import ./rules/quote { Aim, Change, Quote, Refusal, max_lines }
import ./rules/sample { sample_quote }

var history = History<Quote>.new(max_steps: 200)

// Whether the newest step in the history is a drag that's still going on.
var is_dragging = false

// If another tab changes the quote, an Undo here would erase that tab's work.
live saved = storage.slot("quote", sample_quote(), on.outside_change: forget_history())

pub live open_quote = @saved.value
pub live deal = @open_quote.deal()
pub live is_unreadable = @saved.is_unreadable
pub live can_undo = @history.can_undo()
pub live can_redo = @history.can_redo()

pub fn show(cents: Int) -> Text { @open_quote.currency.show(cents) }

// Makes a change, or fails with a Refusal.
pub fn try_apply(change: Change) {
  if save(change) is some(before) { @history.record(before) }
  end_drag()
}

// Makes a change, or tells the person why it can't be made.
pub fn apply(change: Change) {
  try_apply(change) catch refusal { toasts.show(explain(refusal), kind: :warning) }
}

// Makes a change that she chose for this very quote, unless another tab has since altered it.
pub fn apply_as_seen(seen: Quote, change: Change) {
  @saved.read_again()
  if @open_quote == seen {
    apply(change)
  } else {
    toasts.show(explain(:out_of_date), kind: :warning)
  }
}

// Each move is saved, so an interrupted drag loses nothing, but the whole drag is one step to undo.
pub fn drag_to(aim: Aim) {
  before = save(:set_aim(aim)) else return
  if not @is_dragging { @history.record(before) }
  @is_dragging = true
}

pub fn end_drag() { @is_dragging = false }

// Returns the quote as it was before, or none if the change made no difference.
fn save(change: Change) -> Quote? {
  before = @saved.change(it => {
    unchanged = copy it
    it.apply(change)
    unchanged
  })

  if before == @saved.value { none } else { before }
}

// An untouched sample is no loss, since it can be opened again.
pub fn has_work_to_lose() -> Bool {
  is_empty = @open_quote.lines.is_empty() and @open_quote.offers.is_empty()
  not is_empty and @open_quote != her_sample()
}

// Her currency and her approval limits carry over to the next quote.
pub fn start_new() {
  replace_with(Quote(currency: @open_quote.currency, policy: @open_quote.policy))
  toasts.show("Started a new quote. Undo brings the last one back.")
}

pub fn open_sample() { replace_with(her_sample()) }

fn her_sample() -> Quote {
  sample_quote(currency: @open_quote.currency, policy: @open_quote.policy)
}

fn replace_with(next: Quote) {
  if next == @open_quote { return }
  @history.record(@open_quote)
  @saved.set(next)
  end_drag()
}

pub fn go_back() {
  var restored = copy @open_quote
  if @history.undo(edit restored) { @saved.set(restored) }
  end_drag()
}

pub fn go_forward() {
  var restored = copy @open_quote
  if @history.redo(edit restored) { @saved.set(restored) }
  end_drag()
}

fn forget_history() {
  @history.clear()
  end_drag()
}

pub fn explain(refusal: Refusal) -> Text {
  match refusal {
    :no_such_line => "That line is no longer in the quote."
    :too_many_lines => "A quote can have up to {max_lines} lines."
    :locked(price) =>
      "That would move a price that’s locked at {show(price)}. Unlock the line first."
    :under_floor(floor) => "That’s under this line’s floor of {show(floor)}."
    :over_list(list) => "That’s over this line’s list price of {show(list)}."
    :over_sent(price, list) if list < price =>
      "That’s over this line’s sent price of {show(price)}, and its list price of {show(list)}."
    :over_sent(price, _) => "That’s over this line’s sent price of {show(price)}."
    :floor_over_sent(name, price) =>
      "That would leave the floor of {name} over its sent price of {show(price)}."
    :locked_over_sent(name, price) =>
      "That would leave {name} locked over its sent price of {show(price)}. Unlock the line first."
    :no_lines => "There are no lines to send."
    :too_many_offers => "A quote can have up to {max_offers} offers."
    :already_sent => "These lines, quantities and prices are your last offer."
    :no_offer => "There’s no offer to take back."
    :out_of_date => "The quote has just changed, so nothing was done. Look at it again."
  }
}
