// The button that records the quote as the next offer.
import icons { Icon }
import locale
import widgets/dialog
import ../desk { show }

pub view MarkSent() {
  live obstacle = desk.open_quote.why_not_send()

  action mark() {
    skip if running

    seen = copy desk.open_quote
    if seen.needs_approval() {
      has_agreed = await dialog.confirm(
        "Has your manager agreed?",
        detail: "This offer of {show(seen.deal().total)} needs approval.",
        accept: "Yes, mark as sent",
      )
      if not has_agreed { return }
    }

    today = locale.local_date(Clock.now()) else panic("the browser knows its own time zone")
    desk.apply_as_seen(seen, :mark_sent(today))
  }

  <div class="mark-sent">
    <button disabled={@obstacle is not none} aria-describedby="mark-hint" on.click={mark()}>
      <Icon name={icons.mail_check}/>"Mark as sent"
    </button>
    <small id="mark-hint" class="muted" aria-live="polite">
      match @obstacle {
        some(refusal) => "{desk.explain(refusal)}"
        none => "Records it as offer {desk.open_quote.offers.size + 1}. Copying alone doesn’t."
      }
    </small>
  </div>
}
