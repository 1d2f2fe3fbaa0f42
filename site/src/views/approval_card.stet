// Says whether the quote needs a manager, and lets her set the limits that she has been given.
import icons { Icon }
import ../desk { show }
import ../rules/approval { Policy }
import ../rules/money { percent }

pub view ApprovalCard() {
  policy = desk.open_quote.policy
  deal = desk.deal
  is_needed = policy.needs_approval(deal)

  <section class="card approval" class.needed={is_needed} aria-label="Approval">
    <h2 aria-live="polite">
      <Icon name={if is_needed { icons.stamp } else { icons.shield_check }}/>
      if is_needed { "Needs your manager’s approval" } else { "Your call: no approval needed" }
    </h2>
    <div class="measure discount" class.over={policy.is_discount_too_deep(deal)}>
      <strong>"{percent(policy.shown_discount(deal))} discount"</strong>
      <small>"{show(deal.concession())} off list"</small>
      <label>
        if policy.is_discount_too_deep(deal) { "Over your" } else { "At most" }
        <input
          aria-label="Largest discount without approval"
          inputmode="decimal"
          value={policy.max_discount}
          on.change={desk.apply(:set_policy(Policy { ..policy, max_discount: value }))}
        />
        "%"
      </label>
    </div>
    <div class="measure margin" class.over={policy.is_margin_too_thin(deal)}>
      <strong>"{percent(policy.shown_margin(deal))} margin"</strong>
      <small>"{show(deal.profit())} after cost"</small>
      <label>
        if policy.is_margin_too_thin(deal) { "Under your" } else { "At least" }
        <input
          aria-label="Smallest margin without approval"
          inputmode="decimal"
          value={policy.min_margin}
          on.change={desk.apply(:set_policy(Policy { ..policy, min_margin: value }))}
        />
        "%"
      </label>
    </div>
  </section>
}
