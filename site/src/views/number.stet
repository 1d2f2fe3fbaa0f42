// The customer's number, beside the total that the quote has reached.
import icons { Icon }
import ../desk { show }
import ../rules/line { lowest_total }
import ../rules/outcome { Outcome, outcome_of }
import ./amount_field { AmountField }
import ./land_exactly { LandExactly }
import ./slider { TotalSlider }

pub view NumberPanel() {
  <section class="panel dark" aria-label="The number">
    <div class="figures">
      <div class="figure">
        <label for="target">"Their number"</label>
        <div class="entry">
          {desk.open_quote.currency.symbol}
          // Leaving this field can bring or remove Land exactly, so Tab goes by way of the verdict.
          <AmountField
            id="target"
            class="target"
            placeholder="Type it"
            amount={desk.open_quote.target}
            on.enter={desk.apply(:set_target(value))}
            on.keydown.tab={Window.focus("verdict")}
          />
        </div>
      </div>
      <div class="figure">
        <span>"Your total " <small>"(drag the handle)"</small></span>
        <strong class="total">{show(desk.deal.total)}</strong>
      </div>
      <Verdict outcome={outcome_of(desk.open_quote)}/>
    </div>
    <TotalSlider/>
  </section>
}

view Verdict(outcome: Outcome) {
  // With a tabindex, it takes the focus when its button goes.
  <div
    id="verdict"
    class="verdict"
    class.short={outcome is :short(_, _)}
    role="status"
    tabindex="-1"
  >
    match outcome {
      :no_number => <Icon name={icons.target}/>
      :short(_, _) => <Icon name={icons.triangle_alert}/>
      else => <Icon name={icons.circle_check}/>
    }
    <h2>{headline(outcome)}</h2>
    <p>{reason(outcome)}</p>
    if desk.open_quote.needs_approval() {
      <span class="sign-off needed">"Needs approval"</span>
    } else {
      <span class="sign-off">"Your call"</span>
    }
    if outcome is :under(_) { <div class="landing"><LandExactly/></div> }
  </div>
}

fn headline(outcome: Outcome) -> Text {
  match outcome {
    :no_number => "What’s their number?"
    :exact => "Met exactly"
    :under(by) | :dragged_under(by) => "Met, and {show(by)} under"
    :already_under(by) => "Already {show(by)} under"
    :short(gap, _) => "Still {show(gap)} over their number"
  }
}

fn reason(outcome: Outcome) -> Text {
  lines = desk.open_quote.lines
  lowered = lines.count(line => line.concession() > 0)
  above_floors = lines.sum(line => line.amount() - line.floor_amount())
  match outcome {
    :no_number => "Type it in, and the prices will come down to meet it."
    :exact if lowered == 0 => "No price has to come down."
    :exact => "That takes {show(desk.deal.concession())} off {lowered.with_noun("line", "lines")}."
    :dragged_under(_) => "That’s more off than they asked for."
    :under(_) => "Prices move in steps, which didn’t land exactly on it."
    :already_under(_) => "No unlocked price has to come down."
    :short(_, :approval) if desk.open_quote.needs_approval() => "Even this total needs approval."
    :short(_, :approval) => "You’ve stopped short of needing your manager."
    :short(_, :choice) => "There’s room for {show(desk.deal.total - lowest_total(lines))} more off."
    :short(_, :floors_and_locks) if above_floors == 0 => "Every line is at its floor."
    :short(_, :floors_and_locks) if lines.all(line => line.is_locked) =>
      "Every line is locked. Locks hold back {show(above_floors)}."
    :short(_, :floors_and_locks) =>
      "Every unlocked line is at its floor. Locks hold back {show(above_floors)}."
  }
}
