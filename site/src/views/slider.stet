// The slider that drags the total, over a track that shows how far it can go.
import ../desk { show }
import ../rules/line { highest_total, lowest_total }
import ../rules/quote { Aim }
import ../rules/scale { Scale, scale_for }
import ./finger { finger_on_track }

pub view TotalSlider() {
  live ruler = scale_for(desk.open_quote)
  live lowest = lowest_total(desk.open_quote.lines)
  live highest = highest_total(desk.open_quote.lines)
  live threshold = max(desk.open_quote.approval_threshold(), @lowest)

  <div class="slider">
    <div class="track" aria-hidden="true">
      <div class="zone own"></div>
      <div class="zone manager" style.width="{@ruler.percent_at(@threshold)}%"></div>
      <div class="zone beyond" style.width="{@ruler.percent_at(@lowest)}%"></div>
      if @highest < desk.deal.list {
        <div class="zone beyond above" style.left="{@ruler.percent_at(@highest)}%"></div>
      }
      if desk.open_quote.target is some(target) { <Flag ruler={@ruler} target={target}/> }
    </div>
    <Handle ruler={@ruler}/>
  </div>
  <div class="under-track">
    <Legend lowest={@lowest} highest={@highest} threshold={@threshold}/>
    <div class="aims" role="group" aria-label="Move your total">
      <AimButton
        aim={:their_number}
        label="Go to their number"
        disabled={desk.open_quote.target is none}
      />
      <AimButton aim={:own_limit} label="Stop short of approval"/>
      <AimButton
        aim={:ceilings}
        label={
          if desk.open_quote.offers.is_empty() { "Back to list" } else { "Back to last offer" }
        }
      />
    </div>
  </div>
}

view Handle(ruler: Scale) {
  live finger = finger_on_track(on.move: desk.drag_to(ruler.aim_at(value, desk.open_quote)))

  <input
    type="range"
    aria-label="Drag your total"
    aria-valuetext={show(desk.deal.total)}
    min="0"
    max={ruler.notches}
    value={ruler.handle_position(desk.open_quote)}
    on.input={@finger.slide_to(value)}
    on.pointerdown={desk.end_drag()}
    on.blur={desk.end_drag()}
    on.touchstart={@finger.touch_down(event.handle)}
    on.touchmove={@finger.travel(event.handle)}
    on.touchend={await @finger.lift(event.handle)}
    on.pointercancel={@finger.scroll()}
    on.touchcancel={@finger.cancel()}
  />
}

// Marks their number, with a line from it to the total if there's still a gap.
view Flag(ruler: Scale, target: Int) {
  at = ruler.percent_at(target)
  gap = max(0.0, ruler.percent_at(desk.deal.total) - at)

  <div class="flag" style.left="{at}%" style.width="{gap}%"></div>

  // The label shifts by its own share of the way, so it never hangs over either end.
  <span class="flag-label" style.left="{at}%" style.translate="{-at}%">
    if ruler.covers(target) { "Their number" } else { "Their number is off the scale" }
  </span>
}

view Legend(lowest: Int, highest: Int, threshold: Int) {
  reaches_list = highest == desk.deal.list

  <ul class="legend">
    if lowest > 0 {
      <li><i class="beyond"></i>"Out of reach under " <b>{show(lowest)}</b></li>
    }
    if threshold > highest {
      extent = if reaches_list { "even at list," } else { "up to" }
      <li><i class="manager"></i>"Needs approval {extent} " <b>{show(highest)}</b></li>
    } else {
      if threshold > lowest {
        <li><i class="manager"></i>"Needs approval under " <b>{show(threshold)}</b></li>
      }
      extent = if reaches_list { "up to list," } else { "up to" }
      <li><i class="own"></i>"Your call {extent} " <b>{show(highest)}</b></li>
    }
  </ul>
}

view AimButton(aim: Aim, label: Str, disabled: Bool = false) {
  <button
    class="small"
    disabled={disabled}
    aria-pressed={desk.open_quote.aim == aim and not disabled}
    on.click={desk.apply(:set_aim(aim))}
  >
    {label}
  </button>
}
