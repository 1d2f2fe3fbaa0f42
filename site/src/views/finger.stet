// Tells whether a finger on the track means to move the total. The browser's slider doesn't ask,
// and jumps to a finger as it lands, even one that goes on to scroll.
import browser

// In pixels. A finger that has moved less than this may only have trembled.
const min_travel = 8.0

type Gesture = lifted | resting(x: F64, y: F64) | drag | scroll

pub helper finger_on_track() {
  var gesture = Gesture.lifted
  pub live is_resting = @gesture is :resting(_, _)
  pub live may_move_total = @gesture is :lifted | :drag

  pub fn touch_down(handle: EventHandle) {
    event = touch_event(handle)

    // The browser won't let a page cancel the touch that stops it coasting after a scroll.
    @gesture = match event.touches {
      [only] if event.cancelable => :resting(only.client_x, only.client_y)
      else => :scroll
    }
  }

  pub fn travel(handle: EventHandle) {
    :resting(x, y) = @gesture else return
    [touch, ..] = touch_event(handle).changed_touches else return
    (across, down) = ((touch.client_x - x).abs(), (touch.client_y - y).abs())
    if max(across, down) >= min_travel {
      @gesture = if across > down { :drag } else { :scroll }
    }
  }

  pub fn scroll() { @gesture = :scroll }

  pub fn lift() { @gesture = :lifted }
}

fn touch_event(handle: EventHandle) -> TouchEvent {
  browser.event_of(handle)?.as<TouchEvent>() else panic("only a touch's handler asks for this")
}
