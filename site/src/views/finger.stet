// Tells whether a finger on the track means to move the total. The browser's slider doesn't ask,
// and jumps to a finger as it lands, even one that goes on to scroll.
import browser
import ./entries { finish_entry, leave_field }

// In pixels. A finger that has moved less than this may only have trembled.
const min_travel = 8.0

type Gesture = lifted | resting(x: F64, y: F64) | drag | scroll

// It sends `on.move` each of the slider's positions that she meant, by finger or otherwise.
pub helper finger_on_track(on.move: Int) {
  var gesture = Gesture.lifted
  live may_move = @gesture is :lifted | :drag

  // Where the slider jumped to under a resting finger, in case that turns out to be a tap.
  var held_back: Int? = none

  pub fn slide_to(position: Int) {
    if @may_move { on.move(position) } else { @held_back = position }
  }

  pub fn touch_down(handle: EventHandle) {
    event = touch_event(handle)
    @held_back = none

    // The browser won't let a page cancel the touch that stops it coasting after a scroll.
    @gesture = match event.touches {
      [only] if event.cancelable => :resting(only.client_x, only.client_y)
      else => :scroll
    }
  }

  pub fn travel(handle: EventHandle) {
    if @gesture is :resting(x, y) and touch_event(handle).changed_touches is [touch, ..] {
      (across, down) = ((touch.client_x - x).abs(), (touch.client_y - y).abs())
      if max(across, down) >= min_travel {
        @gesture = if across > down { :drag } else { :scroll }
      }
    }

    // The slider's next position comes in an event of its own, so there's no need to wait.
    if @may_move { leave_field(slider_of(handle)) }
  }

  pub fn lift(handle: EventHandle) {
    is_tap = @gesture is :resting(_, _)
    @gesture = :lifted
    if not is_tap { return }
    await finish_entry(slider_of(handle))
    if @held_back is some(position) { on.move(position) }
  }

  pub fn scroll() { @gesture = :scroll }

  pub fn cancel() { @gesture = :lifted }
}

fn touch_event(handle: EventHandle) -> TouchEvent {
  browser.event_of(handle)?.as<TouchEvent>() else panic("only a touch's handler asks for this")
}

fn slider_of(handle: EventHandle) -> HTMLElement {
  touch_event(handle).target?.as<HTMLElement>() else panic("the touch began on the slider")
}
