// A slider that the page can be scrolled from. A browser's own goes to a finger as soon as it
// lands, before anyone can tell that it has only come to scroll.
import browser

// By the time that a finger has gone this many pixels, a browser has chosen whether to scroll.
const least_drag = 16.0

// An unsure finger has landed, and may yet tap, drag or scroll. `value` is what's under it.
type Finger = lifted | unsure(landing: PointerEvent, value: Int) | dragging | scrolling

pub view Slider(at: Int, on.slide: Int, ...input) {
  var finger = Finger.lifted

  fn land(event: PointerEvent) {
    @finger = if event.touch or event.pen { :unsure(event, at) } else { :lifted }
  }

  fn move(event: PointerEvent) {
    :unsure(landing, _) = @finger else return
    across = (event.client_x - landing.client_x).abs()
    down = (event.client_y - landing.client_y).abs()
    if max(across, down) < least_drag { return }
    @finger = if across > down { :dragging } else { :scrolling }
  }

  fn slide(to: Int) {
    match @finger {
      :lifted | :dragging => on.slide(to)
      :unsure(landing, _) => @finger = :unsure(landing, to)
      :scrolling => {}
    }
  }

  fn lift() {
    if @finger is :unsure(_, tapped) { on.slide(tapped) }
    @finger = :lifted
  }

  <input
    type="range"
    value={at}
    on.input={slide(value)}
    on.pointerdown={land(event)}
    on.pointermove={move(event)}
    on.pointerup={lift()}
    on.pointercancel={@finger = :scrolling}
    on.touchstart={if stops_a_glide(event.handle) { @finger = :scrolling }}
    on.touchend={@finger = :lifted}
    on.touchcancel={@finger = :lifted}
    ...
  />
}

// A touch that catches the page as it glides on after a swipe is one that can't be canceled.
fn stops_a_glide(touch: EventHandle) -> Bool { browser.event_of(touch)?.cancelable == false }
