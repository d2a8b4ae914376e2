// A button that plays a card, a bar or a find. The survey or a search may put another in its place
// at any moment, so a click only counts if the press that began it was on the same one.
import ../subject { Subject }
import ../tally { Handful }
import ../tune { Tune }

// Not every browser counts taps, so a click this soon and this near is a double click's second too.
const double_click_time = 500ms
const double_click_pixels = 20.0

// `near` is the tune that was surveyed. The same trial is a new offer in another survey.
pub type Offer = trial(tune: Tune, near: Tune) | find(handful: Handful, subject: Subject)

var under_pointer: Offer? = none
var last_click: (PointerEvent, MonotonicTime)? = none

// The page calls this for a press on anything else.
pub fn forget_press() {
  @under_pointer = none
  @last_click = none
}

pub view OfferButton(offer: Offer, on.play, children: view(), ...button) {
  // The space bar only clicks as it's let go.
  var under_key: Offer? = none

  // A click that comes from a key or a screen reader has no count.
  fn click(event: PointerEvent) {
    pressed = if event.click_count == 0 { @under_key.take() else offer } else { @under_pointer }
    if pressed != offer or is_second(event) { return }
    @last_click = (event, Clock.monotonic())
    on.play()
  }

  <button
    on.pointerdown={
      event.stop_propagation()
      @under_pointer = offer
    }
    on.keydown.space={if not event.repeat { @under_key = offer }}
    on.blur={@under_key = none}
    on.click={click(event)}
    ...
  >
    children()
  </button>
}

fn is_second(click: PointerEvent) -> Bool {
  if click.click_count != 1 { return click.click_count > 1 }
  (first, time) = @last_click else return false
  apart = max((click.client_x - first.client_x).abs(), (click.client_y - first.client_y).abs())
  Clock.monotonic() - time < double_click_time and apart < double_click_pixels
}
