// Keeps the tune in the page's address, so that it outlasts a reload and can be shared.
import browser
import router
import widgets/toasts
import ./link
import ./session

// Safari lets the address change 100 times in 30 seconds, and a slider would pass that. So each
// change costs this much time, and only has to wait once a burst has run up a debt.
const change_cost = 500ms
const most_debt = 15s

var paid_off_at = Clock.monotonic()

// The tune that the address opens. A damaged link is left there until the tune is changed.
var kept = session.tune

task open_linked_tune {
  text = router.query("tune") else return
  if link.read_tune(text) is some(tune) {
    session.open(tune)
    @kept = tune
  } else {
    toasts.show("That link's tune couldn't be read, so here's another.", kind: :warning)
  }
}

task follow_tune {
  restart on session.tune

  if session.tune == @kept { return }
  debt = @paid_off_at - Clock.monotonic()
  if debt > most_debt { await sleep(debt - most_debt) }
  update_address()
}

fn update_address() {
  router.replace("?tune={link.write(session.tune)}")
  @kept = session.tune
  @paid_off_at = max(@paid_off_at, Clock.monotonic()) + change_cost
}

pub action copy_link() {
  skip if running

  update_address()
  if await Clipboard.write(window.location.href) {
    toasts.show("The link to this tune is copied.", kind: :success)
  } else {
    toasts.show("This browser wouldn't copy it, but the address bar has the link.", kind: :warning)
  }
}
