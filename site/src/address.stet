// Keeps the tune in the page's address, so that it outlasts a reload and can be shared.
import browser
import router
import widgets/toasts
import ./link
import ./session

// Safari limits how often the address may change, and a slider would pass that limit.
const settling_time = 400ms

task open_linked_tune {
  text = router.query("tune") else return
  if link.read_tune(text) is some(tune) {
    session.open(tune)
  } else {
    toasts.show("That link's tune couldn't be read, so here's another.", kind: :warning)
  }
}

task follow_tune {
  restart on session.tune

  await sleep(settling_time)
  update_address()
}

fn update_address() { router.replace("?tune={link.write(session.tune)}") }

pub action copy_link() {
  skip if running

  update_address()
  if await Clipboard.write(window.location.href) {
    toasts.show("The link to this tune is copied.", kind: :success)
  } else {
    toasts.show("This browser wouldn't copy it, but the address bar has the link.", kind: :warning)
  }
}
