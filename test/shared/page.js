// The tools that every script has in the page. chromium.py runs this first.

const texts = selector => [...document.querySelectorAll(selector)].map(it => it.textContent)

const clickOn = selector => document.querySelector(selector).click()

function clickButton(label) {
  const buttons = [...document.querySelectorAll("button")]
  buttons.find(button => (button.ariaLabel ?? button.textContent) == label).click()
}

// It sends the events that a person's typing, sliding or choosing would.
function setField(selector, value) {
  const field = document.querySelector(selector)
  field.value = value
  for (const kind of ["input", "change"]) field.dispatchEvent(new Event(kind, { bubbles: true }))
}

// Calls `note` with the object and the arguments, before each call of one of the browser's methods.
function overhear(type, method, note) {
  const original = type.prototype[method]
  type.prototype[method] = function (...values) {
    note(this, ...values)
    return original.apply(this, values)
  }
}

// Returns a list that gains each sound as it's started, along with any details that are asked for.
function overhearSounds(detailsOf = () => ({})) {
  const sounds = []
  overhear(AudioBufferSourceNode, "start", (source, start) => {
    sounds.push({ source, start, ...detailsOf(source) })
  })
  return sounds
}

// A sound as JSON, with what sounds.py needs to name it.
function describe({ source, ...details }) {
  return { ...details, seconds: source.buffer.duration, speed: source.playbackRate.value }
}

// Sends the outcome of a promise to `report_from`.
function postReport(report) {
  report
    .catch(error => ({ error: error.stack }))
    .then(result => fetch("/report", { method: "POST", body: JSON.stringify(result) }))
}
