// Runs before the page, for ../speaker.py. It takes each of `steps`, notes every sound that's
// started, and posts its report.
const sounds = []
const outputs = new Map()
const dampings = new Map()
const places = []

// The page's clock only moves when a step says, so a slow machine hears the same rhythm.
const timers = new Map()
let now = 0
let last_timer = 0
performance.now = () => now
window.clearTimeout = id => timers.delete(id)
window.setTimeout = (ring, delay = 0) => {
  timers.set(++last_timer, { ring, due: now + Math.max(delay, 0) })
  return last_timer
}

async function wait(milliseconds) {
  const end = now + milliseconds
  for (;;) {
    await scheduler.postTask(() => {}, { priority: "background" })
    const [id, timer] = [...timers].sort((a, b) => a[1].due - b[1].due)[0] ?? []
    if (!timer || timer.due > end) break
    timers.delete(id)
    now = Math.max(now, timer.due)
    timer.ring()
  }
  now = end
}

// The sound card's clock keeps pace with the page's, until a step changes its speed.
let card = { speed: 1, since: 0, reading: 0 }
const cardTime = () => card.reading + (now - card.since) * card.speed

// Notes when, by the page's clock, each sound began that the card has reached.
function noteBeginnings() {
  for (const sound of sounds) {
    if (sound.start * 1000 >= cardTime() || sound.is_withdrawn) continue
    sound.began ??= card.since + (sound.start * 1000 - card.reading) / card.speed
  }
}

function setSpeed(speed) {
  noteBeginnings()
  card = { speed, since: now, reading: cardTime() }
}

// As for a phone call. The page can't resume its sound until that's over.
let isInterrupted = false

// This has the real nodes, on that clock. Like a real one, it may be silent until it's resumed.
window.AudioContext = class extends OfflineAudioContext {
  constructor() { super(2, 1, 44100) }
  get currentTime() { return cardTime() / 1000 }
  get state() { return this.isResumed && !isInterrupted ? "running" : "suspended" }
  async resume() { this.isResumed = true }
}

// The steps are taken for a person's, so sound is allowed.
Object.defineProperty(navigator.userActivation, "hasBeenActive", { value: true })

// A worker doesn't keep that clock, so the page has to do without.
delete window.Worker

function overhear(type, method, note) {
  const original = type.prototype[method]
  type.prototype[method] = function (...values) {
    note(this, ...values)
    return original.apply(this, values)
  }
}

overhear(AudioNode, "connect", (node, to) => outputs.set(node, [...outputs.get(node) ?? [], to]))
overhear(AudioParam, "setTargetAtTime", (gain, level, time) => {
  if (level == 0) dampings.set(gain, time)
})
overhear(AudioBufferSourceNode, "start", (source, start) => {
  sounds.push({ source, start, sent: source.context.currentTime, asked: now, step: places.length })
})
overhear(AudioScheduledSourceNode, "stop", source => {
  noteBeginnings()
  const sound = sounds.find(sound => sound.source == source)
  sound.is_withdrawn = sound.began === undefined
})

function reachesTheEar(node) {
  return node == node.context.destination || (outputs.get(node) ?? []).some(reachesTheEar)
}

function describe({ source, start, sent, asked, began, step }) {
  return {
    start,
    sent,
    asked,
    began,
    step,
    seconds: source.buffer.duration,
    speed: source.playbackRate.value,
    damped: dampings.get(outputs.get(source)?.[0].gain),
    is_audible: source.context.isResumed && reachesTheEar(source),
  }
}

function place() {
  const text = selector => document.querySelector(selector).textContent
  return {
    time: now,
    total: text("#total").replaceAll(",", ""),
    is_playing: text(".play") == "Pause",
    searched: document.querySelector("#search-outcome")?.textContent,
  }
}

const actions = {
  wait,
  stall(milliseconds) { now += milliseconds },
  card_speed: setSpeed,
  interrupt(isOn) {
    isInterrupted = isOn
    setSpeed(isOn ? 0 : 1)
  },
  click(label) {
    const buttons = [...document.querySelectorAll("button")]
    buttons.find(button => (button.ariaLabel ?? button.textContent) == label).click()
  },
  choose: selector => document.querySelector(selector).click(),
  pick(selector, option) {
    const field = document.querySelector(selector)
    field.value = option
    field.dispatchEvent(new Event("change", { bubbles: true }))
  },
  type(selector, text) {
    const field = document.querySelector(selector)
    field.value = text
    field.dispatchEvent(new InputEvent("input", { bubbles: true }))
  },
}

async function report() {
  await new Promise(loaded => addEventListener("load", loaded))
  while (!document.querySelector(".picks")) await wait(100)
  for (const [action, ...values] of steps) {
    await actions[action](...values)
    await wait(0)
    places.push(place())
  }
  noteBeginnings()
  return { sounds: sounds.filter(sound => !sound.is_withdrawn).map(describe), places }
}

report()
  .catch(error => ({ error: error.stack }))
  .then(result => fetch("/report", { method: "POST", body: JSON.stringify(result) }))
