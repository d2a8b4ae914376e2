// Runs before the page, for ../speaker.py. It takes each of `steps`, notes every sound that's
// started, and posts its report.
const sounds = []
const outputs = new Map()
const dampings = new Map()
const places = []

// The page's clock only moves when a step says, so a slow machine hears the same rhythm.
const timers = new Map()
let now = 0
let last_timer = 0
performance.now = () => now
window.clearTimeout = id => timers.delete(id)
window.setTimeout = (ring, delay = 0) => {
  timers.set(++last_timer, { ring, due: now + Math.max(delay, 0) })
  return last_timer
}

async function wait(milliseconds) {
  const end = now + milliseconds
  for (;;) {
    await scheduler.postTask(() => {}, { priority: "background" })
    const [id, timer] = [...timers].sort((a, b) => a[1].due - b[1].due)[0] ?? []
    if (!timer || timer.due > end) break
    timers.delete(id)
    now = Math.max(now, timer.due)
    timer.ring()
  }
  now = end
}

// The sound card's clock keeps pace with the page's, until a step changes its speed.
let card = { speed: 1, since: 0, reading: 0 }
const cardTime = () => card.reading + (now - card.since) * card.speed

// This has the real nodes, on that clock. Like a real one, it may be silent until it's resumed.
window.AudioContext = class extends OfflineAudioContext {
  constructor() { super(2, 1, 44100) }
  get currentTime() { return cardTime() / 1000 }
  async resume() { this.isResumed = true }
}

// A worker doesn't keep that clock, so the page has to do without.
delete window.Worker

function overhear(type, method, note) {
  const original = type.prototype[method]
  type.prototype[method] = function (...values) {
    note(this, ...values)
    return original.apply(this, values)
  }
}

overhear(AudioNode, "connect", (node, to) => outputs.set(node, [...outputs.get(node) ?? [], to]))
overhear(AudioParam, "setTargetAtTime", (gain, level, time) => {
  if (level == 0) dampings.set(gain, time)
})
overhear(AudioBufferSourceNode, "start", (source, start) => {
  sounds.push({ source, start, sent: source.context.currentTime, step: places.length })
})

function reachesTheEar(node) {
  return node == node.context.destination || (outputs.get(node) ?? []).some(reachesTheEar)
}

function describe({ source, start, sent, step }) {
  return {
    start,
    sent,
    step,
    seconds: source.buffer.duration,
    speed: source.playbackRate.value,
    damped: dampings.get(outputs.get(source)?.[0].gain),
    is_audible: source.context.isResumed && reachesTheEar(source),
  }
}

function place() {
  const text = selector => document.querySelector(selector).textContent
  return {
    total: text("#total").replaceAll(",", ""),
    is_playing: text(".play") == "Pause",
    searched: document.querySelector("#search-outcome")?.textContent,
  }
}

const actions = {
  wait,
  stall(milliseconds) { now += milliseconds },
  card_speed(speed) { card = { speed, since: now, reading: cardTime() } },
  click(label) {
    const buttons = [...document.querySelectorAll("button")]
    buttons.find(button => (button.ariaLabel ?? button.textContent) == label).click()
  },
  choose: selector => document.querySelector(selector).click(),
  pick(selector, option) {
    const field = document.querySelector(selector)
    field.value = option
    field.dispatchEvent(new Event("change", { bubbles: true }))
  },
  type(selector, text) {
    const field = document.querySelector(selector)
    field.value = text
    field.dispatchEvent(new InputEvent("input", { bubbles: true }))
  },
}

async function report() {
  await new Promise(loaded => addEventListener("load", loaded))
  while (!document.querySelector(".picks")) await wait(100)
  for (const [action, ...values] of steps) {
    await actions[action](...values)
    await wait(0)
    places.push(place())
  }
  return { sounds: sounds.map(describe), places }
}

report()
  .catch(error => ({ error: error.stack }))
  .then(result => fetch("/report", { method: "POST", body: JSON.stringify(result) }))
