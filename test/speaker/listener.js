// Runs before the page, for ../speaker.py. It takes each of `steps`, notes every sound that's
// started, and posts its report.
const outputs = new Map()
const dampings = new Map()
const places = []

// The page's clock only moves when a step says, so a slow machine hears the same rhythm.
const timers = new Map()
let now = 0
let last_timer = 0
performance.now = () => now
window.clearTimeout = id => timers.delete(id)
window.setTimeout = (ring, delay = 0) => {
  timers.set(++last_timer, { ring, due: now + Math.max(delay, 0) })
  return last_timer
}

async function wait(milliseconds) {
  const end = now + milliseconds
  for (;;) {
    await scheduler.postTask(() => {}, { priority: "background" })
    const [id, timer] = [...timers].sort((a, b) => a[1].due - b[1].due)[0] ?? []
    if (!timer || timer.due > end) break
    timers.delete(id)
    now = Math.max(now, timer.due)
    timer.ring()
  }
  now = end
}

// The sound card's clock keeps pace with the page's, until a step changes its speed.
let card = { speed: 1, since: 0, reading: 0 }
const cardTime = () => card.reading + (now - card.since) * card.speed

// Notes when, by the page's clock, each sound began that the card has reached.
function noteBeginnings() {
  for (const sound of sounds) {
    if (sound.start * 1000 >= cardTime() || sound.is_dropped) continue
    sound.began ??= card.since + (sound.start * 1000 - card.reading) / card.speed
  }
}

function setSpeed(speed) {
  noteBeginnings()
  card = { speed, since: now, reading: cardTime() }
}

// As for a phone call. The page can't resume its sound until that's over.
let isInterrupted = false

// This has the real nodes, on that clock. Like a real one, it may be silent until it's resumed.
window.AudioContext = class extends OfflineAudioContext {
  constructor() { super(2, 1, 44100) }
  get currentTime() { return cardTime() / 1000 }
  get state() { return this.isResumed && !isInterrupted ? "running" : "suspended" }
  async resume() { this.isResumed = true }
}

// The steps are taken for a person's, so sound is allowed.
Object.defineProperty(navigator.userActivation, "hasBeenActive", { value: true })

// A worker doesn't keep that clock, so the page has to do without.
delete window.Worker

const sounds =
  overhearSounds(source => ({ sent: source.context.currentTime, asked: now, step: places.length }))
overhear(AudioNode, "connect", (node, to) => outputs.set(node, [...outputs.get(node) ?? [], to]))
overhear(AudioParam, "setTargetAtTime", (gain, level, time) => {
  if (level == 0) dampings.set(gain, time)
})
overhear(AudioScheduledSourceNode, "stop", source => {
  noteBeginnings()
  const sound = sounds.find(sound => sound.source == source)
  sound.is_dropped = sound.began === undefined
})

function reachesTheEar(node) {
  return node == node.context.destination || (outputs.get(node) ?? []).some(reachesTheEar)
}

function describeFully(sound) {
  const { source } = sound
  return {
    ...describe(sound),
    damped: dampings.get(outputs.get(source)?.[0].gain),
    is_audible: source.context.isResumed && reachesTheEar(source),
  }
}

function place() {
  return {
    time: now,
    total: texts("#total")[0].replaceAll(",", ""),
    is_playing: texts(".play")[0] == "Pause",
    searched: texts("#search-outcome")[0],
  }
}

const actions = {
  wait,
  stall(milliseconds) { now += milliseconds },
  card_speed: setSpeed,
  interrupt(isOn) {
    isInterrupted = isOn
    setSpeed(isOn ? 0 : 1)
  },
  click: clickButton,
  click_on: clickOn,
  set: setField,
}

async function report() {
  await new Promise(loaded => addEventListener("load", loaded))
  while (!document.querySelector(".picks")) await wait(100)
  for (const [action, ...values] of steps) {
    await actions[action](...values)
    await wait(0)
    places.push(place())
  }
  noteBeginnings()
  return { sounds: sounds.filter(sound => !sound.is_dropped).map(describeFully), places }
}

postReport(report())
