// Runs before the page, for search.py. It plays the tune, searches every handful, and posts when
// each beat was to sound and how long the page was ever held up. All the clocks are real.
if (!has_worker) delete window.Worker

const starts = new Set()
const start = AudioBufferSourceNode.prototype.start
AudioBufferSourceNode.prototype.start = function (time) {
  starts.add(time)
  start.call(this, time)
}

const sleep = milliseconds => new Promise(ring => setTimeout(ring, milliseconds))
const texts = selector => [...document.querySelectorAll(selector)].map(it => it.textContent)

function choose(selector, value) {
  const field = document.querySelector(selector)
  field.value = value
  for (const kind of ["input", "change"]) field.dispatchEvent(new Event(kind, { bubbles: true }))
}

async function report() {
  while (!document.querySelector(".picks li")) await sleep(100)
  document.querySelector(".play").click()
  await sleep(2000)
  choose(".asking label:nth-child(2) input", "9,999")
  choose(".asking .kind select", "any_handful")
  starts.clear()

  const began = performance.now()
  document.querySelector(".asking button").click()
  let longest_hold = 0
  while (!texts("#search-outcome")[0]) {
    const asleep = performance.now()
    await sleep(10)
    longest_hold = Math.max(longest_hold, performance.now() - asleep - 10)
  }

  return {
    seconds: (performance.now() - began) / 1000,
    longest_hold,
    starts: [...starts],
    outcome: texts("#search-outcome")[0],
    finds: texts(".find"),
  }
}

report()
  .catch(error => ({ error: error.stack }))
  .then(result => fetch("/report", { method: "POST", body: JSON.stringify(result) }))
