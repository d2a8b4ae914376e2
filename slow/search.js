// Runs before the page, for search.py. It plays the tune, searches every handful, and posts when
// each beat was to sound and how long the page was ever held up. All the clocks are real.
if (!has_worker) delete window.Worker

const sounds = overhearSounds()
const sleep = milliseconds => new Promise(ring => setTimeout(ring, milliseconds))

async function report() {
  while (!document.querySelector(".picks li")) await sleep(100)
  clickButton("Play")
  await sleep(2000)
  setField(".asking label:nth-child(2) input", "9,999")
  setField(".asking .kind select", "any_handful")
  sounds.length = 0

  const began = performance.now()
  clickButton("Search")
  let longest_hold = 0
  while (!texts("#search-outcome")[0]) {
    const asleep = performance.now()
    await sleep(10)
    longest_hold = Math.max(longest_hold, performance.now() - asleep - 10)
  }

  return {
    seconds: (performance.now() - began) / 1000,
    longest_hold,
    starts: [...new Set(sounds.map(sound => sound.start))],
    outcome: texts("#search-outcome")[0],
    finds: texts(".find"),
  }
}

postReport(report())
