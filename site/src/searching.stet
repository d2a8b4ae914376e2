// The latest wide search, and the work of moving it along.
import worker
import ./find { Find }
import ./playback
import ./request { Request }
import ./search { Search }
import ./session

// The page hears how far a search has got after each batch. With no worker, a batch holds up the
// music, so it has to be over well within the time by which a beat is sent early.
const worker_batch = 40
const page_batch = 3

pub var latest: Search? = none
pub live is_running = run.running
pub live is_out_of_date = @latest is some(search) and not search.is_good_for(session.tune)

// This watches the tune itself, so it doesn't matter what changed it.
task stop_when_out_of_date {
  run while @is_out_of_date

  stop()
}

// A refusal leaves the earlier search alone.
pub fn begin(request: Request) {
  search = Search(session.tune, request)
  @latest = search
  run()
}

pub fn stop() { run.stop() }

pub fn play(find: Find) {
  if find.to_play(session.tune) is some(chosen) { playback.play_from_start(chosen) }
}

action run() {
  restart if running

  var has_worker = true
  while @latest is some(search) and not search.is_finished() {
    further = if has_worker { await worker.run(() => search.further(worker_batch)) } else { none }
    has_worker = further is not none
    if not has_worker { await sleep(1ms) }
    @latest = further else search.further(page_batch)
  }
}
