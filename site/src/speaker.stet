// The way out for sound. It's a port so that tests can hear what's played. It reports how the sound
// is and does as it's told, and playback.stet decides what becomes of each beat.
import browser
import ./music { Beat }
import ./stall { Clocks, StallWatch }
import ./synth { Synth }

// A beat is sent this many seconds early, so that a late timer doesn't upset the rhythm.
const usual_lead = 0.07
const least_lead = 0.005
const most_lead = 0.15

// The sound is missing if the browser has no way to make any.
pub type SoundState = running | stalled | missing

pub port Speaker {
  // Sets the sound going, and says how it was found. A browser only allows sound after a click or a
  // key press, so call this from one.
  wake() -> SoundState

  // Whether the browser allows sound yet. A finger that's still on the screen isn't a click.
  is_allowed() -> Bool

  // Whether it's time to send the beat that comes `gap` after the last one. The sound has a clock
  // of its own, which drifts from the page's, may be slow to start, and can stop.
  is_ready(gap: Duration) -> Bool

  // Plays a beat `gap` after the last one, or as soon as it can if there's no gap to keep.
  play(beat: Beat, gap: Duration?)

  // The next beat will sound all of its notes. One that it would have held may have faded long ago.
  begin_afresh()

  // The beats that have been sent and haven't begun never will.
  drop_unheard()
}

pub data BrowserSpeaker {}

var context: AudioContext? = none
var synth: Synth? = none
var last_start = 0.0
var watch = StallWatch(Clocks { sound: 0.0, page: Clock.monotonic() })

pub BrowserSpeaker is Speaker {
  fn wake(self) -> SoundState {
    if not window.supports("AudioContext") { return :missing }
    opened = speaker.context else open()
    now = clocks_of(opened)
    has_stalled = opened.state != :running or speaker.watch.has_stalled(now)
    if has_stalled { speaker.watch.note_stall(now) }
    resume()
    if has_stalled { :stalled } else { :running }
  }

  fn is_allowed(self) -> Bool {
    opened = speaker.context else return false
    opened.state == :running
      or not window.supports("UserActivation")
      or navigator.user_activation.has_been_active
  }

  fn is_ready(self, gap: Duration) -> Bool {
    opened = speaker.context else return true
    speaker.last_start + gap.float_seconds() - opened.current_time <= most_lead
  }

  fn play(self, beat: Beat, gap: Duration?) {
    opened = speaker.context else return
    now = clocks_of(opened)
    speaker.watch.note_beat(beat, now)
    speaker.last_start = start_time(speaker.last_start, gap, now.sound)
    if edit speaker.synth is some(player) { player.play(beat, speaker.last_start) }
  }

  fn begin_afresh(self) {
    if edit speaker.synth is some(player) { player.begin_afresh() }
  }

  fn drop_unheard(self) {
    if edit speaker.synth is some(player) { player.drop_unheard() }
  }
}

fn open() -> AudioContext {
  opened = AudioContext()
  @synth = Synth(opened)
  @context = opened
  opened
}

action resume() {
  overlap if running

  opened = @context else return
  await opened.resume() catch _ {}
}

fn clocks_of(opened: AudioContext) -> Clocks {
  Clocks { sound: opened.current_time, page: Clock.monotonic() }
}

// A beat that's too late to keep its place sets the rhythm going again.
fn start_time(last: F64, gap: Duration?, now: F64) -> F64 {
  seconds = gap?.float_seconds() else return now + usual_lead
  if last + seconds - now < least_lead { now + usual_lead } else { last + seconds }
}

test "beats are evenly spaced, unless one is late" {
  expect start_time(10.0, 250ms, 10.2) == 10.25
  expect start_time(10.0, none, 9.0) == 9.0 + usual_lead
  expect start_time(10.0, 250ms, 11.0) == 11.0 + usual_lead
  expect start_time(10.0, 1s, 10.5) == 11.0
  expect start_time(10.0, 250ms, 8.0) == 10.25
}
