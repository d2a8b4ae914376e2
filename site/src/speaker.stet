// The way out for sound. It's a port so that tests can hear what's played.
import browser
import ./music { Beat }
import ./synth { Synth }

// A beat is sent this many seconds early, so that a late timer doesn't upset the rhythm.
const usual_lead = 0.07
const least_lead = 0.005
const most_lead = 0.15

// The sound's clock moves in steps, so it has only stalled once it has lost this many seconds.
const longest_tick = 0.1

pub port Speaker {
  // A browser only allows sound after a click or a key press, so call this from one. It returns
  // false if there's no way to make sound. If the sound has stalled, the beats that were waiting
  // for it are dropped, to make way for the next.
  wake() -> Bool

  // Whether it's time to send the beat that comes `gap` after the last one. The sound has a clock
  // of its own, which drifts from the page's, may be slow to start, and can stop.
  is_ready(gap: Duration) -> Bool

  // Plays a beat `gap` after the last one, or as soon as it can if there's no gap to keep. If the
  // browser doesn't allow sound yet, the beat is never heard.
  play(beat: Beat, gap: Duration?)

  // The next beat will sound all of its notes. One that it would have held may have faded long ago.
  begin_afresh()

  // The beats that have been sent and haven't begun never will.
  drop_unheard()
}

pub data BrowserSpeaker {}

var context: AudioContext? = none
var synth: Synth? = none
var last_start = 0.0

// What the sound's clock read when a beat last found it moving or stalled, and the page's time
// then.
var last_tick = (0.0, Clock.monotonic())

// A stall lasts for as long as the sound's clock still reads this.
var stalled_at: F64? = none

pub BrowserSpeaker is Speaker {
  fn wake(self) -> Bool { open() }

  fn is_ready(self, gap: Duration) -> Bool { has_caught_up(gap) }

  fn play(self, beat: Beat, gap: Duration?) { schedule(beat, gap) }

  fn begin_afresh(self) { hold_nothing() }

  fn drop_unheard(self) { withdraw() }
}

fn open() -> Bool {
  if not window.supports("AudioContext") { return false }
  if @context is none {
    opened = AudioContext()
    @synth = Synth(opened)
    @context = opened
  }

  if has_stalled() { withdraw() }
  resume()
  true
}

fn has_stalled() -> Bool {
  opened = @context else return false
  (reading, read_at) = @last_tick
  now = opened.current_time
  lost = (Clock.monotonic() - read_at).float_seconds() - (now - reading)
  if opened.state != :running or lost > longest_tick { @stalled_at = now }
  @stalled_at == now
}

// A finger that's still on the screen doesn't count as a click.
fn is_allowed(opened: AudioContext) -> Bool {
  opened.state == :running
    or not window.supports("UserActivation")
    or navigator.user_activation.has_been_active
}

action resume() {
  overlap if running

  opened = @context else return
  await opened.resume() catch _ {}
}

fn has_caught_up(gap: Duration) -> Bool {
  opened = @context else return true
  @last_start + gap.float_seconds() - opened.current_time <= most_lead
}

fn schedule(beat: Beat, gap: Duration?) {
  opened = @context else return
  if not is_allowed(opened) { return }
  now = opened.current_time

  // A pause's rest mustn't hide that the beat before it is overdue.
  is_news = now != @last_tick.0 or now == @stalled_at
  if is_news and beat != Beat.rest() { @last_tick = (now, Clock.monotonic()) }
  @last_start = start_time(@last_start, gap, now)
  if edit @synth is some(player) { player.play(beat, @last_start) }
}

fn hold_nothing() {
  if edit @synth is some(player) { player.begin_afresh() }
}

fn withdraw() {
  if edit @synth is some(player) { player.withdraw() }
}

// A beat that's too late to keep its place sets the rhythm going again.
fn start_time(last: F64, gap: Duration?, now: F64) -> F64 {
  seconds = gap?.float_seconds() else return now + usual_lead
  if last + seconds - now < least_lead { now + usual_lead } else { last + seconds }
}

test "beats are evenly spaced, unless one is late" {
  expect start_time(10.0, 250ms, 10.2) == 10.25
  expect start_time(10.0, none, 9.0) == 9.0 + usual_lead
  expect start_time(10.0, 250ms, 11.0) == 11.0 + usual_lead
  expect start_time(10.0, 1s, 10.5) == 11.0
  expect start_time(10.0, 250ms, 8.0) == 10.25
}
