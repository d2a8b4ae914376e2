// Plays the open tune, and decides whether each beat is sent, waits or is dropped.
import ./music { Beat }
import ./piles { Count }
import ./playhead { BeatsPlayed }
import ./session
import ./speaker { Speaker }
import ./tune { Tune }

// After a longer hold-up than this, as when a laptop sleeps, the dragon doesn't hurry to catch up.
const longest_delay = 100ms

// While the tune plays, the page says that it's waiting for the sound after this long.
const warn_after = 1s

// While it's paused, a beat that hasn't begun is dropped after this long.
const drop_after = 1s

pub var is_playing = false
pub var can_make_sound = true
pub var is_waiting_for_sound = false

// The count whose beat was the last to be sounded.
var last_sounded: Count? = none

pub fn play() {
  wake_speaker()
  Speaker.begin_afresh()
  @is_playing = true
}

pub fn pause() {
  if not @is_playing { return }
  @is_playing = false
  @is_waiting_for_sound = false
  send(Beat.rest(), session.tune.beat_length())
}

pub fn play_or_pause() {
  if @is_playing { pause() } else { play() }
}

pub fn play_from_start(chosen: Tune) {
  session.restart_with(chosen)
  play()
}

pub fn step_forward() {
  pause()
  wake_speaker()
  count_on(none)
}

pub fn step_back() {
  pause()
  if not session.playhead.can_step_back() { return }
  session.step_back()
  sound_if_paused()
}

pub fn seek(played: BeatsPlayed) {
  session.seek(played)
  sound_if_paused()
}

// The tune then starts from this count.
pub fn jump_to(count: Count) {
  session.restart_with(Tune { ..session.tune, start: count })
  sound_if_paused()
}

task keep_time {
  run while @is_playing

  var due = Clock.monotonic()
  var gap: Duration? = none
  loop {
    count_on(gap)
    beat_length = session.tune.beat_length()
    gap = beat_length
    due += beat_length
    await sleep(due - Clock.monotonic())
    due += await wait_for_sound(beat_length)
    if Clock.monotonic() - due > longest_delay { due = Clock.monotonic() }
  }
}

// A note can only be held from the beat before, and the dragon may have been moved since that one.
fn count_on(gap: Duration?) {
  if @last_sounded != session.playhead.total() { Speaker.begin_afresh() }
  session.advance()
  sound_this_beat(gap)
}

// While the tune is playing, an extra beat would trip up the rhythm.
fn sound_if_paused() {
  if @is_playing { return }
  wake_speaker()
  Speaker.begin_afresh()
  sound_this_beat(none)
}

fn sound_this_beat(gap: Duration?) {
  send(session.beat, gap)
  @last_sounded = session.playhead.total()
}

// The rest decides whether a beat is sent, waits or is dropped.

// A beat is sent at once. If the browser doesn't allow sound yet, it's dropped instead.
fn send(beat: Beat, gap: Duration?) {
  if Speaker.is_allowed() { Speaker.play(beat, gap) }
  if not @is_playing { drop_unheard_soon() }
}

// While the tune plays, the next beat waits for as long as the sound is behind, so the dragon never
// counts ahead of what can be heard. This returns how long it waited.
fn wait_for_sound(gap: Duration) -> Duration {
  var waited = 0ms
  while not Speaker.is_ready(gap) {
    @is_waiting_for_sound = waited >= warn_after
    await sleep(10ms)
    waited += 10ms
  }

  @is_waiting_for_sound = false
  waited
}

// While it's paused, a beat that has been sent is heard soon, or is dropped.
action drop_unheard_soon() {
  restart if running

  await sleep(drop_after)
  if not @is_playing { Speaker.drop_unheard() }
}

// If someone asks for a beat while the sound has stalled, those before it are dropped to make way.
fn wake_speaker() {
  state = Speaker.wake()
  @can_make_sound = state != :missing
  if state == :stalled { Speaker.drop_unheard() }
}
