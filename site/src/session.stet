// The tune that's open, and where the dragon has got to in it.
import extra/undo { History }
import ./music { Beat }
import ./piles { Count }
import ./playhead { BeatsPlayed, Playhead, phrase_after }
import ./songbook { songs }
import ./speaker { Speaker }
import ./tune { Tempo, Tune }

// After a longer stall than this, as when a laptop sleeps, the dragon doesn't hurry to catch up.
const longest_delay = 100ms

// A wait for the sound is only worth mentioning once it's this long.
const longest_quiet_wait = 1s

pub var playhead = Playhead(songs[0].tune)
pub var is_playing = false
pub var can_make_sound = true
pub var is_waiting_for_sound = false

// Undo brings back the count too, since the same settings sound different from another one.
pub var history = History<Playhead>.new(max_steps: 200)
var is_adjusting_tempo = false

// The count whose beat was the last to be sounded.
var last_heard: Count? = none

pub live tune = @playhead.tune
pub live tally = @playhead.tally
pub live beat = music.beat_of(@tune, @tally)

// The origin is a value of its own so that the phrase isn't worked out again on every beat.
live origin = @playhead.origin
pub live phrase = phrase_after(@tune, @origin)

task keep_time {
  run while @is_playing

  var due = Clock.monotonic()
  var gap: Duration? = none
  loop {
    count_on(gap)
    beat_length = @tune.beat_length()
    gap = beat_length
    due += beat_length
    await sleep(due - Clock.monotonic())
    due += await wait_for_sound(beat_length)
    if Clock.monotonic() - due > longest_delay { due = Clock.monotonic() }
  }
}

// The dragon never counts ahead of what can be heard. This returns how long it waited.
fn wait_for_sound(gap: Duration) -> Duration {
  var waited = 0ms
  while not Speaker.is_ready(gap) {
    @is_waiting_for_sound = waited >= longest_quiet_wait
    await sleep(10ms)
    waited += 10ms
  }

  @is_waiting_for_sound = false
  waited
}

pub fn play() {
  @can_make_sound = Speaker.wake()
  Speaker.begin_afresh()
  @is_playing = true
}

pub fn pause() {
  if not @is_playing { return }
  @is_playing = false
  @is_waiting_for_sound = false
  Speaker.play(Beat.rest(), @tune.beat_length())
  give_up_on_sound()
}

pub fn play_or_pause() {
  if @is_playing { pause() } else { play() }
}

pub fn step_forward() {
  pause()
  @can_make_sound = Speaker.wake()
  count_on(none)
}

pub fn step_back() {
  pause()
  if not @playhead.can_step_back() { return }
  @playhead.step_back()
  sound_this_beat()
}

pub fn seek(played: BeatsPlayed) {
  @playhead.seek(played)
  sound_this_beat()
}

pub fn rewind() { @playhead = Playhead(@tune) }

// Begins with this tune, leaving nothing to undo.
pub fn open(chosen: Tune) { @playhead = Playhead(chosen) }

pub fn change(edit_tune: fn(edit Tune)) {
  var changed = copy @tune
  edit_tune(edit changed)
  if changed == @tune { return }
  remember()
  @playhead.retune(changed)
}

// A slider sends many tempos in a row, and one Undo takes back them all.
pub fn set_tempo(tempo: Tempo) {
  if tempo == @tune.tempo { return }
  if not @is_adjusting_tempo { remember() }
  @is_adjusting_tempo = true
  @playhead.retune(Tune { ..@tune, tempo })
}

pub fn play_from_start(chosen: Tune) {
  restart_with(chosen)
  play()
}

// The tune then starts from this count.
pub fn jump_to(count: Count) {
  restart_with(Tune { ..@tune, start: count })
  sound_this_beat()
}

pub fn undo() {
  @is_adjusting_tempo = false
  @history.undo(edit @playhead)
}

pub fn redo() {
  @is_adjusting_tempo = false
  @history.redo(edit @playhead)
}

fn restart_with(chosen: Tune) {
  restarted = Playhead(chosen)
  if restarted != @playhead { remember() }
  @playhead = restarted
}

fn remember() {
  @history.record(@playhead)
  @is_adjusting_tempo = false
}

// While the tune is playing, an extra beat would trip up the rhythm.
fn sound_this_beat() {
  if @is_playing { return }
  @can_make_sound = Speaker.wake()
  Speaker.begin_afresh()
  sound(none)
}

// A note can only be held from the beat before, and the dragon may have been moved since that one.
fn count_on(gap: Duration?) {
  if @last_heard != @playhead.total() { Speaker.begin_afresh() }
  @playhead.advance()
  sound(gap)
}

fn sound(gap: Duration?) {
  Speaker.play(@beat, gap)
  @last_heard = @playhead.total()
  if not @is_playing { give_up_on_sound() }
}

// Only a dragon that's playing waits for the sound. Otherwise a beat is heard soon, or never.
action give_up_on_sound() {
  restart if running

  await sleep(longest_quiet_wait)
  if not @is_playing { Speaker.drop_unheard() }
}
