// The tune that's open, and where the dragon has got to in it. Nothing here makes a sound, so a
// control that should be heard goes through playback.stet.
import extra/undo { History }
import ./music
import ./playhead { BeatsPlayed, Playhead, phrase_after }
import ./songbook { songs }
import ./tune { Tempo, Tune }

pub var playhead = Playhead(songs[0].tune)

// Undo brings back the count too, since the same settings sound different from another one.
pub var history = History<Playhead>.new(max_steps: 200)
var is_adjusting_tempo = false

pub live tune = @playhead.tune
pub live tally = @playhead.tally
pub live beat = music.beat_of(@tune, @tally)

// The origin is a value of its own so that the phrase isn't worked out again on every beat.
live origin = @playhead.origin
pub live phrase = phrase_after(@tune, @origin)

pub fn advance() { @playhead.advance() }

pub fn step_back() { @playhead.step_back() }

pub fn seek(played: BeatsPlayed) { @playhead.seek(played) }

pub fn rewind() { @playhead = Playhead(@tune) }

// Begins with this tune, leaving nothing to undo.
pub fn open(chosen: Tune) { @playhead = Playhead(chosen) }

pub fn change(edit_tune: fn(edit Tune)) {
  var changed = copy @tune
  edit_tune(edit changed)
  if changed == @tune { return }
  remember()
  @playhead.retune(changed)
}

// A slider sends many tempos in a row, and one Undo takes back them all.
pub fn set_tempo(tempo: Tempo) {
  if tempo == @tune.tempo { return }
  if not @is_adjusting_tempo { remember() }
  @is_adjusting_tempo = true
  @playhead.retune(Tune { ..@tune, tempo })
}

pub fn restart_with(chosen: Tune) {
  restarted = Playhead(chosen)
  if restarted != @playhead { remember() }
  @playhead = restarted
}

pub fn undo() {
  @is_adjusting_tempo = false
  @history.undo(edit @playhead)
}

pub fn redo() {
  @is_adjusting_tempo = false
  @history.redo(edit @playhead)
}

fn remember() {
  @history.record(@playhead)
  @is_adjusting_tempo = false
}
