// Where the dragon has got to in a tune. The beats come in phrases, and the score shows one at a
// time.
import ./drums { Drum }
import ./music { Beat, beat_of, share_voice, voice_stands_alone }
import ./piles { Count }
import ./tally { Tally, same_count_same_tally }
import ./tune { Part, Tune }

pub const phrase_beats = 64

pub type BeatsPlayed = Int where 0 <= it <= phrase_beats

// Whether this is the tune's tally a number of beats after the count `origin`.
pub spec fn is_after(tally: Tally, tune: Tune, origin: Count, beats: Int) -> Bool {
  tally.piles.sizes == tune.sizes
    and tally.handful.total.value() == tune.handful
    and tally.piles.total.value() == origin.value() + beats * tune.handful
}

// The phrase that comes after the count `origin`. The score and the survey both get theirs here.
pub fn phrase_after(tune: Tune, origin: Count) -> List<Beat> {
  claim result.size == 64
  claim every beat in result { beat.has_one_note_a_voice() }
  claim every beat in result {
    every note in beat.notes { note.is_of(tune) }
  }

  tallies_after(tune, origin).map(tally => beat_of(tune, tally))
}

// However the playhead got to a beat, what it plays there is what the phrase says.
pub proof fn plays_its_phrase(playhead: Playhead) {
  require playhead.played > 0
  claim phrase_after(playhead.tune, playhead.origin)[playhead.played - 1]
    == beat_of(playhead.tune, playhead.tally)

  same_count_same_tally(
    tallies_after(playhead.tune, playhead.origin)[playhead.played - 1],
    playhead.tally,
  )
}

// The tempo and the drums make no difference to a phrase's notes.
pub proof fn same_notes_with_any_tempo_or_drums(a: Tune, b: Tune, origin: Count) {
  require b == Tune { ..a, tempo: b.tempo, has_drums: b.has_drums, first_drum: b.first_drum }
  claim phrase_after(a, origin).map(beat => beat.notes)
    == phrase_after(b, origin).map(beat => beat.notes)

  prove every beat in 0..phrase_beats {
    tallies_after(a, origin)[beat] == tallies_after(b, origin)[beat]
  } by {
    same_count_same_tally(tallies_after(a, origin)[beat], tallies_after(b, origin)[beat])
  }
}

pub proof fn choosing_a_drum_moves_nothing(before: Playhead, first_drum: Drum) {
  spec after = retuned(before, Tune { ..before.tune, first_drum })
  claim after.tally == before.tally
    and after.origin == before.origin
    and after.played == before.played

  same_count_same_tally(after.tally, before.tally)
}

spec fn retuned(playhead: Playhead, tune: Tune) -> Playhead {
  var changed = playhead
  changed.retune(tune)
  changed
}

pub proof fn voice_stands_alone_in_a_phrase(a: Tune, b: Tune, part: Part, origin: Count, at: Int) {
  require share_voice(a, b, part) and 0 <= at < phrase_beats
  claim phrase_after(a, origin)[at]
    .is_transposed_in(phrase_after(b, origin)[at], part, b.key.shift - a.key.shift)

  voice_stands_alone(a, b, part, tallies_after(a, origin)[at])
}

fn tallies_after(tune: Tune, origin: Count) -> List<Tally> {
  claim result.size == phrase_beats
  claim every beat, tally in result { is_after(tally, tune, origin, beat + 1) }

  var tallies = List<Tally>(), latest = tune.tally_at(origin)
  for done in 0..phrase_beats {
    invariant tallies.size == done and is_after(latest, tune, origin, done)

    latest = latest.next()
    tallies.push(latest)
  }

  tallies
}

pub type Playhead {
  pub readonly tune: Tune,
  // The count just before the phrase that's being played.
  pub readonly origin: Count,
  pub readonly played: BeatsPlayed,
  pub readonly tally: Tally,
}
  claim is_after(@tally, @tune, @origin, @played)

pub fn Playhead.new(tune: Tune) -> Playhead {
  claim result.tune == tune and result.played == 0 and result.origin == tune.start

  place(tune, tune.start, 0)
}

pub fn Playhead.total(self) -> read Count { @tally.piles.total }

pub fn Playhead.advance(edit self) {
  claim @tune == old @tune and @total().value() == (old self).total().value() + @tune.handful

  // A phrase is played to its end before the next begins.
  claim @played == old @played % 64 + 1

  if @played == phrase_beats {
    @origin = @tally.piles.total
    @played = 0
  }

  @tally = @tally.next()
  @played += 1
}

pub fn Playhead.can_step_back(self) -> Bool { @tally.before is not none }

// Takes the last handful away again, if there are that many coins.
pub fn Playhead.step_back(edit self) {
  spec was = (old self).total().value()
  claim @tune == old @tune
  claim @total().value() == if was >= @tune.handful { was - @tune.handful } else { was }

  before = @tally.before else return
  self = if @played > 0 {
    place(@tune, @origin, @played - 1)
  } else {
    place(@tune, before.total, 0)
  }
}

// Goes to another beat of the same phrase.
pub fn Playhead.seek(edit self, played: BeatsPlayed) {
  claim @tune == old @tune and @origin == old @origin and @played == played

  self = place(@tune, @origin, played)
}

// Changes the tune and keeps every coin, unless the tune now starts from another count.
pub fn Playhead.retune(edit self, tune: Tune) {
  claim @tune == tune
  claim @total().value()
    == if tune.start == old @tune.start { (old self).total().value() } else { tune.start.value() }

  if tune.start != @tune.start {
    self = Playhead(tune)
  } else if tune.handful != @tune.handful {
    self = place(tune, @total(), 0)
  } else {
    self = place(tune, @origin, @played)
  }
}

fn place(tune: Tune, origin: Count, played: BeatsPlayed) -> Playhead {
  tally = tune.tally_at(origin.add_int(played * tune.handful))
  Playhead { tune: copy tune, origin: copy origin, played, tally }
}
