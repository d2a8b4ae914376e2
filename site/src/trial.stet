// What the survey hears of one tune.
import ./line { line_after }
import ./music { Note }
import ./playhead { phrase_after, same_notes_with_any_tempo_or_drums }
import ./rating { Rating, rate }
import ./tune { Tune }

// A tune, with the notes that it opens with and their rating.
pub type Trial {
  pub readonly tune: Tune,
  pub readonly line: List<Note>,
  pub readonly rating: Rating,
}
  claim @line == line_after(@tune, @tune.start) and @rating == rate(@line)

pub fn Trial.new(take tune: Tune) -> Trial {
  claim result.tune == tune

  line = line_after(tune, tune.start)
  rating = rate(line)
  Trial { tune, line, rating }
}

pub fn Trial.pitches(self) -> List<Int> { @line.map(note => note.pitch) }

// The tune to play when a trial is chosen. Only the tempo and the drums are kept from the open one.
pub fn Trial.to_play(self, open: Tune) -> Tune {
  claim result
    == Tune { ..@tune, tempo: open.tempo, has_drums: open.has_drums, first_drum: open.first_drum }
  claim phrase_after(result, result.start).map(beat => beat.notes)
    == phrase_after(@tune, @tune.start).map(beat => beat.notes)

  chosen = Tune {
    ..@tune,
    tempo: open.tempo,
    has_drums: open.has_drums,
    first_drum: open.first_drum,
  }

  proof same_notes_with_any_tempo_or_drums(@tune, chosen, chosen.start)
  chosen
}
