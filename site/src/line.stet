// Which notes of a phrase are judged, by the survey and by the wide search alike.
import ./music { Beat, Note, is_transposed, share_voice }
import ./piles { Count }
import ./playhead { phrase_after, voice_stands_alone_in_a_phrase }
import ./rating { rate, rated_by_shape }
import ./tune { Part, Tune }

part proofs/line

// The voice that's judged is the highest one that's switched on.
pub fn lead_part(tune: Tune) -> Part? {
  claim (result is none) == every part: Part { not tune.voice(part).is_on }
  claim if result is some(lead) {
    tune.voice(lead).is_on and every part: Part {
      not tune.voice(part).is_on or part.lowest_pitch <= lead.lowest_pitch
    }
  }

  Part.all.first_where(part => tune.voice(part).is_on)
}

// The notes that the lead voice begins in the phrase after the count `origin`. A note that's held
// counts once.
pub fn line_after(tune: Tune, origin: Count) -> List<Note> {
  claim lead_part(tune) is none or phrase_after(tune, origin) returns _
  claim every note in result { note.part == lead_part(tune) and note.is_of(tune) }
  claim if lead_part(tune) is some(lead) {
    result == begun(sung_by(lead, phrase_after(tune, origin)))
  } else {
    result.is_empty()
  }

  part = lead_part(tune) else return []
  phrase = phrase_after(tune, origin)
  var line = List<Note>()
  for done, beat in phrase {
    invariant line == begun(sung_by(part, phrase[..done]))

    note = beat.note_for(part) else continue
    prove beat.notes.filter(it => it.part == part) == [note]
    prove sung_by(part, phrase[..done + 1]) == sung_by(part, phrase[..done]) + [note]
    if note.is_struck or line.is_empty() { line.push(note) }
  }

  line
}

spec fn sung_by(part: Part, beats: [Beat]) -> [Note] {
  beats.flat_map(beat => beat.notes.filter(note => note.part == part))
}

// The first note is sounded even if it's held over from before.
spec fn begun(notes: [Note]) -> [Note] {
  first = notes.first() else return []
  [first] + notes[1..].filter(note => note.is_struck)
}

// A phrase's rating owes nothing to the key, the tempo, the drums or the voices that aren't judged.
pub proof fn same_lead_same_rating(a: Tune, b: Tune, part: Part, origin: Count) {
  require share_voice(a, b, part) and lead_part(a) == part and lead_part(b) == part
  claim if line_after(a, origin) returns lower
      and line_after(b, origin) returns higher
      and rate(lower) returns one
      and rate(higher) returns other {
    one == other
  }

  shift = b.key.shift - a.key.shift
  if line_after(a, origin) returns lower and line_after(b, origin) returns higher {
    (first, second) = (phrase_after(a, origin), phrase_after(b, origin))
    prove every at in 0..first.size { first[at].is_transposed_in(second[at], part, shift) } by {
      voice_stands_alone_in_a_phrase(a, b, part, origin, at)
    }

    sung_in_step(part, first, second, shift)
    struck_in_step(sung_by(part, first)[1..], sung_by(part, second)[1..], shift)
    rated_by_shape(lower, higher, shift)
  }
}

pub proof fn same_rating_with_any_drum(a: Tune, b: Tune, origin: Count) {
  require b == Tune { ..a, first_drum: b.first_drum }
  claim if line_after(a, origin) returns before
      and line_after(b, origin) returns after
      and rate(before) returns one
      and rate(after) returns other {
    one == other
  }

  if lead_part(a) is some(part) { same_lead_same_rating(a, b, part, origin) }
}
