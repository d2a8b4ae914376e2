// The settings that a wide search belongs to. Along with a handful, they're all that a score
// depends on.
import ./drums { Drum }
import ./line { lead_part, line_after, same_lead_same_rating }
import ./music { Note, height_of }
import ./piles { Count, Sizes }
import ./playhead { phrase_beats }
import ./rating { rate }
import ./tally { Handful }
import ./tune { Part, Scale, Tune, Voice, max_piles }

pub const most_phrases = 4

// The part is the one that's judged. Its voice follows no pile that the hoard doesn't have.
pub data Subject { sizes: Sizes, scale: Scale, start: Count, part: Part, voice: Voice }

// There's none if every voice is off.
pub fn Subject.of(tune: Tune) -> Subject? {
  claim (result is none) == (lead_part(tune) is none)
  claim if result is some(subject) {
    subject.sizes == tune.sizes
      and subject.scale == tune.scale
      and subject.start == tune.start
      and lead_part(tune) == subject.part
      and subject.voice.is_on
      and subject.voice.holds == tune.voice(subject.part).holds
      and every level in 0..max_piles {
        subject.voice.follows[level]
          == (level <= tune.sizes.size and tune.voice(subject.part).follows[level])
      }
  }

  part = try lead_part(tune)

  // The page doesn't show whether a voice would follow a later pile, so nobody could put that back.
  var voice = copy tune.voice(part)
  for level in tune.sizes.size + 1..max_piles { voice.follows[level] = false }
  Subject { sizes: copy tune.sizes, scale: tune.scale, start: copy tune.start, part, voice }
}

// Choosing a drum can't put a search out of date, or change what it finds.
pub proof fn same_subject_with_any_drum(tune: Tune, first_drum: Drum) {
  claim Subject.of(Tune { ..tune, first_drum }) == Subject.of(tune)
}

// The notes that this handful begins in one phrase, in the key of C. The first phrase is 0.
pub fn Subject.line(self, handful: Handful, phrase: Int) -> List<Note> {
  require 0 <= phrase < most_phrases
  claim every note in result {
    0 <= note.step <= 14 and note.pitch == @part.lowest_pitch + height_of(@scale, note.step)
  }

  line_after(@solo(handful), @start.add_int(phrase * phrase_beats * handful))
}

// Any tune with this subject has these ratings, for the phrases that it plays from its start.
pub proof fn Subject.is_rated_as_played(self, tune: Tune, phrase: Int) {
  require Subject.of(tune) == self and 0 <= phrase < most_phrases
  claim if @line(tune.handful, phrase) returns heard
      and rate(heard) returns rating
      and line_after(tune, tune.start.add_int(phrase * 64 * tune.handful)) returns played
      and rate(played) returns real {
    rating == real
  }

  same_lead_same_rating(
    @solo(tune.handful),
    tune,
    @part,
    tune.start.add_int(phrase * 64 * tune.handful),
  )
}

fn Subject.solo(self, handful: Handful) -> Tune {
  off = Voice { is_on: false }
  Tune {
    sizes: copy @sizes,
    handful,
    start: copy @start,
    melody: if @part == :melody { @voice } else { off },
    harmony: if @part == :harmony { @voice } else { off },
    bass: if @part == :bass { @voice } else { off },
    has_drums: false,
    scale: @scale,
  }
}
