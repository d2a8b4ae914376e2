// Turns the count into notes and drum strikes.
import ./drums { Drum }
import ./piles { Piles, divide }
import ./tally { Tally, same_count_same_tally }
import ./tune { Part, Scale, Tune, Voice }

// The step counts up the scale from the voice's lowest note. The pitch is in semitones, and middle
// C is 60. A note that isn't struck is held from the last beat.
pub data Note { part: Part, step: Int, pitch: Int, is_struck: Bool }

// All that's heard on one beat.
pub data Beat { notes: List<Note>, strikes: List<Drum> }

// A beat with nothing in it, which lets the last notes die away.
pub fn Beat.rest() -> Beat { Beat { notes: [], strikes: [] } }

pub fn Beat.is_silent(self) -> Bool { @notes.is_empty() and @strikes.is_empty() }

pub spec fn Beat.has_one_note_a_voice(self) -> Bool {
  every part: Part { @notes.count(note => note.part == part) <= 1 }
}

pub fn Beat.note_for(self, part: Part) -> Note? {
  claim result == @notes.filter(note => note.part == part).first()

  @notes.first_where(note => note.part == part)
}

pub fn beat_of(tune: Tune, tally: Tally) -> Beat {
  // Each carry makes one strike on its own drum, and nothing else strikes one.
  claim every drum: Drum {
    level = Int(drum) - Int(tune.coins_drum())
    result.strikes.count_of(drum)
      == if tune.has_drums and tally.carries.get(level) == true { 1 } else { 0 }
  }

  // A voice sings if it's on, at the step that its piles add up to.
  claim every part: Part {
    result.notes.any(note => note.part == part) == tune.voice(part).is_on
  }

  claim every note in result.notes {
    note.step == folded(
      digit_sum(tune.voice(note.part), tally.piles),
      tune.scale.semitones.size * note.part.octaves,
    )
  }

  // It has one note, whose pitch is that step of the scale. That's struck unless it's held.
  claim result.has_one_note_a_voice()
  claim every note in result.notes { note.pitch == ladder(tune, note.part)[note.step] }
  claim every note in result.notes { note.is_of(tune) }
  claim every note in result.notes { note.is_struck == not is_held_over(tune, note, tally) }

  parts = Part.all.filter(part => tune.voice(part).is_on)
  Beat {
    notes: parts.map(part => note_of(tune, part, tally)),
    strikes: if tune.has_drums { strikes_of(tally, tune.coins_drum()) } else { [] },
  }
}

// Whichever drum is first, no carry goes unheard, and no two piles share a drum.
pub proof fn every_carry_is_heard(tune: Tune, tally: Tally) {
  require tune.has_drums and tally.piles.sizes == tune.sizes
  claim every level, has_carried in tally.carries {
    tune.drum_at(level) returns _
      and beat_of(tune, tally).strikes.has(tune.drum_at(level)) == has_carried
  }

  claim every higher in 0..tune.sizes.size {
    every lower in 0..higher { tune.drum_at(higher).hertz < tune.drum_at(lower).hertz }
  }
}

pub proof fn same_notes_with_any_drum(a: Tune, b: Tune, tally: Tally) {
  require b == Tune { ..a, first_drum: b.first_drum }
  claim beat_of(a, tally).notes == beat_of(b, tally).notes

  prove every part: Part { note_of(a, part, tally) == note_of(b, part, tally) }
}

// Jumping to a count gives the same notes and drums as counting there, from anywhere.
pub proof fn jumping_sounds_like_counting(tune: Tune, counted: Tally) {
  require counted.piles.sizes == tune.sizes and counted.handful.total.value() == tune.handful
  claim beat_of(tune, tune.tally_at(counted.piles.total)) == beat_of(tune, counted)

  same_count_same_tally(tune.tally_at(counted.piles.total), counted)
}

// Whether two tunes have all the same settings for this voice, apart from the key.
pub spec fn share_voice(a: Tune, b: Tune, part: Part) -> Bool {
  a.sizes == b.sizes
    and a.handful == b.handful
    and a.scale == b.scale
    and a.voice(part).is_on
    and b.voice(part).is_on
    and a.voice(part).holds == b.voice(part).holds
    and every level in 0..=a.sizes.size {
      a.voice(part).follows[level] == b.voice(part).follows[level]
    }
}

pub spec fn is_transposed(a: Note, b: Note, shift: Int) -> Bool {
  b.step == a.step and b.is_struck == a.is_struck and b.pitch == a.pitch + shift
}

pub spec fn Beat.is_transposed_in(self, other: Beat, part: Part, shift: Int) -> Bool {
  @has_one_note_a_voice()
    and other.has_one_note_a_voice()
    and @note_for(part) is some(a)
    and other.note_for(part) is some(b)
    and is_transposed(a, b, shift)
}

// The key moves a voice's notes, and the drums and the other voices make no difference to them.
pub proof fn voice_stands_alone(a: Tune, b: Tune, part: Part, tally: Tally) {
  require share_voice(a, b, part) and tally.piles.sizes == a.sizes
  claim beat_of(a, tally).is_transposed_in(beat_of(b, tally), part, b.key.shift - a.key.shift)

  prove digit_sum(a.voice(part), tally.piles) == digit_sum(b.voice(part), tally.piles)

  if tally.before is some(before) {
    prove digit_sum(a.voice(part), before) == digit_sum(b.voice(part), before)
  }

  prove beat_of(a, tally).note_for(part) == note_of(a, part, tally)
  prove beat_of(b, tally).note_for(part) == note_of(b, part, tally)
  prove note_of(a, part, tally).step == note_of(b, part, tally).step
  prove note_of(a, part, tally).pitch - a.key.shift == note_of(b, part, tally).pitch - b.key.shift
}

fn strikes_of(tally: Tally, coins_drum: Drum) -> List<Drum> {
  Drum.all.filter(drum => tally.carries.get(Int(drum) - Int(coins_drum)) == true)
}

fn note_of(tune: Tune, part: Part, tally: Tally) -> Note {
  // However large the hoard, a voice stays in its range.
  claim 0 <= result.pitch - (part.lowest_pitch + tune.key.shift) <= 12 * part.octaves
  claim result.part == part and result.is_of(tune)

  (voice, scale) = (tune.voice(part), tune.scale.semitones)
  highest = scale.size * part.octaves
  step = step_of(voice, tally.piles, highest)
  pitch = part.lowest_pitch + tune.key.shift + step / scale.size * 12 + scale[step % scale.size]

  // An empty hoard comes before the first beat, so there's no note to hold from it.
  is_held = voice.holds
    and tally.before is some(before)
    and not before.total.is_zero()
    and step_of(voice, before, highest) == step
  Note { part, step, pitch, is_struck: not is_held }
}

// How many semitones a step of the scale is above its lowest note.
pub spec fn height_of(scale: Scale, step: Int) -> Int {
  opaque

  require step >= 0

  step / scale.semitones.size * 12 + scale.semitones[step % scale.semitones.size]
}

pub proof fn steps_climb(scale: Scale, lower: Int, higher: Int) {
  require 0 <= lower < higher <= 14
  claim height_of(scale, lower) < height_of(scale, higher)
}

pub spec fn Note.is_of(self, tune: Tune) -> Bool {
  0 <= @step <= 14 and @pitch == @part.lowest_pitch + tune.key.shift + height_of(tune.scale, @step)
}

// All the pitches that a voice can sing, from its lowest up.
spec fn ladder(tune: Tune, part: Part) -> [Int] {
  tonic = part.lowest_pitch + tune.key.shift
  range_list(0, part.octaves)
      .flat_map(octave => tune.scale.semitones.map(above => tonic + 12 * octave + above))
    + [tonic + 12 * part.octaves]
}

spec fn is_held_over(tune: Tune, note: Note, tally: Tally) -> Bool {
  voice = tune.voice(note.part)
  before = tally.before else return false
  voice.holds
    and before.total.value() > 0
    and folded(digit_sum(voice, before), tune.scale.semitones.size * note.part.octaves) == note.step
}

spec fn digit_sum(voice: Voice, piles: Piles) -> Int {
  range_list(0, piles.digits.size)
      .sum(level => if voice.follows[level] { piles.digits[level] } else { 0 })
    + if voice.follows[piles.digits.size] { piles.top.value() } else { 0 }
}

spec fn folded(sum: Int, highest: Int) -> Int {
  require highest > 0

  highest - (sum % (2 * highest) - highest).abs()
}

// A voice climbs one step of the scale for each thing in its piles. At the top of its range it
// turns and comes down, since wrapping round to the bottom would put a leap in every tune.
fn step_of(voice: Voice, piles: Piles, highest: Int) -> Int {
  require 0 < highest <= 100
  claim result == folded(digit_sum(voice, piles), highest)

  round_trip = 2 * highest
  var sum = if voice.follows[piles.digits.size] { divide(piles.top, round_trip).1 } else { 0 }
  for level, digit in piles.digits {
    if voice.follows[level] { sum += digit }
  }

  along = sum % round_trip
  if along <= highest { along } else { round_trip - along }
}
