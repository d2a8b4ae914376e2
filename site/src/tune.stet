// Everything that a person can choose about the count and how it's played.
import big { Integer }
import ./drums { Drum }
import ./piles { Count, Sizes, max_sizes }
import ./tally { Handful, Tally }

pub const max_piles = max_sizes + 1
pub const slowest_tempo = 60
pub const fastest_tempo = 600

// This is in handfuls a minute.
pub type Tempo = Int where slowest_tempo <= it <= fastest_tempo

pub table Part | label: Str | lowest_pitch: Int | octaves: Int {
  melody       | "Melody"   | 60                | 2
  harmony      | "Harmony"  | 48                | 2
  bass         | "Bass"     | 36                | 1
}

pub table Scale    | label: Str         | semitones: List<Int> {
  major_pentatonic | "Major pentatonic" | [0, 2, 4, 7, 9]
  minor_pentatonic | "Minor pentatonic" | [0, 3, 5, 7, 10]
  hirajoshi        | "Hirajōshi"        | [0, 2, 3, 7, 8]
  major            | "Major"            | [0, 2, 4, 5, 7, 9, 11]
  minor            | "Minor"            | [0, 2, 3, 5, 7, 8, 10]
  dorian           | "Dorian"           | [0, 2, 3, 5, 7, 9, 10]
  lydian           | "Lydian"           | [0, 2, 4, 6, 7, 9, 11]
  hijaz            | "Hijaz"            | [0, 1, 4, 5, 7, 8, 10]
}

// The keys from G up are below middle C, so that none is shrill.
pub table Key | label: Str | shift: Int {
  c           | "C"        | 0
  c_sharp     | "C♯"       | 1
  d           | "D"        | 2
  e_flat      | "E♭"       | 3
  e           | "E"        | 4
  f           | "F"        | 5
  f_sharp     | "F♯"       | 6
  g           | "G"        | -5
  a_flat      | "A♭"       | -4
  a           | "A"        | -3
  b_flat      | "B♭"       | -2
  b           | "B"        | -1
}

pub data Voice {
  is_on: Bool = true,
  // Whether the voice adds up the pile at each level, including piles that the hoard may get later.
  follows: [Bool; max_piles] = [true; max_piles],
  // Whether a note that comes twice running is held, and not played again.
  holds: Bool = false,
}

pub data Tune {
  sizes: Sizes,
  handful: Handful,
  start: Count = Integer.from_int(0),
  melody: Voice = Voice {},
  harmony: Voice = Voice { is_on: false, follows: piles_from(1), holds: true },
  bass: Voice = Voice { follows: piles_from(2), holds: true },
  has_drums: Bool = true,
  // This is the one that was chosen. `coins_drum` gives the one that's heard.
  first_drum: Drum = :shaker,
  scale: Scale = :major_pentatonic,
  key: Key = :c,
  tempo: Tempo = 320,
}

pub fn piles_from(lowest: Int) -> [Bool; max_piles] {
  var follows = [false; max_piles]
  for level in 0..max_piles { follows[level] = level >= lowest }
  follows
}

pub fn Tune.voice(self, part: Part) -> edit Voice {
  match part {
    :melody => @melody
    :harmony => @harmony
    :bass => @bass
  }
}

// The claims about notes look a voice up just as the code does, so a mix-up would fool them.
pub proof fn each_part_has_its_own_voice(tune: Tune) {
  claim tune.voice(:melody) == tune.melody
  claim tune.voice(:harmony) == tune.harmony
  claim tune.voice(:bass) == tune.bass
}

// Each pile that carries needs a drum of its own, and there's none above the gong. So the coins
// take a smaller one than was chosen if that would leave too few.
pub fn Tune.coins_drum(self) -> Drum {
  spec above = @sizes.size - 1
  claim if Int(@first_drum) + above <= Int(Drum.gong) {
    result == @first_drum
  } else {
    Int(result) + above == Int(Drum.gong)
  }

  Drum.at(min(Int(@first_drum), max_sizes - @sizes.size))
}

pub fn Tune.drum_at(self, level: Int) -> Drum {
  require 0 <= level < @sizes.size
  claim Int(result) == Int(@coins_drum()) + level

  Drum.at(Int(@coins_drum()) + level)
}

pub fn Tune.tally_at(self, total: Count) -> Tally { Tally.at(total, @sizes, @handful) }

pub fn Tune.beat_length(self) -> Duration { 1m / @tempo }
