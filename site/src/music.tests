import big { Integer }
import ./tune { piles_from }

fn beats(tune: Tune, count: Int) -> List<Beat> {
  List.filled_by(
    count,
    i => beat_of(tune, tune.tally_at(tune.start.add_int((i + 1) * tune.handful))),
  )
}

fn notes(tune: Tune, part: Part, count: Int) -> List<Note> {
  beats(tune, count).flat_map(beat => beat.notes.filter(note => note.part == part))
}

test "the melody follows the digit sum" {
  tune = Tune { sizes: [2, 2, 2, 2], handful: 1, scale: :major }

  // From 1 to 8, the binary digit sums are 1, 1, 2, 1, 2, 2, 3 and 1.
  expect notes(tune, :melody, 8).map(note => note.pitch) == [62, 62, 64, 62, 64, 64, 65, 62]
}

test "a voice can follow one pile, and turns back at the top of its range" {
  var bass = Voice { follows: [false; 9] }
  bass.follows[0] = true
  tune = Tune { sizes: [16], handful: 1, bass, key: :d }
  expect notes(tune, :bass, 11).map(note => note.pitch)
    == [40, 42, 45, 47, 50, 47, 45, 42, 40, 38, 40]
}

test "an enormous top pile counts exactly toward the pitch" {
  // That's 10^99 + 3 stacks and no coins, and 10^99 is a whole number of trips up and down the
  // range.
  tune = Tune { sizes: [10], handful: 30, start: Integer.from_int(10).pow(100) }
  expect notes(tune, :melody, 1).map(note => note.pitch) == [67]
}

test "a voice that holds its notes plays the first, and then only when its pitch changes" {
  tune = Tune { sizes: [3, 3], handful: 1, bass: Voice { follows: piles_from(1), holds: true } }
  expect notes(tune, :bass, 6).map(note => note.is_struck)
    == [true, false, true, false, false, true]
}

test "a voice that's off has no notes" {
  expect notes(Tune { sizes: [3], handful: 1, melody: Voice { is_on: false } }, :melody, 4) == []
}

test "each carry strikes its own drum" {
  expect beats(Tune { sizes: [2, 3], handful: 1 }, 6).map(beat => beat.strikes)
    == [[], [:shaker], [], [:shaker], [], [:shaker, :bongo]]
}

test "the coins strike the first drum, and each pile above the next bigger one" {
  expect beats(Tune { sizes: [2, 3], handful: 1, first_drum: :tom }, 6).map(beat => beat.strikes)
    == [[], [:tom], [], [:tom], [], [:tom, :kick]]
}

// What's struck when this many piles all carry at once.
fn full_roll(first_drum: Drum, piles: Int) -> List<Drum> {
  tune = Tune { sizes: List.filled(piles, 2), handful: 1, first_drum }
  beat_of(tune, tune.tally_at(Integer.from_int(256))).strikes
}

test full_roll {
  :gong, 1  => [:gong]
  :gong, 2  => [:thunder, :gong]
  :kick, 3  => [:kick, :taiko, :thunder]
  :kick, 4  => [:kick, :taiko, :thunder, :gong]
  :kick, 5  => [:tom, :kick, :taiko, :thunder, :gong]
  :bongo, 8 => [:shaker, :bongo, :conga, :tom, :kick, :taiko, :thunder, :gong]
  :gong, 8  => [:shaker, :bongo, :conga, :tom, :kick, :taiko, :thunder, :gong]
}

test "every note is in the scale" (scale: Scale, key: tune.Key, total: u32) {
  chosen = Tune { sizes: [16, 16, 16], handful: 7, scale, key, start: Integer.from_int(total) }
  for note in beats(chosen, 1)[0].notes {
    expect scale.semitones.has((note.pitch - key.shift) % 12)
  }
}
