// Tunes to start from. Each has an odd handful, and was found by a wider search than the survey's.
import big { Integer }
import ./tune { Tune, Voice, piles_from }

pub data Song { key title: Text, tune: Tune }

// A voice that leaves out the lowest piles sings a slower version of the digit sum.
fn slow_voice(lowest: Int) -> Voice { Voice { follows: piles_from(lowest), holds: true } }

pub const songs: List<Song> = [
  Song {
    title: "Pocket money",
    tune: Tune {
      sizes: [4, 2, 3, 3, 3],
      handful: 9,
      harmony: slow_voice(3),
      bass: slow_voice(4),
      tempo: 300,
    },
  },
  Song {
    title: "Binary stairs",
    tune: Tune {
      sizes: [2, 2, 2, 2, 2, 2, 2, 2],
      handful: 33,
      bass: slow_voice(7),
      key: :d,
      scale: :dorian,
      tempo: 380,
    },
  },
  Song {
    title: "Waltz in threes",
    tune: Tune {
      sizes: [3, 3, 3, 3, 3, 3, 3],
      handful: 161,
      harmony: slow_voice(5),
      bass: slow_voice(6),
      key: :g,
      scale: :major,
      tempo: 250,
    },
  },
  Song {
    title: "Caravan",
    tune: Tune {
      sizes: [2, 2, 2, 3, 3],
      handful: 9,
      melody: Voice { holds: true },
      bass: slow_voice(3),
      key: :e,
      scale: :hijaz,
      tempo: 420,
    },
  },
  Song {
    title: "Elevenses",
    tune: Tune {
      sizes: [10, 10, 10],
      handful: 11,
      bass: slow_voice(2),
      key: :a,
      scale: :minor_pentatonic,
      tempo: 440,
    },
  },
  Song {
    title: "Past a googol",
    tune: Tune {
      sizes: [4, 4, 4, 4, 4],
      handful: 127,
      start: Integer.from_int(10).pow(100),
      harmony: slow_voice(4),
      bass: slow_voice(5),
      key: :a,
      scale: :hirajoshi,
      tempo: 220,
    },
  },
]
