import big { Integer }
import ./tune { Voice, piles_from }

test "a trial is judged from the tune's own start, in its own key" {
  // 107, 114 and 121 have the digit sums 9, 8 and 6.
  tune = Tune { sizes: [4, 3, 2], handful: 7, start: Integer.from_int(100), key: :d }
  expect Trial(tune).pitches()[..3] == [83, 81, 76]
}

test "the highest voice that's on is judged, and a held note counts once" {
  bass = Voice { follows: piles_from(1), holds: true }
  pitches = Trial(Tune { sizes: [16], handful: 1, melody: Voice { is_on: false }, bass }).pitches()
  expect pitches == [36, 38, 40, 43, 45]
}
