import big { Integer }
import ./tune { Voice, piles_from }

const sevens = Tune { sizes: [4, 3, 2], handful: 7 }

test "a trial is judged from the tune's own start, in its own key" {
  // 107, 114 and 121 have the digit sums 9, 8 and 6.
  expect Trial(Tune { ..sevens, start: Integer.from_int(100), key: :d }).pitches()[..3]
    == [83, 81, 76]
}

test "the highest voice that's on is judged, and a held note counts once" {
  bass = Voice { follows: piles_from(1), holds: true }
  pitches = Trial(Tune { sizes: [16], handful: 1, melody: Voice { is_on: false }, bass }).pitches()
  expect pitches == [36, 38, 40, 43, 45]
}

test "with every voice off, nothing is recommended" {
  off = Voice { is_on: false }
  expect survey(Tune { ..sevens, melody: off, bass: off }).picks == []
}

test "the survey stays within the limits of a handful and a pile" {
  lowest = survey(Tune { sizes: [2], handful: 1 })
  expect lowest.by_handful.map(trial => trial.tune.handful) == List.filled_by(13, i => i + 1)
  expect lowest.tried == 12 + 3 and survey(Tune { sizes: [16], handful: 9999 }).tried == 12 + 3
}

test "the picks all differ, and change nothing but the handful and the sizes" {
  tune = Tune { ..sevens, scale: :dorian, start: Integer.from_int(10).pow(40) }
  picks = survey(tune).picks
  expect Set.of(picks.map(pick => pick.pitches())).size == 6
  expect picks.all(pick => Tune { ..pick.tune, handful: 7, sizes: [4, 3, 2] } == tune)
}
