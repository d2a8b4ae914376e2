import big { Integer }
import ./tune { Voice }

const sevens = Tune { sizes: [4, 3, 2], handful: 7 }

test "with every voice off, nothing is recommended" {
  off = Voice { is_on: false }
  expect survey(Tune { ..sevens, melody: off, bass: off }).picks == []
}

test "the survey stays within the limits of a handful and a pile" {
  lowest = survey(Tune { sizes: [2], handful: 1 })
  expect lowest.by_handful.map(trial => trial.tune.handful) == List.filled_by(13, i => i + 1)
  expect lowest.tried == 12 + 3 and survey(Tune { sizes: [16], handful: 9999 }).tried == 12 + 3
}

test "the picks all differ, and change nothing but the handful and the sizes" {
  tune = Tune { ..sevens, scale: :dorian, start: Integer.from_int(10).pow(40) }
  picks = survey(tune).picks
  expect Set.of(picks.map(pick => pick.pitches())).size == 6
  expect picks.all(pick => Tune { ..pick.tune, handful: 7, sizes: [4, 3, 2] } == tune)
}
