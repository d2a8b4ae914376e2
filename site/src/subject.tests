import big { Integer }
import ./rating { rate }
import ./songbook { songs }
import ./tune { piles_from }

const pocket_money = songs[0].tune
const caravan = songs[3].tune
const off = Voice { is_on: false }

fn lines(tune: Tune, handful: Handful) -> List<List<Note>> {
  subject = Subject.of(tune) else panic("a voice is on")
  List.filled_by(4, phrase => subject.line(handful, phrase))
}

test "each phrase is scored by itself" {
  expect lines(pocket_money, 9).map(line => rate(line).score) == [69, 48, 51, 58]
  expect lines(pocket_money, 16).map(line => rate(line).score)[..2] == [67, 0]
}

test "a note that's held over into a phrase counts as its first" {
  expect lines(caravan, 15).map(line => rate(line).score) == [32, 32, 39, 40]
  expect not lines(caravan, 15)[3][0].is_struck
}

test "the handful, tempo, key, drums and other voices are no part of the subject" {
  changed = Tune {
    ..pocket_money,
    handful: 7,
    tempo: 60,
    key: :d,
    has_drums: false,
    first_drum: :tom,
    harmony: off,
    bass: off,
  }

  expect Subject.of(changed) == Subject.of(pocket_money)
}

test "the sizes, scale, start and judged voice all are" {
  changed = [
    Tune { ..pocket_money, sizes: [5, 2, 3, 3, 3] },
    Tune { ..pocket_money, scale: :hijaz },
    Tune { ..pocket_money, start: Integer.from_int(1) },
    Tune { ..pocket_money, melody: off, harmony: pocket_money.melody },
    Tune { ..pocket_money, melody: Voice { follows: piles_from(1) } },
    Tune { ..pocket_money, melody: Voice { holds: true } },
  ]
  for tune in changed { expect Subject.of(tune) != Subject.of(pocket_money) }
  expect Subject.of(Tune { ..pocket_money, melody: off, harmony: off, bass: off }) is none
}

test "the top pile counts, but not one that might be added above it" {
  level = each(5, 6)
  var changed = copy pocket_money
  changed.melody.follows[level] = false
  expect (Subject.of(changed) == Subject.of(pocket_money)) == (level == 6)
}
