import big { Integer }
import ./music { Note }
import ./rating { rate }
import ./request { Kind }
import ./songbook { songs }
import ./tune { Part, Voice }

const pocket_money = songs[0].tune
const caravan = songs[3].tune
const googol = songs[5].tune
const odd_to_999 = Request { from: 1, to: 999, kind: :odd, phrases: 4 }

fn searched(tune: Tune, request: Request) -> Search { Search(tune, request).further(9999) }

fn ranking(search: Search) -> List<(Int, Int)> {
  search.finds.map(find => (Int(find.handful), Int(find.score)))
}

test "Pocket money's best odd handfuls include 135, and its own" {
  search = searched(pocket_money, odd_to_999)
  expect search.tried == 500 and search.is_finished() and search.last_tried() == 999
  expect ranking(search) == [
    (1, 63), (135, 59), (9, 48), (3, 44), (405, 43), (213, 29), (215, 28), (207, 25), (675, 23),
    (5, 22), (27, 22), (553, 22),
  ]
  expect search.finds[2].phrases.map(phrase => phrase.score) == [69, 48, 51, 58]
}

test "with one phrase, only the opening counts" {
  expect ranking(searched(pocket_money, Request { ..odd_to_999, phrases: 1 }))[..4]
    == [(1, 69), (9, 69), (135, 59), (3, 50)]
}

test "4,319 is among those that share no factor" {
  search = searched(pocket_money, Request { from: 4300, to: 4400, kind: :coprime, phrases: 4 })
  expect search.tried == 34 and ranking(search)[..3] == [(4319, 64), (4321, 63), (4325, 22)]
}

test "a handful with one phrase that scores 0 isn't found" {
  sixteen = Request { from: 16, to: 16, kind: :any_handful, phrases: 4 }
  expect searched(pocket_money, sixteen).tried == 1 and searched(pocket_money, sixteen).finds == []
  expect ranking(searched(pocket_money, Request { ..sixteen, phrases: 1 })) == [(16, 67)]
}

test "of handfuls with the same notes, only the smallest that was tried is found" {
  stacks = Tune { ..pocket_money, sizes: [4] }
  from_one = searched(stacks, Request { ..odd_to_999, to: 99 })
  expect ranking(from_one)[..4] == [(5, 73), (75, 73), (1, 67), (79, 67)]
  expect from_one.finds.all(find => find.handful != 85)
  expect ranking(searched(stacks, Request { ..odd_to_999, from: 80, to: 99 }))
    == [(85, 73), (81, 67), (83, 59), (87, 19), (95, 9), (89, 1)]
}

test "a voice that holds its notes is searched, and so is a vast hoard" {
  held = searched(caravan, Request { ..odd_to_999, to: 99 })
  expect ranking(held)[..3] == [(1, 63), (3, 54), (63, 53)] and held.finds[6].handful == 15
  expect held.finds[6].phrases.map(phrase => phrase.score) == [32, 32, 39, 40]

  vast = searched(googol, Request { ..odd_to_999, from: 1001, to: 1399 })
  expect vast.tried == 200 and ranking(vast)[..3] == [(1279, 69), (1343, 51), (1217, 50)]
}

test "a search that's part of the way has the finds of one that ends there" {
  begun = Search(pocket_money, odd_to_999)
  expect begun.last_tried() is none
  stopped = begun.further(30).further(38)
  expect stopped.last_tried() == 135 and not stopped.is_finished()
  expect stopped.finds == searched(pocket_money, Request { ..odd_to_999, to: 135 }).finds
}

test "there has to be a handful to try, and a voice to hear" {
  off = Voice { is_on: false }
  four = Request { ..odd_to_999, from: 4, to: 4 }
  expect Search(pocket_money, four) fails Refusal.none_odd
  expect Search(pocket_money, Request {
    ..four,
    from: 2,
    kind: :coprime,
  }) fails Refusal.none_coprime

  expect Search(
    Tune { ..pocket_money, melody: off, harmony: off, bass: off },
    odd_to_999,
  ) fails Refusal.no_voice
}

test "a find changes only the handful, and can't be played with other piles" {
  search = searched(pocket_money, Request { ..odd_to_999, to: 3 })
  open = Tune { ..pocket_money, key: :d, tempo: 60, bass: Voice { is_on: false } }
  expect search.finds[1].to_play(open) == Tune { ..open, handful: 3 }
  expect search.finds[1].to_play(Tune { ..open, sizes: [5, 2, 3, 3, 3] }) is none
}

// The rest is a slow model, from the rules in README.md. It gets its notes by plain division, in
// the tune's own key, and hears every phrase of every handful before it leaves any out.
data Heard { handful: Int, pitches: List<List<Int>>, scores: List<Int> }

fn model_note(tune: Tune, part: Part, total: Int) -> Note {
  var sum = 0, rest = total
  for level, size in tune.sizes {
    if tune.voice(part).follows[level] { sum += rest % size }
    rest /= size
  }

  if tune.voice(part).follows[tune.sizes.size] { sum += rest }
  scale = tune.scale.semitones
  highest = scale.size * part.octaves
  step = highest - (sum % (2 * highest) - highest).abs()
  pitch = part.lowest_pitch + tune.key.shift + 12 * (step / scale.size) + scale[step % scale.size]
  Note { part, step, pitch, is_struck: true }
}

fn model_hear(tune: Tune, part: Part, phrases: Int, handful: Int) -> Heard {
  start = tune.start.to_int() else panic("the model's counts are small")
  var lines = List.filled(phrases, List<Note>())
  for beat in 0..64 * phrases {
    note = model_note(tune, part, start + (beat + 1) * handful)
    edit line = lines[beat / 64]
    if not tune.voice(part).holds or line.last() != note { line.push(note) }
  }

  pitches = lines.map(line => line.map(note => note.pitch))
  Heard { handful, pitches, scores: lines.map(line => Int(rate(line).score)) }
}

fn model_finds(tune: Tune, part: Part, request: Request) -> List<Heard> {
  var heard = List<Heard>()
  for handful in request.from..=request.to {
    if request.kind == :odd and handful % 2 == 0 { continue }
    shares_factor = [2, 3, 5, 7, 11, 13].any(
      prime => handful % prime == 0 and tune.sizes.any(size => size % prime == 0)
    )
    if request.kind == :coprime and shares_factor { continue }
    heard.push(model_hear(tune, part, request.phrases, handful))
  }

  var finds = heard.filter(
    it => not it.scores.has(0)
      and not heard.any(other => other.handful < it.handful and other.pitches == it.pitches)
  )
  finds.sort_by(it => (-(it.scores.min() else 0), it.handful))
  finds.truncate(12)
  finds
}

type Width = Int where 23 <= it <= 120
type Batch = Int where 1 <= it <= 20

test "whatever the tune and the batches, the finds are the model's" (
  drawn: Tune,
  part: Part,
  start: u32,
  asked: Request,
  width: Width,
  batch: Batch,
) {
  var tune = Tune { ..drawn, start: Integer.from_int(start) }
  for higher in Part.all[..Int(part)] { tune.voice(higher).is_on = false }
  tune.voice(part).is_on = true

  // Any 23 numbers in a row include one that shares no factor with any size.
  from = min(asked.from, 9999 - width)
  request = Request { ..asked, from, to: from + width }
  var search = Search(tune, request)
  while not search.is_finished() { search = search.further(batch) }

  found = search.finds.map(find => Heard {
    handful: find.handful,
    pitches: find.phrases.map(phrase => phrase.line.map(note => note.pitch + tune.key.shift)),
    scores: find.phrases.map(phrase => Int(phrase.score)),
  })

  expect found == model_finds(tune, part, request)
  expect search.finds.all(find => find.score == find.phrases.map(phrase => phrase.score).min())
}
