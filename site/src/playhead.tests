import big { Integer }

const threes = Tune { sizes: [2, 5], handful: 3 }

fn after_beats(count: Int) -> Playhead {
  var playhead = Playhead(threes)
  for _ in 0..count { playhead.advance() }
  playhead
}

fn position(playhead: Playhead) -> Text {
  "{playhead.origin} + {playhead.played} beats = {playhead.total()}"
}

test "a new phrase begins after the 64th beat" {
  expect position(after_beats(64)) == "0 + 64 beats = 192"
  expect position(after_beats(65)) == "192 + 1 beats = 195"
}

test "stepping back goes past the start of a phrase, but not below nothing" {
  var playhead = after_beats(65)
  playhead.step_back()
  playhead.step_back()
  expect position(playhead) == "189 + 0 beats = 189"
  playhead = after_beats(0)
  playhead.step_back()
  expect position(playhead) == "0 + 0 beats = 0"
}

test "new sizes keep the place, a new handful begins a phrase, and a new start jumps" {
  var playhead = after_beats(5)
  playhead.retune(Tune { ..threes, sizes: [4] })
  expect position(playhead) == "0 + 5 beats = 15" and playhead.tally.piles.digits == [3]
  playhead.retune(Tune { ..threes, handful: 7 })
  expect position(playhead) == "15 + 0 beats = 15"
  playhead.retune(Tune { ..threes, start: Integer.from_int(100) })
  expect position(playhead) == "100 + 0 beats = 100"
}

test "a phrase lists the beats that the playhead goes through" {
  expect tallies_after(threes, threes.start)
    == List.filled_by(64, beat => after_beats(beat + 1).tally)
}
