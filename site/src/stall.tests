const strike = Beat { notes: [], strikes: [:tom] }

// A test's own clock stands still unless it waits.
fn clocks(sound: F64, page: Duration) -> Clocks { Clocks { sound, page: Clock.monotonic() + page } }

test "the sound has stalled once its clock has lost more than a tenth of a second" {
  watch = StallWatch(clocks(5.0, 0ms))
  expect not watch.has_stalled(clocks(5.0, 90ms)) and watch.has_stalled(clocks(5.0, 110ms))
  expect not watch.has_stalled(clocks(8.0, 3s)) and watch.has_stalled(clocks(7.0, 3s))
}

test "time that was lost before the last beat doesn't count, unless that beat was silent" {
  (beat, is_stalled) = each((strike, false), (Beat.rest(), true))
  var watch = StallWatch(clocks(5.0, 0ms))
  watch.note_beat(beat, clocks(6.0, 2s))
  expect watch.has_stalled(clocks(6.5, 2.5s)) == is_stalled
}

test "quick beats don't hide a clock that has stopped" {
  var watch = StallWatch(clocks(5.0, 0ms))
  for page in [40ms, 80ms, 120ms] { watch.note_beat(strike, clocks(5.0, page)) }
  expect watch.has_stalled(clocks(5.0, 120ms))
}

test "a stall that has been noted lasts until the sound's clock moves, and no longer" {
  var watch = StallWatch(clocks(5.0, 0ms))
  watch.note_stall(clocks(5.0, 2s))
  watch.note_beat(strike, clocks(5.0, 2s))
  expect watch.has_stalled(clocks(5.0, 2010ms)) and not watch.has_stalled(clocks(5.01, 2010ms))
}
