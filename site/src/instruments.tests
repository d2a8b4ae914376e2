const sample_rate = 22_050.0

fn peak(samples: [F32]) -> F64 {
  var highest = 0.0
  for sample in samples { highest = max(highest, F64(sample).abs()) }
  highest
}

fn expect_a_clean_strike(samples: [F32]) {
  expect 0.05 < peak(samples[..500]) < 1.0

  // A sound that starts or stops abruptly makes a click.
  expect samples[0] == 0.0 and peak(samples[samples.size - 50..]) < 0.005
}

expect hertz_of(69) == 440.0 and hertz_of(57) == 220.0

test "each instrument is heard at once, and fades to nothing" {
  for part in Part.all { expect_a_clean_strike(voice_samples(part, sample_rate)) }
  for drum in Drum.all { expect_a_clean_strike(drum_samples(drum, sample_rate)) }
}

test "each drum rings for longer than the one before" {
  lengths = Drum.all.map(drum => drum_samples(drum, sample_rate).size)
  for i in 1..lengths.size { expect lengths[i - 1] < lengths[i] }
}
