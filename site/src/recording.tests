// These run the real synthesizer in Chromium, and listen to what it makes.
import math { tau }
import test_tabs { BrowserTab, becomes_true, open_tab }
import ./helpers { elevenses }
import ./instruments { hertz_of }
import ./wav { frame_bytes, header_bytes }

with test_tabs

const silent_voice = "off-each-"

// Returns the left channel, from -1 to 1.
fn record(link: Str) -> List<F64> { save_sound(open_tab("/?tune={link}")) }

fn save_sound(tab: BrowserTab) -> List<F64> {
  // The simulated browser has no sound. Asking about layout moves the test to Chromium.
  _ = tab.bounding_box("Save sound")
  tab.click("Save sound")
  expect becomes_true(60s, () => tab.downloads().size == 1)
  file = tab.downloads()[0].body
  List.filled_by((file.size - header_bytes) / frame_bytes, frame => {
    F64(i16.wrap(file.le16(header_bytes + frame * frame_bytes) else panic("it's in the file")))
      / 32767.0
  })
}

test "the file is named for its handful and piles, and has 64 beats and three seconds more" {
  set_time_limit(2m)
  tab = open_tab("/")
  seconds = F64(save_sound(tab).size) / F64(sample_rate)
  expect tab.downloads()[0].name == "dragon-9-into-4-2-3-3-3.wav"
  expect (seconds - 15.8).abs() < 0.001
}

// Each beat is a fifth of a second, and this is the first half of one.
fn onset(samples: [F64], beat: Int) -> [F64] {
  start = (beat - 1) * sample_rate / 5
  samples[start..start + sample_rate / 10]
}

fn strength_at(samples: [F64], hertz: F64) -> F64 {
  var cosines = 0.0, sines = 0.0
  for at, sample in samples {
    angle = tau * hertz * F64(at) / F64(sample_rate)
    cosines += sample * angle.cos()
    sines += sample * angle.sin()
  }

  (cosines * cosines + sines * sines).sqrt()
}

fn peak(samples: [F64]) -> F64 {
  var highest = 0.0
  for sample in samples { highest = max(highest, sample.abs()) }
  highest
}

test "the melody sounds at the pitches of its notes" {
  set_time_limit(2m)
  samples = record("16.1.0.c.major.300.quiet.on-each-0.{silent_voice}.{silent_voice}")
  for i, pitch in [62, 64, 65, 67, 69, 71, 72] {
    strengths =
      List.filled_by(25, above => strength_at(onset(samples, i + 1), hertz_of(60 + above)))
    expect strengths.all(strength => strength <= strengths[pitch - 60])
  }
}

// Returns the strongest pitch from C1 to C8, so that a note in the wrong octave is found out.
fn loudest_pitch(samples: [F64]) -> Int? {
  pitches = List.filled_by(85, above => 24 + above)
  pitches.map(pitch => (strength_at(samples, hertz_of(pitch)), pitch)).max_by(it => it.0)?.1
}

test "each voice sounds in its own octave, in the tune's key" {
  set_time_limit(2m)
  (on, off) = ("on-each-0", silent_voice)

  // These are the steps 2, 4 and 6 of D major, which are F♯, A and C♯.
  (voices, pitches) = each(
    ("{on}.{off}.{off}", [66, 69, 73]),
    ("{off}.{on}.{off}", [54, 57, 61]),
    ("{off}.{off}.{on}", [42, 45, 49]),
  )
  samples = record("16.2.0.d.major.300.quiet.{voices}")
  for i, pitch in pitches { expect loudest_pitch(onset(samples, i + 1)) == pitch }
}

test "the sound that's saved is all of the phrase on the score, and not the tune's first" {
  set_time_limit(2m)
  tab = open_tab("/?tune=5.1.0.c.major.300.quiet.on-each-0.{silent_voice}.{silent_voice}")
  tab.type("Beat of this phrase", "64")
  tab.click("Add one handful")
  samples = save_sound(tab)

  // It runs from 65, which has no loose coins, to 128, which has 3.
  expect loudest_pitch(onset(samples, 1)) == 60 and loudest_pitch(onset(samples, 64)) == 65
}

test "a note that's held over from before the jump is still heard" {
  set_time_limit(2m)
  samples = record("16.1.33.c.major.300.quiet.on-hold-1.{silent_voice}.{silent_voice}")
  expect strength_at(onset(samples, 1), hertz_of(64)) > 100.0

  // It isn't struck again, so it has gone once its echo has.
  expect peak(onset(samples, 12)) < peak(onset(samples, 1)) / 20.0
}

test "a drum sounds on the beats that carry, and on no others" {
  set_time_limit(2m)
  samples = record("5.2.0.c.major.300.drums.{silent_voice}.{silent_voice}.{silent_voice}")
  struck = List.filled_by(10, i => i + 1).filter(beat => peak(onset(samples, beat)) > 0.02)
  expect struck == [3, 5, 8, 10]
}

test "a carry on the very first beat is heard" {
  set_time_limit(2m)
  samples = record("5.2.4.c.major.300.drums.{silent_voice}.{silent_voice}.{silent_voice}")
  expect peak(onset(samples, 1)) > 0.02
}

test "the lowest bass note has died away before the sound ends" {
  set_time_limit(2m)
  samples = record("2.1.0.g.major.300.quiet.{silent_voice}.{silent_voice}.on-each-")
  expect peak(samples[samples.size - sample_rate / 20..]) < 0.001
}

test "each instrument is as loud on the first beat as it is later" {
  set_time_limit(2m)
  (on, off) = ("on-hold-1", silent_voice)
  players = each(
    "drums.{off}.{off}.{off}",
    "quiet.{on}.{off}.{off}",
    "quiet.{off}.{on}.{off}",
    "quiet.{off}.{off}.{on}",
  )

  // The counts 16 and 48 have the same carry and the same notes.
  samples = record("16-2.1.15.c.major.300.{players}")
  expect 0.9 < peak(onset(samples, 1)) / peak(onset(samples, 33)) < 1.1
}

test "every drum and each voice's longest note, on the last beat at top speed, end in silence" {
  set_time_limit(2m)
  samples = record("2-2-2-2-2-2-2-2.1.192.g.major.600.drums.on-each-.on-each-.on-each-")
  expect peak(samples[samples.size - sample_rate / 20..]) < 0.001
}

test "a carry sounds its own pile's drum" {
  set_time_limit(2m)
  level = each(0..8)

  // The handful is one thing at this level, so on the second beat that pile alone carries.
  silence = "{silent_voice}.{silent_voice}.{silent_voice}"
  samples = record("2-2-2-2-2-2-2-2.{1 << level}.0.c.major.300.drums.{silence}")

  // A skin's pitch drops to its own in the first 25 ms. The shaker hisses three octaves above its
  // pitch.
  settled = onset(samples, 2)[sample_rate / 40..]
  hertz = [7200.0, 370.0, 220.0, 140.0, 92.0, 70.0, 56.0, 46.0]
  strengths = hertz.map(it => strength_at(settled, it))
  expect strengths.count(strength => strength * 2.0 >= strengths[level]) == 1
}

test "every voice and all eight drums at top speed are loud, but don't clip" {
  set_time_limit(2m)
  voice = "on-each-012345678"
  samples = record("2-2-2-2-2-2-2-2.255.0.c.major.600.drums.{voice}.{voice}.{voice}")
  expect 0.5 < peak(samples) < 1.0
}

test "the biggest drums on nearly every beat don't clip either, and end in silence" {
  set_time_limit(2m)
  voice = "on-each-012345678"
  (counting, drum) = each(("16.15", "gong"), ("16-16-16.4095", "taiko"))

  // At this tempo, each strike of the gong is in step with the ringing of the last.
  samples = record("{counting}.0.c.major.550.drums-{drum}.{voice}.{voice}.{voice}")
  expect 0.5 < peak(samples) < 1.0 and peak(samples[samples.size - sample_rate / 20..]) < 0.001
}

test "Elevenses with the tom is saved with six toms and seven kicks, and no shaker or bongo" {
  set_time_limit(2m)
  tab = open_tab(elevenses("drums"), browser: "with its own downloads")
  tab.type("First drum", "tom")
  samples = save_sound(tab)

  // This is Elevenses counted in eights. Its three lowest piles stay empty, so it has the same
  // notes, and just those strikes, without choosing a drum.
  voices = "on-each-345678.{silent_voice}.on-hold-5678"
  expected = record("2-2-2-10-10-10.88.0.a.minor_pentatonic.440.drums.{voices}")
  expect samples.size == expected.size and peak(samples) > 0.1
  expect peak(List.filled_by(samples.size, at => samples[at] - expected[at])) < 0.001
}
