// What each voice and drum sounds like, as a few tones that start together and fade.
import math { tau }
import random
import ./drums { Drum }
import ./tune { Part }

const attack_seconds = 0.004
const bend_seconds = 0.02

// A tone ends when it has faded to this share of its volume.
const faintest = 0.002

type Wave = sine | noise

// The pitch starts at `bend` times `hertz` and drops to it, as a drum's skin does. Noise is
// filtered to a band around that pitch.
data Tone { wave: Wave = :sine, hertz: F64, volume: F64, seconds: F64, bend: F64 = 1.0 }

pub fn hertz_of(pitch: Int) -> F64 { 440.0 * (2.0).pow(F64(pitch - 69) / 12.0) }

// Each voice is made once, in the middle of its range, and played faster or slower for other notes.
pub fn sampled_pitch(part: Part) -> Int { part.lowest_pitch + 6 * part.octaves }

pub fn voice_samples(part: Part, sample_rate: F64) -> List<F32> {
  mix(voice_tones(part), sample_rate)
}

pub fn drum_samples(drum: Drum, sample_rate: F64) -> List<F32> {
  mix(drum_tones(drum), sample_rate)
}

// The melody is like a music box, the harmony like a harp, and the bass like a plucked string. The
// bass has strong overtones, so that small speakers can carry it.
fn voice_tones(part: Part) -> List<Tone> {
  hertz = hertz_of(sampled_pitch(part))
  match part {
    :melody => [
      Tone { hertz, volume: 0.3, seconds: 1.6 },
      Tone { hertz: hertz * 2.0, volume: 0.08, seconds: 0.7 },
      Tone { hertz: hertz * 4.0, volume: 0.06, seconds: 0.16 },
    ]
    :harmony => [
      Tone { hertz, volume: 0.15, seconds: 3.0 },
      Tone { hertz: hertz * 2.003, volume: 0.05, seconds: 2.0 },
      Tone { hertz: hertz * 3.0, volume: 0.03, seconds: 0.8 },
    ]
    :bass => [
      Tone { hertz, volume: 0.24, seconds: 4.0 },
      Tone { hertz: hertz * 2.0, volume: 0.12, seconds: 2.0 },
      Tone { hertz: hertz * 3.0, volume: 0.06, seconds: 1.2 },
      Tone { hertz: hertz * 4.0, volume: 0.04, seconds: 0.6 },
    ]
  }
}

fn drum_tones(drum: Drum) -> List<Tone> {
  hertz = F64(drum.hertz)
  seconds = F64(drum.ring_ms) / 1000.0
  volume = 0.2 + 0.04 * F64(Int(drum))
  match drum {
    :shaker => [Tone { wave: :noise, hertz: hertz * 8.0, volume, seconds }]
    // A gong's overtones aren't whole multiples of its pitch.
    :gong => [1.0, 2.32, 3.61, 5.43, 8.17, 11.9].map(ratio => Tone {
      hertz: hertz * ratio,
      volume: volume / (1.0 + ratio),
      seconds,
    })
    else => [
      Tone { hertz, volume, seconds, bend: 1.8 },
      Tone { hertz: hertz * 2.3, volume: volume / 4.0, seconds: seconds / 2.0, bend: 1.4 },
      Tone { wave: :noise, hertz: hertz * 7.0, volume: volume / 2.0, seconds: seconds / 4.0 },
    ]
  }
}

fn mix(tones: [Tone], sample_rate: F64) -> List<F32> {
  var mixed = List<F64>()
  for tone in tones {
    size = (tone.seconds * sample_rate).to_int() else panic("a sample rate is finite")
    if size > mixed.size { mixed.grow_by(size - mixed.size, 0.0) }
    wave = if tone.wave == :noise {
      hiss(tone, size, sample_rate)
    } else {
      hum(tone, size, sample_rate)
    }

    fade = faintest.pow(1.0 / F64(size))
    var volume = tone.volume
    for at, sample in wave {
      mixed[at] += sample * volume * min(F64(at) / sample_rate / attack_seconds, 1.0)
      volume *= fade
    }
  }

  mixed.map(sample => F32(sample))
}

fn hum(tone: Tone, size: Size, sample_rate: F64) -> List<F64> {
  settling = (-1.0 / (bend_seconds * sample_rate)).exp()
  var angle = 0.0, sharpness = tone.bend - 1.0
  List.filled_by(size, _ => {
    angle += tau * tone.hertz * (1.0 + sharpness) / sample_rate
    sharpness *= settling
    angle.sin()
  })
}

// Smoothing noise takes out its highs, and what more smoothing would leave is its lows.
fn hiss(tone: Tone, size: Size, sample_rate: F64) -> List<F64> {
  smoothing = 1.0 - (-tau * tone.hertz / sample_rate).exp()
  var dice = random.new(1), smooth = 0.0, lows = 0.0
  List.filled_by(size, _ => {
    smooth += (dice.float() * 2.0 - 1.0 - smooth) * smoothing
    lows += (smooth - lows) * smoothing
    (smooth - lows) * 3.0
  })
}
