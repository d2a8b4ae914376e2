// What each voice and drum sounds like, as a few tones that start together and fade.
import ./drums { Drum }
import ./tune { Part }

pub type Wave = sine | triangle | noise

// The pitch starts at `bend` times `hertz` and drops to it, as a drum's skin does. Noise is
// filtered to a band around that pitch.
pub data Tone { wave: Wave = :sine, hertz: F64, volume: F64, seconds: F64, bend: F64 = 1.0 }

pub fn hertz_of(pitch: Int) -> F64 { 440.0 * (2.0).pow(F64(pitch - 69) / 12.0) }

// The melody is like a music box, the harmony like a harp, and the bass like a plucked string. The
// bass has strong overtones, so that small speakers can carry it.
pub fn note_tones(part: Part, pitch: Int) -> List<Tone> {
  hertz = hertz_of(pitch)
  match part {
    :melody => [
      Tone { hertz, volume: 0.3, seconds: 1.6 },
      Tone { hertz: hertz * 2.0, volume: 0.08, seconds: 0.7 },
      Tone { hertz: hertz * 4.0, volume: 0.06, seconds: 0.16 },
    ]
    :harmony => [
      Tone { wave: :triangle, hertz, volume: 0.17, seconds: 3.0 },
      Tone { hertz: hertz * 2.003, volume: 0.04, seconds: 2.0 },
    ]
    :bass => [
      Tone { wave: :triangle, hertz, volume: 0.28, seconds: 4.0 },
      Tone { hertz: hertz * 2.0, volume: 0.12, seconds: 2.0 },
      Tone { hertz: hertz * 4.0, volume: 0.04, seconds: 0.6 },
    ]
  }
}

pub fn drum_tones(drum: Drum) -> List<Tone> {
  hertz = F64(drum.hertz)
  seconds = F64(drum.ring_ms) / 1000.0
  volume = 0.2 + 0.04 * F64(Int(drum))
  match drum {
    :shaker => [Tone { wave: :noise, hertz: hertz * 8.0, volume, seconds }]
    // A gong's overtones aren't whole multiples of its pitch.
    :gong => [1.0, 2.32, 3.61, 5.43, 8.17, 11.9].map(ratio => Tone {
      hertz: hertz * ratio,
      volume: volume / (1.0 + ratio),
      seconds,
    })
    else => [
      Tone { hertz, volume, seconds, bend: 1.8 },
      Tone { hertz: hertz * 2.3, volume: volume / 4.0, seconds: seconds / 2.0, bend: 1.4 },
      Tone { wave: :noise, hertz: hertz * 7.0, volume: volume / 2.0, seconds: seconds / 4.0 },
    ]
  }
}

expect hertz_of(69) == 440.0 and hertz_of(57) == 220.0
