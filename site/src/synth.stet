// Plays the instruments with Web Audio. Times are in seconds, on the audio context's clock.
import browser
import random
import ./instruments { Tone, drum_tones, note_tones }
import ./music { Beat, Note }
import ./tune { Part }

const attack_seconds = 0.004
const bend_seconds = 0.045
const silence = 0.0005
const echo_seconds = 1.6

// Where a voice is, from -1 on the left to 1 on the right.
table pan_of(part: Part) -> F64 {
  :melody  => 0.2
  :harmony => -0.35
  :bass    => 0.0
}

// How long a note lingers once its voice has moved on. Bass notes that overlap sound muddy.
fn damping_seconds(part: Part) -> F64 {
  if part == :bass { 0.025 } else { 0.11 }
}

data Ringing { pitch: Int, damper: GainNode }

pub type Synth {
  context: BaseAudioContext,
  output: AudioNode,
  noise: AudioBuffer,
  // The note that each voice is ringing with.
  ringing: Map<Part, Ringing> = Map(),
}

pub fn Synth.new(context: BaseAudioContext) -> Synth {
  Synth { context, output: cave_acoustics(context), noise: noise(context, 1.0, fades: false) }
}

pub fn Synth.play(edit self, beat: Beat, time: F64) {
  for part in Part.all {
    note = beat.note_for(part)
    if note is some(held) and @is_holding(held) { continue }
    @damp(part, time)
    if note is some(fresh) { @pluck(fresh, time) }
  }

  for drum in beat.strikes {
    for tone in drum_tones(drum) { @sound(tone, time, @output) }
  }
}

// After a pause or a jump, a note that should be held isn't ringing yet, and has to be started.
fn Synth.is_holding(self, note: Note) -> Bool {
  not note.is_struck and @ringing.get(note.part)?.pitch == note.pitch
}

fn Synth.pluck(edit self, note: Note, time: F64) {
  damper = GainNode(@context)
  panner = StereoPannerNode(@context, pan: pan_of(note.part))
  damper.connect(panner)
  panner.connect(@output)
  for tone in note_tones(note.part, note.pitch) { @sound(tone, time, damper) }
  @ringing[note.part] = Ringing { pitch: note.pitch, damper }
}

fn Synth.damp(edit self, part: Part, time: F64) {
  note = @ringing.swap_remove(part) else return
  note.damper.gain.set_target_at_time(0, time, damping_seconds(part))
}

fn Synth.sound(self, tone: Tone, time: F64, destination: AudioNode) {
  envelope = GainNode(@context, gain: 0)
  envelope.gain.set_value_at_time(0, time)
  envelope.gain.linear_ramp_to_value_at_time(tone.volume, time + attack_seconds)
  envelope.gain.exponential_ramp_to_value_at_time(silence, time + tone.seconds)
  envelope.connect(destination)

  source = if tone.wave == :noise { @hiss(tone, envelope) } else { @hum(tone, time, envelope) }
  source.start(time)
  source.stop(time + tone.seconds)
}

fn Synth.hum(self, tone: Tone, time: F64, envelope: GainNode) -> AudioScheduledSourceNode {
  oscillator =
    OscillatorNode(@context, type: if tone.wave == :triangle { :triangle } else { :sine })
  oscillator.frequency.set_value_at_time(tone.hertz * tone.bend, time)
  oscillator.frequency.exponential_ramp_to_value_at_time(tone.hertz, time + bend_seconds)
  oscillator.connect(envelope)
  oscillator
}

fn Synth.hiss(self, tone: Tone, envelope: GainNode) -> AudioScheduledSourceNode {
  source = AudioBufferSourceNode(@context, buffer: @noise)
  band = BiquadFilterNode(@context, type: :bandpass, frequency: tone.hertz)
  source.connect(band)
  band.connect(envelope)
  source
}

// Adds an echo, and holds the volume down when many drums are struck at once.
fn cave_acoustics(context: BaseAudioContext) -> AudioNode {
  input = GainNode(context, gain: 0.6)
  echo = ConvolverNode(context, buffer: noise(context, echo_seconds, fades: true))
  muffle = BiquadFilterNode(context, type: :lowpass, frequency: 3000)
  echo_volume = GainNode(context, gain: 0.3)
  limiter =
    DynamicsCompressorNode(context, threshold: -8, knee: 4, ratio: 16, attack: 0.002, release: 0.15)
  input.connect(limiter)
  input.connect(echo)
  echo.connect(muffle)
  muffle.connect(echo_volume)
  echo_volume.connect(limiter)
  limiter.connect(context.destination)
  input
}

fn noise(context: BaseAudioContext, seconds: F64, fades: Bool) -> AudioBuffer {
  size = (seconds * context.sample_rate).to_int() else panic("a sample rate is finite")
  buffer = context.create_buffer(2, size, context.sample_rate)
  var dice = random.new(1)
  for channel in 0..2 {
    samples = List.filled_by(size, at => {
      volume = if fades { (-6.0 * F64(at) / F64(size)).exp() } else { 1.0 }
      F32((dice.float() * 2.0 - 1.0) * volume)
    })

    buffer.copy_to_channel(Float32Array(samples), channel)
  }

  buffer
}
