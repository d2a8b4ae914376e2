// Plays the instruments with Web Audio. Times are in seconds, on the audio context's clock.
import browser
import random
import ./drums { Drum }
import ./instruments { drum_samples, hertz_of, sampled_pitch, voice_samples }
import ./music { Beat, Note }
import ./tune { Part }

const echo_seconds = 1.6

// Where a voice is, from -1 on the left to 1 on the right.
table pan_of(part: Part) -> F64 {
  :melody  => 0.2
  :harmony => -0.35
  :bass    => 0.0
}

// How long a note lingers once its voice has moved on. Bass notes that overlap sound muddy.
fn damping_seconds(part: Part) -> F64 {
  if part == :bass { 0.025 } else { 0.11 }
}

data Ringing { pitch: Int, damper: GainNode, can_hold: Bool = true }

data Cue { source: AudioBufferSourceNode, time: F64 }

pub type Synth {
  context: BaseAudioContext,
  output: AudioNode,
  voices: Map<Part, AudioBuffer>,
  drums: Map<Drum, AudioBuffer>,
  // The note that each voice is ringing with.
  ringing: Map<Part, Ringing> = Map(),
  // The sounds that hadn't begun when the last beat was sent.
  cues: List<Cue> = [],
}

pub fn Synth.new(context: BaseAudioContext) -> Synth {
  rate = context.sample_rate
  Synth {
    context,
    output: cave_acoustics(context),
    voices: Map.of(Part.all, part => (part, buffer_of(context, voice_samples(part, rate)))),
    drums: Map.of(Drum.all, drum => (drum, buffer_of(context, drum_samples(drum, rate)))),
  }
}

pub fn Synth.play(edit self, beat: Beat, time: F64) {
  @forget_begun()
  for part in Part.all {
    note = beat.note_for(part)
    if note is some(held) and @is_holding(held) { continue }
    @damp(part, time)
    if note is some(fresh) { @pluck(fresh, time) }
  }

  for drum in beat.strikes { @start(@drums[drum], time, @output) }
}

pub fn Synth.begin_afresh(edit self) {
  for _, edit note in @ringing { note.can_hold = false }
}

// The sounds that haven't begun never will.
pub fn Synth.drop_unheard(edit self) {
  @forget_begun()
  if not @cues.is_empty() { @begin_afresh() }
  for cue in @cues { cue.source.stop() }
  @cues.clear()
}

fn Synth.forget_begun(edit self) {
  now = @context.current_time
  @cues.retain(cue => cue.time > now)
}

// After a pause or a jump, a note that should be held isn't ringing yet, and has to be started.
fn Synth.is_holding(self, note: Note) -> Bool {
  ringing = @ringing.get(note.part) else return false
  not note.is_struck and ringing.can_hold and ringing.pitch == note.pitch
}

fn Synth.pluck(edit self, note: Note, time: F64) {
  damper = GainNode(@context)
  panner = StereoPannerNode(@context, pan: pan_of(note.part))
  damper.connect(panner)
  panner.connect(@output)
  speed = hertz_of(note.pitch) / hertz_of(sampled_pitch(note.part))
  @start(@voices[note.part], time, damper, speed: speed)
  @ringing[note.part] = Ringing { pitch: note.pitch, damper }
}

fn Synth.damp(edit self, part: Part, time: F64) {
  note = @ringing.swap_remove(part) else return
  note.damper.gain.set_target_at_time(0, time, damping_seconds(part))
}

fn Synth.start(edit self, sound: AudioBuffer, time: F64, destination: AudioNode, speed: F64 = 1.0) {
  source = AudioBufferSourceNode(@context, buffer: sound, playback_rate: speed)
  source.connect(destination)
  source.start(time)
  @cues.push(Cue { source, time })
}

fn buffer_of(context: BaseAudioContext, samples: [F32]) -> AudioBuffer {
  buffer = context.create_buffer(1, samples.size, context.sample_rate)
  buffer.copy_to_channel(Float32Array(samples), 0)
  buffer
}

// Adds an echo, and holds the volume down when many drums are struck at once.
fn cave_acoustics(context: BaseAudioContext) -> AudioNode {
  input = GainNode(context, gain: 0.6)
  echo = ConvolverNode(context, buffer: echo_of_a_clap(context))
  muffle = BiquadFilterNode(context, type: :lowpass, frequency: 3000)
  echo_volume = GainNode(context, gain: 0.3)
  limiter =
    DynamicsCompressorNode(context, threshold: -8, knee: 4, ratio: 16, attack: 0.002, release: 0.15)
  input.connect(limiter)
  input.connect(echo)
  echo.connect(muffle)
  muffle.connect(echo_volume)
  echo_volume.connect(limiter)
  limiter.connect(context.destination)
  input
}

// What a clap would sound like in the cave, which is a fading noise that differs in each ear.
fn echo_of_a_clap(context: BaseAudioContext) -> AudioBuffer {
  size = (echo_seconds * context.sample_rate).to_int() else panic("a sample rate is finite")
  buffer = context.create_buffer(2, size, context.sample_rate)
  var dice = random.new(1)
  for channel in 0..2 {
    samples = List.filled_by(
      size,
      at => F32((dice.float() * 2.0 - 1.0) * (-6.0 * F64(at) / F64(size)).exp()),
    )
    buffer.copy_to_channel(Float32Array(samples), channel)
  }

  buffer
}
