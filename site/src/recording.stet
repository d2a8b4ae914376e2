// Saves the phrase on the score as a sound file, played by the same synthesizer as the page.
import browser
import worker
import widgets/toasts
import ./music { Beat }
import ./session
import ./synth { Synth }
import ./wav { sample_rate }
import ./words { with_hyphens }

// The limiter starts closed, and would muffle the first beat. This time is left out of the file.
const warm_up_frames = sample_rate / 2

// The last notes ring for a while, and then there's time for their echo and the gong.
const ringing_seconds = 1.0
const tail_seconds = 3.0

pub action save_phrase() {
  skip if running

  if not window.supports("OfflineAudioContext") { return apologize() }
  name = "dragon-{session.tune.handful}-into-{with_hyphens(session.tune.sizes)}.wav"
  sound = await render(session.phrase, session.tune.beat_length().float_seconds()) catch _ {
    return apologize()
  }

  (left, right) = (samples_of(sound, 0), samples_of(sound, 1))
  bytes = await worker.run(() => wav.encode(left, right)) else wav.encode(left, right)
  Files.download(File([Uint8Array(bytes)], name, type: "audio/wav"))
}

fn render(beats: [Beat], beat_seconds: F64) -> AudioBuffer {
  start = F64(warm_up_frames) / F64(sample_rate)
  end = start + F64(beats.size) * beat_seconds
  context = OfflineAudioContext(2, ((end + tail_seconds) * F64(sample_rate)).ceil(), sample_rate)
  var synth = Synth(context)
  for i, beat in beats { synth.play(beat, start + F64(i) * beat_seconds) }
  synth.play(Beat.rest(), end + ringing_seconds)
  await context.start_rendering()
}

fn samples_of(sound: AudioBuffer, channel: Int) -> List<F32> {
  sound.get_channel_data(channel).list()[warm_up_frames..].list()
}

fn apologize() {
  toasts.show("This browser couldn't record the phrase.", kind: :error)
}
