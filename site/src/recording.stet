// Saves the phrase on the score as a sound file, played by the same synthesizer as the page.
import browser
import worker
import widgets/toasts
import ./music { Beat }
import ./session
import ./synth { Synth }
import ./wav { sample_rate }

// This leaves time for the last notes and their echo.
const tail_seconds = 3.0

pub action save_phrase() {
  skip if running

  if not window.supports("OfflineAudioContext") { return apologize() }
  name =
    "dragon-{session.tune.handful}-into-{session.tune.sizes.map(size => "{size}").join("-")}.wav"
  sound = await render(session.phrase, session.tune.beat_length().float_seconds()) catch _ {
    return apologize()
  }

  (left, right) = (sound.get_channel_data(0).list(), sound.get_channel_data(1).list())
  bytes = await worker.run(() => wav.encode(left, right)) else wav.encode(left, right)
  Files.download(File([Uint8Array(bytes)], name, type: "audio/wav"))
}

fn render(beats: [Beat], beat_seconds: F64) -> AudioBuffer {
  seconds = F64(beats.size) * beat_seconds + tail_seconds
  context = OfflineAudioContext(2, (seconds * F64(sample_rate)).ceil(), sample_rate)
  var synth = Synth(context)
  for i, beat in beats { synth.play(beat, F64(i) * beat_seconds) }
  await context.start_rendering()
}

fn apologize() {
  toasts.show("This browser couldn't record the phrase.", kind: :error)
}
