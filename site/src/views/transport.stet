// The buttons that move the count along.
import icons { Icon }
import ../playback
import ../tune { fastest_tempo, slowest_tempo }
import ../session
import ./icon_button { IconButton }
import ./slider { Slider }

pub view Transport() {
  <div class="transport">
    <button class="primary play" on.click={playback.play_or_pause()}>
      if playback.is_playing {
        <Icon name={icons.pause}/>"Pause"
      } else {
        <Icon name={icons.play}/>"Play"
      }
    </button>
    <IconButton label="Back to the start" icon={icons.skip_back} on.click={session.rewind()}/>
    <IconButton
      label="Take a handful back"
      icon={icons.chevron_left}
      disabled={not session.playhead.can_step_back()}
      on.click={playback.step_back()}
    />
    <IconButton
      label="Add one handful"
      icon={icons.chevron_right}
      on.click={playback.step_forward()}
    />
    <label class="tempo">
      <Slider
        aria-label="Tempo"
        min={slowest_tempo}
        max={fastest_tempo}
        step="10"
        at={session.tune.tempo}
        on.slide={session.set_tempo(value)}
      />
      <span>"{session.tune.tempo} handfuls a minute"</span>
    </label>
    if not playback.can_make_sound {
      <p class="warning" role="status">
        "This browser can't make sound, so the dragon counts in silence."
      </p>
    }
    if playback.is_waiting_for_sound {
      <p class="warning" role="status">
        "The sound has stopped, so the dragon is waiting. Pause and Play may bring it back."
      </p>
    }
  </div>
}
