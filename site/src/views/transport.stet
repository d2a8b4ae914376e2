// The buttons that move the count along.
import icons { Icon }
import ../tune { fastest_tempo, slowest_tempo }
import ../session

pub view Transport() {
  <div class="transport">
    <button class="primary play" on.click={session.play_or_pause()}>
      if session.is_playing {
        <Icon name={icons.pause}/>"Pause"
      } else {
        <Icon name={icons.play}/>"Play"
      }
    </button>
    <button
      class="icon"
      aria-label="Back to the start"
      title="Back to the start"
      on.click={session.rewind()}
    >
      <Icon name={icons.skip_back}/>
    </button>
    <button
      class="icon"
      aria-label="Take a handful back"
      title="Take a handful back"
      disabled={not session.playhead.can_step_back()}
      on.click={session.step_back()}
    >
      <Icon name={icons.chevron_left}/>
    </button>
    <button
      class="icon"
      aria-label="Add one handful"
      title="Add one handful"
      on.click={session.step_forward()}
    >
      <Icon name={icons.chevron_right}/>
    </button>
    <label class="tempo">
      <input
        type="range"
        aria-label="Tempo"
        min={slowest_tempo}
        max={fastest_tempo}
        step="10"
        value={session.tune.tempo}
        on.input={session.set_tempo(value)}
      />
      <span>"{session.tune.tempo} handfuls a minute"</span>
    </label>
    if not session.can_make_sound {
      <p class="warning" role="status">
        "This browser can't make sound, so the dragon counts in silence."
      </p>
    }
  </div>
}
