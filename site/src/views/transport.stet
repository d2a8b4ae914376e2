// The buttons that move the count along.
import icons { Icon }
import ../session

pub view Transport() {
  <div class="transport">
    <button
      class="icon"
      aria-label="Back to the start"
      title="Back to the start"
      on.click={session.rewind()}
    >
      <Icon name={icons.skip_back}/>
    </button>
    <button
      class="icon"
      aria-label="Take a handful back"
      title="Take a handful back"
      disabled={not session.playhead.can_step_back()}
      on.click={session.step_back()}
    >
      <Icon name={icons.chevron_left}/>
    </button>
    <button
      class="icon"
      aria-label="Add one handful"
      title="Add one handful"
      on.click={session.step_forward()}
    >
      <Icon name={icons.chevron_right}/>
    </button>
  </div>
}
