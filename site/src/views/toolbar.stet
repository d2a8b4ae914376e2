// The buttons that act on the tune as a whole.
import icons { Icon }
import ../recording
import ../session
import ./icon_button { IconButton }
import ./help
import ../address

pub view Toolbar() {
  <div class="row toolbar">
    <IconButton
      class="ghost"
      label="Undo"
      icon={icons.undo_2}
      disabled={not session.history.can_undo()}
      on.click={session.undo()}
    />
    <IconButton
      class="ghost"
      label="Redo"
      icon={icons.redo_2}
      disabled={not session.history.can_redo()}
      on.click={session.redo()}
    />
    <button class="ghost" on.click={address.copy_link()}>
      <Icon name={icons.link}/>"Copy link"
    </button>
    <button
      class="ghost"
      data-tip="Save the phrase on the score as a WAV file"
      aria-busy={recording.save_phrase.running}
      on.click={recording.save_phrase()}
    >
      <Icon name={icons.download}/>"Save sound"
    </button>
    <button class="ghost" on.click={help.show()}>
      <Icon name={icons.book_open}/>"How it works"
    </button>
  </div>
}
