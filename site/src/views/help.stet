// The keyboard's shortcuts, and the dialog that explains the page.
import widgets/dialog
import widgets/shortcuts { Command }
import ../playback
import ../rating { fewest_pitches, figure_notes }
import ../session

type Action = play | forward | back | rewind | undo | redo | help

const commands: List<Command<Action>> = [
  Command { id: :play, label: "Play or pause", keys: "p" },
  Command { id: :forward, label: "Add one handful", keys: "." },
  Command { id: :back, label: "Take a handful back", keys: "," },
  Command { id: :rewind, label: "Back to the start", keys: "r" },
  Command { id: :undo, label: "Undo", keys: "mod+z" },
  Command { id: :redo, label: "Redo", keys: "mod+shift+z" },
  Command { id: :help, label: "How it works", keys: "?" },
]

var listener = shortcuts.Listener()
var is_open = false

pub fn show() { @is_open = true }

pub fn press(event: KeyEvent) {
  match @listener.press(event, commands) else return {
    :play => playback.play_or_pause()
    :forward => playback.step_forward()
    :back => playback.step_back()
    :rewind => session.rewind()
    :undo => session.undo()
    :redo => session.redo()
    :help => show()
  }
}

pub view Help() {
  if not @is_open { return }
  <dialog.Dialog class="help" aria-label="How it works" on.close={@is_open = false}>
    <header>
      <h2>"How it works"</h2>
      <button on.click={@is_open = false}>"Close"</button>
    </header>
    <p>
      <b>"The piles are digits. "</b>
      "Make every size 10 and they spell the total in the usual way. Make every size 2 and they're binary. The last pile never fills, so no hoard is too large."
    </p>
    <p>
      <b>"Carries are drums. "</b>
      "The dragon sorts its handful first, and adds it pile by pile, like a sum on paper. A pile that fills up carries one to the next, and strikes its own drum once. The higher the pile, the bigger the drum. The coins strike the First drum that you choose, or a smaller one if the piles above them would go past the gong."
    </p>
    <p>
      <b>"Digits are notes. "</b>
      "Two bags, one stack and three coins add up to 6, so a voice that follows those piles sings 6 steps above its lowest note. The music depends only on your settings and the count, so a jump sounds just like counting there."
    </p>
    <p>
      <b>"Scores. "</b>
      "A repeat is a figure of {figure_notes} notes whose shape has been heard before, on any step of the scale. A leap is wider than a fourth. The score is the share of repeats times the share of moves that aren't leaps, or 0 with fewer than {fewest_pitches} different notes."
    </p>
    <p>
      <b>"A wide search. "</b>
      "The dragon tries a range of handfuls with your piles, and hears up to four phrases of each from your starting count, in the highest voice that's on. A handful scores as its weakest phrase. The best twelve are shown, and of those with the same notes, only the smallest. Playing a find changes just the handful. The finds are out of date if you change the piles, the scale, the starting count or the voice that's judged, until you change them back."
    </p>
    <p>
      <b>"Something to try. "</b>
      "Pick an odd handful that's one more or one less than a whole chest or cart. The low piles then drift slowly against the high ones."
    </p>
    <shortcuts.Sheet commands={commands}/>
  </dialog.Dialog>
}
