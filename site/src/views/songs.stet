// A button for each tune in the songbook.
import ../playback
import ../session
import ../songbook { songs }

pub view Songs() {
  <div class="songs" role="group" aria-label="Tunes to start from">
    <span>"Try"</span>
    for song in songs {
      <button
        class="small"
        aria-pressed={song.tune == session.tune}
        on.click={playback.play_from_start(song.tune)}
      >
        {song.title}
      </button>
    }
  </div>
}
