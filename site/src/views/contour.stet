// A small drawing of a line of notes.
import ../music { Note }
import ../tune { Part }

// The drawing spans these pitches, so that several can be on one scale.
pub view Contour(line: List<Note>, part: Part, pitches: List<Int>) {
  live lowest = pitches.min() else 0
  live highest = pitches.max() else 0

  <svg
    class="contour {part.name}"
    viewBox="0 {-@highest - 1} {max(line.size - 1, 1)} {@highest - @lowest + 2}"
    preserveAspectRatio="none"
    aria-hidden="true"
  >
    <polyline points={List.filled_by(line.size, i => "{i},{-line[i].pitch}").join(" ")}/>
  </svg>
}
