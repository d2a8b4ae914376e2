// Judges a line of notes by how much it repeats itself and how seldom it leaps.
import ./music { Note }

pub const figure_notes = 5
pub const fewest_pitches = 4

// A perfect fourth is 5 semitones, and anything wider is a large leap.
const widest_small_move = 5

pub type Percent = Int where 0 <= it <= 100

pub data Rating { repetition: Percent, leaps: Percent, score: Percent }

pub fn rate(line: [Note]) -> Rating {
  // A drone or a trill is all repetition and no leaps, but nobody would call it a tune.
  claim if Set.of(line.map(note => note.pitch)).size < fewest_pitches { result.score == 0 }

  pitches = line.map(note => note.pitch)
  repetition = repetition_in(moves(line.map(note => note.step)))
  leaps = leaps_in(moves(pitches))
  is_tune = Set.of(pitches).size >= fewest_pitches
  Rating { repetition, leaps, score: if is_tune { score_of(repetition, leaps) } else { 0 } }
}

fn score_of(repetition: Percent, leaps: Percent) -> Percent { repetition * (100 - leaps) / 100 }

// More repetition never lowers a score, and more leaps never raise one.
pub proof fn smoother_is_no_worse(
  repetition: Percent,
  more: Percent,
  leaps: Percent,
  fewer: Percent,
) {
  require more >= repetition and fewer <= leaps
  claim score_of(more, fewer) >= score_of(repetition, leaps)
}

fn moves(heights: [Int]) -> List<Int> {
  List.filled_by(max(heights.size - 1, 0), at => heights[at + 1] - heights[at])
}

// How many figures have a shape that's been heard before. The moves are in steps of the scale,
// since the ear knows a figure again when it's higher or lower. One note over and over has no
// shape.
fn repetition_in(steps: [Int]) -> Percent {
  shape_size = figure_notes - 1
  figures = max(steps.size - shape_size + 1, 0)
  var heard = Set<List<Int>>(), repeats = 0
  for at in 0..figures {
    shape = steps[at..at + shape_size].list()
    if heard.has(shape) and shape.any(step => step != 0) { repeats += 1 }
    heard.add(shape)
  }

  percent(repeats, figures)
}

fn leaps_in(semitones: [Int]) -> Percent {
  percent(semitones.count(move => move.abs() > widest_small_move), semitones.size)
}

fn percent(part: Int, whole: Int) -> Percent {
  if whole == 0 { 0 } else { (100 * part + whole / 2) / whole }
}
