// Judges a line of notes by how much it repeats itself and how seldom it leaps.
import ./music { Note }

pub const figure_notes = 5
pub const fewest_pitches = 4

// A perfect fourth is 5 semitones, and anything wider is a large leap.
const widest_small_move = 5

pub type Percent = Int where 0 <= it <= 100

pub data Rating { repetition: Percent, leaps: Percent, score: Percent }

pub fn rate(line: [Note]) -> Rating {
  // A drone or a trill is all repetition and no leaps, but nobody would call it a tune.
  claim if Set.of(line.map(note => note.pitch)).size < 4 { result.score == 0 }
  claim if Set.of(line.map(note => note.pitch)).size >= 4 {
    result.score == score_of(result.repetition, result.leaps)
  }

  // The repetition and the leaps are this line's own.
  spec steps = gaps(line.map(note => note.step))
  claim is_share(result.repetition, repeats_among(steps, figures_in(steps)), figures_in(steps))
  spec semitones = gaps(line.map(note => note.pitch))
  claim is_share(result.leaps, semitones.count(gap => gap < -5 or gap > 5), semitones.size)

  pitches = line.map(note => note.pitch)
  repetition = repetition_in(moves(line.map(note => note.step)))
  leaps = leaps_in(moves(pitches))
  is_tune = Set.of(pitches).size >= fewest_pitches
  Rating { repetition, leaps, score: if is_tune { score_of(repetition, leaps) } else { 0 } }
}

fn score_of(repetition: Percent, leaps: Percent) -> Percent {
  // It's the share of repeats times the share of small moves, rounded down.
  claim 0 <= repetition * (100 - leaps) - 100 * result < 100

  repetition * (100 - leaps) / 100
}

// More repetition never lowers a score, and more leaps never raise one.
pub proof fn smoother_is_no_worse(
  repetition: Percent,
  more: Percent,
  leaps: Percent,
  fewer: Percent,
) {
  require more >= repetition and fewer <= leaps
  claim score_of(more, fewer) >= score_of(repetition, leaps)
}

// A line has the same rating in any key.
pub proof fn rated_by_shape(a: [Note], b: [Note], shift: Int) {
  require a.size == b.size and -12 <= shift <= 12
  require every at in 0..a.size {
    b[at].step == a[at].step and b[at].pitch == a[at].pitch + shift
  }

  claim rate(a) == rate(b)

  (lower, higher) = (a.map(note => note.pitch), b.map(note => note.pitch))
  prove a.map(note => note.step) == b.map(note => note.step)
  prove gaps(lower) == gaps(higher)
  no_fewer_pitches(lower, higher, shift)
  no_fewer_pitches(higher, lower, -shift)
}

proof fn no_fewer_pitches(a: [Int], b: [Int], shift: Int) {
  require a.size == b.size and every at in 0..a.size { b[at] == a[at] + shift }
  claim Set.of(a).size <= Set.of(b).size

  pigeonhole(Set.of(a).keys(), pitch => pitch + shift, Set.of(b).keys())
}

fn moves(heights: [Int]) -> List<Int> {
  claim result == gaps(heights)

  List.filled_by(max(heights.size - 1, 0), at => heights[at + 1] - heights[at])
}

// How many figures have a shape that's been heard before. The moves are in steps of the scale,
// since the ear knows a figure again when it's higher or lower. One note over and over has no
// shape.
fn repetition_in(steps: [Int]) -> Percent {
  claim is_share(result, repeats_among(steps, figures_in(steps)), figures_in(steps))

  shape_size = figure_notes - 1
  figures = max(steps.size - shape_size + 1, 0)
  var heard = Set<List<Int>>(), repeats = 0
  for at in 0..figures {
    invariant repeats == repeats_among(steps, at)
    invariant every shape: List<Int> {
      heard.has(shape) == any earlier in 0..at { steps[earlier..earlier + 4] == shape }
    }

    shape = steps[at..at + shape_size].list()
    if heard.has(shape) and shape.any(step => step != 0) { repeats += 1 }
    heard.add(shape)
  }

  percent(repeats, figures)
}

fn leaps_in(semitones: [Int]) -> Percent {
  percent(semitones.count(move => move.abs() > widest_small_move), semitones.size)
}

fn percent(part: Int, whole: Int) -> Percent {
  require 0 <= part <= whole
  claim is_share(result, part, whole)

  if whole == 0 { 0 } else { (100 * part + whole / 2) / whole }
}

// The rest says what's to be counted, with the numbers that README.md gives.
spec fn gaps(heights: [Int]) -> [Int] {
  range_list(1, heights.size).map(at => heights[at] - heights[at - 1])
}

// A figure of five notes has four moves.
spec fn figures_in(steps: [Int]) -> Int { max(steps.size - 3, 0) }

spec fn repeats_among(steps: [Int], figures: Int) -> Int {
  require 0 <= figures <= figures_in(steps)

  range_list(0, figures).count(at => is_repeat(steps, at))
}

spec fn is_repeat(steps: [Int], at: Int) -> Bool {
  require 0 <= at < figures_in(steps)

  (any step in steps[at..at + 4] { step != 0 })
    and any earlier in 0..at { steps[earlier..earlier + 4] == steps[at..at + 4] }
}

// Whether this is the part's share of the whole, to the nearest percent.
spec fn is_share(share: Int, part: Int, whole: Int) -> Bool {
  if whole == 0 { share == 0 } else { -whole < 2 * (share * whole - 100 * part) <= whole }
}
