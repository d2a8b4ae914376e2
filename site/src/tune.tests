// The claims about pitch take these tables on trust, so they're checked against music's own names.
import ./words { pitch_name }

// The semitones from each note of a scale to the next, up to the octave.
fn intervals(scale: Scale) -> List<Int> {
  rungs = scale.semitones + [12]
  List.filled_by(rungs.size - 1, at => rungs[at + 1] - rungs[at])
}

test intervals {
  :major_pentatonic => [2, 2, 3, 2, 3]
  :minor_pentatonic => [3, 2, 2, 3, 2]
  :hirajoshi        => [2, 1, 4, 1, 4]
  :major            => [2, 2, 1, 2, 2, 2, 1]
  :minor            => [2, 1, 2, 2, 1, 2, 2]
  :dorian           => [2, 1, 2, 2, 2, 1, 2]
  :lydian           => [2, 2, 2, 1, 2, 2, 1]
  :hijaz            => [1, 3, 1, 2, 1, 2, 2]
}

test "each key begins on the note that it's named for" {
  expect Key.all.map(key => pitch_name(Part.melody.lowest_pitch + key.shift)).join(" ")
    == "C4 C♯4 D4 E♭4 E4 F4 F♯4 G3 A♭3 A3 B♭3 B3"
  for key in Key.all { expect pitch_name(60 + key.shift).starts_with(key.label) }
}
