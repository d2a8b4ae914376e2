// Writes a tune as text that's safe in an address, and reads it back. Dots separate the fields, as
// in "4-3-2.7.0.c.major.320.drums.on-each-012345678.off-hold-12.on-hold-2".
import ./drums { Drum }
import ./entry { read_count }
import ./piles { PileSize, Sizes }
import ./tally { Handful }
import ./tune { Key, Scale, Tempo, Tune, Voice, max_piles }
import ./words { with_hyphens }

pub fn write(tune: Tune) -> Text {
  sizes = with_hyphens(tune.sizes)
  drums = write_drums(tune)
  voices = [tune.melody, tune.harmony, tune.bass].map(write_voice).join(".")
  "{sizes}.{tune.handful}.{tune.start}.{tune.key.name}.{tune.scale.name}.{tune.tempo}.{drums}.{voices}"
}

// The shaker is left out, as it is in the links from before there was a choice.
fn write_drums(tune: Tune) -> Text {
  state = if tune.has_drums { "drums" } else { "quiet" }
  if tune.first_drum == :shaker { state } else { "{state}-{tune.first_drum.name}" }
}

fn write_voice(voice: Voice) -> Text {
  var text = "{if voice.is_on { "on" } else { "off" }}-{if voice.holds { "hold" } else { "each" }}-"
  for level, is_followed in voice.follows {
    if is_followed { text.add("{level}") }
  }

  text
}

pub fn read_tune(text: Str) -> Tune? {
  [sizes, handful, start, key, scale, tempo, drums, melody, harmony, bass] =
    text.split('.').list() else return none
  (has_drums, first_drum) = try read_drums(drums)
  Tune {
    sizes: try read_sizes(sizes),
    handful: try Handful.of(try handful.to_int()),
    start: read_count(start) catch _ { return none },
    key: try Key.from_name(key),
    scale: try Scale.from_name(scale),
    tempo: try Tempo.of(try tempo.to_int()),
    has_drums,
    first_drum,
    melody: try read_voice(melody),
    harmony: try read_voice(harmony),
    bass: try read_voice(bass),
  }
}

fn read_sizes(text: Str) -> Sizes? {
  claim if result is some(sizes) { sizes.size == text.parts('-').size }

  var sizes = List<PileSize>()
  for size in text.split('-') { sizes.push(try PileSize.of(try size.to_int())) }
  Sizes.of(sizes)
}

// Returns whether they're on, and the first drum.
fn read_drums(text: Str) -> (Bool, Drum)? {
  (state, name) = text.cut('-')
  first_drum = if name is some(chosen) { try Drum.from_name(chosen) } else { Drum.shaker }
  (try read_switch(state, "drums", "quiet"), first_drum)
}

fn read_voice(text: Str) -> Voice? {
  [state, repeats, levels] = text.split('-').list() else return none
  var follows = [false; max_piles]
  for digit in levels.bytes { follows[try digit.to_digit(max_piles)] = true }
  Voice {
    is_on: try read_switch(state, "on", "off"),
    holds: try read_switch(repeats, "hold", "each"),
    follows,
  }
}

fn read_switch(word: Str, yes: Str, no: Str) -> Bool? {
  if word == yes { true } else if word == no { false } else { none }
}

// A link that opens has the drums of the tune that it was written for.
pub proof fn brings_back_the_drums(tune: Tune) {
  claim if read_tune(write(tune)) is some(opened) {
    opened.has_drums == tune.has_drums
      and opened.first_drum == tune.first_drum
      and opened.sizes.size == tune.sizes.size
  }

  sizes = with_hyphens(tune.sizes)
  voices = [tune.melody, tune.harmony, tune.bass].map(write_voice).join(".")
  middle = "{tune.handful}.{tune.start}.{tune.key.name}.{tune.scale.name}.{tune.tempo}"

  // It only opens if it has ten fields, and then the drums have to be the seventh.
  prove not write_drums(tune).bytes.has('.')
  prove not sizes.bytes.has('.')
  prove middle.parts('.').size >= 5
  prove voices.parts('.').size >= 3
  prove write(tune).parts('.')
    == sizes.parts('.') + middle.parts('.') + write_drums(tune).parts('.') + voices.parts('.')
  one_part_a_size(tune.sizes)
  prove sizes.parts('-').size == tune.sizes.size
  drums_read_back(tune)
}

pub proof fn drums_read_back(tune: Tune) {
  claim read_drums(write_drums(tune)) == some((tune.has_drums, tune.first_drum))

  // These are all that an old link can have.
  claim if tune.first_drum == :shaker {
    write_drums(tune) == if tune.has_drums { "drums" } else { "quiet" }
  }
}

proof fn one_part_a_size(sizes: [PileSize]) {
  require sizes.size > 0
  claim with_hyphens(sizes).parts('-').size == sizes.size

  if sizes.size > 1 { one_part_a_size(sizes[..sizes.size - 1]) }
}
