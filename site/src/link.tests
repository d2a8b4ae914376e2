const sound_link = "4-3-2.7.0.c.major.320.drums.on-each-012345678.off-hold-12.on-hold-2"

test "every tune reads back from its link" (tune: Tune) { expect read_tune(write(tune)) == tune }

test "a link that names no drum has the shaker, and is written back as it was" {
  text = sound_link.replace("drums", each("drums", "quiet"))
  expect read_tune(text)?.first_drum == :shaker and read_tune(text).map(write) == text
}

test "a link names any other first drum, even if it's off or too big for the piles" {
  (drums, first_drum) =
    each(("drums-tom", Drum.tom), ("quiet-bongo", Drum.bongo), ("drums-gong", Drum.gong))
  text = sound_link.replace("drums", drums)
  expect read_tune(text)?.first_drum == first_drum and read_tune(text).map(write) == text
}

test "a damaged link is refused" {
  expect read_tune(sound_link)?.sizes == [4, 3, 2]
  (good, bad) = each(
    ("4-3-2", "4-1-2"),
    ("4-3-2", ""),
    ("4-3-2", "2-2-2-2-2-2-2-2-2"),
    (".7.", ".0."),
    (".0.", ".-1."),
    ("major", "jazz"),
    ("320", "0"),
    ("drums", "drum"),
    ("drums", "drums-"),
    ("drums", "drums-snare"),
    ("drums", "drums-tom-kick"),
    ("drums", "tom"),
    ("678", "679"),
    (".on-hold-2", ""),
  )
  expect read_tune(sound_link.replace(good, bad)) is none
}

test "a link that's cut short within the bass's piles opens with those that are left" {
  cut_short = read_tune(sound_link.replace(".on-hold-2", ".on-hold-"))
  expect cut_short?.bass.follows.has(true) == false and cut_short?.sizes == [4, 3, 2]
}
