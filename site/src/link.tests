const sound_link = "4-3-2.7.0.c.major.320.drums.on-each-012345678.off-hold-12.on-hold-2"

test "every tune reads back from its link" (tune: Tune) { expect read_tune(write(tune)) == tune }

test "a damaged link is refused" {
  expect read_tune(sound_link)?.sizes == [4, 3, 2]
  (good, bad) = each(
    ("4-3-2", "4-1-2"),
    ("4-3-2", ""),
    ("4-3-2", "2-2-2-2-2-2-2-2-2"),
    (".7.", ".0."),
    (".0.", ".-1."),
    ("major", "jazz"),
    ("320", "0"),
    ("drums", "drum"),
    ("678", "679"),
    (".on-hold-2", ""),
  )
  expect read_tune(sound_link.replace(good, bad)) is none
}
