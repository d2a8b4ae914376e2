import test_tabs { css, open_tab }
import ../helpers { open_sevens, FakeSpeaker, add_handfuls, heard, struck_pitches, text_of }
import ../speaker { Speaker }

with test_tabs, Speaker = FakeSpeaker {}

test "a voice can follow a single pile" {
  tab = open_sevens()
  tab.click("All piles for the melody")
  expect tab.is_visible("With no piles, the melody stays on one note.")
  tab.click("coins for the melody")
  expect text_of(tab, ".voice.melody [aria-pressed=true]") == "coins"
  add_handfuls(tab, 4)

  // Of 7, 14, 21 and 28, there are 3, 2, 1 and 0 loose coins.
  expect struck_pitches(heard(), :melody) == [67, 64, 62, 60]
}

test "the key and the scale change the pitches" {
  tab = open_sevens()
  tab.type("Key", "A")
  tab.type("Scale", "Minor")
  add_handfuls(tab, 4)
  expect struck_pitches(heard(), :melody) == [64, 62, 64, 60]
  expect text_of(tab, ".lane.melody b") == "C4"
}

test "the bass repeats its note once it stops holding" {
  tab = open_sevens()
  add_handfuls(tab, 5)
  expect struck_pitches(heard(), :bass) == [36, 38]
  tab.click("Hold repeats in the bass")
  tab.click("Back to the start")
  add_handfuls(tab, 5)
  expect struck_pitches(heard()[5..], :bass) == [36, 38, 38, 38, 38]
}

test "only what's switched on is heard and drawn" {
  tab = open_sevens()
  for name in ["Melody", "Harmony", "Drums"] { tab.click(name) }
  add_handfuls(tab, 2)
  expect heard()[1].notes.map(note => note.part) == [:harmony, :bass] and heard()[1].strikes == []
  expect tab.count(css(".lane")) == 2 and tab.count(css(".struck")) == 0
}
