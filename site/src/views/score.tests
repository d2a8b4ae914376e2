import test_tabs { BrowserTab, css, open_tab, wait }
import ../helpers {
  FakeSpeaker, add_handfuls, elevenses, heard, open_sevens, struck_pitches, text_of,
}
import ../speaker { Speaker }

with test_tabs, Speaker = FakeSpeaker {}

// In the key of C, the top of the melody's lane is the pitch 84.
fn drawn_melody(tab: BrowserTab) -> List<Int> {
  List.filled_by(64, i => {
    height = tab.attribute(css(".lane.melody line:nth-of-type({i + 1})"), "y1") else ""
    84 - (height.to_int() else panic("each beat has a note"))
  })
}

test "the score shows the notes that are then played, and turns to the next phrase" {
  tab = open_sevens()
  first_phrase = drawn_melody(tab)
  expect first_phrase[..4] == [69, 67, 69, 64]
  tab.type("Tempo", "600")
  tab.click("Play")
  wait(6450ms)
  expect tab.value("Beat of this phrase") == "1"
  second_phrase = drawn_melody(tab)
  wait(6300ms)
  expect struck_pitches(heard(), :melody) == first_phrase + second_phrase
}

test "the drum lane has a dot for each carry" {
  tab = open_sevens()

  // The kick is struck as the total passes 192 and 384, which is at 28 and 55 handfuls.
  expect tab.attribute(css("[data-drum=kick]"), "d") == "M28 4h0M55 4h0"
}

test "a drum's dots are in its pile's row, and have the rank that gives that drum's size" {
  (usual, tab) = (open_tab("/"), open_tab(elevenses("drums-tom")))
  expect tab.attribute(css("[data-drum=tom]"), "d") == "M10 0h0M20 0h0M30 0h0M40 0h0M50 0h0M60 0h0"
  expect tab.attribute(css("[data-drum=kick]"), "d")
    == "M10 1h0M19 1h0M28 1h0M37 1h0M46 1h0M55 1h0M64 1h0"
  expect tab.attribute(css("[data-drum=taiko]"), "d") == "" and tab.count(css("[data-drum]")) == 3

  // test/dots.py measures the sizes that are drawn.
  usual.click("Add a pile")
  for (drum, rank) in [("tom", 3), ("kick", 4), ("taiko", 5)] {
    for page in [tab, usual] {
      expect page.attribute(css("[data-drum={drum}]"), "style") == "--rank: {rank};"
    }
  }
}

test "the bass lane tells struck notes from held ones" {
  tab = open_sevens()
  struck = tab.count(css(".lane.bass .played"))
  add_handfuls(tab, 64)
  expect struck == struck_pitches(heard(), :bass).size and struck < 64
}

test "choosing a beat goes there, sounds it and names its notes" {
  tab = open_sevens()
  tab.type("Beat of this phrase", "10")

  // 70 has the digits 2, 1, 2 and 2, of which the bass follows the first two.
  expect text_of(tab, "#total, .lane b") == "70 | E5 | G2"
  expect struck_pitches(heard(), :melody) == [76]
}

test "a click on the score picks the beat that's under it" {
  set_time_limit(2m)
  tab = open_sevens()
  lane = tab.bounding_box(css(".lane.melody svg"))
  labels_width = lane.x - tab.bounding_box(css(".score")).x
  for beat in [1, 40, 63] {
    tab.point_at(css(".score"), labels_width + lane.width * (F64(beat) + 0.5) / 65.0, 20.0)
    tab.pointer_down()
    tab.pointer_up()
    expect text_of(tab, "#total") == "{7 * beat}"
    playhead = tab.bounding_box(css(".playhead"))
    expect (playhead.x - lane.x - lane.width * F64(beat) / 65.0).abs() < 1.0
  }
}
