import test_tabs { BrowserTab, css, open_tab, wait }
import ../helpers {
  FakeSpeaker, add_handfuls, elevenses, heard, jump, named_drums, open_sevens, struck_pitches,
  text_of,
}
import ../songbook { songs }
import ../speaker { Speaker }

with test_tabs, Speaker = FakeSpeaker {}

test "a voice can follow a single pile" {
  tab = open_sevens()
  tab.click("All piles for the melody")
  expect tab.is_visible("With no piles, the melody stays on one note.")
  tab.click("coins for the melody")
  expect text_of(tab, ".voice.melody [aria-pressed=true]") == "coins"
  add_handfuls(tab, 4)

  // Of 7, 14, 21 and 28, there are 3, 2, 1 and 0 loose coins.
  expect struck_pitches(heard(), :melody) == [67, 64, 62, 60]
}

test "a voice remembers whether it followed a pile that's removed and added again" {
  tab = open_tab("/")
  for _ in 0..3 { tab.click("Remove a pile") }
  tab.click("Add a pile")
  expect text_of(tab, ".voice:is(.harmony, .bass) [aria-pressed=true]") == "chests"
  expect tab.is_visible("With no piles, the bass stays on one note.")
}

test "the key and the scale change the pitches" {
  tab = open_sevens()
  tab.type("Key", "A")
  tab.type("Scale", "Minor")
  add_handfuls(tab, 4)
  expect struck_pitches(heard(), :melody) == [64, 62, 64, 60]
  expect text_of(tab, ".lane.melody b") == "C4"
}

test "the bass repeats its note once it stops holding" {
  tab = open_sevens()
  add_handfuls(tab, 5)
  expect struck_pitches(heard(), :bass) == [36, 38]
  tab.click("Hold repeats in the bass")
  tab.click("Back to the start")
  add_handfuls(tab, 5)
  expect struck_pitches(heard()[5..], :bass) == [36, 38, 38, 38, 38]
}

test "only what's switched on is heard and drawn" {
  tab = open_sevens()
  for name in ["Melody", "Harmony", "Drums"] { tab.click(name) }
  add_handfuls(tab, 2)
  expect heard()[1].notes.map(note => note.part) == [:harmony, :bass] and heard()[1].strikes == []
  expect tab.count(css(".lane")) == 2 and tab.count(css(".struck")) == 0
  expect text_of(tab, ".score .off") == "Melody off | Drums off"
}

fn open_elevenses() -> BrowserTab {
  tab = open_tab("/")
  for control in ["Elevenses", "Pause", "Back to the start"] { tab.click(control) }
  tab
}

test "every drum can be the first, and it's the shaker to begin with and in each song" {
  tab = open_tab("/")
  expect tab.value("First drum") == "shaker"
  expect text_of(tab, ".first-drum option")
    == "shaker | bongo | conga | tom | kick | taiko | thunder | gong"
  for song in songs {
    tab.type("First drum", "bongo")
    tab.click(song.title)
    expect tab.value("First drum") == "shaker"
  }
}

test "with the tom, Elevenses has the tom, the kick and the taiko" {
  tab = open_elevenses()
  earlier = heard().size
  tab.type("First drum", "tom")
  expect named_drums(tab) == "tom kick taiko"
  add_handfuls(tab, 20)

  // The tenth beat reaches 110, and the last two reach 209 and 220.
  strikes = heard()[earlier..].map(beat => beat.strikes)
  expect strikes[..9].all(drums => drums.is_empty()) and strikes[9] == [:tom, :kick]
  expect strikes[18..] == [[:kick], [:tom]]
}

test "the first drum stays through a jump and a new pile, and leaves the notes alone" {
  tab = open_elevenses()
  earlier = heard().size
  jump(tab, "1,001")
  tab.type("First drum", "tom")
  jump(tab, "1,001")
  tab.click("Add a pile")
  jump(tab, "2,002")

  beats = heard()[earlier..].list()
  expect beats.map(beat => beat.strikes)
    == [[:bongo, :conga], [:kick, :taiko], [:kick, :taiko, :thunder]]
  expect beats[0].notes == beats[1].notes
}

test "choosing a drum keeps the count, and is one step for Undo" {
  tab = open_tab("/")
  add_handfuls(tab, 7)
  tab.type("First drum", "conga")
  expect text_of(tab, "#total") == "63"
  add_handfuls(tab, 1)
  expect text_of(tab, "#total") == "72" and heard()[7].strikes == [:conga, :tom, :kick, :taiko]
  tab.click("Undo")
  expect tab.value("First drum") == "shaker" and text_of(tab, "#total") == "63"
  expect tab.is_disabled("Undo")
}

test "a drum that's chosen as the tune plays is heard from the next beat" {
  tab = open_sevens()
  tab.click("Play")
  wait(200ms)
  tab.type("First drum", "conga")
  wait(200ms)
  expect heard().map(beat => beat.strikes) == [[], [:shaker, :bongo], [:conga]]
}

test "a drum that leaves too few for the piles is kept, and the page says which is struck" {
  tab = open_tab("/")
  tab.type("First drum", "kick")
  jump(tab, "216")
  expect heard()[0].strikes == [:tom, :kick, :taiko, :thunder, :gong]
  expect tab.value("First drum") == "kick"
  expect text_of(tab, ".voice.drums small")
    == "These piles need 5 drums, and none is bigger than the gong, so the coins strike the tom."
  tab.click(each("Remove a pile", "Drums"))
  expect text_of(tab, ".voice.drums small") == "One strike for each carry"
}

test "the first drum is beside the switch, and fits a phone" {
  set_time_limit(2m)
  tab = open_tab(elevenses("drums-thunder"))
  for width in [320, 390, 1280] {
    tab.resize(width, 800)
    (switch, choice) = (tab.bounding_box("Drums"), tab.bounding_box("First drum"))
    expect switch.x < choice.x and choice.y <= switch.y < choice.y + choice.height
    for box in ["html", ".voice.drums"] { expect not tab.overflows_horizontally(css(box)) }
  }
}
