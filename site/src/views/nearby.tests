import test_tabs { BrowserTab, css, open_tab, wait }
import ../helpers { FakeSpeaker, add_handfuls, heard, jump, line_in, open_sevens, text_of }
import ../rating { rate }
import ../speaker { Speaker }

with test_tabs, Speaker = FakeSpeaker {}

fn surveyed_tab() -> BrowserTab {
  tab = open_sevens()
  wait(100ms)
  tab
}

// Plays a card for one phrase, and compares all that it said with what reached the speaker.
fn expect_card_to_be_true(tab: BrowserTab, rank: Int, part: Part) {
  card = ".picks li:nth-child({rank})"
  promised = text_of(tab, "{card} .mark, {card} small")
  drawn = tab.attribute(css("{card} polyline"), "points")
  earlier = heard().size
  tab.click(css("{card} button"))
  wait(12s)

  line = line_in(heard()[earlier..earlier + 64], part)
  rating = rate(line)
  expect promised == "Score {rating.score} | {rating.repetition}% repeats · {rating.leaps}% leaps"
  expect drawn == List.filled_by(line.size, i => "{i},{-line[i].pitch}").join(" ")
}

test "a recommendation plays the notes that it was scored on, even from the middle of a tune" {
  tab = surveyed_tab()
  add_handfuls(tab, 9)
  tab.click("Play")
  expect_card_to_be_true(tab, each(1, 6), :melody)
}

test "that's so after a jump too, in another scale, with a voice that holds its notes" {
  tab = surveyed_tab()
  jump(tab, "7^77")
  tab.type("Scale", "Hijaz")
  tab.click("Melody")
  tab.click("Harmony")
  wait(100ms)
  expect tab.has_text(css("#method"), "each one's harmony, from your starting count")
  expect_card_to_be_true(tab, 2, :harmony)
}

test "a card names the settings that it chooses, and leaves the tempo alone" {
  tab = surveyed_tab()
  expect text_of(tab, ".picks li:nth-child(2) .title") == "Handful of 6, 3 coins to a stack"
  tab.click(css(".picks li:nth-child(2) button"))
  expect tab.value("Number of coins in a handful") == "6"
  expect tab.value("Number of coins in a stack") == "3" and tab.value("Tempo") == "320"
}

test "a card leaves the drums off, and they don't make its score out of date" {
  tab = surveyed_tab()
  tab.click("Drums")
  expect_card_to_be_true(tab, 1, :melody)
  expect heard().all(beat => beat.strikes.is_empty())
}

test "the first drum stays through a card and a spell with the drums off, until a song is chosen" {
  tab = open_tab("/")
  tab.type("First drum", "bongo")
  wait(100ms)
  expect text_of(tab, ".picks li:first-child :is(.title, .mark)")
    == "Handful of 8, 2 bags to a chest | Score 78"
  tab.click(css(".picks li:first-child button"))
  expect tab.value("First drum") == "bongo" and text_of(tab, "#total") == "8"

  // A handful is now one bag. The bags carry on every second beat, and the chests on the sixth.
  tab.click("Drums")
  add_handfuls(tab, 4)
  expect heard().all(beat => beat.strikes.is_empty()) and not tab.is_visible("First drum")
  tab.click("Drums")
  add_handfuls(tab, 1)
  expect tab.is_visible("First drum") and tab.value("First drum") == "bongo"
  expect heard()[5].strikes == [:tom, :kick]
  tab.click("Caravan")
  expect tab.value("First drum") == "shaker"
}

test "a card or a bar can be played as soon as a drum is chosen, and keeps even one that's too big" {
  tab = surveyed_tab()
  drum = each("conga", "gong")
  tab.type("First drum", drum)
  tab.click(css(each(".picks li:first-child button", ".chart button:first-child")))
  expect tab.is_visible("Pause") and tab.value("First drum") == drum
}

test "the chart has a bar for each handful within 12, and the number tried is given" {
  tab = surveyed_tab()
  expect tab.texts(css(".chart .tick")) == List.filled_by(19, i => "{i + 1}")

  // Two piles can't be any smaller, so 8 other sets of piles are each tried with 5 handfuls.
  expect tab.has_text(css("#method"), "tried {18 + 8 * 5} settings")
}

test "a bar has the score that its handful gets once it's chosen" {
  tab = surveyed_tab()
  expect text_of(tab, ".chart [aria-current=true] :is(.height, .tick)") == "25 | 7"
  expect (tab.attribute(css(".chart [aria-current=true] .bar"), "style") else "").contains("25")
  tab.click("Handful of 12, score 72")
  wait(100ms)
  expect text_of(tab, ".yours .mark") == "Score 72" and text_of(tab, "#total") == "12"
}

test "a card can't be played while its score is out of date" {
  tab = surveyed_tab()
  tab.type("Scale", "Hijaz")
  tab.click(css(".picks li:nth-child(1) button"))
  expect tab.value("Number of coins in a handful") == "7" and tab.is_visible("Play")
}

test "when there's nothing to recommend, it says why" {
  tab = surveyed_tab()
  tab.click("All piles for the melody")
  wait(100ms)
  expect tab.count(css(".picks li")) == 0 and tab.has_text(css(".empty"), "Nothing nearby")
  tab.click("Melody")
  tab.click("Bass")
  wait(100ms)
  expect tab.is_visible("Every voice is off, so there are no notes to judge. Switch one on.")
}

test "if all that scores nearby has your notes, it doesn't say that nothing repeats" {
  tab = open_tab("/?tune=16-16-16.322.0.c.major_pentatonic.320.drums.off-each-.off-each-.on-hold-3")
  wait(100ms)
  expect tab.count(css(".picks li")) == 0 and text_of(tab, ".yours .mark") == "Score 50"
  expect text_of(tab, ".empty") == "Every setting nearby that scores has the same notes as yours."
}

test "with no cards, the reason that's given agrees with the bars" {
  set_time_limit(2m)
  handful = each(1, 100, 285, 322, 396, 470, 655)
  voices = "off-each-.off-each-.on-hold-3"
  tab = open_tab("/?tune=16-16-16.{handful}.0.c.major_pentatonic.320.drums.{voices}")
  wait(100ms)
  expect tab.count(css(".picks li")) == 0 and tab.count(css(".empty")) == 1
  expect tab.has_text(css(".empty"), "Nothing nearby")
    == tab.texts(css(".chart .height")).all(score => score == "0")
}
