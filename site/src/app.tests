import test_tabs { css, open_tab, wait }
import ./helpers { FakeSpeaker, add_handfuls, heard, jump, open_sevens, struck_pitches, text_of }

with test_tabs, Speaker = FakeSpeaker {}

// This is README.md's example.
test "a mountain in Waltz in threes strikes seven drums, and the next handful strikes none" {
  tab = open_tab("/")
  for control in ["Waltz in threes", "Pause"] { tab.click(control) }
  earlier = heard().size
  jump(tab, "2,187")
  expect text_of(tab, "#speech, .lane b") == "1 mountain! | A3 | A2 | A1"
  expect heard()[earlier].strikes == [:shaker, :bongo, :conga, :tom, :kick, :taiko, :thunder]
  expect tab.count(css(".struck")) == 7

  add_handfuls(tab, 1)
  expect text_of(tab, "#total, #speech")
    == "2,348 | 1 mountain, 1 cart, 2 chests, 2 bags, 2 stacks and 2 coins!"
  expect text_of(tab, ".lane b") == "C5 | A2 | A1"
  beat = heard()[earlier + 1]
  expect beat.notes.map(note => note.is_struck) == [true, false, false] and beat.strikes == []
}

test "a handful can be taken back, and the count can begin again" {
  tab = open_sevens()
  add_handfuls(tab, 3)
  tab.click("Take a handful back")
  expect tab.texts(css("#total")) == ["14"]
  tab.click("Back to the start")
  expect tab.texts(css("#total")) == ["0"]
}

test "playing adds a handful on every beat, and sounds its notes and carries" {
  tab = open_sevens()
  tab.type("Tempo", "120")
  tab.click("Play")
  wait(1750ms)
  expect text_of(tab, "#total") == "28"

  // The digit sums of 7, 14, 21 and 28 are 4, 3, 4 and 2.
  expect struck_pitches(heard(), :melody) == [69, 67, 69, 64]
  expect heard().map(beat => beat.strikes)
    == [[], [:shaker, :bongo], [:shaker], [:shaker, :bongo, :conga]]
  expect Speaker.play.calls.map(call => call.args.gap) == [none, 500ms, 500ms, 500ms]
}

test "pausing and going on neither skips a beat nor plays one twice" {
  tab = open_sevens()
  for _ in 0..4 {
    tab.click("Play")
    wait(20ms)
    tab.click("Pause")
    wait(1s)
  }

  expect text_of(tab, "#total") == "28"
  expect struck_pitches(heard(), :melody) == [69, 67, 69, 64]
}

test "the tempo holds over a minute, and adding a handful by hand pauses" {
  tab = open_sevens()
  tab.type("Tempo", "70")
  tab.click("Play")
  wait(59.9s)
  tab.click("Add one handful")
  wait(5s)
  expect text_of(tab, "#total") == "497" and tab.is_visible("Play")
}

test "a browser with no sound says so, and still counts"
    with Speaker = FakeSpeaker { works: false } {
  tab = open_sevens()
  tab.click("Play")
  expect tab.is_visible("This browser can't make sound, so the dragon counts in silence.")
  expect text_of(tab, "#total") == "7"
}

test "if the sound stops, the dragon waits, and soon says why"
    with Speaker = FakeSpeaker { has_stopped: true } {
  notice = "The sound has stopped, so the dragon is waiting. Pause and Play may bring it back."
  tab = open_sevens()
  tab.click("Play")
  wait(1s)
  expect not tab.is_visible(notice)
  wait(1s)
  expect tab.is_visible(notice) and text_of(tab, "#total") == "7"
  tab.click("Pause")
  expect not tab.is_visible(notice)
}

test "nothing spills over the side of a phone, even with every pile and a vast hoard" {
  set_time_limit(2m)
  tab = open_sevens()
  tab.resize(360, 740)
  tab.click("Binary stairs")
  jump(tab, "10^999")
  wait(1s)
  expect not tab.overflows_horizontally(css("html"))
    and not tab.overflows_horizontally(css(".cave"))
}

test "the page survives someone who clicks and types at random" {
  set_time_limit(2m)
  tab = open_sevens()
  for _ in 0..60 {
    tab.run_random_steps(1)

    // After a reload, Stet scrolls back to where the page was until a person does something. The
    // way that a test scrolls to a control doesn't count as that, but a key does.
    tab.press("shift")
  }
}
