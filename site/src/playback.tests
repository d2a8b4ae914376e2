import test_tabs { css, wait }
import ./helpers { FakeSpeaker, add_handfuls, heard, open_sevens, struck_pitches, text_of }

with test_tabs, Speaker = FakeSpeaker {}

test "a handful can be taken back, and the count can begin again" {
  tab = open_sevens()
  add_handfuls(tab, 3)
  tab.click("Take a handful back")
  expect tab.texts(css("#total")) == ["14"]
  tab.click("Back to the start")
  expect tab.texts(css("#total")) == ["0"]
}

test "playing adds a handful on every beat, and sounds its notes and carries" {
  tab = open_sevens()
  tab.type("Tempo", "120")
  tab.click("Play")
  wait(1750ms)
  expect text_of(tab, "#total") == "28"

  // The digit sums of 7, 14, 21 and 28 are 4, 3, 4 and 2.
  expect struck_pitches(heard(), :melody) == [69, 67, 69, 64]
  expect heard().map(beat => beat.strikes)
    == [[], [:shaker, :bongo], [:shaker], [:shaker, :bongo, :conga]]
  expect Speaker.play.calls.map(call => call.args.gap) == [none, 500ms, 500ms, 500ms]
}

test "pausing and going on neither skips a beat nor plays one twice" {
  tab = open_sevens()
  for _ in 0..4 {
    tab.click("Play")
    wait(20ms)
    tab.click("Pause")
    wait(1s)
  }

  expect text_of(tab, "#total") == "28"
  expect struck_pitches(heard(), :melody) == [69, 67, 69, 64]
}

test "the tempo holds over a minute, and adding a handful by hand pauses" {
  tab = open_sevens()
  tab.type("Tempo", "70")
  tab.click("Play")
  wait(59.9s)
  tab.click("Add one handful")
  wait(5s)
  expect text_of(tab, "#total") == "497" and tab.is_visible("Play")
}

test "a browser with no sound says so, and still counts"
    with Speaker = FakeSpeaker { works: false } {
  tab = open_sevens()
  tab.click("Play")
  expect tab.is_visible("This browser can't make sound, so the dragon counts in silence.")
  expect text_of(tab, "#total") == "7"
}

test "if the sound stops, the dragon waits, and soon says why"
    with Speaker = FakeSpeaker { has_stopped: true } {
  notice = "The sound has stopped, so the dragon is waiting. Pause and Play may bring it back."
  tab = open_sevens()
  tab.click("Play")
  wait(1s)
  expect not tab.is_visible(notice)
  wait(1s)
  expect tab.is_visible(notice) and text_of(tab, "#total") == "7"
  tab.click("Pause")
  expect not tab.is_visible(notice)
}
