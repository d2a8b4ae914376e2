import test_tabs { BrowserTab, css, open_tab, wait }
import ./helpers {
  FakeSpeaker, Swipe, add_handfuls, heard, jump, open_phone, open_sevens, struck_pitches, text_of,
}

with test_tabs, Speaker = FakeSpeaker {}

test "the hoard begins empty" {
  tab = open_sevens()
  expect tab.texts(css("#total, #speech")) == ["0", "Nothing counted yet!"]
  expect tab.count(css(".thing")) == 0 and tab.is_disabled("Take a handful back")
}

test "the piles, the drawing and the dragon's words all give the total" {
  tab = open_sevens()
  add_handfuls(tab, 10)

  // A chest is 24 coins, a bag 12 and a stack 4, so 70 is 48 + 12 + 8 + 2.
  expect tab.texts(css("#total, #speech")) == ["70", "2 chests, 1 bag, 2 stacks and 2 coins!"]
  expect tab.texts(css(".amount b")) == ["0", "0", "2", "1", "2", "2"]
  drawn =
    ["cart", "chest", "bag", "stack", "coin"].map(name => tab.count(css(".pile-{name} .thing")))
  expect drawn == [0, 2, 1, 2, 2]
  expect tab.count(css(".pile-stack .gap")) == 1
}

test "the drums that light up are those of the piles that carried" {
  tab = open_sevens()
  add_handfuls(tab, 4)

  // 21 + 7 has 1 + 3 coins, then 2 + 1 + 1 stacks, then 1 + 0 + 1 bags.
  expect tab.texts(css(".struck small")) == ["conga", "bongo", "shaker"]
  expect tab.texts(css(".drum:has(.carry) small")) == ["conga", "bongo", "shaker"]
  add_handfuls(tab, 1)
  expect tab.count(css(".struck, .carry")) == 0
}

// This is README.md's example.
test "a mountain in Waltz in threes strikes seven drums, and the next handful strikes none" {
  tab = open_tab("/")
  for control in ["Waltz in threes", "Pause"] { tab.click(control) }
  earlier = heard().size
  jump(tab, "2,187")
  expect text_of(tab, "#speech, .lane b") == "1 mountain! | A3 | A2 | A1"
  expect heard()[earlier].strikes == [:shaker, :bongo, :conga, :tom, :kick, :taiko, :thunder]
  expect tab.count(css(".struck")) == 7

  add_handfuls(tab, 1)
  expect text_of(tab, "#total, #speech")
    == "2,348 | 1 mountain, 1 cart, 2 chests, 2 bags, 2 stacks and 2 coins!"
  expect text_of(tab, ".lane b") == "C5 | A2 | A1"
  beat = heard()[earlier + 1]
  expect beat.notes.map(note => note.is_struck) == [true, false, false] and beat.strikes == []
}

test "a handful can be taken back, and the count can begin again" {
  tab = open_sevens()
  add_handfuls(tab, 3)
  tab.click("Take a handful back")
  expect tab.texts(css("#total")) == ["14"]
  tab.click("Back to the start")
  expect tab.texts(css("#total")) == ["0"]
}

test "playing adds a handful on every beat, and sounds its notes and carries" {
  tab = open_sevens()
  tab.type("Tempo", "120")
  tab.click("Play")
  wait(1750ms)
  expect text_of(tab, "#total") == "28"

  // The digit sums of 7, 14, 21 and 28 are 4, 3, 4 and 2.
  expect struck_pitches(heard(), :melody) == [69, 67, 69, 64]
  expect heard().map(beat => beat.strikes)
    == [[], [:shaker, :bongo], [:shaker], [:shaker, :bongo, :conga]]
  expect Speaker.play.calls.map(call => call.args.gap) == [none, 500ms, 500ms, 500ms]
}

test "pausing and going on neither skips a beat nor plays one twice" {
  tab = open_sevens()
  for _ in 0..4 {
    tab.click("Play")
    wait(20ms)
    tab.click("Pause")
    wait(1s)
  }

  expect text_of(tab, "#total") == "28"
  expect struck_pitches(heard(), :melody) == [69, 67, 69, 64]
}

test "the tempo holds over a minute, and adding a handful by hand pauses" {
  tab = open_sevens()
  tab.type("Tempo", "70")
  tab.click("Play")
  wait(59.9s)
  tab.click("Add one handful")
  wait(5s)
  expect text_of(tab, "#total") == "497" and tab.is_visible("Play")
}

test "a browser with no sound says so, and still counts"
    with Speaker = FakeSpeaker { works: false } {
  tab = open_sevens()
  tab.click("Play")
  expect tab.is_visible("This browser can't make sound, so the dragon counts in silence.")
  expect text_of(tab, "#total") == "7"
}

test "if the sound stops, the dragon waits, and soon says why"
    with Speaker = FakeSpeaker { has_stopped: true } {
  notice = "The sound has stopped, so the dragon is waiting. Pause and Play may bring it back."
  tab = open_sevens()
  tab.click("Play")
  wait(1s)
  expect not tab.is_visible(notice)
  wait(1s)
  expect tab.is_visible(notice) and text_of(tab, "#total") == "7"
  tab.click("Pause")
  expect not tab.is_visible(notice)
}

test "nothing spills over the side of a phone, even with every pile and a vast hoard" {
  set_time_limit(2m)
  tab = open_sevens()
  tab.resize(360, 740)
  tab.click("Binary stairs")
  jump(tab, "10^999")
  wait(1s)
  expect not tab.overflows_horizontally(css("html"))
    and not tab.overflows_horizontally(css(".cave"))
}

test "the page survives someone who clicks and types at random" {
  set_time_limit(2m)
  tab = open_sevens()
  for _ in 0..60 {
    tab.run_random_steps(1)

    // After a reload, Stet scrolls back to where the page was until a person does something. The
    // way that a test scrolls to a control doesn't count as that, but a key does.
    tab.press("shift")
  }
}

// All that a swipe might have changed. A field's value is what its keys would go on from.
fn state_of(tab: BrowserTab) -> Text {
  sliders = ["Tempo", "Beat of this phrase"].map(slider => tab.value(slider))
  "{tab.address()} {text_of(tab, "#total, .play")} {sliders.join(" ")} {heard().size}"
}

fn expect_only_to_scroll(tab: BrowserTab, controls: Str, index: Int, swipe: Swipe) {
  before = state_of(tab)
  tab.scroll_by(css("main"), 0.0, tab.bounding_boxes(controls)[index].y - 400.0)
  swipe.make(tab, tab.bounding_boxes(controls)[index], 0.7)
  expect state_of(tab) == before and tab.is_disabled("Undo")
}

test "a swipe up or down changes nothing, whichever kind of control it begins on" {
  set_time_limit(4m)
  tab = open_phone()
  tab.click("Search")
  wait(1s)
  add_handfuls(tab, 7)
  repeats = "li + li *, .rule + .rule *, :is(.songs, .chart, .picker) button + button"
  controls = css("main :is(input, select, button):not({repeats})")
  for index in 0..tab.count(controls) {
    expect_only_to_scroll(tab, controls, index, Swipe {
      down: if index % 2 == 0 { -80.0 } else { 80.0 },
    })
  }
}

test "nor does a crooked one that begins on a slider" {
  set_time_limit(4m)
  tab = open_phone()
  add_handfuls(tab, 1)
  sliders = css("[type=range]")
  for index in 0..tab.count(sliders) {
    for (wander, slant) in [(12.0, 12.0), (-12.0, 20.0), (3.0, -60.0), (0.0, 70.0)] {
      for down in [-80.0, 80.0] {
        expect_only_to_scroll(tab, sliders, index, Swipe { down, wander, slant })
      }
    }
  }
}

test "a finger still sets the tempo, and a tap that leaves it alone is no step for Undo" {
  set_time_limit(2m)
  tab = open_phone()
  slider = tab.bounding_box("Tempo")
  (x, y) = (slider.width * 0.45, slider.height / 2.0)
  tab.finger_down("Tempo", x, y)
  tab.finger_up()
  expect text_of(tab, ".tempo span") == "300 handfuls a minute" and tab.is_disabled("Undo")
  tab.finger_down("Tempo", x, y)
  tab.finger_move("Tempo", slider.width, y)
  expect text_of(tab, ".tempo span") == "600 handfuls a minute"
}
