// A finger on the score or the tempo taps, drags or scrolls, and only ever does one of those.
import test_tabs { BrowserTab, css, wait }
import ../helpers { FakeSpeaker, Swipe, add_handfuls, heard, open_phone, text_of }
import ../speaker { Speaker }

with test_tabs, Speaker = FakeSpeaker {}

// All that a swipe might have changed. A field's value is what its keys would go on from.
fn state_of(tab: BrowserTab) -> Text {
  sliders = ["Tempo", "Beat of this phrase"].map(slider => tab.value(slider))
  "{tab.address()} {text_of(tab, "#total, .play")} {sliders.join(" ")} {heard().size}"
}

fn expect_only_to_scroll(tab: BrowserTab, controls: Str, index: Int, swipe: Swipe) {
  before = state_of(tab)
  tab.scroll_by(css("main"), 0.0, tab.bounding_boxes(controls)[index].y - 400.0)
  swipe.make(tab, tab.bounding_boxes(controls)[index], 0.7)
  expect state_of(tab) == before and tab.is_disabled("Undo")
}

test "a swipe up or down changes nothing, whichever kind of control it begins on" {
  set_time_limit(4m)
  tab = open_phone()
  tab.click("Search")
  wait(1s)
  add_handfuls(tab, 7)
  repeats = "li + li *, .rule + .rule *, :is(.songs, .chart, .picker) button + button"
  controls = css("main :is(input, select, button):not({repeats})")
  for index in 0..tab.count(controls) {
    expect_only_to_scroll(tab, controls, index, Swipe {
      down: if index % 2 == 0 { -80.0 } else { 80.0 },
    })
  }
}

test "nor does a crooked one that begins on a slider" {
  set_time_limit(4m)
  tab = open_phone()
  add_handfuls(tab, 1)
  sliders = css("[type=range]")
  for index in 0..tab.count(sliders) {
    for (wander, slant) in [(12.0, 12.0), (-12.0, 20.0), (3.0, -60.0), (0.0, 70.0)] {
      for down in [-80.0, 80.0] {
        expect_only_to_scroll(tab, sliders, index, Swipe { down, wander, slant })
      }
    }
  }
}

test "a finger still sets the tempo, and a tap that leaves it alone is no step for Undo" {
  set_time_limit(2m)
  tab = open_phone()
  slider = tab.bounding_box("Tempo")
  (x, y) = (slider.width * 0.45, slider.height / 2.0)
  tab.finger_down("Tempo", x, y)
  tab.finger_up()
  expect text_of(tab, ".tempo span") == "300 handfuls a minute" and tab.is_disabled("Undo")
  tab.finger_down("Tempo", x, y)
  tab.finger_move("Tempo", slider.width, y)
  expect text_of(tab, ".tempo span") == "600 handfuls a minute"
}

fn scroll_from_score(tab: BrowserTab, across: F64, down: F64) {
  before = tab.bounding_box(css(".score"))
  Swipe { down }.make(tab, before, across)
  expect (tab.bounding_box(css(".score")).y - before.y) * down > 0.0
}

test "a swipe from the score scrolls the page, and neither moves the count nor sounds a beat" {
  set_time_limit(2m)
  tab = open_phone()
  add_handfuls(tab, 7)
  for down in [-300.0, 200.0] {
    always(() => text_of(tab, "#total") == "63", () => scroll_from_score(tab, 0.5, down))
  }

  expect heard().size == 7 and tab.value("Beat of this phrase") == "7"
  add_handfuls(tab, 1)
  expect text_of(tab, "#total") == "72" and heard()[7].strikes == [:shaker, :bongo, :conga, :tom]

  tab.tap("Play")
  scroll_from_score(tab, 0.9, -300.0)
  wait(100ms)
  for total in ["81", "90", "99", "108"] {
    expect text_of(tab, "#total") == total
    wait(200ms)
  }
}

test "a tap goes to its beat as the finger lifts, a drag as it moves, and the keys go on from there" {
  set_time_limit(2m)
  tab = open_phone()
  score = "Beat of this phrase"
  beat_width = tab.bounding_box(score).width / 64.0
  tab.finger_down(score, 32.0 * beat_width, 50.0)
  expect text_of(tab, "#total") == "0" and heard().is_empty()
  tab.finger_up()
  expect text_of(tab, "#total") == "288" and heard().size == 1

  tab.finger_down(score, 40.0 * beat_width, 50.0)
  tab.finger_move(score, 8.0 * beat_width, 60.0)
  expect text_of(tab, "#total") == "72" and heard().size == 9
  tab.finger_up()
  scroll_from_score(tab, 0.9, -100.0)
  tab.press_in(score, "right")
  expect text_of(tab, "#total") == "81" and heard().size == 10
}
