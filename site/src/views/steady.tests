// A switch stays under the pointer, however the page changes around it.
import test_tabs { BrowserTab, css, open_tab, wait }
import ../helpers { FakeSpeaker, Pointer, middle_of, open_phone, scroll_until, text_of }
import ../speaker { Speaker }

with test_tabs, Speaker = FakeSpeaker {}

const switches: List<Text> = ["Melody", "Harmony", "Bass", "Drums"]

test "a second click in the same place switches a voice back on" {
  set_time_limit(2m)

  // The switch is at the foot of a wide window, in the middle of a phone, or at the page's end.
  (pointer, height) = each((Pointer.mouse, 770.0), (Pointer.finger, 422.0), (Pointer.finger, 0.0))
  tab = if pointer == :finger { open_phone() } else { open_tab("/") }
  if pointer == :mouse { tab.resize(1440, 800) }
  for switch in switches {
    wait(100ms)
    scroll_until(tab, switch, height)
    point = middle_of(tab, switch)
    pointer.click(tab, point)
    expect not tab.is_checked(switch)
    wait(2s)
    pointer.click(tab, point)
    expect tab.is_checked(switch) and text_of(tab, ".songs [aria-pressed=true]") == "Pocket money"
  }
}

// It's measured at once, and again when the survey has caught up.
fn expect_to_stay_put(tab: BrowserTab, switch: Str) {
  (point, was_on) = (middle_of(tab, switch), tab.is_checked(switch))
  Pointer.mouse.click(tab, point)
  for delay in [0ms, 50ms] {
    wait(delay)
    (x, y) = middle_of(tab, switch)
    expect x == point.0 and (y - point.1).abs() <= 1.0 and tab.is_checked(switch) != was_on
  }
}

// As the voices go, so do their lanes, their controls and at last the cards. The finds go out of
// date, and the note about the gong goes with the drums. The tall windows have nothing to scroll.
test "no switch moves as they're all switched off and on, in any window and at any height in it" {
  set_time_limit(4m)
  (width, height) =
    each((320, 600), (390, 844), (800, 1100), (1440, 800), (800, 4000), (1440, 2400))
  tab = open_tab("/")
  tab.resize(width, height)
  tab.type("First drum", "gong")
  tab.type("To", "9")
  tab.click("Search")
  wait(100ms)
  for is_at in [20, height / 2, height - 20] {
    for switch in switches + switches {
      scroll_until(tab, switch, F64(is_at))
      expect_to_stay_put(tab, switch)
    }
  }
}

test "a switch is let go once the page is scrolled or another control is pressed" {
  set_time_limit(2m)
  tab = open_phone()
  tab.click("Melody")
  scroll_until(tab, "Add a pile", 400.0)
  point = middle_of(tab, "Add a pile")
  wait(100ms)
  expect middle_of(tab, "Add a pile") == point

  tab.resize(800, 4000)
  tab.click("Bass")
  point_in_tall_window = middle_of(tab, "Add a pile")
  Pointer.mouse.click(tab, point_in_tall_window)
  wait(100ms)
  expect middle_of(tab, "Add a pile") == point_in_tall_window
}

test "the space bar keeps a switch still at the page's end, and leaves no gap once it's back on" {
  set_time_limit(2m)
  tab = open_phone()
  page_height = tab.bounding_box(css("main")).height
  scroll_until(tab, "Bass", 0.0)
  tab.focus("Bass")
  place = middle_of(tab, "Bass").1
  for is_on in [false, true] {
    tab.press("space")
    wait(1s)
    expect tab.is_checked("Bass") == is_on and (middle_of(tab, "Bass").1 - place).abs() <= 1.0
  }

  // A page scrolls by whole pixels, so the room at its foot rounds its height up to one.
  expect tab.bounding_box(css("main")).height.ceil() == page_height.ceil()
}
