// However the page changes under a press, a card, a bar or a find plays only if it was pressed.
import test_tabs { BrowserTab, css, open_tab, wait }
import ../helpers { FakeSpeaker, Pointer, enter, heard, middle_of }
import ../speaker { Speaker }

with test_tabs, Speaker = FakeSpeaker {}

// The handful is 30, the survey has caught up, and a search has tried its first batch.
fn open_busy_tab() -> BrowserTab {
  tab = open_tab("/")
  tab.resize(1440, 2400)
  enter(tab, "Number of coins in a handful", "30")
  wait(1s)
  tab.type("From", "41")
  tab.click("Search")
  wait(15ms)
  tab
}

fn handful(tab: BrowserTab) -> Text { tab.value("Number of coins in a handful") }

// Each one's name begins with its handful.
fn offer_at(tab: BrowserTab, place: Str) -> Text {
  words = tab.name_of(place).replace(",", " ").words().list()
  words[2]
}

type Press = by(Pointer) | space_bar

fn each_press() -> Press { each(Press.by(:mouse), Press.by(:finger), Press.space_bar) }

fn hold_down(tab: BrowserTab, place: Str, press: Press, meanwhile: fn()) {
  match press {
    :by(pointer) => {
      pointer.press(tab, middle_of(tab, place))
      meanwhile()
      pointer.release(tab)
    }
    :space_bar => {
      tab.focus(place)
      tab.key_down("space")
      meanwhile()
      tab.key_up("space")
    }
  }
}

fn each_place() -> Text {
  css(
    each(
      ".picks li:first-child button",
      ".chart button:first-child",
      ".finds li:first-child button",
    )
  )
}

test "a slow press plays what was pressed, if that's still there" {
  set_time_limit(2m)
  (place, press) = (each_place(), each_press())
  tab = open_busy_tab()
  wait(1s)
  pressed = offer_at(tab, place)
  hold_down(tab, place, press, () => wait(150ms))
  expect handful(tab) == pressed and tab.is_visible("Pause")
}

test "it never plays another that has come in its place" {
  set_time_limit(2m)
  (place, press) = (each_place(), each_press())
  tab = open_busy_tab()
  pressed = offer_at(tab, place)
  hold_down(tab, place, press, () => {
    tab.press("ctrl+z")
    wait(150ms)
    expect offer_at(tab, place) != pressed
  })

  expect handful(tab) == if heard().is_empty() { "9" } else { pressed }
}

test "a double click or tap plays the first that it pressed, once" {
  set_time_limit(2m)
  (place, pointer) = (each_place(), each(Pointer.mouse, Pointer.finger))
  tab = open_busy_tab()
  (pressed, point) = (offer_at(tab, place), middle_of(tab, place))
  for _ in 0..2 {
    pointer.click(tab, point)
    wait(150ms)
  }

  expect handful(tab) == pressed and heard().size == 2
  tab.click("Undo")
  expect handful(tab) == "30"
}
