// However the page changes under a press, a card, a bar or a find plays only if it was pressed.
import test_tabs { BrowserTab, css, open_tab, wait }
import ../helpers { FakeSpeaker, Pointer, enter, heard, middle_of, text_of }
import ../speaker { Speaker }

with test_tabs, Speaker = FakeSpeaker {}

// The handful is 30, the survey has caught up, and a search has tried its first batch.
fn open_busy_tab() -> BrowserTab {
  tab = open_tab("/")
  tab.resize(1440, 2400)
  enter(tab, "Number of coins in a handful", "30")
  wait(1s)
  tab.type("From", "41")
  tab.click("Search")
  wait(15ms)
  tab
}

fn handful(tab: BrowserTab) -> Text { tab.value("Number of coins in a handful") }

// Each one's name begins with its handful.
fn offer_at(tab: BrowserTab, place: Str) -> Text {
  words = tab.name_of(place).replace(",", " ").words().list()
  words[2]
}

type Press = by(Pointer) | space_bar

fn each_press() -> Press { each(Press.by(:mouse), Press.by(:finger), Press.space_bar) }

fn hold_down(tab: BrowserTab, place: Str, press: Press, meanwhile: fn()) {
  match press {
    :by(pointer) => {
      pointer.press(tab, middle_of(tab, place))
      meanwhile()
      pointer.release(tab)
    }
    :space_bar => {
      tab.focus(place)
      tab.key_down("space")
      meanwhile()
      tab.key_up("space")
    }
  }
}

fn each_place() -> Text {
  css(
    each(
      ".picks li:first-child button",
      ".chart button:first-child",
      ".finds li:first-child button",
    )
  )
}

test "a slow press plays what was pressed, if that's still there" {
  set_time_limit(2m)
  (place, press) = (each_place(), each_press())
  tab = open_busy_tab()
  wait(1s)
  pressed = offer_at(tab, place)
  hold_down(tab, place, press, () => wait(150ms))
  expect handful(tab) == pressed and tab.is_visible("Pause")
}

test "it never plays another that has come in its place" {
  set_time_limit(2m)
  (place, press) = (each_place(), each_press())
  tab = open_busy_tab()
  pressed = offer_at(tab, place)
  hold_down(tab, place, press, () => {
    tab.press("ctrl+z")
    wait(150ms)
    expect offer_at(tab, place) != pressed
  })

  expect handful(tab) == if heard().is_empty() { "9" } else { pressed }
}

test "a double click or tap plays the first that it pressed, once" {
  set_time_limit(2m)
  (place, pointer) = (each_place(), each(Pointer.mouse, Pointer.finger))
  tab = open_busy_tab()
  (pressed, point) = (offer_at(tab, place), middle_of(tab, place))
  for _ in 0..2 {
    pointer.click(tab, point)
    wait(150ms)
  }

  expect handful(tab) == pressed and heard().size == 2
  tab.click("Undo")
  expect handful(tab) == "30"
}

const first_card = ".picks li:first-child button"

// Pocket money is open, with its first card in sight.
fn open_at_first_card() -> BrowserTab {
  tab = open_tab("/")
  tab.resize(1440, 1200)
  wait(100ms)
  tab
}

test "a card that's pressed while a number is being typed enters the number, and plays nothing" {
  set_time_limit(2m)
  (field, typed, tune) = each(("handful", "500", "4-2-3-3-3.500."), ("stack", "5", "5-2-3-3-3.9."))
  tab = open_at_first_card()
  tab.type("Number of coins in a {field}", typed)
  Pointer.mouse.press(tab, middle_of(tab, css(first_card)))
  wait(150ms)
  Pointer.mouse.release(tab)
  expect tab.address().starts_with("/?tune={tune}") and heard().is_empty()
  if field == "stack" { return }

  expect text_of(tab, "{first_card} :is(.title, .mark)")
    == "Handful of 502, 4 carts to a vault | Score 40"
  wait(1s)
  tab.click(css(first_card))
  expect tab.address().starts_with("/?tune=4-2-3-3-4.502.") and tab.is_visible("Pause")
}

test "a double click plays only the card that was there first, as one step for Undo" {
  set_time_limit(2m)
  tab = open_at_first_card()
  point = middle_of(tab, css(first_card))
  for _ in 0..2 {
    Pointer.mouse.click(tab, point)
    wait(150ms)
  }

  expect tab.address().starts_with("/?tune=4-2-2-3-3.8.")
  tab.click("Undo")
  expect text_of(tab, ".songs [aria-pressed=true]") == "Pocket money" and tab.is_disabled("Undo")
  tab.click("Redo")
  wait(2s)
  expect text_of(tab, "{first_card} .mark") == "Score 80"
  Pointer.mouse.click(tab, point)
  expect tab.address().starts_with("/?tune=4-2-2-2-3.8.")
}

test "Enter plays the card that has the focus, and then the one that has taken its place" {
  tab = open_at_first_card()
  tab.focus(css(first_card))
  for tune in ["4-2-2-3-3.8.", "4-2-2-2-3.8."] {
    tab.press("enter")
    expect tab.address().starts_with("/?tune={tune}") and tab.is_visible("Pause")
    wait(1s)
  }
}

test "quick clicks on different bars each play, and each is a step for Undo" {
  set_time_limit(2m)
  tab = open_at_first_card()
  for handful in ["3", "5", "7"] {
    Pointer.mouse.click(tab, middle_of(tab, css(".chart [aria-label^='Handful of {handful},']")))
    expect tab.value("Number of coins in a handful") == handful and tab.is_visible("Pause")
    wait(333ms)
  }

  for handful in ["5", "3", "9"] {
    tab.click("Undo")
    expect tab.value("Number of coins in a handful") == handful
  }

  expect tab.is_disabled("Undo")
}
