import test_tabs { css, open_tab, role, wait }
import ../helpers { FakeSpeaker, add_handfuls, jump, open_sevens, text_of }
import ../speaker { Speaker }

with test_tabs, Speaker = FakeSpeaker {}

test "Undo brings back the tune and the count, and a choice that moves nothing isn't a step" {
  tab = open_sevens()
  add_handfuls(tab, 3)
  expect tab.is_disabled("Undo")

  // The first plays a beat, the second goes back from there, and the third finds it at its start.
  for _ in 0..3 { tab.click("Elevenses") }
  tab.click("Undo")
  expect text_of(tab, "#total") == "11"
  tab.click("Undo")
  expect text_of(tab, "#total") == "21" and tab.value("Number of coins in a handful") == "7"
  expect tab.is_disabled("Undo")
  tab.click("Redo")
  expect tab.value("Number of coins in a handful") == "11"
  tab.click("Redo")
  expect text_of(tab, "#total") == "0" and tab.is_disabled("Redo")
}

test "Undo brings back the count after the chart's bar for your own handful is played" {
  tab = open_sevens()
  tab.click("More coins in a handful")
  add_handfuls(tab, 10)
  wait(100ms)
  tab.click(css(".chart [aria-current=true]"))
  tab.click("Undo")
  expect text_of(tab, "#total") == "80" and tab.value("Number of coins in a handful") == "8"
}

test "whatever is played or jumped to, one Undo brings back all that was there" {
  set_time_limit(2m)
  tab = open_tab("/")
  add_handfuls(tab, 3)
  wait(100ms)
  place = "#total, #speech, .cave .handful, .tempo, .songs [aria-pressed=true]"
  before = text_of(tab, place)

  choices = each(".songs button", ".picks li", ".chart button")
  expect tab.count(css(choices)) >= 6
  for number in 1..=tab.count(css(choices)) {
    choice = "{choices}:nth-of-type({number})"
    tab.click(css("{choice}:is(button), {choice} button"))
    tab.click("Pause")
    tab.click("Undo")
    wait(100ms)
    expect text_of(tab, place) == before and tab.is_disabled("Undo")
  }

  for count in ["0", "27", "10^50"] {
    jump(tab, count)
    tab.click("Undo")
    expect text_of(tab, place) == before and tab.is_disabled("Undo")
  }
}

test "a slide of the tempo is one step" {
  tab = open_sevens()
  tab.click("More coins in a handful")
  for tempo in ["330", "340", "350"] { tab.type("Tempo", tempo) }
  tab.click("Undo")
  expect tab.value("Tempo") == "320" and tab.value("Number of coins in a handful") == "8"
}

test "Undo goes back 200 steps at most" {
  set_time_limit(2m)
  tab = open_tab("/")
  for _ in 0..205 { tab.click("More coins in a handful") }
  expect tab.value("Number of coins in a handful") == "214"
  for _ in 0..200 { tab.click("Undo") }
  expect tab.value("Number of coins in a handful") == "14" and tab.is_disabled("Undo")
}

test "a button with only an icon has a tooltip" {
  tab = open_sevens()
  tab.hover("Add one handful")
  wait(1s)
  expect tab.texts(role(:tooltip)) == ["Add one handful"]
}
