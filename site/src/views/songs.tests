import test_tabs { open_tab }
import ../helpers { FakeSpeaker, add_handfuls, text_of }
import ../speaker { Speaker }
import ../trial { Trial }

with test_tabs, Speaker = FakeSpeaker {}

test "a song plays from its start, and is marked until it's changed" {
  tab = open_tab("/")
  expect text_of(tab, ".songs [aria-pressed=true]") == "Pocket money"
  add_handfuls(tab, 3)
  tab.click("Elevenses")
  expect text_of(tab, "#total, .songs [aria-pressed=true]") == "Elevenses | 11"
    and tab.is_visible("Pause")
  tab.click("More coins in a handful")
  expect text_of(tab, ".songs [aria-pressed=true]") == ""
}

test "every song has an odd handful, and scores well" {
  for song in songs {
    expect song.tune.handful % 2 == 1 and Trial(song.tune).rating.score >= 40
  }
}
