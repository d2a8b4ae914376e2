import test_tabs { role }
import ../helpers { FakeSpeaker, open_sevens, text_of }
import ../speaker { Speaker }

with test_tabs, Speaker = FakeSpeaker {}

test "the keys do what the help says" {
  tab = open_sevens()
  for key in [".", ".", ".", ","] { tab.press(key) }
  expect text_of(tab, "#total") == "14"
  tab.press("r")
  tab.press("p")
  expect text_of(tab, "#total") == "7" and tab.is_visible("Pause")
  tab.press("?")
  expect tab.is_visible(role(:dialog))
  tab.click("Close")
  expect not tab.is_visible(role(:dialog))
}

test "the help explains the wide search" {
  tab = open_sevens()
  tab.click("How it works")
  expect tab.has_text(role(:dialog), "A handful scores as its weakest phrase.")
}

test "the help explains the first drum" {
  tab = open_sevens()
  tab.click("How it works")
  expect tab.has_text(role(:dialog), "The coins strike the First drum that you choose")
}

test "a comma that's typed in a count doesn't take a handful back" {
  tab = open_sevens()
  tab.press(".")
  tab.press_in("Jump to any count", ",")
  expect text_of(tab, "#total") == "7"
}
