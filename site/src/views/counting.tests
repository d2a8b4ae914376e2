import test_tabs { BrowserTab, css, open_tab, role, wait }
import ../helpers { FakeSpeaker, add_handfuls, enter, heard, open_sevens, text_of }
import ../speaker { Speaker }

with test_tabs, Speaker = FakeSpeaker {}

test "changing the piles sorts the same coins again" {
  tab = open_sevens()
  add_handfuls(tab, 10)
  enter(tab, "Number of coins in a stack", "10")
  tab.click("More stacks in a bag")
  expect text_of(tab, "#total, #speech") == "70 | 1 bag and 3 stacks!"
  for _ in 0..4 { tab.click("Remove a pile") }
  expect text_of(tab, "#total, #speech") == "70 | 7 stacks!" and tab.is_disabled("Remove a pile")
  for _ in 0..7 { tab.click("Add a pile") }
  expect text_of(tab, "#speech") == "1 chest, 1 bag and 1 stack!" and tab.is_disabled("Add a pile")
}

test "a new handful is added to the coins that are already there" {
  tab = open_sevens()
  tab.click("Play")
  enter(tab, "Number of coins in a handful", "29")
  expect tab.has_text(css(".cave .handful"), "1 chest, 1 stack and 1 coin")
  wait(200ms)
  expect text_of(tab, "#total") == "36"
}

test "a handful can be typed as the page writes it" {
  tab = open_sevens()
  (typed, read_as) = each(("9,999", "9999"), ("1,000", "1000"), ("1 234", "1234"))
  enter(tab, "Number of coins in a handful", typed)
  expect tab.value("Number of coins in a handful") == read_as
}

test "a size that makes no sense is refused, and the old one comes back" {
  tab = open_sevens()
  enter(
    tab,
    "Number of coins in a stack",
    each("1", "17", "", "2.5", "1,2", "-4", "10^100", "four"),
  )
  expect tab.is_visible("Choose a whole number from 2 to 16.")
  expect tab.value("Number of coins in a stack") == "4" and tab.is_disabled("Fewer bags in a chest")
}

test "jumping to a count sounds and looks the same as counting there" {
  tab = open_sevens()
  add_handfuls(tab, 30)
  counted = text_of(tab, ".cave")
  add_handfuls(tab, 5)
  enter(tab, "Jump to any count", "210")
  expect text_of(tab, ".cave") == counted
  add_handfuls(tab, 5)
  expect heard()[35..] == heard()[29..35]
}

test "an enormous hoard is counted to the last coin, and can be emptied" {
  tab = open_sevens()
  enter(tab, "Jump to any count", "10^30")
  add_handfuls(tab, 1)
  expect text_of(tab, "#total") == "1,000,000,000,000,000,000,000,000,000,007"

  // A vault is 192 coins, and 10^30 leaves 64 over.
  expect text_of(tab, "#speech")
    == "5,208,333,333,333,333,333,333,333,333 vaults, 2 chests, 1 bag, 2 stacks and 3 coins!"
  expect text_of(tab, ".amount b") == "…3333 | 0 | 2 | 1 | 2 | 3"
  expect text_of(tab, ".total p") == "coins in the hoard (31 digits)"
  tab.click("Back to the start")
  expect text_of(tab, "#total") == "1,000,000,000,000,000,000,000,000,000,000"
  tab.click("Empty the hoard")
  expect text_of(tab, "#total") == "0"
}

test "jumping twice to the same count goes back there, with no extra beat while it plays" {
  tab = open_sevens()
  enter(tab, "Jump to any count", "100")
  tab.click("Play")
  tab.click("Jump")
  expect text_of(tab, "#total") == "100" and heard().size == 2
}

test "a count that can't be read is explained, and the hoard is left alone" {
  tab = open_sevens()
  add_handfuls(tab, 1)
  enter(tab, "Jump to any count", "-3")
  expect tab.texts(css(".jump [role=alert]"))
    == ["Type a whole number of coins, such as 5,000 or 10^100."]
  expect text_of(tab, "#total") == "7"
  tab.type("Jump to any count", "3")
  expect tab.count(css(".jump [role=alert]")) == 0
}
