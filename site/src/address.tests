import test_tabs { open_tab, wait }
import ./helpers { FakeSpeaker, open_sevens, text_of }
import ./speaker { Speaker }

with test_tabs, Speaker = FakeSpeaker {}

test "a tune outlasts a reload, and begins again from its start" {
  tab = open_sevens()
  tab.type("Jump to any count", "2^70")
  tab.click("Jump")
  tab.click("More coins in a handful")
  tab.click("Add one handful")
  wait(1s)
  tab.reload()
  expect text_of(tab, "#total") == "1,180,591,620,717,411,303,424"
  expect tab.value("Number of coins in a handful") == "8"
}

test "a change outlasts a reload that comes straight after it" {
  tab = open_sevens()
  tab.click("More coins in a handful")
  tab.reload()
  expect tab.value("Number of coins in a handful") == "8"
}

test "a damaged link stays in the address, where it can be mended" {
  tab = open_tab("/?tune=4-3.seven")
  wait(5s)
  expect tab.address() == "/?tune=4-3.seven"
}

test "a copied link has the change that was just made" {
  tab = open_sevens()
  tab.click("Drums")
  tab.click("Copy link")
  (_, query) = (tab.copied() else "").cut('?')
  friend = open_tab("/?{query else ""}", browser: "friend")
  expect not friend.is_checked("Drums") and friend.value("Number of coins in a handful") == "7"
}

test "a damaged link is explained, and the page still works" {
  tab = open_tab("/?tune=4-3.seven")
  expect tab.is_visible("That link's tune couldn't be read, so here's another.")
  tab.click("Add one handful")
  expect text_of(tab, "#total") == "9"
}
