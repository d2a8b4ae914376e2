import test_tabs { BrowserTab, open_tab, wait }
import ./helpers {
  FakeSpeaker, add_handfuls, elevenses, heard, jump, named_drums, open_sevens, text_of,
}
import ./speaker { Speaker }

with test_tabs, Speaker = FakeSpeaker {}

test "a tune outlasts a reload, and begins again from its start" {
  tab = open_sevens()
  jump(tab, "2^70")
  tab.click("More coins in a handful")
  tab.click("Add one handful")
  wait(1s)
  tab.reload()
  expect text_of(tab, "#total") == "1,180,591,620,717,411,303,424"
  expect tab.value("Number of coins in a handful") == "8"
}

test "a change outlasts a reload that comes straight after it" {
  tab = open_sevens()
  tab.click("More coins in a handful")
  tab.reload()
  expect tab.value("Number of coins in a handful") == "8"
}

const changers = [
  "More coins in a handful",
  "Drums",
  "Harmony",
  "Hold repeats in the melody",
  "bags for the bass",
]

fn settings(tab: BrowserTab) -> (Text, List<Bool>) {
  switches = ["Drums", "Harmony", "Hold repeats in the melody"]
  (
    text_of(tab, ".cave .handful, .picker [aria-pressed=true]"),
    switches.map(it => tab.is_checked(it)),
  )
}

test "any quick run of changes outlasts a reload" {
  set_time_limit(2m)
  tab = open_tab(each("/", "/?tune=damaged"))
  for click in 0..each(1..=10) { tab.click(changers[click % changers.size]) }
  before = settings(tab)
  tab.reload()
  expect settings(tab) == before
}

test "a restless slider is followed, within Safari's 100 addresses in 30 s" {
  set_time_limit(2m)
  tab = open_sevens()
  var addresses = [tab.address()].list()
  for turn in 0..300 {
    tab.type("Tempo", "{60 + turn % 50 * 10}")
    wait(100ms)
    if addresses.last() != tab.address() { addresses.push(tab.address()) }
  }

  expect 30 < addresses.size <= 100
  wait(500ms)
  tab.reload()
  expect tab.value("Tempo") == "550"
}

test "a damaged link stays in the address, where it can be mended" {
  tab = open_tab("/?tune=4-3.seven")
  wait(5s)
  expect tab.address() == "/?tune=4-3.seven"
}

fn copied_link(tab: BrowserTab) -> Text {
  tab.click("Copy link")
  (_, query) = (tab.copied() else "").cut('?')
  "/?{query else ""}"
}

test "a copied link has the change that was just made" {
  tab = open_sevens()
  tab.click("Drums")
  friend = open_tab(copied_link(tab), browser: "friend")
  expect not friend.is_checked("Drums") and friend.value("Number of coins in a handful") == "7"
}

test "an old link has the shaker, a copied one has the chosen drum, and the shaker's is as it was" {
  tab = open_tab(elevenses("drums"))
  add_handfuls(tab, 10)
  expect tab.value("First drum") == "shaker" and heard()[9].strikes == [:shaker, :bongo]

  tab.type("First drum", "tom")
  friend = open_tab(copied_link(tab), browser: "friend")
  add_handfuls(friend, 10)
  expect friend.value("First drum") == "tom" and heard()[19].strikes == [:tom, :kick]

  friend.type("First drum", "shaker")
  expect friend.address() == elevenses("drums") and copied_link(friend) == elevenses("drums")
}

test "a copied link brings back drums that had to move down, and the choice behind them" {
  tab = open_tab("/")
  tab.type("First drum", "kick")
  friend = open_tab(copied_link(tab), browser: "friend")
  expect named_drums(friend) == "tom kick taiko thunder gong"
  friend.click("Remove a pile")
  expect named_drums(friend) == "kick taiko thunder gong"
}

test "a damaged link is explained, and the page still works" {
  tab = open_tab("/?tune=4-3.seven")
  expect tab.is_visible("That link's tune couldn't be read, so here's another.")
  tab.click("Add one handful")
  expect text_of(tab, "#total") == "9"
}
