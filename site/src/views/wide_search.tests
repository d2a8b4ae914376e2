import test_tabs { BrowserTab, css, open_tab, wait }
import ../helpers { FakeSpeaker, heard, text_of }
import ../speaker { Speaker }

with test_tabs, Speaker = FakeSpeaker {}

const first_finds = "1 (63), 135 (59), 9 (48), 3 (44), 405 (43), 213 (29), 215 (28), 207 (25), 675 (23), 5 (22), 27 (22), 553 (22)"

fn ask(tab: BrowserTab, from: Str, to: Str, kind: Kind = :odd) {
  tab.type("From", from)
  tab.type("To", to)
  tab.type("Which handfuls", kind.label)
  tab.click("Search")
}

// Pocket money is open, and has been searched with the form's first settings.
fn searched_tab() -> BrowserTab {
  tab = open_tab("/")
  tab.click("Search")
  wait(1s)
  tab
}

fn finds(tab: BrowserTab) -> Text {
  (names, marks) = (tab.texts(css(".find .name")), tab.texts(css(".find .mark")))
  List
    .filled_by(names.size, i => "{names[i]} ({marks[i]})")
    .join(", ")
    .replace("Handful of ", "")
    .replace("Score ", "")
}

fn said(tab: BrowserTab) -> Text { text_of(tab, "#search-outcome") }

fn yours(tab: BrowserTab) -> Text { text_of(tab, ".find:has(.badge) :is(.name, .badge)") }

test "it runs when asked, and shows the twelve best, with yours marked" {
  tab = open_tab("/")
  wait(1s)
  expect tab.count(css(".report, .find")) == 0
  tab.click("Search")
  wait(1s)
  expect finds(tab) == first_finds and said(tab) == "The dragon tried 500 handfuls."
  expect text_of(tab, "#search-method")
    == "Odd handfuls from 1 to 999, with piles of 4-2-3-3-3. Heard for 4 phrases of the melody, from an empty hoard. Scale: Major pentatonic."
  expect yours(tab) == "Handful of 9 | Yours"
  expect text_of(tab, ".find:has(.badge) small")
    == "Phrase 1: 69 | Phrase 2: 48 | Phrase 3: 51 | Phrase 4: 58"
}

test "a new search replaces the old, and hears the phrases that are asked for" {
  tab = searched_tab()
  tab.type("Phrases to hear", "1")
  expect tab.has_text(css("#search-method"), "4 phrases")
  tab.click("Search")
  wait(1s)
  expect finds(tab).starts_with("1 (69), 9 (69), 135 (59), 3 (50), ")
  expect tab.count(css(".find polyline")) == 12
    and tab.has_text(css("#search-method"), "1 phrase of")
}

test "it searches the range and the kind that are chosen, and says if nothing scored" {
  tab = open_tab("/")
  ask(tab, "4,300", "4,400", kind: :coprime)
  wait(1s)
  expect finds(tab).starts_with("4,319 (64), 4,321 (63), 4,325 (22), ") and yours(tab) == ""
  expect said(tab) == "The dragon tried 34 handfuls."
  expect tab.has_text(css("#search-method"), "from 4,300 to 4,400 that share no factor")

  ask(tab, "16", "16", kind: :any_handful)
  wait(1s)
  expect finds(tab) == "" and said(tab) == "The dragon tried 1 handful, and nothing scored."
  tab.type("Phrases to hear", "1")
  tab.click("Search")
  wait(1s)
  expect finds(tab) == "16 (67)"
}

test "it searches with the piles that are left" {
  tab = open_tab("/")
  for _ in 0..4 { tab.click("Remove a pile") }
  ask(tab, "80", "99")
  wait(1s)
  expect finds(tab) == "85 (73), 81 (67), 83 (59), 87 (19), 95 (9), 89 (1)"
}

test "a refusal gives its reason, and the finds stay" {
  tab = searched_tab()
  cases = [
    ("10", "5", "That range is backwards. Put the smaller handful first."),
    ("0", "10", "Start the range at a whole number from 1 to 9,999."),
    ("1", "10,000", "End the range at a whole number from 1 to 9,999."),
    ("ten", "20", "Start the range at a whole number from 1 to 9,999."),
    ("4", "4", "There's no odd handful in that range."),
  ]

  for (from, to, reason) in cases {
    ask(tab, from, to)
    wait(100ms)
    expect text_of(tab, ".wide-search [role=alert]") == reason and finds(tab) == first_finds
  }

  tab.type("To", "5")
  expect text_of(tab, ".wide-search [role=alert]") == ""
}

test "with every voice off it's refused, until one is switched on" {
  reason = "Every voice is off, so there's nothing to search for. Switch one on."
  tab = searched_tab()
  for part in Part.all { tab.click(part.label) }
  tab.click("Search")
  wait(100ms)
  expect tab.is_visible(reason) and finds(tab) == first_finds
  tab.click("Bass")
  expect not tab.is_visible(reason)
}

test "a search isn't in the link, and isn't a step for Undo" {
  tab = searched_tab()
  expect tab.address() == "/" and tab.is_disabled("Undo")
  tab.reload()
  expect tab.count(css(".report, .find")) == 0
}

// In a test, a worker takes 10ms over each batch of 40.
fn begin_long_search(tab: BrowserTab) {
  ask(tab, "1", "9,999", kind: :any_handful)
  wait(105ms)
}

test "it shows how far it has got, and Stop leaves the finds of a search that ends there" {
  tab = open_tab("/")
  tab.click("Play")
  begin_long_search(tab)
  expect text_of(tab, "#search-progress") == "Tried 400 of 9,999, up to 400" and said(tab) == ""
  expect tab.count(css(".find")) == 12
  wait(200ms)
  tab.click("Stop")
  wait(600ms)
  expect said(tab) == "The dragon stopped after a handful of 1,200. It tried 1,200 of 9,999."
  expect not tab.is_visible("Stop") and tab.is_focused(css(".report"))
  expect heard().size == 5 and text_of(tab, "#total") == "45"

  stopped = text_of(tab, ".find")
  ask(tab, "1", "1,200", kind: :any_handful)
  wait(1s)
  expect said(tab) == "The dragon tried 1,200 handfuls." and text_of(tab, ".find") == stopped
}

test "the last handful that Stop names is one that was tried, if any was" {
  tab = open_tab("/")
  tab.click("Search")
  tab.click("Stop")
  wait(100ms)
  expect said(tab) == "The dragon stopped before it had tried a handful." and finds(tab) == ""
  ask(tab, "100", "999")
  wait(15ms)
  tab.click("Stop")
  expect said(tab) == "The dragon stopped after a handful of 179. It tried 40 of 450."
}

test "a running search outlasts a refusal, but nothing of it outlasts a new search" {
  tab = open_tab("/")
  begin_long_search(tab)
  ask(tab, "10", "5")
  wait(10ms)
  expect text_of(tab, "#search-progress") == "Tried 440 of 9,999, up to 440"
  ask(tab, "135", "135")
  expect finds(tab) == ""
  wait(1s)
  expect finds(tab) == "135 (59)" and said(tab) == "The dragon tried 1 handful."
}
