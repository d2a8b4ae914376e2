import test_tabs { BrowserTab, css, open_tab, role, wait }
import ../helpers { FakeSpeaker, text_of }
import ../speaker { Speaker }

with test_tabs, Speaker = FakeSpeaker {}

const first_finds = "1 (63), 135 (59), 9 (48), 3 (44), 405 (43), 213 (29), 215 (28), 207 (25), 675 (23), 5 (22), 27 (22), 553 (22)"

fn ask(tab: BrowserTab, from: Str, to: Str, kind: Kind = :odd) {
  tab.type("From", from)
  tab.type("To", to)
  tab.type("Which handfuls", kind.label)
  tab.click("Search")
}

// Pocket money is open, and has been searched with the form's first settings.
fn searched_tab() -> BrowserTab {
  tab = open_tab("/")
  tab.click("Search")
  wait(1s)
  tab
}

fn finds(tab: BrowserTab) -> Text {
  (names, marks) = (tab.texts(css(".find .name")), tab.texts(css(".find .mark")))
  List
    .filled_by(names.size, i => "{names[i]} ({marks[i]})")
    .join(", ")
    .replace("Handful of ", "")
    .replace("Score ", "")
}

fn said(tab: BrowserTab) -> Text { text_of(tab, "#search-outcome") }

fn yours(tab: BrowserTab) -> Text { text_of(tab, ".find:has(.badge) :is(.name, .badge)") }

test "it runs when asked, and shows the twelve best, with yours marked" {
  tab = open_tab("/")
  wait(1s)
  expect tab.count(css(".report, .find")) == 0
  tab.click("Search")
  wait(1s)
  expect finds(tab) == first_finds and said(tab) == "The dragon tried 500 handfuls."
  expect text_of(tab, "#search-method")
    == "Odd handfuls from 1 to 999, with piles of 4-2-3-3-3. Heard for 4 phrases of the melody, from an empty hoard. Scale: Major pentatonic."
  expect yours(tab) == "Handful of 9 | Yours"
  expect text_of(tab, ".find:has(.badge) small")
    == "Phrase 1: 69 | Phrase 2: 48 | Phrase 3: 51 | Phrase 4: 58"
}

test "a new search replaces the old, and hears the phrases that are asked for" {
  tab = searched_tab()
  tab.type("Phrases to hear", "1")
  expect tab.has_text(css("#search-method"), "4 phrases")
  tab.click("Search")
  wait(1s)
  expect finds(tab).starts_with("1 (69), 9 (69), 135 (59), 3 (50), ")
  expect tab.count(css(".find polyline")) == 12
    and tab.has_text(css("#search-method"), "1 phrase of")
}

test "it searches the range and the kind that are chosen, and says if nothing scored" {
  tab = open_tab("/")
  ask(tab, "4,300", "4,400", kind: :coprime)
  wait(1s)
  expect finds(tab).starts_with("4,319 (64), 4,321 (63), 4,325 (22), ") and yours(tab) == ""
  expect said(tab) == "The dragon tried 34 handfuls."
  expect tab.has_text(css("#search-method"), "from 4,300 to 4,400 that share no factor")

  ask(tab, "16", "16", kind: :any_handful)
  wait(1s)
  expect finds(tab) == "" and said(tab) == "The dragon tried 1 handful, and nothing scored."
  tab.type("Phrases to hear", "1")
  tab.click("Search")
  wait(1s)
  expect finds(tab) == "16 (67)"
}

test "it searches with the piles that are left" {
  tab = open_tab("/")
  for _ in 0..4 { tab.click("Remove a pile") }
  ask(tab, "80", "99")
  wait(1s)
  expect finds(tab) == "85 (73), 81 (67), 83 (59), 87 (19), 95 (9), 89 (1)"
}

test "a refusal gives its reason, and the finds stay" {
  tab = searched_tab()
  cases = [
    ("10", "5", "That range is backwards. Put the smaller handful first."),
    ("0", "10", "Start the range at a whole number from 1 to 9,999."),
    ("1", "10,000", "End the range at a whole number from 1 to 9,999."),
    ("ten", "20", "Start the range at a whole number from 1 to 9,999."),
    ("4", "4", "There's no odd handful in that range."),
  ]

  for (from, to, reason) in cases {
    ask(tab, from, to)
    wait(100ms)
    expect text_of(tab, ".wide-search [role=alert]") == reason and finds(tab) == first_finds
  }

  tab.type("To", "5")
  expect text_of(tab, ".wide-search [role=alert]") == ""
}

test "with every voice off it's refused, until one is switched on" {
  reason = "Every voice is off, so there's nothing to search for. Switch one on."
  tab = searched_tab()
  for part in Part.all { tab.click(part.label) }
  tab.click("Search")
  wait(100ms)
  expect tab.is_visible(reason) and finds(tab) == first_finds
  tab.click("Bass")
  expect not tab.is_visible(reason)
}

test "a search isn't in the link, and isn't a step for Undo" {
  tab = searched_tab()
  expect tab.address() == "/" and tab.is_disabled("Undo")
  tab.reload()
  expect tab.count(css(".report, .find")) == 0
}
