import test_tabs { BrowserTab, css, open_tab, wait }
import ../helpers { FakeSpeaker, add_handfuls, enter, heard, line_in, struck_pitches, text_of }
import ../rating { rate }
import ../speaker { Speaker }
import ../tune { Part }

with test_tabs, Speaker = FakeSpeaker {}

const first_finds = "1 (63), 135 (59), 9 (48), 3 (44), 405 (43), 213 (29), 215 (28), 207 (25), 675 (23), 5 (22), 27 (22), 553 (22)"

fn ask(tab: BrowserTab, from: Str, to: Str, kind: Kind = :odd) {
  tab.type("From", from)
  tab.type("To", to)
  tab.type("Which handfuls", kind.label)
  tab.click("Search")
}

// Pocket money is open, and has been searched with the form's first settings.
fn searched_tab() -> BrowserTab {
  tab = open_tab("/")
  tab.click("Search")
  wait(1s)
  tab
}

fn finds(tab: BrowserTab) -> Text {
  (names, marks) = (tab.texts(css(".find .name")), tab.texts(css(".find .mark")))
  List
    .filled_by(names.size, i => "{names[i]} ({marks[i]})")
    .join(", ")
    .replace("Handful of ", "")
    .replace("Score ", "")
}

fn said(tab: BrowserTab) -> Text { text_of(tab, "#search-outcome") }

fn yours(tab: BrowserTab) -> Text { text_of(tab, ".find:has(.badge) :is(.name, .badge)") }

test "it runs when asked, and shows the twelve best, with yours marked" {
  tab = open_tab("/")
  wait(1s)
  expect tab.count(css(".report, .find")) == 0
  tab.click("Search")
  wait(1s)
  expect finds(tab) == first_finds and said(tab) == "The dragon tried 500 handfuls."
  expect text_of(tab, "#search-method")
    == "Odd handfuls from 1 to 999, with piles of 4-2-3-3-3. Heard for 4 phrases of the melody, from an empty hoard. Scale: Major pentatonic."
  expect yours(tab) == "Handful of 9 | Yours"
  expect text_of(tab, ".find:has(.badge) small")
    == "Phrase 1: 69 | Phrase 2: 48 | Phrase 3: 51 | Phrase 4: 58"
}

test "a new search replaces the old, and hears the phrases that are asked for" {
  tab = searched_tab()
  tab.type("Phrases to hear", "1")
  expect tab.has_text(css("#search-method"), "4 phrases")
  tab.click("Search")
  wait(1s)
  expect finds(tab).starts_with("1 (69), 9 (69), 135 (59), 3 (50), ")
  expect tab.count(css(".find polyline")) == 12
    and tab.has_text(css("#search-method"), "1 phrase of")
}

test "it searches the range and the kind that are chosen, and says if nothing scored" {
  tab = open_tab("/")
  ask(tab, "4,300", "4,400", kind: :coprime)
  wait(1s)
  expect finds(tab).starts_with("4,319 (64), 4,321 (63), 4,325 (22), ") and yours(tab) == ""
  expect said(tab) == "The dragon tried 34 handfuls."
  expect tab.has_text(css("#search-method"), "from 4,300 to 4,400 that share no factor")

  ask(tab, "16", "16", kind: :any_handful)
  wait(1s)
  expect finds(tab) == "" and said(tab) == "The dragon tried 1 handful, and nothing scored."
  tab.type("Phrases to hear", "1")
  tab.click("Search")
  wait(1s)
  expect finds(tab) == "16 (67)"
}

test "it searches with the piles that are left" {
  tab = open_tab("/")
  for _ in 0..4 { tab.click("Remove a pile") }
  ask(tab, "80", "99")
  wait(1s)
  expect finds(tab) == "85 (73), 81 (67), 83 (59), 87 (19), 95 (9), 89 (1)"
}

test "a refusal gives its reason, and the finds stay" {
  tab = searched_tab()
  cases = [
    ("10", "5", "That range is backwards. Put the smaller handful first."),
    ("0", "10", "Start the range at a whole number from 1 to 9,999."),
    ("1", "10,000", "End the range at a whole number from 1 to 9,999."),
    ("ten", "20", "Start the range at a whole number from 1 to 9,999."),
    ("4", "4", "There's no odd handful in that range."),
  ]

  for (from, to, reason) in cases {
    ask(tab, from, to)
    wait(100ms)
    expect text_of(tab, ".wide-search [role=alert]") == reason and finds(tab) == first_finds
  }

  tab.type("To", "5")
  expect text_of(tab, ".wide-search [role=alert]") == ""
}

test "a range that all shares a factor is refused, and a wider one is searched in the bass" {
  tab = open_tab("/")
  ask(tab, "2", "4", kind: :coprime)
  expect text_of(tab, ".wide-search [role=alert]")
    == "Every handful in that range shares a factor with a pile's size."
  for switch in ["Melody", "Harmony"] { tab.click(switch) }
  ask(tab, "1", "99", kind: :coprime)
  wait(1s)
  expect said(tab) == "The dragon tried 33 handfuls."
  expect tab.has_text(css("#search-method"), "4 phrases of the bass")
  expect finds(tab).starts_with("71 (86), 65 (85), 67 (85), 61 (84), ")
}

test "with every voice off it's refused, until one is switched on" {
  reason = "Every voice is off, so there's nothing to search for. Switch one on."
  tab = searched_tab()
  for part in Part.all { tab.click(part.label) }
  tab.click("Search")
  wait(100ms)
  expect tab.is_visible(reason) and finds(tab) == first_finds
  tab.click("Bass")
  expect not tab.is_visible(reason)
}

test "a search isn't in the link, and isn't a step for Undo" {
  tab = searched_tab()
  expect tab.address() == "/" and tab.is_disabled("Undo")
  tab.reload()
  expect tab.count(css(".report, .find")) == 0
}

// In a test, a worker takes 10ms over each batch of 40.
fn begin_long_search(tab: BrowserTab) {
  ask(tab, "1", "9,999", kind: :any_handful)
  wait(105ms)
}

test "it shows how far it has got, and Stop leaves the finds of a search that ends there" {
  tab = open_tab("/")
  tab.click("Play")
  begin_long_search(tab)
  expect text_of(tab, "#search-progress") == "Tried 400 of 9,999, up to 400" and said(tab) == ""
  expect tab.count(css(".find")) == 12
  wait(200ms)
  tab.click("Stop")
  wait(600ms)
  expect said(tab) == "The dragon stopped after a handful of 1,200. It tried 1,200 of 9,999."
  expect not tab.is_visible("Stop") and tab.is_focused(css(".report"))
  expect heard().size == 5 and text_of(tab, "#total") == "45"

  stopped = text_of(tab, ".find")
  ask(tab, "1", "1,200", kind: :any_handful)
  wait(1s)
  expect said(tab) == "The dragon tried 1,200 handfuls." and text_of(tab, ".find") == stopped
}

test "the last handful that Stop names is one that was tried, if any was" {
  tab = open_tab("/")
  tab.click("Search")
  tab.click("Stop")
  wait(100ms)
  expect said(tab) == "The dragon stopped before it had tried a handful." and finds(tab) == ""
  ask(tab, "100", "999")
  wait(15ms)
  tab.click("Stop")
  expect said(tab) == "The dragon stopped after a handful of 179. It tried 40 of 450."
}

test "a running search outlasts a refusal, but nothing of it outlasts a new search" {
  tab = open_tab("/")
  begin_long_search(tab)
  ask(tab, "10", "5")
  wait(10ms)
  expect text_of(tab, "#search-progress") == "Tried 440 of 9,999, up to 440"
  ask(tab, "135", "135")
  expect finds(tab) == ""
  wait(1s)
  expect finds(tab) == "135 (59)" and said(tab) == "The dragon tried 1 handful."
}

fn press(tab: BrowserTab, handful: Str) {
  tab.click(css(".find .name", text: "Handful of {handful}"))
}

test "a find plays from the start, the finds stay, and one Undo brings back the tune and count" {
  tab = searched_tab()
  add_handfuls(tab, 10)
  tab.type("Key", "D")
  press(tab, "135")
  wait(100ms)
  for total in ["135", "270", "405", "540"] {
    expect text_of(tab, "#total") == total
    wait(200ms)
  }

  // These are A5, E5, A5 and E5.
  expect struck_pitches(heard()[10..14], :melody) == [81, 76, 81, 76]
  expect finds(tab) == first_finds and yours(tab) == "Handful of 135 | Yours"
  tab.click("Undo")
  expect tab.value("Number of coins in a handful") == "9" and text_of(tab, "#total") == "90"
  expect tab.value("Key") == "d" and yours(tab) == "Handful of 9 | Yours"
}

test "a find's scores and drawings are those of what it plays, in all four phrases" {
  set_time_limit(2m)
  (song, part, rank) = each(("Caravan", Part.melody, 7), ("Past a googol", Part.harmony, 2))
  tab = open_tab("/")
  tab.click(song)
  tab.click("Pause")
  if part == :harmony { tab.click("Melody") }
  ask(tab, "1", "99")
  wait(100ms)
  tab.type("Key", "F♯")
  tab.type("Tempo", "600")
  card = ".finds li:nth-child({rank})"
  earlier = heard().size
  tab.click(css("{card} button"))
  wait(25.6s)

  var scores = List<Int>()
  for phrase, beats in heard()[earlier..earlier + 256].chunks(64) {
    line = line_in(beats, part)
    scores.push(rate(line).score)
    shown = "{card} .phrase:nth-child({phrase + 1})"
    expect text_of(tab, shown) == "Phrase {phrase + 1}: {rate(line).score}"

    // It's drawn in C, which is 6 semitones lower.
    expect tab.attribute(css("{shown} polyline"), "points")
      == List.filled_by(line.size, i => "{i},{6 - line[i].pitch}").join(" ")
  }

  expect scores.min().map(weakest => "Score {weakest}") == text_of(tab, "{card} .mark")
}

fn is_out_of_date(tab: BrowserTab) -> Bool {
  is_marked = tab.is_visible(css("#out-of-date"))
  expect tab.count(css(".find[aria-disabled=true]")) == if is_marked { 12 } else { 0 }
  is_marked
}

test "finds that are out of date can't be played until the settings are back" {
  tab = searched_tab()
  enter(tab, "Number of coins in a stack", "5")
  expect is_out_of_date(tab) and finds(tab) == first_finds
  address = tab.address()
  press(tab, "135")
  expect tab.address() == address and tab.is_visible("Play") and text_of(tab, "#total") == "0"
  tab.click("Undo")
  expect not is_out_of_date(tab)
  press(tab, "135")
  expect tab.value("Number of coins in a handful") == "135" and tab.is_visible("Pause")
}

test "any change to what a search belongs to stops it, and Undo doesn't set it going again" {
  tab = open_tab("/")
  wait(50ms)
  begin_long_search(tab)
  match each(0..9) {
    0 => tab.click("Caravan")
    1 => enter(tab, "Jump to any count", "1,000")
    2 => tab.click("Melody")
    3 => tab.click("Add a pile")
    4 => tab.click("More bags in a chest")
    5 => tab.type("Scale", "Hijaz")
    6 => tab.click("vaults for the melody")
    7 => tab.click("Hold repeats in the melody")
    else => tab.click(css(".picks li:nth-child(1) button"))
  }

  expect is_out_of_date(tab) and not tab.is_visible("Stop")
  tab.click("Undo")
  wait(100ms)
  expect not is_out_of_date(tab)
  expect said(tab) == "The dragon stopped after a handful of 400. It tried 400 of 9,999."
  tab.click("Redo")
  expect is_out_of_date(tab)
}

test "a search goes on through counting, a find, and changes to anything else" {
  tab = open_tab("/")
  begin_long_search(tab)
  tab.type("First drum", "tom")
  for control in ["Add one handful", "More coins in a handful", "Drums", "Bass", "Undo"] {
    tab.click(control)
  }

  for control in ["coins for the harmony", "Hold repeats in the bass", "Back to the start"] {
    tab.click(control)
  }

  tab.type("Key", "D")
  tab.type("Tempo", "60")
  tab.click(css(".finds li:nth-child(1) button"))
  wait(100ms)
  expect text_of(tab, "#search-progress") == "Tried 800 of 9,999, up to 800"
  expect not is_out_of_date(tab)
}

test "choosing a drum leaves the finds good, and playing one keeps the drum" {
  tab = searched_tab()
  tab.type("First drum", "conga")
  expect finds(tab) == first_finds and not is_out_of_date(tab)
  press(tab, "135")
  wait(300ms)
  expect text_of(tab, "#total") == "270"
  expect heard().map(beat => beat.strikes) == [[], [:conga, :tom, :kick, :taiko, :thunder]]
}

test "a voice's piles can be put back one by one" {
  tab = searched_tab()
  tab.click("All piles for the melody")
  for pile in ["coins", "stacks", "bags", "chests", "carts", "vaults"] {
    expect is_out_of_date(tab)
    tab.click("{pile} for the melody")
  }

  expect not is_out_of_date(tab)
}

test "a new search is of the tune that's open, and isn't out of date" {
  tab = searched_tab()
  tab.click("Past a googol")
  ask(tab, "1,001", "1,399")
  wait(100ms)
  expect finds(tab).starts_with("1,279 (69), 1,343 (51), 1,217 (50), ") and not is_out_of_date(tab)
  expect said(tab) == "The dragon tried 200 handfuls."
}

test "the form, the progress and the finds all fit a narrow window" {
  set_time_limit(2m)
  tab = open_tab("/")
  ask(tab, "1,001", "9,999", kind: :coprime)
  wait(305ms)
  expect tab.is_visible("Stop") and tab.count(css(".find")) == 12
  for width in [320, 390, 710, 1100] {
    tab.resize(width, 800)
    for box in ["html", ".wide-search", ".asking", ".progress", ".finds li:first-child button"] {
      expect not tab.overflows_horizontally(css(box))
    }
  }
}
