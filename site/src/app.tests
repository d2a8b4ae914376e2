import test_tabs { css, open_tab, wait }
import ./helpers { FakeSpeaker, add_handfuls, heard, jump, open_sevens, text_of }

with test_tabs, Speaker = FakeSpeaker {}

// This is README.md's example.
test "a mountain in Waltz in threes strikes seven drums, and the next handful strikes none" {
  tab = open_tab("/")
  for control in ["Waltz in threes", "Pause"] { tab.click(control) }
  earlier = heard().size
  jump(tab, "2,187")
  expect text_of(tab, "#speech, .lane b") == "1 mountain! | A3 | A2 | A1"
  expect heard()[earlier].strikes == [:shaker, :bongo, :conga, :tom, :kick, :taiko, :thunder]
  expect tab.count(css(".struck")) == 7

  add_handfuls(tab, 1)
  expect text_of(tab, "#total, #speech")
    == "2,348 | 1 mountain, 1 cart, 2 chests, 2 bags, 2 stacks and 2 coins!"
  expect text_of(tab, ".lane b") == "C5 | A2 | A1"
  beat = heard()[earlier + 1]
  expect beat.notes.map(note => note.is_struck) == [true, false, false] and beat.strikes == []
}

test "nothing spills over the side of a phone, even with every pile and a vast hoard" {
  set_time_limit(2m)
  tab = open_sevens()
  tab.resize(360, 740)
  tab.click("Binary stairs")
  jump(tab, "10^999")
  wait(1s)
  expect not tab.overflows_horizontally(css("html"))
    and not tab.overflows_horizontally(css(".cave"))
}

test "the page survives someone who clicks and types at random" {
  set_time_limit(2m)
  tab = open_sevens()
  for _ in 0..60 {
    tab.run_random_steps(1)

    // After a reload, Stet scrolls back to where the page was until a person does something. The
    // way that a test scrolls to a control doesn't count as that, but a key does.
    tab.press("shift")
  }
}
