import test_tabs { BrowserTab, css, open_tab }
import ../helpers { FakeSpeaker }
import ../speaker { Speaker }

with test_tabs, Speaker = FakeSpeaker {}

const largest_piles = "16-16-16-16-16-16-16-16"

fn open_hoard(sizes: Str, total: Int) -> BrowserTab {
  open_tab("/?tune={sizes}.1.{total}.c.major.320.drums.on-each-0.off-each-.off-each-")
}

// A scroller rests at its end, so it's the beginning that's cut off if there isn't room.
fn starts_in_sight(tab: BrowserTab, id: Str) -> Bool {
  tab.bounding_box(css("#{id}")).y >= tab.bounding_box(css(".scroller:has(#{id})")).y - 1.0
}

test "the first digits of a total in large type can be seen" {
  set_time_limit(2m)
  tab = open_hoard(largest_piles, 123_456_789_012_345)
  tab.resize(1280, 800)
  expect starts_in_sight(tab, "total")
}

test "in a narrow window, the dragon's words still begin with the largest pile" {
  set_time_limit(2m)
  tab = open_hoard(largest_piles, 123_456_789_012_345)
  tab.resize(1060, 800)
  expect starts_in_sight(tab, "speech")
}
