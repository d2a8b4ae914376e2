import test_tabs { BrowserTab, css, open_tab }
import ../helpers { FakeSpeaker, add_handfuls, elevenses, named_drums, open_sevens }
import ../speaker { Speaker }

with test_tabs, Speaker = FakeSpeaker {}

const largest_piles = "16-16-16-16-16-16-16-16"

fn open_hoard(sizes: Str, total: Int) -> BrowserTab {
  open_tab("/?tune={sizes}.1.{total}.c.major.320.drums.on-each-0.off-each-.off-each-")
}

test "the hoard begins empty" {
  tab = open_sevens()
  expect tab.texts(css("#total, #speech")) == ["0", "Nothing counted yet!"]
  expect tab.count(css(".thing")) == 0 and tab.is_disabled("Take a handful back")
}

test "the piles, the drawing and the dragon's words all give the total" {
  tab = open_sevens()
  add_handfuls(tab, 10)

  // A chest is 24 coins, a bag 12 and a stack 4, so 70 is 48 + 12 + 8 + 2.
  expect tab.texts(css("#total, #speech")) == ["70", "2 chests, 1 bag, 2 stacks and 2 coins!"]
  expect tab.texts(css(".amount b")) == ["0", "0", "2", "1", "2", "2"]
  drawn =
    ["cart", "chest", "bag", "stack", "coin"].map(name => tab.count(css(".pile-{name} .thing")))
  expect drawn == [0, 2, 1, 2, 2]
  expect tab.count(css(".pile-stack .gap")) == 1
}

test "the drums that light up are those of the piles that carried" {
  tab = open_sevens()
  add_handfuls(tab, 4)

  // 21 + 7 has 1 + 3 coins, then 2 + 1 + 1 stacks, then 1 + 0 + 1 bags.
  expect tab.texts(css(".struck small")) == ["conga", "bongo", "shaker"]
  expect tab.texts(css(".drum:has(.carry) small")) == ["conga", "bongo", "shaker"]
  add_handfuls(tab, 1)
  expect tab.count(css(".struck, .carry")) == 0
}

test "the cave names each pile's drum, and lights those that are struck" {
  tab = open_tab(elevenses("drums-tom"))
  for (pile, drum) in [("coin", "tom"), ("stack", "kick"), ("bag", "taiko")] {
    expect tab.texts(css(".pile-{pile} .drum small")) == [drum]
  }

  add_handfuls(tab, 10)
  expect tab.texts(css(".struck:has(.carry) small")) == ["kick", "tom"]
  expect tab.count(css(".struck")) == 2
}

test "the drums move down to make room for more piles, and back up as those go" {
  tab = open_tab(elevenses("drums-kick"))
  tab.click("Add a pile")
  expect named_drums(tab) == "kick taiko thunder gong"
  tab.click("Add a pile")
  expect named_drums(tab) == "tom kick taiko thunder gong"
  for _ in 0..3 { tab.click("Add a pile") }
  expect named_drums(tab) == "shaker bongo conga tom kick taiko thunder gong"
  for _ in 0..7 { tab.click("Remove a pile") }
  expect named_drums(tab) == "kick"
}

test "a drum's picture has its own size, whichever pile it's under" {
  set_time_limit(2m)
  (all_eight, from_tom) = (open_hoard(largest_piles, 0), open_tab(elevenses("drums-tom")))
  for width in [390, 1280] {
    all_eight.resize(width, 800)
    from_tom.resize(width, 800)
    for (usual, moved) in [("chest", "coin"), ("cart", "stack"), ("vault", "bag")] {
      expect from_tom.bounding_box(css(".pile-{moved} .drum svg")).width
        == all_eight.bounding_box(css(".pile-{usual} .drum svg")).width
    }
  }
}

// A scroller rests at its end, so it's the beginning that's cut off if there isn't room.
fn starts_in_sight(tab: BrowserTab, id: Str) -> Bool {
  tab.bounding_box(css("#{id}")).y >= tab.bounding_box(css(".scroller:has(#{id})")).y - 1.0
}

test "the first digits of a total in large type can be seen" {
  set_time_limit(2m)
  tab = open_hoard(largest_piles, 123_456_789_012_345)
  tab.resize(1280, 800)
  expect starts_in_sight(tab, "total")
}

test "in a narrow window, the dragon's words still begin with the largest pile" {
  set_time_limit(2m)
  tab = open_hoard(largest_piles, 123_456_789_012_345)
  tab.resize(1060, 800)
  expect starts_in_sight(tab, "speech")
}

test "until a hoard is enormous, all of its total, words and piles fit at any width" {
  set_time_limit(2m)

  // These have every pile nearly full, and long totals or top piles that are still written out.
  (sizes, total) = each(
    (largest_piles, 888_886_431_580_159),
    (largest_piles, 4_294_967_295),
    ("2-2-2-2-2-2-2-2", 888_888_888_888_831),
    ("2-2-2-2-2-2-2-2", 227_555_583),
    ("4-2-3-3-3", 888_888_815),
  )
  tab = open_hoard(sizes, total)

  // The layout changes at 704 and at 1056.
  for width in [320, 360, 390, 704, 705, 800, 1056, 1057, 1100, 1200, 1280, 1900] {
    tab.resize(width, 800)
    expect starts_in_sight(tab, "total") and starts_in_sight(tab, "speech")
    for pile in 1..=tab.count(css(".pile")) {
      expect not tab.overflows_horizontally(css(".pile:nth-child({pile}) .amount"))
    }
  }
}
