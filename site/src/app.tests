import test_tabs { BrowserTab, css, open_tab }

with test_tabs

fn add_handfuls(tab: BrowserTab, count: Int) {
  for _ in 0..count { tab.click("Add one handful") }
}

test "the hoard begins empty" {
  tab = open_tab("/")
  expect tab.texts(css("#total, #speech")) == ["0", "Not a single coin!"]
  expect tab.count(css(".thing")) == 0 and tab.is_disabled("Take a handful back")
}

test "the piles, the drawing and the dragon's words all give the total" {
  tab = open_tab("/")
  add_handfuls(tab, 10)

  // A chest is 24 coins, a bag 12 and a stack 4, so 70 is 48 + 12 + 8 + 2.
  expect tab.texts(css("#total, #speech")) == ["70", "2 chests, 1 bag, 2 stacks and 2 coins!"]
  expect tab.texts(css(".amount b")) == ["0", "0", "2", "1", "2", "2"]
  drawn =
    ["cart", "chest", "bag", "stack", "coin"].map(name => tab.count(css(".pile-{name} .thing")))
  expect drawn == [0, 2, 1, 2, 2]
  expect tab.count(css(".pile-stack .gap")) == 1
}

test "the drums that light up are those of the piles that carried" {
  tab = open_tab("/")
  add_handfuls(tab, 4)

  // 21 + 7 has 1 + 3 coins, then 2 + 1 + 1 stacks, then 1 + 0 + 1 bags.
  expect tab.texts(css(".struck small")) == ["conga", "bongo", "shaker"]
  add_handfuls(tab, 1)
  expect tab.count(css(".struck, .carry")) == 0
}

test "a handful can be taken back, and the count can begin again" {
  tab = open_tab("/")
  add_handfuls(tab, 3)
  tab.click("Take a handful back")
  expect tab.texts(css("#total")) == ["14"]
  tab.click("Back to the start")
  expect tab.texts(css("#total")) == ["0"]
}
