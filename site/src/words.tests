fn say(total: Int) -> Text { spoken(Piles.of(Integer.from_int(total), [4, 3])) }

test "the dragon names each pile that has something in it" {
  expect say(0) == "Nothing counted yet"
  expect say(1) == "1 coin"
  expect say(14) == "1 bag and 2 coins"
  expect say(12_007) == "1,000 bags, 1 stack and 3 coins"
}

test "commas go between the thousands" (count: u32) {
  expect with_commas(Integer.from_int(count)) == Int(count).with_commas()
}

test "only a long number is shortened" {
  expect shortened(Integer.from_int(999_999)) == "999,999"
  expect shortened(Integer.from_int(1_230_045)) == "…0045"
}

expect [60, 70, 31].map(pitch_name) == ["C4", "B♭4", "G1"]
