import ./words { with_commas }

test "digits, groups and powers are read exactly" {
  expect read_count(each("1048576", " 1,048,576 ", "1 048 576", "2^20", "1,024 ^ 2")).decimal()
    == "1048576"
  expect read_count("10^999").decimal() == "1" + "0".repeat(999)
  expect read_count("9".repeat(1000)).decimal() == "9".repeat(1000)
  expect read_count("0").is_zero()
}

test "anything else is refused" {
  expect read_count(
    each("", " ", "-5", "+5", "1.5", "1,5", ",123", "lots", "2^", "^2", "2^-1", "2^2^2")
  ) fails :not_a_count
  expect read_count(
    each("10^1000", "9^99999999999999999999", "999999^3999", "1".repeat(1001))
  ) fails :too_long
}

test "a total that's copied from the page reads back" (base: u32, exponent: u8) {
  count = Integer.from_int(base).pow(exponent % 100)
  expect read_count(with_commas(count)) == count
}
