import big { Integer }

test "100 coins are 4 chests, no bags and 1 stack, with 1 coin over" {
  piles = Piles.of(Integer.from_int(100), [3, 4, 2])
  expect piles.digits == [1, 1, 0]
  expect piles.top == Integer.from_int(4)
}

test "an empty hoard has empty piles" {
  piles = Piles.of(Integer.from_int(0), [2, 16])
  expect piles.digits == [0, 0] and piles.top.is_zero()
}

test "piles of ten spell out a hoard that's too large for an Int" {
  total = Integer.parse_decimal("123456789012345678901234567890") else panic("it's a number")
  piles = Piles.of(total, [10, 10, 10])
  expect piles.digits == [0, 9, 8]
  expect piles.amount(3).decimal() == "123456789012345678901234567"
}
