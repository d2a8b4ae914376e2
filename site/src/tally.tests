import big { Integer }
import ./piles { Sizes }

fn tally_at(total: Int, sizes: Sizes, handful: Handful) -> Tally {
  Tally.at(Integer.from_int(total), sizes, handful)
}

test "one coin can carry through every pile" {
  tally = tally_at(23, [3, 4, 2], 1).next()
  expect tally.piles.digits == [0, 0, 0] and tally.piles.top == Integer.from_int(1)
  expect tally.carries == [true, true, true]
}

test "a handful is added in columns, so 27 + 95 carries twice and 21 + 95 once" {
  expect tally_at(27, [10, 10, 10], 95).next().carries == [true, true, false]
  expect tally_at(21, [10, 10, 10], 95).next().carries == [false, true, false]
}

test "nothing has carried before the first handful" {
  expect tally_at(each(0..7), [2, 2], 7).carries == [false, false]
}

test "a pile carries when the coins in and below it wrap round" (
  total: u32,
  sizes: Sizes,
  handful: Handful,
) {
  tally = tally_at(total, sizes, handful).next()
  var coins_in_one = 1
  for level, size in sizes {
    expect tally.piles.digits[level] == (Int(total) + handful) / coins_in_one % size
    coins_in_one *= size
    expect tally.carries[level]
      == ((Int(total) + handful) % coins_in_one < Int(total) % coins_in_one)
  }
}

test "jumping lands where counting does, even past the largest Int" (
  power: u8,
  sizes: Sizes,
  handful: Handful,
) {
  start = Integer.from_int(2).pow(power).sub_int(1)
  var counted = Tally.at(start, sizes, handful)
  for beats in 1..=8 {
    counted = counted.next()
    expect counted == Tally.at(start.add_int(beats * handful), sizes, handful)
  }
}
