fn ends(from: Str, to: Str) -> (Int, Int) {
  request = Request.read(from, to, :odd, 4)
  (request.from, request.to)
}

test "the ends are typed as a handful is" {
  expect ends("4,300", " 4400 ") == (4300, 4400) and ends("1", "9 999") == (1, 9999)
  expect ends("2^7", "128") == (128, 128)
}

test "a bad or backwards range is refused with its reason" {
  bad = each("0", "10,000", "ten", "", "-3", "+7", "1,5", "2.5", "10^100")
  expect ends(bad, "20") fails Refusal.bad_start
  expect ends("1", bad) fails Refusal.bad_end
  expect ends("10", "9") fails Refusal.backwards
}

fn covered(from: Handful, to: Handful, kind: Kind, sizes: [PileSize]) -> List<Handful> {
  Request { from, to, kind, phrases: 4 }.handfuls(sizes)
}

test "a range has both its ends, and just the handfuls of its kind" {
  expect covered(4, 7, :any_handful, [4]) == [4, 5, 6, 7]
  expect covered(3, 9, :odd, [3]) == [3, 5, 7, 9] and covered(4, 4, :odd, [3]) == []
  expect covered(1, 14, :coprime, [4, 15]) == [1, 7, 11, 13]
  expect covered(1, 6, :coprime, [9]) == [1, 2, 4, 5]
  expect covered(1, 9999, :any_handful, [2]).size == 9999
}
