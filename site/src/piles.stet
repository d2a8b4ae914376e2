// A number of coins, sorted into piles. Level 0 is the loose coins, and `sizes[level]` of the
// things at one level make one thing at the next. The top pile has no size, so it can grow for
// ever.
import big { Integer }

pub const max_sizes = 8
pub const smallest_size = 2
pub const largest_size = 16

pub type PileSize = Int where smallest_size <= it <= largest_size
pub type Sizes = List<PileSize> where 1 <= it.size <= max_sizes
pub type Count = Integer where not it.negative

// How many coins are in one of the things at this level.
pub spec fn unit(sizes: [PileSize], level: Int) -> Int {
  require 0 <= level <= sizes.size
  claim result >= 1

  if level == 0 { 1 } else { unit(sizes, level - 1) * sizes[level - 1] }
}

// How many coins are in the lowest piles, if they hold these digits.
pub spec fn worth(sizes: [PileSize], digits: [Int]) -> Int {
  require digits.size <= sizes.size

  last = digits.last() else return 0
  worth(sizes, digits[..digits.size - 1]) + last * unit(sizes, digits.size - 1)
}

pub type Piles {
  pub readonly total: Count,
  pub readonly sizes: Sizes,
  pub readonly digits: List<Int>,
  pub readonly top: Count,
}
  // No pile is ever left full.
  claim @digits.size == @sizes.size
  claim every level in 0..@sizes.size { 0 <= @digits[level] < @sizes[level] }
  // The piles hold exactly the total, however large that is.
  claim @total.value() == worth(@sizes, @digits) + @top.value() * unit(@sizes, @sizes.size)

pub fn Piles.of(total: Count, sizes: Sizes) -> Piles {
  claim result.total == total and result.sizes == sizes

  var digits = List<Int>(), rest = total
  for size in sizes {
    (quotient, remainder) = divide(rest, size)
    digits.push(remainder)
    rest = quotient
  }

  Piles { total, sizes: copy sizes, digits, top: rest }
}

// How many things are in the pile at this level, which may be the top one.
pub fn Piles.amount(self, level: Size) -> Count {
  require level <= @sizes.size
  claim result.value() == if level < @sizes.size { @digits[level] } else { @top.value() }

  if level < @sizes.size { Integer.from_int(@digits[level]) } else { @top }
}

// Returns the quotient and the remainder.
pub fn divide(count: Count, divisor: Int) -> (Count, Int) {
  require divisor > 0
  claim result.0.value() * divisor + result.1 == count.value() and 0 <= result.1 < divisor

  division = count.div_rem_floor(Integer.from_int(divisor)) else panic("the divisor isn't 0")
  (division.quotient, division.remainder.to_int() else panic("it's less than the divisor"))
}

// In a column sum, a pile carries when it and those below it have enough between them to make one
// thing of the next level.
pub spec fn overflows(a: Piles, b: Piles, level: Int) -> Bool {
  require a.sizes == b.sizes and 0 <= level < a.sizes.size

  worth(a.sizes, a.digits[..level + 1]) + worth(a.sizes, b.digits[..level + 1])
    >= unit(a.sizes, level + 1)
}

// Adds pile by pile, as one does on paper. It also returns whether each pile carried.
pub fn Piles.plus(self, other: Piles) -> (Piles, List<Bool>) {
  require other.sizes == @sizes
  claim result.0.sizes == @sizes and result.0.total.value() == @total.value() + other.total.value()
  claim result.1.size == @sizes.size
  claim every level in 0..@sizes.size { result.1[level] == overflows(self, other, level) }

  var digits = List<Int>(), carries = List<Bool>(), carry = 0
  for level, size in @sizes {
    invariant worth(@sizes, digits) + carry * unit(@sizes, level)
      == worth(@sizes, @digits[..level]) + worth(@sizes, other.digits[..level])
    invariant 0 <= worth(@sizes, digits) < unit(@sizes, level)
    invariant carries.size == level and digits.size == level and 0 <= carry <= 1
    invariant every done in 0..level { carries[done] == overflows(self, other, done) }

    sum = @digits[level] + other.digits[level] + carry
    carry = if sum >= size { 1 } else { 0 }
    digits.push(sum - carry * size)
    carries.push(carry == 1)
  }

  top = @top.add(other.top).add_int(carry)
  (Piles { total: @total.add(other.total), sizes: copy @sizes, digits, top }, carries)
}

// There's only one way to sort a number of coins into piles.
pub proof fn sorts_one_way(a: Piles, b: Piles) {
  require a.sizes == b.sizes and a.total.value() == b.total.value()
  claim a == b

  digits_are_unique(a.sizes, a.digits, a.top.value(), b.digits, b.top.value())
  a.total.equals_by_value(b.total)
  a.top.equals_by_value(b.top)
}

spec fn fit(sizes: [PileSize], digits: [Int]) -> Bool {
  digits.size <= sizes.size and every level in 0..digits.size { 0 <= digits[level] < sizes[level] }
}

proof fn worth_is_under_a_unit(sizes: [PileSize], digits: [Int]) {
  require fit(sizes, digits)
  claim 0 <= worth(sizes, digits) < unit(sizes, digits.size)

  if digits.size > 0 { worth_is_under_a_unit(sizes, digits[..digits.size - 1]) }
}

// The lower piles can't make up for a difference in the top one. So the top ones are equal, and the
// same then goes for each pile below.
proof fn digits_are_unique(sizes: [PileSize], a: [Int], a_top: Int, b: [Int], b_top: Int) {
  require fit(sizes, a) and fit(sizes, b) and a.size == b.size
  require worth(sizes, a) + a_top * unit(sizes, a.size)
    == worth(sizes, b) + b_top * unit(sizes, a.size)
  claim a == b and a_top == b_top

  // Both lower parts are under one unit, which leaves the tops no room to differ.
  worth_is_under_a_unit(sizes, a)
  worth_is_under_a_unit(sizes, b)
  prove a_top == b_top
  if a.size > 0 {
    last = a.size - 1
    digits_are_unique(sizes, a[..last], a[last], b[..last], b[last])
  }
}
