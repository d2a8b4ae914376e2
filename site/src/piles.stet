// A number of coins, sorted into piles. Level 0 is the loose coins, and `sizes[level]` of the
// things at one level make one thing at the next. The top pile has no size, so it can grow for
// ever.
import big { Integer }

pub const max_sizes = 8
pub const smallest_size = 2
pub const largest_size = 16

pub type PileSize = Int where smallest_size <= it <= largest_size
pub type Sizes = List<PileSize> where 1 <= it.size <= max_sizes
pub type Count = Integer where not it.negative

// How many coins are in one of the things at this level.
pub spec fn unit(sizes: [PileSize], level: Int) -> Int {
  require 0 <= level <= sizes.size
  claim result >= 1

  if level == 0 { 1 } else { unit(sizes, level - 1) * sizes[level - 1] }
}

// How many coins are in the lowest piles, if they hold these digits.
pub spec fn worth(sizes: [PileSize], digits: [Int]) -> Int {
  require digits.size <= sizes.size

  last = digits.last() else return 0
  worth(sizes, digits[..digits.size - 1]) + last * unit(sizes, digits.size - 1)
}

pub type Piles {
  pub readonly total: Count,
  pub readonly sizes: Sizes,
  pub readonly digits: List<Int>,
  pub readonly top: Count,
}
  // No pile is ever left full.
  claim @digits.size == @sizes.size
  claim every level in 0..@sizes.size { 0 <= @digits[level] < @sizes[level] }
  // The piles hold exactly the total, however large that is.
  claim @total.value() == worth(@sizes, @digits) + @top.value() * unit(@sizes, @sizes.size)

pub fn Piles.of(total: Count, sizes: Sizes) -> Piles {
  claim result.total == total and result.sizes == sizes

  var digits = List<Int>(), rest = total
  for size in sizes {
    (quotient, remainder) = divide(rest, size)
    digits.push(remainder)
    rest = quotient
  }

  Piles { total, sizes, digits, top: rest }
}

// How many things are in the pile at this level, which may be the top one.
pub fn Piles.amount(self, level: Size) -> Count {
  require level <= @sizes.size
  claim result.value() == if level < @sizes.size { @digits[level] } else { @top.value() }

  if level < @sizes.size { Integer.from_int(@digits[level]) } else { @top }
}

// Returns the quotient and the remainder.
pub fn divide(count: Count, divisor: Int) -> (Count, Int) {
  require divisor > 0
  claim result.0.value() * divisor + result.1 == count.value() and 0 <= result.1 < divisor

  division = count.div_rem_floor(Integer.from_int(divisor)) else panic("the divisor isn't 0")
  (division.quotient, division.remainder.to_int() else panic("it's less than the divisor"))
}
