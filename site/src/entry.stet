// Reads a count that someone has typed.
import big { Integer }
import ./piles { Count }

// The piles have no limit. This one keeps the page quick if someone pastes a whole book of digits.
pub const most_digits = 1000

pub table Problem | message: Str {
  not_a_count     | "Type a whole number of coins, such as 5,000 or 10^100."
  too_long        | "The dragon can jump to a number of up to 1,000 digits."
}

// Reads digits, which may be grouped in threes, or a power such as 2^64.
pub fn read_count(text: Str) -> Count fails Problem {
  (first, second) = text.cut('^')
  base = read_digits(first)
  exponent = read_digits(second else return base).to_int() else fail Problem.too_long

  // A digit takes under 4 bits, so this refuses a vast power without working it out.
  most_bits = 4 * most_digits
  if exponent > most_bits or (base.magnitude.bit_length() - 1) * exponent > most_bits {
    fail Problem.too_long
  }

  power = base.pow(exponent)
  if power.decimal().size > most_digits { fail Problem.too_long }
  power
}

fn read_digits(text: Str) -> Count fails Problem {
  groups = text.trim().replace(" ", ",").split(',').list()

  // In much of the world "1,5" is one and a half, so it mustn't be read as 15.
  is_grouped =
    groups.size == 1 or (1 <= groups[0].size <= 3 and groups[1..].all(group => group.size == 3))
  digits = groups.join("")
  if not is_grouped or digits.is_empty() or not digits.bytes.all(byte => byte.is_digit()) {
    fail Problem.not_a_count
  }

  Integer.parse_decimal(digits, max_digits: most_digits) else fail Problem.too_long
}
