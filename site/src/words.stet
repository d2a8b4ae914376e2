// How the page names piles and writes numbers.
import big { Integer }
import ./tune { Key }
import ./piles { Count, PileSize, Piles }

const longest_short_number = 6

// What the pile at each level is made of, from the lowest up.
pub table Treasure | plural: Str {
  coin             | "coins"
  stack            | "stacks"
  bag              | "bags"
  chest            | "chests"
  cart             | "carts"
  vault            | "vaults"
  cave             | "caves"
  mountain         | "mountains"
  kingdom          | "kingdoms"
}

pub fn Treasure.at(level: Int) -> Treasure { Treasure.all[level] }

pub fn Treasure.noun_for(self, count: Count) -> Text {
  if count == Integer.from_int(1) { @name } else { @plural }
}

pub fn with_commas(count: Count) -> Text {
  digits = count.decimal()
  var text = ""
  for at in 0..digits.size {
    if at > 0 and (digits.size - at) % 3 == 0 { text.push(',') }
    text.push(digits[at])
  }

  text
}

// A number for a tight spot. A long one shows only its end, which is the part that changes.
pub fn shortened(count: Count) -> Text {
  digits = count.decimal()
  if digits.size <= longest_short_number { return with_commas(count) }
  "…{digits[digits.size - 4..]}"
}

// Names each pile that isn't empty, as in "2 bags, 1 stack and 3 coins".
pub fn spoken(piles: Piles) -> Text {
  var parts = List<Text>()
  for level in reverse 0..piles.sizes.size + 1 {
    amount = piles.amount(level)
    if amount.is_zero() { continue }
    parts.push("{with_commas(amount)} {Treasure.at(level).noun_for(amount)}")
  }

  last = parts.pop() else return "Nothing counted yet"
  if parts.is_empty() { last } else { "{parts.join(", ")} and {last}" }
}

// Links have this form too, as in "4-3-2", so old ones would no longer open if it changed.
pub fn with_hyphens(sizes: [PileSize]) -> Text { sizes.map(size => "{size}").join("-") }

pub fn pitch_name(pitch: Int) -> Text { "{Key.all[pitch % 12].label}{pitch / 12 - 1}" }
