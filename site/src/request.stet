// What someone asks of a wide search, and which handfuls that covers.
import ./entry { read_count }
import ./piles { PileSize }
import ./subject { most_phrases }
import ./tally { Handful }

pub type PhraseCount = Int where 1 <= it <= most_phrases

pub table Kind | label: Str {
  any_handful  | "All handfuls"
  odd          | "Odd handfuls"
  coprime      | "No factor in common with a pile"
}

// Both ends of the range are included.
pub data Request { from: Handful, to: Handful, kind: Kind, phrases: PhraseCount }

pub table Refusal | message: Str {
  bad_start       | "Start the range at a whole number from 1 to 9,999."
  bad_end         | "End the range at a whole number from 1 to 9,999."
  backwards       | "That range is backwards. Put the smaller handful first."
  none_odd        | "There's no odd handful in that range."
  none_coprime    | "Every handful in that range shares a factor with a pile's size."
  no_voice        | "Every voice is off, so there's nothing to search for. Switch one on."
}

pub fn Request.read(from: Str, to: Str, kind: Kind, phrases: PhraseCount) -> Request fails Refusal {
  first = read_handful(from) else fail Refusal.bad_start
  last = read_handful(to) else fail Refusal.bad_end
  if first > last { fail Refusal.backwards }
  Request { from: first, to: last, kind, phrases }
}

fn read_handful(text: Str) -> Handful? {
  count = read_count(text) catch _ { return none }
  Handful.of(try count.to_int())
}

pub spec fn Request.covers(self, sizes: [PileSize], handful: Int) -> Bool {
  @from <= handful <= @to and match @kind {
    :any_handful => true
    :odd => handful % 2 == 1
    :coprime => every size in sizes {
      every factor in 2..=size { size % factor != 0 or handful % factor != 0 }
    }
  }
}

// The handfuls to try with piles of these sizes, from the smallest up.
pub fn Request.handfuls(self, sizes: [PileSize]) -> List<Handful> {
  claim every handful: Handful { result.has(handful) == @covers(sizes, handful) }
  claim every later in 0..result.size {
    every earlier in 0..later { result[earlier] < result[later] }
  }

  var handfuls = List<Handful>()
  for handful in @from..=@to {
    is_wanted = match @kind {
      :any_handful => true
      :odd => handful % 2 == 1
      :coprime => sizes.all(size => handful.gcd(size) == 1)
    }

    if is_wanted { handfuls.push(handful) }
  }

  handfuls
}
