// The drums, from the smallest up. There are as many as a hoard can have piles that fill up.
import ./piles { max_sizes }

pub table Drum | label: Str | hertz: Int | ring_ms: Int {
  shaker       | "shaker"   | 900        | 50
  bongo        | "bongo"    | 370        | 110
  conga        | "conga"    | 220        | 180
  tom          | "tom"      | 140        | 280
  kick         | "kick"     | 92         | 380
  taiko        | "taiko"    | 70         | 650
  thunder      | "thunder"  | 56         | 1100
  gong         | "gong"     | 46         | 2600
}

pub fn Drum.at(rank: Int) -> Drum {
  require 0 <= rank < max_sizes
  claim Int(result) == rank

  Drum.all[rank]
}

// A bigger carry strikes a deeper drum, which rings for longer.
pub proof fn drums_grow(smaller: Drum, bigger: Drum) {
  require Int(smaller) < Int(bigger)
  claim bigger.hertz < smaller.hertz and bigger.ring_ms > smaller.ring_ms
}
