// The drums, from the smallest up. There are as many as a hoard can have piles that fill up.
import ./piles { max_sizes }

pub table Drum | hertz: Int | ring_ms: Int {
  shaker       | 900        | 50
  bongo        | 370        | 110
  conga        | 220        | 180
  tom          | 140        | 280
  kick         | 92         | 380
  taiko        | 70         | 650
  thunder      | 56         | 1100
  gong         | 46         | 2600
}

pub fn Drum.at(rank: Int) -> Drum {
  require 0 <= rank < max_sizes
  claim Int(result) == rank

  Drum.all[rank]
}

// A bigger carry strikes a deeper drum, which rings for longer.
pub proof fn drums_grow(smaller: Drum, bigger: Drum) {
  require Int(smaller) < Int(bigger)
  claim bigger.hertz < smaller.hertz and bigger.ring_ms > smaller.ring_ms
}
