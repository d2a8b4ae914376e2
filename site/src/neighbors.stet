// Which tunes the survey tries.
import ./piles { PileSize }
import ./tally { Handful }
import ./tune { Tune }

const handful_reach = 12

// A tune with one pile's size changed is tried with only the nearest handfuls.
const resized_reach = 2

// Lists each tune that's near this one once, including itself.
pub fn tunes_near(tune: Tune) -> List<Tune> {
  claim every other: Tune { result.has(other) == is_near(other, tune) }
  claim has_no_repeats(result)

  var tunes = with_handfuls(tune, handful_reach)
  resized = with_one_resized(tune)
  for done, nearby in resized {
    invariant every other: Tune {
      tunes.has(other)
        == (is_within(other, tune, 12)
          or any earlier in resized[..done] { is_within(other, earlier, 2) })
    }

    // No tune so far has these sizes, so none of the new ones is a repeat.
    prove resized.has(nearby)
    prove every earlier in resized[..done] {
      resized.has(earlier) and earlier != nearby and earlier.sizes != nearby.sizes
    }

    more = with_handfuls(nearby, resized_reach)
    prove every other in more { more.has(other) and other.sizes == nearby.sizes }
    prove every other in tunes { tunes.has(other) and other.sizes != nearby.sizes }
    tunes.append(more)
  }

  // Any tune with one pile resized is within reach of the one that has this tune's handful.
  prove every other: Tune {
    resized.has(Tune { ..tune, sizes: other.sizes }) == are_one_apart(other.sizes, tune.sizes)
  }

  tunes
}

fn with_handfuls(tune: Tune, reach: Int) -> List<Tune> {
  require 0 <= reach <= handful_reach
  claim every other: Tune { result.has(other) == is_within(other, tune, reach) }
  claim every later in 0..result.size {
    every earlier in 0..later { result[earlier].handful < result[later].handful }
  }

  var tunes = List<Tune>()
  for amount in tune.handful - reach..tune.handful + reach + 1 {
    invariant every other: Tune {
      tunes.has(other) == (is_within(other, tune, reach) and other.handful < amount)
    }

    if Handful.of(amount) is some(handful) { tunes.push(Tune { ..tune, handful }) }
  }

  tunes
}

fn with_one_resized(tune: Tune) -> List<Tune> {
  claim every other: Tune {
    result.has(other)
      == (other == Tune { ..tune, sizes: other.sizes } and are_one_apart(other.sizes, tune.sizes))
  }

  claim has_no_repeats(result)

  var tunes = List<Tune>()
  for level, size in tune.sizes {
    invariant has_no_repeats(tunes)
    invariant every other: Tune {
      tunes.has(other)
        == (other == Tune { ..tune, sizes: other.sizes }
          and other.sizes.size == tune.sizes.size
          and any lower in 0..level { differ_at(other.sizes, tune.sizes, lower) })
    }

    for step in [-1, 1] {
      var nearby = copy tune
      nearby.sizes[level] = PileSize.of(size + step) else continue
      tunes.push(nearby)
    }
  }

  tunes
}

// The settings that README.md says are tried. Nothing changes but the handful and the sizes.
pub spec fn is_near(other: Tune, tune: Tune) -> Bool {
  distance = (other.handful - tune.handful).abs()
  other == Tune { ..tune, sizes: other.sizes, handful: other.handful }
    and (other.sizes == tune.sizes and distance <= 12
      or are_one_apart(other.sizes, tune.sizes) and distance <= 2)
}

// Whether one pile is larger or smaller by one, and the others are the same.
spec fn are_one_apart(a: [PileSize], b: [PileSize]) -> Bool {
  a.size == b.size and any level in 0..a.size { differ_at(a, b, level) }
}

spec fn differ_at(a: [PileSize], b: [PileSize], level: Int) -> Bool {
  require a.size == b.size and 0 <= level < a.size

  (a[level] - b[level]).abs() == 1
    and every other in 0..a.size { other == level or a[other] == b[other] }
}

spec fn is_within(other: Tune, tune: Tune, reach: Int) -> Bool {
  other == Tune { ..tune, handful: other.handful } and (other.handful - tune.handful).abs() <= reach
}

spec fn has_no_repeats(tunes: [Tune]) -> Bool {
  every later in 0..tunes.size {
    every earlier in 0..later { tunes[earlier] != tunes[later] }
  }
}
