// The dragon's count at one beat: the piles, and how the latest handful changed them. All that's
// heard on that beat is worked out from this.
import big { Integer }
import ./piles { Count, Piles, Sizes, overflows, sorts_one_way }

pub const largest_handful = 9999

pub type Handful = Int where 1 <= it <= largest_handful

pub type Tally {
  pub readonly handful: Piles,
  pub readonly before: Piles?,
  pub readonly piles: Piles,
  pub readonly carries: List<Bool>,
}
  claim @handful.sizes == @piles.sizes and @carries.size == @piles.sizes.size
  // The piles were one handful smaller a beat ago, and the carries are those of adding it.
  claim if @before is some(before) {
    before.sizes == @piles.sizes
      and before.total.value() + @handful.total.value() == @piles.total.value()
      and every level in 0..@carries.size { @carries[level] == overflows(before, @handful, level) }
  }
  // With less than a handful, counting has yet to begin, and nothing has carried.
  claim if @before is none {
    @piles.total.value() < @handful.total.value() and every carry in @carries { not carry }
  }

// Jumps to a count, without counting there.
pub fn Tally.at(total: Count, sizes: Sizes, handful: Handful) -> Tally {
  claim result.piles.total.value() == total.value()
  claim result.piles.sizes == sizes and result.handful.total.value() == handful

  sorted_handful = Piles.of(Integer.from_int(handful), sizes)
  earlier = total.sub_int(handful)
  if not earlier.negative {
    return after_adding(Piles.of(earlier, sizes), sorted_handful)
  }

  carries = List.filled(sizes.size, false)
  Tally { handful: sorted_handful, before: none, piles: Piles.of(total, sizes), carries }
}

// Counts on by one handful.
pub fn Tally.next(self) -> Tally {
  claim result.piles.total.value() == @piles.total.value() + @handful.total.value()
  claim result.handful == @handful

  after_adding(@piles, @handful)
}

fn after_adding(before: Piles, handful: Piles) -> Tally {
  require before.sizes == handful.sizes

  (after, carries) = before.plus(handful)
  Tally { handful: copy handful, before: copy before, piles: after, carries }
}

// However two tallies were reached, by jumps or by counting, they're the same if their totals are.
pub proof fn same_count_same_tally(a: Tally, b: Tally) {
  require a.piles.sizes == b.piles.sizes and a.handful.total.value() == b.handful.total.value()
  require a.piles.total.value() == b.piles.total.value()
  claim a == b

  sorts_one_way(a.piles, b.piles)
  sorts_one_way(a.handful, b.handful)
  if a.before is some(first) and b.before is some(second) { sorts_one_way(first, second) }
}
