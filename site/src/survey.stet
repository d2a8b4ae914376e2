// Tries the settings around a tune, and recommends the ones that sound best.
import ./line { line_after }
import ./music { Note }
import ./piles { PileSize }
import ./playhead { phrase_after, same_notes_with_any_tempo_or_drums }
import ./rating { Rating, rate }
import ./tally { Handful }
import ./tune { Tune }

const most_picks = 6

const handful_reach = 12

// A tune with one pile's size changed is tried with only the nearest handfuls.
const resized_reach = 2

// A tune, with the notes that it opens with and their rating.
pub type Trial {
  pub readonly tune: Tune,
  pub readonly line: List<Note>,
  pub readonly rating: Rating,
}
  claim @line == line_after(@tune, @tune.start) and @rating == rate(@line)

pub fn Trial.new(take tune: Tune) -> Trial {
  claim result.tune == tune

  line = line_after(tune, tune.start)
  rating = rate(line)
  Trial { tune, line, rating }
}

pub fn Trial.pitches(self) -> List<Int> { @line.map(note => note.pitch) }

// The tune to play when a trial is chosen. Only the tempo and the drums are kept from the open one.
pub fn Trial.to_play(self, open: Tune) -> Tune {
  claim result
    == Tune { ..@tune, tempo: open.tempo, has_drums: open.has_drums, first_drum: open.first_drum }
  claim phrase_after(result, result.start).map(beat => beat.notes)
    == phrase_after(@tune, @tune.start).map(beat => beat.notes)

  chosen = Tune {
    ..@tune,
    tempo: open.tempo,
    has_drums: open.has_drums,
    first_drum: open.first_drum,
  }

  proof same_notes_with_any_tempo_or_drums(@tune, chosen, chosen.start)
  chosen
}

pub data Survey {
  current: Trial,
  // The same piles with each nearby handful, from the smallest up.
  by_handful: List<Trial>,
  picks: List<Trial>,
  tried: Int,
}

pub fn survey(tune: Tune) -> Survey {
  claim result.current.tune == tune

  // The number tried, the bars and the picks are all of the same settings.
  spec near = tunes_near(tune)
  claim result.tried == near.count(other => other != tune)
  claim result.by_handful.map(bar => bar.tune) == near.filter(other => other.sizes == tune.sizes)
  claim every pick in result.picks { is_near(pick.tune, tune) }

  claim are_fit_to_show(result.picks, result.current)

  // Nothing better that's nearby is passed over.
  claim every trial: Trial {
    if is_near(trial.tune, tune) { is_covered(trial, result.picks, result.current) }
  }

  current = Trial(tune)
  trials = tunes_near(tune).map(nearby => Trial(nearby))
  prove trials.map(trial => trial.tune) == near
  prove every trial: Trial {
    if near.has(trial.tune) { trials.has(trial) }
  }

  by_handful = trials.filter(trial => trial.tune.sizes == tune.sizes)
  Survey { current, by_handful, picks: best_of(trials, current), tried: trials.size - 1 }
}

// Lists each tune that's near this one once, including itself.
fn tunes_near(tune: Tune) -> List<Tune> {
  claim every other: Tune { result.has(other) == is_near(other, tune) }
  claim has_no_repeats(result)

  var tunes = with_handfuls(tune, handful_reach)
  resized = with_one_resized(tune)
  for done, nearby in resized {
    invariant every other: Tune {
      tunes.has(other)
        == (is_within(other, tune, 12)
          or any earlier in resized[..done] { is_within(other, earlier, 2) })
    }

    // No tune so far has these sizes, so none of the new ones is a repeat.
    prove resized.has(nearby)
    prove every earlier in resized[..done] {
      resized.has(earlier) and earlier != nearby and earlier.sizes != nearby.sizes
    }

    more = with_handfuls(nearby, resized_reach)
    prove every other in more { more.has(other) and other.sizes == nearby.sizes }
    prove every other in tunes { tunes.has(other) and other.sizes != nearby.sizes }
    tunes.append(more)
  }

  // Any tune with one pile resized is within reach of the one that has this tune's handful.
  prove every other: Tune {
    resized.has(Tune { ..tune, sizes: other.sizes }) == are_one_apart(other.sizes, tune.sizes)
  }

  tunes
}

fn with_handfuls(tune: Tune, reach: Int) -> List<Tune> {
  require 0 <= reach <= handful_reach
  claim every other: Tune { result.has(other) == is_within(other, tune, reach) }
  claim every later in 0..result.size {
    every earlier in 0..later { result[earlier].handful < result[later].handful }
  }

  var tunes = List<Tune>()
  for amount in tune.handful - reach..tune.handful + reach + 1 {
    invariant every other: Tune {
      tunes.has(other) == (is_within(other, tune, reach) and other.handful < amount)
    }

    if Handful.of(amount) is some(handful) { tunes.push(Tune { ..tune, handful }) }
  }

  tunes
}

fn with_one_resized(tune: Tune) -> List<Tune> {
  claim every other: Tune {
    result.has(other)
      == (other == Tune { ..tune, sizes: other.sizes } and are_one_apart(other.sizes, tune.sizes))
  }

  claim has_no_repeats(result)

  var tunes = List<Tune>()
  for level, size in tune.sizes {
    invariant has_no_repeats(tunes)
    invariant every other: Tune {
      tunes.has(other)
        == (other == Tune { ..tune, sizes: other.sizes }
          and other.sizes.size == tune.sizes.size
          and any lower in 0..level { differ_at(other.sizes, tune.sizes, lower) })
    }

    for step in [-1, 1] {
      var nearby = copy tune
      nearby.sizes[level] = PileSize.of(size + step) else continue
      tunes.push(nearby)
    }
  }

  tunes
}

// Picks the highest scores, and where those tie, the nearest handfuls.
fn best_of(trials: [Trial], current: Trial) -> List<Trial> {
  claim every pick in result { trials.has(pick) }
  claim are_fit_to_show(result, current)

  // Nothing better is passed over.
  claim every trial in trials { is_covered(trial, result, current) }

  ranked =
    trials.sorted_by(it => (-it.rating.score, (it.tune.handful - current.tune.handful).abs()))
  var picks = List<Trial>()
  for done, trial in ranked {
    invariant every pick in picks {
      every later in ranked[done..] { pick.rating.score >= later.rating.score }
    }

    is_new = not sound_the_same(trial, current) and not picks.any(pick => are_alike(pick, trial))
    if is_new and trial.rating.score > 0 and picks.size < most_picks { picks.push(trial) }

    prove is_covered(trial, picks, current)
  }

  picks
}

// Different settings can open with just the same notes, as when a pile is never reached.
fn sound_the_same(a: Trial, b: Trial) -> Bool {
  claim result == have_same_notes(a, b)

  a.pitches() == b.pitches()
}

// Tunes with the same handful are near relations, and would crowd out the rest.
fn are_alike(a: Trial, b: Trial) -> Bool {
  a.tune.handful == b.tune.handful or sound_the_same(a, b)
}

spec fn have_same_notes(a: Trial, b: Trial) -> Bool {
  a.line.map(note => note.pitch) == b.line.map(note => note.pitch)
}

spec fn share_handful_or_notes(a: Trial, b: Trial) -> Bool {
  a.tune.handful == b.tune.handful or have_same_notes(a, b)
}

spec fn all_differ(picks: [Trial]) -> Bool {
  every later in 0..picks.size {
    every earlier in 0..later { not share_handful_or_notes(picks[earlier], picks[later]) }
  }
}

spec fn are_fit_to_show(picks: [Trial], current: Trial) -> Bool {
  picks.size <= 6
    and (every pick in picks { pick.rating.score > 0 and not have_same_notes(pick, current) })
    and (every i in 1..picks.size { picks[i - 1].rating.score >= picks[i].rating.score })
    and all_differ(picks)
}

spec fn is_covered(trial: Trial, picks: [Trial], current: Trial) -> Bool {
  trial.rating.score == 0
    or have_same_notes(trial, current)
    or (any pick in picks {
      share_handful_or_notes(pick, trial) and pick.rating.score >= trial.rating.score
    })
    or (picks.size == 6 and every pick in picks { pick.rating.score >= trial.rating.score })
}

// The settings that README.md says are tried. Nothing changes but the handful and the sizes.
spec fn is_near(other: Tune, tune: Tune) -> Bool {
  distance = (other.handful - tune.handful).abs()
  other == Tune { ..tune, sizes: other.sizes, handful: other.handful }
    and (other.sizes == tune.sizes and distance <= 12
      or are_one_apart(other.sizes, tune.sizes) and distance <= 2)
}

// Whether one pile is larger or smaller by one, and the others are the same.
spec fn are_one_apart(a: [PileSize], b: [PileSize]) -> Bool {
  a.size == b.size and any level in 0..a.size { differ_at(a, b, level) }
}

spec fn differ_at(a: [PileSize], b: [PileSize], level: Int) -> Bool {
  require a.size == b.size and 0 <= level < a.size

  (a[level] - b[level]).abs() == 1
    and every other in 0..a.size { other == level or a[other] == b[other] }
}

spec fn is_within(other: Tune, tune: Tune, reach: Int) -> Bool {
  other == Tune { ..tune, handful: other.handful } and (other.handful - tune.handful).abs() <= reach
}

spec fn has_no_repeats(tunes: [Tune]) -> Bool {
  every later in 0..tunes.size {
    every earlier in 0..later { tunes[earlier] != tunes[later] }
  }
}
