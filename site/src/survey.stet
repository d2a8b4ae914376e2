// Tries the settings around a tune, and recommends the ones that sound best.
import ./music { Beat, Note, is_transposed, share_voice }
import ./piles { Count, PileSize }
import ./playhead { phrase_after, same_notes_at_any_tempo, same_beat_in_any_key }
import ./rating { Rating, rate, rated_by_shape }
import ./tally { Handful }
import ./tune { Part, Tune }

const most_picks = 6

const handful_reach = 12

// A tune with one pile's size changed is tried with only the nearest handfuls.
const resized_reach = 2

// A tune, with the notes that it opens with and their rating.
pub type Trial {
  pub readonly tune: Tune,
  pub readonly line: List<Note>,
  pub readonly rating: Rating,
}
  claim @line == line_after(@tune, @tune.start) and @rating == rate(@line)

pub fn Trial.new(take tune: Tune) -> Trial {
  claim result.tune == tune

  line = line_after(tune, tune.start)
  rating = rate(line)
  Trial { tune, line, rating }
}

pub fn Trial.pitches(self) -> List<Int> { @line.map(note => note.pitch) }

// The tune to play when a trial is chosen. Only the tempo and the drums are kept from the open one.
pub fn Trial.to_play(self, open: Tune) -> Tune {
  claim result
    == Tune { ..@tune, tempo: open.tempo, has_drums: open.has_drums, first_drum: open.first_drum }
  claim phrase_after(result, result.start).map(beat => beat.notes)
    == phrase_after(@tune, @tune.start).map(beat => beat.notes)

  chosen = Tune {
    ..@tune,
    tempo: open.tempo,
    has_drums: open.has_drums,
    first_drum: open.first_drum,
  }

  proof same_notes_at_any_tempo(@tune, chosen, chosen.start)
  chosen
}

// The voice that's judged is the highest one that's switched on.
pub fn lead_part(tune: Tune) -> Part? {
  claim (result is none) == every part: Part { not tune.voice(part).is_on }
  claim if result is some(lead) {
    tune.voice(lead).is_on and every part: Part {
      not tune.voice(part).is_on or part.lowest_pitch <= lead.lowest_pitch
    }
  }

  Part.all.first_where(part => tune.voice(part).is_on)
}

// The notes that the lead voice begins in the phrase after the count `origin`. A note that's held
// counts once.
pub fn line_after(tune: Tune, origin: Count) -> List<Note> {
  claim lead_part(tune) is none or phrase_after(tune, origin) returns _
  claim every note in result { note.part == lead_part(tune) and note.is_of(tune) }
  claim if lead_part(tune) is some(lead) {
    result == begun(sung_by(lead, phrase_after(tune, origin)))
  } else {
    result.is_empty()
  }

  part = lead_part(tune) else return []
  phrase = phrase_after(tune, origin)
  var line = List<Note>()
  for done, beat in phrase {
    invariant line == begun(sung_by(part, phrase[..done]))

    note = beat.note_for(part) else continue
    prove beat.notes.filter(it => it.part == part) == [note]
    prove sung_by(part, phrase[..done + 1]) == sung_by(part, phrase[..done]) + [note]
    if note.is_struck or line.is_empty() { line.push(note) }
  }

  line
}

spec fn sung_by(part: Part, beats: [Beat]) -> [Note] {
  beats.flat_map(beat => beat.notes.filter(note => note.part == part))
}

// The first note is sounded even if it's held over from before.
spec fn begun(notes: [Note]) -> [Note] {
  first = notes.first() else return []
  [first] + notes[1..].filter(note => note.is_struck)
}

// A phrase's rating owes nothing to the key, the tempo, the drums or the voices that aren't judged.
pub proof fn same_rating_in_any_key(a: Tune, b: Tune, part: Part, origin: Count) {
  require share_voice(a, b, part) and lead_part(a) == part and lead_part(b) == part
  claim if line_after(a, origin) returns lower
      and line_after(b, origin) returns higher
      and rate(lower) returns one
      and rate(higher) returns other {
    one == other
  }

  shift = b.key.shift - a.key.shift
  if line_after(a, origin) returns lower and line_after(b, origin) returns higher {
    (first, second) = (phrase_after(a, origin), phrase_after(b, origin))
    prove every at in 0..first.size { first[at].is_transposed_in(second[at], part, shift) } by {
      same_beat_in_any_key(a, b, part, origin, at)
    }

    sung_in_step(part, first, second, shift)
    struck_in_step(sung_by(part, first)[1..], sung_by(part, second)[1..], shift)
    rated_by_shape(lower, higher, shift)
  }
}

pub proof fn same_rating_with_any_drum(a: Tune, b: Tune, origin: Count) {
  require b == Tune { ..a, first_drum: b.first_drum }
  claim if line_after(a, origin) returns before
      and line_after(b, origin) returns after
      and rate(before) returns one
      and rate(after) returns other {
    one == other
  }

  if lead_part(a) is some(part) { same_rating_in_any_key(a, b, part, origin) }
}

spec fn are_transposed(a: [Note], b: [Note], shift: Int) -> Bool {
  a.size == b.size and every at in 0..a.size { is_transposed(a[at], b[at], shift) }
}

proof fn sung_in_step(part: Part, a: [Beat], b: [Beat], shift: Int) {
  require a.size == b.size and every at in 0..a.size { a[at].is_transposed_in(b[at], part, shift) }
  claim are_transposed(sung_by(part, a), sung_by(part, b), shift)
    and sung_by(part, a).size == a.size

  if a.size > 0 {
    last = a.size - 1
    sung_in_step(part, a[..last], b[..last], shift)
    if a[last].note_for(part) is some(x) and b[last].note_for(part) is some(y) {
      prove a[last].notes.filter(it => it.part == part) == [x]
      prove b[last].notes.filter(it => it.part == part) == [y]
    }
  }
}

proof fn struck_in_step(a: [Note], b: [Note], shift: Int) {
  require are_transposed(a, b, shift)
  claim are_transposed(a.filter(note => note.is_struck), b.filter(note => note.is_struck), shift)

  if a.size > 0 { struck_in_step(a[..a.size - 1], b[..b.size - 1], shift) }
}

pub data Survey {
  current: Trial,
  // The same piles with each nearby handful, from the smallest up.
  by_handful: List<Trial>,
  picks: List<Trial>,
  tried: Int,
}

pub fn survey(tune: Tune) -> Survey {
  claim result.current.tune == tune

  // The number tried, the bars and the picks are all of the same settings.
  spec near = tunes_near(tune)
  claim result.tried == near.count(other => other != tune)
  claim result.by_handful.map(bar => bar.tune) == near.filter(other => other.sizes == tune.sizes)
  claim every pick in result.picks { is_near(pick.tune, tune) }

  claim are_fit_to_show(result.picks, result.current)

  // Nothing better that's nearby is passed over.
  claim every trial: Trial {
    if is_near(trial.tune, tune) { is_covered(trial, result.picks, result.current) }
  }

  current = Trial(tune)
  trials = tunes_near(tune).map(nearby => Trial(nearby))
  prove trials.map(trial => trial.tune) == near
  prove every trial: Trial {
    if near.has(trial.tune) { trials.has(trial) }
  }

  by_handful = trials.filter(trial => trial.tune.sizes == tune.sizes)
  Survey { current, by_handful, picks: best_of(trials, current), tried: trials.size - 1 }
}

// Lists each tune that's near this one once, including itself.
fn tunes_near(tune: Tune) -> List<Tune> {
  claim every other: Tune { result.has(other) == is_near(other, tune) }
  claim has_no_repeats(result)

  var tunes = with_handfuls(tune, handful_reach)
  resized = with_one_resized(tune)
  for done, nearby in resized {
    invariant every other: Tune {
      tunes.has(other)
        == (is_within(other, tune, 12)
          or any earlier in resized[..done] { is_within(other, earlier, 2) })
    }

    // No tune so far has these sizes, so none of the new ones is a repeat.
    prove resized.has(nearby)
    prove every earlier in resized[..done] {
      resized.has(earlier) and earlier != nearby and earlier.sizes != nearby.sizes
    }

    more = with_handfuls(nearby, resized_reach)
    prove every other in more { more.has(other) and other.sizes == nearby.sizes }
    prove every other in tunes { tunes.has(other) and other.sizes != nearby.sizes }
    tunes.append(more)
  }

  // Any tune with one pile resized is within reach of the one that has this tune's handful.
  prove every other: Tune {
    resized.has(Tune { ..tune, sizes: other.sizes }) == are_one_apart(other.sizes, tune.sizes)
  }

  tunes
}

fn with_handfuls(tune: Tune, reach: Int) -> List<Tune> {
  require 0 <= reach <= handful_reach
  claim every other: Tune { result.has(other) == is_within(other, tune, reach) }
  claim every later in 0..result.size {
    every earlier in 0..later { result[earlier].handful < result[later].handful }
  }

  var tunes = List<Tune>()
  for amount in tune.handful - reach..tune.handful + reach + 1 {
    invariant every other: Tune {
      tunes.has(other) == (is_within(other, tune, reach) and other.handful < amount)
    }

    if Handful.of(amount) is some(handful) { tunes.push(Tune { ..tune, handful }) }
  }

  tunes
}

fn with_one_resized(tune: Tune) -> List<Tune> {
  claim every other: Tune {
    result.has(other)
      == (other == Tune { ..tune, sizes: other.sizes } and are_one_apart(other.sizes, tune.sizes))
  }

  claim has_no_repeats(result)

  var tunes = List<Tune>()
  for level, size in tune.sizes {
    invariant has_no_repeats(tunes)
    invariant every other: Tune {
      tunes.has(other)
        == (other == Tune { ..tune, sizes: other.sizes }
          and other.sizes.size == tune.sizes.size
          and any lower in 0..level { differ_at(other.sizes, tune.sizes, lower) })
    }

    for step in [-1, 1] {
      var nearby = copy tune
      nearby.sizes[level] = PileSize.of(size + step) else continue
      tunes.push(nearby)
    }
  }

  tunes
}

// Picks the highest scores, and where those tie, the nearest handfuls.
fn best_of(trials: [Trial], current: Trial) -> List<Trial> {
  claim every pick in result { trials.has(pick) }
  claim are_fit_to_show(result, current)

  // Nothing better is passed over.
  claim every trial in trials { is_covered(trial, result, current) }

  ranked =
    trials.sorted_by(it => (-it.rating.score, (it.tune.handful - current.tune.handful).abs()))
  var picks = List<Trial>()
  for done, trial in ranked {
    invariant every pick in picks {
      every later in ranked[done..] { pick.rating.score >= later.rating.score }
    }

    is_new = not sound_the_same(trial, current) and not picks.any(pick => are_alike(pick, trial))
    if is_new and trial.rating.score > 0 and picks.size < most_picks { picks.push(trial) }

    prove is_covered(trial, picks, current)
  }

  picks
}

// Different settings can open with just the same notes, as when a pile is never reached.
fn sound_the_same(a: Trial, b: Trial) -> Bool {
  claim result == have_same_notes(a, b)

  a.pitches() == b.pitches()
}

// Tunes with the same handful are near relations, and would crowd out the rest.
fn are_alike(a: Trial, b: Trial) -> Bool {
  a.tune.handful == b.tune.handful or sound_the_same(a, b)
}

spec fn have_same_notes(a: Trial, b: Trial) -> Bool {
  a.line.map(note => note.pitch) == b.line.map(note => note.pitch)
}

spec fn share_handful_or_notes(a: Trial, b: Trial) -> Bool {
  a.tune.handful == b.tune.handful or have_same_notes(a, b)
}

spec fn all_differ(picks: [Trial]) -> Bool {
  every later in 0..picks.size {
    every earlier in 0..later { not share_handful_or_notes(picks[earlier], picks[later]) }
  }
}

spec fn are_fit_to_show(picks: [Trial], current: Trial) -> Bool {
  picks.size <= 6
    and (every pick in picks { pick.rating.score > 0 and not have_same_notes(pick, current) })
    and (every i in 1..picks.size { picks[i - 1].rating.score >= picks[i].rating.score })
    and all_differ(picks)
}

spec fn is_covered(trial: Trial, picks: [Trial], current: Trial) -> Bool {
  trial.rating.score == 0
    or have_same_notes(trial, current)
    or (any pick in picks {
      share_handful_or_notes(pick, trial) and pick.rating.score >= trial.rating.score
    })
    or (picks.size == 6 and every pick in picks { pick.rating.score >= trial.rating.score })
}

// The settings that README.md says are tried. Nothing changes but the handful and the sizes.
spec fn is_near(other: Tune, tune: Tune) -> Bool {
  distance = (other.handful - tune.handful).abs()
  other == Tune { ..tune, sizes: other.sizes, handful: other.handful }
    and (other.sizes == tune.sizes and distance <= 12
      or are_one_apart(other.sizes, tune.sizes) and distance <= 2)
}

// Whether one pile is larger or smaller by one, and the others are the same.
spec fn are_one_apart(a: [PileSize], b: [PileSize]) -> Bool {
  a.size == b.size and any level in 0..a.size { differ_at(a, b, level) }
}

spec fn differ_at(a: [PileSize], b: [PileSize], level: Int) -> Bool {
  require a.size == b.size and 0 <= level < a.size

  (a[level] - b[level]).abs() == 1
    and every other in 0..a.size { other == level or a[other] == b[other] }
}

spec fn is_within(other: Tune, tune: Tune, reach: Int) -> Bool {
  other == Tune { ..tune, handful: other.handful } and (other.handful - tune.handful).abs() <= reach
}

spec fn has_no_repeats(tunes: [Tune]) -> Bool {
  every later in 0..tunes.size {
    every earlier in 0..later { tunes[earlier] != tunes[later] }
  }
}
