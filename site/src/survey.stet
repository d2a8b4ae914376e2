// Tries the settings around a tune, and recommends the ones that sound best.
import ./music { Beat, Note }
import ./piles { PileSize }
import ./playhead { phrase_after }
import ./rating { Rating, rate }
import ./tally { Handful }
import ./tune { Part, Tune }

pub const most_picks = 6

const handful_reach = 12

// A tune with one pile's size changed is tried with only the nearest handfuls.
const resized_reach = 2

// A tune, with the notes that it opens with and their rating.
pub type Trial {
  pub readonly tune: Tune,
  pub readonly line: List<Note>,
  pub readonly rating: Rating,
}
  claim @line == opening_line(@tune) and @rating == rate(@line)

pub fn Trial.new(take tune: Tune) -> Trial {
  claim result.tune == tune

  line = opening_line(tune)
  rating = rate(line)
  Trial { tune, line, rating }
}

pub fn Trial.pitches(self) -> List<Int> { @line.map(note => note.pitch) }

// The voice that's judged is the highest one that's switched on.
pub fn lead_part(tune: Tune) -> Part? {
  claim (result is none) == every part: Part { not tune.voice(part).is_on }
  claim if result is some(lead) {
    tune.voice(lead).is_on and every part: Part {
      not tune.voice(part).is_on or part.lowest_pitch <= lead.lowest_pitch
    }
  }

  Part.all.first_where(part => tune.voice(part).is_on)
}

// The notes that the lead voice begins in the first phrase. A note that's held counts once.
fn opening_line(tune: Tune) -> List<Note> {
  claim if lead_part(tune) is some(lead) {
    result == begun(sung_by(lead, phrase_after(tune, tune.start)))
  } else {
    result.is_empty()
  }

  part = lead_part(tune) else return []
  phrase = phrase_after(tune, tune.start)
  var line = List<Note>()
  for done, beat in phrase {
    invariant line == begun(sung_by(part, phrase[..done]))

    note = beat.note_for(part) else continue
    prove beat.notes.filter(it => it.part == part) == [note]
    prove sung_by(part, phrase[..done + 1]) == sung_by(part, phrase[..done]) + [note]
    if note.is_struck or line.is_empty() { line.push(note) }
  }

  line
}

spec fn sung_by(part: Part, beats: [Beat]) -> [Note] {
  beats.flat_map(beat => beat.notes.filter(note => note.part == part))
}

// The first note is sounded even if it's held over from before.
spec fn begun(notes: [Note]) -> [Note] {
  first = notes.first() else return []
  [first] + notes[1..].filter(note => note.is_struck)
}

pub data Survey {
  current: Trial,
  // The same piles with each nearby handful, from the smallest up.
  by_handful: List<Trial>,
  picks: List<Trial>,
  tried: Int,
}

pub fn survey(tune: Tune) -> Survey {
  current = Trial(tune)
  by_handful = with_handfuls(tune, handful_reach).map(nearby => Trial(nearby))
  resized = with_one_resized(tune).flat_map(nearby => with_handfuls(nearby, resized_reach))
  trials = by_handful + resized.map(nearby => Trial(nearby))
  Survey { current, by_handful, picks: best_of(trials, current), tried: trials.size - 1 }
}

fn with_handfuls(tune: Tune, reach: Int) -> List<Tune> {
  var tunes = List<Tune>()
  for amount in tune.handful - reach..=tune.handful + reach {
    if Handful.of(amount) is some(handful) { tunes.push(Tune { ..tune, handful }) }
  }

  tunes
}

fn with_one_resized(tune: Tune) -> List<Tune> {
  var tunes = List<Tune>()
  for level, size in tune.sizes {
    for step in [-1, 1] {
      var nearby = copy tune
      nearby.sizes[level] = PileSize.of(size + step) else continue
      tunes.push(nearby)
    }
  }

  tunes
}

// Picks the highest scores, and where those tie, the nearest handfuls.
fn best_of(trials: [Trial], current: Trial) -> List<Trial> {
  claim result.size <= most_picks
  claim every pick in result { trials.has(pick) }
  claim every pick in result { pick.rating.score > 0 and not have_same_notes(pick, current) }
  claim every i in 1..result.size { result[i - 1].rating.score >= result[i].rating.score }
  claim all_differ(result)

  // Nothing better is passed over.
  claim every trial in trials { is_covered(trial, result, current) }

  ranked =
    trials.sorted_by(it => (-it.rating.score, (it.tune.handful - current.tune.handful).abs()))
  var picks = List<Trial>()
  for done, trial in ranked {
    invariant every pick in picks {
      every later in ranked[done..] { pick.rating.score >= later.rating.score }
    }

    is_new = not sound_the_same(trial, current) and not picks.any(pick => are_alike(pick, trial))
    if is_new and trial.rating.score > 0 and picks.size < most_picks { picks.push(trial) }

    prove is_covered(trial, picks, current)
  }

  picks
}

// Different settings can open with just the same notes, as when a pile is never reached.
fn sound_the_same(a: Trial, b: Trial) -> Bool {
  claim result == have_same_notes(a, b)

  a.pitches() == b.pitches()
}

// Tunes with the same handful are near relations, and would crowd out the rest.
fn are_alike(a: Trial, b: Trial) -> Bool {
  a.tune.handful == b.tune.handful or sound_the_same(a, b)
}

spec fn have_same_notes(a: Trial, b: Trial) -> Bool {
  a.line.map(note => note.pitch) == b.line.map(note => note.pitch)
}

spec fn share_handful_or_notes(a: Trial, b: Trial) -> Bool {
  a.tune.handful == b.tune.handful or have_same_notes(a, b)
}

spec fn all_differ(picks: [Trial]) -> Bool {
  every later in 0..picks.size {
    every earlier in 0..later { not share_handful_or_notes(picks[earlier], picks[later]) }
  }
}

spec fn is_covered(trial: Trial, picks: [Trial], current: Trial) -> Bool {
  trial.rating.score == 0
    or have_same_notes(trial, current)
    or (any pick in picks {
      share_handful_or_notes(pick, trial) and pick.rating.score >= trial.rating.score
    })
    or (picks.size == most_picks
      and every pick in picks { pick.rating.score >= trial.rating.score })
}
