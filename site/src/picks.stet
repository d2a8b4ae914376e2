// Which of the survey's trials get a card.
import ./trial { Trial }

const most_picks = 6

// Picks the highest scores, and where those tie, the nearest handfuls.
pub fn best_of(trials: [Trial], current: Trial) -> List<Trial> {
  claim every pick in result { trials.has(pick) }
  claim are_fit_to_show(result, current)

  // Nothing better is passed over.
  claim every trial in trials { is_covered(trial, result, current) }

  ranked =
    trials.sorted_by(it => (-it.rating.score, (it.tune.handful - current.tune.handful).abs()))
  var picks = List<Trial>()
  for done, trial in ranked {
    invariant every pick in picks {
      every later in ranked[done..] { pick.rating.score >= later.rating.score }
    }

    is_new = not sound_the_same(trial, current) and not picks.any(pick => are_alike(pick, trial))
    if is_new and trial.rating.score > 0 and picks.size < most_picks { picks.push(trial) }

    prove is_covered(trial, picks, current)
  }

  picks
}

// Different settings can open with just the same notes, as when a pile is never reached.
fn sound_the_same(a: Trial, b: Trial) -> Bool {
  claim result == have_same_notes(a, b)

  a.pitches() == b.pitches()
}

// Tunes with the same handful are near relations, and would crowd out the rest.
fn are_alike(a: Trial, b: Trial) -> Bool {
  a.tune.handful == b.tune.handful or sound_the_same(a, b)
}

// The rest says what the cards should be, in the words of README.md.
spec fn have_same_notes(a: Trial, b: Trial) -> Bool {
  a.line.map(note => note.pitch) == b.line.map(note => note.pitch)
}

spec fn share_handful_or_notes(a: Trial, b: Trial) -> Bool {
  a.tune.handful == b.tune.handful or have_same_notes(a, b)
}

spec fn all_differ(picks: [Trial]) -> Bool {
  every later in 0..picks.size {
    every earlier in 0..later { not share_handful_or_notes(picks[earlier], picks[later]) }
  }
}

pub spec fn are_fit_to_show(picks: [Trial], current: Trial) -> Bool {
  picks.size <= 6
    and (every pick in picks { pick.rating.score > 0 and not have_same_notes(pick, current) })
    and (every i in 1..picks.size { picks[i - 1].rating.score >= picks[i].rating.score })
    and all_differ(picks)
}

pub spec fn is_covered(trial: Trial, picks: [Trial], current: Trial) -> Bool {
  trial.rating.score == 0
    or have_same_notes(trial, current)
    or (any pick in picks {
      share_handful_or_notes(pick, trial) and pick.rating.score >= trial.rating.score
    })
    or (picks.size == 6 and every pick in picks { pick.rating.score >= trial.rating.score })
}
