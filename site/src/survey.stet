// Tries the settings around a tune, and recommends the ones that sound best.
import ./neighbors { is_near, tunes_near }
import ./picks { are_fit_to_show, best_of, is_covered }
import ./trial { Trial }
import ./tune { Tune }

pub data Survey {
  current: Trial,
  // The same piles with each nearby handful, from the smallest up.
  by_handful: List<Trial>,
  picks: List<Trial>,
  tried: Int,
}

pub fn survey(tune: Tune) -> Survey {
  claim result.current.tune == tune

  // The number tried, the bars and the picks are all of the same settings.
  spec near = tunes_near(tune)
  claim result.tried == near.count(other => other != tune)
  claim result.by_handful.map(bar => bar.tune) == near.filter(other => other.sizes == tune.sizes)
  claim every pick in result.picks { is_near(pick.tune, tune) }

  claim are_fit_to_show(result.picks, result.current)

  // Nothing better that's nearby is passed over.
  claim every trial: Trial {
    if is_near(trial.tune, tune) { is_covered(trial, result.picks, result.current) }
  }

  current = Trial(tune)
  trials = tunes_near(tune).map(nearby => Trial(nearby))
  prove trials.map(trial => trial.tune) == near
  prove every trial: Trial {
    if near.has(trial.tune) { trials.has(trial) }
  }

  by_handful = trials.filter(trial => trial.tune.sizes == tune.sizes)
  Survey { current, by_handful, picks: best_of(trials, current), tried: trials.size - 1 }
}
