// The survey of nearby settings: a bar for each handful, and a card for each recommendation.
import icons { Icon }
import worker
import ../line { lead_part }
import ../playback
import ../playhead { phrase_beats }
import ../rating { fewest_pitches }
import ../session
import ../survey { Survey, survey }
import ../trial { Trial }
import ../tune { Part, Tune, slowest_tempo }
import ../words { Treasure }
import ./contour { Contour }
import ./offer { OfferButton }

var latest: Survey? = none

// The tempo and the drums make no difference to the notes, so changing them needs no new survey.
live tune_to_survey = Tune {
  ..session.tune,
  tempo: slowest_tempo,
  has_drums: true,
  first_drum: :shaker,
}

live is_stale = @latest?.current.tune != @tune_to_survey

// It's done in a worker if there is one, so that the music doesn't stumble.
task run_survey {
  restart on @tune_to_survey

  tune = @tune_to_survey
  @latest = await worker.run(() => survey(tune)) else survey(tune)
}

// A stale trial would take back the change that's just been made.
fn play(trial: Trial) {
  if @is_stale { return }
  playback.play_from_start(trial.to_play(session.tune))
}

pub view Nearby() {
  <section class="panel nearby" aria-busy={@is_stale}>
    <hgroup>
      <h2>"Shapely tunes nearby"</h2>
      if @latest is some(found) {
        <Method survey={found}/>
      } else {
        <p>"The dragon is trying them out…"</p>
      }
    </hgroup>
    if @latest is some(found) and lead_part(found.current.tune) is some(part) {
      <Picks survey={found} part={part}/>
      <HandfulChart survey={found}/>
    }
  </section>
}

view Method(survey: Survey) {
  tune = survey.current.tune

  if lead_part(tune) is some(part) {
    start = if tune.start.is_zero() { "an empty hoard" } else { "your starting count" }
    <p id="method">
      "The dragon tried {survey.tried} settings near yours, and heard {phrase_beats} beats of each one's {part.name}, from {start}. Repeated figures raise a score, and large leaps lower it."
    </p>
  } else {
    <p id="method">"Every voice is off, so there are no notes to judge. Switch one on."</p>
  }
}

view Picks(survey: Survey, part: Part) {
  <div class="trial yours">
    <span class="title">"Yours"</span>
    <Findings trial={survey.current} part={part}/>
  </div>
  if survey.picks.is_empty() {
    <p class="empty">
      if survey.current.rating.score > 0 {
        "Every setting nearby that scores has the same notes as yours."
      } else {
        "Nothing nearby scores. That takes a figure that repeats, some small moves and at least {fewest_pitches} different notes. Try giving the {part.name} more piles."
      }
    </p>
  }
  <ol class="picks">
    for rank, pick in survey.picks key rank {
      <li>
        <OfferButton
          class="plain trial"
          class.no-better={pick.rating.score <= survey.current.rating.score}
          offer={:trial(pick.tune, survey.current.tune)}
          on.play={play(pick)}
        >
          <span class="title">
            <Icon name={icons.play}/>{difference(pick.tune, survey.current.tune)}
          </span>
          <Findings trial={pick} part={part}/>
        </OfferButton>
      </li>
    }
  </ol>
}

view Findings(trial: Trial, part: Part) {
  <b class="mark"><span class="sr-only">"Score "</span>{trial.rating.score}</b>
  <Contour line={trial.line} part={part} pitches={trial.pitches()}/>
  <small>
    "{trial.rating.repetition}% repeats · {trial.rating.leaps}% leaps"
    if Set.of(trial.pitches()).size < fewest_pitches { " · too few notes to score" }
  </small>
}

fn difference(nearby: Tune, current: Tune) -> Text {
  var text = "Handful of {nearby.handful.with_commas()}"
  for level, size in nearby.sizes {
    if current.sizes.get(level) == size { continue }
    text.add(", {size} {Treasure.at(level).plural} to a {Treasure.at(level + 1).name}")
  }

  text
}

view HandfulChart(survey: Survey) {
  <h3>"Scores by handful, with your piles"</h3>
  <div class="chart">
    for place, trial in survey.by_handful key place {
      (handful, score) = (trial.tune.handful, trial.rating.score)
      <OfferButton
        class="plain"
        aria-label="Handful of {handful}, score {score}"
        aria-current={handful == survey.current.tune.handful}
        offer={:trial(trial.tune, survey.current.tune)}
        on.play={play(trial)}
      >
        <span class="height">{score}</span>
        <span class="bar" style.--score={score}></span>
        <span class="tick">{handful}</span>
      </OfferButton>
    }
  </div>
}
