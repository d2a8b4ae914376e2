// The wide search: a form that asks for one, and a card for each find.
import icons { Icon }
import ../find { Find }
import ../line { lead_part }
import ../playhead { phrase_beats }
import ../request { Kind, PhraseCount, Refusal, Request }
import ../search { Search }
import ../searching
import ../session
import ../subject { most_phrases }
import ../words { shortened, with_hyphens }
import ./contour { Contour }
import ./offer { OfferButton }

pub view WideSearch() {
  <section class="panel wide-search">
    <hgroup>
      <h2>"A wide search"</h2>
      <p>
        "Send the dragon to try other handfuls with your piles. Each scores as its weakest phrase of {phrase_beats} beats, so a good opening isn't enough."
      </p>
    </hgroup>
    <Asking/>
    if searching.latest is some(search) {
      <Report search={search}/>
      if searching.is_out_of_date {
        <p class="alert warning" id="out-of-date" role="status">
          "This search is out of date, since the piles, the scale, the starting count or the voice that's judged has changed. Search again, or bring those settings back to play its finds."
        </p>
      }
      <ol class="finds">
        for find in search.finds key find.handful {
          <li><FindCard find={find}/></li>
        }
      </ol>
    }
  </section>
}

view Asking() {
  var from = "1"
  var to = "999"
  var kind = Kind.odd
  var phrases: PhraseCount = most_phrases
  var refusal: Refusal? = none

  // These can mend a refusal from outside the form.
  task forget_refusal {
    restart on lead_part(session.tune), session.tune.sizes

    @refusal = none
  }

  fn ask() {
    @refusal = none
    searching.begin(Request.read(@from, @to, @kind, @phrases)) catch reason { @refusal = reason }
  }

  <form class="asking" on.submit={ask()} on.input={@refusal = none}>
    <label>"From" <input inputmode="numeric" autocomplete="off" value={edit @from}/></label>
    <label>"To" <input inputmode="numeric" autocomplete="off" value={edit @to}/></label>
    <label class="kind">
      "Which handfuls"
      <select value={edit @kind}>
        for choice in Kind.all { <option value={choice.name}>{choice.label}</option> }
      </select>
    </label>
    <label>
      "Phrases to hear"
      <select value={edit @phrases}>
        for count in 1..=most_phrases { <option value={count}>{count}</option> }
      </select>
    </label>
    <button><Icon name={icons.telescope}/>"Search"</button>
  </form>
  if @refusal is some(reason) { <p class="danger" role="alert">{reason.message}</p> }
}

view Report(search: Search) {
  // It takes the focus when Stop goes away.
  <div class="report" tabindex="-1">
    if searching.is_running { <Progress search={search}/> }
    <p id="search-outcome" role="status">
      if not searching.is_running { {outcome(search)} }
    </p>
    <p id="search-method">{method(search)}</p>
  </div>
}

view Progress(search: Search) {
  <div class="progress">
    <p id="search-progress">
      "Tried {search.tried.with_commas()} of {search.handfuls.size.with_commas()}"
      if search.last_tried() is some(last) { ", up to {last.with_commas()}" }
    </p>
    <progress
      aria-label="Handfuls tried"
      max={search.handfuls.size}
      value={search.tried}
    ></progress>
    <button class="small" on.click={searching.stop()}><Icon name={icons.square}/>"Stop"</button>
  </div>
}

fn outcome(search: Search) -> Text {
  last = search.last_tried() else return "The dragon stopped before it had tried a handful."
  tried = if search.is_finished() {
    "tried {search.tried.with_noun("handful", "handfuls")}"
  } else {
    "stopped after a handful of {last.with_commas()}. It tried {search.tried.with_commas()} of {search.handfuls.size.with_commas()}"
  }

  "The dragon {tried}{if search.finds.is_empty() { ", and nothing scored" } else { "" }}."
}

// It's all told from the search, since the form and the tune may have changed.
fn method(search: Search) -> Text {
  (request, subject) = (search.request, search.subject)
  range = "from {request.from.with_commas()} to {request.to.with_commas()}"
  handfuls = match request.kind {
    :any_handful => "All handfuls {range}"
    :odd => "Odd handfuls {range}"
    :coprime => "Handfuls {range} that share no factor with a pile's size"
  }

  sizes = with_hyphens(subject.sizes)
  phrases = request.phrases.with_noun("phrase", "phrases")
  start = if subject.start.is_zero() {
    "an empty hoard"
  } else {
    "a count of {shortened(subject.start)}"
  }

  "{handfuls}, with piles of {sizes}. Heard for {phrases} of the {subject.part.name}, from {start}. Scale: {subject.scale.label}."
}

view FindCard(find: Find) {
  live pitches = find.pitches().flat_map(line => line)
  live is_yours = find.handful == session.tune.handful

  <OfferButton
    class="plain trial find"
    aria-current={@is_yours}
    aria-disabled={searching.is_out_of_date}
    offer={:find(find.handful, find.subject)}
    on.play={searching.play(find)}
  >
    <span class="title">
      <Icon name={icons.play}/>
      <span class="name">"Handful of {find.handful.with_commas()}"</span>
      if @is_yours { <span class="badge primary">"Yours"</span> }
    </span>
    <b class="mark"><span class="sr-only">"Score "</span>{find.score}</b>
    <span class="phrases">
      for index, phrase in find.phrases key index {
        <span class="phrase" class.weakest={phrase.score == find.score}>
          <Contour line={phrase.line} part={find.subject.part} pitches={@pitches}/>
          <small><span class="sr-only">"Phrase {index + 1}: "</span>{phrase.score}</small>
        </span>
      }
    </span>
  </OfferButton>
}
