// A wide search: it tries a range of handfuls with the same piles, and keeps the best so far.
import ./music { Note }
import ./rating { Percent, rate }
import ./request { PhraseCount, Refusal, Request }
import ./subject { Subject }
import ./tally { Handful }
import ./tune { Tune }

const most_finds = 12

pub data Phrase { line: List<Note>, score: Percent }

// Its score is that of its weakest phrase.
pub data Find { key handful: Handful, phrases: List<Phrase>, score: Percent }

pub type Search {
  pub readonly subject: Subject,
  pub readonly request: Request,
  // All that it covers, from the smallest up, and how many of those it has tried.
  pub readonly handfuls: List<Handful>,
  pub readonly tried: Size,
  pub readonly finds: List<Find>,
}

pub fn Search.new(tune: Tune, request: Request) -> Search fails Refusal {
  subject = Subject.of(tune) else fail Refusal.no_voice
  handfuls = request.handfuls(tune.sizes)
  if handfuls.is_empty() {
    fail if request.kind == :odd { Refusal.none_odd } else { Refusal.none_coprime }
  }

  Search { subject, request, handfuls, tried: 0, finds: [] }
}

pub fn Search.is_finished(self) -> Bool { @tried == @handfuls.size }

pub fn Search.last_tried(self) -> Handful? { @handfuls[..@tried].last() }

// The same search once it has tried this many more handfuls, or all that are left.
pub fn Search.further(self, count: Size) -> Search {
  tried = min(@tried + count, @handfuls.size)
  var finds = copy @finds
  for handful in @handfuls[@tried..tried] {
    consider(edit finds, @subject, @request.phrases, handful)
  }

  Search { ..self, tried, finds }
}

// The tune to play when a find is chosen, or none if the search is out of date.
pub fn Search.to_play(self, find: Find, open: Tune) -> Tune? {
  if not @is_good_for(open) { return none }
  Tune { ..open, handful: find.handful }
}

pub fn Search.is_good_for(self, open: Tune) -> Bool { Subject.of(open) == @subject }

// The handful is larger than any before it, so it loses every tie. Only the finds have to be
// checked for its notes, since a handful that was dropped with those notes scored too little.
fn consider(edit finds: List<Find>, subject: Subject, phrases: PhraseCount, handful: Handful) {
  to_beat = if finds.size == most_finds { finds[most_finds - 1].score } else { 0 }
  find = hear(subject, phrases, handful, to_beat) else return
  if finds.any(other => steps_of(other) == steps_of(find)) { return }
  place = finds.find_where(other => other.score < find.score) else finds.size
  finds.insert(place, find)
  finds.truncate(most_finds)
}

// It gives up at the first phrase that doesn't beat the score, which for most is the very first.
fn hear(subject: Subject, count: PhraseCount, handful: Handful, to_beat: Percent) -> Find? {
  var phrases = List<Phrase>(), weakest: Percent = 100
  for phrase in 0..count {
    line = subject.line(handful, phrase)
    score = rate(line).score
    if score <= to_beat { return none }
    phrases.push(Phrase { line, score })
    weakest = min(weakest, score)
  }

  Find { handful, phrases, score: weakest }
}

fn steps_of(find: Find) -> List<List<Int>> {
  find.phrases.map(phrase => phrase.line.map(note => note.step))
}
