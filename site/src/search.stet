// A wide search: it tries a range of handfuls with the same piles, and keeps the best so far.
import ./find { Find }
import ./request { PhraseCount, Refusal, Request }
import ./subject { Subject }
import ./tally { Handful }
import ./tune { Tune }

const most_finds = 12

pub type Search {
  pub readonly subject: Subject,
  pub readonly request: Request,
  // All that it covers, from the smallest up, and how many of those it has tried.
  pub readonly handfuls: List<Handful>,
  pub readonly tried: Size,
  pub readonly finds: List<Find>,
}

pub fn Search.new(tune: Tune, request: Request) -> Search fails Refusal {
  subject = Subject.of(tune) else fail Refusal.no_voice
  handfuls = request.handfuls(tune.sizes)
  if handfuls.is_empty() {
    fail if request.kind == :odd { Refusal.none_odd } else { Refusal.none_coprime }
  }

  Search { subject, request, handfuls, tried: 0, finds: [] }
}

pub fn Search.is_finished(self) -> Bool { @tried == @handfuls.size }

pub fn Search.last_tried(self) -> Handful? { @handfuls[..@tried].last() }

// The same search once it has tried this many more handfuls, or all that are left.
pub fn Search.further(self, count: Size) -> Search {
  tried = min(@tried + count, @handfuls.size)
  var finds = copy @finds
  for handful in @handfuls[@tried..tried] {
    consider(edit finds, @subject, @request.phrases, handful)
  }

  Search { ..self, tried, finds }
}

pub fn Search.is_good_for(self, open: Tune) -> Bool { Subject.of(open) == @subject }

// The handful is larger than any before it, so it loses every tie. Only the finds have to be
// checked for its notes, since a handful that was dropped with those notes scored too little.
fn consider(edit finds: List<Find>, subject: Subject, phrases: PhraseCount, handful: Handful) {
  to_beat = if finds.size == most_finds { finds[most_finds - 1].score } else { 0 }
  find = Find.hear(subject, phrases, handful, to_beat) else return
  if finds.any(other => other.pitches() == find.pitches()) { return }
  place = finds.find_where(other => other.score < find.score) else finds.size
  finds.insert(place, find)
  finds.truncate(most_finds)
}
