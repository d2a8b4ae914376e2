// A wide search: it tries a range of handfuls with the same piles, and keeps the best so far.
import ./find { Find, have_same_notes, same_notes_same_score }
import ./request { PhraseCount, Refusal, Request }
import ./subject { Subject }
import ./tally { Handful }
import ./tune { Tune }

part proofs/search

const most_finds = 12

pub type Search {
  pub readonly subject: Subject,
  pub readonly request: Request,
  // All that it covers, from the smallest up, and how many of those it has tried.
  pub readonly handfuls: List<Handful>,
  pub readonly tried: Size,
  pub readonly finds: List<Find>,
}
  claim every handful: Handful {
    @handfuls.has(handful) == @request.covers(@subject.sizes, handful)
  }
  claim every later in 0..@handfuls.size {
    every earlier in 0..later { @handfuls[earlier] < @handfuls[later] }
  }
  // Wherever it's stopped, it has missed nothing so far.
  claim @tried <= @handfuls.size
    and are_best(@finds, @handfuls[..@tried], @subject, @request.phrases)

pub fn Search.new(tune: Tune, request: Request) -> Search fails Refusal {
  // It's refused only for want of a voice or a handful.
  claim fails
    == (Subject.of(tune) is none
      or every handful: Handful { not request.covers(tune.sizes, handful) })
  claim if succeeds {
    result.is_good_for(tune) and result.request == request and result.tried == 0
  }

  subject = Subject.of(tune) else fail Refusal.no_voice
  handfuls = request.handfuls(tune.sizes)
  if handfuls.is_empty() {
    fail if request.kind == :odd { Refusal.none_odd } else { Refusal.none_coprime }
  }

  Search { subject, request, handfuls, tried: 0, finds: [] }
}

pub fn Search.is_finished(self) -> Bool { @tried == @handfuls.size }

pub fn Search.last_tried(self) -> Handful? { @handfuls[..@tried].last() }

// The same search once it has tried this many more handfuls, or all that are left.
pub fn Search.further(self, count: Size) -> Search {
  claim result.subject == @subject and result.request == @request
  claim result.tried == min(@tried + count, @handfuls.size)

  tried = min(@tried + count, @handfuls.size)
  var finds = copy @finds
  for at in @tried..tried {
    invariant are_best(finds, @handfuls[..at], @subject, @request.phrases)

    handful = @handfuls[at]
    spec (before, earlier) = (finds, @handfuls[..at])

    // The handful is larger than any before it, so it loses every tie.
    to_beat = if finds.size == most_finds { finds[most_finds - 1].score } else { 0 }
    find = Find.hear(@subject, @request.phrases, handful, to_beat) else continue
    if finds.any(other => other.sounds_like(find)) {
      proof twin_is_left_out(finds, earlier, find, @subject, @request.phrases)
      continue
    }

    rank(edit finds, find)
    proof stays_best(before, finds, earlier, find, @subject, @request.phrases)
  }

  Search { ..self, tried, finds }
}

pub fn Search.is_good_for(self, open: Tune) -> Bool { Subject.of(open) == @subject }

fn rank(edit finds: List<Find>, find: Find) {
  proved require is_ranked(finds) and finds.size <= 12 and has_room(finds, find)
  proved require every other in finds { other.handful < find.handful }
  claim is_put_in(old finds, finds, find)

  place = finds.find_where(other => other.score < find.score) else finds.size
  finds.insert(place, find)
  finds.truncate(most_finds)
}

// The rest says what a search should show, in the words of README.md.
spec fn are_best(finds: [Find], tried: [Handful], subject: Subject, phrases: PhraseCount) -> Bool {
  finds.size <= 12
    and (every find in finds {
      find.is_of(subject, phrases) and tried.has(find.handful) and find.score > 0
    })
    and is_ranked(finds)
    and every other: Find {
      if other.is_of(subject, phrases) and tried.has(other.handful) {
        is_accounted_for(other, finds) and every find in finds { not is_smaller_twin(other, find) }
      }
    }
}

spec fn is_accounted_for(other: Find, finds: [Find]) -> Bool {
  other.score == 0
    or finds.has(other)
    or (any find in finds { is_smaller_twin(find, other) })
    or (finds.size == 12 and every find in finds { outranks(find, other) })
}

spec fn outranks(a: Find, b: Find) -> Bool {
  a.score > b.score or (a.score == b.score and a.handful < b.handful)
}

spec fn is_smaller_twin(a: Find, b: Find) -> Bool {
  a.handful < b.handful and have_same_notes(a, b)
}

spec fn is_ranked(finds: [Find]) -> Bool {
  every later in 0..finds.size {
    every earlier in 0..later { outranks(finds[earlier], finds[later]) }
  }
}

// A search that's stopped shows just what one that ended at its last handful would.
pub proof fn stopping_is_like_ending(stopped: Search, ended: Search, last: Handful) {
  require stopped.last_tried() == last and ended.is_finished()
  require ended.subject == stopped.subject
    and ended.request == Request { ..stopped.request, to: last }
  claim ended.finds == stopped.finds and ended.tried == stopped.tried

  (a, b) = (stopped.handfuls[..stopped.tried], ended.handfuls)

  same_members_sorted(a, b, (x, y) => x < y)
  only_one_best(stopped.finds, ended.finds, a, stopped.subject, stopped.request.phrases, 12)
}

// The harm would be to lose a good handful, and show only worse ones or say that nothing scored.
pub proof fn never_loses_the_best(search: Search, other: Find) {
  require search.is_finished() and other.is_of(search.subject, search.request.phrases)
  require search.request.covers(search.subject.sizes, other.handful) and other.score > 0
  claim search.finds.size > 0 and search.finds[0].score >= other.score

  prove is_accounted_for(other, search.finds)

  if search.finds.first_where(find => is_smaller_twin(find, other)) is some(twin) {
    same_notes_same_score(twin, other)
  }
}
