// What the wide search hears of one handful.
import ./line { line_after }
import ./music { Note, steps_climb }
import ./rating { Percent, rate, rated_by_shape }
import ./request { PhraseCount }
import ./subject { Subject, most_phrases }
import ./tally { Handful }
import ./tune { Tune }

pub data Phrase { line: List<Note>, score: Percent }

pub type Find {
  pub readonly subject: Subject,
  pub readonly handful: Handful,
  pub readonly phrases: List<Phrase>,
  pub readonly score: Percent,
}
  // Each phrase is this handful's own, and is scored by itself.
  claim @phrases.size <= most_phrases and every index, phrase in @phrases {
    @subject.line(@handful, index) returns _
      and phrase.line == @subject.line(@handful, index)
      and rate(@subject.line(@handful, index)) returns _
      and phrase.score == rate(@subject.line(@handful, index)).score
  }
  // The score is that of the weakest.
  claim every phrase in @phrases { @score <= phrase.score }
  claim any phrase in @phrases { @score == phrase.score }

pub spec fn Find.is_of(self, subject: Subject, count: PhraseCount) -> Bool {
  @subject == subject and @phrases.size == count
}

// It gives up at the first phrase that doesn't beat the score, which for most is the very first.
pub fn Find.hear(
  subject: Subject,
  count: PhraseCount,
  handful: Handful,
  to_beat: Percent,
) -> Find? {
  claim if result is some(find) {
    find.is_of(subject, count) and find.handful == handful and find.score > to_beat
  } else {
    every find: Find {
      if find.is_of(subject, count) and find.handful == handful { find.score <= to_beat }
    }
  }

  var phrases = List<Phrase>(), weakest: Percent = 100
  for index in 0..count {
    invariant phrases.size == index and (index == 0 and weakest == 100 or weakest > to_beat)
    invariant index == 0 or any phrase in phrases { weakest == phrase.score }

    line = subject.line(handful, index)
    score = rate(line).score
    if score <= to_beat { return none }
    phrases.push(Phrase { line, score })
    weakest = min(weakest, score)
  }

  Find { subject: copy subject, handful, phrases, score: weakest }
}

pub fn Find.pitches(self) -> List<List<Int>> {
  @phrases.map(phrase => phrase.line.map(note => note.pitch))
}

pub fn Find.sounds_like(self, other: Find) -> Bool {
  claim result == have_same_notes(self, other)

  @pitches() == other.pitches()
}

pub spec fn have_same_notes(a: Find, b: Find) -> Bool {
  a.phrases.size == b.phrases.size and every index in 0..a.phrases.size {
    a.phrases[index].line.map(note => note.pitch) == b.phrases[index].line.map(note => note.pitch)
  }
}

pub proof fn same_notes_same_score(a: Find, b: Find) {
  require a.subject == b.subject and have_same_notes(a, b)
  claim a.score == b.score

  prove every index in 0..a.phrases.size { a.phrases[index].score == b.phrases[index].score } by {
    (first, second) = (a.phrases[index].line, b.phrases[index].line)
    prove every at in 0..first.size { first[at].pitch == second[at].pitch }
    prove every at in 0..first.size { first[at].step == second[at].step } by {
      (x, y) = (first[at].step, second[at].step)
      if x != y { steps_climb(a.subject.scale, min(x, y), max(x, y)) }
    }

    rated_by_shape(first, second, 0)
  }
}

// The tune to play when a find is chosen, or none if it's out of date.
pub fn Find.to_play(self, open: Tune) -> Tune? {
  claim (result is none) == (Subject.of(open) != @subject)
  claim if result is some(chosen) { chosen == Tune { ..open, handful: @handful } }

  if Subject.of(open) != @subject { return none }
  Tune { ..open, handful: @handful }
}

// A find that can be played has the scores of the notes that it then plays, in every phrase heard.
pub proof fn Find.plays_as_scored(self, open: Tune, chosen: Tune, index: Int) {
  require @to_play(open) == chosen and 0 <= index < @phrases.size
  claim if line_after(chosen, chosen.start.add_int(index * 64 * chosen.handful)) returns played
      and rate(played) returns rating {
    rating.score == @phrases[index].score
  }

  prove Subject.of(chosen) == @subject and chosen.handful == @handful
  prove @phrases[index].score == rate(@subject.line(chosen.handful, index)).score

  @subject.is_rated_as_played(chosen, index)
}
