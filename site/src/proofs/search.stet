// The lemmas behind the claims of a search.
part of search

spec fn has_room(finds: [Find], find: Find) -> Bool {
  find.score > 0 and (finds.size < 12 or find.score > finds[11].score)
}

spec fn is_put_in(before: [Find], after: [Find], find: Find) -> Bool {
  is_ranked(after)
    and after.size == min(before.size + 1, 12)
    and after.has(find)
    and (every kept in after { kept == find or before.has(kept) })
    and every was in before {
      after.has(was) or (after.size == 12 and every kept in after { outranks(kept, was) })
    }
}

proof fn twin_is_left_out(
  finds: [Find],
  earlier: [Handful],
  find: Find,
  subject: Subject,
  phrases: PhraseCount,
) {
  require are_best(finds, earlier, subject, phrases) and find.is_of(subject, phrases)
  require every smaller in earlier { smaller < find.handful }
  require any twin in finds { have_same_notes(twin, find) }
  claim are_best(finds, earlier + [find.handful], subject, phrases)

  prove every other: Find {
    if other.is_of(subject, phrases) and other.handful == find.handful { other == find }
  }
}

// It's enough to look for a handful's notes among the finds. One that had the same notes had the
// same score, so if that was dropped, this one wouldn't have got in.
proof fn stays_best(
  before: [Find],
  after: [Find],
  earlier: [Handful],
  find: Find,
  subject: Subject,
  phrases: PhraseCount,
) {
  require are_best(before, earlier, subject, phrases) and find.is_of(subject, phrases)
  require every smaller in earlier { smaller < find.handful }
  require every other in before { not have_same_notes(other, find) }
  require has_room(before, find) and is_put_in(before, after, find)
  claim are_best(after, earlier + [find.handful], subject, phrases)

  prove every other: Find {
    if other.is_of(subject, phrases) and other.handful == find.handful { other == find }
  }

  prove every other: Find {
    if other.is_of(subject, phrases) and earlier.has(other.handful) {
      not have_same_notes(other, find)
    }
  } by {
    if have_same_notes(other, find) { same_notes_same_score(other, find) }
  }

  prove every other: Find {
    if other.is_of(subject, phrases) and earlier.has(other.handful) {
      is_accounted_for(other, after)
    }
  } by {
    prove is_accounted_for(other, before)
    if before.first_where(twin => is_smaller_twin(twin, other)) is some(twin) {
      same_notes_same_score(twin, other)
    }
  }
}

proof fn only_one_best(
  a: [Find],
  b: [Find],
  tried: [Handful],
  subject: Subject,
  phrases: PhraseCount,
  places: Int,
) {
  require are_best(a, tried, subject, phrases)
    and are_best(b, tried, subject, phrases)
    and 0 <= places <= 12
  claim every at in 0..places { a.get(at) == b.get(at) }

  if places > 0 {
    at = places - 1
    only_one_best(a, b, tried, subject, phrases, at)

    // Neither list's find at this place can rank below the other's.
    if at < a.size { ranks_no_lower(a, b, tried, subject, phrases, at) }
    if at < b.size { ranks_no_lower(b, a, tried, subject, phrases, at) }
  }
}

proof fn ranks_no_lower(
  a: [Find],
  b: [Find],
  tried: [Handful],
  subject: Subject,
  phrases: PhraseCount,
  at: Int,
) {
  require are_best(a, tried, subject, phrases) and are_best(b, tried, subject, phrases)
  require 0 <= at < a.size and every above in 0..at { a.get(above) == b.get(above) }
  claim at < b.size and (b[at] == a[at] or outranks(b[at], a[at]))
}
