// The lemmas that carry a change of key from the beats of a phrase to its line.
part of line

spec fn are_transposed(a: [Note], b: [Note], shift: Int) -> Bool {
  a.size == b.size and every at in 0..a.size { is_transposed(a[at], b[at], shift) }
}

proof fn sung_in_step(part: Part, a: [Beat], b: [Beat], shift: Int) {
  require a.size == b.size and every at in 0..a.size { a[at].is_transposed_in(b[at], part, shift) }
  claim are_transposed(sung_by(part, a), sung_by(part, b), shift)
    and sung_by(part, a).size == a.size

  if a.size > 0 {
    last = a.size - 1
    sung_in_step(part, a[..last], b[..last], shift)
    if a[last].note_for(part) is some(x) and b[last].note_for(part) is some(y) {
      prove a[last].notes.filter(it => it.part == part) == [x]
      prove b[last].notes.filter(it => it.part == part) == [y]
    }
  }
}

proof fn struck_in_step(a: [Note], b: [Note], shift: Int) {
  require are_transposed(a, b, shift)
  claim are_transposed(a.filter(note => note.is_struck), b.filter(note => note.is_struck), shift)

  if a.size > 0 { struck_in_step(a[..a.size - 1], b[..b.size - 1], shift) }
}
