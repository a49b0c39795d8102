// Proofs that an editor who acts on an answer comes to no harm.
part of cut

// The harm to rule out: an editor puts an offered take in place of its shot, and finds that it was
// never printed, or that the list now jumps on one side of it.
pub proof fn an_offer_leaves_no_jump(
  log: Printed,
  shots: [Shot],
  at: Int,
  slate: Slate,
  mended: [Shot],
) {
  require 1 <= at < shots.size, check_list(log, shots)[at - 1].instead.has(slate)
  require mended == shots.with_item_at(at, Shot {
    ..shots[at],
    scene: slate.scene,
    take_number: slate.take_number,
  })

  claim any note in log.notes { note.is_circled and note.slate() == slate }
  claim check_list(log, mended)[at - 1].verdict is not :jumps
  claim if at + 1 < shots.size { check_list(log, mended)[at].verdict is not :jumps }

  // The offer ruled out a jump at these points, and a verdict never makes one up.
  prove would_mend(log.notes, slate, shots[at - 1].end(), shots[at], shots.get(at + 1))
  prove every cut in check_list(log, mended) {
    if cut.verdict is :jumps { has_jump(log.notes, cut.from, cut.to) }
  }
}

// The same harm, from a take that's offered for the earlier shot.
pub proof fn an_earlier_offer_leaves_no_jump(
  log: Printed,
  shots: [Shot],
  at: Int,
  slate: Slate,
  mended: [Shot],
) {
  require 0 <= at < shots.size - 1, check_list(log, shots)[at].instead_earlier.has(slate)
  require mended == shots.with_item_at(at, Shot {
    ..shots[at],
    scene: slate.scene,
    take_number: slate.take_number,
  })

  claim any note in log.notes { note.is_circled and note.slate() == slate }
  claim check_list(log, mended)[at].verdict is not :jumps
  claim if at > 0 { check_list(log, mended)[at - 1].verdict is not :jumps }

  prove would_mend_earlier(log.notes, slate, shots.get(at - 1), shots[at], shots[at + 1].start())
  prove every cut in check_list(log, mended) {
    if cut.verdict is :jumps { has_jump(log.notes, cut.from, cut.to) }
  }
}

// The harm to rule out: an editor is told that a cut is clean, when something on one side of it
// was never logged on the other, or is different there with lines cut out in between.
pub proof fn clean_hides_nothing(cut: Cut, notes: [Note], note: Note) {
  require is_exact(cut, notes), cut.verdict is :clean
  require notes.has(note), is_beside(note, cut.from, cut.to)
  claim every side in [cut.from, cut.to] {
    is_logged(notes, subject_of(note), side.slate(), side.line)
      and if cut.to.line != cut.from.line + 1 {
        shows(notes, subject_of(note), side.slate(), side.line, value_of(note))
      }
  }
}
