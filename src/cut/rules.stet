// The rules of cut lists, in README.md's terms. Only claims use these. They look like the code, but
// have to stay apart from it, or one slip would change both.
part of cut

pub spec fn is_between(cut: Cut, earlier: Shot, later: Shot) -> Bool {
  cut.from
      == Point { scene: earlier.scene, take_number: earlier.take_number, line: earlier.last_line }
    and cut.to
      == Point { scene: later.scene, take_number: later.take_number, line: later.first_line }
}

// The cut has the right subjects and the right verdict.
pub spec fn is_exact(cut: Cut, notes: [Note]) -> Bool {
  if cut.from.scene.number != cut.to.scene.number {
    return cut.verdict is :new_scene and cut.subjects.is_empty()
  }

  are_the_subjects(cut.subjects, notes, cut.from, cut.to)
    and if any it in cut.subjects { it.outcome is :jumps } {
      cut.verdict is :jumps
    } else if cut.subjects.is_empty() or any it in cut.subjects { it.outcome is :unlogged } {
      cut.verdict is :unsure
    } else {
      cut.verdict is :clean
    }
}

// No subject is made up, left out or repeated, and each has its values and its result.
pub spec fn are_the_subjects(
  subjects: [Comparison],
  notes: [Note],
  from: Point,
  to: Point,
) -> Bool {
  (every it in subjects {
    not (it.before.is_empty() and it.after.is_empty())
      and are_the_values(it.before, notes, it.subject, from.slate(), from.line)
      and are_the_values(it.after, notes, it.subject, to.slate(), to.line)
      and it.outcome == outcome_by_rule(notes, it.subject, from, to)
  })
    and (every note in notes {
      if is_beside(note, from, to) {
        any it in subjects { is_about(note, it.subject) }
      }
    })
    and subjects.all_distinct(it => it.subject)
}

pub spec fn is_beside(note: Note, from: Point, to: Point) -> Bool {
  is_at(note, from.slate(), from.line) or is_at(note, to.slate(), to.line)
}

pub spec fn outcome_by_rule(notes: [Note], subject: Subject, from: Point, to: Point) -> Outcome {
  opaque
  (one, other) = (from.slate(), to.slate())
  if not is_logged(notes, subject, one, from.line)
      or not is_logged(notes, subject, other, to.line) {
    :unlogged
  } else if are_alike(notes, subject, one, from.line, other, to.line) {
    :matches
  } else if to.line == from.line + 1
      and (any slate in [one, other] {
        is_logged(notes, subject, slate, from.line) and is_logged(notes, subject, slate, to.line)
      })
      and not disagree(notes, subject, one, other, from.line)
      and not disagree(notes, subject, one, other, to.line) {
    :changes
  } else {
    :jumps
  }
}

pub spec fn disagree(notes: [Note], subject: Subject, one: Slate, other: Slate, line: Int) -> Bool {
  is_logged(notes, subject, one, line)
    and is_logged(notes, subject, other, line)
    and not are_alike(notes, subject, one, line, other, line)
}

// Neither take has a value at its line that the other lacks at its own.
pub spec fn are_alike(
  notes: [Note],
  subject: Subject,
  one: Slate,
  one_line: Int,
  other: Slate,
  other_line: Int,
) -> Bool {
  every note in notes {
    if is_about(note, subject) and (is_at(note, one, one_line) or is_at(note, other, other_line)) {
      shows(notes, subject, one, one_line, value_of(note))
        and shows(notes, subject, other, other_line, value_of(note))
    }
  }
}

pub spec fn has_jump(notes: [Note], from: Point, to: Point) -> Bool {
  from.scene.number == to.scene.number
    and any subject: Subject { outcome_by_rule(notes, subject, from, to) is :jumps }
}

// The code finds both lists of offers in one way. Their rules are written out apart, as README.md
// gives them, so that the claims also check which way the code reads the list.

pub spec fn has_the_offers(cut: Cut, notes: [Note], shot: Shot, next: Shot?) -> Bool {
  if cut.verdict is not :jumps { return cut.instead.is_empty() }
  are_all_that_mend(cut.instead, notes, cut.from, shot, next)
}

pub spec fn are_all_that_mend(
  slates: [Slate],
  notes: [Note],
  from: Point,
  shot: Shot,
  next: Shot?,
) -> Bool {
  (every slate in slates { would_mend(notes, slate, from, shot, next) })
    and (every slate: Slate {
      if would_mend(notes, slate, from, shot, next) { slates.has(slate) }
    })
    and slates.all_distinct(slate => slate)
}

pub spec fn would_mend(notes: [Note], slate: Slate, from: Point, shot: Shot, next: Shot?) -> Bool {
  opaque
  other = Shot { ..shot, scene: slate.scene, take_number: slate.take_number }
  slate.scene.number == shot.scene.number
    and (any note in notes { is_at(note, slate, shot.last_line) })
    and not has_jump(notes, from, other.start())
    and (every subject: Subject {
      if outcome_by_rule(notes, subject, from, shot.start()) is :jumps {
        outcome_by_rule(notes, subject, from, other.start()) is not :unlogged
      }
    })
    and if next is some(later) { not has_jump(notes, other.end(), later.start()) }
}

pub spec fn has_the_earlier_offers(cut: Cut, notes: [Note], previous: Shot?, shot: Shot) -> Bool {
  if cut.verdict is not :jumps { return cut.instead_earlier.is_empty() }
  are_all_that_mend_earlier(cut.instead_earlier, notes, previous, shot, cut.to)
}

pub spec fn are_all_that_mend_earlier(
  slates: [Slate],
  notes: [Note],
  previous: Shot?,
  shot: Shot,
  to: Point,
) -> Bool {
  (every slate in slates { would_mend_earlier(notes, slate, previous, shot, to) })
    and (every slate: Slate {
      if would_mend_earlier(notes, slate, previous, shot, to) { slates.has(slate) }
    })
    and slates.all_distinct(slate => slate)
}

pub spec fn would_mend_earlier(
  notes: [Note],
  slate: Slate,
  previous: Shot?,
  shot: Shot,
  to: Point,
) -> Bool {
  opaque
  other = Shot { ..shot, scene: slate.scene, take_number: slate.take_number }
  slate.scene.number == shot.scene.number
    and (any note in notes { is_at(note, slate, shot.first_line) })
    and not has_jump(notes, other.end(), to)
    and (every subject: Subject {
      if outcome_by_rule(notes, subject, shot.end(), to) is :jumps {
        outcome_by_rule(notes, subject, other.end(), to) is not :unlogged
      }
    })
    and if previous is some(before) { not has_jump(notes, before.end(), other.start()) }
}
