// Lemmas for the claims in cut.stet.
part of cut

// What's true of two takes' notes on a subject is true of all the notes, at both of a cut's lines.
proof fn groups_stand_for_all(
  earlier: [Note],
  later: [Note],
  notes: [Note],
  subject: Subject,
  from: Point,
  to: Point,
) {
  require is_take_group(earlier, notes, from.slate(), subject),
    is_take_group(later, notes, to.slate(), subject)
  claim every line: Line {
    any_covers(earlier, line) == is_logged(notes, subject, from.slate(), line)
  }

  claim every line: Line {
    any_covers(later, line) == is_logged(notes, subject, to.slate(), line)
  }

  claim every one: Line {
    every other: Line {
      have_same_values(earlier, one, later, other)
        == are_alike(notes, subject, from.slate(), one, to.slate(), other)
    }
  }
}

proof fn groups_give_the_outcome(
  earlier: [Note],
  later: [Note],
  notes: [Note],
  subject: Subject,
  from: Point,
  to: Point,
) {
  require is_take_group(earlier, notes, from.slate(), subject),
    is_take_group(later, notes, to.slate(), subject)
  claim outcome_of(earlier, from.line, later, to.line) == outcome_by_rule(notes, subject, from, to)

  groups_stand_for_all(earlier, later, notes, subject, from, to)
}
