// Lemmas for the claims in cut.stet and its parts.
part of cut

// The slot is at a cut within one scene, and these are that cut's subjects.
spec fn is_slot_of(slot: Slot, subjects: [Comparison], notes: [Note]) -> Bool {
  slot.kept.scene.number == slot.shot.scene.number and match slot.direction {
    :forward => are_the_subjects(subjects, notes, slot.kept.end(), slot.shot.start())
    :backward => are_the_subjects(subjects, notes, slot.shot.end(), slot.kept.start())
  }
}

// The take meets the rule for the slot's list of offers.
spec fn would_fill(notes: [Note], slate: Slate, slot: Slot) -> Bool {
  match slot.direction {
    :forward => would_mend(notes, slate, slot.kept.end(), slot.shot, slot.beyond)
    :backward => would_mend_earlier(notes, slate, slot.beyond, slot.shot, slot.kept.start())
  }
}

// What's true of two takes' notes on a subject is true of all the notes, at both of a cut's lines.
proof fn groups_stand_for_all(
  earlier: [Note],
  later: [Note],
  notes: [Note],
  subject: Subject,
  from: Point,
  to: Point,
) {
  require is_take_group(earlier, notes, from.slate(), subject),
    is_take_group(later, notes, to.slate(), subject)
  claim every line: Line {
    any_covers(earlier, line) == is_logged(notes, subject, from.slate(), line)
  }

  claim every line: Line {
    any_covers(later, line) == is_logged(notes, subject, to.slate(), line)
  }

  claim every one: Line {
    every other: Line {
      have_same_values(earlier, one, later, other)
        == are_alike(notes, subject, from.slate(), one, to.slate(), other)
    }
  }
}

proof fn groups_give_the_outcome(
  earlier: [Note],
  later: [Note],
  notes: [Note],
  subject: Subject,
  from: Point,
  to: Point,
) {
  require is_take_group(earlier, notes, from.slate(), subject),
    is_take_group(later, notes, to.slate(), subject)
  claim outcome_of(earlier, from.line, later, to.line) == outcome_by_rule(notes, subject, from, to)

  groups_stand_for_all(earlier, later, notes, subject, from, to)
}
