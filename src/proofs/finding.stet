// Lemmas for the claims in finding.stet.
part of finding

spec fn differ(values: [Showing]) -> Bool {
  any one in values {
    any other in values {
      any number in other.takes { not one.takes.has(number) }
    }
  }
}

// Takes disagree exactly when their values don't all have the same takes.
proof fn verdict(values: [Showing], notes: [Note], subject: SetupSubject, line: Int) {
  require are_shown(values, notes, subject, line), are_listed(notes, values, subject, line)
  require are_distinct(values)
  claim differ(values) == disagree(notes, subject, line)
}

// A finding stays exact if the notes that count for it stay the same.
pub proof fn carries_over(
  found: Finding,
  from_notes: [Note],
  from_line: Int,
  notes: [Note],
  line: Int,
) {
  require is_exact(found, from_notes, from_line)
  require every note in from_notes {
    if counts(note, found.subject, from_line) {
      notes.has(note) and counts(note, found.subject, line)
    }
  }

  require every note in notes {
    if counts(note, found.subject, line) {
      from_notes.has(note) and counts(note, found.subject, from_line)
    }
  }

  claim is_exact(found, notes, line)

  prove are_shown(found.values, notes, found.subject, line)

  verdict(found.values, from_notes, found.subject, from_line)
}

// What's true of a subject's group is true of all the notes.
pub proof fn group_stands_for_all(found: Finding, group: [Note], notes: [Note]) {
  require is_setup_group(group, notes, found.subject), is_real_disagreement(found, group)
  claim is_real_disagreement(found, notes)

  prove every line in found.first_line..=found.last_line { is_exact(found, notes, line) } by {
    carries_over(found, group, line, notes, line)
  }
}

pub proof fn group_has_each_disagreement(group: [Note], notes: [Note], subject: SetupSubject) {
  require is_setup_group(group, notes, subject)
  claim every line: Line {
    if disagree(notes, subject, line) { disagree(group, subject, line) }
  }
}
