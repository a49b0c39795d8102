// Compares the two sides of a cut, subject by subject.
part of cut

fn compare(log: Printed, from: Point, to: Point) -> List<Comparison> {
  claim are_the_subjects(result, log.notes, from, to)

  subjects_across(log, from, to).map(subject => Comparison {
    subject,
    outcome: outcome(log, subject, from, to),
    before: log.values_at(from.slate(), subject, from.line),
    after: log.values_at(to.slate(), subject, to.line),
  })
}

// Labels with the same number are setups of one scene.
fn are_one_scene(one: Label, other: Label) -> Bool { one.number == other.number }

// Returns each subject with a note on either side, in order.
fn subjects_across(log: Printed, from: Point, to: Point) -> List<Subject> {
  claim every subject in result {
    is_logged(log.notes, subject, from.slate(), from.line)
      or is_logged(log.notes, subject, to.slate(), to.line)
  }

  claim every note in log.notes {
    if is_beside(note, from, to) { result.has(subject_of(note)) }
  }

  claim result.all_distinct(subject => subject)

  var subjects =
    Set.of(log.subjects_at(from.slate(), from.line) + log.subjects_at(to.slate(), to.line)).keys()
  subjects.sort_by(it => subject_order(it.kind, it.item, it.character))
  subjects
}

fn verdict_of(subjects: [Comparison]) -> Verdict {
  if subjects.any(it => it.outcome is :jumps) { return :jumps }
  if subjects.is_empty() or subjects.any(it => it.outcome is :unlogged) { return :unsure }
  :clean
}

fn outcome(log: Printed, subject: Subject, from: Point, to: Point) -> Outcome {
  claim result == outcome_by_rule(log.notes, subject, from, to)

  earlier = log.notes_on(from.slate(), subject)
  later = log.notes_on(to.slate(), subject)
  proof groups_give_the_outcome(earlier, later, log.notes, subject, from, to)
  outcome_of(earlier, from.line, later, to.line)
}

// Each list is one take's notes on the same subject.
fn outcome_of(earlier: [Note], from: Line, later: [Note], to: Line) -> Outcome {
  if not any_covers(earlier, from) or not any_covers(later, to) { return :unlogged }
  if have_same_values(earlier, from, later, to) { return :matches }

  is_in_the_action = to == from + 1
    and (any_covers(earlier, to) or any_covers(later, from))
    and not disagree_at(earlier, later, from)
    and not disagree_at(earlier, later, to)
  if is_in_the_action { :changes } else { :jumps }
}

fn disagree_at(one: [Note], other: [Note], line: Line) -> Bool {
  any_covers(one, line) and any_covers(other, line) and not have_same_values(one, line, other, line)
}

fn have_same_values(one: [Note], one_line: Line, other: [Note], other_line: Line) -> Bool {
  one.all(note => not note.covers(one_line) or has_value_of(note, other, other_line))
    and other.all(note => not note.covers(other_line) or has_value_of(note, one, one_line))
}

fn has_value_of(note: Note, notes: [Note], line: Line) -> Bool {
  notes.any(it => it.covers(line) and it.character == note.character and it.value == note.value)
}

// A subject can only jump if both sides have it, so it's enough to look at one side's. This runs up
// to four times for each cut and each take of its scene, so it looks the two takes up just once.
fn is_jump(log: Printed, from: Point, to: Point) -> Bool {
  claim result == has_jump(log.notes, from, to)

  if not are_one_scene(from.scene, to.scene) { return false }
  before = log.groups_of(from.slate()) else return false
  after = log.groups_of(to.slate()) else return false
  prove every subject, earlier in before {
    if after.get(subject) is some(later) {
      outcome_of(earlier, from.line, later, to.line)
        == outcome_by_rule(log.notes, subject, from, to)
    }
  } by {
    if after.get(subject) is some(later) {
      groups_give_the_outcome(earlier, later, log.notes, subject, from, to)
    }
  }

  prove every subject: Subject {
    if outcome_by_rule(log.notes, subject, from, to) is :jumps {
      before.has(subject) and after.has(subject)
    }
  }

  before.any(
    (subject, earlier) => any_covers(earlier, from.line)
      and after.get(subject) is some(later)
      and outcome_of(earlier, from.line, later, to.line) is :jumps
  )
}
