// What the circled takes show at a line, and whether they disagree.
part proofs/finding

import format { Flat }
import json { Json }
import ./note { Line, Note, max_line }
import ./scene { Label }
import ./subject { Subject, Value, has_value, is_about, shows, subject_of, subject_order, value_of }
import ./takes { Slate, TakeNumber }

// A subject in one setup, such as the glass in 12A. Questions compare takes only within one label.
pub data SetupSubject is Json { scene: Label, what: Flat<Subject> }

// A value, with the takes that show it.
pub data Showing is Json { what: Flat<Value>, takes: List<TakeNumber> }

// Every value that a subject has, on each of these lines.
pub data Finding is Json {
  subject: SetupSubject,
  first_line: Line,
  last_line: Line,
  takes_disagree: Bool,
  values: List<Showing>,
}

// Groups the notes of circled takes. They're sorted first, which orders subjects, values and takes.
// A prop's subject has no character, so there the character orders its values.
pub fn by_subject(notes: [Note]) -> Map<SetupSubject, List<Note>> {
  claim every subject, group in result { is_setup_group(group, notes, subject) }
  claim every note in notes {
    if note.is_circled { result.has(setup_subject_of(note)) }
  }

  var circled = notes.filter(note => note.is_circled)
  circled.sort_by(
    note => (
      note.scene,
      subject_order(note.kind, note.item, note.character),
      note.value,
      note.take_number,
    )
  )
  circled.group_by(note => setup_subject_of(note))
}

pub fn setup_subject_of(note: Note) -> SetupSubject {
  claim belongs_to(note, result)

  SetupSubject { scene: note.scene, what: Flat(subject_of(note)) }
}

// `group` is the subject's notes, from `by_subject`.
pub fn find(subject: SetupSubject, group: [Note], line: Line) -> Finding {
  proved require every note in group { note.is_circled and belongs_to(note, subject) }
  claim result.subject == subject and result.first_line == line and result.last_line == line
  claim is_exact(result, group, line)

  var values = List<Showing>()
  for at, note in group {
    // Nothing has been made up, repeated or split in two.
    invariant are_shown(values, group, subject, line) and are_distinct(values)

    // No note so far has been left out.
    invariant are_listed(group[..at], values, subject, line)

    if note.covers(line) { add(edit values, note) }
  }

  proof verdict(values, group, subject, line)
  Finding {
    subject,
    first_line: line,
    last_line: line,
    takes_disagree: lacks_a_take(values),
    values,
  }
}

// Sorted notes with one value are next to each other, so this looks from the end.
fn add(edit values: List<Showing>, note: Note) {
  claim is_listed(note, values)
  claim every other: Note {
    if is_listed(other, old values) { is_listed(other, values) }
  }

  match values.find_last_where(it => it.is_of(note)) {
    some(at) => values[at].takes.push_unique(note.take_number)
    none => values.push(Showing { what: Flat(value_of(note)), takes: [note.take_number] })
  }
}

fn Showing.is_of(self, note: Note) -> Bool {
  shown = @what.value
  shown.character == note.character and shown.value == note.value
}

fn lacks_a_take(values: [Showing]) -> Bool {
  claim result == differ(values)

  first = values.first() else return false
  values.any(
    other => other.takes.any(number => not first.takes.has(number))
      or first.takes.any(number => not other.takes.has(number))
  )
}

// Returns each subject's disagreements in turn. `groups` is from `by_subject`.
pub fn all_disagreements(groups: Map<SetupSubject, List<Note>>) -> List<Finding> {
  proved require every subject, group in groups {
    every note in group { note.is_circled and belongs_to(note, subject) }
  }

  claim every found in result {
    groups.has(found.subject) and is_real_disagreement(found, groups[found.subject])
  }

  claim every subject, group in groups { are_all_reported(result, subject, group) }
  claim are_separate(result)

  var findings = List<Finding>()
  for subject, group in groups {
    invariant are_separate(findings) and every done in findings { not _rest.has(done.subject) }

    findings.append(disagreements(subject, group))
  }

  findings
}

// Returns each stretch of lines on which takes disagree about the subject, in order. A stretch ends
// where a value or one of its takes changes.
fn disagreements(subject: SetupSubject, group: [Note]) -> List<Finding> {
  proved require every note in group { note.is_circled and belongs_to(note, subject) }
  claim every found in result {
    found.subject == subject and is_real_disagreement(found, group)
  }

  claim are_all_reported(result, subject, group)
  claim are_separate(result)

  var findings = List<Finding>(), line: Int = 1
  while line <= max_line {
    invariant line >= 1
    invariant are_separate(findings) and every done in findings { done.last_line < line }
    invariant every done in findings {
      done.subject == subject and is_real_disagreement(done, group)
    }

    invariant every past in 1..line {
      if disagree(group, subject, past) { is_reported(findings, subject, past) }
    }

    found = Finding { ..find(subject, group, line), last_line: last_line_like(line, group) }
    prove every later in line..=found.last_line { is_exact(found, group, later) } by {
      carries_over(found, group, line, group, later)
    }

    line = found.last_line + 1
    if found.takes_disagree { join_or_push(edit findings, found) }
  }

  findings
}

// Returns the last line before a note begins or ends.
fn last_line_like(line: Line, group: [Note]) -> Line {
  claim result >= line
  claim every note in group {
    (line < note.first_line and result < note.first_line)
      or (note.first_line <= line and result <= note.last_line)
      or note.last_line < line
  }

  var last: Line = max_line
  for note in group {
    if line < note.first_line {
      last = min(last, note.first_line - 1)
    } else if line <= note.last_line {
      last = min(last, note.last_line)
    }
  }

  last
}

// One note may carry on where another with the same value left off, which changes nothing.
fn join_or_push(edit findings: List<Finding>, take found: Finding) {
  if edit findings.last() is some(previous)
      and previous.last_line + 1 == found.first_line
      and previous.values == found.values {
    previous.last_line = found.last_line
  } else {
    findings.push(found)
  }
}

// ## The rules, in the spec's terms

pub spec fn belongs_to(note: Note, subject: SetupSubject) -> Bool {
  note.scene == subject.scene and is_about(note, subject.what.value)
}

pub spec fn counts(note: Note, subject: SetupSubject, line: Int) -> Bool {
  note.is_circled and belongs_to(note, subject) and note.first_line <= line <= note.last_line
}

// One take has a value that another lacks, though both have a note on the subject at the line.
pub spec fn disagree(notes: [Note], subject: SetupSubject, line: Int) -> Bool {
  any one in notes {
    any other in notes {
      counts(one, subject, line)
        and counts(other, subject, line)
        and not shows(notes, subject.what.value, other.slate(), line, value_of(one))
    }
  }
}

pub spec fn is_listed(note: Note, values: [Showing]) -> Bool {
  any it in values {
    has_value(note, it.what.value) and it.takes.has(note.take_number)
  }
}

// The group is just the circled notes on the subject, from all of the setup's takes.
pub spec fn is_setup_group(group: [Note], notes: [Note], subject: SetupSubject) -> Bool {
  (every note in group {
    note.is_circled and belongs_to(note, subject) and notes.has(note)
  })
    and every note in notes {
      if note.is_circled and belongs_to(note, subject) { group.has(note) }
    }
}

pub spec fn are_shown(values: [Showing], notes: [Note], subject: SetupSubject, line: Int) -> Bool {
  every it in values {
    not it.takes.is_empty() and every number in it.takes {
      slate = Slate { scene: subject.scene, take_number: number }
      shows(notes, subject.what.value, slate, line, it.what.value)
    }
  }
}

pub spec fn are_listed(notes: [Note], values: [Showing], subject: SetupSubject, line: Int) -> Bool {
  every note in notes {
    if counts(note, subject, line) { is_listed(note, values) }
  }
}

pub spec fn are_distinct(values: [Showing]) -> Bool {
  every i in 0..values.size {
    values[i].takes.all_distinct(number => number)
      and every j in 0..i { values[i].what != values[j].what }
  }
}

// Nothing is made up, left out, repeated or split in two, and the verdict is right.
pub spec fn is_exact(found: Finding, notes: [Note], line: Int) -> Bool {
  are_shown(found.values, notes, found.subject, line)
    and are_listed(notes, found.values, found.subject, line)
    and are_distinct(found.values)
    and found.takes_disagree == disagree(notes, found.subject, line)
}

// The harm to rule out: an editor cuts from one circled take to another, the second never has the
// hand, state or eyeline that the first had, and the finding calls that agreement.
pub proof fn no_jump_is_called_agreement(
  found: Finding,
  notes: [Note],
  line: Line,
  from: Note,
  to: Note,
) {
  require is_exact(found, notes, line), notes.has(from), notes.has(to)
  require counts(from, found.subject, line), counts(to, found.subject, line)
  require every note in notes {
    if note.take_number == to.take_number and counts(note, found.subject, line) {
      note.value != from.value
    }
  }

  claim found.takes_disagree and found.values.size >= 2
}

pub spec fn is_real_disagreement(found: Finding, notes: [Note]) -> Bool {
  found.takes_disagree
    and found.first_line <= found.last_line
    and every line in found.first_line..=found.last_line { is_exact(found, notes, line) }
}

pub spec fn is_reported(findings: [Finding], subject: SetupSubject, line: Int) -> Bool {
  any found in findings {
    found.subject == subject and found.first_line <= line <= found.last_line
  }
}

pub spec fn are_all_reported(findings: [Finding], subject: SetupSubject, notes: [Note]) -> Bool {
  every line: Line {
    if disagree(notes, subject, line) { is_reported(findings, subject, line) }
  }
}

// A subject's stretches are in order and share no line, and two that touch have different values.
pub spec fn are_separate(findings: [Finding]) -> Bool {
  every i in 0..findings.size {
    every j in 0..i {
      if findings[j].subject == findings[i].subject { ends_before(findings[j], findings[i]) }
    }
  }
}

pub spec fn ends_before(earlier: Finding, later: Finding) -> Bool {
  earlier.last_line < later.first_line
    and if earlier.last_line + 1 == later.first_line { earlier.values != later.values }
}
