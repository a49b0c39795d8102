// The notes of the circled takes, arranged to look up what one take shows at one line.
import ./note { Note, is_at, is_on_take }
import ./scene
import ./subject { Subject, Value, has_value, is_about, shows, subject_of, value_of }
import ./takes { Slate }

pub type Printed {
  takes: Map<Slate, Map<Subject, List<Note>>>,
  pub readonly notes: ProofOnly<List<Note>>,
}
  claim every note in @notes { note.is_circled }
  claim is_arranged(@takes, @notes)

// This may be given any notes, circled or not, in any order. It takes them, since a request has no
// room for another copy of a long film's.
pub fn Printed.new(take notes: List<Note>) -> Printed {
  claim result.notes == (old notes).filter(note => note.is_circled)

  arrange(notes.into_filtered(note => note.is_circled))
}

fn arrange(circled: [Note]) -> Printed {
  proved require every note in circled { note.is_circled }
  claim result.notes == circled

  var takes = Map<Slate, Map<Subject, List<Note>>>()
  for at, note in circled {
    invariant is_arranged(takes, circled[..at])

    edit groups = takes.get_or_insert(note.slate(), Map())
    groups.get_or_insert(subject_of(note), []).push(note)
  }

  Printed { takes, notes: proof_only(circled) }
}

// Returns the takes that have notes, in every setup of the scene, by label and then by number.
pub fn Printed.takes_of(self, number: scene.Number) -> List<Slate> {
  claim every slate in result { slate.scene.number == number }
  claim every note in @notes {
    if note.scene.number == number { result.has(note.slate()) }
  }

  claim result.all_distinct(slate => slate)

  var slates = @takes.keys()
  slates.retain(slate => slate.scene.number == number)
  slates.sort()
  slates
}

pub fn Printed.has_note_at(self, slate: Slate, line: Int) -> Bool {
  claim result == any note in @notes { is_at(note, slate, line) }

  groups = @takes.get(slate) else return false
  groups.any((_, group) => any_covers(group, line))
}

// Returns the take's notes under their subjects, or none if it has no notes.
pub fn Printed.groups_of(self, slate: Slate) -> read Map<Subject, List<Note>>? {
  from self
  claim if result is some(groups) {
    every subject, group in groups { is_take_group(group, @notes, slate, subject) }
  }

  claim every note in @notes {
    if is_on_take(note, slate) { result is some(groups) and groups.has(subject_of(note)) }
  }

  @takes.get(slate)
}

// Returns the take's notes on the subject, at any lines.
pub fn Printed.notes_on(self, slate: Slate, subject: Subject) -> [Note] {
  from self
  claim is_take_group(result, @notes, slate, subject)

  groups = @takes.get(slate) else return []
  groups.get(subject) else return []
}

// Returns each subject that the take has a note on at the line, in no set order.
pub fn Printed.subjects_at(self, slate: Slate, line: Int) -> List<Subject> {
  claim every subject in result { is_logged(@notes, subject, slate, line) }
  claim every note in @notes {
    if is_at(note, slate, line) { result.has(subject_of(note)) }
  }

  groups = @takes.get(slate) else return []
  groups.filter_map((subject, group) => if any_covers(group, line) { subject } else { none })
}

// Returns each value that the take has for the subject at the line, once each and in order.
pub fn Printed.values_at(self, slate: Slate, subject: Subject, line: Int) -> List<Value> {
  claim are_the_values(result, @notes, subject, slate, line)

  values_of(@notes_on(slate, subject).filter(note => note.covers(line)))
}

fn values_of(notes: [Note]) -> List<Value> {
  claim every it in result {
    any note in notes { has_value(note, it) }
  }

  claim every note in notes {
    any it in result { has_value(note, it) }
  }

  claim result.all_distinct(it => it)

  Set.of(notes.map(note => value_of(note))).keys().sorted()
}

pub fn any_covers(notes: [Note], line: Int) -> Bool { notes.any(note => note.covers(line)) }

// ## What a take shows, in the spec's terms

pub spec fn is_logged(notes: [Note], subject: Subject, slate: Slate, line: Int) -> Bool {
  any note in notes { is_about(note, subject) and is_at(note, slate, line) }
}

// No value is made up, left out or repeated.
pub spec fn are_the_values(
  values: [Value],
  notes: [Note],
  subject: Subject,
  slate: Slate,
  line: Int,
) -> Bool {
  (every it in values { shows(notes, subject, slate, line, it) })
    and (every note in notes {
      if is_about(note, subject) and is_at(note, slate, line) {
        any it in values { has_value(note, it) }
      }
    })
    and values.all_distinct(it => it)
}

// The group is just the take's notes on the subject, and the take is circled.
pub spec fn is_take_group(group: [Note], notes: [Note], slate: Slate, subject: Subject) -> Bool {
  (every note in group {
    note.is_circled and notes.has(note) and is_on_take(note, slate) and is_about(note, subject)
  })
    and every note in notes {
      if is_on_take(note, slate) and is_about(note, subject) { group.has(note) }
    }
}

// Each note is under its own take and subject, and nothing else is there.
spec fn is_arranged(takes: Map<Slate, Map<Subject, List<Note>>>, notes: [Note]) -> Bool {
  (every slate, groups in takes {
    every subject, group in groups {
      every note in group {
        notes.has(note) and is_on_take(note, slate) and is_about(note, subject)
      }
    }
  })
    and every note in notes {
      takes.get(note.slate()) is some(groups)
        and groups.get(subject_of(note)) is some(group)
        and group.has(note)
    }
}

// The harm to rule out: something that was never printed changes what an editor is told. A cut list
// is checked against nothing but a Printed, which is the same whatever notes uncircled takes have.
pub proof fn uncircled_notes_change_nothing(notes: List<Note>, others: List<Note>) {
  require identical(notes.filter(note => note.is_circled), others.filter(note => note.is_circled))
  claim identical(Printed(notes), Printed(others))
}
