// The notes of the circled takes, arranged to look up what one take shows at one line.
import json { Json }
import ./finding
import ./name { Name }
import ./note { Kind, Note }
import ./scene
import ./takes { Slate }

// A finding's subject without its scene, so that it's the same in each setup.
pub data Subject is Json { kind: Kind, character: Name?, item: Name? }

pub data Value is Json { character: Name, value: Name }
Value is Ordered

pub type Printed { takes: Map<Slate, Map<Subject, List<Note>>> }

// This may be given any notes, circled or not, in any order.
pub fn Printed.new(notes: [Note]) -> Printed {
  var printed = Printed { takes: Map() }
  for note in notes {
    if not note.is_circled { continue }
    edit groups = printed.takes.get_or_insert(slate_of(note), Map())
    groups.get_or_insert(subject_of(note), []).push(note)
  }

  printed
}

fn slate_of(note: Note) -> Slate { Slate { scene: note.scene, take_number: note.take_number } }

fn subject_of(note: Note) -> Subject {
  Subject { kind: note.kind, character: finding.subject_of(note).character, item: note.item }
}

// Returns the takes that have notes, in every setup of the scene, by label and then by number.
pub fn Printed.takes_of(self, number: scene.Number) -> List<Slate> {
  @takes.filter_map((slate, _) => if slate.scene.number == number { slate } else { none }).sorted()
}

pub fn Printed.has_note_at(self, slate: Slate, line: Int) -> Bool {
  groups = @takes.get(slate) else return false
  groups.any((_, group) => any_covers(group, line))
}

// Returns the take's notes on the subject, at any lines.
pub fn Printed.notes_on(self, slate: Slate, subject: Subject) -> [Note] {
  from self

  groups = @takes.get(slate) else return []
  groups.get(subject) else return []
}

// Returns each subject that the take has a note on at the line, in no set order.
pub fn Printed.subjects_at(self, slate: Slate, line: Int) -> List<Subject> {
  groups = @takes.get(slate) else return []
  groups.filter_map((subject, group) => if any_covers(group, line) { subject } else { none })
}

// Returns each value that the take has for the subject at the line, once each and in order.
pub fn Printed.values_at(self, slate: Slate, subject: Subject, line: Int) -> List<Value> {
  var values = @notes_on(slate, subject)
    .filter(note => note.covers(line))
    .map(note => Value { character: note.character, value: note.value })
  values.sort()
  values.dedup()
  values
}

pub fn any_covers(notes: [Note], line: Int) -> Bool { notes.any(note => note.covers(line)) }
