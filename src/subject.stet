// What takes are compared on, and the values that they show. Questions and cut lists share these.
import json { Json }
import ./name { Name }
import ./note { Kind, Note, is_at }
import ./takes { Slate }

// What has to match from take to take: a prop, one character's garment or one character's eyeline.
// A prop has no `character`, since who holds it is one of the things that takes can disagree on.
pub data Subject is Json { kind: Kind, character: Name?, item: Name? }

pub fn subject_of(note: Note) -> Subject {
  claim is_about(note, result)

  character = if note.kind is :prop { none } else { some(note.character) }
  Subject { kind: note.kind, character, item: note.item }
}

// Every answer lists props, then costumes, then eyelines, each by item and then by character. This
// takes a subject's parts, so that a long film's notes can be sorted without copying their names.
pub fn subject_order(kind: Kind, item: read Name?, character: read Name?) -> (Int, Str, Str) {
  (Int(kind), item?.key else "", character?.key else "")
}

// What a take shows for a subject, such as Anna's left hand for the glass.
pub data Value is Json { character: Name, value: Name }
Value is Ordered

pub fn value_of(note: Note) -> Value {
  claim has_value(note, result)

  Value { character: note.character, value: note.value }
}

// ## In the spec's terms

pub spec fn is_about(note: Note, subject: Subject) -> Bool {
  note.kind == subject.kind
    and note.item == subject.item
    and if note.kind is :prop {
      subject.character is none
    } else {
      subject.character == note.character
    }
}

pub spec fn has_value(note: Note, it: Value) -> Bool {
  note.character == it.character and note.value == it.value
}

// Whether the take is circled, and has this value for the subject at the line.
pub spec fn shows(notes: [Note], subject: Subject, slate: Slate, line: Int, value: Value) -> Bool {
  any note in notes {
    note.is_circled
      and is_about(note, subject)
      and is_at(note, slate, line)
      and has_value(note, value)
  }
}
