// What takes are compared on, both in a question and across a cut.
import json { Json }
import ./name { Name }
import ./note { Kind, Note }

// What has to match from take to take: a prop, one character's garment or one character's eyeline.
// A prop has no `character`, since who holds it is one of the things that takes can disagree on.
pub data Subject is Json { kind: Kind, character: Name?, item: Name? }

pub fn subject_of(note: Note) -> Subject {
  claim is_about(note, result)

  character = if note.kind is :prop { none } else { some(note.character) }
  Subject { kind: note.kind, character, item: note.item }
}

// Every answer lists props, then costumes, then eyelines, each by item and then by character. This
// takes a subject's parts, so that a long film's notes can be sorted without copying their names.
pub fn subject_order(kind: Kind, item: read Name?, character: read Name?) -> (Int, Str, Str) {
  (Int(kind), item?.key else "", character?.key else "")
}

// ## In the spec's terms

pub spec fn is_about(note: Note, subject: Subject) -> Bool {
  note.kind == subject.kind
    and note.item == subject.item
    and if note.kind is :prop {
      subject.character is none
    } else {
      subject.character == note.character
    }
}
