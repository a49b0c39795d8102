// A continuity note: one thing that one take shows, over a range of script lines.
import json { Json }
import sql { Row }
import server/row_ids { Id }
import ./access { Notes }
import ./name { Name }
import ./scene { Label }
import ./takes { Slate, TakeNumber }

pub const max_line = 999_999
pub type Line = Int where 1 <= it <= max_line

// A note's `item` and `value` are a prop and the hand that holds it, or a garment and its state. An
// eyeline has no item, and its value is where the character looks.
pub type Kind = prop | costume | eyeline
pub Kind is Json
pub Kind is Row

pub data Note is Row {
  id: Id<Notes>,
  scene: Label,
  take_number: TakeNumber,
  is_circled: Bool,
  kind: Kind,
  character: Name,
  item: Name?,
  value: Name,
  first_line: Line,
  last_line: Line,
  author: Text,
}

pub Note is Json { take_number as "take" }

pub fn Note.covers(self, line: Int) -> Bool {
  claim result == (@first_line <= line and line <= @last_line)

  @first_line <= line <= @last_line
}

pub fn Note.slate(self) -> Slate {
  claim is_on_take(self, result)

  Slate { scene: @scene, take_number: @take_number }
}

// ## In the spec's terms

pub spec fn is_on_take(note: Note, slate: Slate) -> Bool {
  note.scene == slate.scene and note.take_number == slate.take_number
}

pub spec fn is_at(note: Note, slate: Slate, line: Int) -> Bool {
  is_on_take(note, slate) and note.first_line <= line <= note.last_line
}
