// A continuity note: one thing that one take shows, over a range of script lines.
import json { Json }
import sql { Row }
import server/row_ids { Id }
import ./access { Notes }
import ./name { Name }
import ./scene { Label }
import ./takes { TakeNumber }

pub const max_line = 999_999
pub type Line = Int where 1 <= it <= max_line

// A note's `item` and `value` are a prop and the hand that holds it, or a garment and its state. An
// eyeline has no item, and its value is where the character looks.
pub type Kind = prop | costume | eyeline
pub Kind is Json
pub Kind is Row

pub data Note is Row {
  id: Id<Notes>,
  scene: Label,
  take_number: TakeNumber,
  is_circled: Bool,
  kind: Kind,
  character: Name,
  item: Name?,
  value: Name,
  first_line: Line,
  last_line: Line,
  author: Text,
}

pub Note is Json { take_number as "take" }

pub fn Note.covers(self, line: Int) -> Bool {
  claim result == (@first_line <= line and line <= @last_line)

  @first_line <= line <= @last_line
}
