// The cuts between an editor's shots.
import json { Json }
import ./note { Line }
import ./scene { Label }
import ./takes { Slate, TakeNumber }

pub data Shot { scene: Label, take_number: TakeNumber, first_line: Line, last_line: Line }
pub Shot is Json { take_number as "take" }

// One side of a cut.
pub data Point { scene: Label, take_number: TakeNumber, line: Line }
pub Point is Json { take_number as "take" }

pub data Cut is Json { from: Point, to: Point }

pub fn Shot.slate(self) -> Slate { Slate { scene: @scene, take_number: @take_number } }

fn Shot.start(self) -> Point {
  Point { scene: @scene, take_number: @take_number, line: @first_line }
}

fn Shot.end(self) -> Point {
  Point { scene: @scene, take_number: @take_number, line: @last_line }
}

// Returns a cut for each two neighboring shots.
pub fn check_list(shots: [Shot]) -> List<Cut> {
  var cuts = List<Cut>()
  for at in 1..shots.size {
    cuts.push(Cut { from: shots[at - 1].end(), to: shots[at].start() })
  }

  cuts
}
