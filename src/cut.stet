// Whether the cuts between an editor's shots jump, and which takes would mend them.
part cut/comparing, cut/offering, cut/rules, cut/harms, proofs/cut

import json { Json }
import ./note { Line, Note, is_at }
import ./printed { Printed, any_covers, are_the_values, is_take_group, is_logged }
import ./scene { Label }
import ./subject { Subject, Value, is_about, shows, subject_of, subject_order, value_of }
import ./takes { Slate, TakeNumber }

pub data Shot { scene: Label, take_number: TakeNumber, first_line: Line, last_line: Line }
pub Shot is Json { take_number as "take" }

// One side of a cut.
pub data Point { scene: Label, take_number: TakeNumber, line: Line }
pub Point is Json { take_number as "take" }

pub type Outcome = unlogged | matches | changes | jumps
pub type Verdict = new_scene | jumps | unsure | clean

pub data Comparison { subject: Subject, outcome: Outcome, before: List<Value>, after: List<Value> }
pub Comparison is Json { outcome as "result" }

pub data Cut is Json {
  from: Point,
  to: Point,
  verdict: Verdict,
  subjects: List<Comparison>,
  instead: List<Slate>,
  instead_earlier: List<Slate>,
}

pub fn Shot.slate(self) -> Slate { Slate { scene: @scene, take_number: @take_number } }
fn Shot.start(self) -> Point { point(@slate(), @first_line) }
fn Shot.end(self) -> Point { point(@slate(), @last_line) }

fn point(slate: Slate, line: Line) -> Point {
  Point { scene: slate.scene, take_number: slate.take_number, line }
}

fn Point.slate(self) -> Slate {
  claim result.scene == @scene and result.take_number == @take_number

  Slate { scene: @scene, take_number: @take_number }
}

// Returns a cut for each two neighboring shots.
pub fn check_list(log: Printed, shots: [Shot]) -> List<Cut> {
  claim result.size == max(shots.size - 1, 0)
  claim every i, cut in result {
    is_between(cut, shots[i], shots[i + 1]) and is_exact(cut, log.notes)
  }

  claim every i, cut in result {
    has_the_offers(cut, log.notes, shots[i + 1], shots.get(i + 2))
  }

  claim every i, cut in result {
    has_the_earlier_offers(cut, log.notes, shots.get(i - 1), shots[i])
  }

  var cuts = List<Cut>()
  for at in 1..shots.size {
    cuts.push(check_cut(log, shots.get(at - 2), shots[at - 1], shots[at], shots.get(at + 1)))
  }

  cuts
}

// Checks the cut from `earlier` to `later`. `previous` and `next` are the shots around those two.
fn check_cut(log: Printed, previous: Shot?, earlier: Shot, later: Shot, next: Shot?) -> Cut {
  claim result.from == earlier.end() and result.to == later.start() and is_exact(result, log.notes)
  claim has_the_offers(result, log.notes, later, next)
  claim has_the_earlier_offers(result, log.notes, previous, earlier)

  (from, to) = (earlier.end(), later.start())
  if not are_one_scene(from.scene, to.scene) {
    return Cut { from, to, verdict: :new_scene, subjects: [], instead: [], instead_earlier: [] }
  }

  subjects = compare(log, from, to)
  verdict = verdict_of(subjects)
  if verdict is not :jumps {
    return Cut { from, to, verdict, subjects, instead: [], instead_earlier: [] }
  }

  later_slot = Slot { direction: :forward, kept: earlier, shot: later, beyond: next }
  earlier_slot = Slot { direction: :backward, kept: later, shot: earlier, beyond: previous }
  instead = offers_for(log, later_slot, subjects)
  instead_earlier = offers_for(log, earlier_slot, subjects)
  Cut { from, to, verdict, subjects, instead, instead_earlier }
}
