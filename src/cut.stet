// Whether the cuts between an editor's shots jump, and which takes would mend them.
import json { Json }
import ./note { Line, Note }
import ./printed { Printed, Subject, Value, any_covers }
import ./scene { Label }
import ./takes { Slate, TakeNumber }

pub data Shot { scene: Label, take_number: TakeNumber, first_line: Line, last_line: Line }
pub Shot is Json { take_number as "take" }

// One side of a cut.
pub data Point { scene: Label, take_number: TakeNumber, line: Line }
pub Point is Json { take_number as "take" }

pub type Outcome = unlogged | matches | changes | jumps
pub type Verdict = new_scene | jumps | unsure | clean

pub data Comparison { subject: Subject, outcome: Outcome, before: List<Value>, after: List<Value> }
pub Comparison is Json { outcome as "result" }

pub data Cut is Json {
  from: Point,
  to: Point,
  verdict: Verdict,
  subjects: List<Comparison>,
  instead: List<Slate>,
}

pub fn Shot.slate(self) -> Slate { Slate { scene: @scene, take_number: @take_number } }
fn Shot.start(self) -> Point { point(@slate(), @first_line) }
fn Shot.end(self) -> Point { point(@slate(), @last_line) }

fn point(slate: Slate, line: Line) -> Point {
  Point { scene: slate.scene, take_number: slate.take_number, line }
}

fn Point.slate(self) -> Slate { Slate { scene: @scene, take_number: @take_number } }

// Returns a cut for each two neighboring shots.
pub fn check_list(log: Printed, shots: [Shot]) -> List<Cut> {
  var cuts = List<Cut>()
  for at in 1..shots.size {
    next = shots.get(at + 1).map(shot => shot.start())
    cuts.push(check_cut(log, shots[at - 1].end(), shots[at], next))
  }

  cuts
}

// Checks the cut into `shot`. `next` is where the shot after it starts, if there is one.
fn check_cut(log: Printed, from: Point, shot: Shot, next: Point?) -> Cut {
  to = shot.start()
  if not are_one_scene(from.scene, to.scene) {
    return Cut { from, to, verdict: :new_scene, subjects: [], instead: [] }
  }

  subjects = compare(log, from, to)
  verdict = verdict_of(subjects)
  instead = if verdict is :jumps { replacements(log, from, shot, next, subjects) } else { [] }
  Cut { from, to, verdict, subjects, instead }
}

fn compare(log: Printed, from: Point, to: Point) -> List<Comparison> {
  subjects_across(log, from, to).map(subject => Comparison {
    subject,
    outcome: outcome(log, subject, from, to),
    before: log.values_at(from.slate(), subject, from.line),
    after: log.values_at(to.slate(), subject, to.line),
  })
}

// Labels with the same number are setups of one scene.
fn are_one_scene(one: Label, other: Label) -> Bool { one.number == other.number }

// Returns each subject with a note on either side, in the order that findings have.
fn subjects_across(log: Printed, from: Point, to: Point) -> List<Subject> {
  var subjects =
    Set.of(log.subjects_at(from.slate(), from.line) + log.subjects_at(to.slate(), to.line)).keys()
  subjects.sort_by(it => (Int(it.kind), it.item?.key else "", it.character?.key else ""))
  subjects
}

fn verdict_of(subjects: [Comparison]) -> Verdict {
  if subjects.any(it => it.outcome is :jumps) { return :jumps }
  if subjects.is_empty() or subjects.any(it => it.outcome is :unlogged) { return :unsure }
  :clean
}

fn outcome(log: Printed, subject: Subject, from: Point, to: Point) -> Outcome {
  earlier = log.notes_on(from.slate(), subject)
  later = log.notes_on(to.slate(), subject)
  if not any_covers(earlier, from.line) or not any_covers(later, to.line) { return :unlogged }
  if have_same_values(earlier, from.line, later, to.line) { return :matches }

  is_in_the_action = to.line == from.line + 1
    and (any_covers(earlier, to.line) or any_covers(later, from.line))
    and not disagree_at(earlier, later, from.line)
    and not disagree_at(earlier, later, to.line)
  if is_in_the_action { :changes } else { :jumps }
}

// Each list is one take's notes on the same subject.
fn disagree_at(one: [Note], other: [Note], line: Line) -> Bool {
  any_covers(one, line) and any_covers(other, line) and not have_same_values(one, line, other, line)
}

fn have_same_values(one: [Note], one_line: Line, other: [Note], other_line: Line) -> Bool {
  one.all(note => not note.covers(one_line) or has_value_of(note, other, other_line))
    and other.all(note => not note.covers(other_line) or has_value_of(note, one, one_line))
}

fn has_value_of(note: Note, notes: [Note], line: Line) -> Bool {
  notes.any(it => it.covers(line) and it.character == note.character and it.value == note.value)
}

// Returns each take that could replace the shot on its lines, and mend the cut that has `subjects`.
fn replacements(
  log: Printed,
  from: Point,
  shot: Shot,
  next: Point?,
  subjects: [Comparison],
) -> List<Slate> {
  jumped = subjects.filter_map(it => if it.outcome is :jumps { it.subject } else { none })
  log.takes_of(shot.scene.number).filter(slate => {
    (start, end) = (point(slate, shot.first_line), point(slate, shot.last_line))
    log.has_note_at(slate, end.line)
      and jumped.all(subject => outcome(log, subject, from, start) is not :unlogged)
      and not is_jump(log, from, start)
      and not (next is some(to) and is_jump(log, end, to))
  })
}

// A subject can only jump if both sides have it, so it's enough to look at one side's.
fn is_jump(log: Printed, from: Point, to: Point) -> Bool {
  are_one_scene(from.scene, to.scene)
    and log.subjects_at(from.slate(), from.line)
      .any(subject => outcome(log, subject, from, to) is :jumps)
}
