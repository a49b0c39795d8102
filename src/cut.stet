// Whether the cuts between an editor's shots jump, and which takes would mend them.
part proofs/cut

import json { Json }
import ./note { Line, Note, is_at }
import ./printed { Printed, any_covers, are_the_values, is_take_group, is_logged }
import ./scene { Label }
import ./subject { Subject, Value, is_about, shows, subject_of, subject_order, value_of }
import ./takes { Slate, TakeNumber }

pub data Shot { scene: Label, take_number: TakeNumber, first_line: Line, last_line: Line }
pub Shot is Json { take_number as "take" }

// One side of a cut.
pub data Point { scene: Label, take_number: TakeNumber, line: Line }
pub Point is Json { take_number as "take" }

pub type Outcome = unlogged | matches | changes | jumps
pub type Verdict = new_scene | jumps | unsure | clean

pub data Comparison { subject: Subject, outcome: Outcome, before: List<Value>, after: List<Value> }
pub Comparison is Json { outcome as "result" }

pub data Cut is Json {
  from: Point,
  to: Point,
  verdict: Verdict,
  subjects: List<Comparison>,
  instead: List<Slate>,
  instead_earlier: List<Slate>,
}

pub fn Shot.slate(self) -> Slate { Slate { scene: @scene, take_number: @take_number } }
fn Shot.start(self) -> Point { point(@slate(), @first_line) }
fn Shot.end(self) -> Point { point(@slate(), @last_line) }

fn point(slate: Slate, line: Line) -> Point {
  Point { scene: slate.scene, take_number: slate.take_number, line }
}

fn Point.slate(self) -> Slate {
  claim result.scene == @scene and result.take_number == @take_number

  Slate { scene: @scene, take_number: @take_number }
}

// Returns a cut for each two neighboring shots.
pub fn check_list(log: Printed, shots: [Shot]) -> List<Cut> {
  claim result.size == max(shots.size - 1, 0)
  claim every i, cut in result {
    is_between(cut, shots[i], shots[i + 1]) and is_exact(cut, log.notes)
  }

  claim every i, cut in result {
    has_the_offers(cut, log.notes, shots[i + 1], shots.get(i + 2))
  }

  claim every i, cut in result {
    has_the_earlier_offers(cut, log.notes, shots.get(i - 1), shots[i])
  }

  var cuts = List<Cut>()
  for at in 1..shots.size {
    cuts.push(check_cut(log, shots.get(at - 2), shots[at - 1], shots[at], shots.get(at + 1)))
  }

  cuts
}

// Checks the cut from `earlier` to `later`. `previous` and `next` are the shots around those two.
fn check_cut(log: Printed, previous: Shot?, earlier: Shot, later: Shot, next: Shot?) -> Cut {
  claim result.from == earlier.end() and result.to == later.start() and is_exact(result, log.notes)
  claim has_the_offers(result, log.notes, later, next)
  claim has_the_earlier_offers(result, log.notes, previous, earlier)

  (from, to) = (earlier.end(), later.start())
  if not are_one_scene(from.scene, to.scene) {
    return Cut { from, to, verdict: :new_scene, subjects: [], instead: [], instead_earlier: [] }
  }

  subjects = compare(log, from, to)
  verdict = verdict_of(subjects)
  if verdict is not :jumps {
    return Cut { from, to, verdict, subjects, instead: [], instead_earlier: [] }
  }

  later_slot = Slot { direction: :forward, kept: earlier, shot: later, beyond: next }
  earlier_slot = Slot { direction: :backward, kept: later, shot: earlier, beyond: previous }
  instead = offers_for(log, later_slot, subjects)
  instead_earlier = offers_for(log, earlier_slot, subjects)
  Cut { from, to, verdict, subjects, instead, instead_earlier }
}

fn compare(log: Printed, from: Point, to: Point) -> List<Comparison> {
  claim are_the_subjects(result, log.notes, from, to)

  subjects_across(log, from, to).map(subject => Comparison {
    subject,
    outcome: outcome(log, subject, from, to),
    before: log.values_at(from.slate(), subject, from.line),
    after: log.values_at(to.slate(), subject, to.line),
  })
}

// Labels with the same number are setups of one scene.
fn are_one_scene(one: Label, other: Label) -> Bool { one.number == other.number }

// Returns each subject with a note on either side, in order.
fn subjects_across(log: Printed, from: Point, to: Point) -> List<Subject> {
  claim every subject in result {
    is_logged(log.notes, subject, from.slate(), from.line)
      or is_logged(log.notes, subject, to.slate(), to.line)
  }

  claim every note in log.notes {
    if is_beside(note, from, to) { result.has(subject_of(note)) }
  }

  claim result.all_distinct(subject => subject)

  var subjects =
    Set.of(log.subjects_at(from.slate(), from.line) + log.subjects_at(to.slate(), to.line)).keys()
  subjects.sort_by(it => subject_order(it.kind, it.item, it.character))
  subjects
}

fn verdict_of(subjects: [Comparison]) -> Verdict {
  if subjects.any(it => it.outcome is :jumps) { return :jumps }
  if subjects.is_empty() or subjects.any(it => it.outcome is :unlogged) { return :unsure }
  :clean
}

fn outcome(log: Printed, subject: Subject, from: Point, to: Point) -> Outcome {
  claim result == outcome_by_rule(log.notes, subject, from, to)

  earlier = log.notes_on(from.slate(), subject)
  later = log.notes_on(to.slate(), subject)
  proof groups_give_the_outcome(earlier, later, log.notes, subject, from, to)
  outcome_of(earlier, from.line, later, to.line)
}

// Each list is one take's notes on the same subject.
fn outcome_of(earlier: [Note], from: Line, later: [Note], to: Line) -> Outcome {
  if not any_covers(earlier, from) or not any_covers(later, to) { return :unlogged }
  if have_same_values(earlier, from, later, to) { return :matches }

  is_in_the_action = to == from + 1
    and (any_covers(earlier, to) or any_covers(later, from))
    and not disagree_at(earlier, later, from)
    and not disagree_at(earlier, later, to)
  if is_in_the_action { :changes } else { :jumps }
}

fn disagree_at(one: [Note], other: [Note], line: Line) -> Bool {
  any_covers(one, line) and any_covers(other, line) and not have_same_values(one, line, other, line)
}

fn have_same_values(one: [Note], one_line: Line, other: [Note], other_line: Line) -> Bool {
  one.all(note => not note.covers(one_line) or has_value_of(note, other, other_line))
    and other.all(note => not note.covers(other_line) or has_value_of(note, one, one_line))
}

fn has_value_of(note: Note, notes: [Note], line: Line) -> Bool {
  notes.any(it => it.covers(line) and it.character == note.character and it.value == note.value)
}

// Both lists of offers follow one rule. `instead` reads the cut list forward, from the earlier shot
// to the later one, and `instead_earlier` reads it backward.
type Direction = forward | backward

// A shot to be replaced, between its neighbors. In reading order, the cut that jumps is from `kept`
// to `shot`, and `beyond` comes after them.
data Slot { direction: Direction, kept: Shot, shot: Shot, beyond: Shot? }

// Returns each take that could fill the slot, and mend its cut, which has `subjects`.
fn offers_for(log: Printed, slot: Slot, subjects: [Comparison]) -> List<Slate> {
  proved require is_slot_of(slot, subjects, log.notes)
  claim every slate in result { would_fill(log.notes, slate, slot) }
  claim every slate: Slate {
    if would_fill(log.notes, slate, slot) { result.has(slate) }
  }

  claim result.all_distinct(slate => slate)

  candidates = log.takes_of(slot.shot.scene.number)
  prove every slate: Slate {
    if would_fill(log.notes, slate, slot) { candidates.has(slate) }
  }

  candidates.into_filtered(slate => mends(log, slate, slot, subjects))
}

fn mends(log: Printed, slate: Slate, slot: Slot, subjects: [Comparison]) -> Bool {
  proved require slate.scene.number == slot.shot.scene.number
  proved require is_slot_of(slot, subjects, log.notes)
  claim result == would_fill(log.notes, slate, slot)

  direction = slot.direction
  stand_in = Shot { ..slot.shot, scene: slate.scene, take_number: slate.take_number }
  (near, far) = (direction.entry(stand_in), direction.exit(stand_in))
  log.has_note_at(slate, far.line)
    and logs_what_jumped(log, near, subjects)
    and not direction.jumps(log, direction.exit(slot.kept), near)
    // The take mustn't mend this cut by moving the jump to the shot's other one.
    and not (slot.beyond is some(beyond) and direction.jumps(log, far, direction.entry(beyond)))
}

// Where a reader of the list comes into the shot, and where they leave it.
fn Direction.entry(self, shot: Shot) -> Point {
  match self {
    :forward => shot.start()
    :backward => shot.end()
  }
}

fn Direction.exit(self, shot: Shot) -> Point {
  match self {
    :forward => shot.end()
    :backward => shot.start()
  }
}

// Whether the cut between two points jumps. They're given in reading order.
fn Direction.jumps(self, log: Printed, first: Point, second: Point) -> Bool {
  match self {
    :forward => is_jump(log, first, second)
    :backward => is_jump(log, second, first)
  }
}

// The cut's other side has a note on each subject that jumped, so only this one can be unlogged.
fn logs_what_jumped(log: Printed, side: Point, subjects: [Comparison]) -> Bool {
  claim result == every it in subjects {
    if it.outcome is :jumps { is_logged(log.notes, it.subject, side.slate(), side.line) }
  }

  slate = side.slate()
  subjects.all(
    it => it.outcome is not :jumps or any_covers(log.notes_on(slate, it.subject), side.line)
  )
}

// A subject can only jump if both sides have it, so it's enough to look at one side's. This runs up
// to four times for each cut and each take of its scene, so it looks the two takes up just once.
fn is_jump(log: Printed, from: Point, to: Point) -> Bool {
  claim result == has_jump(log.notes, from, to)

  if not are_one_scene(from.scene, to.scene) { return false }
  before = log.groups_of(from.slate()) else return false
  after = log.groups_of(to.slate()) else return false
  prove every subject, earlier in before {
    if after.get(subject) is some(later) {
      outcome_of(earlier, from.line, later, to.line)
        == outcome_by_rule(log.notes, subject, from, to)
    }
  } by {
    if after.get(subject) is some(later) {
      groups_give_the_outcome(earlier, later, log.notes, subject, from, to)
    }
  }

  prove every subject: Subject {
    if outcome_by_rule(log.notes, subject, from, to) is :jumps {
      before.has(subject) and after.has(subject)
    }
  }

  before.any(
    (subject, earlier) => any_covers(earlier, from.line)
      and after.get(subject) is some(later)
      and outcome_of(earlier, from.line, later, to.line) is :jumps
  )
}

// ## The rules, in the spec's terms

pub spec fn is_between(cut: Cut, earlier: Shot, later: Shot) -> Bool {
  cut.from
      == Point { scene: earlier.scene, take_number: earlier.take_number, line: earlier.last_line }
    and cut.to
      == Point { scene: later.scene, take_number: later.take_number, line: later.first_line }
}

// The cut has the right subjects and the right verdict.
pub spec fn is_exact(cut: Cut, notes: [Note]) -> Bool {
  if cut.from.scene.number != cut.to.scene.number {
    return cut.verdict is :new_scene and cut.subjects.is_empty()
  }

  are_the_subjects(cut.subjects, notes, cut.from, cut.to)
    and if any it in cut.subjects { it.outcome is :jumps } {
      cut.verdict is :jumps
    } else if cut.subjects.is_empty() or any it in cut.subjects { it.outcome is :unlogged } {
      cut.verdict is :unsure
    } else {
      cut.verdict is :clean
    }
}

// No subject is made up, left out or repeated, and each has its values and its result.
pub spec fn are_the_subjects(
  subjects: [Comparison],
  notes: [Note],
  from: Point,
  to: Point,
) -> Bool {
  (every it in subjects {
    not (it.before.is_empty() and it.after.is_empty())
      and are_the_values(it.before, notes, it.subject, from.slate(), from.line)
      and are_the_values(it.after, notes, it.subject, to.slate(), to.line)
      and it.outcome == outcome_by_rule(notes, it.subject, from, to)
  })
    and (every note in notes {
      if is_beside(note, from, to) {
        any it in subjects { is_about(note, it.subject) }
      }
    })
    and subjects.all_distinct(it => it.subject)
}

pub spec fn is_beside(note: Note, from: Point, to: Point) -> Bool {
  is_at(note, from.slate(), from.line) or is_at(note, to.slate(), to.line)
}

pub spec fn outcome_by_rule(notes: [Note], subject: Subject, from: Point, to: Point) -> Outcome {
  opaque
  (one, other) = (from.slate(), to.slate())
  if not is_logged(notes, subject, one, from.line)
      or not is_logged(notes, subject, other, to.line) {
    :unlogged
  } else if are_alike(notes, subject, one, from.line, other, to.line) {
    :matches
  } else if to.line == from.line + 1
      and (any slate in [one, other] {
        is_logged(notes, subject, slate, from.line) and is_logged(notes, subject, slate, to.line)
      })
      and not disagree(notes, subject, one, other, from.line)
      and not disagree(notes, subject, one, other, to.line) {
    :changes
  } else {
    :jumps
  }
}

pub spec fn disagree(notes: [Note], subject: Subject, one: Slate, other: Slate, line: Int) -> Bool {
  is_logged(notes, subject, one, line)
    and is_logged(notes, subject, other, line)
    and not are_alike(notes, subject, one, line, other, line)
}

// Neither take has a value at its line that the other lacks at its own.
pub spec fn are_alike(
  notes: [Note],
  subject: Subject,
  one: Slate,
  one_line: Int,
  other: Slate,
  other_line: Int,
) -> Bool {
  every note in notes {
    if is_about(note, subject) and (is_at(note, one, one_line) or is_at(note, other, other_line)) {
      shows(notes, subject, one, one_line, value_of(note))
        and shows(notes, subject, other, other_line, value_of(note))
    }
  }
}

pub spec fn has_jump(notes: [Note], from: Point, to: Point) -> Bool {
  from.scene.number == to.scene.number
    and any subject: Subject { outcome_by_rule(notes, subject, from, to) is :jumps }
}

// The code finds both lists of offers in one way. Their rules are written out apart, as README.md
// gives them, so that the claims also check which way the code reads the list.

pub spec fn has_the_offers(cut: Cut, notes: [Note], shot: Shot, next: Shot?) -> Bool {
  if cut.verdict is not :jumps { return cut.instead.is_empty() }
  are_all_that_mend(cut.instead, notes, cut.from, shot, next)
}

pub spec fn are_all_that_mend(
  slates: [Slate],
  notes: [Note],
  from: Point,
  shot: Shot,
  next: Shot?,
) -> Bool {
  (every slate in slates { would_mend(notes, slate, from, shot, next) })
    and (every slate: Slate {
      if would_mend(notes, slate, from, shot, next) { slates.has(slate) }
    })
    and slates.all_distinct(slate => slate)
}

pub spec fn would_mend(notes: [Note], slate: Slate, from: Point, shot: Shot, next: Shot?) -> Bool {
  opaque
  other = Shot { ..shot, scene: slate.scene, take_number: slate.take_number }
  slate.scene.number == shot.scene.number
    and (any note in notes { is_at(note, slate, shot.last_line) })
    and not has_jump(notes, from, other.start())
    and (every subject: Subject {
      if outcome_by_rule(notes, subject, from, shot.start()) is :jumps {
        outcome_by_rule(notes, subject, from, other.start()) is not :unlogged
      }
    })
    and if next is some(later) { not has_jump(notes, other.end(), later.start()) }
}

pub spec fn has_the_earlier_offers(cut: Cut, notes: [Note], previous: Shot?, shot: Shot) -> Bool {
  if cut.verdict is not :jumps { return cut.instead_earlier.is_empty() }
  are_all_that_mend_earlier(cut.instead_earlier, notes, previous, shot, cut.to)
}

pub spec fn are_all_that_mend_earlier(
  slates: [Slate],
  notes: [Note],
  previous: Shot?,
  shot: Shot,
  to: Point,
) -> Bool {
  (every slate in slates { would_mend_earlier(notes, slate, previous, shot, to) })
    and (every slate: Slate {
      if would_mend_earlier(notes, slate, previous, shot, to) { slates.has(slate) }
    })
    and slates.all_distinct(slate => slate)
}

pub spec fn would_mend_earlier(
  notes: [Note],
  slate: Slate,
  previous: Shot?,
  shot: Shot,
  to: Point,
) -> Bool {
  opaque
  other = Shot { ..shot, scene: slate.scene, take_number: slate.take_number }
  slate.scene.number == shot.scene.number
    and (any note in notes { is_at(note, slate, shot.first_line) })
    and not has_jump(notes, other.end(), to)
    and (every subject: Subject {
      if outcome_by_rule(notes, subject, shot.end(), to) is :jumps {
        outcome_by_rule(notes, subject, other.end(), to) is not :unlogged
      }
    })
    and if previous is some(before) { not has_jump(notes, before.end(), other.start()) }
}

// The harm to rule out: an editor puts an offered take in place of its shot, and finds that it was
// never printed, or that the list now jumps on one side of it.
pub proof fn an_offer_leaves_no_jump(
  log: Printed,
  shots: [Shot],
  at: Int,
  slate: Slate,
  mended: [Shot],
) {
  require 1 <= at < shots.size, check_list(log, shots)[at - 1].instead.has(slate)
  require mended == shots.with_item_at(at, Shot {
    ..shots[at],
    scene: slate.scene,
    take_number: slate.take_number,
  })

  claim any note in log.notes { note.is_circled and note.slate() == slate }
  claim check_list(log, mended)[at - 1].verdict is not :jumps
  claim if at + 1 < shots.size { check_list(log, mended)[at].verdict is not :jumps }

  // The offer ruled out a jump at these points, and a verdict never makes one up.
  prove would_mend(log.notes, slate, shots[at - 1].end(), shots[at], shots.get(at + 1))
  prove every cut in check_list(log, mended) {
    if cut.verdict is :jumps { has_jump(log.notes, cut.from, cut.to) }
  }
}

// The same harm, from a take that's offered for the earlier shot.
pub proof fn an_earlier_offer_leaves_no_jump(
  log: Printed,
  shots: [Shot],
  at: Int,
  slate: Slate,
  mended: [Shot],
) {
  require 0 <= at < shots.size - 1, check_list(log, shots)[at].instead_earlier.has(slate)
  require mended == shots.with_item_at(at, Shot {
    ..shots[at],
    scene: slate.scene,
    take_number: slate.take_number,
  })

  claim any note in log.notes { note.is_circled and note.slate() == slate }
  claim check_list(log, mended)[at].verdict is not :jumps
  claim if at > 0 { check_list(log, mended)[at - 1].verdict is not :jumps }

  prove would_mend_earlier(log.notes, slate, shots.get(at - 1), shots[at], shots[at + 1].start())
  prove every cut in check_list(log, mended) {
    if cut.verdict is :jumps { has_jump(log.notes, cut.from, cut.to) }
  }
}

// The harm to rule out: an editor is told that a cut is clean, when something on one side of it
// was never logged on the other, or is different there with lines cut out in between.
pub proof fn clean_hides_nothing(cut: Cut, notes: [Note], note: Note) {
  require is_exact(cut, notes), cut.verdict is :clean
  require notes.has(note), is_beside(note, cut.from, cut.to)
  claim every side in [cut.from, cut.to] {
    is_logged(notes, subject_of(note), side.slate(), side.line)
      and if cut.to.line != cut.from.line + 1 {
        shows(notes, subject_of(note), side.slate(), side.line, value_of(note))
      }
  }
}
