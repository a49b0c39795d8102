// Finds the takes that would mend a cut that jumps.
part of cut

// Both lists of offers follow one rule. `instead` reads the cut list forward, from the earlier shot
// to the later one, and `instead_earlier` reads it backward.
type Direction = forward | backward

// A shot to be replaced, between its neighbors. In reading order, the cut that jumps is from `kept`
// to `shot`, and `beyond` comes after them.
data Slot { direction: Direction, kept: Shot, shot: Shot, beyond: Shot? }

// Returns each take that could fill the slot, and mend its cut, which has `subjects`.
fn offers_for(log: Printed, slot: Slot, subjects: [Comparison]) -> List<Slate> {
  proved require is_slot_of(slot, subjects, log.notes)
  claim every slate in result { would_fill(log.notes, slate, slot) }
  claim every slate: Slate {
    if would_fill(log.notes, slate, slot) { result.has(slate) }
  }

  claim result.all_distinct(slate => slate)

  candidates = log.takes_of(slot.shot.scene.number)
  prove every slate: Slate {
    if would_fill(log.notes, slate, slot) { candidates.has(slate) }
  }

  candidates.into_filtered(slate => mends(log, slate, slot, subjects))
}

fn mends(log: Printed, slate: Slate, slot: Slot, subjects: [Comparison]) -> Bool {
  proved require slate.scene.number == slot.shot.scene.number
  proved require is_slot_of(slot, subjects, log.notes)
  claim result == would_fill(log.notes, slate, slot)

  direction = slot.direction
  stand_in = Shot { ..slot.shot, scene: slate.scene, take_number: slate.take_number }
  (near, far) = (direction.entry(stand_in), direction.exit(stand_in))
  log.has_note_at(slate, far.line)
    and logs_what_jumped(log, near, subjects)
    and not direction.jumps(log, direction.exit(slot.kept), near)
    // The take mustn't mend this cut by moving the jump to the shot's other one.
    and not (slot.beyond is some(beyond) and direction.jumps(log, far, direction.entry(beyond)))
}

// Where a reader of the list comes into the shot, and where they leave it.
fn Direction.entry(self, shot: Shot) -> Point {
  match self {
    :forward => shot.start()
    :backward => shot.end()
  }
}

fn Direction.exit(self, shot: Shot) -> Point {
  match self {
    :forward => shot.end()
    :backward => shot.start()
  }
}

// Whether the cut between two points jumps. They're given in reading order.
fn Direction.jumps(self, log: Printed, first: Point, second: Point) -> Bool {
  match self {
    :forward => is_jump(log, first, second)
    :backward => is_jump(log, second, first)
  }
}

// The cut's other side has a note on each subject that jumped, so only this one can be unlogged.
fn logs_what_jumped(log: Printed, side: Point, subjects: [Comparison]) -> Bool {
  claim result == every it in subjects {
    if it.outcome is :jumps { is_logged(log.notes, it.subject, side.slate(), side.line) }
  }

  slate = side.slate()
  subjects.all(
    it => it.outcome is not :jumps or any_covers(log.notes_on(slate, it.subject), side.line)
  )
}
