// Compares the server's whole reply to a cut list with a slow, plain model's, which follows the
// words of README.md and shares no code with the server.
import json { Json }
import random { Rng }
import server/scenarios { TestClient }
import ./film { Entry, Film, Sight, pick }
import ./main { hired, with_server }

with scenarios

data Shot { scene: Text, number: Int, first_line: Int, last_line: Int }
Shot is Json { number as "take" }

data Question is Json { shots: List<Shot> }

// ## What the answer should be

data Point { scene: Text, number: Int, line: Int }
Point is Json { number as "take" }

data Offer { scene: Text, number: Int }
Offer is Json { number as "take" }

data Subject is Json { kind: Text, character: Text?, item: Text? }
data Value is Json { character: Text, value: Text }

data Compared { subject: Subject, outcome: Text, before: List<Value>, after: List<Value> }
Compared is Json { outcome as "result" }

data Cut is Json {
  from: Point,
  to: Point,
  verdict: Text,
  subjects: List<Compared>,
  instead: List<Offer> = [],
  instead_earlier: List<Offer> = [],
}

fn subject_of(kind: Str, character: Str, item: Str) -> Subject {
  Subject {
    kind,
    character: if kind == "prop" { none } else { some(character) },
    item: if kind == "eyeline" { none } else { some(item) },
  }
}

fn is_at(entry: Entry, at: Point) -> Bool {
  (entry.scene, entry.number) == (at.scene, at.number)
    and entry.first_line <= at.line <= entry.last_line
}

fn values(circled: [Entry], subject: Subject, at: Point) -> List<Value> {
  here = circled.filter(
    it => is_at(it, at) and subject_of(it.kind, it.character, it.item else "") == subject
  )

  var found = List<Value>()
  for (character, value) in here.map(it => (it.character, it.value)).sorted() {
    found.push_unique(Value { character, value })
  }

  found
}

fn disagree(one: [Value], other: [Value]) -> Bool {
  not one.is_empty() and not other.is_empty() and one != other
}

fn compared(circled: [Entry], subject: Subject, from: Point, to: Point) -> Compared {
  (before, after) = (values(circled, subject, from), values(circled, subject, to))
  carried_on = values(circled, subject, Point { ..from, line: to.line })
  led_in = values(circled, subject, Point { ..to, line: from.line })
  outcome = if before.is_empty() or after.is_empty() {
    "unlogged"
  } else if before == after {
    "matches"
  } else if to.line == from.line + 1
      and not (carried_on.is_empty() and led_in.is_empty())
      and not disagree(before, led_in)
      and not disagree(carried_on, after) {
    "changes"
  } else {
    "jumps"
  }

  Compared { subject, outcome, before, after }
}

fn number_of(scene: Str) -> Str { scene.trim_suffix("A") }

// The cut, without its offers.
fn judged(circled: [Entry], earlier: Shot, later: Shot) -> Cut {
  from = Point { scene: earlier.scene, number: earlier.number, line: earlier.last_line }
  to = Point { scene: later.scene, number: later.number, line: later.first_line }
  if number_of(from.scene) != number_of(to.scene) {
    return Cut { from, to, verdict: "new_scene", subjects: [] }
  }

  var subjects = List<Compared>()
  for sight in Sight.all {  // These are in the order that answers use.
    found = compared(circled, subject_of(sight.kind, sight.character, sight.item), from, to)
    if found.before.size + found.after.size > 0 { subjects.push_unique(found) }
  }

  outcomes = subjects.map(it => it.outcome)
  verdict = if outcomes.has("jumps") {
    "jumps"
  } else if outcomes.has("unlogged") or outcomes.is_empty() {
    "unsure"
  } else {
    "clean"
  }

  Cut { from, to, verdict, subjects }
}

fn would_mend(circled: [Entry], shots: [Shot], at: Int, offer: Offer) -> Bool {
  other = Shot { ..shots[at], scene: offer.scene, number: offer.number }
  end = Point { scene: other.scene, number: other.number, line: other.last_line }
  (sent, mended) =
    (judged(circled, shots[at - 1], shots[at]), judged(circled, shots[at - 1], other))
  jumped = sent.subjects.filter(it => it.outcome == "jumps").map(it => it.subject)
  number_of(offer.scene) == number_of(shots[at].scene)
    and circled.any(entry => is_at(entry, end))
    and mended.verdict != "jumps"
    and not mended.subjects.any(it => jumped.has(it.subject) and it.outcome == "unlogged")
    and (at + 1 == shots.size or judged(circled, other, shots[at + 1]).verdict != "jumps")
}

fn would_mend_earlier(circled: [Entry], shots: [Shot], at: Int, offer: Offer) -> Bool {
  other = Shot { ..shots[at], scene: offer.scene, number: offer.number }
  start = Point { scene: other.scene, number: other.number, line: other.first_line }
  (sent, mended) =
    (judged(circled, shots[at], shots[at + 1]), judged(circled, other, shots[at + 1]))
  jumped = sent.subjects.filter(it => it.outcome == "jumps").map(it => it.subject)
  number_of(offer.scene) == number_of(shots[at].scene)
    and circled.any(entry => is_at(entry, start))
    and mended.verdict != "jumps"
    and not mended.subjects.any(it => jumped.has(it.subject) and it.outcome == "unlogged")
    and (at == 0 or judged(circled, shots[at - 1], other).verdict != "jumps")
}

fn all_takes() -> List<Offer> {
  film.scenes.flat_map(scene => film.take_numbers.map(number => Offer { scene, number }))
}

fn cuts(circled: [Entry], shots: [Shot]) -> List<Cut> {
  List.filled_by(shots.size - 1, i => {
    cut = judged(circled, shots[i], shots[i + 1])
    instead =
      all_takes().filter(it => cut.verdict == "jumps" and would_mend(circled, shots, i + 1, it))
    instead_earlier =
      all_takes().filter(it => cut.verdict == "jumps" and would_mend_earlier(circled, shots, i, it))
    Cut { ..cut, instead, instead_earlier }
  })
}

// ## Asking the server

// Half of the shots carry on from the line before, since only those can have a change.
fn draw_shots(edit rng: Rng, usable: [Offer], count: Int) -> List<Shot> {
  var shots = List<Shot>(), last_line = 0
  for _ in 0..count {
    carries_on = last_line < film.last_line and rng.below(2) == 0
    first_line = if carries_on { last_line + 1 } else { 1 + rng.below(film.last_line) }
    last_line = first_line + rng.below(2)
    source = pick(edit rng, usable)
    shots.push(Shot { scene: source.scene, number: source.number, first_line, last_line })
  }

  shots
}

// Sends a random list of the circled takes' shots, and returns its cuts.
fn compare(ed: TestClient, log: Film, edit rng: Rng, count: Int) -> List<Cut> {
  usable = all_takes().filter(it => not log.uncircled.has((it.scene, it.number)))
  if usable.is_empty() { return [] }
  shots = draw_shots(edit rng, usable, count)
  expected = cuts(log.circled(), shots)

  // The question is on both sides, so that a failure shows it.
  question = json.encode(Question { shots })
  expect "{question} {ed.post("/questions/cuts", question).body}"
    == "{question} \{\"asked_by\":\"ed\",\"cuts\":{json.encode(expected)}}"

  for i, cut in expected {
    for offer in cut.instead { expect_no_jump_with(ed, shots, i + 1, offer) }
    for offer in cut.instead_earlier { expect_no_jump_with(ed, shots, i, offer) }
  }

  expected
}

// This doesn't use the model. It does what an editor would, and asks again.
fn expect_no_jump_with(ed: TestClient, shots: [Shot], at: Int, offer: Offer) {
  first = max(at - 1, 0)
  var nearby = copy shots[first..min(at + 2, shots.size)]
  nearby[at - first] = Shot { ..shots[at], scene: offer.scene, number: offer.number }
  reply = ed.post("/questions/cuts", json.encode(Question { shots: nearby }))
  expect reply.status() == 200 and not reply.contains("jumps")
}

type Steps = Int where 0 <= it <= 8

test "a cut list's answer follows a plain list of notes as the log changes" (
  seed: u64,
  steps: Steps,
) {
  set_time_limit(120s)
  with_server(() => {
    var rng = random.new(seed), log = Film()
    ed = hired("ed", "crew")
    for _ in 0..steps {
      for _ in 0..12 { log.change(edit rng) }
      _ = compare(ed, log, edit rng, 2 + rng.below(20))
    }
  })
}

test "long lists agree with that list too, and between them have every kind of answer" {
  set_time_limit(120s)
  with_server(() => {
    var rng = random.new(2), log = Film(), seen = List<Cut>()
    ed = hired("ed", "crew")
    for _ in 0..10 {
      for _ in 0..30 { log.change(edit rng) }
      seen.append(compare(ed, log, edit rng, 200))
    }

    for verdict in ["new_scene", "jumps", "unsure", "clean"] {
      expect seen.any(cut => cut.verdict == verdict)
    }

    for outcome in ["unlogged", "matches", "changes", "jumps"] {
      expect seen.any(cut => cut.subjects.any(it => it.outcome == outcome))
    }

    expect seen.any(cut => cut.instead.size > 1)
    expect seen.any(cut => cut.verdict == "jumps" and cut.instead.is_empty())
    expect seen.any(cut => cut.instead_earlier.size > 1 and cut.instead.is_empty())
    expect seen.any(cut => cut.verdict == "jumps" and cut.instead_earlier.is_empty())
  })
}
