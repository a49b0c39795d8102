// Compares the server's whole reply to each question with a slow, plain model's. This covers what
// the claims don't: the SQL that feeds the answers, their order, and the JSON that they're sent as.
import json { Json }
import random
import server/scenarios { TestClient }
import ./film { Entry, Film, Sight, pick }
import ./main { hired, with_server }

with scenarios

data Question is Json {
  scene: Text? = none,
  line: Int? = none,
  kind: Text? = none,
  character: Text? = none,
  item: Text? = none,
  value: Text? = none,
}

fn Question.is_about(self, entry: Entry) -> Bool {
  (@scene is none or @scene == entry.scene)
    and (@kind is none or @kind == entry.kind)
    and (@character is none or @character == entry.character)
    and (@item is none or @item == entry.item)
    and (@value is none or @value == entry.value)
}

// ## What the answers should be

data Subject is Json { scene: Text, kind: Text, character: Text?, item: Text? }
data Value is Json { character: Text, value: Text, takes: List<Int> }

data Finding is Json {
  subject: Subject,
  first_line: Int,
  last_line: Int,
  takes_disagree: Bool,
  values: List<Value>,
}

data Support { scene: Text, number: Int, notes: List<Entry> }
Support is Json { number as "take" }

fn all_subjects() -> List<Subject> {
  var subjects = List<Subject>()
  for scene in film.scenes {
    for sight in Sight.all {
      character = if sight.kind == "prop" { none } else { some(sight.character) }
      item = if sight.kind == "eyeline" { none } else { some(sight.item) }
      subjects.push_unique(Subject { scene, kind: sight.kind, character, item })
    }
  }

  subjects
}

fn finding(circled: [Entry], asked: Question, subject: Subject, line: Int) -> Finding? {
  about = Question {
    scene: subject.scene,
    kind: subject.kind,
    character: subject.character,
    item: subject.item,
  }

  here = circled.filter(it => about.is_about(it) and it.first_line <= line <= it.last_line)
  if not here.any(it => asked.is_about(it)) { return none }

  var values = List<Value>()
  for (character, value) in here.map(it => (it.character, it.value)).sorted() {
    takes = film.take_numbers.filter(number => shows(here, number, character, value))
    values.push_unique(Value { character, value, takes })
  }

  takes_disagree = here.any(a => here.any(b => not shows(here, b.number, a.character, a.value)))
  Finding { subject, first_line: line, last_line: line, takes_disagree, values }
}

fn shows(entries: [Entry], number: Int, character: Str, value: Str) -> Bool {
  entries.any(it => it.number == number and it.character == character and it.value == value)
}

fn disagreements(circled: [Entry], asked: Question) -> List<Finding> {
  var stretches = List<Finding>()
  for subject in all_subjects() {
    for line in 1..=film.last_line {
      found = finding(circled, asked, subject, line) else continue
      if not found.takes_disagree { continue }
      if edit stretches.last() is some(last)
          and (last.subject, last.last_line + 1, last.values) == (subject, line, found.values) {
        last.last_line = line
      } else {
        stretches.push(found)
      }
    }
  }

  stretches
}

fn supports(circled: [Entry], asked: Question) -> List<Support> {
  var takes = List<Support>()
  for scene in film.scenes {
    for number in film.take_numbers {
      notes = circled.filter(it => it.scene == scene and it.number == number and asked.is_about(it))
      if notes.is_empty() { continue }
      takes.push(Support { scene, number, notes: notes.sorted_by(it => it.first_line) })
    }
  }

  takes
}

// ## Asking the server

// The question is on both sides, so that a failure shows it.
fn expect_reply(ed: TestClient, path: Str, asked: Question, fields: Str) {
  question = json.encode(asked)
  expect "{question} {ed.post(path, question).body}" == "{question} \{\"asked_by\":\"ed\",{fields}}"
}

// Asks each kind of question, with the parts of `asked` that it takes.
fn compare(ed: TestClient, circled: [Entry], asked: Question) {
  topic = Question { ..asked, line: none, value: none }
  reported = "\"disagreements\":{json.encode(disagreements(circled, topic))}"
  has_notes = circled.any(entry => topic.is_about(entry))
  expect_reply(ed, "/questions/disagreements", topic, "{reported},\"has_notes\":{has_notes}")

  takes = "\"takes\":{json.encode(supports(circled, asked))}"
  expect_reply(ed, "/questions/takes", Question { ..asked, line: none }, "{takes},{reported}")

  if asked.scene is not none and asked.line is some(line) {
    findings = all_subjects().filter_map(subject => finding(circled, topic, subject, line))
    fields = "\"findings\":{json.encode(findings)}"
    expect_reply(ed, "/questions/line", Question { ..asked, value: none }, fields)
  }
}

const scenes: List<Text?> = [none, "2", "12", "12A"]
const kinds: List<Text?> = [none, "prop", "costume", "eyeline"]
const characters: List<Text?> = [none, "anna", "ben"]
const items: List<Text?> = [none, "hat", "jacket", "door"]
const asked_values: List<Text?> = [none, "left", "open", "door"]

type Steps = Int where 0 <= it <= 12

test "answers follow a plain list of notes as the log changes" (seed: u64, steps: Steps) {
  set_time_limit(120s)
  with_server(() => {
    var rng = random.new(seed), log = Film()
    ed = hired("ed", "crew")
    for _ in 0..steps {
      for _ in 0..6 { log.change(edit rng) }

      // Half of the parts are left out, or most answers would be empty.
      [kind, character, item, value] = [kinds, characters, items, asked_values].map(
        choices => if rng.below(2) == 0 { none } else { pick(edit rng, choices) }
      ) else panic("there are four")
      (scene, line) = (pick(edit rng, scenes), 1 + rng.below(film.last_line))
      compare(ed, log.circled(), Question { scene, line, kind, character, item, value })
    }

    for scene in scenes {
      for line in 1..=film.last_line + 1 { compare(ed, log.circled(), Question { scene, line }) }
    }
  })
}

test "every way to narrow a question agrees with that list" {
  set_time_limit(120s)
  with_server(() => {
    var rng = random.new(2), log = Film()
    ed = hired("ed", "crew")
    for _ in 0..300 { log.change(edit rng) }

    // Each scene ends with a different one of its takes uncircled.
    for i, scene in film.scenes {
      for j, number in film.take_numbers { log.circle(scene, number, i != j) }
    }

    // The film has to be busy enough to show something.
    stretches = disagreements(log.circled(), Question {})
    for scene in film.scenes {
      for kind in ["prop", "costume", "eyeline"] {
        expect stretches.any(found => found.subject.scene == scene and found.subject.kind == kind)
      }
    }

    for scene in scenes {
      for kind in kinds {
        for character in characters {
          for item in items {
            (line, value) = (1 + rng.below(film.last_line), pick(edit rng, asked_values))
            compare(ed, log.circled(), Question { scene, line, kind, character, item, value })
          }
        }
      }
    }
  })
}
