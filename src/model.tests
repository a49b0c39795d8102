// Compares the whole server with a slow, plain model, over small generated logs. This covers what
// the claims don't: the SQL that feeds the answers, and the JSON that they're sent as.
import json { Json }
import server/scenarios { kill, start }
import ./main { hired, with_server }

with scenarios

// There are few choices, so that notes often overlap.
type Line = Int where 1 <= it <= 4
type TakeNumber = Int where 1 <= it <= 3

table Shown  | what: Str                  | subject: Str    | value: Str {
  anna_left  | "prop anna glass left"     | "glass"         | "anna left"
  anna_right | "prop anna glass right"    | "glass"         | "anna right"
  ben_left   | "prop ben glass left"      | "glass"         | "ben left"
  anna_open  | "costume anna jacket open" | "anna's jacket" | "anna open"
  anna_shut  | "costume anna jacket shut" | "anna's jacket" | "anna shut"
  ben_open   | "costume ben jacket open"  | "ben's jacket"  | "ben open"
}

data Entry { number: TakeNumber, shown: Shown, from: Line, to: Line }
type Entries = List<Entry> where it.size <= 12

fn Entry.covers(self, line: Int) -> Bool { min(@from, @to) <= line and line <= max(@from, @to) }

// What an answer says, as a sorted list of statements such as "2 glass: anna left in take 1".
fn expected(entries: [Entry], line: Int, only_disagreements: Bool) -> List<Text> {
  var said = Set<Text>()
  for entry in entries.filter(it => it.covers(line)) {
    rivals = entries.filter(it => it.covers(line) and it.shown.subject == entry.shown.subject)
    disagree = rivals.any(
      a => rivals.any(b => not rivals.any(c => c.number == b.number and c.shown == a.shown))
    )
    if disagree { said.add("{line} {entry.shown.subject}: takes disagree") }
    if disagree or not only_disagreements {
      said.add("{line} {entry.shown.subject}: {entry.shown.value} in take {entry.number}")
    }
  }

  said.keys().sorted()
}

data SentSubject is Json { character: Text? = none, item: Text }
data SentValue is Json { character: Text, value: Text, takes: List<Int> }

data SentFinding is Json {
  subject: SentSubject,
  first_line: Int,
  last_line: Int,
  takes_disagree: Bool,
  values: List<SentValue>,
}

// The same for a reply, but with any repeats left in.
fn actual(findings: Str, line: Int) -> List<Text> {
  var said = List<Text>()
  for found in json.decode<List<SentFinding>>(findings) {
    if line < found.first_line or line > found.last_line { continue }
    subject = if found.subject.character is some(who) {
      "{who}'s {found.subject.item}"
    } else {
      found.subject.item
    }

    if found.takes_disagree { said.push("{line} {subject}: takes disagree") }
    for value in found.values {
      for number in value.takes {
        said.push("{line} {subject}: {value.character} {value.value} in take {number}")
      }
    }
  }

  said.sorted()
}

test "the server agrees with a plain list of notes" (entries: Entries, uncircled: TakeNumber?) {
  set_time_limit(120s)
  with_server(() => {
    sam = hired("sam", "supervisor")
    for number in 1..=3 { _ = main.put_take(sam, "12", number, true) }
    for entry in entries {
      (first, last) = (min(entry.from, entry.to), max(entry.from, entry.to))
      expect main.log(sam, "12", entry.number, entry.shown.what, first, last).status() == 201
    }

    if uncircled is some(number) { _ = main.put_take(sam, "12", number, false) }
    kill()
    start([])

    circled = entries.filter(entry => entry.number != uncircled)
    jumps = sam.post("/questions/disagreements", `{}`).json_at("disagreements")
    for line in 1..=5 {
      question = json.object().put("scene", "12").put("line", line).finish()
      expect actual(sam.post("/questions/line", question).json_at("findings"), line)
        == expected(circled, line, false)
      expect actual(jumps, line) == expected(circled, line, true)
    }

    var open_in = circled
      .filter(entry => entry.shown is :anna_open | :ben_open)
      .map(entry => "{entry.number}")
      .sorted()
    open_in.dedup()
    expect main.column(
      sam.post("/questions/takes", `{"item":"jacket","value":"open"}`),
      "takes",
      "take",
    ) == open_in
    expect sam.post("/search", `{}`).int_at("items.size") == circled.size
  })
}
