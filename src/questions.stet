// The questions that any of the crew may ask. Each is a POST, since it saves who asked it.
import json { Json }
import server/db { Tx }
import server/http { Request, SignedIn }
import server/verbs { Verbs }
import ./access
import ./answer { Support, Topic }
import ./cut { Cut }
import ./finding { Finding }
import ./name { Name }
import ./note { Kind, Line, Note }
import ./printed { Printed }
import ./queries { Recorded }
import ./scene { Label }
import ./shots { Shots }
import ./takes

pub fn add_routes(edit router: http.Router<Text>) {
  // A question about a whole film holds all of its notes, which needs more than the usual 250 ms
  // and 256 MiB. Just under 400,000 take 0.6 GiB with ordinary names, and over 3 GiB with the
  // longest.
  router.with(http.Options { cpu: 5s, memory: 4 << 30 }, group => {
    group.write("POST /questions/line", ask_about_line)
    group.write("POST /questions/disagreements", ask_for_disagreements)
    group.write("POST /questions/takes", ask_which_takes)

    // If it's indented, a list of 500 shots can be over the usual 64 KiB.
    group.with(http.Options { max_body: 1 << 20 }, long => {
      long.write("POST /questions/cuts", ask_about_cuts)
    })
  })
}

// Reads the circled notes in one statement, so an answer never mixes two moments. It only narrows
// them by parts of a subject, which leaves each subject with all of its notes or none.
fn read_notes(member: SignedIn<Text>, scene: Label?, topic: Topic) -> List<Note> {
  var rows = access.circled_notes(member)
  if scene is some(label) { rows = rows.where("scene_key = {label.sort_key()}") }
  if topic.kind is some(kind) { rows = rows.where("kind = {kind}") }
  if topic.item is some(item) { rows = rows.where("item = {item}") }
  db.all<Note>("select * from {rows} found")
}

data LineQuestion is Json {
  scene: Label,
  line: Line,
  kind: Kind? = none,
  character: Name? = none,
  item: Name? = none,
}

data LineAnswer is Json { findings: List<Finding> }

// Which hand held the glass at line 42 of scene 12A?
fn ask_about_line(
  member: SignedIn<Text>,
  request: Request,
  asked: LineQuestion,
) -> Recorded<LineAnswer> {
  topic = Topic { kind: asked.kind, character: asked.character, item: asked.item }
  notes = read_notes(member, asked.scene, topic)
  findings = request.compute(() => answer.at_line(notes, topic, asked.line))
  queries.record(member, :line, asked, LineAnswer { findings })
}

data DisagreementsQuestion is Json {
  scene: Label? = none,
  kind: Kind? = none,
  character: Name? = none,
  item: Name? = none,
}

data DisagreementsAnswer is Json { disagreements: List<Finding>, has_notes: Bool }

// Where do the circled takes disagree?
fn ask_for_disagreements(
  member: SignedIn<Text>,
  request: Request,
  asked: DisagreementsQuestion,
) -> Recorded<DisagreementsAnswer> {
  topic = Topic { kind: asked.kind, character: asked.character, item: asked.item }
  notes = read_notes(member, asked.scene, topic)
  found = request.compute(() => DisagreementsAnswer {
    disagreements: answer.disagreements(notes, topic),
    has_notes: answer.has_notes(notes, topic),
  })

  queries.record(member, :disagreements, asked, found)
}

data TakesQuestion is Json {
  scene: Label? = none,
  kind: Kind? = none,
  character: Name? = none,
  item: Name? = none,
  value: Name? = none,
}

data TakesAnswer is Json { takes: List<Support>, disagreements: List<Finding> }

// Which takes show the jacket buttoned? The disagreements are all of those about the jacket.
fn ask_which_takes(
  member: SignedIn<Text>,
  request: Request,
  asked: TakesQuestion,
) -> Recorded<TakesAnswer> {
  topic = Topic { kind: asked.kind, character: asked.character, item: asked.item }
  notes = read_notes(member, asked.scene, topic)
  found = request.compute(() => TakesAnswer {
    takes: answer.takes_showing(notes, topic, asked.value),
    disagreements: answer.disagreements(notes, topic),
  })

  queries.record(member, :takes, asked, found)
}

data CutsQuestion is Json { shots: Shots }
data CutsAnswer is Json { cuts: List<Cut> }

// Which of an editor's cuts jump, and which takes would mend them?
fn ask_about_cuts(
  member: SignedIn<Text>,
  request: Request,
  asked: CutsQuestion,
) -> Recorded<CutsAnswer> {
  scenes = asked.shots.map(shot => shot.scene)

  // In one snapshot, a take can't lose its circle between the check and the reading of its notes.
  notes = db.snapshot(tx => {
    shots.check(asked.shots, takes.circles(edit tx, member, scenes))
    read_setups(edit tx, member, scenes)
  })

  log = Printed(notes)
  cuts = request.compute(() => cut.check_list(log, asked.shots))
  queries.record(member, :cuts, asked, CutsAnswer { cuts })
}

// Reads the circled notes of every setup of these scenes.
fn read_setups(edit tx: Tx, member: SignedIn<Text>, scenes: [Label]) -> List<Note> {
  numbers: List<Int> = scenes.map(label => label.number)
  rows = access.circled_notes(member).where("{scene.number_in_key} = any({numbers})")
  tx.all<Note>("select * from {rows} found")
}
