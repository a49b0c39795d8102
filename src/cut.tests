import json
import tasks
import server/scenarios { Reply, TestClient }
import ./main { column, hired, log, put_take, with_server }

with scenarios

// Turns shots such as "12/1 1-20, 12A/2 21-30" into a question.
pub fn cut_list(shots: Str) -> Text {
  objects = shots.split(',').map(shot => {
    [scene, number, first, last] =
      shot.trim().split_in(ascii_set("/ -")).list() else panic("a shot has four parts")
    "\{\"scene\":\"{scene}\",\"take\":{number},\"first_line\":{first},\"last_line\":{last}}"
  })

  "\{\"shots\":[{objects.join(",")}]}"
}

pub fn ask(client: TestClient, shots: Str) -> Reply {
  client.post("/questions/cuts", cut_list(shots))
}

fn repeated(shot: Str, count: Size) -> Text { List.filled(count, shot).join(", ") }

// Logs a master and its coverage. Returns the supervisor and an editor.
fn shoot_setups() -> (TestClient, TestClient) {
  sam = hired("sam", "supervisor")
  for (scene, count) in [("12", 1), ("12A", 3), ("12B", 2), ("12C", 1), ("120", 1)] {
    for number in 1..=count {
      expect put_take(sam, scene, number, number != 3).status() == 200
    }
  }

  notes = [
    ("12", 1, "prop anna glass left", 1, 41),
    ("12", 1, "prop anna glass right", 42, 60),
    ("12", 1, "costume anna jacket buttoned", 1, 60),
    ("12A", 1, "prop anna glass right", 1, 60),
    ("12A", 1, "costume anna jacket buttoned", 1, 60),
    ("12A", 2, "prop anna glass left", 1, 41),
    ("12A", 2, "prop anna glass right", 42, 60),
    ("12A", 2, "costume anna jacket buttoned", 1, 60),
    ("12A", 3, "prop anna glass left", 1, 41),
    ("12A", 3, "prop anna glass right", 42, 60),
    ("12A", 3, "costume anna jacket buttoned", 1, 60),
    ("12B", 1, "prop anna glass left", 1, 60),
    ("12B", 1, "costume anna jacket buttoned", 1, 60),
    ("12C", 1, "prop anna glass left", 1, 30),
    ("120", 1, "prop anna glass left", 1, 60),
  ]

  for (scene, number, what, first, last) in notes {
    expect log(sam, scene, number, what, first, last).status() == 201
  }

  expect main.log_words(sam, "12B", 2, ["eyeline", "Ben", "camera left"], 1, 60).status() == 201
  (sam, hired("ed", "crew"))
}

test "a cut goes from one shot's last line to the next one's first" {
  with_server(() => {
    (_, ed) = shoot_setups()
    reply = ask(ed, "12/1 30-40, 012a/2 5-9, 12/1 30-30")
    expect reply.text_at("asked_by") == "ed" and reply.int_at("cuts.size") == 2
    expect reply.json_at("cuts.0.from") == `{"scene":"12","take":1,"line":40}`
    expect reply.json_at("cuts.0.to") == `{"scene":"12A","take":2,"line":5}`
    expect reply.json_at("cuts.1.from") == `{"scene":"12A","take":2,"line":9}`
    expect reply.json_at("cuts.1.to") == `{"scene":"12","take":1,"line":30}`
  })
}

// Puts each cut in a line, as in "jumps: glass jumps, jacket matches".
fn in_brief(client: TestClient, shots: Str) -> List<Text> {
  json.decode<List<Cut>>(ask(client, shots).json_at("cuts")).map(cut => {
    subjects = cut.subjects.map(it => "{it.subject.item?.key else "eyeline"} {it.outcome.name}")
    "{cut.verdict.name}: {subjects.join(", ")}"
  })
}

test "a glass that changes hands between the master and its coverage jumps" {
  with_server(() => {
    (_, ed) = shoot_setups()
    expect ask(ed, "12/1 1-20, 12A/1 21-30").body
      == `{"asked_by":"ed","cuts":[{"from":{"scene":"12","take":1,"line":20},`
        + `"to":{"scene":"12A","take":1,"line":21},"verdict":"jumps","subjects":[`
        + `{"subject":{"kind":"prop","item":"glass"},"result":"jumps",`
        + `"before":[{"character":"anna","value":"left"}],`
        + `"after":[{"character":"anna","value":"right"}]},`
        + `{"subject":{"kind":"costume","character":"anna","item":"jacket"},"result":"matches",`
        + `"before":[{"character":"anna","value":"buttoned"}],`
        + `"after":[{"character":"anna","value":"buttoned"}]}],`
        + `"instead":[{"scene":"12","take":1},{"scene":"12A","take":2},`
        + `{"scene":"12B","take":1},{"scene":"12C","take":1}],`
        + `"instead_earlier":[{"scene":"12A","take":1}]}]}`
  })
}

test "a change is part of the action only on the next line, and if the takes agree on it" {
  with_server(() => {
    (_, ed) = shoot_setups()
    expect in_brief(ed, "12/1 1-41, 12A/2 42-60") == ["clean: glass changes, jacket matches"]
    for shots in [
      "12/1 1-41, 12A/1 42-60",  // They disagree at the earlier line.
      "12B/1 1-41, 12/1 42-60",  // They disagree at the later one.
      "12/1 1-30, 12/1 50-60",
      "12/1 1-41, 12/1 43-60",
      "12/1 1-42, 12/1 41-60",
    ] {
      expect in_brief(ed, shots) == ["jumps: glass jumps, jacket matches"]
    }
  })
}

test "a change isn't part of the action unless one take has both of its lines" {
  with_server(() => {
    (sam, ed) = shoot_setups()
    _ = put_take(sam, "12D", 1, true)
    _ = log(sam, "12D", 1, "prop anna glass right", 31, 40)
    expect in_brief(ed, "12C/1 1-30, 12D/1 31-40") == ["jumps: glass jumps"]
    (scene, what, line) =
      each(("12D", "prop anna glass left", 30), ("12C", "prop anna glass right", 31))
    _ = log(sam, scene, 1, what, line, line)
    expect in_brief(ed, "12C/1 1-30, 12D/1 31-40") == ["clean: glass changes"]
  })
}

test "a cut is unsure if a side has no note, and isn't compared if it's to a new scene" {
  with_server(() => {
    (_, ed) = shoot_setups()
    shots = "12/1 1-20, 12B/2 21-30, 120/1 1-10"
    expect in_brief(ed, shots)
      == ["unsure: glass unlogged, jacket unlogged, eyeline unlogged", "new_scene: "]

    reply = ask(ed, shots)
    expect column(reply, "cuts.0.subjects", "before.size") == ["1", "1", "0"]
    expect column(reply, "cuts.0.subjects", "after.size") == ["0", "0", "1"]
    expect reply.json_at("cuts.0.subjects.2.subject") == `{"kind":"eyeline","character":"ben"}`
    expect in_brief(ed, "12/1 61-70, 12A/1 71-80") == ["unsure: "]
  })
}

test "a side with two values has them both reported" {
  with_server(() => {
    (sam, ed) = shoot_setups()
    _ = log(sam, "12C", 1, "prop ben glass left", 30, 40)
    shots = "12C/1 1-30, 12B/1 31-35"
    expect in_brief(ed, shots) == ["jumps: glass jumps, jacket unlogged"]

    reply = ask(ed, shots)
    expect reply.json_at("cuts.0.subjects.0.before")
      == `[{"character":"anna","value":"left"},{"character":"ben","value":"left"}]`
    expect reply.json_at("cuts.0.subjects.0.after") == `[{"character":"anna","value":"left"}]`
  })
}

// Puts the takes that are offered for each cut in a line, as in "12/1 12A/2".
fn offers(client: TestClient, shots: Str) -> List<Text> {
  json.decode<List<Cut>>(ask(client, shots).json_at("cuts")).map(cut => in_a_line(cut.instead))
}

fn earlier_offers(client: TestClient, shots: Str) -> List<Text> {
  json.decode<List<Cut>>(ask(client, shots).json_at("cuts"))
    .map(cut => in_a_line(cut.instead_earlier))
}

fn in_a_line(slates: [Slate]) -> Text { slates.map(it => "{it.scene}/{it.take_number}").join(" ") }

test "a take is offered only while it's circled" {
  with_server(() => {
    (sam, ed) = shoot_setups()
    expect offers(ed, "12/1 1-20, 12A/1 21-30") == ["12/1 12A/2 12B/1 12C/1"]
    _ = put_take(sam, "12A", 3, true)
    expect offers(ed, "12/1 1-20, 12A/1 21-30") == ["12/1 12A/2 12A/3 12B/1 12C/1"]
    _ = put_take(sam, "12B", 1, false)
    expect offers(ed, "12/1 1-20, 12A/1 21-30") == ["12/1 12A/2 12A/3 12C/1"]
  })
}

test "a take is offered if the subject that jumped matches or changes in it" {
  with_server(() => {
    (sam, ed) = shoot_setups()
    expect offers(ed, "12/1 1-41, 12A/1 42-60") == ["12/1 12A/2 12B/1"]
    expect offers(ed, "12/1 1-30, 12/1 50-60") == ["12B/1"]
    expect offers(ed, "12/1 1-41, 12A/2 42-60, 12B/2 1-9, 120/1 1-9") == ["", "", ""]

    _ = log(sam, "12C", 1, "prop ben glass left", 30, 40)
    expect offers(ed, "12C/1 1-30, 12B/1 31-35") == ["12C/1"]
    expect in_brief(ed, "12C/1 1-30, 12C/1 31-35") == ["clean: glass changes"]
  })
}

test "a take isn't offered if it stops short, or if the next cut would jump" {
  with_server(() => {
    (_, ed) = shoot_setups()
    shots = "12/1 1-20, 12A/1 21-45, 12/1 46-60"
    expect in_brief(ed, shots)
      == ["jumps: glass jumps, jacket matches", "clean: glass matches, jacket matches"]
    expect offers(ed, shots) == ["12/1 12A/2", ""]

    // The glass is in the other hand in 120, but that's a new scene.
    expect offers(ed, "12/1 1-20, 12A/1 21-45, 120/1 46-60") == ["12/1 12A/2 12B/1", ""]
  })
}

test "a take isn't offered if it mends one subject and makes another jump" {
  with_server(() => {
    (sam, ed) = shoot_setups()
    _ = log(sam, "12C", 1, "costume anna jacket open", 1, 30)
    expect offers(ed, "12/1 1-20, 12A/1 21-30") == ["12/1 12A/2 12B/1"]
  })
}

test "takes are offered for the earlier shot too, and only while they're circled" {
  with_server(() => {
    (sam, ed) = shoot_setups()
    shots = "12A/1 1-20, 12/1 21-30, 12B/1 31-40"
    reply = ask(ed, shots)
    expect column(reply, "cuts", "verdict") == ["jumps", "clean"]
    expect reply.json_at("cuts.0.instead") == "[]"
    expect reply.json_at("cuts.0.instead_earlier")
      == `[{"scene":"12","take":1},{"scene":"12A","take":2},`
        + `{"scene":"12B","take":1},{"scene":"12C","take":1}]`
    expect reply.json_at("cuts.1.instead") == "[]"
    expect reply.json_at("cuts.1.instead_earlier") == "[]"

    _ = put_take(sam, "12A", 3, true)
    expect earlier_offers(ed, shots) == ["12/1 12A/2 12A/3 12B/1 12C/1", ""]
    _ = put_take(sam, "12B", 1, false)
    expect earlier_offers(ed, "12A/1 1-20, 12/1 21-30") == ["12/1 12A/2 12A/3 12C/1"]
  })
}

test "a take is offered for the earlier shot if the subject that jumped matches or changes" {
  with_server(() => {
    (_, ed) = shoot_setups()
    shots = "12B/1 1-41, 12A/2 42-60"
    expect in_brief(ed, shots) == ["jumps: glass jumps, jacket matches"]
    expect offers(ed, shots) == ["12B/1"] and earlier_offers(ed, shots) == ["12/1 12A/1 12A/2"]
    for (source, result) in [("12/1", "changes"), ("12A/1", "matches"), ("12A/2", "changes")] {
      expect in_brief(ed, "{source} 1-41, 12A/2 42-60") == ["clean: glass {result}, jacket matches"]
    }

    skipping = "12/1 1-30, 12/1 50-60"
    expect in_brief(ed, skipping) == ["jumps: glass jumps, jacket matches"]
    expect offers(ed, skipping) == ["12B/1"] and earlier_offers(ed, skipping) == ["12A/1"]
  })
}

test "a take isn't offered for the earlier shot unless it has a note at that shot's first line" {
  with_server(() => {
    (sam, ed) = shoot_setups()
    _ = put_take(sam, "12D", 1, true)
    _ = log(sam, "12D", 1, "prop anna glass left", 10, 60)
    expect earlier_offers(ed, "12A/1 10-20, 12/1 21-30") == ["12/1 12A/2 12B/1 12C/1 12D/1"]
    expect earlier_offers(ed, "12A/1 9-20, 12/1 21-30") == ["12/1 12A/2 12B/1 12C/1"]

    // A note on anything will do.
    _ = log(sam, "12D", 1, "eyeline ben door", 9, 9)
    expect earlier_offers(ed, "12A/1 9-20, 12/1 21-30") == ["12/1 12A/2 12B/1 12C/1 12D/1"]
  })
}

test "only a cut that jumps has offers for its earlier shot" {
  with_server(() => {
    (_, ed) = shoot_setups()
    shots = "120/1 1-10, 12A/1 11-20, 12B/1 21-30, 12B/2 31-40"
    expect column(ask(ed, shots), "cuts", "verdict") == ["new_scene", "jumps", "unsure"]
    expect offers(ed, shots) == ["", "12A/1", ""]
    expect earlier_offers(ed, shots) == ["", "12/1 12A/2 12B/1 12C/1", ""]
  })
}

test "a take isn't offered for the earlier shot if it mends one subject and makes another jump" {
  with_server(() => {
    (sam, ed) = shoot_setups()
    _ = log(sam, "12C", 1, "costume anna jacket open", 1, 30)
    expect earlier_offers(ed, "12A/1 1-20, 12/1 21-30") == ["12/1 12A/2 12B/1"]
  })
}

test "a take isn't offered for the earlier shot if the cut into that shot would jump" {
  with_server(() => {
    (_, ed) = shoot_setups()

    // Four takes would mend the second cut, but each would make the first one jump.
    moved = "12A/1 1-10, 12A/1 11-20, 12/1 21-30"
    expect column(ask(ed, moved), "cuts", "verdict") == ["clean", "jumps"]
    expect earlier_offers(ed, moved) == ["", ""]

    // Of the three that would mend this cut, 12A/1 makes a jump with one shot before it. With
    // another, that cut jumps already, and only 12A/1 mends them both.
    shots = "12B/1 11-45, 12/1 46-60"
    expect earlier_offers(ed, shots) == ["12/1 12A/1 12A/2"]
    expect earlier_offers(ed, "12B/1 1-10, {shots}") == ["", "12/1 12A/2"]
    expect earlier_offers(ed, "12A/1 1-10, {shots}") == ["12/1 12A/2 12B/1 12C/1", "12A/1"]

    // A cut that's only unsure is no bar.
    expect earlier_offers(ed, "12B/2 1-10, 12A/1 11-20, 12/1 21-30")
      == ["", "12/1 12A/2 12B/1 12C/1"]
  })
}

test "both lists of offers are in order of label and then number, however the takes were added" {
  with_server(() => {
    sam = hired("sam", "supervisor")
    for (scene, number, hand) in [
      ("70B", 1, "left"),
      ("70AA", 1, "left"),
      ("70A", 10, "left"),
      ("70A", 2, "left"),
      ("70", 1, "right"),
    ] {
      expect put_take(sam, scene, number, true).status() == 200
      expect log(sam, scene, number, "prop Anna glass {hand}", 1, 60).status() == 201
    }

    (left, right) = ("70A/2 70A/10 70AA/1 70B/1", "70/1")
    for (shots, later, earlier) in [
      ("70B/1 1-10, 70/1 11-20", left, right),
      ("70/1 1-10, 70B/1 11-20", right, left),
    ] {
      expect in_brief(sam, shots) == ["jumps: glass jumps"]
      expect offers(sam, shots) == [later] and earlier_offers(sam, shots) == [earlier]
    }
  })
}

test "the other questions still compare takes only within one label" {
  with_server(() => {
    (_, ed) = shoot_setups()
    reply = ed.post("/questions/disagreements", `{}`)
    expect column(reply, "disagreements", "subject.scene") == ["12A"]
    expect reply.int_at("disagreements.0.last_line") == 41
  })
}

fn refusal(client: TestClient, shots: Str) -> Text {
  reply = ask(client, shots)
  expect reply.status() == 400
  reply.text_at("error")
}

test "a list is refused for its first bad shot, or for its length, and isn't saved" {
  with_server(() => {
    (_, ed) = shoot_setups()
    expect refusal(ed, "12/1 1-20, 12A/3 21-30") == "shot 2 isn't circled"
    expect refusal(ed, "12/1 1-20, 12A/9 21-30") == "shot 2 is from a take that doesn't exist"
    expect refusal(ed, "12/1 1-20, 12A/1 30-21") == "shot 2 has its lines backward"
    expect refusal(ed, "12A/3 1-20, 12A/1 30-21") == "shot 1 isn't circled"
    expect refusal(ed, "12A/3 20-1, 12A/9 21-30") == "shot 1 has its lines backward"
    expect refusal(ed, "12/1 1-2, 12/1 3-4, 13/1 1-2") == "shot 3 is from a take that doesn't exist"
    expect refusal(ed, "12/1 1-20, 12/1 0-5").contains("shots[1].first_line")
    for count in [1, 501] {
      expect refusal(ed, repeated("12/1 5-10", count)).contains("must have 2 to 500 shots")
    }

    expect ed.post("/questions/cuts", `{"shots":[]}`).status() == 400
    expect ask(scenarios.anonymous(), "12/1 1-20, 12A/1 21-30").status() == 401
    expect ed.get("/queries").int_at("items.size") == 0
  })
}

test "a list of 500 shots is answered and saved, even if it's indented" {
  with_server(() => {
    (_, ed) = shoot_setups()
    question = cut_list(repeated("12/1 5-10", 500))
    reply = ed.post("/questions/cuts", question)
    expect json.decode<List<Cut>>(reply.json_at("cuts")).map(cut => cut.verdict)
      == List.filled(499, Verdict.clean)

    saved = ed.get("/queries")
    expect column(saved, "items", "kind") == ["cuts"]
    expect column(saved, "items", "asked_by") == ["ed"]
    expect saved.int_at("items.0.asked.shots.size") == 500

    indented = question.replace(",", ",\n{" ".repeat(32)}")
    expect indented.size > 65_536 and ed.post("/questions/cuts", indented).body == reply.body
  })
}

test "a cut list is checked and answered at one moment, even while a supervisor changes the log" {
  with_server(() => {
    (sam, ed) = shoot_setups()
    shots = "12/1 1-20, 12A/1 21-30"
    before = ask(ed, shots).body
    replies = simulate(only: [], () => tasks.map_index(3, i => {
      if i > 0 { return ask(ed, shots).body }

      // An answer that mixed two moments would have none of this take's notes, or have the new one.
      expect put_take(sam, "12A", 1, false).status() == 200
      expect log(sam, "12A", 1, "prop anna glass neither", 21, 21).status() == 201
      ask(ed, shots).body
    }))

    after = `{"error":"shot 2 isn't circled"}`
    expect replies[0] == after
    for seen in replies[1..] { expect seen == before or seen == after }
  })
}
