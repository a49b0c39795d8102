import tasks
import server/scenarios { TestClient }
import ./main { column, hired, log, put_take, shoot_film, with_server }

with scenarios

// Puts a finding in a line, as in "12A glass 42-42 DISAGREE: anna left [1, 4], anna right [2]".
fn in_brief(found: Finding) -> Text {
  about = "{found.subject.scene} {found.subject.what.value.item?.key else "eyeline"}"
  values = found.values.map(it => {
    shown = it.what.value
    "{shown.character} {shown.value} {it.takes}"
  })

  verdict = if found.takes_disagree { " DISAGREE" } else { "" }
  "{about} {found.first_line}-{found.last_line}{verdict}: {values.join(", ")}"
}

fn findings(client: TestClient, path: Str, question: Str, list: Str) -> List<Text> {
  reply = client.post(path, question)
  json.decode<List<Finding>>(reply.json_at(list)).map(found => in_brief(found))
}

fn glass_at(client: TestClient, line: Int) -> List<Text> {
  question = json.object().put("scene", "12A").put("line", line).put("item", "glass").finish()
  findings(client, "/questions/line", question, "findings")
}

test "which hand held the glass at line 42 of scene 12A" {
  with_server(() => {
    _ = shoot_film()
    question = `{"scene":"12a","line":42,"item":"GLASS"}`
    expect scenarios.anonymous().post("/questions/line", question).status() == 401
    expect hired("ed", "crew").post("/questions/line", question).json_at("findings")
      == `[{"subject":{"scene":"12A","kind":"prop","item":"glass"},"first_line":42,"last_line":42,`
        + `"takes_disagree":true,"values":[{"character":"anna","value":"left","takes":[1,4]},`
        + `{"character":"anna","value":"right","takes":[2]}]}]`
  })
}

test "a note covers its first and last lines, and no others" {
  with_server(() => {
    sam = shoot_film()
    expect glass_at(sam, 37) == [] and glass_at(sam, 51) == []
    expect glass_at(sam, 38) == ["12A glass 38-38: anna left [1]"]
    expect glass_at(sam, 45) == ["12A glass 45-45: anna left [1, 4]"]
    expect glass_at(sam, 50) == ["12A glass 50-50: anna left [4]"]
  })
}

test "an answer follows the circles as they change" {
  with_server(() => {
    sam = shoot_film()
    _ = put_take(sam, "12A", 2, false)
    expect glass_at(sam, 42) == ["12A glass 42-42: anna left [1, 4]"]
    _ = put_take(sam, "12A", 3, true)
    expect glass_at(sam, 42) == ["12A glass 42-42 DISAGREE: anna both [3], anna left [1, 4]"]
  })
}

test "asking about one character doesn't hide that another holds the prop" {
  with_server(() => {
    sam = shoot_film()
    _ = log(sam, "12A", 2, "prop ben glass left", 50, 50)
    question = `{"scene":"12A","line":50,"character":"anna"}`
    expect findings(sam, "/questions/line", question, "findings") == [
      "12A glass 50-50 DISAGREE: anna left [4], ben left [2]",
      "12A jacket 50-50: anna buttoned [1]",
    ]
    expect findings(sam, "/questions/line", question.replace("anna", "cy"), "findings") == []
  })
}

test "takes agree if the glass changes hands on the same line in each" {
  with_server(() => {
    sam = shoot_film()
    _ = log(sam, "12A", 1, "prop anna glass right", 45, 47)
    expect glass_at(sam, 45) == ["12A glass 45-45 DISAGREE: anna left [1, 4], anna right [1]"]
    _ = log(sam, "12A", 4, "prop anna glass right", 45, 45)
    expect glass_at(sam, 45) == ["12A glass 45-45: anna left [1, 4], anna right [1, 4]"]
  })
}

test "a question that can't be read is refused" {
  with_server(() => {
    ed = hired("ed", "crew")
    for question in [
      `{"scene":"12A"}`,
      `{"scene":"A","line":1}`,
      `{"scene":"1","line":0}`,
      `{"scene":"1","line":1,"itme":"glass"}`,
    ] {
      expect ed.post("/questions/line", question).status() == 400
    }
  })
}

test "a question refuses another question's field, names it, and isn't saved" {
  with_server(() => {
    ed = hired("ed", "crew")
    for (path, question, field) in [
      ("/questions/line", `{"scene":"70","line":1,"value":"left"}`, "value"),
      ("/questions/disagreements", `{"value":"left"}`, "value"),
      ("/questions/disagreements", `{"line":1}`, "line"),
      ("/questions/takes", `{"line":1}`, "line"),
    ] {
      reply = ed.post(path, question)
      expect reply.status() == 400 and reply.text_at("field") == field
    }

    expect ed.get("/queries").int_at("items.size") == 0
  })
}

fn disagreements(client: TestClient, question: Str) -> List<Text> {
  findings(client, "/questions/disagreements", question, "disagreements")
}

test "every stretch on which circled takes disagree is reported, in script order" {
  with_server(() => {
    sam = shoot_film()
    for scene in ["2", "100"] { _ = put_take(sam, scene, 2, true) }
    _ = log(sam, "100", 2, "costume ben jacket torn", 5, 999_999)
    _ = log(sam, "2", 2, "eyeline ben window", 1, 1)
    _ = log(sam, "2", 2, "eyeline anna window", 1, 50)
    all: List<Text> = [
      "2 eyeline 1-1 DISAGREE: ben door [1], ben window [2]",
      "12A glass 42-44 DISAGREE: anna left [1, 4], anna right [2]",
      "12A jacket 55-60 DISAGREE: anna buttoned [1], anna open [2]",
      "100 jacket 5-5 DISAGREE: ben buttoned [1], ben torn [2]",
    ]

    expect disagreements(sam, `{}`) == all
    expect disagreements(sam, `{"scene":"12A"}`) == all[1..3]
    expect disagreements(sam, `{"item":"jacket"}`) == all[2..]
    expect disagreements(sam, `{"kind":"costume","character":"ben"}`) == all[3..]
    expect disagreements(sam, `{"scene":"12"}`) == []
  })
}

test "a mistyped question doesn't look like an all-clear" {
  with_server(() => {
    (sam, ed) = (hired("sam", "supervisor"), hired("ed", "crew"))
    for number in 1..=3 { _ = put_take(sam, "60", number, number != 3) }
    for (number, hand) in [(1, "left"), (2, "right")] {
      _ = main.log_words(sam, "60", number, ["prop", "Anna", "wine glass", hand], 1, 60)
      _ = log(sam, "60", number, "costume Ben jacket buttoned", 1, 60)
    }

    _ = log(sam, "60", 3, "prop Anna glass left", 1, 60)
    for (question, count, has_notes) in [
      (`{"scene":"60","item":"Wine Glass"}`, 1, "true"),
      (`{"scene":"60","item":"jacket"}`, 0, "true"),
      (`{"scene":"60","item":"glass"}`, 0, "false"),
      (`{"scene":"60","character":"ana"}`, 0, "false"),
      (`{"scene":"60","character":"Ben","kind":"prop"}`, 0, "false"),
      (`{"scene":"61"}`, 0, "false"),
    ] {
      reply = ed.post("/questions/disagreements", question)
      expect reply.int_at("disagreements.size") == count and reply.json_at("has_notes") == has_notes
    }

    _ = put_take(sam, "60", 3, true)
    expect ed.post("/questions/disagreements", `{"scene":"60","item":"glass"}`).body
      == `{"asked_by":"ed","disagreements":[],"has_notes":true}`
  })
}

test "a stretch ends where its takes change, and not just where a note does" {
  with_server(() => {
    sam = shoot_film()
    _ = log(sam, "12A", 2, "prop anna glass right", 45, 47)
    _ = log(sam, "12A", 2, "prop anna glass right", 49, 60)
    expect disagreements(sam, `{"item":"glass"}`) == [
      "12A glass 42-45 DISAGREE: anna left [1, 4], anna right [2]",
      "12A glass 46-47 DISAGREE: anna left [4], anna right [2]",
      "12A glass 49-50 DISAGREE: anna left [4], anna right [2]",
    ]
  })
}

test "which takes show the jacket buttoned" {
  with_server(() => {
    sam = shoot_film()
    _ = log(sam, "12A", 1, "costume anna jacket buttoned", 80, 90)
    (ed, question) = (hired("ed", "crew"), `{"item":"jacket","value":"Buttoned"}`)
    reply = ed.post("/questions/takes", question)
    expect column(reply, "takes", "scene") == ["12A", "100"]
    expect column(reply, "takes", "take") == ["1", "1"]
    expect column(reply, "takes.0.notes", "first_line") == ["1", "80"]
    expect reply.text_at("takes.0.notes.0.author") == "sam"
    expect findings(ed, "/questions/takes", question, "disagreements")
      == ["12A jacket 55-60 DISAGREE: anna buttoned [1], anna open [2]"]

    expect column(ed.post("/questions/takes", `{"character":"ben"}`), "takes", "scene")
      == ["2", "100"]
    expect column(ed.post("/questions/takes", `{"scene":"12A","kind":"prop"}`), "takes", "take")
      == ["1", "2", "4"]
    expect ed.post("/questions/takes", `{"value":"both"}`).int_at("takes.size") == 0
  })
}

test "an answer is about one moment, even while a supervisor changes the log" {
  with_server(() => {
    (sam, ed) = (shoot_film(), hired("ed", "crew"))
    answers = simulate(only: [], () => tasks.map_index(3, i => {
      if i > 0 { return glass_at(ed, 42) + glass_at(ed, 42) }

      // This note is never on a circled take, so only an answer that mixed two moments could have
      // it.
      expect put_take(sam, "12A", 2, false).status() == 200
      expect log(sam, "12A", 2, "prop anna glass neither", 42, 42).status() == 201
      glass_at(sam, 42)
    }))

    before: Text = "12A glass 42-42 DISAGREE: anna left [1, 4], anna right [2]"
    after: Text = "12A glass 42-42: anna left [1, 4]"
    expect answers[0] == [after]
    for seen in answers[1..] {
      expect seen == [before, before] or seen == [before, after] or seen == [after, after]
    }
  })
}
