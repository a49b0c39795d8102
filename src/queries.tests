import tasks
import server/scenarios
import ./cut
import ./database
import ./main { column, hired, signed_in, with_server }

with scenarios

test "each kind of query carries the member who made it" {
  with_server(() => {
    ed = hired("ed", "crew")
    for path in ["/questions/takes", "/questions/disagreements", "/search"] {
      expect ed.post(path, `{}`).text_at("asked_by") == "ed"
    }

    expect ed.post("/questions/line", `{"scene":"12a","line":42}`).body
      == `{"asked_by":"ed","findings":[]}`
    expect ed.post("/search", `{"filter":"take ="}`).status() == 400

    saved = ed.get("/queries")
    expect column(saved, "items", "kind") == ["line", "search", "disagreements", "takes"]
    expect column(saved, "items", "asked_by") == ["ed", "ed", "ed", "ed"]
    expect saved.text_at("items.0.asked.scene") == "12A"
      and saved.int_at("items.0.asked.line") == 42
    expect saved.text_at("items.0.asked_at").starts_with("2027-03-01T")
  })
}

test "queries are listed newest first, up to 100 at a time" {
  with_server(() => {
    ed = hired("ed", "crew")
    for line in 1..=3 {
      question = json.object().put("scene", "70").put("line", line).finish()
      expect ed.post("/questions/line", question).status() == 200
    }

    first = ed.get("/queries?limit=2")
    expect column(first, "items", "asked.line") == ["3", "2"]
    rest = ed.get("/queries?limit=2&after={first.text_at("next")}")
    expect column(rest, "items", "asked.line") == ["1"] and main.is_last_page(rest)
    expect ed.get("/queries?limit=100").status() == 200
    expect ed.get("/queries?limit=101").status() == 400
  })
}

test "members who ask at once each see their own query, and an admin sees them all" {
  with_server(() => {
    names = ["ed", "flo", "sam"]
    crew = [hired("ed", "crew"), hired("flo", "crew"), hired("sam", "supervisor")]
    askers = tasks.map_index(3, i => crew[i].post("/search", `{}`).text_at("asked_by"))
    for i, name in names {
      expect askers[i] == name
      expect column(crew[i].get("/queries"), "items", "asked_by").join(" ") == name
    }

    expect column(signed_in("admin").get("/queries"), "items", "asked_by").sorted()
      == ["ed", "flo", "sam"]
  })
}

test "a query that can't be saved isn't answered" {
  with_server(() => {
    sam = main.shoot_film()
    scenarios.allow_wrong_statements()  // With its table gone, saving a query has to fail.
    database.write("alter table query rename to gone")
    for (path, body) in [
      ("/questions/line", `{"scene":"12A","line":42}`),
      ("/questions/takes", `{}`),
      ("/questions/disagreements", `{}`),
      ("/questions/cuts", cut.cut_list("12A/1 1-40, 12A/4 41-50")),
      ("/search", `{}`),
    ] {
      reply = sam.post(path, body)
      expect reply.status() == 500 and not reply.contains("glass")
    }
  })
}
