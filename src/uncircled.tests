// Crew are sent the same bytes, whatever the notes on uncircled takes say. That includes the order
// of a list, where its pages end, their cursors and any refusal.
import json
import server/scenarios { Reply, TestClient }
import server/two_worlds
import ./cut
import ./main { hired, log, put_take, with_server }

with scenarios

// Asks for every page. `two_worlds` is what compares the replies.
fn search(ed: TestClient, filter: Str, sort: Str, limit: Int, take after: Text? = none) {
  loop {
    var body = json.object().put("filter", filter).put("sort", sort).put("limit", limit)
    if after is some(cursor) { body = body.put("after", cursor) }
    reply = ed.post("/search", body.finish())
    expect reply.status() == 200
    after = json.parse(reply.body).at("next").opt_text() else return
  }
}

fn look_everywhere(ed: TestClient) {
  for field in "scene take kind character item prop value first_line last_line author id".words() {
    for sign in ["", "-"] { search(ed, "", "{sign}{field}", 1) }
  }

  for filter in [
    "take = 3",
    "not is_circled",
    "is_circled or true",
    `character = "aaron" or item = "zither"`,
    `not (value = "both")`,
    `prop != null and author = "sue"`,
    `value contains "o" or character like "z%"`,
    `scene > "12A"`,
    "id in (2, 3, 4, 5) or first_line > 42",
  ] {
    for limit in [1, 2, 500] { search(ed, filter, "character,-take", limit) }
  }

  for filter in [`character < 1`, `take_id = 3`, `scene < "soon"`] {
    expect ed.post("/search", json.object().put("filter", filter).finish()).status() == 400
  }

  for topic in [
    `"scene":"12A"`,
    `"scene":"13"`,
    `"scene":"12A","item":"glass"`,
    `"scene":"12A","character":"aaron"`,
    `"scene":"12A","kind":"eyeline"`,
  ] {
    expect ed.post("/questions/line", "\{{topic},\"line\":42}").status() == 200
    expect ed.post("/questions/disagreements", "\{{topic}}").status() == 200
    expect ed.post("/questions/takes", "\{{topic}}").status() == 200
  }

  expect ed.post("/questions/takes", `{"value":"both"}`).status() == 200
  expect ed.post("/questions/disagreements", `{}`).status() == 200

  // The glass jumps. If take 3 counted, the `late` notes would mend that, and the `early` wouldn't.
  expect cut.ask(ed, "12A/1 1-43, 12A/2 44-44, 12A/1 45-45").text_at("cuts.0.verdict") == "jumps"

  // With the `late` notes, take 3 could replace the earlier shot here.
  expect cut.ask(ed, "12A/2 44-44, 12A/1 45-45").text_at("cuts.0.verdict") == "jumps"
  for shots in ["12A/1 1-41, 12A/3 42-50", "12A/1 1-41, 13/1 42-50"] {
    expect cut.ask(ed, shots).status() == 400
  }
}

// Take 3 of 12A has no circle, and nor has the only take of 13. Returns the supervisor.
fn start_film() -> TestClient {
  sam = hired("sam", "supervisor")
  for number in 1..=4 {
    expect put_take(sam, "12A", number, number != 3).status() == 200
  }

  expect put_take(sam, "13", 1, false).status() == 200
  expect log(sam, "12A", 1, "prop anna glass left", 40, 45).status() == 201
  sam
}

fn finish_film(sam: TestClient) {
  expect log(sam, "12A", 4, "prop anna glass left", 42, 50).status() == 201
  expect log(sam, "12A", 4, "costume ben jacket open", 1, 60).status() == 201
  expect log(sam, "12A", 2, "costume ben jacket shut", 30, 44).status() == 201
  expect log(sam, "12A", 2, "eyeline anna door", 42, 42).status() == 201
  expect log(sam, "12A", 2, "prop anna glass right", 44, 44).status() == 201
}

// Logs three notes on take 3 and one on scene 13, in that order.
fn log_uncircled(author: TestClient, notes: [Str; 4], first: Int, last: Int) -> Reply {
  for what in notes[..3] {
    expect log(author, "12A", 3, what, first, last).status() == 201
  }

  log(author, "13", 1, notes[3], first, last)
}

// If they counted, these would sort before the circled notes and disagree with them, and the others
// would sort after them or agree.
const early: [Str; 4] = [
  "prop aaron glass both",
  "costume ben jacket askew",
  "eyeline anna attic",
  "costume aaron apron off",
]

const late: [Str; 4] = [
  "prop anna glass left",
  "prop zoe zither right",
  "eyeline zoe window",
  "prop zoe zither right",
]

// `two_worlds` plays a scene again for each route that writes, which is too slow for the long
// scenes. They send their own questions and searches, and the short one at the end tries every
// route.
const writes: [Str] = [
  "POST /questions/line",
  "POST /questions/disagreements",
  "POST /questions/takes",
  "POST /questions/cuts",
  "POST /search",
  "PUT /scenes/:scene/takes/:number",
  "POST /scenes/:scene/takes/:number/notes",
  "DELETE /notes/:id",
  "POST /login",
  "POST /logout",
  "PUT /password",
  "POST /crew",
  "PATCH /crew/:id",
  "PUT /crew/:id/password",
]

test "no reply to crew depends on what an uncircled take's notes say, or on who wrote them" {
  set_time_limit(5m)
  two_worlds.run(with_server, worlds => {
    (sam, sue, ed) = (start_film(), hired("sue", "supervisor"), hired("ed", "crew"))
    _ = worlds.secretly_either(
      owner: sam,
      outsiders: [ed, scenarios.anonymous()],
      () => log_uncircled(sam, early, 1, 99),
      () => log_uncircled(sue, late, 43, 999_999),
    )
    finish_film(sam)
    look_everywhere(ed)
  }, except: writes)
}

// These are logged last, since the ids of later notes would show that some had come before them.
test "nor on whether a take that has lost its circle has any notes" {
  set_time_limit(5m)
  two_worlds.run(with_server, worlds => {
    (sam, ed) = (start_film(), hired("ed", "crew"))
    finish_film(sam)
    _ = put_take(sam, "12A", 3, true)
    _ = worlds.secretly(owner: sam, outsiders: [ed], () => log_uncircled(sam, early, 1, 99))
    _ = put_take(sam, "12A", 3, false)
    look_everywhere(ed)
  }, except: writes)
}

test "a cursor that points at a note can't show what became of it once its take lost its circle" {
  set_time_limit(5m)
  two_worlds.run(with_server, worlds => {
    (sam, ed) = (start_film(), hired("ed", "crew"))
    _ = put_take(sam, "12A", 3, true)
    id = log(sam, "12A", 3, "prop aaron glass both", 1, 99).int_at("id")
    finish_film(sam)
    cursor = ed.post("/search", `{"sort":"character","limit":1}`).text_at("next")
    _ = put_take(sam, "12A", 3, false)
    _ = worlds.secretly(owner: sam, outsiders: [ed], () => sam.delete("/notes/{id}"))
    search(ed, "", "character", 1, cursor)
  })
}
