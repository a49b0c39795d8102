import tasks
import server/scenarios { Reply, TestClient }
import ./main { column, hired, with_server }

with scenarios

test "a supervisor circles a take, and other crew can only look" {
  with_server(() => {
    (sam, ed) = (hired("sam", "supervisor"), hired("ed", "crew"))
    expect main.put_take(sam, "12a", 3, false).body
      == `{"id":1,"scene":"12A","take":3,"is_circled":false}`
    expect main.put_take(sam, "012A", 3, true).status() == 200
    expect main.put_take(ed, "12A", 3, false).status() == 403
    expect ed.get("/takes").json_at("items")
      == `[{"id":1,"scene":"12A","take":3,"is_circled":true}]`
    expect scenarios.anonymous().get("/takes").status() == 401
    expect sam.put("/scenes/12/takes/1", `{}`).status() == 400
  })
}

test "takes are listed in script order, a page at a time" {
  with_server(() => {
    sam = hired("sam", "supervisor")
    for scene in ["13", "12B", "100", "12", "2", "12A"] { _ = main.put_take(sam, scene, 10, true) }
    _ = main.put_take(sam, "12A", 9, false)

    first = sam.get("/takes?limit=3")
    expect column(first, "items", "scene") == ["2", "12", "12A"]
    rest = sam.get("/takes?after={first.text_at("next")}")
    expect column(rest, "items", "scene") == ["12A", "12B", "13", "100"]
    expect column(sam.get("/takes?scene=12a"), "items", "take") == ["9", "10"]
  })
}

test "when two supervisors add one take at once, there's one take" {
  with_server(() => {
    supervisors = [hired("sam", "supervisor"), hired("sue", "supervisor")]
    statuses = tasks.map_index(2, i => main.put_take(supervisors[i], "12", 1, true).status())
    expect statuses == [200, 200]
    expect supervisors[0].get("/takes").int_at("items.size") == 1
  })
}

const label_rule: Str = "must be a scene label, such as 12 or 12A"
const number_rule: Str = "must be 1 to 999999"

// Calls each route that has a take in its path.
fn call_all(client: TestClient, scene: Str, number: Str) -> List<Reply> {
  path = "/scenes/{scene}/takes/{number}"
  note = `{"kind":"eyeline","character":"anna","value":"door","first_line":1,"last_line":9}`
  [
    client.put(path, `{"is_circled":true}`),
    client.post("{path}/notes", note),
    client.get("{path}/notes"),
  ]
}

test "a path with a bad label or number is told the rule, and 404 only means a missing take" {
  good_labels: [Str] = ["0", "12", "012a", "12%41", "999999ZZZZZZZZ"]
  bad_labels: [Str] = [
    "A", "A12", "1000000", "12A1", "-1", "1.5", "%2012", "12%C3%89", "1ABCDEFGHI",
    "9999999999999999999999",
  ]
  good_numbers: [Str] = ["1", "02", "+3", "999999"]
  bad_numbers: [Str] = ["0", "-1", "1000000", "one", "1.0", "1A", "%201", "9999999999999999999999"]
  with_server(() => {
    (sam, ed) = (hired("sam", "supervisor"), hired("ed", "crew"))
    for scene in good_labels + bad_labels {
      for number in good_numbers + bad_numbers {
        if good_labels.has(scene) and good_numbers.has(number) {
          expect call_all(sam, scene, number).map(reply => reply.status()) == [200, 201, 200]
          continue
        }

        // The path is judged before the body.
        rule = if bad_labels.has(scene) { label_rule } else { number_rule }
        no_body = sam.put("/scenes/{scene}/takes/{number}", "")
        for reply in call_all(sam, scene, number) + [no_body] {
          expect reply.status() == 400 and reply.text_at("error").contains(rule)
        }
      }
    }

    expect sam.get("/scenes/12/takes/9/notes").status() == 404

    // The caller is judged before the path.
    expect call_all(ed, "A12", "0").all(reply => reply.status() == 403)
    expect call_all(scenarios.anonymous(), "A12", "0").all(reply => reply.status() == 401)
  })
}
