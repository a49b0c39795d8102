import server/access_test { Customer }
import server/scenarios
import server/test_db
import ./main { hire, hired, log, put_take, signed_in, with_server }

with scenarios

fn set_up_crew(name: Str) -> Customer {
  (admin, supervisor, editor) =
    (signed_in("admin"), hired("{name}_sup", "supervisor"), hired(name, "crew"))
  leaver_id = hire("{name}_gone", "supervisor")
  leaver = signed_in("{name}_gone")
  _ = admin.patch("/crew/{leaver_id}", `{"is_disabled":true}`)
  _ = put_take(supervisor, "12", 1, true)
  _ = put_take(supervisor, "12", 2, false)
  _ = log(supervisor, "12", 1, "costume {name} jacket open", 1, 9)
  _ = log(supervisor, "12", 2, "eyeline {name} never_printed", 1, 9)
  _ = editor.post("/questions/line", `{"scene":"12","line":1}`)
  shot = `{"scene":"12","take":1,"first_line":1,"last_line":9}`
  _ = editor.post("/questions/cuts", "\{\"shots\":[{shot},{shot}]}")
  _ = editor.post("/search", `{"filter":"take > 0","sort":"-scene"}`)
  Customer {
    people: [supervisor, editor],
    staff: [admin],
    staff_only: ["/crew/*"],
    never_changes: [([editor], "select * from take"), ([editor], "select * from note")],
    never_sees: [
      ([editor], "select value from note join take on take.id = take_id where not is_circled"),
    ],
    refused: [(editor, "/scenes/*"), (editor, "/notes/*"), (leaver, "/* except /login /healthz")],
  }
}

// This finds each route by itself, including any that are added later. The whole crew shares one
// film, so it's the roles that are kept apart.
test "each route keeps to its roles" {
  set_time_limit(5m)
  access_test.run(
    with_server,
    set_up_crew,
    [
      :shared("/*"),
      :untested("PUT /password"),  // It ends the caller's sessions, so crew.tests tries it instead.
    ],
    read_rows: test_db.rows,
  )
}

test "a supervisor who is demoted loses the log at once, and can't replay an old reply" {
  with_server(() => {
    id = hire("sam", "supervisor")
    sam = signed_in("sam")
    _ = put_take(sam, "12", 1, false)
    retrying = sam.with_header("idempotency-key", "k")
    expect log(retrying, "12", 1, "eyeline anna door", 1, 9).status() == 201
    expect signed_in("admin").patch("/crew/{id}", `{"role":"crew"}`).status() == 204

    expect sam.get("/scenes/12/takes/1/notes").status() == 403
    expect log(retrying, "12", 1, "eyeline anna door", 1, 9).status() == 403
    expect put_take(sam, "12", 1, true).status() == 403 and sam.delete("/notes/1").status() == 403
    expect sam.post("/search", `{}`).json_at("items") == "[]"
  })
}
