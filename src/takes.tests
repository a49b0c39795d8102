import tasks
import server/scenarios
import ./main { column, hired, with_server }

with scenarios

test "a supervisor circles a take, and other crew can only look" {
  with_server(() => {
    (sam, ed) = (hired("sam", "supervisor"), hired("ed", "crew"))
    expect main.put_take(sam, "12a", 3, false).body
      == `{"id":1,"scene":"12A","take":3,"is_circled":false}`
    expect main.put_take(sam, "012A", 3, true).status() == 200
    expect main.put_take(ed, "12A", 3, false).status() == 403
    expect ed.get("/takes").json_at("items")
      == `[{"id":1,"scene":"12A","take":3,"is_circled":true}]`
    expect scenarios.anonymous().get("/takes").status() == 401

    expect main.put_take(sam, "A12", 1, true).status() == 404
    expect main.put_take(sam, "12", 0, true).status() == 404
    expect sam.put("/scenes/12/takes/1", `{}`).status() == 400
  })
}

test "takes are listed in script order, a page at a time" {
  with_server(() => {
    sam = hired("sam", "supervisor")
    for scene in ["13", "12B", "100", "12", "2", "12A"] { _ = main.put_take(sam, scene, 10, true) }
    _ = main.put_take(sam, "12A", 9, false)

    first = sam.get("/takes?limit=3")
    expect column(first, "items", "scene") == ["2", "12", "12A"]
    rest = sam.get("/takes?after={first.text_at("next")}")
    expect column(rest, "items", "scene") == ["12A", "12B", "13", "100"]
    expect column(sam.get("/takes?scene=12a"), "items", "take") == ["9", "10"]
  })
}

test "when two supervisors add one take at once, there's one take" {
  with_server(() => {
    supervisors = [hired("sam", "supervisor"), hired("sue", "supervisor")]
    statuses = tasks.map_index(2, i => main.put_take(supervisors[i], "12", 1, true).status())
    expect statuses == [200, 200]
    expect supervisors[0].get("/takes").int_at("items.size") == 1
  })
}
