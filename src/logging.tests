import server/scenarios
import ./main { column, hire, hired, log, put_take, signed_in, with_server }

with scenarios

const notes_path: Str = "/scenes/12A/takes/1/notes"

test "a note carries its author, even after they've left" {
  with_server(() => {
    sam_id = hire("sam", "supervisor")
    sam = signed_in("sam")
    _ = put_take(sam, "12A", 1, false)
    added = log(sam, "12A", 1, "prop Anna Glass LEFT", 40, 45)
    expect added.status() == 201
    expect added.body
      == `{"id":1,"scene":"12A","take":1,"is_circled":false,"kind":"prop",`
        + `"character":"anna","item":"glass","value":"left","first_line":40,"last_line":45,`
        + `"author":"sam"}`

    admin = signed_in("admin")
    _ = log(admin, "12A", 1, "eyeline anna door", 42, 42)
    expect admin.patch("/crew/{sam_id}", `{"is_disabled":true}`).status() == 204
    expect column(admin.get(notes_path), "items", "author") == ["sam", "admin"]
  })
}

test "only supervisors add, read and delete a take's notes" {
  with_server(() => {
    (sam, sue, ed) = (hired("sam", "supervisor"), hired("sue", "supervisor"), hired("ed", "crew"))
    _ = put_take(sam, "12A", 1, false)
    id = log(sam, "12A", 1, "costume anna jacket buttoned", 1, 9).int_at("id")
    expect log(ed, "12A", 1, "eyeline anna door", 1, 9).status() == 403
    expect ed.get(notes_path).status() == 403 and ed.delete("/notes/{id}").status() == 403

    expect sue.delete("/notes/{id}").status() == 204 and sue.delete("/notes/{id}").status() == 404
    expect sam.get(notes_path).int_at("items.size") == 0
  })
}

test "a take's notes are listed as they were logged, up to 500 at a time" {
  with_server(() => {
    (sam, path) = (hired("sam", "supervisor"), "/scenes/71/takes/1/notes")
    _ = put_take(sam, "71", 1, true)
    for item in ["Anna's glass", "cup-tall", `"hero" hat`] {
      expect main.log_words(sam, "71", 1, ["prop", "Anna", item, "left"], 1, 60).status() == 201
    }

    first = sam.get("{path}?limit=2")
    expect column(first, "items", "item") == ["anna's glass", "cup-tall"]
    rest = sam.get("{path}?limit=2&after={first.text_at("next")}")
    expect column(rest, "items", "item") == [`"hero" hat`] and main.is_last_page(rest)
    for (limit, status) in [(500, 200), (0, 400), (501, 400)] {
      expect sam.get("{path}?limit={limit}").status() == status
    }
  })
}

test "a name's length is counted as it's saved" {
  with_server(() => {
    sam = hired("sam", "supervisor")
    _ = put_take(sam, "12A", 1, true)
    (longest, one_short) = ("a".repeat(200), "a".repeat(199))
    for (typed, saved) in [("{longest}\u{fffc}", longest), ("{one_short}--", "{one_short}-")] {
      added = log(sam, "12A", 1, "prop Anna {typed} left", 1, 60)
      expect added.status() == 201 and added.text_at("item") == saved
    }

    expect log(sam, "12A", 1, "prop Anna {longest}- left", 1, 60).status() == 400
  })
}

test "a note that makes no sense is refused" {
  with_server(() => {
    sam = hired("sam", "supervisor")
    _ = put_take(sam, "12A", 1, true)
    expect log(sam, "12A", 2, "eyeline anna door", 1, 9).status() == 404
    for (first, last) in [(9, 8), (0, 8), (1, 1_000_000)] {
      expect log(sam, "12A", 1, "eyeline anna door", first, last).status() == 400
    }

    for what in [
      "prop anna glass L",
      "prop anna left",
      "costume anna open",
      "eyeline anna hat door",
      "hair anna up",
    ] {
      expect log(sam, "12A", 1, what, 1, 9).status() == 400
    }

    expect sam.get(notes_path).int_at("items.size") == 0
  })
}

test "a retry doesn't log a note twice, even if a reply is lost" {
  with_server(() => {
    sam = hired("sam", "supervisor")
    _ = put_take(sam, "12A", 1, true)
    once = sam.with_header("idempotency-key", "k")
    _ = simulate(only: [:lost_reply], () => log(once, "12A", 1, "eyeline anna door", 1, 9))
    expect log(once, "12A", 1, "eyeline anna door", 1, 9).status() == 201
    expect sam.get(notes_path).int_at("items.size") == 1
  })
}

test "a key that's sent again with another note is refused" {
  with_server(() => {
    sam = hired("sam", "supervisor")
    _ = put_take(sam, "72", 1, true)
    once = sam.with_header("idempotency-key", "k")
    expect log(once, "72", 1, "prop Anna glass left", 1, 60).status() == 201
    expect log(once, "72", 1, "prop Anna glass right", 1, 60).status() == 409
    expect column(sam.get("/scenes/72/takes/1/notes"), "items", "value") == ["left"]
  })
}
