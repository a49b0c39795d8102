import json
import server/scenarios { Reply, TestClient }
import ./main { hired, log, put_take, shoot_film, with_server }

with scenarios

fn send(client: TestClient, filter: Str, sort: Str = "") -> Reply {
  client.post("/search", json.object().put("filter", filter).put("sort", sort).finish())
}

fn found(client: TestClient, filter: Str, sort: Str, field: Str) -> Text {
  main.column(send(client, filter, sort), "items", field).join(" ")
}

fn page(client: TestClient, sort: Str, after: Text?) -> Reply {
  var body = json.object().put("sort", sort).put("limit", 3)
  if after is some(cursor) { body = body.put("after", cursor) }
  client.post("/search", body.finish())
}

test "crew search and sort notes by scene, character and prop" {
  with_server(() => {
    _ = log(shoot_film(), "100", 1, "prop anna Éclair both", 1, 2)
    ed = hired("ed", "crew")
    expect found(ed, "", "", "scene") == "2 2 12A 12A 12A 12A 12A 100 100"
    expect found(ed, `character = "BEN"`, "-scene", "scene") == "100 2 2"
    expect found(ed, `prop = " Glass"`, "character,-take", "take") == "4 2 1 1"
    expect found(ed, `prop != null`, "-prop", "item") == "éclair glass glass glass glass"
    expect found(ed, `prop starts_with "ÉCL"`, "", "value") == "both"
    expect found(ed, `"ÉCLAIR " = prop`, "", "value") == "both"
    expect found(ed, `prop = "jacket"`, "", "id") == ""
    expect found(ed, `item = "jacket" and first_line <= 60 and last_line >= 60`, "", "value")
      == "buttoned open"
    expect send(scenarios.anonymous(), "").status() == 401
  })
}

test "a space at the end of a search's text still has to match" {
  with_server(() => {
    sam = hired("sam", "supervisor")
    _ = put_take(sam, "12", 1, true)
    for (character, item) in [("Ann Lee", "red hat"), ("Annabel", "hatchet")] {
      expect main.log_words(sam, "12", 1, ["prop", character, item, "left"], 1, 9).status() == 201
    }

    expect found(sam, `character starts_with "Ann "`, "", "character") == "ann lee"
    expect found(sam, `prop contains " hat"`, "", "item") == "red hat"
    expect found(sam, `not prop contains " "`, "", "item") == "hatchet"
  })
}

test "quotes and dashes in a search's text are spelled as names are" {
  with_server(() => {
    sam = hired("sam", "supervisor")
    _ = put_take(sam, "71", 1, true)
    for item in ["Anna's glass", "cup-tall", `"hero" hat`] {
      expect main.log_words(sam, "71", 1, ["prop", "Anna", item, "left"], 1, 60).status() == 201
    }

    for (filter, items) in [
      (`item contains "--"`, "cup-tall"),
      (`item like "%´s%"`, "anna's glass"),
      (`item starts_with "«hero"`, `"hero" hat`),
      (`item in ("ANNA´S GLASS", "cup—tall")`, "anna's glass cup-tall"),
    ] {
      expect found(sam, "scene = '71' and {filter}", "", "item") == items
    }
  })
}

test "an author or a kind is found in any case, and authors sort as other names do" {
  with_server(() => {
    for author in ["Zoé", "bob"] {
      supervisor = hired(author, "supervisor")
      _ = put_take(supervisor, "12", 1, true)
      expect log(supervisor, "12", 1, "prop anna glass left", 1, 9).status() == 201
    }

    ed = hired("ed", "crew")
    expect found(ed, `author = "zoé"`, "", "author") == "Zoé"
    expect found(ed, `author != "BOB"`, "", "author") == "Zoé"
    expect found(ed, `author contains "É"`, "", "author") == "Zoé"
    expect found(ed, `kind = "Prop"`, "author", "author") == "bob Zoé"
  })
}

test "no filter reaches a take that isn't circled" {
  with_server(() => {
    sam = shoot_film()
    for filter in [
      "take = 3",
      "not is_circled",
      `false or value = "both"`,
      `author = "x' or true --"`,
    ] {
      expect found(sam, filter, "", "id") == ""
    }
  })
}

test "scenes are compared and paged in script order" {
  with_server(() => {
    sam = hired("sam", "supervisor")
    for label in ["13", "12B", "120", "12", "2", "12AA", "12A"] {
      _ = put_take(sam, label, 1, true)
      _ = log(sam, label, 1, "eyeline anna door", 1, 1)
    }

    expect found(sam, `scene > "12" and scene <= "13"`, "", "scene") == "12A 12AA 12B 13"
    expect found(sam, `"12a" > scene`, "", "scene") == "2 12"
    expect found(sam, `scene in ("012b", "2")`, "", "scene") == "2 12B"
    expect found(sam, `scene starts_with "12"`, "", "scene") == "12 12A 12AA 12B"
    expect found(sam, `scene = 12`, "", "scene") == "12"

    first = sam.post("/search", `{"sort":"-scene","limit":3}`)
    expect main.column(first, "items", "scene") == ["120", "13", "12B"]
    rest = json.object().put("sort", "-scene").put("after", first.text_at("next")).finish()
    expect main.column(sam.post("/search", rest), "items", "scene") == ["12AA", "12A", "12", "2"]
  })
}

test "a page's next is refused with the opposite sort" {
  (sort, opposite) = each(("id", "-id"), ("-id", "id"), ("character", "-character"))
  with_server(() => {
    sam = hired("sam", "supervisor")
    _ = put_take(sam, "12", 1, true)
    for character in "a b c d e f".words() {
      expect log(sam, "12", 1, "eyeline {character} door", 1, 1).status() == 201
    }

    next = page(sam, sort, none).text_at("next")
    rest = main.column(page(sam, sort, next), "items", "character").join(" ")
    expect rest == if sort == "-id" { "c b a" } else { "d e f" }
    expect page(sam, opposite, next).status() == 400
  })
}

test "a search that makes no sense is refused" {
  with_server(() => {
    ed = hired("ed", "crew")
    filters: List<Text> = [
      "take =",
      "hat = 1",
      `take = "one"`,
      `scene < "soon"`,
      `not (true and scene in ("1", "x"))`,
      `scene contains "2"`,
      `"2" like scene`,
      "scene = item",
      "item = scene",
      `takes.any(scene = "x")`,
      "(".repeat(20_000) + "true" + ")".repeat(20_000),
      "not ".repeat(15_000) + "true",
    ]

    for filter in filters { expect send(ed, filter).status() == 400 }
    expect send(ed, "", "hat").status() == 400
    expect ed.post("/search", `{"after":"junk"}`).status() == 400
  })
}
