// What the routes' tests share. They run the real server beside an empty database, on a simulated
// network and clock.
import json
import server/db { Schema }
import server/scenarios { Reply, TestClient, anonymous, as_user }
import server/test_db

pub const first_admin: [Str] = ["ADMIN_NAME=admin", "ADMIN_PASSWORD=admin's password"]

pub fn with_server(scene: fn()) {
  test_db.run(main, database.Migrations.steps, settings: first_admin, scene)
}

pub fn try_login(name: Str, password: Str) -> Reply {
  anonymous().post("/login", json.object().put("name", name).put("password", password).finish())
}

pub fn signed_in(name: Str) -> TestClient {
  as_user(name).with_login(try_login(name, "{name}'s password"))
}

// Has the admin add a member, and returns their id.
pub fn hire(name: Str, role: Str) -> Text {
  body = json.object().put("name", name).put("password", "{name}'s password").put("role", role)
  signed_in("admin").post("/crew", body.finish()).text_at("id")
}

pub fn hired(name: Str, role: Str) -> TestClient {
  _ = hire(name, role)
  signed_in(name)
}

pub fn put_take(client: TestClient, scene: Str, number: Int, is_circled: Bool) -> Reply {
  client.put("/scenes/{scene}/takes/{number}", json.object().put("is_circled", is_circled).finish())
}

// Returns one field of each item in a list of the reply.
pub fn column(reply: Reply, list: Str, field: Str) -> List<Text> {
  List.filled_by(reply.int_at("{list}.size"), i => reply.text_at("{list}.{i}.{field}"))
}

pub fn is_last_page(page: Reply) -> Bool { json.parse(page.body).at("next").opt_text() is none }

// `what` is a kind, a character, an item unless it's an eyeline, and a value, as in
// "prop anna glass left".
pub fn log(client: TestClient, scene: Str, number: Int, what: Str, first: Int, last: Int) -> Reply {
  log_words(client, scene, number, what.words().list(), first, last)
}

// The same, for names that may have spaces.
pub fn log_words(
  client: TestClient,
  scene: Str,
  number: Int,
  words: [Str],
  first: Int,
  last: Int,
) -> Reply {
  var body = json.object().put("kind", words[0]).put("character", words[1])
  if words.size == 4 { body = body.put("item", words[2]) }
  body = body.put("value", words[words.size - 1]).put("first_line", first).put("last_line", last)
  client.post("/scenes/{scene}/takes/{number}/notes", body.finish())
}

// Logs a small film, and returns its supervisor.
pub fn shoot_film() -> TestClient {
  sam = hired("sam", "supervisor")
  for (scene, number) in [("12A", 1), ("12A", 2), ("12A", 4), ("2", 1), ("100", 1)] {
    expect put_take(sam, scene, number, true).status() == 200
  }

  expect put_take(sam, "12A", 3, false).status() == 200
  notes = [
    ("12A", 4, "prop anna glass left", 40, 50),
    ("12A", 1, "prop Anna Glass Left", 38, 45),
    ("12A", 2, "prop anna glass right", 42, 44),
    ("12A", 3, "prop anna glass both", 1, 99),
    ("12A", 1, "costume anna jacket buttoned", 1, 60),
    ("12A", 2, "costume anna jacket open", 55, 70),
    ("12A", 3, "costume anna jacket buttoned", 1, 99),
    ("100", 1, "costume ben jacket buttoned", 1, 5),
    ("2", 1, "prop ben glass right", 42, 42),
    ("2", 1, "eyeline ben door", 1, 50),
  ]

  for (scene, number, what, first, last) in notes {
    expect log(sam, scene, number, what, first, last).status() == 201
  }

  sam
}
