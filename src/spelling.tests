// Spellings of one name never hide a disagreement or make one up, in any kind of answer.
import json
import sql
import server/scenarios { Reply, TestClient }
import server/test_db
import ./cut
import ./database { Migrations }
import ./main { column, hired, put_take, with_server }

with scenarios

// Circles takes 1 and 2 of scene 60, and returns the supervisor.
fn start_scene() -> TestClient {
  sam = hired("sam", "supervisor")
  for number in 1..=2 { expect put_take(sam, "60", number, true).status() == 200 }

  sam
}

fn log(sam: TestClient, number: Int, words: [Str]) -> Reply {
  main.log_words(sam, "60", number, words, 1, 60)
}

fn disagreements(client: TestClient) -> Reply { client.post("/questions/disagreements", `{}`) }

// Anna has the prop in her left hand in take 1, and in her right in take 2.
fn expect_one_prop(client: TestClient, spellings: [Str], saved: Str) {
  values = `[{"character":"anna","value":"left","takes":[1]},`
    + `{"character":"anna","value":"right","takes":[2]}]`
  found = disagreements(client)
  expect column(found, "disagreements", "subject.item") == [saved]
  expect found.int_at("disagreements.0.first_line") == 1
  expect found.int_at("disagreements.0.last_line") == 60
  expect cut.ask(client, "60/1 1-10, 60/2 11-20").text_at("cuts.0.verdict") == "jumps"

  for item in spellings {
    question = json.object().put("scene", "60").put("line", 42).put("item", item).finish()
    expect client.post("/questions/line", question).json_at("findings.0.values") == values
    search = json.object().put("filter", "item = {json.quote(item)}").finish()
    expect column(client.post("/search", search), "items", "take") == ["1", "2"]
  }
}

test "a prop that's spelled in two ways is one prop" {
  (left, right, saved) = each(
    ("Anna's glass", "Anna´s glass", "anna's glass"),
    ("“hero” glass", "«hero» glass", `"hero" glass`),
    ("'hero' glass", "‹hero› glass", "'hero' glass"),
    ("glass--tall", "glass—tall", "glass-tall"),
    ("glass-tall", "glass\u{2043}\u{fe63}tall", "glass-tall"),
    ("glass", "glass\u{fffc}", "glass"),
    ("wine glass", "wine\u{2800}glass", "wine glass"),
  )

  with_server(() => {
    sam = start_scene()
    expect log(sam, 1, ["prop", "Anna", left, "left"]).status() == 201
    expect log(sam, 2, ["prop", "Anna", right, "right"]).status() == 201
    expect_one_prop(sam, [left, right], saved)
  })
}

test "two spellings of a value agree, but feet aren't inches, and a space beside a mark counts" {
  (one, other, count) = each(
    ("Ben's door", "Ben´s door", 0),
    ("door", "door\u{fffc}", 0),
    (`6" left of lens`, "6' left of lens", 1),
    ("door-left", "door - left", 1),
    ("«door»", "« door »", 1),
  )

  with_server(() => {
    sam = start_scene()
    expect log(sam, 1, ["eyeline", "Anna", one]).status() == 201
    expect log(sam, 2, ["eyeline", "Anna", other]).status() == 201
    reply = disagreements(sam)
    expect reply.int_at("disagreements.size") == count and reply.json_at("has_notes") == "true"
  })
}

test "a character with nothing visible in their name is refused" {
  character = each("\u{fffc}", "\u{2800}")
  with_server(() => expect log(start_scene(), 1, ["eyeline", character, "door"]).status() == 400)
}

// ## Notes from older builds

test "notes that were saved in two spellings are compared, and keep their ids and authors" {
  old_notes: [Sql] = [
    """
      insert into st_member (id, name, login_name, stamp)
      values ('m1', 'sue', 'sue', ''), ('m2', 'sal', 'sal', '')
      """,
    """
      insert into take (scene, scene_key, take_number, is_circled)
      values ('60', '000060', 1, true), ('60', '000060', 2, true)
      """,
    """
      insert into note (id, take_id, author_id, kind, character, item, value, first_line, last_line)
      values (3, 1, 'm1', 'prop', 'anna', 'anna´s glass', 'left', 1, 60),
        (5, 2, 'm2', 'prop', 'anna', 'anna''s glass', 'right', 1, 60),
        (8, 1, 'm2', 'prop', 'anna', 'cup--tall', 'left', 1, 60),
        (9, 2, 'm1', 'prop', 'anna', 'cup-tall', 'right', 1, 60)
      """,
  ]

  test_db.run(
    main.main,
    Migrations.steps[..10],
    settings: main.first_admin,
    inserts: old_notes,
    () => {
      ed = hired("ed", "crew")
      expect column(disagreements(ed), "disagreements", "subject.item")
        == ["anna's glass", "cup-tall"]
      notes = ed.post("/search", `{"sort":"id"}`)
      expect column(notes, "items", "id") == ["3", "5", "8", "9"]
      expect column(notes, "items", "author") == ["sue", "sal", "sal", "sue"]
    },
  )
}

// The older copy was still serving when this one started, and saves the name in its own spelling.
test "a note that an older build logs after an upgrade is compared" {
  (typed, as_it_saves) = each(("Anna’s glass", "anna’s glass"), ("Anna´s glass", "anna´s glass"))
  with_server(() => {
    sam = start_scene()
    expect database.refusal("""
      insert into note (take_id, author_id, kind, character, item, value, first_line, last_line)
      select take.id, st_member.id, 'prop', 'anna', {as_it_saves}, 'left', 1, 60
      from take, st_member where take_number = 1 and name = 'sam'
      """)
      is none
    expect log(sam, 2, ["prop", "Anna", typed, "right"]).status() == 201
    expect_one_prop(sam, [typed], "anna's glass")

    scenarios.kill()
    scenarios.start([])
    expect_one_prop(sam, [typed], "anna's glass")
  })
}
