// What the tables themselves accept and refuse. No route sends a bad write, so the tests send their
// own.
import sql
import server/db { Db }
import server/scenarios
import server/test_db
import ./main { column, hired, put_take, with_server }
import ./scene { Label }

with scenarios

// Sends a write as another program might, and fails if the database refuses it.
pub fn write(statement: Sql) {
  with db.Pool = db.new_pool(), Db = test_db.of_scene() { _ = db.execute(db.unchecked(statement)) }
}

// Sends a write that should be refused, and returns the database's code for why.
fn refusal(statement: Sql) -> Text {
  write(statement) catch e { return "{e.code}" }
  panic("the database accepted it")
}

const null_violation: Text = "23502"
const key_violation: Text = "23503"
const check_violation: Text = "23514"

fn new_take(scene: Str, key: Str) -> Sql {
  "insert into take (scene, scene_key, take_number, is_circled) values ({scene}, {key}, 1, true)"
}

test "a take can't be saved with a label and a key that disagree" {
  with_server(() => {
    mismatches = [
      ("12A", "000012B"),
      ("12", "000012A"),
      ("12A", "000013A"),
      ("12", "120000"),
      ("12A", "12A"),
      ("12", "0000012"),
      ("012A", "000012A"),
      ("12a", "000012a"),
      ("12É", "000012É"),
      ("12\n", "000012\n"),
      ("1ABCDEFGHI", "000001ABCDEFGHI"),
      ("", "000000"),
      ("", ""),
    ]

    for (scene, key) in mismatches { expect refusal(new_take(scene, key)) == check_violation }

    write(new_take("12A", "000012A"))
    expect refusal("update take set scene = '12B'") == check_violation
    expect refusal("update take set scene_key = '000012B'") == check_violation
    expect test_db.rows("select scene, scene_key from take") == [["12A", "000012A"]]
  })
}

type Labels = List<Label> where it.size <= 8

test "any label can be saved, is found by its key, and is listed in order" (drawn: Labels) {
  set_time_limit(120s)
  with_server(() => {
    sam = hired("sam", "supervisor")
    edges = ["0", "0A", "10", "100000", "999999ZZZZZZZZ"].filter_map(text => scene.parse(text))
    labels = Set.of(drawn + edges).keys()
    for label in labels { expect put_take(sam, "{label}", 1, true).status() == 200 }
    for label in labels {
      expect column(sam.get("/takes?scene={label}"), "items", "scene") == ["{label}"]
    }

    expect column(sam.get("/takes"), "items", "scene") == labels.sorted().map(label => "{label}")
  })
}

test "a note can't be saved with its lines backward, nor a note or a query with no member" {
  with_server(() => {
    sam = main.shoot_film()
    expect sam.post("/search", `{}`).status() == 200
    expect refusal("update note set first_line = last_line + 1") == check_violation
    expect refusal("update note set author_id = null") == null_violation
    expect refusal("update note set author_id = 'nobody'") == key_violation
    expect refusal("update query set member_id = null") == null_violation
    expect refusal("update query set member_id = 'nobody'") == key_violation
  })
}

test "a new note can't be saved with a wholly invisible name, by any build" {
  with_server(() => {
    _ = main.shoot_film()
    for blank in ["\u{200b}", "\u{fffc}", "\u{2800}"] {
      for (character, item, value) in [(blank, "a", "a"), ("a", blank, "a"), ("a", "a", blank)] {
        expect refusal("""
          insert into note (take_id, author_id, kind, character, item, value, first_line, last_line)
          select take_id, author_id, 'costume', {character}, {item}, {value}, 1, 1 from note limit 1
          """)
          == if blank == item { check_violation } else { null_violation }
      }
    }
  })
}
