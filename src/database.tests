// What the database itself refuses. No route sends these statements, so the tests send their own.
import error
import random
import sql
import unicode
import server/db { Db }
import server/scenarios
import server/test_db
import ./main { column, hired, put_take, with_server }
import ./name
import ./scene { Label }

with scenarios

// Sends a write as another program might. Returns the database's code if it's refused.
pub fn refusal(write: Sql) -> Text? {
  with db.Pool = db.new_pool(), Db = test_db.of_scene() {
    _ = db.execute(db.unchecked(write)) catch e { return "{e.code}" }
  }

  none
}

const check_violation: Text = "23514"

fn add_take(scene: Str, key: Str) -> Text? {
  refusal("""
    insert into take (scene, scene_key, take_number, is_circled) values ({scene}, {key}, 1, true)
    """)
}

test "a take can't be saved with a label and a key that disagree" {
  with_server(() => {
    mismatches = [
      ("12A", "000012B"),
      ("12", "000012A"),
      ("12A", "000013A"),
      ("12", "120000"),
      ("12A", "12A"),
      ("12", "0000012"),
      ("012A", "000012A"),
      ("12a", "000012a"),
      ("12É", "000012É"),
      ("12\n", "000012\n"),
      ("1ABCDEFGHI", "000001ABCDEFGHI"),
      ("", "000000"),
      ("", ""),
    ]

    for (scene, key) in mismatches { expect add_take(scene, key) == check_violation }

    expect add_take("12A", "000012A") is none
    expect refusal("update take set scene = '12B'") == check_violation
    expect refusal("update take set scene_key = '000012B'") == check_violation
    expect test_db.rows("select scene, scene_key from take") == [["12A", "000012A"]]
  })
}

type Labels = List<Label> where it.size <= 8

test "any label can be saved, is found by its key, and is listed in order" (drawn: Labels) {
  set_time_limit(120s)
  with_server(() => {
    sam = hired("sam", "supervisor")
    edges = ["0", "0A", "10", "100000", "999999ZZZZZZZZ"].filter_map(text => scene.parse(text))
    labels = Set.of(drawn + edges).keys()
    for label in labels { expect put_take(sam, "{label}", 1, true).status() == 200 }
    for label in labels {
      expect column(sam.get("/takes?scene={label}"), "items", "scene") == ["{label}"]
    }

    expect column(sam.get("/takes"), "items", "scene") == labels.sorted().map(label => "{label}")
  })
}

test "takes that were saved before that check are kept" {
  old_takes: Sql = """
    insert into take (scene, scene_key, take_number, is_circled)
    values ('12A', '000012A', 1, true), ('0', '000000', 1, false)
    """
  test_db.run(main.main, Migrations.steps[..7], inserts: [old_takes], () => {
    expect test_db.rows("select scene from take order by scene_key") == [["0"], ["12A"]]
    expect test_db.rows(
      "select convalidated from pg_constraint where conname = 'scene_matches_key'"
    ) == [["t"]]
  })
}

// The oldest builds folded case and spaces, and refused what's unsafe to print.
fn oldest_spelling(typed: Str) -> Text? {
  old = unicode.name_key(unicode.words(typed).join(" "))
  if old.char_list().any(char => char.is_unsafe_to_print()) { none } else { old }
}

// Each pair is how a name should be spelled, and how a build saved it. They're saved after the
// first `steps_before` migrations, and then the server starts.
fn expect_spellings(steps_before: Size, names: [(Text, Text)]) {
  olds = names.map(it => it.1)
  old_notes: [Sql] = [
    "insert into st_member (id, name, login_name, stamp) values ('m1', 'sam', 'sam', '')",
    "insert into take values (1, '12', '000012', 1, true)",
    """
      insert into note (take_id, author_id, kind, character, item, value, first_line, last_line)
      select 1, 'm1', 'costume', name, name, name, line, line
      from unnest({olds}::text[]) with ordinality as names (name, line)
      """,
  ]

  test_db.run(main.main, Migrations.steps.first_items(steps_before), inserts: old_notes, () => {
    rows = test_db.rows("select character, item, value from note order by first_line")
    expect rows.size == names.size
    for i, (saved, old) in names { expect (old, rows[i]) == (old, List.filled(3, some(saved))) }
  })
}

// An older build may save a note before the upgrades, between them or after them all.
fn any_time() -> Size { each(9, 10, Migrations.steps.size) }

test "names that an older build saves, at any time, get the spelling that they'd have today" {
  var rng = random.new(1)
  var names = List.filled_by(300, _ => name.draw(edit rng))
  for run in name.invisible_runs() {
    for char in run { names.push(("wine glass", "{char} wine {char} gl{char}ass")) }
  }

  expect_spellings(
    any_time(),
    names.filter_map(((saved, typed)) => (saved, try oldest_spelling(typed))),
  )
}

test "the database spells every character as the server does, and leaves the server's names alone" {
  set_time_limit(120s)
  chars = List
    .filled_by(0x20000, code => Char.of(u32(code)))
    .filter_map(char => char)
    .filter(char => not char.is_unsafe_to_print())
  var names = List<(Text, Text)>()
  for some_chars in chars.chunks(64) {
    typed = some_chars.map(char => "a{char}{char}").join("")
    today = name.fold(typed)
    names.push((today, oldest_spelling(typed) else panic("it's safe to print")))
    names.push((today, today))
  }

  expect_spellings(any_time(), names)
}

test "a wholly invisible name that's already saved is kept" {
  expect_spellings(9, ["\u{200b}", "\u{fffc}", "\u{2800}"].map(name => (name, name)))
}

test "no more of those can be saved, by any build" {
  with_server(() => {
    _ = main.shoot_film()
    for blank in ["\u{200b}", "\u{fffc}", "\u{2800}"] {
      for (character, item, value) in [(blank, "a", "a"), ("a", blank, "a"), ("a", "a", blank)] {
        expect refusal("""
          insert into note (take_id, author_id, kind, character, item, value, first_line, last_line)
          select take_id, author_id, 'costume', {character}, {item}, {value}, 1, 1 from note limit 1
          """)
          is not none
      }
    }
  })
}

// It would spell a question in its own way, and so miss notes.
type OlderMigrations {}
OlderMigrations is db.Schema { steps = Migrations.steps[..10] }

test "a build with an older spelling doesn't start" {
  with_server(() => {
    with db.Pool = db.new_pool() {
      var opened = test_db.of_scene()
      expect opened.migrate<OlderMigrations>() fails error.Error { status: 500, .. }
    }
  })
}

test "a note can't be saved with its lines backward, nor a note or a query with no member" {
  with_server(() => {
    sam = main.shoot_film()
    expect sam.post("/search", `{}`).status() == 200
    (null_violation, key_violation) = ("23502", "23503")
    expect refusal("update note set first_line = last_line + 1") == check_violation
    expect refusal("update note set author_id = null") == null_violation
    expect refusal("update note set author_id = 'nobody'") == key_violation
    expect refusal("update query set member_id = null") == null_violation
    expect refusal("update query set member_id = 'nobody'") == key_violation
  })
}
