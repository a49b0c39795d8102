// Databases that an older build made, and older builds that are still running or start again.
import error
import random
import sql
import unicode
import server/db
import server/scenarios
import server/test_db
import ./database { Migrations, earlier_spelling, first_tables, scene_key_check }
import ./main { column, hired, with_server }
import ./name
import ./spelling { disagreements, expect_one_prop, log, start_scene }

with scenarios

// The migrations that older builds had. The first build had only `first_tables`.
const before_any_respelling: List<db.Step> = first_tables + scene_key_check
const before_current_spelling: List<db.Step> = before_any_respelling + earlier_spelling

test "takes that were saved before their labels and keys were checked are kept" {
  old_takes: Sql = """
    insert into take (scene, scene_key, take_number, is_circled)
    values ('12A', '000012A', 1, true), ('0', '000000', 1, false)
    """
  test_db.run(main.main, first_tables, inserts: [old_takes], () => {
    expect test_db.rows("select scene from take order by scene_key") == [["0"], ["12A"]]
    expect test_db.rows(
      "select convalidated from pg_constraint where conname = 'scene_matches_key'"
    ) == [["t"]]
  })
}

// ## Answers about an older build's notes

test "notes that were saved in two spellings are compared, and keep their ids and authors" {
  old_notes: [Sql] = [
    """
      insert into st_member (id, name, login_name, stamp)
      values ('m1', 'sue', 'sue', ''), ('m2', 'sal', 'sal', '')
      """,
    """
      insert into take (scene, scene_key, take_number, is_circled)
      values ('60', '000060', 1, true), ('60', '000060', 2, true)
      """,
    """
      insert into note (id, take_id, author_id, kind, character, item, value, first_line, last_line)
      values (3, 1, 'm1', 'prop', 'anna', 'anna´s glass', 'left', 1, 60),
        (5, 2, 'm2', 'prop', 'anna', 'anna''s glass', 'right', 1, 60),
        (8, 1, 'm2', 'prop', 'anna', 'cup--tall', 'left', 1, 60),
        (9, 2, 'm1', 'prop', 'anna', 'cup-tall', 'right', 1, 60)
      """,
  ]

  test_db.run(
    main.main,
    before_current_spelling,
    settings: main.first_admin,
    inserts: old_notes,
    () => {
      ed = hired("ed", "crew")
      expect column(disagreements(ed), "disagreements", "subject.item")
        == ["anna's glass", "cup-tall"]
      notes = ed.post("/search", `{"sort":"id"}`)
      expect column(notes, "items", "id") == ["3", "5", "8", "9"]
      expect column(notes, "items", "author") == ["sue", "sal", "sal", "sue"]
    },
  )
}

// The older copy was still serving when this one started, and saves the name in its own spelling.
test "a note that an older build logs after an upgrade is compared" {
  (typed, as_it_saves) = each(("Anna’s glass", "anna’s glass"), ("Anna´s glass", "anna´s glass"))
  with_server(() => {
    sam = start_scene()
    database.write("""
      insert into note (take_id, author_id, kind, character, item, value, first_line, last_line)
      select take.id, st_member.id, 'prop', 'anna', {as_it_saves}, 'left', 1, 60
      from take, st_member where take_number = 1 and name = 'sam'
      """)
    expect log(sam, 2, ["prop", "Anna", typed, "right"]).status() == 201
    expect_one_prop(sam, [typed], "anna's glass")

    scenarios.kill()
    scenarios.start([])
    expect_one_prop(sam, [typed], "anna's glass")
  })
}

// ## How an older build's names are respelled

// The oldest builds folded case and spaces, and refused what's unsafe to print.
fn oldest_spelling(typed: Str) -> Text? {
  old = unicode.name_key(unicode.words(typed).join(" "))
  if old.char_list().any(char => char.is_unsafe_to_print()) { none } else { old }
}

// Each pair is how a name should be spelled, and how a build saved it. They're saved in a
// database that has had `migrations`, and then the server starts.
fn expect_spellings(migrations: [db.Step], names: [(Text, Text)]) {
  olds = names.map(it => it.1)
  old_notes: [Sql] = [
    "insert into st_member (id, name, login_name, stamp) values ('m1', 'sam', 'sam', '')",
    "insert into take values (1, '12', '000012', 1, true)",
    """
      insert into note (take_id, author_id, kind, character, item, value, first_line, last_line)
      select 1, 'm1', 'costume', name, name, name, line, line
      from unnest({olds}::text[]) with ordinality as names (name, line)
      """,
  ]

  test_db.run(main.main, migrations, inserts: old_notes, () => {
    rows = test_db.rows("select character, item, value from note order by first_line")
    expect rows.size == names.size
    for i, (saved, old) in names { expect (old, rows[i]) == (old, List.filled(3, some(saved))) }
  })
}

// An older build may save a note before the upgrades, between them or after them all.
fn any_time() -> List<db.Step> {
  each(before_any_respelling, before_current_spelling, Migrations.steps)
}

test "names that an older build saves, at any time, get the spelling that they'd have today" {
  var rng = random.new(1)
  var names = List.filled_by(300, _ => name.draw(edit rng))
  for run in name.invisible_runs() {
    for char in run { names.push(("wine glass", "{char} wine {char} gl{char}ass")) }
  }

  expect_spellings(
    any_time(),
    names.filter_map(((saved, typed)) => (saved, try oldest_spelling(typed))),
  )
}

test "the database spells every character as the server does, and leaves the server's names alone" {
  set_time_limit(120s)
  chars = List
    .filled_by(0x20000, code => Char.of(u32(code)))
    .filter_map(char => char)
    .filter(char => not char.is_unsafe_to_print())
  var names = List<(Text, Text)>()
  for some_chars in chars.chunks(64) {
    typed = some_chars.map(char => "a{char}{char}").join("")
    today = name.fold(typed)
    names.push((today, oldest_spelling(typed) else panic("it's safe to print")))
    names.push((today, today))
  }

  expect_spellings(any_time(), names)
}

test "a wholly invisible name that's already saved is kept" {
  expect_spellings(
    before_any_respelling,
    ["\u{200b}", "\u{fffc}", "\u{2800}"].map(name => (name, name)),
  )
}

// ## Going back

// It would spell a question in its own way, and so miss notes.
type OlderMigrations {}
OlderMigrations is db.Schema { steps = before_current_spelling }

test "a build with an older spelling doesn't start" {
  with_server(() => {
    with db.Pool = db.new_pool() {
      var opened = test_db.of_scene()
      expect opened.migrate<OlderMigrations>() fails error.Error { status: 500, .. }
    }
  })
}
