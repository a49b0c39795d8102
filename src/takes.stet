// The takes that were shot, and which of them are circled.
import error
import json { Json }
import sql { Row }
import server/db { Page, Tx }
import server/http { SignedIn }
import server/owned
import server/row
import server/row_ids { Id }
import server/verbs { Verbs }
import ./access { Supervisor, Takes }
import ./scene { Label }

pub fn add_routes(edit router: http.Router<Text>) {
  router.read("GET /takes", list_takes)
  router.change("PUT /scenes/:scene/takes/:number", put_take)
}

const first_take = 1
const last_take = 999_999
pub type TakeNumber = Int where first_take <= it <= last_take

// The library gives 404 for a part of a path that doesn't fit its type, and only says which part.
// For a label or a take number, this makes that a 400 that says what would fit.
pub fn explain_bad_path(take failure: error.Error) -> error.Error {
  if failure.status != 404 { return failure }
  field = error.field_of(failure)
  rule: error.Sentence = match field {
    "scene" => "{scene.label_rule}"
    "number" => "must be {first_take} to {last_take}"
    else => return failure
  }

  error.with_field(error.bad_request(rule), field)
}

// What names a take, as in "12A, take 2".
pub data Slate { scene: Label, take_number: TakeNumber }
Slate is Ordered
pub Slate is Json { take_number as "take" }

// `scene_key` is only here for a page to be ordered by.
data Take is Row, row_ids.Searchable {
  id: Id<Takes>,
  scene: Label,
  scene_key: Text = "",
  take_number: TakeNumber,
  is_circled: Bool,
}

Take is Json {
  take_number as "take"
  skip scene_key
}

data Circling is Json { is_circled: Bool }

// Adds the take, or else circles it or takes its circle away. Its notes stay as they are.
fn put_take(
  supervisor: Supervisor,
  edit tx: Tx,
  scene: Label,
  number: TakeNumber,
  circling: Circling,
) -> Take {
  row.required(tx.execute_one<Take>("""
    insert into {access.takes_to_change(supervisor)} (scene, scene_key, take_number, is_circled)
    values ({scene}, {scene.sort_key()}, {number}, {circling.is_circled})
    on conflict (scene_key, take_number) do update set is_circled = excluded.is_circled
    returning *
    """))
}

data WhichTakes is http.Query { scene: Label? = none }

fn list_takes(member: SignedIn<Text>, which: WhichTakes, paging: owned.Wanted<500>) -> Page<Take> {
  var rows = access.all_takes(member)
  if which.scene is some(scene) { rows = rows.where("scene_key = {scene.sort_key()}") }
  db.page<Take>(rows, "scene_key, take_number", paging.page())
}

// Fails with 404 if there's no such take.
pub fn find_id(edit tx: Tx, member: SignedIn<Text>, scene: Label, number: TakeNumber) -> Int {
  error.found(tx.one<Int>("""
    select id from {access.all_takes(member)}
    where scene_key = {scene.sort_key()} and take_number = {number}
    """))
}

// Says whether each take with one of these labels is circled.
pub fn circles(edit tx: Tx, member: SignedIn<Text>, scenes: [Label]) -> Map<Slate, Bool> {
  keys = scenes.map(scene => scene.sort_key())
  found = tx.all<Take>("select * from {access.all_takes(member)} where scene_key = any({keys})")
  Map.of(found, it => (Slate { scene: it.scene, take_number: it.take_number }, it.is_circled))
}
