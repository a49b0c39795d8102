// Turns a member's typed conditions and sort order into a page of the circled notes.
import error
import filters { Comparison, Filter, Operand }
import json { Json }
import sql
import server/db { Page, PageRequest }
import server/db_query { column }
import server/http { SignedIn }
import server/members_sql
import server/verbs { Verbs }
import ./access { FullNote }
import ./name
import ./note { Note }
import ./queries { Recorded }
import ./scene

// It's a POST, since it saves who asked.
pub fn add_routes(edit router: http.Router<Text>) { router.write("POST /search", search_notes) }

type PageSize = Int where 1 <= it <= 500

data Search is Json {
  filter: Text = "",
  sort: Text = "",
  after: Text? = none,
  limit: PageSize = 100,
}

fn search_notes(member: SignedIn<Text>, asked: Search) -> Recorded<Page<Note>> {
  wanted = PageRequest { after: asked.after, limit: asked.limit }
  page = find(access.circled_notes(member), asked.filter, asked.sort, wanted)
  queries.record(member, :search, asked, page)
}

// Whatever `sort` leaves tied is in script order.
fn find(notes: sql.Rows<FullNote>, conditions: Str, sort: Str, wanted: PageRequest) -> Page<Note> {
  var filter = if conditions.is_blank() { filters.everything() } else { filters.parse(conditions) }
  prepare(edit filter)
  order = filters.parse_sort(sort) + filters.parse_sort("scene,take,first_line")
  keyed = with_author_keys(notes)
  query = db_query.build("notes", filter, order, _ => describe(keyed))
  page_in_order(query, order, wanted)
}

// ## The fields

data KeyedNote is sql.Row { full: FullNote, author_key: Text? }

// A member's name is saved as it was typed, and the database can't fold it as `name.fold` does.
fn with_author_keys(notes: sql.Rows<FullNote>) -> sql.Rows<KeyedNote> {
  authors = members_sql.list().items.map(member => member.name)
  keys = authors.map(author => name.fold(author))
  """
    select * from {notes} found
    left join unnest({authors}::text[], {keys}::text[]) as keys (author, author_key) using (author)
    """
}

fn describe(notes: sql.Rows<KeyedNote>) -> db_query.Table {
  db_query.table(
    notes,
    fields: [
      column("id", :int),
      column<KeyedNote>("scene", :text).compared_by(column("scene_key", :text), scene_key),
      column("take_number", :int, named: "take"),
      column("take_number", :int),  // A Note is read by its fields' own names.
      column("is_circled", :bool),
      column("kind", :text),
      column("character", :text),
      column("item", :text),
      column("prop", :text),
      column("value", :text),
      column("first_line", :int),
      column("last_line", :int),
      column<KeyedNote>("author", :text).compared_by(column("author_key", :text), already_folded),
    ],
    rule: filters.everything(),  // `notes` has only what the member may see.
  )
}

fn already_folded(value: filters.Value) -> filters.Value { value }

fn scene_key(value: filters.Value) -> filters.Value {
  if label_in(value) is some(label) { :text(label.sort_key()) } else { value }
}

fn label_in(value: filters.Value) -> scene.Label? {
  match value {
    :text(text) => scene.parse(text)
    :int(number) => scene.parse("{number}")
    else => none
  }
}

// ## The filter

// Readies each value in the filter for the field that it's compared with, or fails with 400.
// `compared_by` can't do this, since it isn't told what kind of comparison a value is in.
fn prepare(edit filter: Filter) {
  claim terminates

  match edit filter {
    :all_of(parts) | :any_of(parts) | :none_of(parts) => for edit part in parts {
      // allow(deep-input): the parser limits how deeply a filter is nested.
      prepare(edit part)
    }
    :compare(left, comparison, right) => {
      prepare_operand(edit right, comparison, against: left)
      prepare_operand(edit left, comparison, against: right)
    }
    :one_of(operand, values) => for edit value in values {
      prepare_value(edit value, :equal, against: operand)
    }
    :is_null(_) | :exists(_, _) => {}  // Notes have no relations, so db_query refuses an `exists`.
  }
}

fn prepare_operand(edit operand: Operand, comparison: Comparison, against: Operand) {
  match edit operand {
    :value(value) => prepare_value(edit value, comparison, against)
    :field(_) => if is_scene(against) { fail not_a_label() }
  }
}

fn prepare_value(edit value: filters.Value, comparison: Comparison, against: Operand) {
  // A scene is compared by its sort key. Anything but a label has none, and would quietly match the
  // wrong scenes.
  if is_scene(against) {
    if label_in(value) is none { fail not_a_label() }
    error.check(
      comparison is not (:contains | :like),
      "a scene can't be searched with contains or like",
    )
  }

  // A text that's compared with a name is spelled as names are saved.
  if is_name(against) and edit value is :text(text) {
    is_part = comparison is :contains | :starts_with | :like
    text = if is_part { name.fold_part(text) } else { name.fold(text) }
  }
}

fn not_a_label() -> error.Error {
  error.bad_request("a scene can only be compared with a label, such as '12A'")
}

fn is_scene(operand: Operand) -> Bool { operand is :field(field) and field.text == "scene" }

fn is_name(operand: Operand) -> Bool {
  operand is :field(field)
    and field.text is "kind" | "character" | "item" | "prop" | "value" | "author"
}

// ## Cursors

// The library checks that a cursor has the right fields, but not that it has their directions. So
// each of ours is the library's cursor with its order in front, and any other order refuses it.
fn page_in_order(query: db_query.Query, order: [filters.Sort], wanted: PageRequest) -> Page<Note> {
  prefix = cursor_prefix(order)
  var after: Text? = none
  if wanted.after is some(cursor) {
    after = cursor.strip_prefix(prefix) else fail error.bad_request(
      "after has to be the value of next from an earlier page in this order"
    )
  }

  found = query.page<Note>(PageRequest { after, limit: wanted.limit })
  Page { items: found.items, next: found.next.map(cursor => prefix + cursor) }
}

// Lists the keys that decide the order, as in "-take.scene.first_line.id.". A field can only decide
// once, and nothing can after the id, which breaks any ties that are left.
fn cursor_prefix(order: [filters.Sort]) -> Text {
  var prefix = "", seen = Set<Text>()
  for key in order {
    field = key.path.join(".")
    if not seen.add(field) { continue }
    prefix.add(if key.descending { "-{field}." } else { "{field}." })
    if field == "id" { return prefix }
  }

  prefix + "id."
}
