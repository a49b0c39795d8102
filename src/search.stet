// Turns a member's typed conditions and sort order into a page of the circled notes.
import error
import filters { Comparison, Filter, Operand }
import sql
import server/db { Page, PageRequest }
import server/db_query { column }
import server/members_sql
import ./access { FullNote }
import ./name
import ./note { Note }
import ./scene

// Whatever `sort` leaves tied is in script order.
pub fn find(
  notes: sql.Rows<FullNote>,
  conditions: Str,
  sort: Str,
  wanted: PageRequest,
) -> Page<Note> {
  var filter = if conditions.is_blank() { filters.everything() } else { filters.parse(conditions) }
  check_scenes(filter)
  fold_names(edit filter)
  order = filters.parse_sort(sort) + filters.parse_sort("scene,take,first_line")
  keyed = with_author_keys(notes)
  query = db_query.build("notes", filter, order, _ => describe(keyed))

  // The library checks that a cursor has the right fields, but not that it has their directions. So
  // each of ours begins with its order.
  prefix = cursor_prefix(order)
  var after: Text? = none
  if wanted.after is some(cursor) {
    after = cursor.strip_prefix(prefix) else fail error.bad_request(
      "after has to be the value of next from an earlier page in this order"
    )
  }

  found = query.page<Note>(PageRequest { after, limit: wanted.limit })
  Page { items: found.items, next: found.next.map(cursor => prefix + cursor) }
}

// Lists the keys that decide the order, as in "-take.scene.first_line.id.". A field can only decide
// once, and nothing can after the id, which breaks any ties that are left.
fn cursor_prefix(order: [filters.Sort]) -> Text {
  var prefix = "", seen = Set<Text>()
  for key in order {
    field = key.path.join(".")
    if not seen.add(field) { continue }
    prefix.add(if key.descending { "-{field}." } else { "{field}." })
    if field == "id" { return prefix }
  }

  prefix + "id."
}

data KeyedNote is sql.Row { full: FullNote, author_key: Text? }

// A member's name is saved as it was typed, and the database can't fold it as `name.fold` does.
fn with_author_keys(notes: sql.Rows<FullNote>) -> sql.Rows<KeyedNote> {
  authors = members_sql.list().items.map(member => member.name)
  keys = authors.map(author => name.fold(author))
  """
    select * from {notes} found
    left join unnest({authors}::text[], {keys}::text[]) as keys (author, author_key) using (author)
    """
}

fn describe(notes: sql.Rows<KeyedNote>) -> db_query.Table {
  db_query.table(
    notes,
    fields: [
      column("id", :int),
      column<KeyedNote>("scene", :text).compared_by(column("scene_key", :text), scene_key),
      column("take_number", :int, named: "take"),
      column("take_number", :int),  // A Note is read by its fields' own names.
      column("is_circled", :bool),
      column("kind", :text),
      column("character", :text),
      column("item", :text),
      column("prop", :text),
      column("value", :text),
      column("first_line", :int),
      column("last_line", :int),
      column<KeyedNote>("author", :text).compared_by(column("author_key", :text), already_folded),
    ],
    rule: filters.everything(),  // `notes` has only what the member may see.
  )
}

fn already_folded(value: filters.Value) -> filters.Value { value }

// Spells each text that's compared with a name as names are saved. `compared_by` can't do this,
// since it doesn't say whether a text is a whole name or a part of one.
fn fold_names(edit filter: Filter) {
  claim terminates

  match edit filter {
    :all_of(parts) | :any_of(parts) | :none_of(parts) => for edit part in parts {
      // allow(deep-input): the parser limits how deeply a filter is nested.
      fold_names(edit part)
    }
    :compare(left, comparison, right) => {
      is_part = comparison is :contains | :starts_with | :like
      if is_name(left) and edit right is :value(value) { fold_text(edit value, is_part) }
      if is_name(right) and edit left is :value(value) { fold_text(edit value, is_part) }
    }
    :one_of(operand, values) => if is_name(operand) {
      for edit value in values { fold_text(edit value, is_part: false) }
    }
    :is_null(_) | :exists(_, _) => {}
  }
}

fn is_name(operand: Operand) -> Bool {
  operand is :field(field)
    and field.text is "kind" | "character" | "item" | "prop" | "value" | "author"
}

fn fold_text(edit value: filters.Value, is_part: Bool) {
  if edit value is :text(text) {
    text = if is_part { name.fold_part(text) } else { name.fold(text) }
  }
}

fn scene_key(value: filters.Value) -> filters.Value {
  if label_in(value) is some(label) { :text(label.sort_key()) } else { value }
}

fn label_in(value: filters.Value) -> scene.Label? {
  match value {
    :text(text) => scene.parse(text)
    :int(number) => scene.parse("{number}")
    else => none
  }
}

// A scene is compared by its sort key. Anything but a label has none, and would quietly match the
// wrong scenes. The parser limits how deep this goes.
fn check_scenes(filter: Filter) {
  match filter {
    :all_of(parts) | :any_of(parts) | :none_of(parts) => for part in parts { check_scenes(part) }
    :compare(left, comparison, right) => {
      if is_scene(left) { check_label(right) }
      if is_scene(right) { check_label(left) }
      if is_scene(left) or is_scene(right) {
        error.check(
          comparison is not (:contains | :like),
          "a scene can't be searched with contains or like",
        )
      }
    }
    :one_of(operand, values) => if is_scene(operand) {
      for value in values { check_label(:value(value)) }
    }
    :is_null(_) | :exists(_, _) => {}  // Notes have no relations, so db_query refuses an `exists`.
  }
}

fn is_scene(operand: Operand) -> Bool { operand is :field(field) and field.text == "scene" }

fn check_label(operand: Operand) {
  is_label = operand is :value(value) and label_in(value) is not none
  error.check(is_label, "a scene can only be compared with a label, such as '12A'")
}
