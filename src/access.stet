// Who is calling, and which rows they may reach. A statement takes each table from one of these
// functions, so a handler can't forget the rule.
import json { Json }
import sql
import server/http { MaybeStaff, SignedIn }
import server/members_sql
import server/row_ids
import server/tables
import server/verbs
import ./note { Note }

// ## Callers

// Each role may do all that those above it may. The library saves a member's rank, so a rank can't
// change its meaning.
pub table Role | rank: Int {
  crew         | 0
  supervisor   | 1
  admin        | 2
}

pub Role is Json

pub fn role_of(rank: Int) -> Role {
  Role.all.last_where(role => role.rank <= rank) else panic("the database has no rank below 0")
}

// A supervisor or an admin.
pub type Supervisor = verbs.HasRole<Text, 1>

// ## Tables

pub type Takes {}

Takes is tables.Shared {
  name = "take"
  fixed = ["scene", "scene_key", "take_number"]
}

pub Takes is row_ids.Table {
  Key = Int
  fn column() -> row_ids.Column { Takes.whole().ids_in("id") }
}

pub fn all_takes(_: SignedIn<Text>) -> sql.Rows<Takes> { Takes.rows().read_only() }

pub fn takes_to_change(_: Supervisor) -> sql.Writable<Takes, sql.Everyone> { Takes.rows() }

pub type Notes {}

Notes is tables.OfMember {
  name = "note"
  member_column = "author_id"
}

pub Notes is row_ids.Table {
  Key = Int
  fn column() -> row_ids.Column { Notes.whole().ids_in("id") }
}

// The library fills in the author of a note that's added to these.
pub fn notes_to_add(supervisor: Supervisor) -> sql.Writable<Notes> {
  Notes.writable(supervisor.caller.owner())
}

// Supervisors share one log, so each may delete what another wrote.
pub fn notes_to_delete(_: Supervisor) -> sql.Writable<Notes, sql.Everyone> {
  Notes.whole().shared()
}

// A note, with the other columns that it can be found and sorted by.
pub data FullNote is sql.Row { note: Note, take_id: Int, scene_key: Text, prop: Text? }

pub fn all_notes(_: Supervisor) -> sql.Rows<FullNote> { full_notes() }

// All that questions and searches can see.
pub fn circled_notes(_: SignedIn<Text>) -> sql.Rows<FullNote> { full_notes().where("is_circled") }

fn full_notes() -> sql.Rows<FullNote> {
  """
    select note.id, take.scene, take.take_number, take.is_circled, note.kind, note.character,
      note.item, note.value, note.first_line, note.last_line, author.name as author, note.take_id,
      take.scene_key, case when note.kind = 'prop' then note.item end as prop
    from {Notes.whole().shared().read_only()}
    join {Takes.rows()} on take.id = note.take_id
    join {members_sql.member_names()} author on author.id = note.author_id
    """
}

pub type Queries {}

Queries is tables.OfMember {
  name = "query"
  member_column = "member_id"
}

// The library fills in the member of a query that's added to these.
pub fn own_queries(member: SignedIn<Text>) -> sql.Writable<Queries> {
  Queries.writable(member.owner())
}

// An admin sees everyone's queries, and other members only their own.
pub fn visible_queries(member: MaybeStaff<Text>) -> sql.Rows<Queries> {
  if member.staff is some(admin) { return Queries.whole().for_staff(admin).read_only() }
  Queries.readable(member.caller.owner())
}
