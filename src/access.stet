// Who is calling, and which rows they may reach. A statement takes each table from one of these
// functions, so a handler can't forget the rule.
import json { Json }
import sql
import server/http { SignedIn }
import server/row_ids
import server/tables
import server/verbs

// ## Callers

// Each role may do all that those above it may. The library saves a member's rank, so a rank can't
// change its meaning.
pub table Role | rank: Int {
  crew         | 0
  supervisor   | 1
  admin        | 2
}

pub Role is Json

pub fn role_of(rank: Int) -> Role {
  Role.all.last_where(role => role.rank <= rank) else panic("the database has no rank below 0")
}

// A supervisor or an admin.
pub type Supervisor = verbs.HasRole<Text, 1>

// ## Tables

pub type Takes {}

Takes is tables.Shared {
  name = "take"
  fixed = ["scene", "scene_key", "take_number"]
}

pub Takes is row_ids.Table {
  Key = Int
  fn column() -> row_ids.Column { Takes.whole().ids_in("id") }
}

pub fn all_takes(_: SignedIn<Text>) -> sql.Rows<Takes> { Takes.rows().read_only() }

pub fn takes_to_change(_: Supervisor) -> sql.Writable<Takes, sql.Everyone> { Takes.rows() }
