// Who is calling, and which rows they may reach.
import json { Json }

// Each role may do all that those above it may. The library saves a member's rank, so a rank can't
// change its meaning.
pub table Role | rank: Int {
  crew         | 0
  supervisor   | 1
  admin        | 2
}

pub Role is Json

pub fn role_of(rank: Int) -> Role {
  Role.all.last_where(role => role.rank <= rank) else panic("the database has no rank below 0")
}
