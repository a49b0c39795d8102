// The record of who asked what. A question or a search is only answered once it's been saved here.
import format { Flat }
import json { Json }
import sql { Row }
import server/db { Page }
import server/http { MaybeStaff, SignedIn }
import server/members_sql
import server/owned
import server/verbs { Verbs }
import ./access

pub fn add_routes(edit router: http.Router<Text>) { router.read("GET /queries", list_queries) }

pub type Kind = line | takes | disagreements | search | cuts
pub Kind is Json
pub Kind is Row

// Only `record` can make one, so a handler that returns one has saved its query.
pub type Recorded<T> { asked_by: Text, answer: Flat<T> }
pub Recorded<T: Json> is Json

pub fn record<T>(
  member: SignedIn<Text>,
  kind: Kind,
  asked: any Json,
  take answer: T,
) -> Recorded<T> {
  asker = members_sql.get(member.id) else panic("members are never removed")
  _ = db.must_change("""
    insert into {access.own_queries(member)} (kind, asked) values ({kind}, {json.encode(asked)}::jsonb)
    """)
  Recorded { asked_by: asker.name, answer: Flat(answer) }
}

data Query is Json, Row {
  id: Int,
  asked_by: Text,
  asked_at: Moment,
  kind: Kind,
  asked: json.AsText<json.Tree>,
}

fn list_queries(member: MaybeStaff<Text>, paging: owned.Wanted<100>) -> Page<Query> {
  rows: sql.Rows<Query> = """
    select query.id, asker.name as asked_by, query.asked_at, query.kind, query.asked
    from {access.visible_queries(member)}
    join {members_sql.member_names()} asker on asker.id = query.member_id
    """
  db.page<Query>(rows, "id desc", paging.page())
}
