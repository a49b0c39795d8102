// The tables.
import server/db
import server/idempotency_sql
import server/members_sql
import server/session_sql
import ./respelling

pub const accounts: members_sql.Accounts = members_sql.Accounts {}

pub type Migrations {}

// At startup the server runs any of these that it hasn't run before. To change a table, add a group
// of steps at the end, and never edit a step that has run.
pub Migrations is db.Schema {
  steps = first_tables + scene_key_check + earlier_spelling + current_spelling
}

// The steps are grouped by the build that added them, so that a test can start from an older one.
pub const first_tables: List<db.Step> = [
  // Another app has another id, so neither starts on the other's database.
  db.app_id("43cbfaa20a7f3bf7"),
  members_sql.create_table,
  session_sql.create_table,
  idempotency_sql.create_table,
  db.step(
    "create_take",
    """
      create table take (
        id bigserial primary key,
        scene text not null,
        scene_key text collate "C" not null,
        take_number bigint not null,
        is_circled boolean not null,
        unique (scene_key, take_number))
      """,
  ),
  db.step(
    "create_note",
    """
      create table note (
        id bigserial primary key,
        take_id bigint not null references take,
        author_id text not null references st_member,
        kind text not null,
        character text collate "C" not null,
        item text collate "C",
        value text collate "C" not null,
        first_line bigint not null,
        last_line bigint not null,
        constraint lines_in_order check (first_line <= last_line),
        constraint item_unless_eyeline check ((item is null) = (kind = 'eyeline')));
      create index note_by_take on note (take_id, id);
      create index note_by_item on note (item)
      """,
  ),
  db.step(
    "create_query",
    """
      create table query (
        id bigserial primary key,
        member_id text not null references st_member,
        asked_at timestamptz not null default now(),
        kind text not null,
        asked jsonb not null);
      create index query_by_member on query (member_id, id)
      """,
  ),
]

pub const scene_key_check: List<db.Step> = [
  // Notes are picked by their take's key and grouped by its label, so the two have to agree. The
  // label is the key without the zeros that pad its number, which gives each scene one spelling.
  // Older builds keep to this too, so it's safe to go back to one.
  db.step(
    "check_scene_key",
    """
      alter table take add constraint scene_matches_key check (
        scene_key ~ '^[0-9]\{6}[A-Z]\{0,8}$' and scene = regexp_replace(scene_key, '^0\{1,5}', ''))
        not valid
      """,
  ).ignorable(),
  db.step("validate_scene_key", "alter table take validate constraint scene_matches_key")
    .ignorable(),
]

pub const earlier_spelling: List<db.Step> = [respelling.respell_names]

pub const current_spelling: List<db.Step> = [
  respelling.create_respelled,
  respelling.respell_new_notes,
  respelling.respell_all_quotes_and_dashes,
]
