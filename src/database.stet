// The tables.
import server/db
import server/idempotency_sql
import server/members_sql
import server/session_sql

pub const accounts: members_sql.Accounts = members_sql.Accounts {}

pub type Migrations {}

// At startup the server runs any of these that it hasn't run before. To change a table, add a step
// at the end, and never edit one that has run.
pub Migrations is db.Schema {
  steps = [
    // Another app has another id, so neither starts on the other's database.
    db.app_id("43cbfaa20a7f3bf7"),
    members_sql.create_table,
    session_sql.create_table,
    idempotency_sql.create_table,
    db.step(
      "create_take",
      """
        create table take (
          id bigserial primary key,
          scene text not null,
          scene_key text collate "C" not null,
          take_number bigint not null,
          is_circled boolean not null,
          unique (scene_key, take_number))
        """,
    ),
    db.step(
      "create_note",
      """
        create table note (
          id bigserial primary key,
          take_id bigint not null references take,
          author_id text not null references st_member,
          kind text not null,
          character text collate "C" not null,
          item text collate "C",
          value text collate "C" not null,
          first_line bigint not null,
          last_line bigint not null,
          constraint lines_in_order check (first_line <= last_line),
          constraint item_unless_eyeline check ((item is null) = (kind = 'eyeline')));
        create index note_by_take on note (take_id, id);
        create index note_by_item on note (item)
        """,
    ),
    db.step(
      "create_query",
      """
        create table query (
          id bigserial primary key,
          member_id text not null references st_member,
          asked_at timestamptz not null default now(),
          kind text not null,
          asked jsonb not null);
        create index query_by_member on query (member_id, id)
        """,
    ),
    // Notes are picked by their take's key and grouped by its label, so the two have to agree. The
    // label is the key without the zeros that pad its number, which gives each scene one spelling.
    // Older builds keep to this too, so it's safe to go back to one.
    db.step(
      "check_scene_key",
      """
        alter table take add constraint scene_matches_key check (
          scene_key ~ '^[0-9]\{6}[A-Z]\{0,8}$' and scene = regexp_replace(scene_key, '^0\{1,5}', ''))
          not valid
        """,
    ).ignorable(),
    db.step("validate_scene_key", "alter table take validate constraint scene_matches_key")
      .ignorable(),
    // Gives older notes the spelling of `name.fold`, or they wouldn't be compared with newer ones.
    // A name that's wholly invisible has no such spelling, and is left as it is.
    db.step(
      "respell_names",
      """
        create function respelled(name text) returns text language plpgsql strict as $$
        declare
          plain text := name;
        begin
          plain := regexp_replace(plain, '[\\u00ad\\u034f\\u115f\\u1160\\u17b4\\u17b5\\u180b-\\u180f'
            '\\u200b-\\u200d\\u2060-\\u206f\\u3164\\ufe00-\\ufe0f\\ufeff\\uffa0\\ufff0-\\ufff8'
            '\\U0001bca0-\\U0001bca3\\U0001d173-\\U0001d17a\\U000e0000-\\U000e0fff]', '', 'g');
          plain := normalize(trim(regexp_replace(plain, ' +', ' ', 'g')), nfc);
          plain := regexp_replace(plain, '[\\u2018-\\u201b\\u02bc\\u2032]', '''', 'g');
          plain := regexp_replace(plain, '[\\u201c-\\u201f\\u2033]', '"', 'g');
          plain := regexp_replace(plain, '[\\u2010-\\u2015\\u2212]', '-', 'g');
          return coalesce(nullif(plain, ''), name);
        end $$;
        update note
        set character = respelled(character), item = respelled(item), value = respelled(value)
        where concat(character, item, value) ~ '[^ -~]';
        drop function respelled
        """,
    ),
    // Takes a name that any older build saved, and returns it as `name.fold` spells it, or null if
    // it's wholly invisible. Those builds all folded its case.
    db.step(
      "create_respelled",
      """
        create function respelled(name text) returns text language plpgsql strict as $$
        declare
          plain text := name;
        begin
          plain := regexp_replace(plain, '[\\u00ad\\u034f\\u115f\\u1160\\u17b4\\u17b5\\u180b-\\u180f'
            '\\u200b-\\u200d\\u2060-\\u206f\\u3164\\ufe00-\\ufe0f\\ufeff\\uffa0\\ufff0-\\ufffc'
            '\\U0001bca0-\\U0001bca3\\U0001d159\\U0001d173-\\U0001d17a\\U000e0000-\\U000e0fff]',
            '', 'g');
          plain := normalize(trim(regexp_replace(plain, '[ \\u2800]+', ' ', 'g')), nfc);
          plain := regexp_replace(plain, '[`\\u00b4\\u02bb\\u02bc\\u2018-\\u201b\\u2032\\u2039\\u203a'
            '\\u275b\\u275c\\u275f\\u276e\\u276f\\u300c\\u300d\\ufe41\\ufe42\\uff07\\uff62\\uff63]',
            '''', 'g');
          plain := regexp_replace(plain, '[\\u00ab\\u00bb\\u201c-\\u201f\\u2033\\u275d\\u275e\\u2760'
            '\\u2e42\\u300e\\u300f\\u301d-\\u301f\\ufe43\\ufe44\\uff02\\U0001f676-\\U0001f678]',
            '"', 'g');
          plain := regexp_replace(plain, '[-\\u058a\\u05be\\u1400\\u1806\\u2010-\\u2015\\u2043\\u2053'
            '\\u207b\\u208b\\u2212\\u2e17\\u2e1a\\u2e3a\\u2e3b\\u2e40\\u2e5d\\u301c\\u3030\\u30a0'
            '\\ufe31\\ufe32\\ufe58\\ufe63\\uff0d\\U00010d6e\\U00010ead]+', '-', 'g');
          return nullif(plain, '');
        end $$
        """,
    ),
    // An older build that's still serving goes on saving its own spelling, so each new note is
    // respelled too. A wholly invisible name becomes null, which the table refuses. Such a build
    // would also miss notes when it's asked about a name, so it mustn't start again.
    db.step(
      "respell_new_notes",
      """
        create function respell_note() returns trigger language plpgsql
        set search_path from current as $$
        begin
          new.character := respelled(new.character);
          new.item := respelled(new.item);
          new.value := respelled(new.value);
          return new;
        end $$;
        create trigger respell before insert on note for each row
        when (concat(new.character, new.item, new.value) ~ '[^ -~]|`|--')
        execute function respell_note()
        """,
    ).block_rollback(),
    // This comes after the trigger, so that no note can slip in between the two.
    db.step(
      "respell_all_quotes_and_dashes",
      """
        update note
        set character = coalesce(respelled(character), character),
          item = coalesce(respelled(item), item), value = coalesce(respelled(value), value)
        where concat(character, item, value) ~ '[^ -~]|`|--'
        """,
    ),
  ]
}
