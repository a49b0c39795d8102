// The migrations that keep saved names in the spelling of `name.fold`, whichever build saved them.
// They've all run, so none may change. A new spelling needs three new steps like those in force.
import server/db

// ## In force
// The last two steps pick notes by the pattern '[^ -~]|`|--'. It finds a character outside
// printable ASCII, a backtick or two hyphens in a row. Every build has folded case and spaces, so
// `respelled` would leave any other note as it is, and skipping those saves time.

// The database's `respelled` takes a name that any older build saved. It returns that name as
// `name.fold` spells it, or null if it's wholly invisible.
pub const create_respelled: db.Step = db.step(
  "create_respelled",
  """
    create function respelled(name text) returns text language plpgsql strict as $$
    declare
      plain text := name;
    begin
      plain := regexp_replace(plain, '[\\u00ad\\u034f\\u115f\\u1160\\u17b4\\u17b5\\u180b-\\u180f'
        '\\u200b-\\u200d\\u2060-\\u206f\\u3164\\ufe00-\\ufe0f\\ufeff\\uffa0\\ufff0-\\ufffc'
        '\\U0001bca0-\\U0001bca3\\U0001d159\\U0001d173-\\U0001d17a\\U000e0000-\\U000e0fff]',
        '', 'g');
      plain := normalize(trim(regexp_replace(plain, '[ \\u2800]+', ' ', 'g')), nfc);
      plain := regexp_replace(plain, '[`\\u00b4\\u02bb\\u02bc\\u2018-\\u201b\\u2032\\u2039\\u203a'
        '\\u275b\\u275c\\u275f\\u276e\\u276f\\u300c\\u300d\\ufe41\\ufe42\\uff07\\uff62\\uff63]',
        '''', 'g');
      plain := regexp_replace(plain, '[\\u00ab\\u00bb\\u201c-\\u201f\\u2033\\u275d\\u275e\\u2760'
        '\\u2e42\\u300e\\u300f\\u301d-\\u301f\\ufe43\\ufe44\\uff02\\U0001f676-\\U0001f678]',
        '"', 'g');
      plain := regexp_replace(plain, '[-\\u058a\\u05be\\u1400\\u1806\\u2010-\\u2015\\u2043\\u2053'
        '\\u207b\\u208b\\u2212\\u2e17\\u2e1a\\u2e3a\\u2e3b\\u2e40\\u2e5d\\u301c\\u3030\\u30a0'
        '\\ufe31\\ufe32\\ufe58\\ufe63\\uff0d\\U00010d6e\\U00010ead]+', '-', 'g');
      return nullif(plain, '');
    end $$
    """,
)

// An older build that's still serving goes on saving its own spelling, so each new note is
// respelled. A wholly invisible name becomes null, which the table refuses. Such a build would also
// miss notes when it's asked about a name, so it mustn't start again.
pub const respell_new_notes: db.Step = db.step(
  "respell_new_notes",
  """
    create function respell_note() returns trigger language plpgsql
    set search_path from current as $$
    begin
      new.character := respelled(new.character);
      new.item := respelled(new.item);
      new.value := respelled(new.value);
      return new;
    end $$;
    create trigger respell before insert on note for each row
    when (concat(new.character, new.item, new.value) ~ '[^ -~]|`|--')
    execute function respell_note()
    """,
).block_rollback()

// Respells the notes that are already saved, but leaves a wholly invisible name as it is. This
// comes after the trigger, so that no note can slip in between the two.
pub const respell_all_quotes_and_dashes: db.Step = db.step(
  "respell_all_quotes_and_dashes",
  """
    update note
    set character = coalesce(respelled(character), character),
      item = coalesce(respelled(item), item), value = coalesce(respelled(value), value)
    where concat(character, item, value) ~ '[^ -~]|`|--'
    """,
)

// ## Superseded

// This runs before the steps above. It gave notes the spelling of its day, which knew fewer quotes,
// dashes and invisible characters than `name.fold` does now. Its own `respelled` is dropped at the
// end, so nothing uses that version any more.
pub const respell_names: db.Step = db.step(
  "respell_names",
  """
    create function respelled(name text) returns text language plpgsql strict as $$
    declare
      plain text := name;
    begin
      plain := regexp_replace(plain, '[\\u00ad\\u034f\\u115f\\u1160\\u17b4\\u17b5\\u180b-\\u180f'
        '\\u200b-\\u200d\\u2060-\\u206f\\u3164\\ufe00-\\ufe0f\\ufeff\\uffa0\\ufff0-\\ufff8'
        '\\U0001bca0-\\U0001bca3\\U0001d173-\\U0001d17a\\U000e0000-\\U000e0fff]', '', 'g');
      plain := normalize(trim(regexp_replace(plain, ' +', ' ', 'g')), nfc);
      plain := regexp_replace(plain, '[\\u2018-\\u201b\\u02bc\\u2032]', '''', 'g');
      plain := regexp_replace(plain, '[\\u201c-\\u201f\\u2033]', '"', 'g');
      plain := regexp_replace(plain, '[\\u2010-\\u2015\\u2212]', '-', 'g');
      return coalesce(nullif(plain, ''), name);
    end $$;
    update note
    set character = respelled(character), item = respelled(item), value = respelled(value)
    where concat(character, item, value) ~ '[^ -~]';
    drop function respelled
    """,
)
