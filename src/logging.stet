// A supervisor's log of notes on each take, whether or not it's circled.
import error
import json { Json }
import server/db { Page, Tx }
import server/http { Created }
import server/owned
import server/row
import server/verbs { Verbs }
import ./access { Supervisor }
import ./name { Name }
import ./note { Kind, Line, Note }
import ./scene { Label }
import ./takes { TakeNumber }

pub fn add_routes(edit router: http.Router<Text>) {
  router.change("POST /scenes/:scene/takes/:number/notes", add_note)
  router.query("GET /scenes/:scene/takes/:number/notes", list_notes)
  router.change("DELETE /notes/:id", delete_note)
}

// Hands have fixed names, so that "L" in one take doesn't disagree with "left" in another.
const hands: List<Text> = ["left", "right", "both", "neither"]

data NewNote is Json {
  kind: Kind,
  character: Name,
  item: Name? = none,
  value: Name,
  first_line: Line,
  last_line: Line,
}

fn NewNote.check(self) {
  error.check(@first_line <= @last_line, "first_line can't be after last_line")
  match @kind {
    :prop => {
      error.check(@item is not none, "item has to name the prop")
      error.check(hands.has(@value.key), "a prop's value has to be left, right, both or neither")
    }
    :costume => error.check(@item is not none, "item has to name the garment")
    :eyeline => error.check(@item is none, "an eyeline has no item")
  }
}

fn add_note(
  supervisor: Supervisor,
  edit tx: Tx,
  scene: Label,
  number: TakeNumber,
  new: NewNote,
) -> Created<Note> {
  new.check()
  take_id = takes.find_id(edit tx, supervisor.caller, scene, number)
  id = row.required(tx.execute_one<Int>("""
    insert into {access.notes_to_add(supervisor)}
      (take_id, kind, character, item, value, first_line, last_line)
    values ({take_id}, {new.kind}, {new.character}, {new.item}, {new.value},
      {new.first_line}, {new.last_line})
    returning id
    """))
  Created(row.required(tx.find<Note>(access.all_notes(supervisor), id)))
}

fn list_notes(
  supervisor: Supervisor,
  edit tx: Tx,
  scene: Label,
  number: TakeNumber,
  paging: owned.Wanted<500>,
) -> Page<Note> {
  take_id = takes.find_id(edit tx, supervisor.caller, scene, number)
  tx.page<Note>(access.all_notes(supervisor).where("take_id = {take_id}"), "id", paging.page())
}

// A note is never edited, so that its author always wrote all of it. It's deleted and logged again.
fn delete_note(supervisor: Supervisor, edit tx: Tx, id: Int) {
  tx.must_change("delete from {access.notes_to_delete(supervisor)} where id = {id}")
}
