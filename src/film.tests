// A plain model of the log, and random changes that are made to both it and the server. It shares
// no code with the server. There are few choices, so that notes often overlap.
import json { Json }
import random { Rng }
import server/scenarios { TestClient, kill, start }
import ./main

// Each of these is in the order that answers use, which isn't the order of their texts.
pub const scenes: List<Text> = ["2", "12", "12A"]
pub const take_numbers: List<Int> = [1, 2, 10]
pub const last_line = 4

// The hat is both a prop and a garment, and the door is both a prop and an eyeline's value.
pub table Sight | kind: Str | item: Str | character: Str | value: Str {
  door_left     | "prop"    | "door"    | "ben"          | "left"
  hat_left      | "prop"    | "hat"     | "anna"         | "left"
  hat_right     | "prop"    | "hat"     | "anna"         | "right"
  hat_in_bens   | "prop"    | "hat"     | "ben"          | "left"
  hat_left_on   | "costume" | "hat"     | "anna"         | "left"
  hat_off       | "costume" | "hat"     | "anna"         | "off"
  anna_open     | "costume" | "jacket"  | "anna"         | "open"
  anna_shut     | "costume" | "jacket"  | "anna"         | "shut"
  ben_open      | "costume" | "jacket"  | "ben"          | "open"
  ben_shut      | "costume" | "jacket"  | "ben"          | "shut"
  anna_at_ben   | "eyeline" | ""        | "anna"         | "ben"
  anna_away     | "eyeline" | ""        | "anna"         | "door"
  ben_at_anna   | "eyeline" | ""        | "ben"          | "anna"
  ben_away      | "eyeline" | ""        | "ben"          | "door"
}

// A note, as a reply has it.
pub data Entry {
  id: Int,
  scene: Text,
  number: Int,
  is_circled: Bool,
  kind: Text,
  character: Text,
  item: Text?,
  value: Text,
  first_line: Int,
  last_line: Int,
  author: Text,
}

pub Entry is Json { number as "take" }

pub type Film {
  supervisors: List<(Text, TestClient)>,
  entries: List<Entry> = [],
  uncircled: Set<(Text, Int)> = Set(),
}

// Hires two supervisors, and adds every take with a circle.
pub fn Film.new() -> Film {
  supervisors: List<(Text, TestClient)> = [
    ("sam", main.hired("sam", "supervisor")),
    ("Sue", main.hired("Sue", "supervisor")),  // By their bytes, she would come first.
  ]
  var film = Film { supervisors }
  for scene in reverse scenes {
    for number in reverse take_numbers { film.circle(scene, number, true) }
  }

  film
}

// The notes that count, in the order that they were logged.
pub fn Film.circled(self) -> List<Entry> {
  @entries.filter(entry => not @uncircled.has((entry.scene, entry.number)))
}

pub fn pick<T: Copy>(edit rng: Rng, choices: [T]) -> T { choices[rng.below(choices.size)] }

// Makes one change. Most of them log a note.
pub fn Film.change(edit self, edit rng: Rng) {
  (scene, number) = (pick(edit rng, scenes), pick(edit rng, take_numbers))
  match rng.below(40) {
    0 => {
      kill()
      start([])
    }
    1..=4 => @delete(edit rng)
    5..=7 => @circle(scene, number, false)
    8..=13 => @circle(scene, number, true)
    else => @log(edit rng, scene, number)
  }
}

pub fn Film.circle(edit self, scene: Str, number: Int, is_circled: Bool) {
  expect main.put_take(@supervisors[0].1, scene, number, is_circled).status() == 200
  @uncircled.retain(it => it != (scene, number))
  if not is_circled { @uncircled.add((scene, number)) }
}

fn Film.log(edit self, edit rng: Rng, scene: Str, number: Int) {
  (author, client) = pick(edit rng, @supervisors)
  sight = pick(edit rng, Sight.all)
  (from, to) = (1 + rng.below(last_line), 1 + rng.below(last_line))
  what = "{sight.kind} {sight.character} {sight.item} {sight.value}"
  reply = main.log(client, scene, number, what, min(from, to), max(from, to))
  expect reply.status() == 201
  @entries.push(Entry {
    id: reply.int_at("id"),
    scene,
    number,
    is_circled: true,  // Crew only see it while that's so.
    kind: sight.kind,
    character: sight.character,
    item: if sight.item.is_empty() { none } else { some(sight.item) },
    value: sight.value,
    first_line: min(from, to),
    last_line: max(from, to),
    author,
  })
}

fn Film.delete(edit self, edit rng: Rng) {
  if @entries.is_empty() { return }
  entry = @entries.remove(rng.below(@entries.size))
  expect pick(edit rng, @supervisors).1.delete("/notes/{entry.id}").status() == 204
}
