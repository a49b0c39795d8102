// Compares every page of a search with a plain filter and sort of the circled notes.
import json { Json }
import random { Rng }
import server/scenarios { TestClient }
import ./film { Entry, Film, pick }
import ./main { hired, with_server }

with scenarios

table Condition | text: Str {
  after_2       | `scene > "2"`
  before_12a    | `scene < "012a"`
  from_12       | `scene starts_with "12"`
  late_take     | `take >= 2`
  eyeline       | `kind = "Eyeline"`
  anna          | `character = " ANNA"`
  hat           | `item = "Hat"`
  held_hat      | `prop = "hat"`
  no_prop       | `prop = null`
  open_or_off   | `value in ("open", "OFF")`
  at_line_2     | `first_line <= 2 and last_line >= 2`
  by_sue        | `author = "sue"`
  not_circled   | `not is_circled`
}

fn prop_of(entry: Entry) -> Text? {
  if entry.kind == "prop" { entry.item } else { none }
}

fn Condition.holds(self, entry: Entry) -> Bool {
  match self {
    :after_2 | :from_12 => entry.scene != "2"
    :before_12a => entry.scene != "12A"
    :late_take => entry.number >= 2
    :eyeline => entry.kind == "eyeline"
    :anna => entry.character == "anna"
    :hat => entry.item == "hat"
    :held_hat => prop_of(entry) == "hat"
    :no_prop => prop_of(entry) is none
    :open_or_off => entry.value == "open" or entry.value == "off"
    :at_line_2 => entry.first_line <= 2 <= entry.last_line
    :by_sue => entry.author == "Sue"
    :not_circled => false
  }
}

const sort_fields: List<Text> =
  "scene take kind character item prop value first_line last_line author id".words().map(it => it)

// Text that sorts as the field should. A null is the largest value.
fn sort_key(entry: Entry, field: Str) -> Text {
  match field {
    "scene" => "{film.scenes.find(entry.scene) else panic("no such scene")}"
    "take" => entry.number.zero_pad(6)
    "kind" => entry.kind
    "character" => entry.character
    "item" => entry.item else "~"
    "prop" => prop_of(entry) else "~"
    "value" => entry.value
    "first_line" => entry.first_line.zero_pad(6)
    "last_line" => entry.last_line.zero_pad(6)
    "author" => entry.author.lower_ascii()
    "id" => entry.id.zero_pad(6)
    else => panic("no such field")
  }
}

fn in_order(take entries: List<Entry>, sort: [Text]) -> List<Entry> {
  // The sort is stable, so the key that matters least goes first.
  for key in reverse sort + ["scene", "take", "first_line", "id"] {
    field = key.trim_prefix("-")
    entries.sort_with((a, b) => {
      if field == key {
        sort_key(a, field) < sort_key(b, field)
      } else {
        sort_key(b, field) < sort_key(a, field)
      }
    })
  }

  entries
}

data Search is Json { filter: Text, sort: Text, limit: Int, after: Text? = none }
data Page is Json { items: List<Entry>, next: Text? = none }

fn expect_pages(ed: TestClient, filter: Str, sort: [Text], limit: Int, matches: [Entry]) {
  var search = Search { filter, sort: sort.join(","), limit }, left = in_order(matches, sort)
  loop {
    page = json.decode<Page>(ed.post("/search", json.encode(search)).body)
    expect (search, page.items) == (search, copy left.first_items(limit))
    left.remove_range(0, page.items.size)
    expect (page.next is none) == left.is_empty()
    search.after = page.next else return
  }
}

fn any_sort_key(edit rng: Rng) -> Text { pick(edit rng, ["", "-"]) + pick(edit rng, sort_fields) }

test "each condition and each order gives the pages that a plain list does" {
  set_time_limit(120s)
  with_server(() => {
    var rng = random.new(1), log = Film()
    ed = hired("ed", "crew")
    for _ in 0..60 { log.change(edit rng) }
    log.circle("12", 2, false)
    circled = log.circled()

    for condition in Condition.all {
      matches = circled.filter(entry => condition.holds(entry))
      expect matches.size < circled.size and matches.is_empty() == (condition is :not_circled)
      expect_pages(ed, condition.text, [], 7, matches)
    }

    for field in sort_fields {
      for sign in ["", "-"] { expect_pages(ed, "", ["{sign}{field}"], 3, circled) }
    }
  })
}

test "so do conditions and orders that are combined, as the log changes" (seed: u64) {
  set_time_limit(120s)
  with_server(() => {
    var rng = random.new(seed), log = Film()
    ed = hired("ed", "crew")
    for _ in 0..6 {
      for _ in 0..6 { log.change(edit rng) }
      [a, b, c] =
        List.filled_by(3, _ => pick(edit rng, Condition.all)) else panic("there are three")
      expect_pages(
        ed,
        "({a.text}) or ({b.text}) and not ({c.text})",
        List.filled_by(rng.below(4), _ => any_sort_key(edit rng)),
        1 + rng.below(5),
        log.circled().filter(it => a.holds(it) or (b.holds(it) and not c.holds(it))),
      )
    }
  })
}

test "a page's next carries on in its own order, and is refused by any other" {
  set_time_limit(120s)
  with_server(() => {
    var rng = random.new(1), log = Film()
    ed = hired("ed", "crew")
    for _ in 0..60 { log.change(edit rng) }
    circled = log.circled()

    for field in sort_fields {
      // These differ in the direction of one key, wherever that is.
      var sorts: List<List<Text>> = [[], ["scene", "take", "first_line", "-id"]]
      for key in [field, "-{field}"] {
        sorts.append([[key], [key, field], ["kind", key], ["-kind", key], [key, "-id"]])
      }

      for sort in sorts {
        first = Search { filter: "", sort: sort.join(","), limit: 3 }
        after = ed.post("/search", json.encode(first)).text_at("next")
        expected = in_order(circled, sort)
        for other in sorts {
          if in_order(circled, other) == expected { continue }
          reply = ed.post("/search", json.encode(Search { ..first, sort: other.join(","), after }))
          expect (sort, other, reply.status()) == (sort, other, 400)
        }

        rest = ed.post("/search", json.encode(Search { ..first, after }))
        expect json.decode<Page>(rest.body).items == expected[3..6]
      }
    }

    // One order may be written in several ways.
    after = ed.post("/search", `{"limit":3}`).text_at("next")
    for sort in ["scene", " scene, take", "scene,scene", "scene,take,first_line,id"] {
      rest = ed.post("/search", json.encode(Search { filter: "", sort, limit: 3, after }))
      expect json.decode<Page>(rest.body).items == in_order(circled, [])[3..6]
    }
  })
}

// ## Parts of names

// Names that differ only in where their words end.
const names: List<Text> = ["a", "ab", "a b", "b a", "ba b", "a b a"]

fn is_match(name: Str, comparison: Str, part: Str) -> Bool {
  match comparison {
    "contains" => name.contains(part)
    "starts_with" => name.starts_with(part)
    "like" => name.ends_with(part)  // The pattern begins with a %.
    "=" => name == part.trim()
    ">=" => name >= part.trim()
    else => panic("no such comparison")
  }
}

test "any part of a name, however it's typed, finds just the names that have it" {
  set_time_limit(120s)
  with_server(() => {
    ed = hired("ed", "crew")
    for name in names {
      author = hired(name.replace("b", "B"), "supervisor")
      _ = main.put_take(author, "12", 1, true)
      for words in [["prop", name, name, "left"], ["costume", name, name, name]] {
        expect main.log_words(author, "12", 1, words, 1, 9).status() == 201
      }
    }

    for part in ["", " ", "a", " a", "a ", " b ", "ab", "a b", "a b ", " b a", "b a"] {
      typed = part.upper_ascii().replace(" ", "\u{a0} \u{200b}")
      for comparison in ["contains", "starts_with", "like", "=", ">="] {
        text = if comparison == "like" { "%{typed}" } else { typed }
        matches = names.filter(name => is_match(name, comparison, part))
        for field in ["character", "item", "prop", "value", "author"] {
          kind = if field == "prop" { "prop" } else { "costume" }
          filter = "kind = '{kind}' and {field} {comparison} '{text}'"
          reply = ed.post("/search", json.object().put("filter", filter).finish())
          expect (filter, main.column(reply, "items", "item")) == (filter, matches)
        }
      }
    }
  })
}
