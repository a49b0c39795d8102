// Spellings of one name never hide a disagreement or make one up, in any kind of answer.
import json
import server/scenarios { Reply, TestClient }
import ./cut
import ./main { column, hired, put_take, with_server }

with scenarios

// Circles takes 1 and 2 of scene 60, and returns the supervisor.
pub fn start_scene() -> TestClient {
  sam = hired("sam", "supervisor")
  for number in 1..=2 { expect put_take(sam, "60", number, true).status() == 200 }

  sam
}

pub fn log(sam: TestClient, number: Int, words: [Str]) -> Reply {
  main.log_words(sam, "60", number, words, 1, 60)
}

pub fn disagreements(client: TestClient) -> Reply { client.post("/questions/disagreements", `{}`) }

// Anna has the prop in her left hand in take 1, and in her right in take 2.
pub fn expect_one_prop(client: TestClient, spellings: [Str], saved: Str) {
  values = `[{"character":"anna","value":"left","takes":[1]},`
    + `{"character":"anna","value":"right","takes":[2]}]`
  found = disagreements(client)
  expect column(found, "disagreements", "subject.item") == [saved]
  expect found.text_at("disagreements.0.subject.scene") == "60"
  expect found.json_at("disagreements.0.takes_disagree") == "true"
  expect found.json_at("disagreements.0.values") == values
  expect found.int_at("disagreements.0.first_line") == 1
  expect found.int_at("disagreements.0.last_line") == 60
  expect cut.ask(client, "60/1 1-10, 60/2 11-20").text_at("cuts.0.verdict") == "jumps"

  for item in spellings {
    about_item = json.object().put("item", item).finish()
    expect client.post("/questions/disagreements", about_item).body == found.body
    question = json.object().put("scene", "60").put("line", 42).put("item", item).finish()
    expect client.post("/questions/line", question).json_at("findings.0.values") == values
    search = json.object().put("filter", "item = {json.quote(item)}").finish()
    expect column(client.post("/search", search), "items", "take") == ["1", "2"]
  }
}

test "a prop that's spelled in two ways is one prop" {
  (left, right, saved) = each(
    ("Anna's glass", "Anna´s glass", "anna's glass"),
    ("“hero” glass", "«hero» glass", `"hero" glass`),
    ("'hero' glass", "‹hero› glass", "'hero' glass"),
    ("glass--tall", "glass—tall", "glass-tall"),
    ("glass-tall", "glass\u{2043}\u{fe63}tall", "glass-tall"),
    ("glass", "glass\u{fffc}", "glass"),
    ("anna's glass", "Anna\u{2019}s glass", "anna's glass"),  // A tablet curls its apostrophes.
    ("t-shirt", "T\u{2011}shirt", "t-shirt"),
    // Text that's pasted from a script may have these.
    ("champagne", "cham\u{ad}pagne", "champagne"),
    ("glass", "glass\u{200b}", "glass"),
    ("wine glass", "wine\u{2800}glass", "wine glass"),
  )

  with_server(() => {
    sam = start_scene()
    for (number, spelling, hand) in [(1, left, "left"), (2, right, "right")] {
      expect log(sam, number, ["prop", "Anna", spelling, hand]).status() == 201

      // As a garment's state, the two spellings mustn't add a disagreement.
      expect log(sam, number, ["costume", "Anna", "hat", spelling]).status() == 201
    }

    expect_one_prop(sam, [left, right], saved)
  })
}

test "two spellings of a value agree, but feet aren't inches, and a space beside a mark counts" {
  (one, other, count) = each(
    ("Ben's door", "Ben´s door", 0),
    ("door", "door\u{fffc}", 0),
    (`6" left of lens`, "6' left of lens", 1),
    ("door-left", "door - left", 1),
    ("«door»", "« door »", 1),
  )

  with_server(() => {
    sam = start_scene()
    expect log(sam, 1, ["eyeline", "Anna", one]).status() == 201
    expect log(sam, 2, ["eyeline", "Anna", other]).status() == 201
    reply = disagreements(sam)
    expect reply.int_at("disagreements.size") == count and reply.json_at("has_notes") == "true"
  })
}

test "a character with nothing visible in their name is refused" {
  character = each("\u{fffc}", "\u{2800}")
  with_server(() => expect log(start_scene(), 1, ["eyeline", character, "door"]).status() == 400)
}
