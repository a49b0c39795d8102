import random

expect parse(" Wine \t\u{a0}GLASS\n")?.key == "wine glass"
expect parse("REN\u{c9}E") == parse("rene\u{301}e") and parse("renée") != parse("renee")
expect parse("é".repeat(200)) is not none

test "a name can't be blank, too long or unprintable" {
  expect parse(each("", " \u{a0}", "a".repeat(201), "a\u{0}b")) is none
}

// A member may copy a name out of an answer, and into their next question.
test "a name that's shown reads back as it was" (text: Text) {
  if parse(text) is some(name) { expect parse(name.key) == name }
}

test "that holds for each letter that has a case, with or without an accent after it" {
  for code in 0..0x2500 {
    char = Char.of(u32(code)) else continue
    for text in ["a{char}", "{char}\u{301}"] {
      if parse(text) is some(name) { expect parse(name.key) == name }
    }
  }
}

// ## One spelling for all that reads the same

// How each of these is saved, and the ways that a keyboard or a word processor may write it.
const spellings: List<(Text, List<Text>)> = [
  ("a", ["a", "A"]),
  ("é", ["é", "É", "e\u{301}"]),
  ("ж", ["ж", "Ж"]),
  ("杯", ["杯"]),
  ("2", ["2"]),
  (".", ["."]),
  ("a b", ["a b", "a\u{a0}b", "a \t b", "a\nb"]),
  ("'", ["'", "‘", "’", "‚", "‛", "ʼ", "′"]),
  ("\"", ["\"", "“", "”", "„", "\u{201f}", "\u{2033}"]),
  ("-", ["-", "\u{2010}", "\u{2011}", "\u{2012}", "–", "—", "\u{2015}", "\u{2212}"]),
]

// Each character that Unicode says isn't drawn, in runs of neighbours.
pub fn invisible_runs() -> List<List<Char>> {
  ranges = unicode.property_ranges("Default_Ignorable_Code_Point") else panic("Unicode has it")
  List.filled_by(ranges.size / 2, i => {
    (first, last) = (ranges[2 * i], ranges[2 * i + 1])
    List.filled_by(last - first + 1, n => Char.of(u32(first + n)) else panic("it's a character"))
  })
}

// Draws a name. Returns how it should be saved, and one of the ways to type it.
pub fn draw(edit rng: random.Rng) -> (Text, Text) {
  invisible = invisible_runs()
  var saved = "", typed = ""
  for _ in 0..=rng.below(8) {
    (plain, ways) = spellings[rng.below(spellings.size)]
    saved.add(plain)
    for char in ways[rng.below(ways.size)].chars {
      typed.push_char(char)
      run = invisible[rng.below(invisible.size)]
      if rng.below(4) == 0 { typed.push_char(run[rng.below(run.size)]) }
    }
  }

  (saved, typed)
}

test "a name is saved as it reads, however it was typed" (seed: u64) {
  var rng = random.new(seed)
  (saved, typed) = draw(edit rng)
  expect parse(typed)?.key == saved
}

test "no invisible character is part of a name, or a name by itself" {
  for run in invisible_runs() {
    for char in run {
      expect parse("{char} wine {char} gl{char}ass{char}")?.key == "wine glass"
      expect parse("{char}") is none
    }
  }
}
