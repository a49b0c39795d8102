import random

expect parse(" Wine \t\u{a0}GLASS\n")?.key == "wine glass"
expect parse("REN\u{c9}E") == parse("rene\u{301}e") and parse("renée") != parse("renee")
expect parse("é".repeat(200)) is not none

test "a name can't be blank, too long or unprintable" {
  expect parse(each("", " \u{a0}", "a".repeat(201), "a\u{0}b")) is none
}

// A member may copy a name out of an answer, and into their next question.
test "a name that's shown reads back as it was" (text: Text) {
  if parse(text) is some(name) { expect parse(name.key) == name }
}

test "that holds for each letter that has a case, with or without an accent after it" {
  for code in 0..0x2500 {
    char = Char.of(u32(code)) else continue
    for text in ["a{char}", "{char}\u{301}"] {
      if parse(text) is some(name) { expect parse(name.key) == name }
    }
  }
}

// ## One spelling for all that reads the same

// How each of these is saved, and the ways that a keyboard or a word processor may write it.
const spellings: List<(Text, List<Text>)> = [
  ("a", ["a", "A"]),
  ("é", ["é", "É", "e\u{301}"]),
  ("ж", ["ж", "Ж"]),
  ("杯", ["杯"]),
  ("2", ["2"]),
  (".", ["."]),
  ("a b", ["a b", "a\u{a0}b", "a \t b", "a\nb", "a\u{2800}b", "a \u{2800} b"]),
  ("'", each_alone(single_marks)),
  ("\"", each_alone(double_marks)),
  ("-", each_alone(dashes())),
]

const single_marks: Str = "'‘’‚‛‹›「」﹁﹂＇｢｣❛❜❟❮❯ʼʻ′`´\u{1fef}\u{1ffd}"

const double_marks: Str =
  "\"“”„\u{201f}«»⹂『』\u{301d}\u{301e}\u{301f}﹃﹄\u{ff02}\u{275d}\u{275e}❠🙶🙷🙸\u{2033}"

fn dashes() -> Text {
  runs_with("Dash").flat_map(run => run.map(char => "{char}")).join("") + "\u{2043}"
}

fn each_alone(chars: Str) -> List<Text> { chars.char_list().map(char => "{char}") }

// Each character that isn't drawn, in runs of neighbours. Unicode's property leaves out a few.
pub fn invisible_runs() -> List<List<Char>> {
  others: List<Char> = ['\u{fff9}', '\u{fffa}', '\u{fffb}', '\u{fffc}', '\u{1d159}']
  runs_with("Default_Ignorable_Code_Point") + [others]
}

fn runs_with(property: Str) -> List<List<Char>> {
  ranges = unicode.property_ranges(property) else panic("Unicode has it")
  List.filled_by(ranges.size / 2, i => {
    (first, last) = (ranges[2 * i], ranges[2 * i + 1])
    List.filled_by(last - first + 1, n => Char.of(u32(first + n)) else panic("it's a character"))
  })
}

// Draws a name. Returns how it should be saved, and one of the ways to type it.
pub fn draw(edit rng: random.Rng) -> (Text, Text) {
  invisible = invisible_runs()
  var saved = "", typed = ""
  for _ in 0..=rng.below(8) {
    (plain, ways) = spellings[rng.below(spellings.size)]
    if plain != "-" or not saved.ends_with("-") { saved.add(plain) }
    for char in ways[rng.below(ways.size)].chars {
      typed.push_char(char)
      run = invisible[rng.below(invisible.size)]
      if rng.below(4) == 0 { typed.push_char(run[rng.below(run.size)]) }
    }
  }

  (saved, typed)
}

test "a name is saved as it reads, however it was typed" (seed: u64) {
  var rng = random.new(seed)
  (saved, typed) = draw(edit rng)
  expect parse(typed)?.key == saved
}

test "no invisible character is part of a name, or a name by itself" {
  for run in invisible_runs() {
    for char in run {
      expect parse("{char} wine {char} gl{char}ass{char}")?.key == "wine glass"
      expect parse("{char}") is none
    }
  }
}

test "whatever Unicode calls a quotation mark becomes a plain one" {
  for run in runs_with("Quotation_Mark") {
    for char in run { expect fold("{char}") is "'" | "\"" }
  }
}

test "any two dashes in a row are one hyphen, even with something invisible between them" {
  for one in dashes().chars {
    for other in dashes().chars {
      expect fold("a{one}{other}b{one}\u{fffc}{other}c{one} {other}") == "a-b-c- -"
    }
  }
}

// The other harm: two different names are taken for one.
test "each mark stays single or double, and no other character loses more than its case" {
  invisible = Set.of(invisible_runs().flat_map(run => run))
  dash = Set.of(dashes().char_list())
  (single, double) = (Set.of(single_marks.char_list()), Set.of(double_marks.char_list()))
  for code in 0..0x20000 {
    char = Char.of(u32(code)) else continue
    expected: Text = match char {
      _ if single.has(char) => "2'2"
      _ if double.has(char) => "2\"2"
      _ if dash.has(char) => "2-2"
      _ if invisible.has(char) => "22"
      _ if char.is_space() or char == '\u{2800}' => "2 2"
      'ŉ' => "2'n2"  // Without its case, it's an apostrophe and an n.
      else => unicode.name_key("2{char}2")
    }

    expect (code, fold("2{char}2")) == (code, expected)
  }
}
