expect parse(" Wine \t\u{a0}GLASS\n")?.key == "wine glass"
expect parse("REN\u{c9}E") == parse("rene\u{301}e") and parse("renée") != parse("renee")
expect parse("é".repeat(200)) is not none

test "a name can't be blank, too long or unprintable" {
  expect parse(each("", " \u{a0}", "a".repeat(201), "a\u{0}b")) is none
}

// A member may copy a name out of an answer, and into their next question.
test "a name that's shown reads back as it was" (text: Text) {
  if parse(text) is some(name) { expect parse(name.key) == name }
}

test "that holds for each letter that has a case, with or without an accent after it" {
  for code in 0..0x2500 {
    char = Char.of(u32(code)) else continue
    for text in ["a{char}", "{char}\u{301}"] {
      if parse(text) is some(name) { expect parse(name.key) == name }
    }
  }
}
