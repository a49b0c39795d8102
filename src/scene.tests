fn label(text: Str) -> Label { parse(text) else panic("not a label") }

test "labels and their keys sort as the script does" {
  script = ["0", "2", "9Z", "12", "12A", "12AA", "12B", "12Z", "13", "100", "999999ZZZZZZZZ"]
  (i, j) = (each(0..script.size), each(0..script.size))
  (a, b) = (label(script[i]), label(script[j]))
  expect (a < b) == (i < j) and (a == b) == (i == j)
  expect (a.sort_key() < b.sort_key()) == (i < j)
}

expect "{label("012a")}" == "12A"

test "anything else isn't a label" {
  text =
    each("", "A", "A12", "12A3", "12 A", " 12", "-1", "+1", "1.5", "12É", "1000000", "1ABCDEFGHI")
  expect parse(text) is none
}

test "a label reads back from its text" (scene: Label) { expect parse("{scene}") == scene }

test "any text can be tried as a label" (text: Text) {
  if parse(text) is some(scene) { expect text.upper_ascii().ends_with("{scene}") }
}
