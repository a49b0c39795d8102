// Scene labels such as 12 and 12A, in the script's order.
import sql

pub type Number = Int where 0 <= it <= 999_999
pub type Suffix = Text where it.size <= 8 and it.bytes.all(letter => letter is 'A'..='Z')

// Labels are ordered by these fields, from first to last.
pub data Label { number: Number, suffix: Suffix }
Label is Ordered

Label is Shown {
  fn text(self) -> Text { "{@number}{@suffix}" }
}

// What a caller is told about anything that isn't a label.
pub const label_rule: Literal = "must be a scene label, such as 12 or 12A"

pub Label is FromText {
  misfit = label_rule
  fn read(text: Str) -> Label? { parse(text) }
}

// Case and leading zeros don't count, so 012a is 12A.
pub fn parse(text: Str) -> Label? {
  digits = text.bytes.find_where(byte => not byte.is_digit()) else text.size
  number = try Number.of(try text.bytes[..digits].parse_digits(10))
  suffix = try Suffix.of(text[digits..].upper_ascii())
  Label { number, suffix }
}

// What the database sorts and compares in the label's place, byte by byte.
pub fn Label.sort_key(self) -> Text { "{@number.zero_pad(6)}{@suffix}" }

// Reads the scene's number back from a row's `scene_key`, which is its sort key.
pub const number_in_key: Sql = "left(scene_key, 6)::bigint"

pub proof fn sorts_by_number_then_suffix(a: Label, b: Label) {
  claim if a.number != b.number { (a < b) == (a.number < b.number) }
  claim if a.number == b.number { (a < b) == (a.suffix < b.suffix) }
  claim if a.number == b.number and a.suffix.is_empty() and not b.suffix.is_empty() { a < b }
}

pub proof fn order_is_total(a: Label, b: Label, c: Label) {
  claim a < b or a == b or b < a
  claim if a < b { a != b and not (b < a) }
  claim if a < b and b < c { a < c }
}

pub proof fn keys_sort_as_labels_do(a: Label, b: Label) {
  claim (a.sort_key() < b.sort_key()) == (a < b)
  claim (a.sort_key() == b.sort_key()) == (a == b)
}

// A take's label is saved as text, and its notes are grouped by the label that's read back.
pub proof fn label_reads_back(label: Label) { claim Label.read(label.text()) == label }
