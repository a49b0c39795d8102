// The words in a note, such as a character, a prop or a costume's state. They're kept in one
// spelling, so that "Wine  Glass" and "wine glass" can't hide a disagreement, or make one up.
import unicode

pub type Name { pub readonly key: Text }
Name is Ordered

Name is Shown {
  fn text(self) -> Text { @key }
}

pub Name is FromText {
  misfit = "must be 1 to 200 printable characters"
  fn read(text: Str) -> Name? { parse(text) }

  // The database holds the key. Checking it again would only slow down each answer.
  fn read_saved(text: Str) -> Name? { Name { key: text } }
}

pub fn parse(text: Str) -> Name? {
  key = fold(text)
  if key.is_empty() or key.char_count() > 200 { return none }
  if key.char_list().any(char => char.is_unsafe_to_print()) { return none }
  Name { key }
}

// Returns the text in lower case, with one space between words, plain punctuation and nothing
// invisible. Notes are saved in this spelling, so a change to it needs a migration.
pub fn fold(text: Str) -> Text {
  var visible = ""
  for char in text.chars {
    if unicode.is_default_ignorable(char) { continue }
    visible.push_char(if char.is_space() { ' ' } else { char })
  }

  // Punctuation comes last, since folding a letter's case can add an apostrophe.
  var key = ""
  for char in unicode.name_key(visible.words().list().join(" ")).chars {
    key.push_char(plain_form(char))
  }

  key
}

// Like `fold`, for text that's looked for inside a name. There a space at either end counts, so the
// dots keep it from being trimmed.
pub fn fold_part(text: Str) -> Text { fold(".{text}.").trim_prefix(".").trim_suffix(".") }

// Tablets and word processors put these in place of the apostrophe, quote or hyphen that was typed.
fn plain_form(char: Char) -> Char {
  match char {
    '\u{2018}'..='\u{201b}' | '\u{2bc}' | '\u{2032}' => '\''
    '\u{201c}'..='\u{201f}' | '\u{2033}' => '"'
    '\u{2010}'..='\u{2015}' | '\u{2212}' => '-'
    else => char
  }
}
