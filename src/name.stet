// The words in a note, such as a character, a prop or a costume's state. They're kept in one
// spelling, so that "Wine  Glass" and "wine glass" can't hide a disagreement, or make one up.
import unicode

pub type Name { pub readonly key: Text }
Name is Ordered

Name is Shown {
  fn text(self) -> Text { @key }
}

pub Name is FromText {
  misfit = "must be 1 to 200 printable characters"
  fn read(text: Str) -> Name? { parse(text) }

  // The database holds the key. Checking it again would only slow down each answer.
  fn read_saved(text: Str) -> Name? { Name { key: text } }
}

pub fn parse(text: Str) -> Name? {
  key = fold(text)
  if key.is_empty() or key.char_count() > 200 { return none }
  if key.char_list().any(char => char.is_unsafe_to_print()) { return none }
  Name { key }
}

// Returns the text in lower case, with one space between words.
pub fn fold(text: Str) -> Text {
  var spaced = ""
  for char in text.chars {
    spaced.push_char(if char.is_space() { ' ' } else { char })
  }

  unicode.name_key(spaced.words().list().join(" "))
}
