// The words in a note, such as a character, a prop or a costume's state. They're kept in one
// spelling, so that "Wine  Glass" and "wine glass" can't hide a disagreement, or make one up.
import unicode

pub type Name { pub readonly key: Text }
Name is Ordered

Name is Shown {
  fn text(self) -> Text { @key }
}

pub Name is FromText {
  misfit = "must be 1 to 200 printable characters"
  fn read(text: Str) -> Name? { parse(text) }

  // The database holds the key. Checking it again would only slow down each answer.
  fn read_saved(text: Str) -> Name? { Name { key: text } }
}

pub fn parse(text: Str) -> Name? {
  key = fold(text)
  if key.is_empty() or key.char_count() > 200 { return none }
  if key.char_list().any(char => char.is_unsafe_to_print()) { return none }
  Name { key }
}

// Returns the text in lower case, with one space between words, plain punctuation and nothing
// invisible. Notes are saved in this spelling, so a change to it needs a migration that replaces
// the database's `respelled`, respells the saved notes and blocks rollback (respelling.stet).
pub fn fold(text: Str) -> Text {
  var visible = ""
  for char in text.chars {
    if is_invisible(char) { continue }
    visible.push_char(if char.is_space() or char == braille_blank { ' ' } else { char })
  }

  // Punctuation comes last, since folding a letter's case can add an apostrophe.
  var key = ""
  for char in unicode.name_key(visible.words().list().join(" ")).chars {
    plain = plain_form(char)
    if plain != '-' or not key.ends_with("-") { key.push_char(plain) }
  }

  key
}

// Like `fold`, for text that's looked for inside a name. There a space at either end counts, so the
// dots keep it from being trimmed.
pub fn fold_part(text: Str) -> Text { fold(".{text}.").trim_prefix(".").trim_suffix(".") }

const braille_blank: Char = '\u{2800}'

// Unicode's property leaves out the marks around an annotation, the stand-in for a picture and a
// null notehead.
fn is_invisible(char: Char) -> Bool {
  unicode.is_default_ignorable(char) or char is '\u{fff9}'..='\u{fffc}' | '\u{1d159}'
}

// Keyboards, tablets and word processors put these in place of an apostrophe, a quote or a hyphen.
// Single and double marks stay apart, since they also mean feet and inches.
fn plain_form(char: Char) -> Char {
  match char {
    '`' | '´' | '\u{2bb}' | '\u{2bc}' | '\u{2032}' => '\''  // accents, letters and the prime
    '\u{2018}'..='\u{201b}' | '‹' | '›' | '\u{ff07}' => '\''
    '「' | '」' | '\u{fe41}' | '\u{fe42}' | '\u{ff62}' | '\u{ff63}' => '\''
    '\u{275b}' | '\u{275c}' | '\u{275f}' | '\u{276e}' | '\u{276f}' => '\''  // ornaments

    '\u{201c}'..='\u{201f}' | '«' | '»' | '\u{2033}' | '\u{2e42}' | '\u{ff02}' => '"'
    '『' | '』' | '\u{301d}'..='\u{301f}' | '\u{fe43}' | '\u{fe44}' => '"'
    '\u{275d}' | '\u{275e}' | '\u{2760}' | '\u{1f676}'..='\u{1f678}' => '"'  // ornaments

    // With the category below, these are Unicode's dashes and the hyphen bullet.
    '\u{2043}' | '\u{2053}' | '\u{207b}' | '\u{208b}' | '\u{2212}' => '-'
    _ if unicode.category(char) is :dash_punctuation => '-'
    else => char
  }
}
