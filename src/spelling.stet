// Cleans text that may have been pasted, and decides which spellings of a word match.
import unicode
import ./problems { Problem }

// Leaves just a line's words, with one space between each two.
pub fn tidy_line(raw_line: Str) -> Text {
  line = without_invisible_marks(raw_line)
  if has_unusual_break(line) { fail Problem.unusual_line_break }
  unicode.words(line).join(" ")
}

pub fn without_invisible_marks(text: Str) -> Text {
  var kept = ""
  for c in text.chars {
    if not is_invisible_mark(c) { kept.push_char(c) }
  }

  kept
}

// Pasted text carries soft hyphens, spaces of no width and marks of direction. The joiners U+200C
// and U+200D aren't among these, since they can be part of a word's spelling.
fn is_invisible_mark(c: Char) -> Bool {
  c is '\u{ad}' | '\u{200b}' | '\u{2060}' | '\u{feff}'
    or c is '\u{61c}' | '\u{200e}' | '\u{200f}' | '\u{202a}'..='\u{202e}' | '\u{2066}'..='\u{2069}'
}

// Some editors show these as the end of a line and some don't, so what follows one may have been
// meant as a line of its own. Only an option's value can hold a plain new line.
fn has_unusual_break(line: Str) -> Bool {
  unicode.trim(line).char_list().any(c => {
    c is '\n' | '\r' | '\u{b}' | '\u{c}' | '\u{85}' | '\u{2028}' | '\u{2029}'
  })
}

const plain_spellings: List<(Text, Text)> = [
  ("’", "'"),
  ("‘", "'"),
  ("\u{2bc}", "'"),
  ("“", "\""),
  ("”", "\""),
  ("…", "..."),
]

// Words match whatever their case, however their quotation marks, apostrophes and ellipses are
// typed, and however many full stops they end with.
pub fn keys_of(text: Str) -> List<Text> {
  // Case goes first, since folding the letter ŉ gives a U+02BC.
  var key = unicode.name_key(text)
  for (typeset, plain) in plain_spellings { key = key.replace(typeset, plain) }
  key.words().map(word => copy word.trim_end_chars("."))
}
