// Fits text into a picture. An SVG can't measure its own text, so widths are estimated, and err on
// the wide side for bold Helvetica.
import unicode
import unicode/wrapping

pub fn width(text: Str, font_size: Int) -> Int {
  (text.char_list().sum(c => percent_of_size(c)) * font_size).ceil_div(100)
}

fn percent_of_size(c: Char) -> Int {
  match c {
    ' ' | 'f' | 'i' | 'j' | 'l' | 't' | 'I' | '.' | ',' | '\'' => 33
    'm' | 'w' | 'M' | 'W' | '@' | '%' => 95
    'a'..='z' | '0'..='9' => 59
    else => match unicode.char_width(c) {
      0 => 0
      1 => 76
      else => 125
    }
  }
}

// Breaks text at its spaces, and inside any word that's wider than a line.
pub fn wrap(text: Str, font_size: Int, max_width: Int) -> List<Text> {
  var lines = List<Text>()
  for row in wrapping.at_spaces(text, F64(max_width), word => F64(width(word, font_size))) {
    var line = ""
    for grapheme in unicode.graphemes(row) {
      if not line.is_empty() and width(line + grapheme, font_size) > max_width {
        lines.push(replace(edit line, ""))
      }

      line += grapheme
    }

    if not line.is_empty() { lines.push(line) }
  }

  lines
}

expect wrap("", 10, 50).is_empty()
expect wrap("a dark and stormy night", 10, 60) == ["a dark and", "stormy", "night"]
expect wrap("嵐の夜の灯台", 10, 50) == ["嵐の夜の", "灯台"]
