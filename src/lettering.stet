// Measures and wraps text. An SVG can't ask its viewer how wide text is, so these are estimates
// that err on the wide side.
import unicode
import unicode/wrapping

// The width in pixels of text in the picture's sans-serif font.
pub fn width(text: Str, font_size: Int) -> Int { pixels(hundredths(text), font_size) }

fn pixels(size_hundredths: Int, font_size: Int) -> Int {
  (size_hundredths * font_size).ceil_div(100)
}

fn hundredths(text: Str) -> Int {
  var total = 0
  for c in text.chars { total += advance(c) }
  total
}

// A character's width in hundredths of the font's size, with room for bold type.
fn advance(c: Char) -> Int {
  match c {
    ' ' | '.' | ',' | '\'' | 'i' | 'j' | 'l' | 'I' => 30
    'f' | 'r' | 't' | '(' | ')' | '-' | ':' | ';' | '/' => 40
    'm' | 'w' | 'M' | 'W' | '@' | '%' | '…' | '—' => 100
    'A'..='Z' | '&' => 78
    ' '..='~' => 62
    else => 80 * unicode.char_width(c)
  }
}

// Breaks text into lines at its spaces. A word that's too wide for any line is broken too.
pub fn wrap(text: Str, font_size: Int, max_width: Int) -> List<Text> {
  var lines = List<Text>()
  for line in wrapping.at_spaces(text, F64(max_width), piece => F64(width(piece, font_size))) {
    // A line can hold any number of letters that have no width, so each is measured just once.
    var part = "", filled = 0
    for letter in unicode.graphemes(line) {
      needed = hundredths(letter)
      if not part.is_empty() and pixels(filled + needed, font_size) > max_width {
        lines.push(replace(edit part, ""))
        filled = 0
      }

      part.add(letter)
      filled += needed
    }

    lines.push(part)
  }

  lines
}

expect wrap("a crack in the sole plate", 10, 80) == ["a crack in the", "sole plate"]
expect wrap("see 支承にひび割れ", 10, 70) == ["see", "支承にひ", "び割れ"]

test "wrapping loses no letters, and keeps to the width" (text: Text) {
  lines = wrap(text, 10, 120)
  expect unicode.words(lines.join("")).join("") == unicode.words(text).join("")
  expect lines.all(line => width(line, 10) <= 120 or unicode.grapheme_count(line) == 1)
}
