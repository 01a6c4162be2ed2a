// Measures and wraps text. An SVG can't ask its viewer how wide text is, so these are estimates
// that err on the wide side.
import unicode

// The width in pixels of text in the picture's sans-serif font.
pub fn width(text: Str, font_size: Int) -> Int { pixels(hundredths(text), font_size) }

fn pixels(size_hundredths: Int, font_size: Int) -> Int {
  (size_hundredths * font_size).ceil_div(100)
}

fn hundredths(text: Str) -> Int {
  var total = 0
  for c in text.chars { total += advance(c) }
  total
}

// A character's width in hundredths of the font's size, with room for bold type.
fn advance(c: Char) -> Int {
  match c {
    ' ' | '.' | ',' | '\'' | 'i' | 'j' | 'l' | 'I' => 30
    'f' | 'r' | 't' | '(' | ')' | '-' | ':' | ';' | '/' => 40
    'm' | 'w' | 'M' | 'W' | '@' | '%' | '…' | '—' => 100
    'A'..='Z' | '&' => 78
    ' '..='~' => 62
    else => 80 * unicode.char_width(c)
  }
}

// Where a line or a phrase is in a longer text, in bytes.
pub data Stretch { start: Size, end: Size }

// Breaks text into lines at its spaces, and leaves out the space at each break. A word that's too
// wide for any line is broken too, and has its lines to itself.
pub fn wrap(text: Str, font_size: Int, max_width: Int) -> List<Stretch> {
  space = width(" ", font_size)
  var lines = List<Stretch>(), start = 0, filled = 0
  for word in text.split(' ') {
    end = start + word.size
    needed = width(word, font_size)
    if not lines.is_empty() and filled + space + needed <= max_width {
      lines[lines.size - 1].end = end
      filled += space + needed
    } else {
      add_word_lines(edit lines, word, start, font_size, max_width)
      filled = needed
    }

    start = end + 1
  }

  lines
}

// Begins a line with the word that's at `start`, and goes on to more if it doesn't fit.
fn add_word_lines(
  edit lines: List<Stretch>,
  word: Str,
  start: Size,
  font_size: Int,
  max_width: Int,
) {
  // A line can hold any number of letters that have no width, so each is measured just once.
  var line = Stretch { start, end: start }, filled = 0
  for letter in unicode.graphemes(word) {
    needed = hundredths(letter)
    if line.end > line.start and pixels(filled + needed, font_size) > max_width {
      lines.push(line)
      line.start = line.end
      filled = 0
    }

    line.end += letter.size
    filled += needed
  }

  lines.push(line)
}
