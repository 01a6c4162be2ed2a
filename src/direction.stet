// Keeps right-to-left text in its place. A browser lays out neighboring right-to-left words as one
// run, along with the numbers and signs between them. So each name or finding that has any goes in
// one of Unicode's isolates, which have no width. Other text is left as it is.
import unicode
import ./lettering { Stretch }

const open_left_to_right = '\u{2066}'
const open_right_to_left = '\u{2067}'
const open_either = '\u{2068}'
const close = '\u{2069}'

// A line in phrases, which stand from left to right. Each name or finding is a phrase by itself,
// and reads in its own direction.
pub type Phrases {
  pub readonly plain: Text,       // This is the line to measure or print, with nothing added.
  non_ascii: List<Stretch> = [],  // Where the phrases are that could have right-to-left text.
}

// Begins a line with one phrase.
pub fn Phrases.new(take phrase: Text) -> Phrases {
  if phrase.is_ascii() { return Phrases { plain: phrase } }
  Phrases { non_ascii: [Stretch { start: 0, end: phrase.size }], plain: phrase }
}

pub fn Phrases.of(phrases: [Str]) -> Phrases {
  var line = Phrases { plain: "" }
  for phrase in phrases { line.add(phrase) }
  line
}

pub fn Phrases.add(edit self, phrase: Str) {
  start = @plain.size
  @plain.add(phrase)
  if not phrase.is_ascii() { @non_ascii.push(Stretch { start, end: @plain.size }) }
}

pub fn Phrases.add_separated(edit self, phrases: [Text], separator: Str) {
  for at, phrase in phrases {
    if at > 0 { @add(separator) }
    @add(phrase)
  }
}

// The line as it goes in the picture. ink.stet draws all of its text by this or the next function.
pub fn Phrases.with_isolates(self) -> Text {
  if @non_ascii.is_empty() { return @plain }
  @marked(Stretch { start: 0, end: @plain.size }, @isolates())
}

// The same, for each line that `plain` was wrapped into. An isolate ends with its line, so a phrase
// that goes on to the next is opened again there, in the direction of the whole phrase.
pub fn Phrases.lines_with_isolates(self, lines: [Stretch]) -> List<Text> {
  isolates = @isolates()
  lines.map(line => @marked(line, isolates))
}

// A phrase that has right-to-left text.
type Isolate { phrase: Stretch, opener: Char }

fn Phrases.isolates(self) -> List<Isolate> {
  @non_ascii.filter_map(phrase => {
    opener = try opener_for(@plain[phrase.start..phrase.end])
    Isolate { phrase, opener }
  })
}

fn Phrases.marked(self, line: Stretch, isolates: [Isolate]) -> Text {
  first = isolates.partition_point(each => each.phrase.end <= line.start)
  var marked = "", done = line.start
  for Isolate { phrase, opener } in isolates[first..] {
    if phrase.start >= line.end { break }
    start = max(phrase.start, line.start)
    marked.add(@plain[done..start])
    done = min(phrase.end, line.end)
    marked.add(enclosed(@plain[start..done], opener))
  }

  marked.add(@plain[done..line.end])
  marked
}

// The text may have isolates of its own, so they're paired up. Otherwise one of them could close
// this one early, or leave it open.
fn enclosed(text: Str, opener: Char) -> Text {
  var marked = "{opener}", depth = 0
  for char in text.chars {
    if char == close and depth == 0 { marked.push_char(open_left_to_right) }
    depth = depth_after(char, depth)
    marked.push_char(char)
  }

  for _ in 0..=depth { marked.push_char(close) }

  marked
}

// How many isolates are open after this character.
fn depth_after(char: Char, depth: Int) -> Int {
  if char == open_left_to_right or char == open_right_to_left or char == open_either {
    return depth + 1
  }

  if char == close and depth > 0 { depth - 1 } else { depth }
}

// Text reads in the direction of its first character that has one, leaving out those that are in
// isolates of its own. This is none if it needs no isolate.
fn opener_for(text: Str) -> Char? {
  if not text.chars.any(char => is_right_to_left(char)) { return none }
  var depth = 0
  for char in text.chars {
    depth = depth_after(char, depth)
    if depth == 0 and sets_direction(char) {
      return if is_right_to_left(char) { open_right_to_left } else { open_left_to_right }
    }
  }

  open_left_to_right
}

// Letters do, and so do the direction marks, and some signs of Hebrew's and Arabic's own, such as
// the Arabic question mark.
fn sets_direction(char: Char) -> Bool {
  unicode.is_letter(char)
    or char is '\u{200e}' | '\u{200f}' | '\u{61c}'
    or char is '\u{5be}' | '\u{5f3}' | '\u{5f4}' | '\u{61b}' | '\u{61f}' | '\u{6d4}'
}

fn is_right_to_left(char: Char) -> Bool {
  match char {
    // Persian digits are laid out like Latin ones. Arabic digits aren't: two such numbers swap
    // places around a comma.
    '\u{6f0}'..='\u{6f9}' => false
    // Unicode keeps these blocks for right-to-left scripts.
    '\u{590}'..='\u{8ff}' | '\u{fb1d}'..='\u{fdff}' | '\u{fe70}'..='\u{fefc}' => true
    '\u{10800}'..='\u{10fff}' | '\u{1e800}'..='\u{1efff}' => true
    // The right-to-left mark, embedding, override and isolate.
    '\u{200f}' | '\u{202b}' | '\u{202e}' | '\u{2067}' => true
    else => false
  }
}
