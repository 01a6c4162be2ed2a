// Keeps right-to-left text in its place. A browser lays out neighboring right-to-left words as one
// run, along with the numbers and signs between them. So each name or finding that has any goes in
// one of Unicode's isolates, which have no width. Other text is left as it is.
import unicode

const open_left_to_right = '\u{2066}'
const open_right_to_left = '\u{2067}'
const open_either = '\u{2068}'
const close = '\u{2069}'

// A line in phrases, which stand from left to right. Each name or finding is a phrase by itself,
// and reads in its own direction.
pub type Phrases {
  pub readonly plain: Text,  // This is the line to measure or print, with nothing added.
  isolates: List<Isolate> = [],
}

// The bytes of `plain` that a phrase with right-to-left text takes up.
type Isolate { start: Size, end: Size, opener: Char }

// Begins a line with one phrase.
pub fn Phrases.new(take phrase: Text) -> Phrases {
  opener = opener_for(phrase) else return Phrases { plain: phrase }
  Phrases { isolates: [Isolate { start: 0, end: phrase.size, opener }], plain: phrase }
}

pub fn Phrases.of(phrases: [Str]) -> Phrases {
  var line = Phrases { plain: "" }
  for phrase in phrases { line.add(phrase) }
  line
}

pub fn Phrases.add(edit self, phrase: Str) {
  start = @plain.size
  @plain.add(phrase)
  if opener_for(phrase) is some(opener) {
    @isolates.push(Isolate { start, end: @plain.size, opener })
  }
}

pub fn Phrases.add_separated(edit self, phrases: [Text], separator: Str) {
  for at, phrase in phrases {
    if at > 0 { @add(separator) }
    @add(phrase)
  }
}

// Returns these bytes as a line of their own. A phrase that's cut keeps the direction of the whole.
pub fn Phrases.part(self, start: Size, end: Size) -> Phrases {
  first = @isolates.partition_point(each => each.end <= start)
  after = @isolates.partition_point(each => each.start < end)
  isolates = @isolates[first..after].map(each => Isolate {
    ..each,
    start: max(each.start, start) - start,
    end: min(each.end, end) - start,
  })

  Phrases { plain: @plain[start..end], isolates }
}

// The line as it goes in the picture. ink.stet calls this for all the text that it draws.
pub fn Phrases.with_isolates(self) -> Text {
  var marked = "", done = 0
  for Isolate { start, end, opener } in @isolates {
    marked.add(@plain[done..start])
    marked.add(enclosed(@plain[start..end], opener))
    done = end
  }

  marked.add(@plain[done..])
  marked
}

// The text may have isolates of its own, so they're paired up. Otherwise one of them could close
// this one early, or leave it open.
fn enclosed(text: Str, opener: Char) -> Text {
  var marked = "{opener}", depth = 0
  for char in text.chars {
    if char == close and depth == 0 { marked.push_char(open_left_to_right) }
    depth = depth_after(char, depth)
    marked.push_char(char)
  }

  for _ in 0..=depth { marked.push_char(close) }

  marked
}

// How many isolates are open after this character.
fn depth_after(char: Char, depth: Int) -> Int {
  if char == open_left_to_right or char == open_right_to_left or char == open_either {
    return depth + 1
  }

  if char == close and depth > 0 { depth - 1 } else { depth }
}

// Text reads in the direction of its first character that has one, leaving out those that are in
// isolates of its own. This is none if it needs no isolate.
fn opener_for(text: Str) -> Char? {
  if not has_right_to_left(text) { return none }
  var depth = 0
  for char in text.chars {
    depth = depth_after(char, depth)
    if depth == 0 and sets_direction(char) {
      return if is_right_to_left(char) { open_right_to_left } else { open_left_to_right }
    }
  }

  open_left_to_right
}

// Letters do, and so do the direction marks, and some signs of Hebrew's and Arabic's own, such as
// the Arabic question mark.
fn sets_direction(char: Char) -> Bool {
  unicode.is_letter(char)
    or char is '\u{200e}' | '\u{200f}' | '\u{61c}'
    or char is '\u{5be}' | '\u{5f3}' | '\u{5f4}' | '\u{61b}' | '\u{61f}' | '\u{6d4}'
}

fn has_right_to_left(text: Str) -> Bool {
  not text.is_ascii() and text.chars.any(char => is_right_to_left(char))
}

fn is_right_to_left(char: Char) -> Bool {
  match char {
    // Persian digits are laid out like Latin ones. Arabic digits aren't: two such numbers swap
    // places around a comma.
    '\u{6f0}'..='\u{6f9}' => false
    // Unicode keeps these blocks for right-to-left scripts.
    '\u{590}'..='\u{8ff}' | '\u{fb1d}'..='\u{fdff}' | '\u{fe70}'..='\u{fefc}' => true
    '\u{10800}'..='\u{10fff}' | '\u{1e800}'..='\u{1efff}' => true
    // The right-to-left mark, embedding, override and isolate.
    '\u{200f}' | '\u{202b}' | '\u{202e}' | '\u{2067}' => true
    else => false
  }
}
