// Puts a line's characters in the order that a browser shows them, from left to right. This is
// Unicode's bidirectional algorithm (UAX 9), cut down to the characters that the tests use.

type Class = left | right | digit | arabic_digit | neutral

// One character, or all that's in an isolate, which counts as one neutral character.
data Unit { shown: Text, class: Class }

pub fn is_control(char: Char) -> Bool {
  char is '\u{200e}' | '\u{200f}' | '\u{202e}' | '\u{2066}'..='\u{2069}'
}

fn class_of(char: Char) -> Class {
  match char {
    'a'..='z' | 'A'..='Z' | '\u{200e}' => :left
    'א'..='ת' | 'ا'..='ي' | '؟' | '\u{200f}' => :right
    '0'..='9' => :digit
    '٠'..='٩' => :arabic_digit
    else => :neutral
  }
}

// Where the isolate that opens at `start` closes, or the line's end if it doesn't.
fn isolate_end(chars: [Char], start: Int) -> Int {
  var depth = 0
  for at in start..chars.size {
    if chars[at] is '\u{2066}'..='\u{2068}' { depth += 1 }
    if chars[at] == '\u{2069}' { depth -= 1 }
    if depth == 0 { return at }
  }

  chars.size
}

fn units(chars: [Char]) -> List<Unit> {
  var found = List<Unit>(), at = 0, is_overridden = false
  while at < chars.size {
    char = chars[at]
    var shown = if is_control(char) { "" } else { "{char}" }
    if char is '\u{2066}'..='\u{2068}' {
      end = isolate_end(chars, at)
      inside = chars[at + 1..end]
      shown = ordered(inside, char == '\u{2067}' or (char == '\u{2068}' and starts_right(inside)))
      at = end
    }

    if char == '\u{202e}' {
      is_overridden = true
    } else {
      found.push(Unit { shown, class: if is_overridden { :right } else { class_of(char) } })
    }

    at += 1
  }

  found
}

// Whether text that stands alone reads from right to left.
pub fn starts_right(chars: [Char]) -> Bool {
  var at = 0
  while at < chars.size {
    if class_of(chars[at]) is :left | :right { return class_of(chars[at]) is :right }
    if chars[at] is '\u{2066}'..='\u{2068}' { at = isolate_end(chars, at) }
    at += 1
  }

  false
}

pub fn ordered(chars: [Char], is_right_to_left: Bool) -> Text {
  all = units(chars)
  base: Class = if is_right_to_left { :right } else { :left }

  // A digit goes with the letter before it. A neutral character goes with its neighbors, if they
  // agree.
  var sides = List<Class?>(), letter = base
  for unit in all {
    if unit.class is :left | :right { letter = unit.class }
    sides.push(match unit.class {
      :left | :right | :digit => letter
      :arabic_digit => Class.right
      :neutral => none
    })
  }

  var placed = List<(Int, Text)>()
  for at, unit in all {
    before = sides[..at].filter_map(side => side).last() else base
    after = sides[at..].filter_map(side => side).first() else base
    side = sides[at] else (if before == after { before } else { base })
    level = if side is :left {
      if is_right_to_left { 2 } else { 0 }
    } else if unit.class is :digit | :arabic_digit {
      2
    } else {
      1
    }

    placed.push((level, unit.shown))
  }

  for level in [2, 1] {
    placed = placed
      .chunks_by(each => each.0 >= level)
      .flat_map(run => if run[0].0 >= level { run.reversed() } else { copy run })
  }

  placed.map(each => each.1).join("")
}

// A line of an SVG's text runs from left to right.
pub fn shown(line: Str) -> Text { ordered(line.char_list(), false) }

// A name or a finding as it reads by itself.
pub fn alone(text: Str) -> Text { ordered(text.char_list(), starts_right(text.char_list())) }

test "the viewer orders text as Chromium does" {
  expect shown("bearing ז1: אב 12") == "bearing 12 בא :1ז"
  expect shown("a ١, ٢ b") == "a ٢ ,١ b"
  expect shown("a \u{2067}אב!\u{2069}, \u{2068}ג 12\u{2069}") == "a !בא, 12 ג"
  expect shown("a \u{202e}bc; de") == "a ed ;cb"
}
