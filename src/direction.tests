// Right-to-left text in the picture, as a browser shows it.
import ./samples { drawn, viaduct }
import ./svg_reader { read_back }
import ./viewer { alone, shown }

test "an entry's parts stand from left to right, and each reads in its own direction" {
  list = "span 1\npanel א1 on ז1\npanel ב2 on ז1\nbearing ז1 on ground\n"
    + "finding ז1: ראו תמונה 12\nfinding ז1: סדק\n"
  (name, photo, crack) = (alone("ז1"), alone("ראו תמונה 12"), alone("סדק"))
  expect read_back(drawn(list)).entry_texts()[1..3].map(line => shown(line)) == [
    "Rank 1, defect 1. Span 1, bearing {name}: {photo}; {crack}",
    "Solely dependent (2 panels): {alone("א1")}, {alone("ב2")}",
  ]
}

table Scrap     | written: Str {
  latin         | "ab"
  hebrew        | "אב"
  arabic        | "بت"
  digits        | "12"
  arabic_digits | "١٢"
  sign          | "!"
  arabic_sign   | "؟"
  space         | " "
  left_mark     | "\u{200e}"
  right_mark    | "\u{200f}"
  override      | "\u{202e}"
  left_isolate  | "\u{2066}"
  right_isolate | "\u{2067}"
  first_isolate | "\u{2068}"
  isolate_end   | "\u{2069}"
}

type Scraps = List<Scrap> where 1 <= it.size <= 4

fn phrase_of(scraps: [Scrap]) -> Text {
  words = scraps.map(scrap => scrap.written).join("").words().list()
  if words.is_empty() { "!" } else { words.join(" ") }
}

// The digit tells the names apart, and has no say in their direction.
fn name_of(scraps: [Scrap], digit: Int) -> Text { "{phrase_of(scraps).replace(" ", "")}{digit}" }

fn expect_own_directions(first: [Scrap], second: [Scrap]) {
  (a, b, c, d) = (name_of(first, 1), name_of(second, 2), name_of(first, 3), name_of(second, 4))
  (e, f, one, two) = (name_of(first, 5), name_of(second, 6), phrase_of(first), phrase_of(second))
  list = """
    bridge {one}
    span {two}
    panel {a} on {c} {d}
    panel {b} on {c} {d} and ground
    pier {c} on ground
    pier {d} on ground
    span {e}
    pier {e} on ground
    span {f}
    pier {f} on ground
    finding {d}: {one}
    finding {d}: {two}
    """
  expect read_back(drawn(list)).entry_texts()[1..3].map(line => shown(line)) == [
    "Rank 1, defect 1. Span {alone(two)}, pier {alone(d)}: {alone(one)}; {alone(two)}",
    "Another listed route meets no defect (2 panels): {alone(a)}, {alone(b)}",
  ]

  // A name looks the same everywhere else, or it couldn't be found from its entry.
  seen = read_back(drawn(list))
  expect shown(seen.title) == alone(one)
  expect seen.columns.map(column => shown(column.heading))
    == ["Span {alone(two)}", "Spans {alone(e)} to {alone(f)}"]
  expect seen.strips[0].map(chip => shown(chip.label)) == [alone(a), alone(b)]
  expect seen.tiles.map(tile => shown(tile.face.label)) == [a, b, c, d, e].map(name => alone(name))
  expect seen.tiles.filter_map(tile => tile.last_label).map(label => shown(label))
    == ["… {alone(f)}"]
  expect seen.tiles.map(tile => shown(tile.tooltip)) == [
    "{alone(a)} on {alone(c)}, {alone(d)}",
    "{alone(b)} on ({alone(c)} or {alone(d)}) and ground",
    "{alone(c)} on ground",
    "{alone(d)} on ground",
    "{alone(e)} on ground; {alone(f)} on ground",
  ]
}

test "each name and finding keeps its place, and reads as it would alone" (
  first: Scraps,
  second: Scraps,
) {
  expect_own_directions(first, second)
}

test "for every pair of scraps, each name and finding keeps its place and its direction" {
  first = each(Scrap.all)
  for second in Scrap.all { expect_own_directions([first, second], [second]) }
}

// Each line has the next stretch of the parts, in order, and each goes on in its own direction.
fn expect_wrapped_in_order(lines: [Text], texts: [Text]) {
  parts = texts.map(text => text.char_list())

  // This has the part and the offset of each character that leaves a mark on the page.
  var places = List<(Int, Int)>(), done = 0
  for part, chars in parts {
    for at, char in chars {
      if char != ' ' and not viewer.is_control(char) { places.push((part, at)) }
    }
  }

  for line in lines {
    seen = shown(line).replace(" ", "").char_list()
    var from = 0
    for run in places[done..done + seen.size].chunks_by(place => place.0) {
      chars = parts[run[0].0]
      stretch = chars[run[0].1..=run[run.size - 1].1]
      expected = viewer.ordered(stretch, viewer.starts_right(chars)).replace(" ", "").char_list()
      found = seen[from..from + run.size]
      expect found.sorted() == expected.sorted()

      // A control that the list itself has only reaches to the end of its line.
      if not chars.any(char => viewer.is_control(char)) { expect found == expected[..] }
      from += run.size
    }

    done += seen.size
  }

  expect done == places.size
}

test "each name and finding keeps its place and its direction on every line of a wrapped entry" (
  first: Scraps,
  second: Scraps,
) {
  (name, gap) = (name_of(second, 1), each(" ", ""))
  one = phrase_of(first) + "{gap}{phrase_of(second)}{gap}1".repeat(40)
  two = phrase_of(second) + "{gap}{phrase_of(first)}{gap}2".repeat(40)
  pieces = read_back(
    drawn("span 1\npier {name} on ground\nfinding {name}: {one}\nfinding {name}: {two}")
  ).entry_texts()
  expect_wrapped_in_order(pieces[1..pieces.size - 1], [
    "Rank 1, defect 1. Span 1, pier ",
    name,
    ": ",
    one,
    "; ",
    two,
  ])
}

test "a picture with no right-to-left text gets no direction controls" {
  word = each("Pé", "橋", "опора", "۱۲", "a\u{200e}\u{200b}")
  picture = drawn("bridge {word}\n{viaduct(9, ["P2"])}finding P2: {word}".replace("P", word))
  expect not picture.chars.any(char => char is '\u{2066}'..='\u{2069}')
}
