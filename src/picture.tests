import ./lettering
import ./model { Model, Piece, Plan }
import ./svg_reader { Seen, read_back }
import ./samples { Seeds, drawn, surveyed, tangle, viaduct }
import ./viewer { alone, shown }

test "everything above a defect is shaded, in both spans that share it" {
  seen = read_back(drawn(viaduct(6, ["P3"])))
  expect seen.names_shaded("sole") == ["L4", "R3"]
  expect seen.names_shaded("other_route") == ["D3", "D4", "G3", "G4"]
  expect seen.names_shaded("no_way_around") == []
}

test "a span with both ends damaged isn't shown as having a way around" {
  seen = read_back(drawn(viaduct(3, ["L2", "R2"])))
  expect seen.names_shaded("no_way_around") == ["D2", "G2"]
  expect seen.names_shaded(each("sole", "other_route")) == []
}

test "a cracked cap under two spans is needed by both, if their beams need both ends" {
  seen =
    read_back(drawn(viaduct(4, ["P2"]).replace("L2 R2", "L2 and R2").replace("L3 R3", "L3 and R3")))
  expect seen.names_shaded("sole") == ["L3", "R2"]
  expect seen.names_shaded("needed") == ["D2", "D3", "G2", "G3"]
  expect seen.names_shaded(each("no_way_around", "other_route")) == []
  expect not seen.lines.any(line => line.is_dashed)
}

test "adding and changes neither what's red nor what's shaded" (seeds: Seeds) {
  with_and = read_back(drawn(tangle(seeds)))
  without = read_back(drawn(tangle(seeds).replace(" and ", " ")))
  shade = each("sole", "unshaded")
  expect with_and.names_shaded(shade) == without.names_shaded(shade)
}

test "each member is drawn once, in the color for its dependence" (seeds: Seeds) {
  survey = surveyed(tangle(seeds))
  picture = svg(survey)
  seen = read_back(picture)
  for shade in ink.Shade.all {
    var expected = List<Text>()
    for id, member in survey.bridge.members {
      name = if survey.exposures[id].dependence() is some(dependence) {
        dependence.name
      } else {
        "unshaded"
      }

      if name == shade.name { expected.push(member.name) }
    }

    expect seen.names_shaded(shade.name) == expected.sorted()
    for line in picture.lines() {
      if line.contains("member {shade.name}\"") {
        // The box behind the name is the last shape before the first text.
        expect line.cut_text("<text").0.cut_last('<').1?.contains("fill=\"{shade.fill}\"") == true
      }
    }
  }
}

test "a fold shows its count, and still names all of its members" {
  picture = drawn(viaduct(10))
  expect picture.count("class=\"column\"") == 3
  expect picture.contains(">× 8 alike<")
  expect read_back(picture).names_shaded("unshaded").size == 51
}

test "a member that has and gets a sign, and pointing at it shows its groups" {
  piers = ["W1", "W2", "E"].map(name => "pier {name} on ground\n").join("")
  tiles = read_back(drawn("span 1\nbeam G on W1 W2 and E\nbeam H on W1 W2 E\n{piers}")).tiles
  expect tiles[..2].map(tile => (tile.tooltip, tile.sign?.label else ""))
    == [("G on (W1 or W2) and E", "&amp;"), ("H on W1, W2, E", "")]
}

test "a name can't add markup, or a character that XML forbids" {
  picture = drawn("span <b>\npier <script>&\u{1} on ground")
  expect picture.contains(">&lt;script&gt;&amp;\u{fffd}<")
  expect not picture.contains(each("<script", "<b>", "\u{1}"))
}

test "the heading adds up the folds, and the picture says what it doesn't judge" {
  picture = drawn("bridge Mill Creek\n" + viaduct(10, ["G5"]))
  expect picture.contains(">Mill Creek</text>")
  expect picture.contains(
    ">10 spans (1 + 3 + 1 + 4 + 1): 10 deck panels, 10 beams, 20 bearings, 11 piers.<"
  )
  expect picture.contains("does not judge")
  expect drawn("span 1\npier P on ground")
    .contains(">1 span: 0 deck panels, 0 beams, 0 bearings, 1 pier.<")
}

test "each defect lists the panels that depend on it, and shows them on a strip" {
  list = """
    span A
    panel Edge on G1
    panel Middle on G1 G2
    panel Far on G1 G3
    beam G1 on P
    beam G2 on P
    beam G3 on P
    pier P on ground
    pier Spare on ground
    finding Spare: scour
    finding G1: cracked
    finding G3: bent
    finding G1: rusty
    """
  expect read_back(drawn(list)).entry_texts() == [
    "1",
    "Rank 1, defect 1. Span A, beam G1: cracked; rusty",
    "Solely dependent (1 panel): Edge",
    "No way around all the defects (1 panel): Far",
    "Another listed route meets no defect (1 panel): Middle",
    "Edge",
    "Middle",
    "Far",
    "2",
    "Rank 2, defect 2. Span A, beam G3: bent",
    "No way around all the defects (1 panel): Far",
    "Far",
    "3",
    "Rank 3, defect 3. Span A, pier Spare: scour",
    "No deck panel is above it.",
  ]
}

test "a bridge with no findings says so" {
  expect drawn(viaduct(2)).contains(">No findings are listed.<")
}

test "a member shows its own number, and the number and shade of each defect below it" {
  picture = drawn(viaduct(2, ["L1", "P0", "P1"]))
  tile = picture.lines().first_where(line => line.contains("<title>L1 on")) else panic("it's drawn")
  expect tile.contains("stroke-width=\"3\"") and tile.contains(">1</text>")
  expect tile.contains(">2</text>") and not tile.contains(">3</text>")
  expect tile.count("rx=\"8\" fill=\"{ink.Shade.sole.fill}\"") == 1

  beam = picture.lines().first_where(line => line.contains("<title>G1 on")) else panic("it's drawn")
  expect not beam.contains("stroke-width=\"3\"")
  expect beam.count("rx=\"8\" fill=\"{ink.Shade.no_way_around.fill}\"") == 3
}

test "the rows are named for their kinds, from the top down" {
  picture = drawn("span 1\npanel D on J\nbearing J on G\nbeam G on P\npier P on ground")
  names = picture.lines()
    .filter(line => line.contains("x=\"-{diagram.gutter}\""))
    .map(line => "{line.cut_text("</text>").0.cut_last('>').1 else ""}")
  expect names == ["DECK PANELS", "BEARINGS", "BEAMS", "PIERS", "GROUND"]
}

// ## The whole picture, read back and compared with the model
fn tile_of(seen: Seen, name: Str) -> Int {
  expect seen.tiles.sum(tile => tile.names.count(each => each == name)) == 1
  seen.tiles.find_where(tile => tile.names.has(name)) else panic("it was just counted")
}

fn column_of(seen: Seen, tile: Int) -> Int {
  area = seen.tiles[tile].area
  seen.columns.find_where(
    column => column.area.left <= area.left and area.right <= column.area.right
  ) else panic("the tile is in no column")
}

// The spans that each column stands for, going by the counts that are shown.
fn spans_by_column(seen: Seen) -> List<List<Int>> {
  var found = List<List<Int>>(), first = 0
  for column in seen.columns {
    count = (column.count else "× 1 alike").split(' ').get(1)?.to_int() else panic("it's a count")
    found.push(List.filled_by(count, offset => first + offset))
    first += count
  }

  found
}

fn expect_true_counts(bridge: Model, seen: Seen) {
  spans = spans_by_column(seen)
  expect spans.sum(each => each.size) == bridge.span_count()
  for at, column in seen.columns {
    (first, last) = (spans[at][0], spans[at][spans[at].size - 1])
    expect column.heading
      == if first == last { "Span S{first}" } else { "Spans S{first} to S{last}" }
  }

  sum = if spans.size == bridge.span_count() {
    ""
  } else {
    " ({spans.map(each => "{each.size}").join(" + ")})"
  }

  totals = Kind.all.map(
    kind => bridge.pieces.count(piece => piece.kind == kind).with_noun(kind.singular, kind.plural)
  )
  expect seen.inventory
    == "{bridge.span_count().with_noun("span", "spans")}{sum}: {totals.join(", ")}."
  expect seen.notice == bridge.only.map(
    defect => "Only defect {bridge.number(defect)} of {bridge.defects().size} is shown."
  )
}

fn tooltip_of(bridge: Model, piece: Piece) -> Text {
  groups = piece.groups().map(
    group => group.sorted_by(support => support is none).map(support => bridge.name_of(support))
  )
  if groups is [only] { return "{piece.name} on {only.join(", ")}" }
  choices = groups.map(names => if names is [name] { name } else { "({names.join(" or ")})" })
  "{piece.name} on {choices.join(" and ")}"
}

fn expect_true_tiles(bridge: Model, seen: Seen) {
  expect seen.tiles.sum(tile => tile.names.size) == bridge.pieces.size
  spans = spans_by_column(seen)
  for at, piece in bridge.pieces {
    index = tile_of(seen, piece.name)
    tile = seen.tiles[index]
    own_spans = spans[column_of(seen, index)]
    expect tile.names.size == own_spans.size
    expect own_spans.find(piece.span) == tile.names.find(piece.name)
    expect tile.face.label == tile.names[0]
    expect tile.last_label == tile.names[1..].last().map(name => "… {name}")
    for below in piece.supports.filter_map(support => support) {
      expect tile.area.bottom < seen.tiles[tile_of(seen, bridge.name_of(below))].area.top
    }

    expect tile.tooltip.split(';').any(entry => entry.trim() == tooltip_of(bridge, piece))
    expect (tile.sign is not none) == (piece.groups().size > 1)
    if tile.sign is some(sign) {
      expect sign.meaning.starts_with("Needs a support from each of its groups")
      expect sign.area.overlaps(tile.area)
      expect seen.tiles.count(other => other.area.overlaps(sign.area)) == 1
      expect not tile.marks.any(mark => mark.area.overlaps(sign.area))
    }

    expect tile.has_frame == bridge.shows(at)
    expect tile.number == if bridge.shows(at) { some("{bridge.number(at)}") } else { none }
    expect tile.face.meaning == bridge.shade_meaning(bridge.worst_verdict(at))

    var marks = List<Text>()
    for position, defect in bridge.defects() {
      verdict = bridge.verdict(at, defect)
      if bridge.shows(defect) and verdict is not :not_above {
        marks.push("{position + 1} {verdict.in_key}")
      }
    }

    expect tile.marks.map(mark => "{mark.label} {mark.meaning}") == marks
    expect tile.marks.all(mark => tile.area.encloses(mark.area))
    expect (tile.area == tile.face.area or tile.last_label is not none) == marks.is_empty()
  }
}

// There's one line for each pair of tiles with a connection, unless it's between a fold's spans.
fn expect_true_lines(bridge: Model, seen: Seen) {
  var expected = Set<(Int, Int?, Text)>()
  for at, piece in bridge.pieces {
    from = tile_of(seen, piece.name)
    column = column_of(seen, from)
    for support in piece.supports {
      to = support.map(below => tile_of(seen, bridge.name_of(below)))
      spans_away = support.map(below => bridge.pieces[below].span - piece.span) else 0
      if to is some(lower) and column_of(seen, lower) == column and spans_away != 0 {
        // The fold's edges show this one: it leaves on one side, and comes in on the other.
        expect seen.lines.any(
          line => line.from == from
            and line.to is some(end)
            and (column_of(seen, end) - column) * spans_away > 0
        )
        expect seen.lines.any(
          line => line.to == lower and (column - column_of(seen, line.from)) * spans_away > 0
        )
      } else {
        expected.add((from, to, bridge.line_meaning(at, support)))
      }
    }
  }

  expect Set.of(seen.lines.map(line => (line.from, line.to, line.meaning))) == expected
  expect seen.lines.size == expected.size
  expect seen.lines.all(line => line.is_dashed == line.meaning.contains("with a way around"))

  // Dashed lines are drawn last, so that a solid one on the same path shows through them.
  expect seen.lines.map(line => line.is_dashed).is_sorted()
}

// A line within a column, or to the ground, is true of each span that the column stands for.
fn expect_lines_in_every_span(bridge: Model, seen: Seen) {
  pieces = Map.of(bridge.pieces, piece => (piece.name, piece))
  for line in seen.lines {
    if line.to is some(to) and column_of(seen, to) != column_of(seen, line.from) { continue }
    for offset, name in seen.tiles[line.from].names {
      lower: Text = if line.to is some(to) { seen.tiles[to].names[offset] } else { "ground" }
      expect pieces[name].supports.any(support => bridge.name_of(support) == lower)
    }
  }
}

fn expect_true_findings(bridge: Model, seen: Seen) {
  var words = if bridge.defects().is_empty() {
    "No findings are listed."
  } else {
    "What the deck depends on"
  }

  for defect in bridge.ranked() {
    words.add(" {bridge.number(defect)} {bridge.entry(defect).join(" ")}")
  }

  expect seen.findings == "{words} {caution}"
}

// Each panel on a strip has its shade for that defect, is under its own span, and covers no other.
fn expect_true_strips(bridge: Model, seen: Seen) {
  defects = bridge.ranked().filter(defect => not bridge.panels_above(defect).is_empty())
  expect seen.strips.size == defects.size
  for position, strip in seen.strips {
    defect = defects[position]
    expect strip.map(chip => "{chip.label} {chip.meaning}") == bridge.panels_above(defect)
      .map(at => "{bridge.name_of(at)} {bridge.verdict(at, defect).in_key}")

    for at, chip in strip {
      column = seen.columns[column_of(seen, tile_of(seen, chip.label))].area
      expect column.left <= chip.area.left - diagram.gutter
        and chip.area.right - diagram.gutter <= column.right
      expect at == 0 or strip[at - 1].area.right < chip.area.left
    }
  }
}

// Nothing is cut off at the picture's edge, or drawn over another section or a line of prose.
fn expect_all_in_view(picture: Str) {
  (whole, shapes) = svg_reader.read_page(picture)
  for at, shape in shapes {
    expect whole.encloses(shape.area)
    expect shapes[..at].all(other => {
      (shape.section is not none and other.section == shape.section)
        or not other.area.overlaps(shape.area)
    })
  }
}

fn expect_true_picture(bridge: Model) {
  only = bridge.only.map(defect => bridge.name_of(defect))
  picture = drawn(bridge.list(), only)
  expect_all_in_view(picture)
  seen = read_back(picture)
  expect_true_counts(bridge, seen)
  expect_true_tiles(bridge, seen)
  expect_true_lines(bridge, seen)
  expect_lines_in_every_span(bridge, seen)
  expect_true_findings(bridge, seen)
  expect_true_strips(bridge, seen)
}

test "all that the picture says of a bridge with repeated spans is true" (plan: Plan) {
  expect_true_picture(model.of_plan(plan))
}

test "all that the picture says of a tangled bridge is true" (seeds: Seeds) {
  expect_true_picture(model.of_seeds(seeds))
}

// The defect is picked by a number, which counts around them.
fn expect_true_page(bridge: Model, pick: u8) {
  defects = bridge.defects()
  if defects.is_empty() { return }
  expect_true_picture(Model { ..bridge, only: defects[Int(pick) % defects.size] })
}

test "all that one defect's page says of a bridge with repeated spans is true" (
  plan: Plan,
  pick: u8,
) {
  expect_true_page(model.of_plan(plan), pick)
}

test "all that one defect's page says of a tangled bridge is true" (seeds: Seeds, pick: u8) {
  expect_true_page(model.of_seeds(seeds), pick)
}

test "a defect that isn't shown still leaves no way around, and keeps its span out of a fold" {
  list = viaduct(9, ["L2", "R2", "G6"])
  seen = read_back(drawn(list, only: "R2"))
  expect seen.names_shaded("no_way_around") == ["D2", "G2"]
  expect seen.names_shaded(each("sole", "needed", "other_route")) == []
  expect seen.inventory == read_back(drawn(list)).inventory
  expect seen.tiles.filter_map(tile => tile.number) == ["2"]
}

test "one defect's page doesn't say that every damaged member has a frame" {
  list = viaduct(2, ["L1", "R2"])
  expect drawn(list).contains("A damaged member has a heavy frame")
  picture = drawn(list, only: "R2")
  expect picture.contains("Defect 2 has a heavy frame") and picture.contains("are not marked")
  expect not picture.contains(each("A damaged member has a heavy frame", "Not above any defect"))
}

test "long names fit their boxes, and long words stay in view" {
  prose = "a crack along the sole plate ".repeat(20)
  picture =
    drawn("bridge {prose}\n{viaduct(9, ["P2"])}finding P2: {prose}".replace("P", "PierWest"))
  expect_all_in_view(picture)
  for tile in read_back(picture).tiles {
    for label in [tile.face.label, tile.last_label else ""] {
      expect lettering.width(label, layout.name_size) < tile.area.right - tile.area.left
    }
  }
}

// ## Right-to-left text, as a browser shows it
test "an entry's parts stand from left to right, and each reads in its own direction" {
  list = "span 1\npanel א1 on ז1\npanel ב2 on ז1\nbearing ז1 on ground\n"
    + "finding ז1: ראו תמונה 12\nfinding ז1: סדק\n"
  (name, photo, crack) = (alone("ז1"), alone("ראו תמונה 12"), alone("סדק"))
  expect read_back(drawn(list)).entry_texts()[1..3].map(line => shown(line)) == [
    "Rank 1, defect 1. Span 1, bearing {name}: {photo}; {crack}",
    "Solely dependent (2 panels): {alone("א1")}, {alone("ב2")}",
  ]
}

table Scrap     | written: Str {
  latin         | "ab"
  hebrew        | "אב"
  arabic        | "بت"
  digits        | "12"
  arabic_digits | "١٢"
  sign          | "!"
  arabic_sign   | "؟"
  space         | " "
  left_mark     | "\u{200e}"
  right_mark    | "\u{200f}"
  override      | "\u{202e}"
  left_isolate  | "\u{2066}"
  right_isolate | "\u{2067}"
  first_isolate | "\u{2068}"
  isolate_end   | "\u{2069}"
}

type Scraps = List<Scrap> where 1 <= it.size <= 4

fn phrase_of(scraps: [Scrap]) -> Text {
  words = scraps.map(scrap => scrap.written).join("").words().list()
  if words.is_empty() { "!" } else { words.join(" ") }
}

// The digit tells the names apart, and has no say in their direction.
fn name_of(scraps: [Scrap], digit: Int) -> Text { "{phrase_of(scraps).replace(" ", "")}{digit}" }

fn expect_own_directions(first: [Scrap], second: [Scrap]) {
  (a, b, c, d) = (name_of(first, 1), name_of(second, 2), name_of(first, 3), name_of(second, 4))
  (e, f, one, two) = (name_of(first, 5), name_of(second, 6), phrase_of(first), phrase_of(second))
  list = """
    bridge {one}
    span {two}
    panel {a} on {c} {d}
    panel {b} on {c} {d} and ground
    pier {c} on ground
    pier {d} on ground
    span {e}
    pier {e} on ground
    span {f}
    pier {f} on ground
    finding {d}: {one}
    finding {d}: {two}
    """
  expect read_back(drawn(list)).entry_texts()[1..3].map(line => shown(line)) == [
    "Rank 1, defect 1. Span {alone(two)}, pier {alone(d)}: {alone(one)}; {alone(two)}",
    "Another listed route meets no defect (2 panels): {alone(a)}, {alone(b)}",
  ]

  // A name looks the same everywhere else, or it couldn't be found from its entry.
  seen = read_back(drawn(list))
  expect shown(seen.title) == alone(one)
  expect seen.columns.map(column => shown(column.heading))
    == ["Span {alone(two)}", "Spans {alone(e)} to {alone(f)}"]
  expect seen.strips[0].map(chip => shown(chip.label)) == [alone(a), alone(b)]
  expect seen.tiles.map(tile => shown(tile.face.label)) == [a, b, c, d, e].map(name => alone(name))
  expect seen.tiles.filter_map(tile => tile.last_label).map(label => shown(label))
    == ["… {alone(f)}"]
  expect seen.tiles.map(tile => shown(tile.tooltip)) == [
    "{alone(a)} on {alone(c)}, {alone(d)}",
    "{alone(b)} on ({alone(c)} or {alone(d)}) and ground",
    "{alone(c)} on ground",
    "{alone(d)} on ground",
    "{alone(e)} on ground; {alone(f)} on ground",
  ]
}

test "each name and finding keeps its place, and reads as it would alone" (
  first: Scraps,
  second: Scraps,
) {
  expect_own_directions(first, second)
}

test "that holds for every pair of scraps" {
  first = each(Scrap.all)
  for second in Scrap.all { expect_own_directions([first, second], [second]) }
}

// Each line has the next stretch of the parts, in order, and each goes on in its own direction.
fn expect_wrapped_in_order(lines: [Text], texts: [Text]) {
  parts = texts.map(text => text.char_list())

  // This has the part and the offset of each character that leaves a mark on the page.
  var places = List<(Int, Int)>(), done = 0
  for part, chars in parts {
    for at, char in chars {
      if char != ' ' and not viewer.is_control(char) { places.push((part, at)) }
    }
  }

  for line in lines {
    seen = shown(line).replace(" ", "").char_list()
    var from = 0
    for run in places[done..done + seen.size].chunks_by(place => place.0) {
      chars = parts[run[0].0]
      stretch = chars[run[0].1..=run[run.size - 1].1]
      expected = viewer.ordered(stretch, viewer.starts_right(chars)).replace(" ", "").char_list()
      found = seen[from..from + run.size]
      expect found.sorted() == expected.sorted()

      // A control that the list itself has only reaches to the end of its line.
      if not chars.any(char => viewer.is_control(char)) { expect found == expected[..] }
      from += run.size
    }

    done += seen.size
  }

  expect done == places.size
}

test "that holds on each line of an entry that's wrapped" (first: Scraps, second: Scraps) {
  (name, gap) = (name_of(second, 1), each(" ", ""))
  one = phrase_of(first) + "{gap}{phrase_of(second)}{gap}1".repeat(40)
  two = phrase_of(second) + "{gap}{phrase_of(first)}{gap}2".repeat(40)
  pieces = read_back(
    drawn("span 1\npier {name} on ground\nfinding {name}: {one}\nfinding {name}: {two}")
  ).entry_texts()
  expect_wrapped_in_order(pieces[1..pieces.size - 1], [
    "Rank 1, defect 1. Span 1, pier ",
    name,
    ": ",
    one,
    "; ",
    two,
  ])
}

test "a picture with no right-to-left text gets no direction controls" {
  word = each("Pé", "橋", "опора", "۱۲", "a\u{200e}\u{200b}")
  picture = drawn("bridge {word}\n{viaduct(9, ["P2"])}finding P2: {word}".replace("P", word))
  expect not picture.chars.any(char => char is '\u{2066}'..='\u{2069}')
}
