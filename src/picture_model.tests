// Reads the pictures of generated bridges back, and compares all that they say with the model.
import ./bridge { Kind }
import ./diagram
import ./model { Model, Piece, Plan }
import ./samples { Seeds, drawn }
import ./svg_reader { Seen, expect_all_in_view, read_back }
import ./wording { caution }

fn tile_of(seen: Seen, name: Str) -> Int {
  expect seen.tiles.sum(tile => tile.names.count(each => each == name)) == 1
  seen.tiles.find_where(tile => tile.names.has(name)) else panic("it was just counted")
}

fn column_of(seen: Seen, tile: Int) -> Int {
  area = seen.tiles[tile].area
  seen.columns.find_where(
    column => column.area.left <= area.left and area.right <= column.area.right
  ) else panic("the tile is in no column")
}

// The spans that each column stands for, going by the counts that are shown.
fn spans_by_column(seen: Seen) -> List<List<Int>> {
  var found = List<List<Int>>(), first = 0
  for column in seen.columns {
    count = (column.count else "× 1 alike").split(' ').get(1)?.to_int() else panic("it's a count")
    found.push(List.filled_by(count, offset => first + offset))
    first += count
  }

  found
}

fn expect_true_counts(bridge: Model, seen: Seen) {
  spans = spans_by_column(seen)
  expect spans.sum(each => each.size) == bridge.span_count()
  for at, column in seen.columns {
    (first, last) = (spans[at][0], spans[at][spans[at].size - 1])
    expect column.heading
      == if first == last { "Span S{first}" } else { "Spans S{first} to S{last}" }
  }

  sum = if spans.size == bridge.span_count() {
    ""
  } else {
    " ({spans.map(each => "{each.size}").join(" + ")})"
  }

  totals = Kind.all.map(
    kind => bridge.pieces.count(piece => piece.kind == kind).with_noun(kind.singular, kind.plural)
  )
  expect seen.inventory
    == "{bridge.span_count().with_noun("span", "spans")}{sum}: {totals.join(", ")}."
  expect seen.notice == bridge.only_defect.map(
    defect => "Only defect {bridge.number(defect)} of {bridge.defects().size} is shown."
  )
}

fn tooltip_of(bridge: Model, piece: Piece) -> Text {
  groups = piece.groups().map(
    group => group.sorted_by(support => support is none).map(support => bridge.name_of(support))
  )
  if groups is [group] { return "{piece.name} on {group.join(", ")}" }
  choices = groups.map(names => if names is [name] { name } else { "({names.join(" or ")})" })
  "{piece.name} on {choices.join(" and ")}"
}

fn expect_true_tiles(bridge: Model, seen: Seen) {
  expect seen.tiles.sum(tile => tile.names.size) == bridge.pieces.size
  spans = spans_by_column(seen)
  for at, piece in bridge.pieces {
    index = tile_of(seen, piece.name)
    tile = seen.tiles[index]
    own_spans = spans[column_of(seen, index)]
    expect tile.names.size == own_spans.size
    expect own_spans.find(piece.span) == tile.names.find(piece.name)
    expect tile.face.label == tile.names[0]
    expect tile.last_label == tile.names[1..].last().map(name => "… {name}")
    for below in piece.supports.filter_map(support => support) {
      expect tile.area.bottom < seen.tiles[tile_of(seen, bridge.name_of(below))].area.top
    }

    expect tile.tooltip.split(';').any(entry => entry.trim() == tooltip_of(bridge, piece))
    expect (tile.sign is not none) == (piece.groups().size > 1)
    if tile.sign is some(sign) {
      expect sign.meaning.starts_with("Needs a support from each of its groups")
      expect sign.area.overlaps(tile.area)
      expect seen.tiles.count(other => other.area.overlaps(sign.area)) == 1
      expect not tile.marks.any(mark => mark.area.overlaps(sign.area))
    }

    expect tile.has_frame == bridge.shows(at)
    expect tile.number == if bridge.shows(at) { some("{bridge.number(at)}") } else { none }
    expect tile.face.meaning == bridge.shade_meaning(bridge.worst_verdict(at))

    var marks = List<Text>()
    for position, defect in bridge.defects() {
      verdict = bridge.verdict(at, defect)
      if bridge.shows(defect) and verdict is not :not_above {
        marks.push("{position + 1} {verdict.in_key}")
      }
    }

    expect tile.marks.map(mark => "{mark.label} {mark.meaning}") == marks
    expect tile.marks.all(mark => tile.area.encloses(mark.area))
    expect (tile.area == tile.face.area or tile.last_label is not none) == marks.is_empty()
  }
}

// There's one line for each pair of tiles with a connection, unless it's between a fold's spans.
fn expect_true_lines(bridge: Model, seen: Seen) {
  var expected = Set<(Int, Int?, Text)>()
  for at, piece in bridge.pieces {
    from = tile_of(seen, piece.name)
    column = column_of(seen, from)
    for support in piece.supports {
      to = support.map(below => tile_of(seen, bridge.name_of(below)))
      spans_away = support.map(below => bridge.pieces[below].span - piece.span) else 0
      if to is some(lower) and column_of(seen, lower) == column and spans_away != 0 {
        // The fold's edges show this one: it leaves on one side, and comes in on the other.
        expect seen.lines.any(
          line => line.from == from
            and line.to is some(end)
            and (column_of(seen, end) - column) * spans_away > 0
        )
        expect seen.lines.any(
          line => line.to == lower and (column - column_of(seen, line.from)) * spans_away > 0
        )
      } else {
        expected.add((from, to, bridge.line_meaning(at, support)))
      }
    }
  }

  expect Set.of(seen.lines.map(line => (line.from, line.to, line.meaning))) == expected
  expect seen.lines.size == expected.size
  expect seen.lines.all(line => line.is_dashed == line.meaning.contains("with a way around"))

  // Dashed lines are drawn last, so that a solid one on the same path shows through them.
  expect seen.lines.map(line => line.is_dashed).is_sorted()
}

// A line within a column, or to the ground, is true of each span that the column stands for.
fn expect_lines_in_every_span(bridge: Model, seen: Seen) {
  pieces = Map.of(bridge.pieces, piece => (piece.name, piece))
  for line in seen.lines {
    if line.to is some(to) and column_of(seen, to) != column_of(seen, line.from) { continue }
    for offset, name in seen.tiles[line.from].names {
      lower: Text = if line.to is some(to) { seen.tiles[to].names[offset] } else { "ground" }
      expect pieces[name].supports.any(support => bridge.name_of(support) == lower)
    }
  }
}

fn expect_true_findings(bridge: Model, seen: Seen) {
  var words = if bridge.defects().is_empty() {
    "No findings are listed."
  } else {
    "What the deck depends on"
  }

  for defect in bridge.ranked() {
    words.add(" {bridge.number(defect)} {bridge.entry(defect).join(" ")}")
  }

  expect seen.findings == "{words} {caution}"
}

// Each panel on a strip has its shade for that defect, is under its own span, and covers no other.
fn expect_true_strips(bridge: Model, seen: Seen) {
  defects = bridge.ranked().filter(defect => not bridge.panels_above(defect).is_empty())
  expect seen.strips.size == defects.size
  for position, strip in seen.strips {
    defect = defects[position]
    expect strip.map(chip => "{chip.label} {chip.meaning}") == bridge.panels_above(defect)
      .map(at => "{bridge.name_of(at)} {bridge.verdict(at, defect).in_key}")

    for at, chip in strip {
      column = seen.columns[column_of(seen, tile_of(seen, chip.label))].area
      expect column.left <= chip.area.left - diagram.gutter
        and chip.area.right - diagram.gutter <= column.right
      expect at == 0 or strip[at - 1].area.right < chip.area.left
    }
  }
}

fn expect_true_picture(bridge: Model) {
  only = bridge.only_defect.map(defect => bridge.name_of(defect))
  svg = drawn(bridge.list(), only)
  expect_all_in_view(svg)
  seen = read_back(svg)
  expect_true_counts(bridge, seen)
  expect_true_tiles(bridge, seen)
  expect_true_lines(bridge, seen)
  expect_lines_in_every_span(bridge, seen)
  expect_true_findings(bridge, seen)
  expect_true_strips(bridge, seen)
}

test "all that the picture says of a bridge with repeated spans is true" (plan: Plan) {
  expect_true_picture(model.of_plan(plan))
}

test "all that the picture says of a tangled bridge is true" (seeds: Seeds) {
  expect_true_picture(model.of_seeds(seeds))
}

// The defect is picked by a number, which counts around them.
fn expect_true_page(bridge: Model, pick: u8) {
  defects = bridge.defects()
  if defects.is_empty() { return }
  expect_true_picture(Model { ..bridge, only_defect: defects[Int(pick) % defects.size] })
}

test "all that one defect's page says of a bridge with repeated spans is true" (
  plan: Plan,
  pick: u8,
) {
  expect_true_page(model.of_plan(plan), pick)
}

test "all that one defect's page says of a tangled bridge is true" (seeds: Seeds, pick: u8) {
  expect_true_page(model.of_seeds(seeds), pick)
}
