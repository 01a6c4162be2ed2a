// Reads an SVG back as a person would: by its shapes, its words and its key.
import ./lettering
import ./wording

// A tag with its attributes, and the text that follows it.
data Element { tag: Text, text: Text }

fn elements(source: Str) -> List<Element> {
  source.split('<').filter_map(piece => {
    (tag, text) = piece.cut('>')
    Element { tag, text: (try text).trim().replace("&#39;", "'") }
  })
}

fn Element.has_name(self, name: Str) -> Bool { @tag.cut(' ').0 == name }

fn Element.get(self, attribute: Str) -> Text {
  (_, some(rest)) = @tag.cut_text(" {attribute}=\"") else return ""
  rest.cut('"').0
}

fn Element.number(self, attribute: Str) -> Int {
  @get(attribute).to_int() else panic("{attribute} isn't a number in {@tag}")
}

pub data Area { left: Int, top: Int, right: Int, bottom: Int }

pub fn Area.encloses(self, other: Area) -> Bool {
  @left <= other.left and @top <= other.top and other.right <= @right and other.bottom <= @bottom
}

pub fn Area.overlaps(self, other: Area) -> Bool {
  @left < other.right and other.left < @right and @top < other.bottom and other.top < @bottom
}

fn Element.area(self) -> Area {
  (left, top) = (@number("x"), @number("y"))
  Area { left, top, right: left + @number("width"), bottom: top + @number("height") }
}

// A shaded box with a word in it. `meaning` is what the key says of its color.
pub data Chip { area: Area, label: Text, meaning: Text }

pub data SeenColumn { area: Area, heading: Text, count: Text? }

pub data SeenTile {
  tooltip: Text,
  names: List<Text>,  // These are from the tooltip.
  shade: Text,        // This is from the group's class.
  area: Area,
  face: Chip,
  last_label: Text?,
  marks: List<Chip>,
  sign: Chip?,
  has_frame: Bool,
  number: Text?,
}

// `from` and `to` are the tiles that a line touches, and `to` is none for the ground.
pub data SeenLine { from: Int, to: Int?, meaning: Text, is_dashed: Bool }

pub data Seen {
  title: Text,
  inventory: Text,
  notice: Text?,  // The bold line under the inventory.
  columns: List<SeenColumn>,
  tiles: List<SeenTile>,
  lines: List<SeenLine>,
  findings: Text,  // All the words from that section's heading down, except on the strips.
  strips: List<List<Chip>>,
  foot: List<Text>,  // Each piece of text from that heading down, with those on the strips.
}

pub fn Seen.names_shaded(self, shade: Str) -> List<Text> {
  @tiles.filter(tile => tile.shade == shade).flat_map(tile => tile.names).sorted()
}

// Each entry's number, its lines and the names on its strip, in order.
pub fn Seen.entry_texts(self) -> List<Text> {
  expect @foot.first() == "What the deck depends on" and @foot.last() == wording.caution
  @foot[1..@foot.size - 1]
}

pub fn read_back(svg: Str) -> Seen {
  (head, some(rest)) = svg.cut_text("<g class=\"column\">") else panic("there's no column")
  key = read_key(rest)
  tiles = drawn_as(svg, "member").map(source => read_tile(source, key))
  ground = first_area(line_with(svg, ">GROUND<")).top
  (_, some(from_key)) = svg.cut_text(">Not above ") else panic("there's no key")
  (_, some(foot)) = from_key.cut_text("<g font-weight=\"bold\">") else panic("no heading follows")
  headings = head.split_text("<g font-weight=\"bold\">").list()
  Seen {
    title: texts(headings[1])[0],
    inventory: texts(headings[1])[1..].join(" "),
    notice: headings.get(2).map(source => texts(source).join(" ")),
    columns: drawn_as(svg, "column").map(source => read_column(source)),
    tiles,
    lines: svg.lines()
      .filter(line => line.starts_with("<path"))
      .map(source => read_line(source, key, tiles, ground)),
    findings: foot.lines()
      .filter(line => not line.starts_with("<g class=\"deck"))
      .flat_map(line => texts(line))
      .join(" "),
    strips: drawn_as(svg, "deck").map(source => chips(source, key)),
    foot: texts(foot),
  }
}

// Nothing is cut off at the picture's edge, or drawn over another section or a line of prose.
pub fn expect_all_in_view(svg: Str) {
  (whole, shapes) = read_page(svg)
  for at, shape in shapes {
    expect whole.encloses(shape.area)
    expect shapes[..at].all(other => {
      (shape.section is not none and other.section == shape.section)
        or not other.area.overlaps(shape.area)
    })
  }
}

// Where a box or a line of text is on the page. `section` is the same for all that's in one
// section's group, and is none for prose.
data Shape { area: Area, section: Int? }

// Returns the area of the whole picture, and each shape on it apart from its background.
fn read_page(svg: Str) -> (Area, List<Shape>) {
  all = elements(svg)
  page = Area { left: 0, top: 0, right: all[0].number("width"), bottom: all[0].number("height") }

  // This has the index and the origin of each group that's open. The first has the margin.
  var open = List<(Int, Int, Int)>(), shapes = List<Shape>()
  for at, element in all {
    (_, x, y) = open.last() else (0, 0, 0)
    if element.has_name("g") {
      (right, down) = element.shift()
      open.push((at, x + right, y + down))
    } else if element.has_name("/g") {
      _ = open.pop()
    } else if not open.is_empty() and element.extent() is some(area) {
      shapes.push(Shape {
        area: Area {
          left: area.left + x,
          top: area.top + y,
          right: area.right + x,
          bottom: area.bottom + y,
        },
        section: open[1..].map(group => group.0).first_where(index => all[index].is_moved()),
      })
    }
  }

  (page, shapes)
}

fn Element.is_moved(self) -> Bool { not @get("transform").is_empty() }

fn Element.shift(self) -> (Int, Int) {
  if not @is_moved() { return (0, 0) }
  numbers = @get("transform")
    .trim_prefix("translate(")
    .trim_suffix(")")
    .words()
    .map(word => word.to_int() else panic("{word} isn't a number"))
  (numbers[0], numbers[1])
}

fn Element.extent(self) -> Area? {
  if @has_name("rect") { return @area() }
  if not @has_name("text") { return none }
  (size, baseline) = (@number("font-size"), @number("y"))
  width = lettering.width(@text, size)
  left = @number("x") - if @get("text-anchor") == "middle" { width / 2 } else { 0 }
  Area { left, top: baseline - size, right: left + width, bottom: baseline }
}

// Returns the SVG's groups that have this class, each of which is on a line of its own.
fn drawn_as(svg: Str, class: Str) -> List<Text> {
  svg.lines().filter(line => line.starts_with("<g class=\"{class}")).map(line => "{line}")
}

fn line_with(svg: Str, words: Str) -> Text {
  svg.lines().first_where(line => line.contains(words)) else panic("no line has {words}")
}

fn texts(source: Str) -> List<Text> {
  elements(source).filter(each => each.has_name("text")).map(each => each.text)
}

// The words beside each of the key's samples, by the sample's look.
type Key = Map<Text, Text>

fn Element.look(self) -> Text {
  if @has_name("path") { "{@get("stroke")} {@get("stroke-dasharray")}" } else { @get("fill") }
}

fn read_key(svg: Str) -> Key {
  all = elements(line_with(svg, ">Not above "))
  var key = Key()
  for at, sample in all {
    if not (sample.has_name("rect") or sample.has_name("path")) { continue }
    expect not key.has(sample.look())

    // A sign has a letter of its own, in the middle of its box.
    words = all[at..].first_where(each => each.has_name("text") and each.get("text-anchor") == "")
    key[sample.look()] = words?.text else panic("a sample has no words")
  }

  key
}

// Returns each box that has a word on it.
fn chips(source: Str, key: Key) -> List<Chip> {
  all = elements(source)
  var found = List<Chip>()
  for at in 1..all.size {
    (box, word) = (all[at - 1], all[at])
    if box.has_name("rect") and word.has_name("text") {
      found.push(Chip { area: box.area(), label: word.text, meaning: key[box.look()] })
    }
  }

  found
}

fn first_area(source: Str) -> Area {
  (elements(source).first_where(each => each.has_name("rect")) else panic("it has no box")).area()
}

fn read_column(source: Str) -> SeenColumn {
  words = texts(source)
  SeenColumn { area: first_area(source), heading: words[0], count: words.get(1) }
}

fn read_tile(source: Str, key: Key) -> SeenTile {
  (unframed, frame) = source.cut_text("<g stroke-width=\"3\">")
  (body, sign) = unframed.cut_text("<g class=\"and\">")
  all = chips(body, key)
  tooltip = elements(body)[1].text
  SeenTile {
    tooltip,
    names: tooltip.split(';').map(entry => "{entry.trim().cut(' ').0}"),
    shade: elements(body)[0].get("class").trim_prefix("member "),
    // A fold's face is on top of a stack of boxes, and any other tile's marks hang below its face.
    area: Area { ..all[0].area, bottom: max(all[0].area.bottom, first_area(body).bottom) },
    face: all[0],
    last_label: texts(body).first_where(text => text.starts_with("…")),
    marks: all[1..],
    sign: chips(sign else "", key).first(),
    has_frame: frame is not none,
    number: texts(frame else "").first(),
  }
}

fn read_line(source: Str, key: Key, tiles: [SeenTile], ground: Int) -> SeenLine {
  path = elements(source)[0]

  // A V step has only a y, and each other step ends with its x and y.
  var points = List<(Int, Int)>()
  for step in path.get("d").replace("V", ";").replace("C", ";").trim_prefix("M").split(';') {
    numbers = step.split(' ').map(word => word.to_int() else panic("{word} isn't a number"))
    x = numbers.get(numbers.size - 2) else points[points.size - 1].0
    points.push((x, numbers[numbers.size - 1]))
  }

  ((from_x, from_y), (to_x, to_y)) = (points[0], points[points.size - 1])
  from = tiles.find_where(
    tile => tile.area.bottom == from_y and tile.area.left < from_x < tile.area.right
  ) else panic("a line begins at no tile")
  to = tiles.find_where(tile => tile.area.top == to_y and tile.area.left < to_x < tile.area.right)
  expect to is not none or to_y == ground
  SeenLine {
    from,
    to,
    meaning: key[path.look()],
    is_dashed: path.get("stroke-dasharray") != "none",
  }
}
