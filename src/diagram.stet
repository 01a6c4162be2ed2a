// Draws the grid of members, with the spans' headings above it and the ground below.
import markup
import unicode
import ./bridge { Member }
import ./direction { Phrases }
import ./ink { Rect }
import ./layout {
  Column, Layout, Row, Tile, heading_size, mark_height, mark_size, name_height, name_size,
}
import ./links { Link, Tone }
import ./survey { Survey }

pub const gutter = 104  // The room at the left for the rows' names.

const heading_height = 62
const ground_height = 24

pub fn height(grid: Layout) -> Int { heading_height + grid.ground_y() + ground_height }

pub fn draw(survey: Survey, grid: Layout) -> Html {
  proved require layout.is_layout_of(survey, grid)

  var parts = List<Html>()
  for column in grid.columns { parts.push(draw_column(column, grid.ground_y())) }
  for row in grid.rows { parts.push(draw_row_name(row)) }
  parts.push(draw_ground(grid))

  // Where lines share a path, the dashed ones go on top, so that both can be seen.
  all_links = links.connect(survey, grid)
  for tone in Tone.all {
    for link in all_links {
      if link.tone == tone { parts.push(draw_link(link)) }
    }
  }

  for tile in grid.tiles { parts.push(draw_tile(survey, tile, grid.rows[tile.row].y)) }
  ink.moved(gutter, heading_height, parts)
}

fn draw_column(column: Column, ground_y: Int) -> Html {
  band = Rect {
    x: column.x + 2,
    y: -heading_height,
    width: column.width - 4,
    height: heading_height + ground_y,
  }

  heading = ink.centered(Rect { ..band, height: 30 }, column.heading, heading_size, ink.dark)
  pill = Rect { x: band.x + band.width / 2 - 60, y: band.y + 27, width: 120, height: 18 }
  count: Html = if column.fold.count == 1 {
    ""
  } else {
    label = Phrases("× {column.fold.count.with_commas()} alike")
    "{ink.box(pill, ink.muted, radius: 9)}{ink.centered(pill, label, 12, "#fff")}"
  }

  "<g class=\"column\">{ink.box(band, ink.faint, radius: 0)}{ink.bold("{heading}{count}")}</g>\n"
}

fn draw_row_name(row: Row) -> Html {
  var names = List<Html>()
  for at, kind in row.kinds {
    name = Phrases(unicode.upper(kind.plural))
    names.push(ink.text(-gutter, row.y + 18 + 15 * at, name, 11, ink.muted))
  }

  "{names}\n"
}

fn draw_ground(grid: Layout) -> Html {
  y = grid.ground_y()
  soil = ink.box(Rect { x: 0, y, width: grid.width(), height: ground_height }, "#e2d8c6", radius: 0)
  surface = ink.box(Rect { x: 0, y, width: grid.width(), height: 3 }, "#85755a", radius: 0)
  "{soil}{surface}{ink.text(-gutter, y + 16, Phrases("GROUND"), 11, ink.muted)}\n"
}

fn draw_link(link: Link) -> Html {
  var steps = "M{link.path[0].x} {link.path[0].y}"
  for at in 1..link.path.size {
    (from, to) = (link.path[at - 1], link.path[at])
    middle = (from.y + to.y) / 2
    steps.add(
      if from.x == to.x { "V{to.y}" } else { "C{from.x} {middle} {to.x} {middle} {to.x} {to.y}" }
    )
  }

  "{ink.line(link.tone, steps)}\n"
}

fn draw_tile(survey: Survey, tile: Tile, y: Int) -> Html {
  // The first member speaks for a fold, in which the groups match and nothing is shaded or damaged.
  id = tile.members[0]
  look = ink.shade(survey.shown_dependence(id))
  whole = Rect { x: tile.x, y, width: tile.width, height: tile.height }
  top = Rect { ..whole, height: name_height }

  var parts = List<Html>()
  if tile.last_label is some(last_label) {
    for step in [6, 3, 0] {
      parts.push(ink.box(Rect { ..whole, x: whole.x + step, y: y - step }, look.fill, look.outline))
    }

    parts.push(ink.centered(top, tile.label, name_size, look.lettering))
    second_line = Rect { ..top, y: y + layout.second_line_height }
    parts.push(ink.centered(second_line, last_label, name_size, look.lettering))
  } else {
    if tile.height > name_height { parts.push(ink.box(whole, "#fff", look.outline)) }
    parts.push(ink.chip(top, look, tile.label, name_size))
    parts.append(draw_marks(tile, y + name_height))
  }

  // The sign hangs where the member's lines begin.
  if survey.bridge.members[id].has_and() {
    parts.push(ink.and_sign(tile.center(), y + tile.height + 7))
  }

  if survey.shown_number(id) is some(number) {
    parts.push("{ink.damage_frame(whole)}{ink.defect_disc(whole.x, y - 3, number)}")
  }

  "<g class=\"member {look.name}\">{ink.tooltip(tooltip(survey, tile))}{parts}</g>\n"
}

// Draws the number of each shown defect that the member is above, shaded by how it depends on it.
fn draw_marks(tile: Tile, top: Int) -> List<Html> {
  left = tile.center() - tile.marks_across * tile.mark_width / 2
  var chips = List<Html>()
  for at, mark in tile.marks {
    place = Rect {
      x: left + at % tile.marks_across * tile.mark_width + 1,
      y: top + at / tile.marks_across * mark_height + 3,
      width: tile.mark_width - 2,
      height: mark_height - 3,
    }

    number = Phrases("{mark.number}")
    chips.push(ink.chip(place, ink.shade(mark.dependence), number, mark_size, radius: 8))
  }

  chips
}

// Names each member that the tile stands for, and what it rests on.
fn tooltip(survey: Survey, tile: Tile) -> Phrases {
  members = survey.bridge.members
  var line = Phrases("")
  for at, id in tile.members {
    if at > 0 { line.add("; ") }
    line.add(members[id].name)
    line.add(" on ")
    add_supports(edit line, members, members[id])
  }

  line
}

// Adds "A, B", or for a member that has several groups, "(A or B) and C".
fn add_supports(edit line: Phrases, members: [Member], member: Member) {
  for at, group in member.groups {
    if at > 0 { line.add(" and ") }
    var names = group.supports.map(support => members[support].name)
    if group.has_ground { names.push("ground") }
    if member.has_and() and names.size > 1 {
      line.add("(")
      line.add_separated(names, " or ")
      line.add(")")
    } else {
      line.add_separated(names, ", ")
    }
  }
}
