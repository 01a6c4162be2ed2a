// Places the members on a grid, with a column for each fold, in pixels from the grid's top left.
import ./bridge { Kind, MemberId, supports_of }
import ./direction { Phrases }
import ./folds { Fold }
import ./lettering
import ./packing { Wish }
import ./spans { Role }
import ./survey { Mark, Survey, folded_spans_match }

pub const name_size = 13
pub const name_height = 28  // The part of a tile that has its name. Its marks go below that.
pub const second_line_height = 16
pub const mark_size = 11
pub const mark_height = 20
pub const heading_size = 13
pub const row_gap = 48

const marks_per_line = 4
const tile_gap = 14
const column_padding = 8
const min_column_width = 170  // This leaves room beside two bearings for a pier to move over.

pub data Layout {
  columns: List<Column>,
  rows: List<Row>,
  tiles: List<Tile>,
  // Where each panel goes in a strip of deck, which is one row even if panels rest on each other.
  deck: Map<MemberId, Cell>,
}

pub data Column { fold: Fold, heading: Phrases, x: Int, width: Int }
pub data Row { kinds: List<Kind>, y: Int, height: Int }

// The box that's drawn for a member. In a fold, it stands for the same member of each span.
pub data Tile {
  members: List<MemberId>,
  label: Phrases,
  last_label: Phrases?,  // A fold's second line, which names its last member.
  column: Size,
  row: Size,
  x: Int = 0,
  width: Int,
  height: Int,
  marks: List<Mark>,
  marks_across: Int,
  mark_width: Int,
  lowest_support_row: Size,  // The ground counts as one more row.
  lanes: List<Lane> = [],
}

// A gap that's kept in a lower row for a tile's lines. Without it they'd pass behind another tile,
// and seem to rest on that one.
pub data Lane { row: Size, x: Int }

pub fn Tile.center(self) -> Int { @x + @width / 2 }

pub fn Layout.width(self) -> Int { @columns.sum(column => column.width) }

pub fn Layout.ground_y(self) -> Int {
  last = @rows[@rows.size - 1]
  last.y + last.height + row_gap
}

pub fn arrange(survey: Survey) -> Layout {
  claim is_layout_of(survey, result)

  // A tile ends higher on the page than any tile that it rests on begins.
  claim every upper in result.tiles {
    every lower in result.tiles {
      if any id in upper.members {
        any support in supports_of(survey.bridge.members[id]) { lower.members.has(support) }
      } {
        result.rows[upper.row].y + upper.height < result.rows[lower.row].y
      }
    }
  }

  var columns = List<Column>(), tiles = List<Tile>(), deck = Map<MemberId, Cell>(), x = 0
  for index, fold in survey.folds {
    invariant columns.map(column => column.fold) == survey.folds[..index]
    invariant every tile in tiles { is_tile_of(survey, tile) }
    invariant every id, member in survey.bridge.members {
      if member.span < spans_before(survey, index) {
        any tile in tiles { tile.members.has(id) }
      }
    }

    pattern = survey.spans[fold.first].pattern
    var own = List.filled_by(pattern.size, at => new_tile(survey, index, at))
    heading = heading_of(survey.bridge.span_names, fold)
    panels = own.filter(tile => survey.bridge.members[tile.members[0]].kind is :panel)
    least = max(
      lettering.width(heading.plain, heading_size) + tile_gap,
      panels.sum(tile => tile.width + tile_gap),
    )
    width = place_across(edit own, pattern, x, least)

    cells =
      share_out(panels.map(tile => tile.width), x + column_padding, width - 2 * column_padding)
    for at, panel in panels { deck[panel.members[0]] = cells[at] }

    prove every at, tile in own { stands_for(survey, index, at, tile) }
    prove every id, member in survey.bridge.members {
      if fold.first <= member.span < fold.first + fold.count {
        any tile in own { tile.members.has(id) }
      }
    } by {
      spec at = survey.spans[member.span].members.find(id) else 0
      prove own[at].members[member.span - fold.first] == id
    }

    columns.push(Column { fold, heading, x, width })
    tiles.append(own)
    x += width
  }

  Layout { columns, rows: stack_rows(survey, tiles), tiles, deck }
}

fn heading_of(span_names: [Text], fold: Fold) -> Phrases {
  if fold.count == 1 { return Phrases.of(["Span ", span_names[fold.first]]) }
  Phrases.of(["Spans ", span_names[fold.first], " to ", span_names[fold.last()]])
}

// Makes the tile for the member that's at this index in each of the column's spans.
fn new_tile(survey: Survey, column: Size, at: Size) -> Tile {
  claim stands_for(survey, column, at, result) and is_tile_of(survey, result)

  fold = survey.folds[column]
  members = survey.spans[fold.first..=fold.last()].map(span => span.members[at])
  prove every offset, id in members {
    spans.are_counterparts(survey.bridge, members[0], id)
      and survey.rows[id] == survey.rows[members[0]]
  } by {
    folded_spans_match(survey, fold, fold.first, fold.first + offset)
  }

  first = members[0]
  label = Phrases(survey.bridge.members[first].name)
  last = survey.bridge.members[members[fold.count - 1]]
  last_label: Phrases? = if fold.count == 1 { none } else { Phrases.of(["… ", last.name]) }
  label_width = max(
    lettering.width(label.plain, name_size),
    lettering.width(last_label?.plain else "", name_size),
  )

  marks = survey.shown_marks(first)
  mark_width = max(lettering.width("{survey.defects.size}", mark_size) + 12, mark_height)

  // A member that's above very many defects grows in both directions.
  marks_across = min(marks.size, max(marks_per_line, marks.size.isqrt()))
  marks_height = if marks.is_empty() {
    0
  } else {
    marks.size.ceil_div(marks_across) * mark_height + 4
  }

  Tile {
    members,
    label,
    last_label,
    column,
    row: survey.rows[first],
    width: max(max(label_width + 16, 52), marks_across * mark_width + 8),
    height: name_height + if fold.count > 1 { second_line_height } else { marks_height },
    marks,
    marks_across,
    mark_width,
    lowest_support_row: members.map(id => lowest_support_row(survey, id)).max()
      else panic("a fold has a span"),
  }
}

fn lowest_support_row(survey: Survey, id: MemberId) -> Size {
  member = survey.bridge.members[id]
  if member.is_on_ground() { return survey.row_count }
  member.supports().map(support => survey.rows[support]).max() else panic("it rests on something")
}

// A place in a row for a tile, or for a lane of a tile above. `across` runs from 0 at the left
// to 1.
type Slot { tile: Size, is_lane: Bool, width: Int, across: F64 }

// Spreads each row's tiles across a column that starts at `left`, and returns the column's width.
fn place_across(edit tiles: [Tile], pattern: [Role], left: Int, least_width: Int) -> Int {
  claim are_only_moved(old tiles, tiles)

  rows = slots_by_row(tiles, pattern)
  var inner = max(min_column_width, least_width)
  for _, slots in rows { inner = max(inner, slots.sum(slot => slot.width + tile_gap)) }

  var axes = Map<Size, Int>(), is_below_piers = false
  for row, slots in rows {
    cells = share_out(slots.map(slot => slot.width), left + column_padding, inner)
    for at, slot in slots {
      if slot.is_lane {
        tiles[slot.tile].lanes.push(Lane { row, x: cells[at].x + cells[at].width / 2 })
      } else {
        tiles[slot.tile].settle_in(cells[at], pattern[slot.tile])
      }
    }

    if is_below_piers {
      line_up(edit tiles, edit axes, pattern, slots, Cell {
        x: left + column_padding,
        width: inner,
      })
    }

    if slots.any(slot => pattern[slot.tile].kind is :pier) { is_below_piers = true }
  }

  inner + 2 * column_padding
}

// Moves a row's tiles under what they carry, and its lanes under the lines that come down to them,
// as far as there's room. `axes` keeps where each tile would have gone with room enough.
fn line_up(
  edit tiles: [Tile],
  edit axes: Map<Size, Int>,
  pattern: [Role],
  slots: [Slot],
  room: Cell,
) {
  claim are_only_moved(old tiles, tiles)

  // The tiles keep their order, and each lane goes between the two that it's nearest.
  var wishes = List<(Int, Slot, Wish)>(), furthest = room.x
  for slot in slots {
    tile = tiles[slot.tile]
    if slot.is_lane {
      center = tile.lanes.get(tile.lanes.size - 2)?.x else tile.center()
      wishes.push((center, slot, Wish { center, width: tile_gap, is_firm: true }))
    } else {
      center = axis_of(tiles, axes, pattern, slot.tile)
      axes[slot.tile] = center
      furthest = max(furthest, center)
      wishes.push((furthest, slot, Wish { center, width: tile.width + tile_gap, is_firm: false }))
    }
  }

  wishes.sort_by(each => each.0)
  for at, center in packing.pack(wishes.map(each => each.2), room.x, room.width) {
    slot = wishes[at].1
    edit tile = tiles[slot.tile]
    if slot.is_lane {
      tile.lanes[tile.lanes.size - 1].x = center
    } else {
      tile.x = center - tile.width / 2
    }
  }
}

// Where a tile's center should be. Under several columns, that's under their cap, even if they had
// to stand to one side of it. A tile that helps to carry another span stays where it is.
fn axis_of(tiles: [Tile], axes: Map<Size, Int>, pattern: [Role], at: Size) -> Int {
  places = pattern[at].carries
  if places.is_empty() or places.any(place => place.spans_away != 0) { return tiles[at].center() }

  loads = places.map(
    place => Size(
      pattern.partition_point(role => Int(role.kind) < Int(place.kind)) + place.position
    )
  )
  if loads is [load] { return tiles[load].center() }
  loads.sum(load => axes.get(load) else tiles[load].center()) / loads.size
}

// Returns the slots of each row that has tiles, from the top down and from left to right.
fn slots_by_row(tiles: [Tile], pattern: [Role]) -> Map<Size, List<Slot>> {
  top_down = List.filled_by(tiles.size, at => Size(at)).sorted_by(at => tiles[at].row)
  var rows = Map<Size, List<Slot>>(), passing = List<Slot>()
  for in_row in top_down.chunks_by(at => tiles[at].row) {
    row = tiles[in_row[0]].row
    passing.retain(slot => tiles[slot.tile].lowest_support_row > row)

    var slots = copy passing
    for at, tile in in_row {
      across = (F64(at) + 0.5) / F64(in_row.size)
      slots.push(Slot { tile, is_lane: false, width: tiles[tile].width, across })

      // An abutment keeps the room below it, or the next pier's columns would crowd its line.
      is_abutment = pattern[tile].kind is :pier and pattern[tile].rests_on.is_empty()
      width = if is_abutment { tiles[tile].width + tile_gap } else { 0 }
      passing.push(Slot { tile, is_lane: true, width, across })
    }

    rows[row] = slots.sorted_by(slot => slot.across)
  }

  rows
}

pub data Cell { x: Int, width: Int }

// Gives each item a cell that's as wide as it needs, plus an equal share of the room that's left.
fn share_out(widths: [Int], left: Int, room: Int) -> List<Cell> {
  require widths.sum(width => width + tile_gap) <= room

  spare = room - widths.sum(width => width + tile_gap)
  var cells = List<Cell>(), x = left
  for at, width in widths {
    share = spare * (at + 1) / widths.size - spare * at / widths.size
    cells.push(Cell { x: x + tile_gap / 2, width: width + share })
    x += width + share + tile_gap
  }

  cells
}

// Panels fill their cells, to look like a deck. A member that helps to carry the next span or the
// one before moves toward it, which puts a shared pier where the two meet.
fn Tile.settle_in(edit self, cell: Cell, role: Role) {
  if role.kind is :panel { @width = cell.width }

  spare = cell.width - @width
  @x = cell.x
    + match (
      role.carries.any(place => place.spans_away < 0),
      role.carries.any(place => place.spans_away > 0),
    ) {
      (true, false) => 0
      (false, true) => spare
      else => spare / 2
    }
}

fn stack_rows(survey: Survey, tiles: [Tile]) -> List<Row> {
  claim every tile in tiles {
    tile.row < result.size and tile.height <= result[tile.row].height
  }

  claim are_stacked(result)

  var rows = List.filled(survey.row_count, Row { kinds: [], y: 0, height: 0 })
  for at, tile in tiles {
    invariant every row in rows { row.height >= 0 }
    invariant every done in tiles[..at] {
      done.row < rows.size and done.height <= rows[done.row].height
    }

    edit row = rows[tile.row]
    row.kinds.push_unique(survey.bridge.members[tile.members[0]].kind)
    row.height = max(row.height, tile.height)
  }

  var y = 0
  for at, edit row in rows {
    invariant are_stacked(rows[..at]) and every done in rows[..at] { done.y + done.height < y }

    row.y = y
    y += row.height + row_gap
  }

  rows
}

// ## The claims' terms
// Whether there's a column for each fold, and each member has a tile in its own column and row.
pub spec fn is_layout_of(survey: Survey, grid: Layout) -> Bool {
  grid.columns.map(column => column.fold) == survey.folds
    and (every tile in grid.tiles { is_tile_of(survey, tile) })
    and every id in 0..survey.bridge.members.size {
      any tile in grid.tiles { tile.members.has(id) }
    }
}

// Whether a tile has one member from each span of its column, and is in the row of them all.
spec fn is_tile_of(survey: Survey, tile: Tile) -> Bool {
  tile.column < survey.folds.size
    and tile.members.size == survey.folds[tile.column].count
    and every offset, id in tile.members {
      id < survey.bridge.members.size == survey.rows.size
        and survey.bridge.members[id].span == survey.folds[tile.column].first + offset
        and survey.rows[id] == tile.row
        and spans.are_counterparts(survey.bridge, tile.members[0], id)
    }
}

spec fn are_stacked(rows: [Row]) -> Bool {
  every at, lower in rows {
    every upper in rows[..at] { upper.y + upper.height < lower.y }
  }
}

spec fn stands_for(survey: Survey, column: Size, at: Int, tile: Tile) -> Bool {
  column < survey.folds.size
    and tile.column == column
    and tile.members.size == survey.folds[column].count
    and every offset, id in tile.members {
      survey.spans.get(survey.folds[column].first + offset) is some(span)
        and span.members.get(at) == id
    }
}

spec fn spans_before(survey: Survey, column: Int) -> Int {
  if survey.folds.get(column - 1) is some(fold) { fold.first + fold.count } else { 0 }
}

spec fn are_only_moved(before: [Tile], after: [Tile]) -> Bool {
  before.size == after.size and every at, tile in after {
    tile.members == before[at].members
      and tile.column == before[at].column
      and tile.row == before[at].row
  }
}
