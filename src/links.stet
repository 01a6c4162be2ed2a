// Finds a path for the line from each tile to each thing that it rests on.
import ./bridge { Member, MemberId }
import ./layout { Layout, Tile, row_gap }
import ./routes { has_route_by }
import ./survey { Survey }

// What following a line down leads to. Later tones are drawn over earlier ones.
pub type Tone =
  | plain       // The line is from a member that isn't above a defect.
  | to_defect   // Every route this way meets a defect.
  | both        // Some routes this way meet a defect, and some don't.
  | way_around  // No route this way meets a defect.

pub data Point { x: Int, y: Int }

// `from` and `to` are indexes in the layout's tiles, and `to` is none for the ground. The path goes
// down all the way, and only moves sideways between rows.
pub data Link { from: Size, to: Size?, tone: Tone, path: List<Point> }

pub fn connect(survey: Survey, grid: Layout) -> List<Link> {
  members = survey.bridge.members
  var tile_of = List<Size>.filled(members.size, 0)
  for at, tile in grid.tiles {
    for id in tile.members { tile_of[id] = at }
  }

  var links = List<Link>()
  for from, tile in grid.tiles {
    var targets = Map<Size?, Tone>()
    for id in tile.members {
      if members[id].is_on_ground { targets[none] = tone(survey, id, none) }
      for support in members[id].supports {
        // Between two spans of one fold, the lines at the fold's edge stand for this one. Drawn
        // inside the column, it would look like a support in the member's own span.
        is_repeat = members[support].span != members[id].span
          and grid.tiles[tile_of[support]].column == tile.column
        if not is_repeat { targets[tile_of[support]] = tone(survey, id, support) }
      }
    }

    for to, line_tone in targets {
      links.push(Link { from, to, tone: line_tone, path: path(grid, tile, to) })
    }
  }

  links
}

fn tone(survey: Survey, id: MemberId, support: MemberId?) -> Tone {
  proved require is_listed(survey.bridge.members, id, support)
  claim is_tone_of(survey.bridge.members, id, support, result)

  proof routes.overall_mark_follows_routes(survey.bridge, survey.exposures, id)
  prove if support is none { routes.is_route(survey.bridge.members, id, []) }
  if survey.exposures[id].dependence() is none { return :plain }

  below = support else return :way_around
  proof routes.overall_mark_follows_routes(survey.bridge, survey.exposures, below)
  proof routes.routes_by_support(survey.bridge, id, below)
  if survey.bridge.members[below].is_damaged() { return :to_defect }
  match survey.exposures[below].dependence() {
    none => :way_around
    some(:other_route) => :both
    some(:other_routes_damaged | :sole) => :to_defect
  }
}

fn path(grid: Layout, tile: Tile, to: Size?) -> List<Point> {
  var points: List<Point> = [Point { x: tile.center(), y: grid.rows[tile.row].y + tile.height }]
  end_row = if to is some(at) { grid.tiles[at].row } else { grid.rows.size }
  for lane in tile.lanes {
    if lane.row < end_row {
      cross_gap(edit points, Point { x: lane.x, y: grid.rows[lane.row].y })
    }
  }

  end = match to {
    some(at) => Point { x: grid.tiles[at].center(), y: grid.rows[end_row].y }
    none => Point { x: points[points.size - 1].x, y: grid.ground_y() }
  }

  cross_gap(edit points, end)
  points
}

// Goes straight down to the gap above a row, and across that to a point at the top of the row.
fn cross_gap(edit points: List<Point>, end: Point) {
  last = points[points.size - 1]
  if last.x != end.x and last.y < end.y - row_gap {
    points.push(Point { x: last.x, y: end.y - row_gap })
  }

  points.push(end)
}

// ## The claims' terms
// Whether the list says that a member rests on this support, which is none for the ground.
spec fn is_listed(members: [Member], id: MemberId, support: MemberId?) -> Bool {
  id < members.size and match support {
    some(below) => members[id].supports.has(below)
    none => members[id].is_on_ground
  }
}

// Whether what the key says of this tone is true of the routes from a member by way of a support.
spec fn is_tone_of(members: [Member], id: MemberId, support: MemberId?, line_tone: Tone) -> Bool {
  is_above_defect = routes.has_damaged_route(members, id)
  some_meet_defect = has_route_by(members, id, support, meets_defect: true)
  some_are_clear = has_route_by(members, id, support, meets_defect: false)
  match line_tone {
    :plain => not is_above_defect
    :to_defect => is_above_defect and some_meet_defect and not some_are_clear
    :both => is_above_defect and some_meet_defect and some_are_clear
    :way_around => is_above_defect and not some_meet_defect and some_are_clear
  }
}
