// Finds a path for the line from each tile to each thing that it rests on.
import ./bridge { Member, MemberId, supports_of }
import ./layout { Layout, Tile, row_gap }
import ./routes { has_route_by, has_route_by_through }
import ./survey { Survey }

// What following a line down leads to. Later tones are drawn over earlier ones.
pub type Tone =
  | plain       // No route this way meets a shown defect, and it's no way around.
  | to_defect   // Every route this way meets a shown defect.
  | both        // Some routes this way meet a shown defect, and some don't.
  | way_around  // No route this way meets a defect, shown or not, and the member is yellow.

pub data Point { x: Int, y: Int }

// `from` and `to` are indexes in the layout's tiles, and `to` is none for the ground. The path goes
// down all the way, and only moves sideways between rows.
pub data Link { from: Size, to: Size?, tone: Tone, path: List<Point> }

pub fn connect(survey: Survey, grid: Layout) -> List<Link> {
  proved require layout.is_layout_of(survey, grid)

  // Each line is a listed connection, in the tone for its routes.
  claim every link in result { is_true_line(survey, grid, link.from, link.to, link.tone) }

  // Each listed connection has a line, unless it's between two spans of one fold.
  claim every from in 0..grid.tiles.size { has_its_lines(survey, grid, from, result) }

  // A dashed line only comes from a member that's held with every defect taken away.
  claim every link in result {
    if link.tone is :way_around {
      every id in grid.tiles[link.from].members {
        routes.is_held(survey.bridge.members, id, :every_defect)
      }
    }
  } by {
    if link.tone is :way_around { dashed_line_starts_held(survey, grid, link.from, link.to) }
  }

  // A dashed line never leads to a damaged member, or to one that's above a defect.
  claim every link in result {
    if link.tone is :way_around and link.to is some(to) {
      every id in grid.tiles[to].members { is_clear(survey.bridge.members, id) }
    }
  } by {
    if link.tone is :way_around and link.to is some(to) {
      dashed_line_ends_clear(survey, grid, link.from, to)
    }
  }

  tile_of = tile_of_each(survey, grid)
  var links = List<Link>()
  for from, tile in grid.tiles {
    invariant every link in links { is_true_line(survey, grid, link.from, link.to, link.tone) }
    invariant every done in 0..from { has_its_lines(survey, grid, done, links) }

    targets = targets_of(survey, grid, tile_of, from)
    own = targets.map((to, line_tone) => Link {
      from,
      to,
      tone: line_tone,
      path: path(grid, tile, to),
    })

    prove every to, _ in targets {
      any link in own { link.from == from and link.to == to }
    }

    prove has_its_lines(survey, grid, from, own)
    prove every done in 0..=from { has_its_lines(survey, grid, done, links + own) } by {
      more_links_keep_lines(survey, grid, done, links, own)
    }

    links.append(own)
  }

  links
}

// Returns the index of each member's tile, by its id.
fn tile_of_each(survey: Survey, grid: Layout) -> List<Size> {
  proved require layout.is_layout_of(survey, grid)
  claim are_tiles_of_each(survey, grid, result)

  var tile_of = List<Size>.filled(survey.bridge.members.size, 0)
  for at, tile in grid.tiles {
    for id in tile.members {
      invariant tile_of.size == survey.bridge.members.size and every done in grid.tiles[..at] {
        every other in done.members { is_end(grid, tile_of[other], other) }
      }

      tile_of[id] = at
    }
  }

  tile_of
}

// Returns the tiles that one tile has a line to, and each line's tone.
fn targets_of(survey: Survey, grid: Layout, tile_of: [Size], from: Size) -> Map<Size?, Tone> {
  proved require layout.is_layout_of(survey, grid),
    are_tiles_of_each(survey, grid, tile_of),
    from < grid.tiles.size
  claim every to, line_tone in result { is_true_line(survey, grid, from, to, line_tone) }
  claim every id in grid.tiles[from].members { are_targets_for(survey, tile_of, id, result) }

  members = survey.bridge.members
  tile = grid.tiles[from]
  var targets = Map<Size?, Tone>()
  for offset, id in tile.members {
    invariant every done in tile.members[..offset] {
      are_targets_for(survey, tile_of, done, targets)
    }

    if members[id].is_on_ground() { targets[none] = tone(survey, id, none) }
    for at, support in members[id].supports() {
      invariant every done in tile.members[..offset] {
        are_targets_for(survey, tile_of, done, targets)
      }

      invariant if members[id].is_on_ground() { targets.has(none) }
      invariant every done in supports_of(members[id])[..at] {
        targets.has(tile_of[done]) or is_within_fold(survey, id, done)
      }

      // Between two spans of one fold, the lines at the fold's edge stand for this one. Drawn
      // inside the column, it would look like a support in the member's own span.
      is_repeat = members[support].span != members[id].span
        and grid.tiles[tile_of[support]].column == tile.column
      if not is_repeat { targets[tile_of[support]] = tone(survey, id, support) }
    }
  }

  targets
}

fn tone(survey: Survey, id: MemberId, support: MemberId?) -> Tone {
  proved require is_listed(survey.bridge.members, id, support)
  claim is_tone_of(survey, id, support, result) by {
    routes.overall_mark_follows_routes(survey.bridge, survey.exposures, id)
    prove if support is none { routes.is_route(survey.bridge.members, id, []) }
    if support is some(below) {
      routes.overall_mark_follows_routes(survey.bridge, survey.exposures, below)
      routes.routes_by_support(survey.bridge, id, below)
      if survey.only_defect is some(defect) {
        routes.routes_by_support_through(survey.bridge, id, below, defect)
      }
    }
  }

  if support is some(below) {
    match survey.share_meeting_shown(below) {
      :every_route => return :to_defect
      :some_routes => return :both
      :no_route => if not survey.is_clear(below) { return :plain }
    }
  }

  if survey.shown_dependence(id) is some(:other_route) { :way_around } else { :plain }
}

fn path(grid: Layout, tile: Tile, to: Size?) -> List<Point> {
  var points: List<Point> = [Point { x: tile.center(), y: grid.rows[tile.row].y + tile.height }]
  end_row = if to is some(at) { grid.tiles[at].row } else { grid.rows.size }
  for lane in tile.lanes {
    if lane.row < end_row {
      cross_gap(edit points, Point { x: lane.x, y: grid.rows[lane.row].y })
    }
  }

  end = match to {
    some(at) => Point { x: grid.tiles[at].center(), y: grid.rows[end_row].y }
    none => Point { x: points[points.size - 1].x, y: grid.ground_y() }
  }

  cross_gap(edit points, end)
  points
}

// Goes straight down to the gap above a row, and across that to a point at the top of the row.
fn cross_gap(edit points: List<Point>, end: Point) {
  last = points[points.size - 1]
  if last.x != end.x and last.y < end.y - row_gap {
    points.push(Point { x: last.x, y: end.y - row_gap })
  }

  points.push(end)
}

// ## The claims' terms
// Whether the list says that a member rests on this support, which is none for the ground.
spec fn is_listed(members: [Member], id: MemberId, support: MemberId?) -> Bool {
  id < members.size and match support {
    some(below) => supports_of(members[id]).has(below)
    none => members[id].is_on_ground()
  }
}

// Whether what the key says of this tone is true of the routes from a member by way of a support.
spec fn is_tone_of(survey: Survey, id: MemberId, support: MemberId?, line_tone: Tone) -> Bool {
  match survey.only_defect {
    some(defect) => is_tone_for_one(survey.bridge.members, id, support, defect, line_tone)
    none => is_tone_for_all(survey.bridge.members, id, support, line_tone)
  }
}

spec fn is_tone_for_all(
  members: [Member],
  id: MemberId,
  support: MemberId?,
  line_tone: Tone,
) -> Bool {
  is_above_defect = routes.has_damaged_route(members, id)
  is_yellow = is_above_defect and routes.is_held(members, id, :every_defect)
  some_meet_defect = has_route_by(members, id, support, meets_defect: true)
  some_are_clear = has_route_by(members, id, support, meets_defect: false)
  match line_tone {
    :plain => not is_yellow and not some_meet_defect and some_are_clear
    :to_defect => is_above_defect and some_meet_defect and not some_are_clear
    :both => is_above_defect and some_meet_defect and some_are_clear
    :way_around => is_yellow and not some_meet_defect and some_are_clear
  }
}

spec fn is_tone_for_one(
  members: [Member],
  id: MemberId,
  support: MemberId?,
  defect: MemberId,
  line_tone: Tone,
) -> Bool {
  is_way_around = routes.has_route_through(members, id, defect)
    and is_tone_for_all(members, id, support, :way_around)
  some_meet_it = has_route_by_through(members, id, support, defect, meets_it: true)
  some_miss_it = has_route_by_through(members, id, support, defect, meets_it: false)
  match line_tone {
    :plain => not is_way_around and not some_meet_it and some_miss_it
    :to_defect => some_meet_it and not some_miss_it
    :both => some_meet_it and some_miss_it
    :way_around => is_way_around
  }
}

// Whether a line that ends at this tile stands for this member. Both are none for the ground.
spec fn is_end(grid: Layout, tile: Size?, member: MemberId?) -> Bool {
  match (tile, member) {
    (some(at), some(id)) => at < grid.tiles.size and grid.tiles[at].members.has(id)
    (none, none) => true
    else => false
  }
}

spec fn is_true_line(survey: Survey, grid: Layout, from: Size, to: Size?, line_tone: Tone) -> Bool {
  from < grid.tiles.size and any id in grid.tiles[from].members {
    any support: MemberId? {
      is_listed(survey.bridge.members, id, support)
        and is_end(grid, to, support)
        and is_tone_of(survey, id, support, line_tone)
    }
  }
}

spec fn has_its_lines(survey: Survey, grid: Layout, from: Int, links: [Link]) -> Bool {
  0 <= from < grid.tiles.size and every id in grid.tiles[from].members {
    id < survey.bridge.members.size
      and (if survey.bridge.members[id].is_on_ground() {
        any link in links { link.from == from and link.to is none }
      })
      and every support in supports_of(survey.bridge.members[id]) {
        is_within_fold(survey, id, support)
          or any link in links { link.from == from and is_end(grid, link.to, support) }
      }
  }
}

// Whether these members are in different spans of one fold.
spec fn is_within_fold(survey: Survey, a: MemberId, b: MemberId) -> Bool {
  members = survey.bridge.members
  a < members.size
    and b < members.size
    and members[a].span != members[b].span
    and any fold in survey.folds {
      fold.first <= members[a].span < fold.first + fold.count
        and fold.first <= members[b].span < fold.first + fold.count
    }
}

spec fn is_clear(members: [Member], id: MemberId) -> Bool {
  not routes.is_defect(members, id) and not routes.has_damaged_route(members, id)
}

// ## The proof
spec fn are_tiles_of_each(survey: Survey, grid: Layout, tile_of: [Size]) -> Bool {
  tile_of.size == survey.bridge.members.size and every id, at in tile_of { is_end(grid, at, id) }
}

spec fn are_targets_for(
  survey: Survey,
  tile_of: [Size],
  id: MemberId,
  targets: Map<Size?, Tone>,
) -> Bool {
  id < survey.bridge.members.size == tile_of.size
    and (if survey.bridge.members[id].is_on_ground() { targets.has(none) })
    and every support in supports_of(survey.bridge.members[id]) {
      targets.has(tile_of[support]) or is_within_fold(survey, id, support)
    }
}

proof fn dashed_line_starts_held(survey: Survey, grid: Layout, from: Size, to: Size?) {
  require layout.is_layout_of(survey, grid), is_true_line(survey, grid, from, to, :way_around)
  claim from < grid.tiles.size
  claim every id in grid.tiles[from].members {
    routes.is_held(survey.bridge.members, id, :every_defect)
  } by {
    routes.overall_mark_follows_routes(survey.bridge, survey.exposures, id)
  }
}

proof fn dashed_line_ends_clear(survey: Survey, grid: Layout, from: Size, to: Size) {
  require layout.is_layout_of(survey, grid), is_true_line(survey, grid, from, to, :way_around)
  claim to < grid.tiles.size
  claim every id in grid.tiles[to].members { is_clear(survey.bridge.members, id) } by {
    routes.overall_mark_follows_routes(survey.bridge, survey.exposures, id)
    prove every upper in grid.tiles[from].members {
      if supports_of(survey.bridge.members[upper]).has(id)
          and is_tone_of(survey, upper, id, :way_around) {
        is_clear(survey.bridge.members, id)
      }
    } by {
      routes.routes_by_support(survey.bridge, upper, id)
    }
  }
}

proof fn more_links_keep_lines(survey: Survey, grid: Layout, from: Int, a: [Link], b: [Link]) {
  require has_its_lines(survey, grid, from, a) or has_its_lines(survey, grid, from, b)
  claim has_its_lines(survey, grid, from, a + b)
}
