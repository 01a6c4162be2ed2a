import ./samples { Seeds, surveyed, tangle, viaduct }

fn expect_tidy(list: Str) {
  survey = surveyed(list)
  layout = arrange(survey)
  expect layout.tiles.flat_map(tile => tile.members).sorted()
    == List.filled_by(survey.bridge.members.size, id => Size(id))

  for at, tile in layout.tiles {
    column = layout.columns[tile.column]
    expect column.x < tile.x and tile.x + tile.width < column.x + column.width
    expect tile.height <= layout.rows[tile.row].height
    for id in tile.members {
      expect column.fold.first <= survey.bridge.members[id].span <= column.fold.last()
      expect survey.rows[id] == tile.row
    }

    for other in layout.tiles[..at] {
      expect other.row != tile.row or other.x + other.width < tile.x
    }
  }
}

test "each member has one tile, in its span and row, and no tiles overlap" (seeds: Seeds) {
  expect_tidy(tangle(seeds))
}

test "each member of a folded viaduct has one tile, in its span and row, and no tiles overlap" {
  expect_tidy(viaduct(12, [each("P0", "P5", "L12")]))
}

test "a fold's tiles and heading name its first and last" {
  layout = arrange(surveyed(viaduct(6)))
  expect layout.columns.map(column => column.heading.plain) == ["Span 1", "Spans 2 to 5", "Span 6"]
  expect layout.tiles
      .filter(tile => tile.column == 1)
      .map(tile => "{tile.label.plain} {tile.last_label?.plain else ""}")
    == ["D2 … D5", "G2 … G5", "L2 … L5", "R2 … R5", "P2 … P5"]
}

test "a shared pier stands between the bearings that it carries" {
  tiles = arrange(surveyed(viaduct(2))).tiles
  centers = Map.of(tiles, tile => (tile.label.plain, tile.center()))
  expect centers["R1"] < centers["P1"] < centers["L2"]
}

test "a strip of deck lines up with the panels above it" {
  layout = arrange(surveyed(viaduct(5, ["G3"])))
  for tile in layout.tiles {
    if tile.row == 0 {
      expect layout.deck[tile.members[0]] == Cell { x: tile.x, width: tile.width }
    }
  }
}

// Two spans, which share a cap on some columns and a footing. The cap is listed with one of them.
// The footing's name is short, since a box that's wider than the cap has no room to be centered.
fn shared_cap(column_count: Int, girder_count: Int, cap_span: Int) -> Text {
  var list = ""
  for span in 1..=2 {
    list.add("span {span}\n")
    (west, east) = if span == 1 { ("West", "Cap") } else { ("Cap", "East") }
    for n in 0..girder_count {
      list.add("beam G{span}{n} on W{span}{n} and E{span}{n}\n")
      list.add("bearing W{span}{n} on {west}\nbearing E{span}{n} on {east}\n")
    }

    if span == 1 { list.add("pier West on ground\n") }
    if span == cap_span {
      columns = List.filled_by(column_count, n => "C{n}")
      list.add("pier Cap on {columns.join(" ")}\npier F on ground\n")
      for column in columns { list.add("pier {column} on F\n") }
    }

    if span == 2 { list.add("pier East on ground\n") }
  }

  list
}

test "a shared pier's columns and footing are under their cap, and an abutment's line is straight" {
  column_count = each(1..=3)
  list = shared_cap(column_count, girder_count: each(1..=4), cap_span: each(1, 2))
  expect_tidy(list)
  tiles = Map.of(arrange(surveyed(list)).tiles, tile => (tile.label.plain, tile))
  expect tiles["F"].center() == tiles["Cap"].center()

  // The cap is at its span's edge, so one column is right under it and the rest are close beside.
  centers = List.filled_by(column_count, n => tiles["C{n}"].center())
  expect centers.has(tiles["Cap"].center())
  for n in 1..column_count {
    expect centers[n] - centers[n - 1] == tiles["C0"].width + tile_gap
  }

  for name in ["West", "East"] {
    expect tiles[name].lanes.all(lane => lane.x == tiles[name].center())
  }
}

test "with room on both sides, columns are centered under their cap, and each has its own footing" {
  list = """
    span 1
    pier West on WestFooting
    pier Cap on A B
    pier East on ground
    pier WestFooting on ground
    pier A on FA
    pier B on FB
    pier FA on ground
    pier FB on ground
    panel AVeryLongPanelThatMakesTheSpanWideEnoughForAll on West Cap East
    """
  centers = Map.of(arrange(surveyed(list)).tiles, tile => (tile.label.plain, tile.center()))
  expect centers["A"] + centers["B"] == 2 * centers["Cap"]
  expect [centers["WestFooting"], centers["FA"], centers["FB"]]
    == [centers["West"], centers["A"], centers["B"]]
}
