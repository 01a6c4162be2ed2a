import ./listing
import ./samples { Seeds, tangle, viaduct }

fn expect_tidy(list: Str) {
  survey = Survey(listing.parse(list))
  layout = arrange(survey)
  expect layout.tiles.flat_map(tile => tile.members).sorted()
    == List.filled_by(survey.bridge.members.size, id => Size(id))

  for at, tile in layout.tiles {
    column = layout.columns[tile.column]
    expect column.x < tile.x and tile.x + tile.width < column.x + column.width
    expect tile.height <= layout.rows[tile.row].height
    for id in tile.members {
      expect column.fold.first <= survey.bridge.members[id].span <= column.fold.last()
      expect survey.rows[id] == tile.row
    }

    for other in layout.tiles[..at] {
      expect other.row != tile.row or other.x + other.width < tile.x
    }
  }
}

test "each member has one tile, in its span and row, and no tiles overlap" (seeds: Seeds) {
  expect_tidy(tangle(seeds))
}

test "that holds for folded spans too" { expect_tidy(viaduct(12, [each("P0", "P5", "L12")])) }

test "a fold's tiles and heading name its first and last" {
  layout = arrange(Survey(listing.parse(viaduct(6))))
  expect layout.columns.map(column => column.heading) == ["Span 1", "Spans 2 to 5", "Span 6"]
  expect layout.tiles
      .filter(tile => tile.column == 1)
      .map(tile => "{tile.label} {tile.last_label else ""}")
    == ["D2 … D5", "G2 … G5", "L2 … L5", "R2 … R5", "P2 … P5"]
}

test "a shared pier stands between the bearings that it carries" {
  tiles = arrange(Survey(listing.parse(viaduct(2)))).tiles
  centers = Map.of(tiles, tile => (tile.label, tile.center()))
  expect centers["R1"] < centers["P1"] < centers["L2"]
}

test "a strip of deck lines up with the panels above it" {
  layout = arrange(Survey(listing.parse(viaduct(5, ["G3"]))))
  for tile in layout.tiles {
    if tile.row == 0 {
      expect layout.deck[tile.members[0]] == Cell { x: tile.x, width: tile.width }
    }
  }
}
