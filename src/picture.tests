// Examples of what the picture shows. picture_model.tests compares it with the slow model.
import ./lettering
import ./samples { Seeds, drawn, surveyed, tangle, viaduct }
import ./svg_reader { expect_all_in_view, read_back }

test "everything above a defect is shaded, in both spans that share it" {
  seen = read_back(drawn(viaduct(6, ["P3"])))
  expect seen.names_shaded("sole") == ["L4", "R3"]
  expect seen.names_shaded("other_route") == ["D3", "D4", "G3", "G4"]
  expect seen.names_shaded("no_way_around") == []
}

test "a span with both ends damaged isn't shown as having a way around" {
  seen = read_back(drawn(viaduct(3, ["L2", "R2"])))
  expect seen.names_shaded("no_way_around") == ["D2", "G2"]
  expect seen.names_shaded(each("sole", "other_route")) == []
}

test "a cracked cap under two spans is needed by both, if their beams need both ends" {
  seen =
    read_back(drawn(viaduct(4, ["P2"]).replace("L2 R2", "L2 and R2").replace("L3 R3", "L3 and R3")))
  expect seen.names_shaded("sole") == ["L3", "R2"]
  expect seen.names_shaded("needed") == ["D2", "D3", "G2", "G3"]
  expect seen.names_shaded(each("no_way_around", "other_route")) == []
  expect not seen.lines.any(line => line.is_dashed)
}

test "adding and changes neither what's red nor what's shaded" (seeds: Seeds) {
  with_and = read_back(drawn(tangle(seeds)))
  without = read_back(drawn(tangle(seeds).replace(" and ", " ")))
  shade = each("sole", "unshaded")
  expect with_and.names_shaded(shade) == without.names_shaded(shade)
}

test "each member is drawn once, in the color for its dependence" (seeds: Seeds) {
  survey = surveyed(tangle(seeds))
  picture = svg(survey)
  seen = read_back(picture)
  for shade in ink.Shade.all {
    var expected = List<Text>()
    for id, member in survey.bridge.members {
      name = if survey.exposures[id].dependence() is some(dependence) {
        dependence.name
      } else {
        "unshaded"
      }

      if name == shade.name { expected.push(member.name) }
    }

    expect seen.names_shaded(shade.name) == expected.sorted()
    for line in picture.lines() {
      if line.contains("member {shade.name}\"") {
        // The box behind the name is the last shape before the first text.
        expect line.cut_text("<text").0.cut_last('<').1?.contains("fill=\"{shade.fill}\"") == true
      }
    }
  }
}

test "a fold shows its count, and still names all of its members" {
  picture = drawn(viaduct(10))
  expect picture.count("class=\"column\"") == 3
  expect picture.contains(">× 8 alike<")
  expect read_back(picture).names_shaded("unshaded").size == 51
}

test "a member that has and gets a sign, and pointing at it shows its groups" {
  piers = ["W1", "W2", "E"].map(name => "pier {name} on ground\n").join("")
  tiles = read_back(drawn("span 1\nbeam G on W1 W2 and E\nbeam H on W1 W2 E\n{piers}")).tiles
  expect tiles[..2].map(tile => (tile.tooltip, tile.sign?.label else ""))
    == [("G on (W1 or W2) and E", "&amp;"), ("H on W1, W2, E", "")]
}

test "a name can't add markup, or a character that XML forbids" {
  picture = drawn("span <b>\npier <script>&\u{1} on ground")
  expect picture.contains(">&lt;script&gt;&amp;\u{fffd}<")
  expect not picture.contains(each("<script", "<b>", "\u{1}"))
}

test "the heading adds up the folds, and the picture says what it doesn't judge" {
  picture = drawn("bridge Mill Creek\n" + viaduct(10, ["G5"]))
  expect picture.contains(">Mill Creek</text>")
  expect picture.contains(
    ">10 spans (1 + 3 + 1 + 4 + 1): 10 deck panels, 10 beams, 20 bearings, 11 piers.<"
  )
  expect picture.contains("does not judge")
  expect drawn("span 1\npier P on ground")
    .contains(">1 span: 0 deck panels, 0 beams, 0 bearings, 1 pier.<")
}

test "each defect lists the panels that depend on it, and shows them on a strip" {
  list = """
    span A
    panel Edge on G1
    panel Middle on G1 G2
    panel Far on G1 G3
    beam G1 on P
    beam G2 on P
    beam G3 on P
    pier P on ground
    pier Spare on ground
    finding Spare: scour
    finding G1: cracked
    finding G3: bent
    finding G1: rusty
    """
  expect read_back(drawn(list)).entry_texts() == [
    "1",
    "Rank 1, defect 1. Span A, beam G1: cracked; rusty",
    "Solely dependent (1 panel): Edge",
    "No way around all the defects (1 panel): Far",
    "Another listed route meets no defect (1 panel): Middle",
    "Edge",
    "Middle",
    "Far",
    "2",
    "Rank 2, defect 2. Span A, beam G3: bent",
    "No way around all the defects (1 panel): Far",
    "Far",
    "3",
    "Rank 3, defect 3. Span A, pier Spare: scour",
    "No deck panel is above it.",
  ]
}

test "a bridge with no findings says so" {
  expect drawn(viaduct(2)).contains(">No findings are listed.<")
}

test "a member shows its own number, and the number and shade of each defect below it" {
  picture = drawn(viaduct(2, ["L1", "P0", "P1"]))
  tile = picture.lines().first_where(line => line.contains("<title>L1 on")) else panic("it's drawn")
  expect tile.contains("stroke-width=\"3\"") and tile.contains(">1</text>")
  expect tile.contains(">2</text>") and not tile.contains(">3</text>")
  expect tile.count("rx=\"8\" fill=\"{ink.Shade.sole.fill}\"") == 1

  beam = picture.lines().first_where(line => line.contains("<title>G1 on")) else panic("it's drawn")
  expect not beam.contains("stroke-width=\"3\"")
  expect beam.count("rx=\"8\" fill=\"{ink.Shade.no_way_around.fill}\"") == 3
}

test "the rows are named for their kinds, from the top down" {
  picture = drawn("span 1\npanel D on J\nbearing J on G\nbeam G on P\npier P on ground")
  names = picture.lines()
    .filter(line => line.contains("x=\"-{diagram.gutter}\""))
    .map(line => "{line.cut_text("</text>").0.cut_last('>').1 else ""}")
  expect names == ["DECK PANELS", "BEARINGS", "BEAMS", "PIERS", "GROUND"]
}

test "a defect that isn't shown still leaves no way around, and keeps its span out of a fold" {
  list = viaduct(9, ["L2", "R2", "G6"])
  seen = read_back(drawn(list, only: "R2"))
  expect seen.names_shaded("no_way_around") == ["D2", "G2"]
  expect seen.names_shaded(each("sole", "needed", "other_route")) == []
  expect seen.inventory == read_back(drawn(list)).inventory
  expect seen.tiles.filter_map(tile => tile.number) == ["2"]
}

test "one defect's page doesn't say that every damaged member has a frame" {
  list = viaduct(2, ["L1", "R2"])
  expect drawn(list).contains("A damaged member has a heavy frame")
  picture = drawn(list, only: "R2")
  expect picture.contains("Defect 2 has a heavy frame") and picture.contains("are not marked")
  expect not picture.contains(each("A damaged member has a heavy frame", "Not above any defect"))
}

test "long names fit their boxes, and long words stay in view" {
  prose = "a crack along the sole plate ".repeat(20)
  picture =
    drawn("bridge {prose}\n{viaduct(9, ["P2"])}finding P2: {prose}".replace("P", "PierWest"))
  expect_all_in_view(picture)
  for tile in read_back(picture).tiles {
    for label in [tile.face.label, tile.last_label else ""] {
      expect lettering.width(label, layout.name_size) < tile.area.right - tile.area.left
    }
  }
}
