import ./listing
import ./samples { Seeds, tangle, viaduct }

fn drawn(list: Str) -> Text { svg(Survey(listing.parse(list))) }

// Reads a picture back, and returns the names of the members that have this shade.
fn names_shaded(picture: Str, shade: Str) -> List<Text> {
  var names = List<Text>()
  for line in picture.lines() {
    rest = line.strip_prefix("<g class=\"member {shade}\"><title>") else continue
    for entry in rest.cut('<').0.split(';') { names.push(entry.trim().cut(' ').0) }
  }

  names.sorted()
}

test "everything above a defect is shaded, in both spans that share it" {
  picture = drawn(viaduct(6, ["P3"]))
  expect names_shaded(picture, "sole") == ["L4", "R3"]
  expect names_shaded(picture, "other_route") == ["D3", "D4", "G3", "G4"]
  expect names_shaded(picture, "other_routes_damaged") == []
}

test "a span with both ends damaged isn't shown as having a way around" {
  picture = drawn(viaduct(3, ["L2", "R2"]))
  expect names_shaded(picture, "other_routes_damaged") == ["D2", "G2"]
  expect names_shaded(picture, each("sole", "other_route")) == []
}

test "each member is drawn once, in the color for its dependence" (seeds: Seeds) {
  survey = Survey(listing.parse(tangle(seeds)))
  picture = svg(survey)
  for shade in ink.Shade.all {
    var expected = List<Text>()
    for id, member in survey.bridge.members {
      name = if survey.exposures[id].dependence() is some(dependence) {
        dependence.name
      } else {
        "unshaded"
      }

      if name == shade.name { expected.push(member.name) }
    }

    expect names_shaded(picture, shade.name) == expected.sorted()
    for line in picture.lines() {
      if line.contains("member {shade.name}\"") {
        expect line.contains("height=\"28\" rx=\"3\" fill=\"{shade.fill}\"")
      }
    }
  }
}

test "a fold shows its count, and still names all of its members" {
  picture = drawn(viaduct(10))
  expect picture.count("class=\"column\"") == 3
  expect picture.contains(">× 8 alike<")
  expect names_shaded(picture, "unshaded").size == 51
}

test "a name can't add markup, or a character that XML forbids" {
  picture = drawn("span <b>\npier <script>&\u{1} on ground")
  expect picture.contains(">&lt;script&gt;&amp;\u{fffd}<")
  expect not picture.contains(each("<script", "<b>", "\u{1}"))
}
