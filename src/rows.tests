import ./listing
import ./samples { Seeds, tangle }

// Returns the names in each row, from the top.
fn stack(members: Str) -> Text {
  bridge = listing.parse("span 1\n" + members.replace("; ", "\n"))
  rows = assign(bridge)
  var names = List<List<Text>>.filled((rows.max() else 0) + 1, [])
  for id, member in bridge.members { names[rows[id]].push(member.name) }
  names.map(row => row.sorted().join(" ")).join(" / ")
}

test "like members share a row, even if one is skipped" {
  expect stack("panel D on G; panel Slab on P; beam G on B; bearing B on P; pier P on ground")
    == "D Slab / G / B / P"
}

test "a kind that isn't listed gets no row" {
  expect stack("pier P on ground; panel D on P") == "D / P"
}

test "a kind that rests on itself gets more rows" {
  expect stack(
    "beam G on Cap A; pier Cap on C1 C2; pier A on ground; pier C1 on ground; pier C2 on ground"
  ) == "G / A Cap / C1 C2"
}

test "a beam that carries a bearing is below it" {
  expect stack("beam Hung on J; bearing J on Arm; beam Arm on B; bearing B on P; pier P on ground")
    == "Hung / J / Arm / B / P"
}

test "no row is empty" (seeds: Seeds) {
  rows = assign(listing.parse(tangle(seeds)))
  expect rows.max() == Set.of(rows).size - 1
}
