import ./listing
import ./rows

// Gives each span a letter, which is the same for spans that match.
fn letters(spans: [Str]) -> Text {
  var list = ""
  for at, members in spans { list.add("span {at}\n{members.replace("; ", "\n")}\n") }
  bridge = listing.parse(list)
  described = describe(bridge, rows.assign(bridge))
  described
    .map(span => {
      first =
        described.find_where(other => other.pattern == span.pattern) else panic("it matches itself")
      "{Char(u8('a' + first))}"
    })
    .join("")
}

const plain = "panel D on G H; beam G on P; beam H on Q; pier P on ground; pier Q on ground"

test "names, and the order of kinds and of supports, make no difference" {
  other = "pier p on ground; beam g on p; pier q on ground; beam h on q; panel d on h g"
  expect letters([plain, other]) == "aa"
}

test "spans don't match if they differ in any member or connection" {
  other = each(
    "panel d on g; beam g on p; beam h on q; pier p on ground; pier q on ground",
    "panel d on g h; beam g on p; beam h on p; pier p on ground; pier q on ground",
    "panel d on g h; beam g on p ground; beam h on q; pier p on ground; pier q on ground",
    "panel d on g h; bearing g on p; bearing h on q; pier p on ground; pier q on ground",
    "panel d on g h; beam g on p; beam h on q; pier p on ground; pier q on ground; pier r on ground",
  )
  expect letters([plain, other]) == "ab"
}

test "spans that share piers match, apart from those at the ends" {
  expect letters([
    "beam G1 on A P1; pier A on ground; pier P1 on ground",
    "beam G2 on P1 P2; pier P2 on ground",
    "beam G3 on P2 P3; pier P3 on ground",
    "beam G4 on P3 Z; pier Z on ground",
  ]) == "abbd"

  // Here each pier is listed with the span that it begins.
  expect letters([
    "beam G1 on A P1; pier A on ground",
    "beam G2 on P1 P2; pier P1 on ground",
    "beam G3 on P2 P3; pier P2 on ground",
    "beam G4 on P3 Z; pier P3 on ground; pier Z on ground",
  ]) == "abbd"
}

test "it matters which span a support is in, and what else a member carries" {
  expect letters([
    "beam G1 on P1; pier P1 on ground",
    "beam G2 on P2; pier P2 on ground",
    "beam G3 on P2; pier P3 on ground",
    "beam G4 on P4; pier P4 on ground",
  ]) == "abca"
}

test "spans match just when the same supports share a group, in whatever order they're listed" {
  // Each span puts its four supports in up to three groups, and every other one lists them
  // backward.
  choices = List.filled_by(3.pow(4), code => List.filled_by(4, at => code / 3.pow(at) % 3))
  var list = ""
  for span, choice in choices {
    names: List<Text> = ["B{span}", "P{span}", "Q{span}", "ground"]
    order = if span % 2 == 0 { [0, 1, 2, 3] } else { [3, 2, 1, 0] }
    groups = [0, 1, 2]
      .map(group => order.filter(at => choice[at] == group).map(at => names[at]).join(" "))
      .filter(group => not group.is_empty())
    list.add("span {span}\nbeam G{span} on {groups.join(" and ")}\nbearing B{span} on ground\n")
    list.add("pier P{span} on ground\npier Q{span} on ground\n")
  }

  bridge = listing.parse(list)
  described = describe(bridge, rows.assign(bridge))
  sharing = choices.map(choice => choice.flat_map(a => choice.map(b => a == b)))
  for a in 0..choices.size {
    for b in 0..a {
      expect (described[a].pattern == described[b].pattern) == (sharing[a] == sharing[b])
    }
  }
}
