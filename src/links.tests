import ./model { Plan }
import ./samples { Seeds, seed_supports, surveyed, tangle, viaduct }

fn lines(list: Str, only: Str? = none) -> List<Text> {
  survey = surveyed(list, only)
  grid = layout.arrange(survey)
  connect(survey, grid).map(link => {
    to: Text = if link.to is some(at) { grid.tiles[at].label.plain } else { "ground" }
    "{grid.tiles[link.from].label.plain} > {to} {link.tone.name}"
  })
}

test "a line's tone says whether it leads to the defect or around it" {
  expect lines(viaduct(1, ["P0"])) == [
    "D1 > G1 both",
    "G1 > L1 to_defect",
    "G1 > R1 way_around",
    "L1 > P0 to_defect",
    "R1 > P1 plain",
    "P0 > ground plain",
    "P1 > ground plain",
  ]
}

test "only a member with a way around has dashed lines" {
  expect lines(viaduct(1, ["P0"]).replace("L1 R1", "L1 and R1"))[..3]
    == ["D1 > G1 both", "G1 > L1 to_defect", "G1 > R1 plain"]
  expect lines("span 1\nbeam G on P and ground\npier P on ground\nfinding P: scour")[..2]
    == ["G > ground plain", "G > P to_defect"]
}

test "on one defect's page, a line to another defect is neither colored nor dashed" {
  piers = ["P", "Q", "R"].map(name => "pier {name} on ground\n").join("")
  list = "span 1\nbeam G on P Q R\nbeam H on Q R\n{piers}finding P: scour\nfinding Q: scour"
  expect lines(list, only: "P")[..5]
    == ["G > P to_defect", "G > Q plain", "G > R way_around", "H > Q plain", "H > R plain"]
}

test "a fold is joined to its neighbors as each of its spans is" {
  expect lines(viaduct(6)).filter(line => line.starts_with("L")) == [
    "L1 > P0 plain",
    "L2 > P1 plain",
    "L6 > P2 plain",
  ]
}

test "with nothing folded, the lines are exactly the listed connections" (seeds: Seeds) {
  damaged = Seeds(seeds.map(seed => samples.Seed { ..seed, is_damaged: true }))
  var expected = List<Text>()
  for at in 0..damaged.size {
    for below in seed_supports(damaged, at) {
      expected.push(if below < 0 { "M{at} > ground" } else { "M{at} > M{below}" })
    }
  }

  expect lines(tangle(damaged)).map(line => "{line.cut_last(' ').0}").sorted() == expected.sorted()
}

fn expect_clear_paths(list: Str) {
  survey = surveyed(list)
  grid = layout.arrange(survey)
  for link in connect(survey, grid) {
    for at in 1..link.path.size {
      (a, b) = (link.path[at - 1], link.path[at])
      expect a.y < b.y
      for tile in grid.tiles {
        top = grid.rows[tile.row].y
        expect b.y <= top
          or a.y >= top + tile.height
          or max(a.x, b.x) < tile.x
          or min(a.x, b.x) > tile.x + tile.width
      }
    }
  }
}

test "a line goes down, and never passes behind a tile" (seeds: Seeds) {
  expect_clear_paths(tangle(seeds))
}

test "with folded spans, a line goes down, and never passes behind a tile" (plan: Plan) {
  expect_clear_paths(model.of_plan(plan).list())
}

test "no line passes behind a tile where a fold's first span rests on a lower row than its others" {
  var list = "span 0\npier Wall on Footing\npier Footing on ground\n"
  for n in 1..=3 {
    list.add("span {n}\nbeam G{n} on {if n == 1 { "Footing" } else { "P{n - 1}" }}\n")
    for name in ["Left", "Middle", "P"] { list.add("pier {name}{n} on ground\n") }
  }

  expect surveyed(list).folds[1].count == 2
  expect_clear_paths(list)
}
