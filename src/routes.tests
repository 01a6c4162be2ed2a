import ./listing
import ./samples { Seeds, id_of, seed_groups, seed_supports, tangle }

const two_beams = """
  span 1
  panel Edge on G1
  panel Middle on G1 G2
  beam G1 on B1
  beam G2 on B2
  bearing B1 on P
  bearing B2 on P
  pier P on ground
  """

fn mark(damaged: [Str], name: Str) -> Dependence? {
  bridge = listing.parse(two_beams + damaged.map(each => "\nfinding {each}: cracked").join(""))
  exposures(bridge)[id_of(bridge, name)].dependence()
}

test "a part with a way around the defect isn't solely dependent" {
  expect mark(["B1"], "Edge") == :sole
  expect mark(["B1"], "G1") == :sole
  expect mark(["B1"], "Middle") == :other_route
  expect mark(["B1"], each("B1", "G2", "P")) is none
}

test "routes that part and meet again at the defect all pass through it" {
  expect mark(["P"], "Middle") == :sole
}

test "another route that's damaged too isn't shown as a way around" {
  expect mark(["B1", "G2"], "Middle") == :no_way_around
}

test "a part that needs both ends has no way around the loss of either" {
  piers = ["W1", "W2", "E", "X"].map(name => "pier {name} on ground\n").join("")
  cases: List<(Text, List<Text>, Dependence)> = [
    ("W1 W2 and E", ["E"], :needed),
    ("W1 W2 and E", ["W1"], :other_route),
    ("W1 W2 and E", ["W1", "W2"], :no_way_around),
    ("W1 W2 and E", ["W1", "E"], :no_way_around),
    ("W1 W2 and E", ["W1", "G", "X"], :other_route),
    ("W1 and ground", ["W1"], :needed),
    ("W1 ground and E", ["W1"], :other_route),
  ]
  for (supports, damaged, on_first) in cases {
    findings = damaged.map(name => "finding {name}: cracked\n").join("")
    bridge = listing.parse("span 1\nbeam G on {supports}\n{piers}{findings}")
    expect exposures(bridge)[id_of(bridge, "G")].dependence_on(id_of(bridge, damaged[0]))
      == on_first
  }
}

// Takes seeds away, and then each seed that has a group with nothing left, and says if one stays.
fn stays_up(seeds: Seeds, start: Int, is_taken: fn(Int) -> Bool) -> Bool {
  var gone = Set<Int>()
  for at in 0..=start {
    has_fallen = seed_groups(seeds, at).any(group => gone.has_all(Set.of(group)))
    if has_fallen or (at < start and is_taken(at)) { gone.add(at) }
  }

  not gone.has(start)
}

// Lists every route from a seed to the ground, without the seed itself.
fn all_routes(seeds: Seeds, start: Int) -> List<List<Int>> {
  var found = List<List<Int>>()
  for below in seed_supports(seeds, start) {
    if below < 0 {
      found.push([])
    } else {
      for rest in all_routes(seeds, below) { found.push(rest + [below]) }
    }
  }

  found
}

// This starts from the list's text, so it also covers what the proofs leave out, which is reading.
test "agrees with walking every route, and with taking the defects away" (seeds: Seeds) {
  bridge = listing.parse(tangle(seeds))
  found = exposures(bridge)
  for start in 0..seeds.size {
    walked = all_routes(seeds, start)
    for other, seed in seeds {
      expected: Dependence? = if not seed.is_damaged or not walked.any(route => route.has(other)) {
        none
      } else if walked.all(route => route.has(other)) {
        :sole
      } else if not stays_up(seeds, start, at => at == other) {
        :needed
      } else if stays_up(seeds, start, at => seeds[at].is_damaged) {
        :other_route
      } else {
        :no_way_around
      }

      expect found[id_of(bridge, "M{start}")].dependence_on(id_of(bridge, "M{other}")) == expected
    }
  }
}
