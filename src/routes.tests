import ./listing
import ./samples { Seeds, id_of, seed_supports, tangle }

const two_beams = """
  span 1
  panel Edge on G1
  panel Middle on G1 G2
  beam G1 on B1
  beam G2 on B2
  bearing B1 on P
  bearing B2 on P
  pier P on ground
  """

fn mark(damaged: [Str], name: Str) -> Dependence? {
  bridge = listing.parse(two_beams + damaged.map(each => "\nfinding {each}: cracked").join(""))
  exposures(bridge)[id_of(bridge, name)].dependence()
}

test "a part with a way around the defect isn't solely dependent" {
  expect mark(["B1"], "Edge") == :sole
  expect mark(["B1"], "G1") == :sole
  expect mark(["B1"], "Middle") == :other_route
  expect mark(["B1"], each("B1", "G2", "P")) is none
}

test "routes that part and meet again at the defect all pass through it" {
  expect mark(["P"], "Middle") == :sole
}

test "another route that's damaged too isn't shown as a way around" {
  expect mark(["B1", "G2"], "Middle") == :other_routes_damaged
}

// Lists every route from a seed to the ground, without the seed itself.
fn all_routes(seeds: Seeds, start: Int) -> List<List<Int>> {
  var found = List<List<Int>>()
  for below in seed_supports(seeds, start) {
    if below < 0 {
      found.push([])
    } else {
      for rest in all_routes(seeds, below) { found.push(rest + [below]) }
    }
  }

  found
}

// This starts from the list's text, so it also covers what the proofs leave out, which is reading.
test "agrees with walking every route" (seeds: Seeds) {
  bridge = listing.parse(tangle(seeds))
  found = exposures(bridge)
  for start in 0..seeds.size {
    walked = all_routes(seeds, start)
    for other, seed in seeds {
      expected: Dependence? = if not seed.is_damaged or not walked.any(route => route.has(other)) {
        none
      } else if walked.all(route => route.has(other)) {
        :sole
      } else if walked.any(route => route.all(at => not seeds[at].is_damaged)) {
        :other_route
      } else {
        :other_routes_damaged
      }

      expect found[id_of(bridge, "M{start}")].dependence_on(id_of(bridge, "M{other}")) == expected
    }
  }
}
