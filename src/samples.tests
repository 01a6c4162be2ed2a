// Bridges for the other modules' tests.
import ./bridge { Bridge, Kind, MemberId }
import ./listing
import ./picture
import ./survey { Survey }

pub fn id_of(bridge: Bridge, name: Str) -> MemberId {
  bridge.members.find_where(member => member.name == name) else panic("no member is named {name}")
}

// Surveys a list, to show just the defect that has this name, or all of them.
pub fn surveyed(list: Str, only: Str? = none) -> Survey {
  bridge = listing.parse(list)
  name = only else return Survey(bridge)
  defect = id_of(bridge, name)
  if not bridge.members[defect].is_damaged() { panic("{name} has no finding") }
  Survey(bridge, only_defect: defect)
}

pub fn drawn(list: Str, only: Str? = none) -> Text { picture.svg(surveyed(list, only)) }

// A generated member. Each support counts back through the members before it, and past them is the
// ground, so any kind may rest on any other, in any span, but never in a circle.
pub data Seed { kind: Kind, span: SpanSeed, supports: SupportSeeds, ands: u8, is_damaged: Bool }
pub type SpanSeed = Int where 0 <= it <= 3
pub type SupportSeeds = List<u8> where 1 <= it.size <= 3
pub type Seeds = List<Seed> where 1 <= it.size <= 12

// Writes a list whose members are named M0, M1 and so on.
pub fn tangle(seeds: Seeds) -> Text {
  var list = ""
  for span in 0..=3 {
    if seeds.any(seed => seed.span == span) { list.add("span {span}\n") }
    for at, seed in seeds {
      if seed.span != span { continue }
      groups = seed_groups(seeds, at)
        .map(group => group.map(below => if below < 0 { "ground" } else { "M{below}" }).join(" "))
      list.add("{seed.kind.name} M{at} on {groups.join(" and ")}\n")
      if seed.is_damaged { list.add("finding M{at}: cracked\n") }
    }
  }

  list
}

// The indexes of what a seed rests on, where -1 is the ground.
pub fn seed_supports(seeds: Seeds, at: Int) -> List<Int> {
  Set.of(seeds[at].supports.map(back => at - 1 - Int(back) % (at + 1))).keys()
}

pub fn seed_groups(seeds: Seeds, at: Int) -> List<List<Int>> {
  grouped(seed_supports(seeds, at), seeds[at].ands)
}

// Each bit of `ands` says whether there's an "and" after one of the supports.
pub fn grouped<T: Copy>(supports: [T], ands: u8) -> List<List<T>> {
  var groups = List<List<T>>()
  for at, support in supports {
    if at == 0 or (ands >> (at - 1)) % 2 == 1 { groups.push([]) }
    groups[groups.size - 1].push(support)
  }

  groups
}

// Writes a list of spans that share their piers. Span N has the panel DN, the beam GN, the bearings
// LN and RN, and the pier PN. The first span also has the pier P0.
pub fn viaduct(span_count: Int, damaged: [Str] = []) -> Text {
  var list = ""
  for n in 1..=span_count {
    list.add("span {n}\npanel D{n} on G{n}\nbeam G{n} on L{n} R{n}\n")
    list.add("bearing L{n} on P{n - 1}\nbearing R{n} on P{n}\n")
    if n == 1 { list.add("pier P0 on ground\n") }
    list.add("pier P{n} on ground\n")
  }

  for name in damaged { list.add("finding {name}: cracked\n") }
  list
}
