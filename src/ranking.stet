// Ranks the defects by how much of the deck depends on them.
import ./bridge { MemberId }
import ./routes { Dependence }
import ./survey { Survey }

pub data Dependent { panel: MemberId, dependence: Dependence }

// A defect, by its number in the picture, and the panels above it.
pub data Entry { rank: Int, number: Int, dependents: List<Dependent> }

// How many panels are above a defect in each shade. `needing` has the red ones too.
data Tally { needing: Int, no_way_around: Int, other_route: Int }

// Returns an Entry for each defect, in order of rank and then of number.
pub fn entries(survey: Survey) -> List<Entry> {
  // Each defect has one entry, with just the panels that are above it.
  claim result.size == survey.defects.size and result.all_distinct(entry => entry.number)
  claim every entry in result {
    1 <= entry.number <= survey.defects.size
      and are_dependents(survey, entry.dependents, survey.defects[entry.number - 1])
  }

  // No entry comes before one that outranks it, and tied ones are in order of number.
  claim every at, later in result {
    every earlier in result[..at] {
      outranks(earlier.dependents, later.dependents)
        or (not outranks(later.dependents, earlier.dependents) and earlier.number < later.number)
    }
  }

  // The entries that outrank one are as many as its rank, less one. So ties share a rank.
  claim every entry in result {
    1 <= entry.rank <= result.size and every at, other in result {
      outranks(other.dependents, entry.dependents) == (at < entry.rank - 1)
    }
  }

  dependents = dependents_by_defect(survey)
  tallies = dependents.map(each => tally(each))
  order = worst_first(tallies)
  ranks = ranks_of(tallies, order)
  List.filled_by(order.size, at => Entry {
    rank: ranks[at],
    number: order[at] + 1,
    dependents: dependents[order[at]],
  })
}

// Returns the entries of the defects that are shown, each as it is among them all.
pub fn shown_entries(survey: Survey) -> List<Entry> {
  claim match survey.only_defect {
    none => result == entries(survey)
    some(defect) => result.size == 1
      and entries(survey).has(result[0])
      and survey.defects[result[0].number - 1] == defect
  }

  all = entries(survey)
  number = survey.only_number() else return all
  [all.first_where(entry => entry.number == number) else panic("every defect has an entry")]
}

fn tally(dependents: [Dependent]) -> Tally {
  claim result.needing == count_of(dependents, :sole) + count_of(dependents, :needed)
  claim result.no_way_around == count_of(dependents, :no_way_around)
  claim result.other_route == count_of(dependents, :other_route)

  Tally {
    needing: dependents.count(each => each.dependence is :sole | :needed),
    no_way_around: dependents.count(each => each.dependence is :no_way_around),
    other_route: dependents.count(each => each.dependence is :other_route),
  }
}

// Returns the tallies' indexes, in the order of their entries.
fn worst_first(tallies: [Tally]) -> List<Size> {
  claim result.size == tallies.size and result.all_distinct(at => at)
  claim is_worst_first(tallies, result)

  var order = List.filled_by(tallies.size, at => Size(at))
  order.sort_by(
    at => (-tallies[at].needing, -tallies[at].no_way_around, -tallies[at].other_route, at)
  )
  order
}

// Returns the rank for each item of the order.
fn ranks_of(tallies: [Tally], order: [Size]) -> List<Int> {
  proved require is_worst_first(tallies, order)
  claim result.size == order.size
  claim every at, rank in result { is_rank_of(tallies, order, at, rank) }

  var ranks = List<Int>()
  for at, index in order {
    is_tied = at > 0 and tallies[index] == tallies[order[at - 1]]
    ranks.push(if is_tied { ranks[at - 1] } else { at + 1 })
  }

  ranks
}

// Returns the panels above each of the survey's defects, in order along the bridge.
fn dependents_by_defect(survey: Survey) -> List<List<Dependent>> {
  claim result.size == survey.defects.size

  // A panel is listed under a defect exactly when a route of its own passes through that one, and
  // its dependence there is the right one.
  claim every at, defect in survey.defects {
    every each: Dependent {
      result[at].has(each) == (is_panel(survey, each.panel) and depends_as(survey, each, defect))
    }
  }

  // No panel is counted twice.
  claim every dependents in result { dependents.all_distinct(each => each.panel) }

  panels = panels_along(survey)
  var found = List<List<Dependent>>.filled(survey.defects.size, [])
  for done, panel in panels {
    invariant found.size == survey.defects.size and every at, defect in survey.defects {
      found[at].all_distinct(each => each.panel) and every each: Dependent {
        found[at].has(each) == (panels[..done].has(each.panel) and depends_as(survey, each, defect))
      }
    }

    add_dependent(edit found, survey, panel)
  }

  found
}

// Adds a panel to the list of each defect that it's above.
fn add_dependent(edit found: [List<Dependent>], survey: Survey, panel: MemberId) {
  proved require found.size == survey.defects.size
  claim every at, defect in survey.defects {
    found[at] == with_panel(survey, (old found)[at], panel, defect)
  }

  marks = survey.marks(panel)
  for done, mark in marks {
    invariant every at, defect in survey.defects {
      found[at]
        == if any earlier in marks[..done] { earlier.number == at + 1 } {
          with_panel(survey, (old found)[at], panel, defect)
        } else {
          (old found)[at]
        }
    }

    found[mark.number - 1].push(Dependent { panel, dependence: mark.dependence })
  }
}

// Returns the deck's panels, in order along the bridge.
fn panels_along(survey: Survey) -> List<MemberId> {
  claim every id: MemberId { result.has(id) == is_panel(survey, id) }
  claim result.all_distinct(id => id)

  var panels = List<MemberId>()
  for index, span in survey.spans {
    invariant panels.all_distinct(id => id) and every id: MemberId {
      panels.has(id) == (is_panel(survey, id) and survey.bridge.members[id].span < index)
    }

    for at, member in span.members {
      invariant panels.all_distinct(id => id) and every id: MemberId {
        panels.has(id)
          == (is_panel(survey, id)
            and (survey.bridge.members[id].span < index or span.members[..at].has(id)))
      }

      if survey.bridge.members[member].kind is :panel { panels.push(member) }
    }
  }

  panels
}

// ## The claims' terms
// Whether the first defect has more panels that are red or need it, or failing that more orange
// ones, or failing that more yellow ones.
spec fn outranks(first: [Dependent], second: [Dependent]) -> Bool {
  more_needing = count_of(first, :sole)
    + count_of(first, :needed)
    - count_of(second, :sole)
    - count_of(second, :needed)
  more_orange = count_of(first, :no_way_around) - count_of(second, :no_way_around)
  if more_needing != 0 { return more_needing > 0 }
  if more_orange != 0 { return more_orange > 0 }
  count_of(first, :other_route) > count_of(second, :other_route)
}

spec fn count_of(dependents: [Dependent], dependence: Dependence) -> Int {
  dependents.count(each => each.dependence == dependence)
}

spec fn are_dependents(survey: Survey, dependents: [Dependent], defect: MemberId) -> Bool {
  dependents.all_distinct(each => each.panel) and every each: Dependent {
    dependents.has(each) == (is_panel(survey, each.panel) and depends_as(survey, each, defect))
  }
}

spec fn is_panel(survey: Survey, id: MemberId) -> Bool {
  id < survey.bridge.members.size and survey.bridge.members[id].kind is :panel
}

spec fn depends_as(survey: Survey, each: Dependent, defect: MemberId) -> Bool {
  routes.dependence_by_routes(survey.bridge.members, each.panel, defect) == each.dependence
}

spec fn with_panel(
  survey: Survey,
  listed: [Dependent],
  panel: MemberId,
  defect: MemberId,
) -> [Dependent] {
  dependence = routes.dependence_by_routes(survey.bridge.members, panel, defect) else return listed
  listed + [Dependent { panel, dependence }]
}

// ## The proof
spec fn is_worse(a: Tally, b: Tally) -> Bool {
  a.needing > b.needing
    or (a.needing == b.needing
      and (a.no_way_around > b.no_way_around
        or (a.no_way_around == b.no_way_around and a.other_route > b.other_route)))
}

spec fn is_worst_first(tallies: [Tally], order: [Size]) -> Bool {
  (every index in order { index < tallies.size }) and every later in 0..order.size {
    every earlier in 0..later {
      is_worse(tallies[order[earlier]], tallies[order[later]])
        or (tallies[order[earlier]] == tallies[order[later]] and order[earlier] < order[later])
    }
  }
}

spec fn is_rank_of(tallies: [Tally], order: [Size], at: Int, rank: Int) -> Bool {
  (every index in order { index < tallies.size })
    and 1 <= rank <= at + 1 <= order.size
    and every other in 0..order.size {
      is_worse(tallies[order[other]], tallies[order[at]]) == (other < rank - 1)
    }
}
