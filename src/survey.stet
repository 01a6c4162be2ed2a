// All that's worked out about a bridge before anything is placed or drawn.
import ./bridge { Bridge, Kind, MemberId }
import ./folds { Fold }
import ./routes { Dependence, Exposure }
import ./rows
import ./spans { Span }

pub type Survey {
  pub readonly bridge: Bridge,
  pub readonly exposures: List<Exposure>,
  pub readonly rows: List<Size>,
  pub readonly row_count: Size,
  pub readonly spans: List<Span>,
  pub readonly folds: List<Fold>,
  pub readonly defects: List<MemberId>,  // These are in the order that the members were listed.
  numbers: Map<MemberId, Int>,
}

pub fn Survey.new(take bridge: Bridge) -> Survey {
  exposures = routes.exposures(bridge)
  member_rows = rows.assign(bridge)
  all_spans = spans.describe(bridge, member_rows)
  all_folds = folds.fold(bridge, exposures, all_spans)

  var defects = List<MemberId>(), numbers = Map<MemberId, Int>()
  for id, member in bridge.members {
    if member.is_damaged() { defects.push(id) }
  }

  defects.sort_by(id => bridge.members[id].line)
  for at, defect in defects { numbers[defect] = at + 1 }

  Survey {
    bridge,
    exposures,
    rows: member_rows,
    row_count: Set.of(member_rows).size,
    spans: all_spans,
    folds: all_folds,
    defects,
    numbers,
  }
}

// The number that a defect has in the picture, from 1. It's none for a member with no finding.
pub fn Survey.defect_number(self, id: MemberId) -> Int? { @numbers.get(id) }

// How a member depends on the defect with this number.
pub data Mark { number: Int, dependence: Dependence }

// Returns a Mark for each defect that the member is above, in order of their numbers.
pub fn Survey.marks(self, id: MemberId) -> List<Mark> {
  exposure = @exposures[id]
  exposure.on_some_route
    .map(defect => Mark {
      number: @defect_number(defect) else panic("every defect has a number"),
      dependence: exposure.dependence_on(defect) else panic("the member is above this defect"),
    })
    .sorted_by(mark => mark.number)
}

// How many members of a kind the folds stand for.
pub fn Survey.total(self, kind: Kind) -> Int { @folds.sum(fold => fold.total(@spans, kind)) }
