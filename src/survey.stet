// All that's worked out about a bridge before anything is placed or drawn.
import ./bridge { Bridge, Kind, MemberId, supports_of }
import ./folds { Fold }
import ./routes { Dependence, Exposure }
import ./rows
import ./spans { Span }

pub type Survey {
  pub readonly bridge: Bridge,
  pub readonly exposures: List<Exposure>,
  pub readonly rows: List<Size>,
  pub readonly row_count: Size,
  pub readonly spans: List<Span>,
  pub readonly folds: List<Fold>,
  pub readonly defects: List<MemberId>,  // These are in the order that the members were listed.
  numbers: Map<MemberId, Int>,
  pub readonly only_defect: MemberId?,  // If this is none, all the defects are shown.
}
  claim if @only_defect is some(defect) { routes.is_defect(@bridge.members, defect) }
  claim routes.are_exposures_of(@bridge, @exposures)
  claim every exposure in @exposures { routes.is_worst_mark(exposure) }
  claim are_defects_of(@bridge, @defects) and are_numbers_of(@defects, @numbers)
  claim @rows.size == @bridge.members.size and every id, member in @bridge.members {
    every support in supports_of(member) { @rows[id] < @rows[support] }
  }
  claim spans.are_spans_of(@bridge, @spans) and spans.are_described(@bridge, @rows, @spans)
  claim folds.are_in_a_row(@folds, @spans.size)
  claim every fold in @folds { folds.is_uniform(fold, @spans) }
  claim every fold in @folds { folds.hides_nothing(fold, @bridge, @exposures) }
  claim @folds.sum(fold => fold.count) == @bridge.span_names.size
  claim every kind: Kind {
    folds.folded_total(@folds, @spans, kind) == @bridge.members.count(member => member.kind == kind)
  }

// `only_defect` changes nothing that's worked out here, since the other defects still count.
pub fn Survey.new(take bridge: Bridge, only_defect: MemberId? = none) -> Survey {
  proved require if only_defect is some(defect) { routes.is_defect(bridge.members, defect) }
  claim result.only_defect == only_defect
  claim result.defects == listed_defects(bridge)

  exposures = routes.exposures(bridge)
  prove every id, exposure in exposures { routes.is_worst_mark(exposure) } by {
    routes.overall_mark_is_the_worst(bridge, id)
  }

  member_rows = rows.assign(bridge)
  all_spans = spans.describe(bridge, member_rows)
  all_folds = folds.fold(bridge, exposures, all_spans)
  defects = listed_defects(bridge)

  Survey {
    bridge,
    exposures,
    rows: member_rows,
    row_count: Set.of(member_rows).size,
    spans: all_spans,
    folds: all_folds,
    defects,
    numbers: numbers_of(defects),
    only_defect,
  }
}

fn listed_defects(bridge: Bridge) -> List<MemberId> {
  claim are_defects_of(bridge, result)

  var defects = List<MemberId>()
  for id, member in bridge.members {
    invariant defects.all_distinct(defect => defect)
    invariant every defect: MemberId {
      defects.has(defect) == (defect < id and routes.is_defect(bridge.members, defect))
    }

    if member.is_damaged() { defects.push(id) }
  }

  defects.sort_by(id => bridge.members[id].list_order)
  defects
}

fn numbers_of(defects: [MemberId]) -> Map<MemberId, Int> {
  proved require defects.all_distinct(defect => defect)
  claim are_numbers_of(defects, result)

  var numbers = Map<MemberId, Int>()
  for at, defect in defects { numbers[defect] = at + 1 }

  numbers
}

// The number that a defect has in the picture, from 1. It's none for a member with no finding.
pub fn Survey.defect_number(self, id: MemberId) -> Int? {
  claim (result is not none) == routes.is_defect(@bridge.members, id)
  claim if result is some(number) { 1 <= number <= @defects.size and @defects[number - 1] == id }

  @numbers.get(id)
}

// The number of the one defect that's shown, or none if they all are.
pub fn Survey.only_number(self) -> Int? {
  claim (result is none) == (@only_defect is none)
  claim if result is some(number) {
    1 <= number <= @defects.size and @defects[number - 1] == @only_defect
  }

  @defect_number(try @only_defect)
}

// How a member depends on the defect with this number.
pub data Mark { number: Int, dependence: Dependence }

// Returns a Mark for each defect that the member is above, in order of their numbers.
pub fn Survey.marks(self, id: MemberId) -> List<Mark> {
  require id < @bridge.members.size

  // Each mark is the right one for the defect that has its number.
  claim every mark in result {
    1 <= mark.number <= @defects.size
      and routes.dependence_by_routes(@bridge.members, id, @defects[mark.number - 1])
        == mark.dependence
  }

  // None is missing or repeated.
  claim every at, defect in @defects {
    if routes.has_route_through(@bridge.members, id, defect) {
      any mark in result { mark.number == at + 1 }
    }
  }

  claim every later, mark in result {
    every earlier in result[..later] { earlier.number < mark.number }
  }

  proof routes.marks_follow_routes(@bridge, @exposures, id)
  exposure = @exposures[id]
  exposure.on_some_route
    .map(defect => Mark {
      number: @defect_number(defect) else panic("every defect has a number"),
      dependence: exposure.dependence_on(defect) else panic("the member is above this defect"),
    })
    .sorted_by(mark => mark.number)
}

// The number on a member's heavy frame. It's none unless the member is a defect that's shown.
pub fn Survey.shown_number(self, id: MemberId) -> Int? {
  claim (result is not none)
    == (routes.is_defect(@bridge.members, id) and (@only_defect is none or @only_defect == id))
  claim if result is some(number) { 1 <= number <= @defects.size and @defects[number - 1] == id }

  if @is_shown(id) { @defect_number(id) } else { none }
}

fn Survey.is_shown(self, id: MemberId) -> Bool {
  if @only_defect is some(defect) { return defect == id }
  @bridge.members[id].is_damaged()
}

// Returns the member's marks for the defects that are shown.
pub fn Survey.shown_marks(self, id: MemberId) -> List<Mark> {
  require id < @bridge.members.size
  claim if @only_defect is none { result == @marks(id) }
  claim if @only_defect is some(defect) {
    match routes.dependence_by_routes(@bridge.members, id, defect) {
      some(dependence) => result.size == 1
        and result[0].number == @defect_number(defect)
        and result[0].dependence == dependence
      none => result.size == 0
    }
  }

  number = @only_number() else return @marks(id)
  dependence = @shown_dependence(id) else return []
  [Mark { number, dependence }]
}

// What the member is shaded for, which is the worst of its shown marks.
pub fn Survey.shown_dependence(self, id: MemberId) -> Dependence? {
  require id < @bridge.members.size
  claim result == match @only_defect {
    some(defect) => routes.dependence_by_routes(@bridge.members, id, defect)
    none => @exposures[id].dependence()
  }

  // Whichever defects are shown, a part that they'd all bring down together isn't yellow.
  claim if result is some(:other_route) { routes.is_held(@bridge.members, id, :every_defect) }

  proof routes.marks_follow_routes(@bridge, @exposures, id)
  defect = @only_defect else return @exposures[id].dependence()
  @exposures[id].dependence_on(defect)
}

pub type Share = no_route | some_routes | every_route

// How many of the routes by way of this support meet a shown defect, which may be the support.
pub fn Survey.share_meeting_shown(self, support: MemberId) -> Share {
  require support < @bridge.members.size

  if @is_shown(support) { return :every_route }
  dependence = @shown_dependence(support) else return :no_route
  can_miss = if @only_defect is none {
    @exposures[support].has_clear_route
  } else {
    dependence is not :sole
  }

  if can_miss { :some_routes } else { :every_route }
}

// Whether no route by way of this support meets a defect, shown or not.
pub fn Survey.is_clear(self, support: MemberId) -> Bool {
  routes.is_clear(@bridge, @exposures, support)
}

// How many members of a kind the folds stand for.
pub fn Survey.total(self, kind: Kind) -> Int {
  claim result == @bridge.members.count(member => member.kind == kind)

  @folds.sum(fold => fold.total(@spans, kind))
}

// How many spans the folds stand for.
pub fn Survey.span_total(self) -> Int {
  claim result == @bridge.span_names.size

  @folds.sum(fold => fold.count)
}

// ## What a fold stands for
// Any two spans of a fold have the same members and connections.
pub proof fn folded_spans_match(survey: Survey, fold: Fold, a: Size, b: Size) {
  require survey.folds.has(fold),
    fold.first <= a < fold.first + fold.count,
    fold.first <= b < fold.first + fold.count
  claim survey.spans[a].members.size == survey.spans[b].members.size
  claim every at, id in survey.spans[a].members {
    spans.are_counterparts(survey.bridge, id, survey.spans[b].members[at])
      and survey.rows[id] == survey.rows[survey.spans[b].members[at]]
  }

  // This step only makes the proof quicker.
  spans.equal_to_the_same(
    survey.spans[a].pattern,
    survey.spans[b].pattern,
    survey.spans[fold.first].pattern,
  )
  spans.equal_patterns_match(survey.bridge, survey.rows, survey.spans, a, b)
}

// No route from a folded member meets a finding, and it has none itself.
pub proof fn folded_members_are_clear(survey: Survey, fold: Fold, id: MemberId, defect: MemberId) {
  require survey.folds.has(fold), fold.count > 1, id < survey.bridge.members.size
  require fold.first <= survey.bridge.members[id].span < fold.first + fold.count
  claim not routes.is_defect(survey.bridge.members, id)
  claim routes.dependence_by_routes(survey.bridge.members, id, defect) is none

  routes.marks_follow_routes(survey.bridge, survey.exposures, id)
}

// ## The claims' terms
// Whether these are the members that have a finding, once each, in the order of the list.
spec fn are_defects_of(bridge: Bridge, defects: [MemberId]) -> Bool {
  (every id in defects { routes.is_defect(bridge.members, id) })
    and (every id, member in bridge.members {
      if member.findings.size > 0 { defects.has(id) }
    })
    and defects.all_distinct(id => id)
    and every at in 1..defects.size {
      bridge.members[defects[at - 1]].list_order <= bridge.members[defects[at]].list_order
    }
}

spec fn are_numbers_of(defects: [MemberId], numbers: Map<MemberId, Int>) -> Bool {
  (every at, id in defects { numbers.get(id) == at + 1 }) and every id: MemberId {
    if numbers.get(id) is some(number) { 1 <= number <= defects.size and defects[number - 1] == id }
  }
}
