// A slow, plain model of a bridge for the picture's tests. It walks every route, and shares no
// logic with the program.
import ./bridge { Kind }
import ./samples { Seeds, grouped, seed_supports }

// The supports are indexes in the model's pieces, and none is the ground.
pub data Piece {
  name: Text,
  kind: Kind,
  span: Int,
  supports: List<Int?>,
  ands: u8,
  is_damaged: Bool,
}

pub fn Piece.groups(self) -> List<List<Int?>> { grouped(@supports, @ands) }

// The pieces are listed by span, and in this order within each. `only_defect` is none if all the
// defects are shown.
pub data Model { pieces: List<Piece>, only_defect: Int? = none }

// One design that's repeated along a bridge, so that spans fold, with a few exceptions.
pub data Plan { design: Design, span_count: SpanCount, damage: Spots, extra: ExtraJoints }
pub data Part { kind: Kind, joints: Joints, ands: u8 }

// A joint leads to an earlier part of the design, or else to the ground, so it makes no circle.
pub data Joint { spans_away: Reach, part: u8 }
pub type Design = List<Part> where 1 <= it.size <= 5
pub type Joints = List<Joint> where 1 <= it.size <= 2
pub type Reach = Int where -2 <= it <= 2
pub type SpanCount = Int where 1 <= it <= 12
pub type Spots = List<u8> where it.size <= 3
pub type ExtraJoints = List<(u8, Joint)> where it.size <= 2

pub fn of_plan(plan: Plan) -> Model {
  per_span = plan.design.size
  total = per_span * plan.span_count
  pieces = List.filled_by(total, at => {
    (span, part) = (at / per_span, at % per_span)
    extra = plan.extra.filter(each => Int(each.0) % total == at).map(each => each.1)
    supports: List<Int?> = (plan.design[part].joints + extra).map(joint => {
      (other_span, other_part) = (span + joint.spans_away, Int(joint.part) % (part + 1))
      if other_part < part and 0 <= other_span < plan.span_count {
        some(other_span * per_span + other_part)
      } else {
        none
      }
    })

    Piece {
      name: "M{at}",
      kind: plan.design[part].kind,
      span,
      supports: Set.of(supports).keys(),
      ands: plan.design[part].ands,
      is_damaged: plan.damage.any(spot => Int(spot) % total == at),
    }
  })

  Model { pieces }
}

// These seldom fold, but have more defects and longer routes.
pub fn of_seeds(seeds: Seeds) -> Model {
  spans = Set.of(seeds.map(seed => seed.span)).keys()
  var pieces = List<Piece>()
  for at, seed in seeds {
    pieces.push(Piece {
      name: "M{at}",
      kind: seed.kind,
      span: spans.count(span => span < seed.span),
      supports: seed_supports(seeds, at).map(below => if below < 0 { none } else { some(below) }),
      ands: seed.ands,
      is_damaged: seed.is_damaged,
    })
  }

  Model { pieces }
}

pub fn Model.span_count(self) -> Int { Set.of(@pieces.map(piece => piece.span)).size }

// The pieces' indexes, in the order of the list.
pub fn Model.listed(self) -> List<Int> {
  List.filled_by(@pieces.size, at => at).sorted_by(at => @pieces[at].span)
}

// The findings come first and backward, so that their order can't pass for the members'.
pub fn Model.list(self) -> Text {
  var list = ""
  for at in @defects().reversed() { list.add("finding {@pieces[at].name}: crack {at}\n") }
  for span in 0..@span_count() {
    list.add("span S{span}\n")
    for piece in @pieces.filter(piece => piece.span == span) {
      groups = piece.groups().map(group => group.map(support => @name_of(support)).join(" "))
      list.add("{piece.kind.name} {piece.name} on {groups.join(" and ")}\n")
    }
  }

  list
}

pub fn Model.name_of(self, support: Int?) -> Text {
  if support is some(at) { @pieces[at].name } else { "ground" }
}

pub fn Model.defects(self) -> List<Int> { @listed().filter(at => @pieces[at].is_damaged) }

pub fn Model.shows(self, defect: Int) -> Bool {
  @pieces[defect].is_damaged and (@only_defect is none or @only_defect == defect)
}

// Every route down from a piece, without the piece itself.
fn Model.routes(self, start: Int) -> List<List<Int>> {
  @pieces[start].supports.flat_map(support => @routes_by(support))
}

fn Model.routes_by(self, support: Int?) -> List<List<Int>> {
  below = support else return [[]]
  @routes(below).map(route => route + [below])
}

fn Model.meets_defect(self, route: [Int]) -> Bool { route.any(at => @pieces[at].is_damaged) }

fn Model.is_held(self, start: Int, taken_away: [Int]) -> Bool {
  @pieces[start].groups().all(group => group.any(support => {
    below = support else return true
    not taken_away.has(below) and @is_held(below, taken_away)
  }))
}

// What the key should say of each shade, and what the list under a defect should, from the worst.
pub table Verdict | in_key: Str            | in_list: Str {
  sole            | "Solely dependent: every listed route passes through the defect" | "Solely dependent"
  needs_it        | "Needs it: not held with that defect alone taken away" | "Needs it"
  all_damaged     | "No way around all the defects: not held with them all taken away" | "No way around all the defects"
  has_clear       | "Another listed route meets no defect: still held with them all taken away" | "Another listed route meets no defect"
  not_above       | "Not above any defect" | ""
}

pub fn Model.verdict(self, start: Int, defect: Int) -> Verdict {
  routes = @routes(start)
  if not routes.any(route => route.has(defect)) { return :not_above }
  if routes.all(route => route.has(defect)) { return :sole }
  if not @is_held(start, [defect]) { return :needs_it }
  if not @is_held(start, @defects()) { :all_damaged } else { :has_clear }
}

pub fn Model.worst_verdict(self, start: Int) -> Verdict {
  shown = @defects().filter(defect => @shows(defect))
  shown.map(defect => @verdict(start, defect)).min_by(verdict => Int(verdict)) else :not_above
}

// On one defect's page, a white member may be above another.
pub fn Model.shade_meaning(self, verdict: Verdict) -> Text {
  if verdict is :not_above and @only_defect is some(defect) {
    return "Not above defect {@number(defect)}"
  }

  verdict.in_key
}

// What the key should say of the line from a piece to one of its supports.
pub fn Model.line_meaning(self, start: Int, support: Int?) -> Text {
  routes = @routes_by(support)
  damaged = routes.count(route => @meets_defect(route))
  if @only_defect is some(defect) and (damaged > 0 or @worst_verdict(start) is not :has_clear) {
    name = "defect {@number(defect)}"
    through = routes.count(route => route.has(defect))
    if through == 0 {
      return "Rests on: no route this way meets {name}, but one may meet another"
    }

    if through < routes.size { return "Rests on: some routes this way meet {name}" }
    return "Rests on: every route this way meets {name}"
  }

  if damaged == 0 {
    from = if @worst_verdict(start) is :has_clear {
      "a member with a way around"
    } else {
      "any other member"
    }

    return "Rests on: no route this way meets a defect, from {from}"
  }

  if damaged < routes.size { return "Rests on: some routes this way meet a defect" }
  "Rests on: every route this way meets a defect"
}

pub fn Model.panels_above(self, defect: Int) -> List<Int> {
  @listed().filter(at => @pieces[at].kind is :panel and @verdict(at, defect) is not :not_above)
}

pub fn Model.number(self, defect: Int) -> Int {
  (@defects().find(defect) else panic("it's a defect")) + 1
}

// One panel of a worse shade counts for more than all the panels of a milder one.
fn Model.weight(self, defect: Int) -> Int {
  @panels_above(defect).sum(at => match @verdict(at, defect) {
    :sole | :needs_it => (@pieces.size + 1).pow(2)
    :all_damaged => @pieces.size + 1
    :has_clear => 1
    :not_above => 0
  })
}

fn Model.rank(self, defect: Int) -> Int {
  weight = @weight(defect)
  1 + @defects().count(other => @weight(other) > weight)
}

// The defects that have an entry, in order.
pub fn Model.ranked(self) -> List<Int> {
  @defects()
    .filter(defect => @shows(defect))
    .map(defect => (@rank(defect), @number(defect), defect))
    .sorted()
    .map(each => each.2)
}

// What a defect's entry should say, a line at a time.
pub fn Model.entry(self, defect: Int) -> List<Text> {
  piece = @pieces[defect]
  var lines: List<Text> = [
    "Rank {@rank(defect)}, defect {@number(defect)}. Span S{piece.span}, {piece.kind.singular} {piece.name}: crack {defect}",
  ]
  panels = @panels_above(defect)
  if panels.is_empty() { lines.push("No deck panel is above it.") }
  for verdict in Verdict.all {
    names = panels.filter(at => @verdict(at, defect) == verdict).map(at => @name_of(at))
    if names.is_empty() { continue }
    lines.push("{verdict.in_list} ({names.size.with_noun("panel", "panels")}): {names.join(", ")}")
  }

  lines
}
