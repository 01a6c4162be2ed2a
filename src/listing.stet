// Reads an inspector's list, whose format README.md gives.
import graph
import unicode
import ./bridge { Bridge, Group, Kind, Member, MemberId }

// The line is none if the mistake is in the list as a whole.
pub data Mistake { line: Size?, message: Text }

const ground = "ground"
const group_break = "and"

// A word processor may show any of these as the end of a line, as it does a form feed. If one
// counted as a space, a finding after it would be lost in the comment or the finding before. An
// editor doesn't number lines by them.
const soft_breaks: List<Text> = ["\u{b}", "\u{85}", "\u{2028}", "\u{2029}"]

// A list whose lines have been read, but whose names haven't been looked up, since a line may name
// a member that comes later.
type Draft {
  title: Text? = none,
  span_lines: Map<Text, Size> = Map(),
  members: List<ListedMember> = [],
  indexes: Map<Text, Size> = Map(),  // Where each name is in `members`.
  findings: List<ListedFinding> = [],
  run_ons: List<RunOn> = [],

  // These count a faulty line that may have been meant as a member, so that an earlier line isn't
  // blamed for its absence.
  filled_spans: Set<Int> = Set(),
  refused_names: Set<Text> = Set(),
}

// `rests_on` has the words after "on", including any "and".
type ListedMember { name: Text, kind: Kind, span: Size, line: Size, rests_on: List<Text> }
type ListedFinding { member: Text, text: Text, line: Size }

// A "finding NAME:" past the start of a line, as when the line break before it was lost. It's only
// a remark if no member has that name.
type RunOn { name: Text, line: Size }

// Fails with the Mistake that's on the earliest line, unless there's a NUL. Whether a line is wrong
// can depend on those after it, so every check runs before one is chosen.
pub fn parse(text: Str) -> Bridge {
  // No bridge comes from a list that has a NUL.
  claim if text.has(0) { fails }

  // A copy that was cut short may have been filled out with them, and its other mistakes may come
  // from that.
  if text.find(0) is some(at) {
    fail Mistake {
      line: plain_text(text[..at]).count("\n") + 1,
      message: "the list has a NUL byte, so it may be damaged",
    }
  }

  var draft = Draft {}, mistakes = List<Mistake>()
  for index, line in plain_text(text).lines() {
    for piece in line.split('\u{c}') {
      draft.read_line(index + 1, piece) catch mistake {
        if mistakes.is_empty() { mistakes.push(mistake) }
      }
    }
  }

  draft.check_run_ons(edit mistakes)
  draft.check_spans(edit mistakes)
  rests_on = draft.support_graph(edit mistakes)
  findings = draft.findings_by_member(edit mistakes)
  ground_up = rests_on.reverse_toposort() catch _ {
    mistakes.push(draft.first_circle(rests_on))
    []
  }

  if mistakes.min_by(mistake => mistake.line else 0) is some(first) { fail first }
  if draft.span_lines.is_empty() { fail Mistake { line: none, message: "no spans are listed" } }

  members = draft.members_in(ground_up, findings)
  Bridge { title: draft.title, span_names: draft.span_lines.keys(), members }
}

// Makes each break that's counted an LF, and each other one a form feed. It also drops the
// byte-order marks, since a list that was joined from several files may have one where each began.
fn plain_text(text: Str) -> Text {
  var plain = text.replace("\u{feff}", "")
  if plain.has('\r') { plain = plain.replace("\r\n", "\n").replace("\r", "\n") }
  for soft_break in soft_breaks {
    if plain.contains(soft_break) { plain = plain.replace(soft_break, "\u{c}") }
  }

  plain
}

fn Draft.read_line(edit self, line: Size, text: Str) {
  for name in run_on_names(text) { @run_ons.push(RunOn { name, line }) }

  words = unicode.words(text)
  keyword = words.first() else return
  if keyword.starts_with("#") { return }

  rest = words[1..].join(" ")
  match keyword {
    "bridge" => @read_title(line, rest)
    "span" => @read_span(line, rest)
    "finding" => @read_finding(line, rest)
    else => {
      @filled_spans.add(@span_lines.size - 1)
      @read_member(line, keyword, words[1..]) catch mistake {
        @refused_names.extend(possible_names(words))
        fail mistake
      }
    }
  }
}

// The name in each "finding NAME:" that isn't at the line's start, in order. A comment starts after
// its # signs, so that they can switch a finding off.
fn run_on_names(text: Str) -> List<Text> {
  (_, from_start) = unicode.split_prefix_where(text, char => char == '#' or char.is_space())
  rest = from_start.trim_prefix("finding")
  if not rest.contains("finding") { return [] }

  (before_colons, some(_)) = rest.cut_last(':') else return []
  before_colons.split(':').filter_map(piece => {
    [.., before, name] = unicode.words(piece) else return none
    if before.ends_with("finding") { "{name}" } else { none }
  })
}

// The names that a faulty line may have been meant to list. They're its words before "on", apart
// from a kind at the start.
fn possible_names(words: [Str]) -> List<Text> {
  rest = if Kind.from_name(words[0]) is none { words } else { words[1..] }
  end = rest.find_last_where(word => word == "on") else rest.size
  rest[..end].join(" ").split_in(ascii_set(" ,:")).map(name => "{name}")
}

fn Draft.read_title(edit self, line: Size, title: Str) {
  // This may be the end of a finding that was wrapped. A second title has its own message.
  if @title is none and not @span_lines.is_empty() {
    fail Mistake { line, message: "the title must come before the first span" }
  }

  if title.is_empty() { fail Mistake { line, message: "expected bridge TITLE" } }
  if @title is not none {
    fail Mistake { line, message: "the bridge already has a title" }
  }

  @title = title
}

fn Draft.read_span(edit self, line: Size, name: Str) {
  if name.is_empty() { fail Mistake { line, message: "expected span NAME" } }
  if @span_lines.get(name) is some(earlier) {
    fail Mistake { line, message: "span {name} is already listed on line {earlier}" }
  }

  @span_lines[name] = line
}

fn Draft.read_finding(edit self, line: Size, rest: Str) {
  (before, after) = rest.cut(':')
  member = before.trim()
  text = (after else "").trim()
  if member.is_empty() or text.is_empty() {
    fail Mistake { line, message: "expected finding MEMBER: WHAT WAS FOUND" }
  }

  @findings.push(ListedFinding { member, text, line })
}

fn Draft.read_member(edit self, line: Size, keyword: Str, words: [Str]) {
  kind = Kind.from_name(keyword) else fail Mistake {
    line,
    message: "expected bridge, span, panel, beam, bearing, pier or finding, but found {keyword}",
  }

  malformed = Mistake { line, message: "expected {kind.name} NAME on SUPPORT..." }
  [name, "on", ..] = words else fail malformed
  rests_on: List<Text> = unicode.words(words[2..].join(" ").replace(",", " ")).map(word => "{word}")
  if rests_on.is_empty() { fail malformed }

  span = Size.of(@span_lines.size - 1)
    else fail Mistake { line, message: "{name} comes before the first span line" }

  if name == ground or name.has(',') or name.has(':') {
    fail Mistake { line, message: "a member's name can't be ground, or have a comma or a colon" }
  }

  if name == group_break {
    fail Mistake { line, message: "a member's name can't be and" }
  }

  if @indexes.get(name) is some(earlier) {
    fail Mistake { line, message: "{name} is already listed on line {@members[earlier].line}" }
  }

  fault = fault_in_supports(name, rests_on, has_comma: words[2..].any(word => word.has(',')))
  @indexes[name] = @members.size
  @members.push(ListedMember { name, kind, span, line, rests_on })

  // The member is kept, since it may close a circle that begins on an earlier line.
  if fault is some(message) { fail Mistake { line, message } }
}

fn fault_in_supports(name: Str, rests_on: [Text], has_comma: Bool) -> Text? {
  if rests_on.has(group_break) {
    if rests_on.split_where(word => word == group_break).any(group => group.is_empty()) {
      return "and needs a support on each side"
    }

    // "A, B and C" reads as if all three were needed.
    if has_comma { return "commas can't be mixed with and" }
  }

  // A repeat is probably a slip for another support, whose route would then be missed.
  "{name} rests on {try first_repeat(rests_on)} twice"
}

fn first_repeat(names: [Text]) -> Text? {
  var seen = Set<Text>()
  for name in names {
    if name == group_break { continue }
    if seen.has(name) { return name }
    seen.add(name)
  }

  none
}

fn Draft.check_run_ons(self, edit mistakes: List<Mistake>) {
  if @run_ons.first_where(run_on => @indexes.has(run_on.name)) is some(RunOn { name, line }) {
    mistakes.push(Mistake { line, message: "a finding on {name} needs a line of its own" })
  }
}

fn Draft.check_spans(self, edit mistakes: List<Mistake>) {
  for span, entry in @span_lines.entry_list() {
    if not @filled_spans.has(span) {
      mistakes.push(Mistake { line: entry.value, message: "span {entry.key} has no members" })
    }
  }
}

// Joins each member to those that it rests on, by their indexes in `members`. A name that isn't
// known is left out.
fn Draft.support_graph(self, edit mistakes: List<Mistake>) -> graph.Graph {
  graph.Graph.of(@members, (edges, listed) => {
    for name in listed.rests_on {
      if name == ground or name == group_break { continue }
      if @find(name, listed.line, edit mistakes) is some(index) { edges.add(index) }
    }
  })
}

fn Draft.findings_by_member(self, edit mistakes: List<Mistake>) -> List<List<Text>> {
  var found = List<List<Text>>.filled(@members.size, [])
  for finding in @findings {
    index = @find(finding.member, finding.line, edit mistakes) else continue
    found[index].push(finding.text)
  }

  found
}

fn Draft.find(self, name: Str, line: Size, edit mistakes: List<Mistake>) -> Size? {
  index = @indexes.get(name)
  if index is none and not @refused_names.has(name) {
    mistakes.push(Mistake { line, message: "no member is named {name}" })
  }

  index
}

// Makes the members of a list that has no mistakes. `order` has their indexes, in order of id.
fn Draft.members_in(self, order: [u32], findings: [List<Text>]) -> List<Member> {
  var ids = List<MemberId>.filled(order.size, 0)
  for id, index in order { ids[index] = id }

  order.map(index => {
    listed = @members[index]
    groups = listed.rests_on.split_where(word => word == group_break).map(names => Group {
      supports: names.filter_map(name => if name == ground { none } else { ids[@indexes[name]] }),
      has_ground: names.has(ground),
    })

    Member {
      name: listed.name,
      kind: listed.kind,
      span: listed.span,
      list_order: index,
      groups,
      findings: findings[index],
    }
  })
}

// Blames the earliest member that's on any circle, which needn't be the one that the sort met.
fn Draft.first_circle(self, rests_on: graph.Graph) -> Mistake {
  first =
    rests_on.cycles().find_where(circle => circle is not none) else panic("the sort met a circle")
  circle = rests_on.shortest_path(first, index => index == first) else panic("it's on a circle")
  names = circle.map(index => @members[index].name).join(" on ")
  Mistake { line: @members[first].line, message: "a member rests on itself: {names}" }
}
