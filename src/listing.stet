// Reads an inspector's list, whose format README.md gives.
import graph
import unicode
import ./bridge { Bridge, Kind, Member, MemberId }

// The line is none if the mistake is in the list as a whole.
pub data Mistake { line: Size?, message: Text }

const ground = "ground"

// A list whose lines have been read, but whose names haven't been looked up, since a line may name
// a member that comes later.
type Draft {
  title: Text? = none,
  span_lines: Map<Text, Size> = Map(),
  members: List<ListedMember> = [],
  indexes: Map<Text, Size> = Map(),  // Where each name is in `members`.
  findings: List<ListedFinding> = [],
}

type ListedMember { name: Text, kind: Kind, span: Size, line: Size, rests_on: List<Text> }
type ListedFinding { member: Text, text: Text, line: Size }

// Fails with the first Mistake that it finds.
pub fn parse(text: Str) -> Bridge {
  var draft = Draft {}
  for index, line in text.trim_prefix("\u{feff}").lines() { draft.read_line(index + 1, line) }
  draft.check_spans()

  members = sorted_ground_up(draft.linked_members())
  Bridge { title: draft.title, span_names: draft.span_lines.keys(), members }
}

fn Draft.read_line(edit self, line: Size, text: Str) {
  words = unicode.words(text)
  keyword = words.first() else return
  if keyword.starts_with("#") { return }

  rest = words[1..].join(" ")
  match keyword {
    "bridge" => @read_title(line, rest)
    "span" => @read_span(line, rest)
    "finding" => @read_finding(line, rest)
    else => {
      kind = Kind.from_name(keyword) else fail Mistake {
        line,
        message: "expected bridge, span, panel, beam, bearing, pier or finding, but found {keyword}",
      }

      @read_member(line, kind, words[1..])
    }
  }
}

fn Draft.read_title(edit self, line: Size, title: Str) {
  if title.is_empty() { fail Mistake { line, message: "expected bridge TITLE" } }
  if @title is not none {
    fail Mistake { line, message: "the bridge already has a title" }
  }

  @title = title
}

fn Draft.read_span(edit self, line: Size, name: Str) {
  if name.is_empty() { fail Mistake { line, message: "expected span NAME" } }
  if @span_lines.get(name) is some(earlier) {
    fail Mistake { line, message: "span {name} is already listed on line {earlier}" }
  }

  @span_lines[name] = line
}

fn Draft.read_finding(edit self, line: Size, rest: Str) {
  (before, after) = rest.cut(':')
  member = before.trim()
  text = (after else "").trim()
  if member.is_empty() or text.is_empty() {
    fail Mistake { line, message: "expected finding MEMBER: WHAT WAS FOUND" }
  }

  @findings.push(ListedFinding { member, text, line })
}

fn Draft.read_member(edit self, line: Size, kind: Kind, words: [Str]) {
  malformed = Mistake { line, message: "expected {kind.name} NAME on SUPPORT..." }
  [name, "on", ..] = words else fail malformed
  rests_on: List<Text> = unicode.words(words[2..].join(" ").replace(",", " ")).map(word => "{word}")
  if rests_on.is_empty() { fail malformed }

  span = Size.of(@span_lines.size - 1)
    else fail Mistake { line, message: "{name} comes before the first span line" }

  if name == ground or name.has(',') or name.has(':') {
    fail Mistake { line, message: "a member's name can't be ground, or have a comma or a colon" }
  }

  if @indexes.get(name) is some(earlier) {
    fail Mistake { line, message: "{name} is already listed on line {@members[earlier].line}" }
  }

  // A repeat is probably a slip for another support, whose route would then be missed.
  if first_repeat(rests_on) is some(repeat) {
    fail Mistake { line, message: "{name} rests on {repeat} twice" }
  }

  @indexes[name] = @members.size
  @members.push(ListedMember { name, kind, span, line, rests_on })
}

fn first_repeat(names: [Text]) -> Text? {
  var seen = Set<Text>()
  for name in names {
    if seen.has(name) { return name }
    seen.add(name)
  }

  none
}

fn Draft.check_spans(self) {
  if @span_lines.is_empty() { fail Mistake { line: none, message: "no spans are listed" } }

  used = Set.of(@members.map(member => member.span))
  for span, entry in @span_lines.entry_list() {
    if not used.has(span) {
      fail Mistake { line: entry.value, message: "span {entry.key} has no members" }
    }
  }
}

// Returns the members in the list's order, with their findings, and supports that index that order.
fn Draft.linked_members(self) -> List<Member> {
  var members = List<Member>()
  for listed in @members {
    members.push(Member {
      name: listed.name,
      kind: listed.kind,
      span: listed.span,
      line: listed.line,
      supports: listed.rests_on
        .filter(name => name != ground)
        .map(name => @find(name, listed.line)),
      is_on_ground: listed.rests_on.has(ground),
      findings: [],
    })
  }

  for finding in @findings {
    members[@find(finding.member, finding.line)].findings.push(finding.text)
  }

  members
}

fn Draft.find(self, name: Str, line: Size) -> Size {
  @indexes.get(name) else fail Mistake { line, message: "no member is named {name}" }
}

// Puts each member after all that it rests on, and renumbers the supports to match.
fn sorted_ground_up(members: [Member]) -> List<Member> {
  rests_on = graph.Graph.of(members, (edges, member) => {
    for support in member.supports { edges.add(support) }
  })

  order = rests_on.reverse_toposort() catch cycle {
    first = members[cycle.nodes[0]]
    names = cycle.nodes.map(index => members[index].name).join(" on ")
    fail Mistake { line: first.line, message: "a member rests on itself: {names} on {first.name}" }
  }

  var ids = List<MemberId>.filled(members.size, 0)
  for id, index in order { ids[index] = id }

  order.map(index => {
    member = members[index]
    Member { ..member, supports: member.supports.map(support => ids[support]) }
  })
}
