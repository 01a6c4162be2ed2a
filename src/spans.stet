// Describes each span without its members' names, so that two spans can be compared.
import ./bridge { Bridge, Kind, Member, MemberId }

pub data Span {
  members: List<MemberId>,  // These are in order of kind, and then as they were listed.
  pattern: List<Role>,      // This has a Role for each of `members`.
}

// What a member is, and how it's connected.
pub data Role {
  kind: Kind,
  row: Size,
  is_on_ground: Bool,
  rests_on: Set<Place>,
  carries: Set<Place>,
}

// Where another member is, as seen from a span.
//
// `position` counts the members of that kind in that span. In an earlier span it counts back from
// the last, so that "the nearest pier" is the same Place whether or not an abutment comes before
// it.
pub data Place { spans_away: Int, kind: Kind, position: Size }

// A member's position among those of its kind in its span, counted from each end.
type Position { from_first: Size = 0, from_last: Size = 0 }

pub fn describe(bridge: Bridge, rows: [Size]) -> List<Span> {
  require rows.size == bridge.members.size
  claim are_spans_of(bridge, result)

  groups = members_by_span(bridge)
  found = roles(bridge, rows, positions(bridge, groups))
  groups.map(members => Span { members, pattern: members.map(id => found[id]) })
}

// Whether each member is in its own span, and the spans' patterns hold as many members of each kind
// as the bridge does.
pub spec fn are_spans_of(bridge: Bridge, spans: [Span]) -> Bool {
  spans.size == bridge.span_names.size
    and (every id, member in bridge.members { spans[member.span].members.has(id) })
    and every kind: Kind {
      spans.sum(span => span.pattern.count(role => role.kind == kind))
        == bridge.members.count(member => member.kind == kind)
    }
}

fn members_by_span(bridge: Bridge) -> List<List<MemberId>> {
  claim result.size == bridge.span_names.size
  claim are_groups_of(bridge.members, bridge.members.size, result)

  var groups = List<List<MemberId>>.filled(bridge.span_names.size, [])
  for id, member in bridge.members {
    invariant groups.size == bridge.span_names.size and are_groups_of(bridge.members, id, groups)

    groups[member.span].push(id)
  }

  for span in 0..groups.size {
    groups[span].sort_by(id => (Int(bridge.members[id].kind), bridge.members[id].line))
  }

  groups
}

// Whether the groups hold the first `count` members, each in its own span.
spec fn are_groups_of(members: [Member], count: Int, groups: [List<MemberId>]) -> Bool {
  0 <= count <= members.size
    and (every group in groups {
      every id in group { id < members.size }
    })
    and (every id in 0..count {
      members[id].span < groups.size and groups[members[id].span].has(id)
    })
    and every kind: Kind {
      groups.sum(group => group.count(id => is_kind(members, id, kind)))
        == members[..count].count(member => member.kind == kind)
    }
}

spec fn is_kind(members: [Member], id: MemberId, kind: Kind) -> Bool {
  id < members.size and members[id].kind == kind
}

fn positions(bridge: Bridge, groups: [List<MemberId>]) -> List<Position> {
  var found = List.filled(bridge.members.size, Position {})
  for group in groups {
    for alike in group.chunks_by(id => bridge.members[id].kind) {
      for at, id in alike {
        found[id] = Position { from_first: at, from_last: alike.size - 1 - at }
      }
    }
  }

  found
}

fn roles(bridge: Bridge, rows: [Size], member_positions: [Position]) -> List<Role> {
  claim result.size == bridge.members.size
  claim every id, role in result { role.kind == bridge.members[id].kind }

  var found = List<Role>()
  for id, member in bridge.members {
    var rests_on = Set<Place>()
    for support in member.supports {
      rests_on.add(place(bridge, member_positions, support, seen_from: id))
      found[support].carries.add(place(bridge, member_positions, id, seen_from: support))
    }

    found.push(Role {
      kind: member.kind,
      row: rows[id],
      is_on_ground: member.is_on_ground,
      rests_on,
      carries: Set(),
    })
  }

  found
}

fn place(bridge: Bridge, member_positions: [Position], id: MemberId, seen_from: MemberId) -> Place {
  spans_away = bridge.members[id].span - bridge.members[seen_from].span
  position = member_positions[id]
  Place {
    spans_away,
    kind: bridge.members[id].kind,
    position: if spans_away < 0 { position.from_last } else { position.from_first },
  }
}
