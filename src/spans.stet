// Describes each span without its members' names, so that two spans can be compared.
import ./bridge { Bridge, Group, Kind, Member, MemberId }

part spans_proofs

pub data Span {
  members: List<MemberId>,  // These are in order of kind, and then as they were listed.
  pattern: List<Role>,      // This has a Role for each of `members`.
}

// What a member is, and how it's connected.
pub data Role {
  kind: Kind,
  row: Size,
  is_on_ground: Bool,
  rests_on: Set<Place>,
  carries: Set<Place>,
  groups: Set<PlacedGroup>,  // This is empty if there's only one, since that's all it rests on.
}

// The places are sorted, so that the order they were listed in makes no difference.
pub data PlacedGroup { places: List<Place>, has_ground: Bool }

// Where another member is, as seen from a span.
//
// `position` counts the members of that kind in that span. In an earlier span it counts back from
// the last, so that "the nearest pier" is the same Place whether or not an abutment comes before
// it.
pub data Place { spans_away: Int, kind: Kind, position: Size }

// A member's position among those of its kind in its span, counted from each end.
type Position { from_first: Size = 0, from_last: Size = 0 }

pub fn describe(bridge: Bridge, rows: [Size]) -> List<Span> {
  require rows.size == bridge.members.size
  claim are_spans_of(bridge, result)
  claim are_described(bridge, rows, result)

  groups = members_by_span(bridge)
  found = roles(bridge, rows, positions(bridge, groups))
  described = groups.map(members => Span { members, pattern: members.map(id => found[id]) })

  // Without this step, the counts need the prover's longer search.
  prove every kind: Kind {
    described.sum(span => span.pattern.count(role => role.kind == kind))
      == groups.sum(group => group.count(id => is_kind(bridge.members, id, kind)))
  } by {
    patterns_count_alike(bridge.members, groups, described, kind)
  }

  described
}

// Whether each member is in its own span, and the spans' patterns hold as many members of each kind
// as the bridge does.
pub spec fn are_spans_of(bridge: Bridge, spans: [Span]) -> Bool {
  spans.size == bridge.span_names.size
    and (every id, member in bridge.members { spans[member.span].members.has(id) })
    and every kind: Kind {
      spans.sum(span => span.pattern.count(role => role.kind == kind))
        == bridge.members.count(member => member.kind == kind)
    }
}

fn members_by_span(bridge: Bridge) -> List<List<MemberId>> {
  claim result.size == bridge.span_names.size
  claim are_groups_of(bridge.members, bridge.members.size, result)
  claim every span, group in result { is_group_of(bridge.members, span, group) }

  var groups = List<List<MemberId>>.filled(bridge.span_names.size, [])
  for id, member in bridge.members {
    invariant groups.size == bridge.span_names.size and are_groups_of(bridge.members, id, groups)
    invariant every span, group in groups { group == ids_in_span(bridge.members, span, id) }

    groups[member.span].push(id)
  }

  for span in 0..groups.size { sort_group(bridge, span, edit groups[span]) }

  groups
}

fn sort_group(bridge: Bridge, span: Size, edit group: [MemberId]) {
  proved require group == ids_in_span(bridge.members, span, bridge.members.size)
  claim is_permutation(group, old group)
  claim is_group_of(bridge.members, span, group)

  group.sort_by(id => (Int(bridge.members[id].kind), bridge.members[id].position, id))
}

// Whether the groups hold the first `count` members, each in its own span.
spec fn are_groups_of(members: [Member], count: Int, groups: [List<MemberId>]) -> Bool {
  0 <= count <= members.size
    and (every group in groups {
      every id in group { id < members.size }
    })
    and (every id in 0..count {
      members[id].span < groups.size and groups[members[id].span].has(id)
    })
    and every kind: Kind {
      groups.sum(group => group.count(id => is_kind(members, id, kind)))
        == members[..count].count(member => member.kind == kind)
    }
}

spec fn is_kind(members: [Member], id: MemberId, kind: Kind) -> Bool {
  id < members.size and members[id].kind == kind
}

fn positions(bridge: Bridge, groups: [List<MemberId>]) -> List<Position> {
  proved require groups.size == bridge.span_names.size
  proved require every span, group in groups { is_group_of(bridge.members, span, group) }
  claim are_positions(bridge, result)

  var found = List.filled(bridge.members.size, Position {})
  for span, group in groups {
    proof counts_in_group(bridge.members, span, group)
    for at, position in positions_in(bridge, group) {
      invariant found.size == bridge.members.size and every id, member in bridge.members {
        if member.span < span or group[..at].has(id) {
          is_position_of(bridge.members, id, found[id])
        }
      }

      found[group[at]] = position
    }
  }

  found
}

fn positions_in(bridge: Bridge, group: [MemberId]) -> List<Position> {
  proved require every id in group { id < bridge.members.size }
  claim result.size == group.size
  claim every at, position in result {
    position.from_first == kind_count(bridge.members, group[..at], bridge.members[group[at]].kind)
      and position.from_last
        == kind_count(bridge.members, group[at + 1..], bridge.members[group[at]].kind)
  }

  var totals = [0; 4], seen = [0; 4], found = List<Position>()
  for at, id in group {
    invariant every kind: Kind {
      totals[Int(kind)] == kind_count(bridge.members, group[..at], kind)
    }

    totals[Int(bridge.members[id].kind)] += 1
  }

  for at, id in group {
    invariant every kind: Kind {
      seen[Int(kind)] == kind_count(bridge.members, group[..at], kind)
    }

    invariant found.size == at and every done, position in found {
      position.from_first
          == kind_count(bridge.members, group[..done], bridge.members[group[done]].kind)
        and position.from_last
          == kind_count(bridge.members, group[done + 1..], bridge.members[group[done]].kind)
    }

    kind = Int(bridge.members[id].kind)
    found.push(Position { from_first: seen[kind], from_last: totals[kind] - seen[kind] - 1 })
    seen[kind] += 1
  }

  found
}

fn roles(bridge: Bridge, rows: [Size], member_positions: [Position]) -> List<Role> {
  proved require rows.size == bridge.members.size, are_positions(bridge, member_positions)
  claim result.size == bridge.members.size
  claim every id, role in result { role.kind == bridge.members[id].kind }
  claim every id, role in result { is_role_of(bridge, rows, id, role) }

  var found = List<Role>()
  for id, member in bridge.members {
    var rests_on = Set<Place>()
    for at, support in member.supports {
      invariant every each: Place {
        rests_on.has(each)
          == any done in member.supports[..at] { place_of(bridge, done, id) == each }
      }

      invariant found.size == id and every done, role in found {
        has_own_part(bridge, rows, done, role)
          and are_loads(
            bridge,
            done,
            if member.supports[..at].has(done) { id + 1 } else { id },
            role.carries,
          )
      }

      rests_on.add(place(bridge, member_positions, support, seen_from: id))
      found[support].carries.add(place(bridge, member_positions, id, seen_from: support))
    }

    found.push(Role {
      kind: member.kind,
      row: rows[id],
      is_on_ground: member.is_on_ground,
      rests_on,
      carries: Set(),
      groups: placed_groups(bridge, member_positions, id),
    })
  }

  found
}

fn placed_groups(bridge: Bridge, member_positions: [Position], id: MemberId) -> Set<PlacedGroup> {
  proved require are_positions(bridge, member_positions)
  claim are_placed_groups(bridge, id, result)

  member = bridge.members[id]
  if not member.has_and() { return Set() }
  Set.of(member.groups.map(group => placed_group(bridge, member_positions, id, group)))
}

fn placed_group(
  bridge: Bridge,
  member_positions: [Position],
  id: MemberId,
  group: Group,
) -> PlacedGroup {
  proved require are_positions(bridge, member_positions)
  claim is_placed_group(bridge, id, group, result)

  var places =
    group.supports.map(support => place(bridge, member_positions, support, seen_from: id))
  places.sort_by(each => (each.spans_away, Int(each.kind), each.position))
  PlacedGroup { places, has_ground: group.has_ground }
}

fn place(bridge: Bridge, member_positions: [Position], id: MemberId, seen_from: MemberId) -> Place {
  proved require are_positions(bridge, member_positions)
  claim result == place_of(bridge, id, seen_from)

  spans_away = bridge.members[id].span - bridge.members[seen_from].span
  position = member_positions[id]
  Place {
    spans_away,
    kind: bridge.members[id].kind,
    position: if spans_away < 0 { position.from_last } else { position.from_first },
  }
}
