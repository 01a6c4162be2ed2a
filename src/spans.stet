// Describes each span without its members' names, so that two spans can be compared.
import ./bridge { Bridge, Group, Kind, Member, MemberId, max_member_count, supports_of }

part spans_proofs

pub data Span {
  members: List<MemberId>,  // These are in order of kind, and then as they were listed.
  pattern: List<Role>,      // This has a Role for each of `members`.
}

// What a member is, and how it's connected.
pub data Role {
  kind: Kind,
  row: Size,
  is_on_ground: Bool,
  rests_on: Set<Place>,
  carries: Set<Place>,
  groups: Set<PlacedGroup>,  // This is empty if there's only one, since that's all it rests on.
}

// The places are sorted, so that the order they were listed in makes no difference.
pub data PlacedGroup { places: List<Place>, has_ground: Bool }

// Where another member is, as seen from a span.
//
// `position` counts the members of that kind in that span. In an earlier span it counts back from
// the last, so that "the nearest pier" is the same Place whether or not an abutment comes before
// it.
pub data Place { spans_away: Int, kind: Kind, position: Size }

// A member's position among those of its kind in its span, counted from each end.
type Position { from_first: Size = 0, from_last: Size = 0 }

pub fn describe(bridge: Bridge, rows: [Size]) -> List<Span> {
  require rows.size == bridge.members.size
  claim are_spans_of(bridge, result)
  claim are_described(bridge, rows, result)

  by_span = members_by_span(bridge)
  found = roles(bridge, rows, positions(bridge, by_span))
  described = by_span.map(ids => Span { members: ids, pattern: ids.map(id => found[id]) })

  // Without this step, the counts need the prover's longer search.
  prove every kind: Kind {
    described.sum(span => span.pattern.count(role => role.kind == kind))
      == by_span.sum(ids => ids.count(id => is_kind(bridge.members, id, kind)))
  } by {
    patterns_count_alike(bridge.members, by_span, described, kind)
  }

  described
}

// Whether each member is in its own span, and the spans' patterns hold as many members of each kind
// as the bridge does.
pub spec fn are_spans_of(bridge: Bridge, spans: [Span]) -> Bool {
  spans.size == bridge.span_names.size
    and (every id, member in bridge.members { spans[member.span].members.has(id) })
    and every kind: Kind {
      spans.sum(span => span.pattern.count(role => role.kind == kind))
        == bridge.members.count(member => member.kind == kind)
    }
}

fn members_by_span(bridge: Bridge) -> List<List<MemberId>> {
  claim result.size == bridge.span_names.size
  claim are_members_by_span(bridge.members, bridge.members.size, result)
  claim every span, ids in result { are_members_of_span(bridge.members, span, ids) }

  var by_span = List<List<MemberId>>.filled(bridge.span_names.size, [])
  for id, member in bridge.members {
    invariant by_span.size == bridge.span_names.size
      and are_members_by_span(bridge.members, id, by_span)
    invariant every span, ids in by_span { ids == ids_in_span(bridge.members, span, id) }

    by_span[member.span].push(id)
  }

  for span in 0..by_span.size { sort_span_members(bridge, span, edit by_span[span]) }

  by_span
}

fn sort_span_members(bridge: Bridge, span: Size, edit ids: [MemberId]) {
  proved require ids == ids_in_span(bridge.members, span, bridge.members.size)
  claim is_permutation(ids, old ids)
  claim are_members_of_span(bridge.members, span, ids)

  ids.sort_by(id => (Int(bridge.members[id].kind), bridge.members[id].list_order, id))
}

// Whether the first `count` members have been shared out, each to its own span.
spec fn are_members_by_span(members: [Member], count: Int, by_span: [List<MemberId>]) -> Bool {
  0 <= count <= members.size
    and (every ids in by_span {
      every id in ids { id < members.size }
    })
    and (every id in 0..count {
      members[id].span < by_span.size and by_span[members[id].span].has(id)
    })
    and every kind: Kind {
      by_span.sum(ids => ids.count(id => is_kind(members, id, kind)))
        == members[..count].count(member => member.kind == kind)
    }
}

spec fn is_kind(members: [Member], id: MemberId, kind: Kind) -> Bool {
  id < members.size and members[id].kind == kind
}

fn positions(bridge: Bridge, by_span: [List<MemberId>]) -> List<Position> {
  proved require by_span.size == bridge.span_names.size
  proved require every span, ids in by_span { are_members_of_span(bridge.members, span, ids) }
  claim are_positions(bridge, result)

  var found = List.filled(bridge.members.size, Position {})
  for span, ids in by_span {
    proof counts_in_order(bridge.members, span, ids)
    for at, position in positions_in(bridge, ids) {
      invariant found.size == bridge.members.size and every id, member in bridge.members {
        if member.span < span or ids[..at].has(id) { is_position_of(bridge.members, id, found[id]) }
      }

      found[ids[at]] = position
    }
  }

  found
}

fn positions_in(bridge: Bridge, ids: [MemberId]) -> List<Position> {
  proved require every id in ids { id < bridge.members.size }
  claim result.size == ids.size
  claim every at, position in result {
    position.from_first == kind_count(bridge.members, ids[..at], bridge.members[ids[at]].kind)
      and position.from_last
        == kind_count(bridge.members, ids[at + 1..], bridge.members[ids[at]].kind)
  }

  var totals = [0; 4], seen = [0; 4], found = List<Position>()
  for at, id in ids {
    invariant every kind: Kind {
      totals[Int(kind)] == kind_count(bridge.members, ids[..at], kind)
    }

    totals[Int(bridge.members[id].kind)] += 1
  }

  for at, id in ids {
    invariant every kind: Kind {
      seen[Int(kind)] == kind_count(bridge.members, ids[..at], kind)
    }

    invariant found.size == at and every done, position in found {
      position.from_first == kind_count(bridge.members, ids[..done], bridge.members[ids[done]].kind)
        and position.from_last
          == kind_count(bridge.members, ids[done + 1..], bridge.members[ids[done]].kind)
    }

    kind = Int(bridge.members[id].kind)
    found.push(Position { from_first: seen[kind], from_last: totals[kind] - seen[kind] - 1 })
    seen[kind] += 1
  }

  found
}

fn roles(bridge: Bridge, rows: [Size], member_positions: [Position]) -> List<Role> {
  proved require rows.size == bridge.members.size, are_positions(bridge, member_positions)
  claim result.size == bridge.members.size
  claim every id, role in result { role.kind == bridge.members[id].kind }
  claim every id, role in result { is_role_of(bridge, rows, id, role) }

  var found = List<Role>()
  for id, member in bridge.members {
    var rests_on = Set<Place>()
    for at, support in member.supports() {
      invariant every each: Place {
        rests_on.has(each)
          == any done in supports_of(member)[..at] { place_of(bridge, done, id) == each }
      }

      invariant found.size == id and every done, role in found {
        has_own_part(bridge, rows, done, role)
          and are_loads(
            bridge,
            done,
            if supports_of(member)[..at].has(done) { id + 1 } else { id },
            role.carries,
          )
      }

      rests_on.add(place(bridge, member_positions, support, seen_from: id))
      found[support].carries.add(place(bridge, member_positions, id, seen_from: support))
    }

    found.push(Role {
      kind: member.kind,
      row: rows[id],
      is_on_ground: member.is_on_ground(),
      rests_on,
      carries: Set(),
      groups: placed_groups(bridge, member_positions, id),
    })
  }

  found
}

fn placed_groups(bridge: Bridge, member_positions: [Position], id: MemberId) -> Set<PlacedGroup> {
  proved require are_positions(bridge, member_positions)
  claim are_placed_groups(bridge, id, result)

  member = bridge.members[id]
  if not member.has_and() { return Set() }
  Set.of(member.groups.map(group => placed_group(bridge, member_positions, id, group)))
}

fn placed_group(
  bridge: Bridge,
  member_positions: [Position],
  id: MemberId,
  group: Group,
) -> PlacedGroup {
  proved require are_positions(bridge, member_positions)
  claim is_placed_group(bridge, id, group, result)

  var places =
    group.supports.map(support => place(bridge, member_positions, support, seen_from: id))
  places.sort_by(each => (each.spans_away, Int(each.kind), each.position))
  PlacedGroup { places, has_ground: group.has_ground }
}

fn place(bridge: Bridge, member_positions: [Position], id: MemberId, seen_from: MemberId) -> Place {
  proved require are_positions(bridge, member_positions)
  claim result == place_of(bridge, id, seen_from)

  spans_away = bridge.members[id].span - bridge.members[seen_from].span
  position = member_positions[id]
  Place {
    spans_away,
    kind: bridge.members[id].kind,
    position: if spans_away < 0 { position.from_last } else { position.from_first },
  }
}
