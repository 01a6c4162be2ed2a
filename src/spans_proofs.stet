// What a span's description means, in terms of the bridge alone.
part of spans

// ## The rules
// Spans that have equal descriptions are alike in the bridge itself, member for member.
pub proof fn equal_patterns_match(bridge: Bridge, rows: [Size], spans: [Span], a: Size, b: Size) {
  require are_described(bridge, rows, spans), a < spans.size, b < spans.size
  require spans[a].pattern == spans[b].pattern
  claim spans[a].members.size == spans[b].members.size
  claim every at, id in spans[a].members {
    are_counterparts(bridge, id, spans[b].members[at]) and rows[id] == rows[spans[b].members[at]]
  } by {
    spec other = spans[b].members[at]
    equal_roles_connect_alike(bridge, rows, id, other, spans[a].pattern[at], spans[b].pattern[at])
    equal_roles_connect_alike(bridge, rows, other, id, spans[b].pattern[at], spans[a].pattern[at])
    counts_at(bridge.members, a, spans[a].members, at)
    counts_at(bridge.members, b, spans[b].members, at)
    same_kinds_count_alike(
      bridge.members,
      spans[a].members[..at],
      spans[b].members[..at],
      bridge.members[id].kind,
    )
  }
}

// One support is never mistaken for another: seen from anywhere, each member has a Place of its
// own.
pub proof fn places_tell_members_apart(
  bridge: Bridge,
  a: MemberId,
  b: MemberId,
  seen_from: MemberId,
) {
  require a < bridge.members.size, b < bridge.members.size, seen_from < bridge.members.size
  claim if a != b {
    place_of(bridge, a, seen_from) != place_of(bridge, b, seen_from)
  }

  counts_differ(bridge.members, a, b, bridge.members.size)
  counts_differ(bridge.members, b, a, bridge.members.size)
}

// ## Their terms
// Whether two members play the same part in their spans, as the second beam of each might.
pub spec fn are_counterparts(bridge: Bridge, a: MemberId, b: MemberId) -> Bool {
  is_connected_like(bridge, a, b)
    and is_connected_like(bridge, b, a)
    and is_grouped_like(bridge, a, b)
    and is_grouped_like(bridge, b, a)
    and bridge.members[a].kind == bridge.members[b].kind
    and count_before(bridge.members, a) == count_before(bridge.members, b)
    and bridge.members[a].is_on_ground() == bridge.members[b].is_on_ground()
}

// Whether for each member that `a` rests on or carries, `b` has one in the same Place.
spec fn is_connected_like(bridge: Bridge, a: MemberId, b: MemberId) -> Bool {
  a < bridge.members.size
    and b < bridge.members.size
    and (every support in supports_of(bridge.members[a]) {
      any other in supports_of(bridge.members[b]) {
        place_of(bridge, support, a) == place_of(bridge, other, b)
      }
    })
    and every load in 0..bridge.members.size {
      if supports_of(bridge.members[load]).has(a) {
        any other in 0..bridge.members.size {
          supports_of(bridge.members[other]).has(b)
            and place_of(bridge, load, a) == place_of(bridge, other, b)
        }
      }
    }
}

// Whether, if `a` has several groups, so does `b`, with one in just the same Places for each.
spec fn is_grouped_like(bridge: Bridge, a: MemberId, b: MemberId) -> Bool {
  a < bridge.members.size
    and b < bridge.members.size
    and if bridge.members[a].groups.size > 1 {
      bridge.members[b].groups.size > 1 and every group in bridge.members[a].groups {
        any other in bridge.members[b].groups {
          group.has_ground == other.has_ground and every place: Place {
            has_place(bridge, a, group, place) == has_place(bridge, b, other, place)
          }
        }
      }
    }
}

// Whether one of a member's groups has a support in this Place.
spec fn has_place(bridge: Bridge, id: MemberId, group: Group, place: Place) -> Bool {
  any support in group.supports { place_of(bridge, support, id) == place }
}

// Whether each span has just its own members, in order, and a true Role for each.
pub spec fn are_described(bridge: Bridge, rows: [Size], spans: [Span]) -> Bool {
  every index, span in spans {
    are_members_of_span(bridge.members, index, span.members)
      and span.pattern.size == span.members.size
      and every at, id in span.members { is_role_of(bridge, rows, id, span.pattern[at]) }
  }
}

spec fn is_role_of(bridge: Bridge, rows: [Size], id: MemberId, role: Role) -> Bool {
  has_own_part(bridge, rows, id, role) and are_loads(bridge, id, bridge.members.size, role.carries)
}

// Whether the Role is right in all but what it carries, which depends on later members.
spec fn has_own_part(bridge: Bridge, rows: [Size], id: MemberId, role: Role) -> Bool {
  id < bridge.members.size == rows.size
    and role.kind == bridge.members[id].kind
    and role.row == rows[id]
    and role.is_on_ground == bridge.members[id].is_on_ground()
    and are_placed_groups(bridge, id, role.groups)
    and every place: Place {
      role.rests_on.has(place) == rests_on_place(bridge, id, place)
    }
}

spec fn are_placed_groups(bridge: Bridge, id: MemberId, placed: Set<PlacedGroup>) -> Bool {
  if id >= bridge.members.size { return false }
  groups = bridge.members[id].groups
  if groups.size <= 1 {
    return every each: PlacedGroup { not placed.has(each) }
  }

  (every group in groups {
    any each in placed { is_placed_group(bridge, id, group, each) }
  })
    and every each in placed {
      any group in groups { is_placed_group(bridge, id, group, each) }
    }
}

spec fn is_placed_group(bridge: Bridge, id: MemberId, group: Group, placed: PlacedGroup) -> Bool {
  placed.has_ground == group.has_ground and every place: Place {
    placed.places.has(place) == has_place(bridge, id, group, place)
  }
}

// Whether these are the Places of what a member carries, among the first `count` members.
spec fn are_loads(bridge: Bridge, id: MemberId, count: Int, carries: Set<Place>) -> Bool {
  count <= bridge.members.size and every place: Place {
    carries.has(place) == any load in 0..count {
      supports_of(bridge.members[load]).has(id) and place_of(bridge, load, id) == place
    }
  }
}

spec fn rests_on_place(bridge: Bridge, id: MemberId, place: Place) -> Bool {
  id < bridge.members.size
    and any support in supports_of(bridge.members[id]) { place_of(bridge, support, id) == place }
}

// Where one member is, as seen from another. It's none only if there's no such member.
pub spec fn place_of(bridge: Bridge, id: Int, seen_from: Int) -> Place? {
  opaque

  claim (result is not none)
    == (0 <= id < bridge.members.size and 0 <= seen_from < bridge.members.size)

  if not (0 <= id < bridge.members.size and 0 <= seen_from < bridge.members.size) { return none }
  spans_away = bridge.members[id].span - bridge.members[seen_from].span
  Place {
    spans_away,
    kind: bridge.members[id].kind,
    position: if spans_away < 0 {
      count_after(bridge.members, id)
    } else {
      count_before(bridge.members, id)
    },
  }
}

// Whether `a` comes before `b` in a span: by kind, and then as they were listed.
spec fn precedes(members: [Member], a: Int, b: Int) -> Bool {
  0 <= a < members.size
    and 0 <= b < members.size
    and (Int(members[a].kind) < Int(members[b].kind)
      or (members[a].kind == members[b].kind
        and (members[a].list_order < members[b].list_order
          or (members[a].list_order == members[b].list_order and a < b))))
}

// Whether these are of one kind and in one span, and `a` is listed first.
spec fn is_listed_before(members: [Member], a: Int, b: Int) -> Bool {
  precedes(members, a, b)
    and members[a].span == members[b].span
    and members[a].kind == members[b].kind
}

pub spec fn count_before(members: [Member], id: Int) -> Int {
  range_list(0, members.size).count(other => is_listed_before(members, other, id))
}

pub spec fn count_after(members: [Member], id: Int) -> Int {
  range_list(0, members.size).count(other => is_listed_before(members, id, other))
}

// ## The proof
spec fn are_positions(bridge: Bridge, found: [Position]) -> Bool {
  found.size == bridge.members.size
    and every id, position in found { is_position_of(bridge.members, id, position) }
}

spec fn is_position_of(members: [Member], id: Int, position: Position) -> Bool {
  position.from_first == count_before(members, id)
    and position.from_last == count_after(members, id)
}

spec fn kind_count(members: [Member], ids: [MemberId], kind: Kind) -> Int {
  ids.count(id => is_kind(members, id, kind))
}

// Which of the first `count` members are in this span.
spec fn ids_in_span(members: [Member], span: Int, count: Int) -> [MemberId] {
  decreases count
  claim every id in result {
    id < count and id < members.size and members[id].span == span
  }

  claim every id in 0..min(count, members.size) {
    if members[id].span == span and count <= members.size <= max_member_count { result.has(id) }
  }

  claim result.all_distinct(id => id)

  if not (0 < count <= members.size <= max_member_count) { return [] }
  earlier = ids_in_span(members, span, count - 1)
  if members[count - 1].span == span { earlier + [count - 1] } else { earlier }
}

// Whether these are just this span's members, once each, and in order.
spec fn are_members_of_span(members: [Member], span: Int, ids: [MemberId]) -> Bool {
  is_permutation(ids, ids_in_span(members, span, members.size))
    and (every id in ids { id < members.size and members[id].span == span })
    and (every id, member in members {
      if member.span == span { ids.has(id) }
    })
    and every later in 0..ids.size {
      every earlier in 0..later { precedes(members, ids[earlier], ids[later]) }
    }
}

// Counting within a span's sorted members gives the same answers as counting through the whole
// bridge.
proof fn counts_in_order(members: [Member], span: Int, ids: [MemberId]) {
  require are_members_of_span(members, span, ids), members.size <= max_member_count
  claim every at, id in ids {
    count_before(members, id) == kind_count(members, ids[..at], members[id].kind)
      and count_after(members, id) == kind_count(members, ids[at + 1..], members[id].kind)
  } by {
    counts_at(members, span, ids, at)
  }
}

proof fn counts_at(members: [Member], span: Int, ids: [MemberId], at: Int) {
  require are_members_of_span(members, span, ids),
    members.size <= max_member_count,
    0 <= at < ids.size
  claim count_before(members, ids[at]) == kind_count(members, ids[..at], members[ids[at]].kind)
  claim count_after(members, ids[at]) == kind_count(members, ids[at + 1..], members[ids[at]].kind)

  id = ids[at]
  counts_in_span(members, id, members.size)
  prove count_before(members, id) == ids.count(other => is_listed_before(members, other, id))
  prove count_after(members, id) == ids.count(other => is_listed_before(members, id, other))
  prove ids[at..].count(other => is_listed_before(members, other, id)) == 0
  prove ids[..at + 1].count(other => is_listed_before(members, id, other)) == 0
  count_same(
    ids[..at],
    other => is_listed_before(members, other, id),
    other => is_kind(members, other, members[id].kind),
  )
  count_same(
    ids[at + 1..],
    other => is_listed_before(members, id, other),
    other => is_kind(members, other, members[id].kind),
  )
}

proof fn counts_in_span(members: [Member], id: Int, count: Int) {
  require 0 <= id < members.size, 0 <= count <= members.size <= max_member_count
  decreases count
  claim range_list(0, count).count(other => is_listed_before(members, other, id))
    == ids_in_span(members, members[id].span, count)
      .count(other => is_listed_before(members, other, id))
  claim range_list(0, count).count(other => is_listed_before(members, id, other))
    == ids_in_span(members, members[id].span, count)
      .count(other => is_listed_before(members, id, other))

  if count > 0 { counts_in_span(members, id, count - 1) }
}

proof fn equal_roles_connect_alike(
  bridge: Bridge,
  rows: [Size],
  a: MemberId,
  b: MemberId,
  role_a: Role,
  role_b: Role,
) {
  require is_role_of(bridge, rows, a, role_a), is_role_of(bridge, rows, b, role_b), role_a == role_b
  claim is_connected_like(bridge, a, b)
  claim is_grouped_like(bridge, a, b) by {
    equal_groups_match(bridge, a, b, role_a.groups, role_b.groups)
  }

  prove every support in supports_of(bridge.members[a]) {
    place_of(bridge, support, a) is some(place)
      and role_a.rests_on.has(place)
      and role_b.rests_on.has(place)
  }

  prove every load in 0..bridge.members.size {
    if supports_of(bridge.members[load]).has(a) {
      place_of(bridge, load, a) is some(place)
        and role_a.carries.has(place)
        and role_b.carries.has(place)
    }
  }
}

proof fn equal_groups_match(
  bridge: Bridge,
  a: MemberId,
  b: MemberId,
  placed_a: Set<PlacedGroup>,
  placed_b: Set<PlacedGroup>,
) {
  require are_placed_groups(bridge, a, placed_a),
    are_placed_groups(bridge, b, placed_b),
    placed_a == placed_b
  claim is_grouped_like(bridge, a, b)

  if bridge.members[a].groups.size > 1 {
    prove every each in placed_a {
      any other in bridge.members[b].groups { is_placed_group(bridge, b, other, each) }
    }
  }
}

proof fn same_kinds_count_alike(members: [Member], a: [MemberId], b: [MemberId], kind: Kind) {
  require a.size == b.size,
    every at, id in a { is_kind(members, id, kind) == is_kind(members, b[at], kind) }
  decreases a.size
  claim kind_count(members, a, kind) == kind_count(members, b, kind)

  if a.size > 0 {
    same_kinds_count_alike(members, a[..a.size - 1], b[..b.size - 1], kind)
  }
}

proof fn patterns_count_alike(
  members: [Member],
  by_span: [List<MemberId>],
  spans: [Span],
  kind: Kind,
) {
  require spans.size == by_span.size,
    every index, span in spans {
      span.pattern.size == by_span[index].size and every at, role in span.pattern {
        (role.kind == kind) == is_kind(members, by_span[index][at], kind)
      }
    }

  decreases spans.size
  claim spans.sum(span => span.pattern.count(role => role.kind == kind))
    == by_span.sum(ids => ids.count(id => is_kind(members, id, kind)))

  if spans.size > 0 {
    last = spans.size - 1
    patterns_count_alike(members, by_span[..last], spans[..last], kind)
  }
}

// Equality of patterns goes through their Sets, which is slow to prove in a larger context.
pub proof fn equal_to_the_same(a: List<Role>, b: List<Role>, first: List<Role>) {
  require a == first, b == first
  claim a == b
}

// Among the first `count` members, more come before `b` than before `a`, and fewer after it.
proof fn counts_differ(members: [Member], a: MemberId, b: MemberId, count: Size) {
  decreases count
  claim if is_listed_before(members, a, b) {
    range_list(0, count).count(other => is_listed_before(members, other, a)) + Int(a < count)
        <= range_list(0, count).count(other => is_listed_before(members, other, b))
      and range_list(0, count).count(other => is_listed_before(members, b, other)) + Int(b < count)
        <= range_list(0, count).count(other => is_listed_before(members, a, other))
  }

  if count > 0 { counts_differ(members, a, b, count - 1) }
}
