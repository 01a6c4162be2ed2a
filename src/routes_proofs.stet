// What the marks mean, in terms of whole routes, and the proof that the code gives just those.
part of routes

// ## The rules
// A member is marked as above a defect exactly when one of its routes passes through it.
pub proof fn shades_all_that_is_above(bridge: Bridge, start: MemberId, defect: MemberId) {
  require start < bridge.members.size
  claim (exposures(bridge)[start].dependence_on(defect) is not none)
    == (is_defect(bridge.members, defect) and has_route_through(bridge.members, start, defect))

  matches_routes(bridge.members, exposures(bridge), start, defect)
}

// A member is marked solely dependent on a defect exactly when no route goes around it.
pub proof fn sole_means_every_route(bridge: Bridge, start: MemberId, defect: MemberId) {
  require start < bridge.members.size
  claim (exposures(bridge)[start].dependence_on(defect) is some(:sole))
    == (is_defect(bridge.members, defect) and not has_route_around(bridge.members, start, defect))

  matches_routes(bridge.members, exposures(bridge), start, defect)
}

// A member that's above a defect is red or "Needs it" exactly when it isn't held without that one.
pub proof fn needed_means_not_held(bridge: Bridge, start: MemberId, defect: MemberId) {
  require start < bridge.members.size
  claim (exposures(bridge)[start].dependence_on(defect) is some(:sole | :needed))
    == (is_defect(bridge.members, defect)
      and not is_held(bridge.members, start, :one_member(defect)))

  matches_routes(bridge.members, exposures(bridge), start, defect)
  matches_held(bridge.members, exposures(bridge), start, defect)
}

// Nobody is reassured about a part that the defects together would bring down, or by a route that
// is itself damaged. Nor is anyone alarmed about a part that's held without them all.
pub proof fn other_route_is_clear(bridge: Bridge, start: MemberId, defect: MemberId) {
  require start < bridge.members.size
  claim if exposures(bridge)[start].dependence_on(defect) is some(dependence) {
    (dependence is :other_route) == is_held(bridge.members, start, :every_defect)
      and if dependence is :other_route { has_clear_route(bridge.members, start) }
  }

  matches_routes(bridge.members, exposures(bridge), start, defect)
  matches_held(bridge.members, exposures(bridge), start, defect)
}

// However the supports are split into groups, the same members are red, and the same are shaded.
pub proof fn groups_change_no_red_or_shading(
  a: Bridge,
  b: Bridge,
  start: MemberId,
  defect: MemberId,
) {
  require have_same_routes(a.members, b.members), start < a.members.size
  claim (exposures(a)[start].dependence_on(defect) is none)
    == (exposures(b)[start].dependence_on(defect) is none)
  claim (exposures(a)[start].dependence_on(defect) is some(:sole))
    == (exposures(b)[start].dependence_on(defect) is some(:sole))

  routes_ignore_groups(a.members, exposures(a), b.members, exposures(b), start, defect)
}

// A member's overall mark is the worst of its marks for each defect.
pub proof fn overall_mark_is_the_worst(bridge: Bridge, start: MemberId) {
  require start < bridge.members.size
  claim is_worst_mark(exposures(bridge)[start])

  spec exposure = exposures(bridge)[start]
  prove every defect: MemberId {
    if exposure.on_every_route.has(defect) or exposure.needs.has(defect) {
      exposure.on_some_route.has(defect)
    }
  } by {
    matches_held(bridge.members, exposures(bridge), start, defect)
    every_implies_some(bridge.members, exposures(bridge), start, defect)
  }

  nested_sets_give_the_worst(exposure)
}

// The rules for each shade in one, for a module that keeps the exposures.
pub proof fn marks_follow_routes(bridge: Bridge, found: [Exposure], start: MemberId) {
  require are_exposures_of(bridge, found), start < bridge.members.size
  claim every defect: MemberId {
    found[start].dependence_on(defect) == dependence_by_routes(bridge.members, start, defect)
  } by {
    matches_routes(bridge.members, found, start, defect)
    matches_held(bridge.members, found, start, defect)
  }
}

// A member's Exposure says whether it has a route that meets a defect, and one that meets none, and
// whether it has a way around the damage.
pub proof fn overall_mark_follows_routes(bridge: Bridge, found: [Exposure], start: MemberId) {
  require are_exposures_of(bridge, found), start < bridge.members.size
  claim has_damaged_route(bridge.members, start) == (found[start].dependence() is not none)
  claim has_clear_route(bridge.members, start) == found[start].has_clear_route
  claim if found[start].dependence() is none { found[start].has_clear_route }
  claim is_held(bridge.members, start, :every_defect)
    == (found[start].dependence() is none | some(:other_route))

  prove every defect: MemberId {
    found[start].on_some_route.has(defect)
        == (is_defect(bridge.members, defect) and has_route_through(bridge.members, start, defect))
      and (if found[start].on_every_route.has(defect) {
        found[start].on_some_route.has(defect) and not found[start].has_clear_route
      })
      and (if found[start].needs.has(defect) { not found[start].has_way_around })
  } by {
    matches_held(bridge.members, found, start, defect)
    matches_routes(bridge.members, found, start, defect)
    every_implies_some(bridge.members, found, start, defect)
  }

  matches_routes(bridge.members, found, start, 0)
  matches_held(bridge.members, found, start, 0)
  held_unless_above_a_defect(bridge.members, found, start)
  prove is_route(bridge.members, start, route_around(bridge.members, found, start, 0))
}

// The routes by way of a support are that support's own routes, with it in front.
pub proof fn routes_by_support(bridge: Bridge, start: MemberId, support: MemberId) {
  require start < bridge.members.size, supports_of(bridge.members[start]).has(support)
  claim has_route_by(bridge.members, start, support, meets_defect: false)
    == (not is_defect(bridge.members, support) and has_clear_route(bridge.members, support))
  claim has_route_by(bridge.members, start, support, meets_defect: true)
    == (has_damaged_route(bridge.members, support)
      or (is_defect(bridge.members, support) and has_clear_route(bridge.members, support)))

  prove every route: List<MemberId> {
    if is_route(bridge.members, support, route) {
      has_route_by(
        bridge.members,
        start,
        support,
        is_defect(bridge.members, support) or is_damaged_route(bridge.members, route),
      )
    }
  } by {
    route_is_short(bridge, support, route)
    prove is_route(bridge.members, start, [support] + route)
  }
}

// The same, for the routes that meet or miss one member.
pub proof fn routes_by_support_through(
  bridge: Bridge,
  start: MemberId,
  support: MemberId,
  id: MemberId,
) {
  require start < bridge.members.size, supports_of(bridge.members[start]).has(support)
  claim has_route_by_through(bridge.members, start, support, id, meets_it: false)
    == (support != id and has_route_around(bridge.members, support, id))
  claim has_route_by_through(bridge.members, start, support, id, meets_it: true)
    == (has_route_through(bridge.members, support, id)
      or (support == id and has_route_around(bridge.members, support, id)))

  prove every route: List<MemberId> {
    if is_route(bridge.members, support, route) {
      has_route_by_through(bridge.members, start, support, id, support == id or route.has(id))
    }
  } by {
    route_is_short(bridge, support, route)
    prove is_route(bridge.members, start, [support] + route)
  }
}

// ## Their terms
// A route from `start` lists the members below it, down to one that stands on the ground. It's
// empty if `start` stands there itself.
pub spec fn is_route(members: [Member], start: Int, route: [MemberId]) -> Bool {
  decreases route.size

  if not (0 <= start < members.size) { return false }
  if route.size == 0 { return members[start].is_on_ground() }
  supports_of(members[start]).has(route[0]) and is_route(members, route[0], route[1..])
}

pub spec fn is_defect(members: [Member], id: Int) -> Bool {
  0 <= id < members.size and members[id].findings.size > 0
}

pub spec fn has_route_through(members: [Member], start: Int, id: MemberId) -> Bool {
  any route: List<MemberId> { is_route(members, start, route) and route.has(id) }
}

pub spec fn has_route_around(members: [Member], start: Int, id: MemberId) -> Bool {
  any route: List<MemberId> { is_route(members, start, route) and not route.has(id) }
}

pub spec fn has_clear_route(members: [Member], start: Int) -> Bool {
  any route: List<MemberId> {
    is_route(members, start, route) and every id in route { not is_defect(members, id) }
  }
}

pub spec fn is_damaged_route(members: [Member], route: [MemberId]) -> Bool {
  any id in route { is_defect(members, id) }
}

pub spec fn has_damaged_route(members: [Member], start: Int) -> Bool {
  any route: List<MemberId> {
    is_route(members, start, route) and is_damaged_route(members, route)
  }
}

// Whether there's a route of this sort that begins with `first`, which is none for the ground.
pub spec fn has_route_by(
  members: [Member],
  start: Int,
  first: MemberId?,
  meets_defect: Bool,
) -> Bool {
  any route: List<MemberId> {
    is_route(members, start, route)
      and route.first() == first
      and is_damaged_route(members, route) == meets_defect
  }
}

// The same, for a route that does or doesn't pass through one member.
pub spec fn has_route_by_through(
  members: [Member],
  start: Int,
  first: MemberId?,
  id: MemberId,
  meets_it: Bool,
) -> Bool {
  any route: List<MemberId> {
    is_route(members, start, route) and route.first() == first and route.has(id) == meets_it
  }
}

// Which members are taken away.
pub type Removal = one_member(MemberId) | every_defect

spec fn is_removed(members: [Member], id: Int, removal: Removal) -> Bool {
  match removal {
    :one_member(removed) => id == removed
    :every_defect => is_defect(members, id)
  }
}

// Whether each of a member's groups has the ground, or a member that remains and is held.
pub spec fn is_held(members: [Member], id: Int, removal: Removal) -> Bool {
  decreases id

  0 <= id < members.size and every group in members[id].groups {
    group.has_ground or any support in group.supports {
      support < id
        and not is_removed(members, support, removal)
        and is_held(members, support, removal)
    }
  }
}

// Whether two bridges differ at most in their groups, as far as the shades go.
pub spec fn have_same_routes(a: [Member], b: [Member]) -> Bool {
  a.size == b.size and every id in 0..a.size {
    supports_of(a[id]) == supports_of(b[id])
      and a[id].is_on_ground() == b[id].is_on_ground()
      and is_defect(a, id) == is_defect(b, id)
  }
}

// The mark that a member should have for one defect, going only by its routes and what holds it.
pub spec fn dependence_by_routes(members: [Member], start: Int, defect: MemberId) -> Dependence? {
  if not (is_defect(members, defect) and has_route_through(members, start, defect)) { return none }
  if not has_route_around(members, start, defect) { return :sole }
  if not is_held(members, start, :one_member(defect)) { return :needed }
  if is_held(members, start, :every_defect) { :other_route } else { :no_way_around }
}

pub spec fn is_worst_mark(exposure: Exposure) -> Bool {
  match exposure.dependence() {
    none => every defect: MemberId { exposure.dependence_on(defect) is none }
    some(worst) => (any defect: MemberId { exposure.dependence_on(defect) == worst })
      and every defect: MemberId {
        if exposure.dependence_on(defect) is some(other) { Int(worst) <= Int(other) }
      }
  }
}

// ## The proof
// The code works from each member's supports alone. The lemmas lift that to whole routes.
spec fn is_at(members: [Member], support: Int, defect: Int) -> Bool {
  support == defect and is_defect(members, defect)
}

spec fn follows_from_supports(
  exposure: Exposure,
  member: Member,
  members: [Member],
  below: [Exposure],
) -> Bool {
  below.size <= members.size
    and rests_before(member, below.size)
    and (every defect: MemberId {
      exposure.on_some_route.has(defect) == any support in supports_of(member) {
        is_at(members, support, defect) or below[support].on_some_route.has(defect)
      }
    })
    and (every defect: MemberId {
      exposure.on_every_route.has(defect)
        == (not member.is_on_ground() and every support in supports_of(member) {
          is_at(members, support, defect) or below[support].on_every_route.has(defect)
        })
    })
    and exposure.has_clear_route
      == (member.is_on_ground() or any support in supports_of(member) {
        not is_defect(members, support) and below[support].has_clear_route
      })
}

// Whether all that a member rests on has an id below `end`.
spec fn rests_before(member: Member, end: Int) -> Bool {
  every support in supports_of(member) { support < end }
}

spec fn group_needs(group: Group, members: [Member], below: [Exposure], defect: MemberId) -> Bool {
  not group.has_ground and every support in group.supports {
    is_at(members, support, defect) or (support < below.size and below[support].needs.has(defect))
  }
}

spec fn group_holds(group: Group, members: [Member], below: [Exposure]) -> Bool {
  group.has_ground or any support in group.supports {
    support < below.size and not is_defect(members, support) and below[support].has_way_around
  }
}

spec fn follows_from_groups(
  exposure: Exposure,
  member: Member,
  members: [Member],
  below: [Exposure],
) -> Bool {
  opaque

  rests_before(member, below.size)
    and (every defect: MemberId {
      exposure.needs.has(defect)
        == any group in member.groups { group_needs(group, members, below, defect) }
    })
    and exposure.has_way_around
      == every group in member.groups { group_holds(group, members, below) }
}

// What a member needs doesn't depend on the members after it.
proof fn later_members_change_nothing(
  exposure: Exposure,
  member: Member,
  members: [Member],
  below: [Exposure],
  next: Exposure,
) {
  require follows_from_groups(exposure, member, members, below)
  claim follows_from_groups(exposure, member, members, below + [next])
}

pub spec fn are_exposures(members: [Member], found: [Exposure]) -> Bool {
  found.size <= members.size and every id in 0..found.size {
    follows_from_supports(found[id], members[id], members, found)
      and follows_from_groups(found[id], members[id], members, found)
  }
}

pub spec fn are_exposures_of(bridge: Bridge, found: [Exposure]) -> Bool {
  found.size == bridge.members.size and are_exposures(bridge.members, found)
}

// Whatever holds of all routes, holds of this one.
proof fn on_any_route(
  members: [Member],
  found: [Exposure],
  start: MemberId,
  route: [MemberId],
  defect: MemberId,
) {
  require found.size == members.size, are_exposures(members, found), is_route(members, start, route)
  decreases route.size
  claim if found[start].on_every_route.has(defect) { route.has(defect) }
  claim if is_defect(members, defect) and route.has(defect) {
    found[start].on_some_route.has(defect)
  }

  claim if every id in route { not is_defect(members, id) } { found[start].has_clear_route }

  if route.size > 0 { on_any_route(members, found, route[0], route[1..], defect) }
}

spec fn is_solved(members: [Member], found: [Exposure]) -> Bool {
  found.size == members.size
    and are_exposures(members, found)
    and every id, member in members { rests_before(member, id) }
}

// Each of the next three builds the route that an Exposure says there is.
spec fn route_around(
  members: [Member],
  found: [Exposure],
  start: Int,
  defect: MemberId,
) -> [MemberId] {
  decreases start
  claim result.size <= max(start, 0)
  claim if is_solved(members, found) and 0 <= start < members.size {
    is_route(members, start, result)
      and (if is_defect(members, defect) and not found[start].on_every_route.has(defect) {
        not result.has(defect)
      })
  }

  if not (is_solved(members, found) and 0 <= start < members.size)
      or members[start].is_on_ground() {
    return []
  }

  supports = supports_of(members[start])
  next = supports[
    supports.find_where(id => id != defect and not found[id].on_every_route.has(defect)) else 0
  ]
  [next] + route_around(members, found, next, defect)
}

spec fn route_through(
  members: [Member],
  found: [Exposure],
  start: Int,
  defect: MemberId,
) -> [MemberId] {
  decreases start
  claim result.size <= max(start, 0)
  claim if is_solved(members, found)
      and 0 <= start < members.size
      and found[start].on_some_route.has(defect) {
    is_route(members, start, result) and result.has(defect) and is_defect(members, defect)
  }

  if not (is_solved(members, found) and 0 <= start < members.size) { return [] }
  supports = supports_of(members[start])
  at = supports.find_where(id => is_at(members, id, defect) or found[id].on_some_route.has(defect))
    else return []
  next = supports[at]
  if is_at(members, next, defect) { return [next] + route_around(members, found, next, defect) }
  [next] + route_through(members, found, next, defect)
}

spec fn clear_route(members: [Member], found: [Exposure], start: Int) -> [MemberId] {
  decreases start
  claim result.size <= max(start, 0)
  claim if is_solved(members, found)
      and 0 <= start < members.size
      and found[start].has_clear_route {
    is_route(members, start, result) and every id in result { not is_defect(members, id) }
  }

  if not (is_solved(members, found) and 0 <= start < members.size)
      or members[start].is_on_ground() {
    return []
  }

  supports = supports_of(members[start])
  at = supports.find_where(id => not is_defect(members, id) and found[id].has_clear_route)
    else return []
  [supports[at]] + clear_route(members, found, supports[at])
}

proof fn matches_routes(members: [Member], found: [Exposure], start: MemberId, defect: MemberId) {
  require is_solved(members, found), start < members.size <= max_member_count
  claim found[start].on_some_route.has(defect)
    == (is_defect(members, defect) and has_route_through(members, start, defect))
  claim (found[start].on_every_route.has(defect) and is_defect(members, defect))
    == (is_defect(members, defect) and not has_route_around(members, start, defect))
  claim found[start].has_clear_route == has_clear_route(members, start)
  claim if is_defect(members, defect) and found[start].on_every_route.has(defect) {
    found[start].on_some_route.has(defect) and not found[start].has_clear_route
  }

  prove every route: List<MemberId> {
    if is_route(members, start, route) {
      (if found[start].on_every_route.has(defect) { route.has(defect) })
        and (if is_defect(members, defect) and route.has(defect) {
          found[start].on_some_route.has(defect)
        })
        and (if every id in route { not is_defect(members, id) } { found[start].has_clear_route })
    }
  } by {
    on_any_route(members, found, start, route, defect)
  }

  prove is_route(members, start, route_around(members, found, start, defect))
  prove if found[start].on_some_route.has(defect) {
    is_route(members, start, route_through(members, found, start, defect))
  }

  prove if found[start].has_clear_route {
    is_route(members, start, clear_route(members, found, start))
  }
}

proof fn every_implies_some(
  members: [Member],
  found: [Exposure],
  start: MemberId,
  defect: MemberId,
) {
  require is_solved(members, found), start < members.size
  decreases start
  claim if found[start].on_every_route.has(defect) { found[start].on_some_route.has(defect) }

  if supports_of(members[start]).first() is some(next) {
    every_implies_some(members, found, next, defect)
  }
}

proof fn matches_held(members: [Member], found: [Exposure], start: MemberId, defect: MemberId) {
  require is_solved(members, found), start < members.size
  claim found[start].needs.has(defect)
    == (is_defect(members, defect) and not is_held(members, start, :one_member(defect)))
  claim found[start].has_way_around == is_held(members, start, :every_defect)
  claim if found[start].on_every_route.has(defect) { found[start].needs.has(defect) }
  claim if found[start].needs.has(defect) {
    found[start].on_some_route.has(defect) and not found[start].has_way_around
  }

  claim if found[start].has_way_around { found[start].has_clear_route }

  needs_are_not_held(members, found, start, defect)
  way_around_is_held(members, found, start)
  shades_are_nested(members, found, start, defect)
}

proof fn needs_are_not_held(
  members: [Member],
  found: [Exposure],
  start: MemberId,
  defect: MemberId,
) {
  require is_solved(members, found), start < members.size
  decreases start
  claim found[start].needs.has(defect)
    == (is_defect(members, defect) and not is_held(members, start, :one_member(defect)))

  prove every support in supports_of(members[start]) {
    found[support].needs.has(defect)
      == (is_defect(members, defect) and not is_held(members, support, :one_member(defect)))
  } by {
    needs_are_not_held(members, found, support, defect)
  }

  prove follows_from_groups(found[start], members[start], members, found)
  prove every group in members[start].groups {
    group.has_ground or supports_of(members[start]).has(group.supports[0])
  }

  prove every group in members[start].groups {
    group_needs(group, members, found, defect)
      == (is_defect(members, defect)
        and not (group.has_ground or any support in group.supports {
          support < start
            and not is_removed(members, support, :one_member(defect))
            and is_held(members, support, :one_member(defect))
        }))
  }
}

proof fn way_around_is_held(members: [Member], found: [Exposure], start: MemberId) {
  require is_solved(members, found), start < members.size
  decreases start
  claim found[start].has_way_around == is_held(members, start, :every_defect)

  prove every support in supports_of(members[start]) {
    found[support].has_way_around == is_held(members, support, :every_defect)
  } by {
    way_around_is_held(members, found, support)
  }

  prove follows_from_groups(found[start], members[start], members, found)
}

proof fn shades_are_nested(
  members: [Member],
  found: [Exposure],
  start: MemberId,
  defect: MemberId,
) {
  require is_solved(members, found), start < members.size
  decreases start
  claim is_nested(found[start], defect)

  prove every support in supports_of(members[start]) { is_nested(found[support], defect) } by {
    shades_are_nested(members, found, support, defect)
  }

  prove follows_from_groups(found[start], members[start], members, found)
  prove if found[start].on_every_route.has(defect) {
    group_needs(members[start].groups[0], members, found, defect)
  }

  prove every group in members[start].groups {
    if group_needs(group, members, found, defect) {
      supports_of(members[start]).has(group.supports[0])
        and found[start].on_some_route.has(defect)
        and not group_holds(group, members, found)
    }
  }

  prove if found[start].has_way_around { group_holds(members[start].groups[0], members, found) }
}

spec fn is_nested(exposure: Exposure, defect: MemberId) -> Bool {
  (if exposure.on_every_route.has(defect) { exposure.needs.has(defect) })
    and (if exposure.needs.has(defect) {
      exposure.on_some_route.has(defect) and not exposure.has_way_around
    })
    and (if exposure.has_way_around { exposure.has_clear_route })
}

// This is slow to prove with the whole bridge in view.
proof fn nested_sets_give_the_worst(exposure: Exposure) {
  require every defect: MemberId {
    if exposure.on_every_route.has(defect) or exposure.needs.has(defect) {
      exposure.on_some_route.has(defect)
    }
  }

  claim is_worst_mark(exposure)
}

proof fn held_unless_above_a_defect(members: [Member], found: [Exposure], start: MemberId) {
  require is_solved(members, found), start < members.size
  decreases start
  claim found[start].has_way_around
    or any defect: MemberId { found[start].on_some_route.has(defect) }

  prove every support in supports_of(members[start]) {
    found[support].has_way_around
      or any defect: MemberId { found[support].on_some_route.has(defect) }
  } by {
    held_unless_above_a_defect(members, found, support)
  }

  prove follows_from_groups(found[start], members[start], members, found)
  prove every group in members[start].groups {
    group.has_ground or supports_of(members[start]).has(group.supports[0])
  }
}

proof fn routes_ignore_groups(
  a: [Member],
  found_a: [Exposure],
  b: [Member],
  found_b: [Exposure],
  start: MemberId,
  defect: MemberId,
) {
  require is_solved(a, found_a), is_solved(b, found_b), have_same_routes(a, b), start < a.size
  decreases start
  claim meet_alike(found_a[start], found_b[start], defect)

  prove every support in supports_of(a[start]) {
    meet_alike(found_a[support], found_b[support], defect)
  } by {
    routes_ignore_groups(a, found_a, b, found_b, support, defect)
  }
}

spec fn meet_alike(a: Exposure, b: Exposure, defect: MemberId) -> Bool {
  a.on_some_route.has(defect) == b.on_some_route.has(defect)
    and a.on_every_route.has(defect) == b.on_every_route.has(defect)
}

proof fn route_is_short(bridge: Bridge, start: MemberId, route: [MemberId]) {
  require is_route(bridge.members, start, route)
  decreases route.size
  claim route.size <= start

  if route.size > 0 { route_is_short(bridge, route[0], route[1..]) }
}
