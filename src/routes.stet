// Works out how each member's routes to the ground meet the defects. A defect is a member that has
// a finding.
import ./bridge { Bridge, Group, Member, MemberId, max_member_count, supports_of }

part routes_proofs

// How a member that's above a defect depends on it.
pub type Dependence =
  | sole           // Every route passes through the defect.
  | needed         // It isn't held with that defect alone taken away.
  | no_way_around  // It isn't held with every defect taken away.
  | other_route    // It's held without them all, so it has a route that meets none.

// What lies on a member's routes to the ground, and what it needs. A member is held if each of its
// groups has the ground, or a member that remains and is held. Its own findings don't count, since
// it doesn't rest on itself.
pub data Exposure {
  on_some_route: Set<MemberId>,
  on_every_route: Set<MemberId>,
  has_clear_route: Bool,
  needs: Set<MemberId>,  // It isn't held if any one of these defects is taken away.
  has_way_around: Bool,  // It's held with every defect taken away.
}

// Returns each member's Exposure, by its id.
pub fn exposures(bridge: Bridge) -> List<Exposure> {
  claim are_exposures_of(bridge, result)

  var found = List<Exposure>()
  for id, member in bridge.members {
    invariant found.size == id and are_exposures(bridge.members, found)

    next = exposure_of(member, bridge.members, found)
    prove every done, exposure in found + [next] {
      follows_from_groups(exposure, bridge.members[done], bridge.members, found + [next])
    } by {
      later_members_change_nothing(exposure, bridge.members[done], bridge.members, found, next)
    }

    found.push(next)
  }

  found
}

// `below` has the Exposure of each of the member's supports.
fn exposure_of(member: Member, members: [Member], below: [Exposure]) -> Exposure {
  proved require below.size <= members.size, rests_before(member, below.size)
  claim follows_from_supports(result, member, members, below)
  claim follows_from_groups(result, member, members, below)

  supports = member.supports()
  is_on_ground = member.is_on_ground()
  var on_some_route = Set<MemberId>(), on_every_route = Set<MemberId>()
  for at, support in supports {
    invariant every defect: MemberId {
      on_some_route.has(defect) == any done in supports[..at] {
        is_at(members, done, defect) or below[done].on_some_route.has(defect)
      }
    }

    invariant every defect: MemberId {
      on_every_route.has(defect)
        == (at > 0 and not is_on_ground and every done in supports[..at] {
          is_at(members, done, defect) or below[done].on_every_route.has(defect)
        })
    }

    on_some_route.add_all(below[support].on_some_route)
    var unavoidable = copy below[support].on_every_route
    if members[support].is_damaged() {
      on_some_route.add(support)
      unavoidable.add(support)
    }

    if not is_on_ground {
      on_every_route = if at == 0 { unavoidable } else { on_every_route.intersection(unavoidable) }
    }
  }

  has_clear_route = is_on_ground
    or supports.any(support => not members[support].is_damaged() and below[support].has_clear_route)
  has_way_around = member.groups.all(group => {
    group.has_ground
      or group.supports.any(
        support => not members[support].is_damaged() and below[support].has_way_around
      )
  })

  Exposure {
    on_some_route,
    on_every_route,
    has_clear_route,
    needs: needs_of(member, members, below),
    has_way_around,
  }
}

// A member needs whatever any of its groups does.
fn needs_of(member: Member, members: [Member], below: [Exposure]) -> Set<MemberId> {
  proved require below.size <= members.size, rests_before(member, below.size)
  claim every defect: MemberId {
    result.has(defect) == any group in member.groups { group_needs(group, members, below, defect) }
  }

  var needs = Set<MemberId>()
  for group in member.groups { needs.add_all(needs_of_group(group, members, below)) }

  needs
}

// A group needs the defects that each of its supports is, or needs.
fn needs_of_group(group: Group, members: [Member], below: [Exposure]) -> Set<MemberId> {
  proved require below.size <= members.size,
    every support in group.supports { support < below.size }
  claim every defect: MemberId {
    result.has(defect) == group_needs(group, members, below, defect)
  }

  if group.has_ground { return Set() }
  var needs = Set<MemberId>()
  for at, support in group.supports {
    invariant every defect: MemberId {
      needs.has(defect)
        == (at > 0 and every done in group.supports[..at] {
          is_at(members, done, defect) or below[done].needs.has(defect)
        })
    }

    var own = copy below[support].needs
    if members[support].is_damaged() { own.add(support) }
    needs = if at == 0 { own } else { needs.intersection(own) }
  }

  needs
}

// Whether a member is neither damaged nor above a defect.
pub fn is_clear(bridge: Bridge, found: [Exposure], id: MemberId) -> Bool {
  not bridge.members[id].is_damaged() and found[id].dependence() is none
}

// How the member depends on one defect, or none if it isn't above it.
pub fn Exposure.dependence_on(self, defect: MemberId) -> Dependence? {
  if not @on_some_route.has(defect) { return none }
  if @on_every_route.has(defect) { return :sole }
  if @needs.has(defect) { :needed } else { @shared_dependence() }
}

// How the member depends on the defect that it needs most, or none if it isn't above any.
pub fn Exposure.dependence(self) -> Dependence? {
  if @on_some_route.is_empty() { return none }
  if not @on_every_route.is_empty() { return :sole }
  if @needs.is_empty() { @shared_dependence() } else { :needed }
}

fn Exposure.shared_dependence(self) -> Dependence {
  if @has_way_around { :other_route } else { :no_way_around }
}
