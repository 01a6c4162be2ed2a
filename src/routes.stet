// Works out how each member's routes to the ground meet the defects. A defect is a member that has
// a finding.
import ./bridge { Bridge, Member, MemberId }

part routes_proofs

// How a member that's above a defect depends on it.
pub type Dependence =
  | sole                  // Every route passes through the defect.
  | other_routes_damaged  // There are other routes, but each one meets some other defect.
  | other_route           // There's a route that meets no defect.

// What lies on a member's routes to the ground. A member's own findings don't count, since it
// doesn't rest on itself.
pub data Exposure {
  on_some_route: Set<MemberId>,
  on_every_route: Set<MemberId>,
  has_clear_route: Bool,
}

// Returns each member's Exposure, by its id.
pub fn exposures(bridge: Bridge) -> List<Exposure> {
  claim are_exposures_of(bridge, result)

  var found = List<Exposure>()
  for id, member in bridge.members {
    invariant found.size == id and are_exposures(bridge.members, found)

    found.push(exposure_of(member, bridge.members, found))
  }

  found
}

// `below` has the Exposure of each of the member's supports.
fn exposure_of(member: Member, members: [Member], below: [Exposure]) -> Exposure {
  require below.size <= members.size, member.supports.all(support => support < below.size)
  require member.is_on_ground or member.supports.size > 0
  claim follows_from_supports(result, member, members, below)

  var on_some_route = Set<MemberId>(), on_every_route = Set<MemberId>()
  for at, support in member.supports {
    invariant every defect: MemberId {
      on_some_route.has(defect) == any done in member.supports[..at] {
        is_at(members, done, defect) or below[done].on_some_route.has(defect)
      }
    }

    invariant every defect: MemberId {
      on_every_route.has(defect)
        == (at > 0 and not member.is_on_ground and every done in member.supports[..at] {
          is_at(members, done, defect) or below[done].on_every_route.has(defect)
        })
    }

    on_some_route.add_all(below[support].on_some_route)
    var unavoidable = copy below[support].on_every_route
    if members[support].is_damaged() {
      on_some_route.add(support)
      unavoidable.add(support)
    }

    if not member.is_on_ground {
      on_every_route = if at == 0 { unavoidable } else { on_every_route.intersection(unavoidable) }
    }
  }

  has_clear_route = member.is_on_ground
    or member.supports.any(
      support => not members[support].is_damaged() and below[support].has_clear_route
    )
  Exposure { on_some_route, on_every_route, has_clear_route }
}

// How the member depends on one defect, or none if it isn't above it.
pub fn Exposure.dependence_on(self, defect: MemberId) -> Dependence? {
  if not @on_some_route.has(defect) { return none }
  if @on_every_route.has(defect) { :sole } else { @shared_dependence() }
}

// How the member depends on the defect that it needs most, or none if it isn't above any.
pub fn Exposure.dependence(self) -> Dependence? {
  if @on_some_route.is_empty() { return none }
  if @on_every_route.is_empty() { @shared_dependence() } else { :sole }
}

fn Exposure.shared_dependence(self) -> Dependence {
  if @has_clear_route { :other_route } else { :other_routes_damaged }
}
