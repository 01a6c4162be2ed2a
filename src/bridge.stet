// A bridge as its inspector listed it: the spans, their members, and what each member rests on.

// The kinds of member, in their usual order from the deck to the ground.
pub table Kind | singular: Str | plural: Str {
  panel        | "deck panel"  | "deck panels"
  beam         | "beam"        | "beams"
  bearing      | "bearing"     | "bearings"
  pier         | "pier"        | "piers"
}

// A member's index in `Bridge.members`.
pub type MemberId = Size

// This is the most that any List can hold, and not a limit of this program's. A list in a proof can
// be any size, so a lemma has to say that its members are few enough to have ids.
pub const max_member_count = 1 << 48

// Supports that can stand in for each other. A member needs one from each of its groups.
pub data Group { supports: List<MemberId>, has_ground: Bool } where has_ground or supports.size > 0

pub data Member {
  name: Text,
  kind: Kind,
  span: Size,        // This is an index in `Bridge.span_names`.
  list_order: Size,  // How many members come before it in the whole list.
  groups: List<Group>,
  findings: List<Text>,
} where groups.size > 0

// The members that it rests on, in all of its groups. Routes go by these, and ignore "and".
pub fn Member.supports(self) -> List<MemberId> {
  claim result == supports_of(self)

  var all = List<MemberId>()
  for group in @groups { all.extend(group.supports) }
  all
}

pub fn Member.is_on_ground(self) -> Bool {
  claim result == any group in @groups { group.has_ground }

  @groups.any(group => group.has_ground)
}

pub fn Member.is_damaged(self) -> Bool { not @findings.is_empty() }

pub fn Member.has_and(self) -> Bool { @groups.size > 1 }

// The members are in order from the ground up, so that one pass can follow every route.
pub data Bridge { title: Text?, span_names: List<Text>, members: List<Member> }
  where is_ground_up(members) and every member in members { member.span < span_names.size }

// Whether each member comes after all that it rests on. Then no route goes in a circle, and since
// every member rests on something, every route ends at the ground.
fn is_ground_up(members: [Member]) -> Bool {
  every id, member in members {
    member.groups.all(group => group.supports.all(support => support < id))
  }
}

// ## The claims' terms
pub spec fn supports_of(member: Member) -> [MemberId] {
  opaque

  claim every id: MemberId {
    result.has(id) == any group in member.groups { group.supports.has(id) }
  }

  member.groups.flat_map(group => group.supports)
}
