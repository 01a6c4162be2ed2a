// A bridge as its inspector listed it: the spans, their members, and what each member rests on.

// The kinds of member, in their usual order from the deck to the ground.
pub table Kind | singular: Str | plural: Str {
  panel        | "deck panel"  | "deck panels"
  beam         | "beam"        | "beams"
  bearing      | "bearing"     | "bearings"
  pier         | "pier"        | "piers"
}

// A member's index in `Bridge.members`.
pub type MemberId = Size

// This is the most that any List can hold, and not a limit of this program's. A list in a proof can
// be any size, so a lemma has to say that its members are few enough to have ids.
pub const max_member_count = 1 << 48

// Supports that can stand in for each other. A member needs one from each of its groups.
pub data Group { supports: List<MemberId>, has_ground: Bool }

pub data Member {
  name: Text,
  kind: Kind,
  span: Size,        // This is an index in `Bridge.span_names`.
  list_order: Size,  // How many members come before it in the whole list.
  groups: List<Group>,
  // These two are all of the groups together, which is what routes go by.
  supports: List<MemberId>,
  is_on_ground: Bool,
  findings: List<Text>,
}

pub fn Member.is_damaged(self) -> Bool { not @findings.is_empty() }

pub fn Member.has_and(self) -> Bool { @groups.size > 1 }

// The members are in order from the ground up, so that one pass can follow every route.
pub data Bridge { title: Text?, span_names: List<Text>, members: List<Member> }
  where is_ground_up(members)
    and every member in members { member.span < span_names.size and is_grouped(member) }

// Whether a member's groups hold just what it rests on, and none of them is empty.
pub fn is_grouped(member: Member) -> Bool {
  member.supports == member.groups.flat_map(group => group.supports)
    and member.is_on_ground == member.groups.any(group => group.has_ground)
    and member.groups.all(group => group.has_ground or group.supports.size > 0)
}

// Whether each member rests on something, and comes after all that it rests on. Then no route goes
// in a circle, and every one ends at the ground.
pub fn is_ground_up(members: [Member]) -> Bool {
  every id, member in members {
    (member.is_on_ground or member.supports.size > 0)
      and member.supports.all(support => support < id)
  }
}
