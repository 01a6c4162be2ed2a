// Arranges the members in rows, from the deck to the ground.
//
// Each kind has a band of rows, so that like members line up along the bridge. A band has several
// rows if its members rest on each other, as a cap does on its columns. A member drops out of its
// own band only if a lower kind rests on it, as a bearing does on a beam at a half joint.
import ./bridge { Bridge, Kind, MemberId, supports_of }

type Band = Int where 0 <= it < Kind.all.size
type Level { band: Band, depth: Size }

fn Level.is_above(self, other: Level) -> Bool {
  @band < other.band or (@band == other.band and @depth < other.depth)
}

// Returns each member's row, by its id. The top row is 0, and no row is empty.
pub fn assign(bridge: Bridge) -> List<Size> {
  claim result.size == bridge.members.size

  // Every member is above all that it rests on.
  claim every id, member in bridge.members {
    every support in supports_of(member) { result[id] < result[support] }
  }

  found = levels(bridge)
  var heights: [Size; 4] = [0; 4]
  for at, level in found {
    invariant every done in found[..at] { done.depth < heights[done.band] }

    heights[level.band] = max(heights[level.band], level.depth + 1)
  }

  [panels, beams, bearings, _] = heights
  first_rows = [0, panels, panels + beams, panels + beams + bearings]
  found.map(level => Size(first_rows[level.band] + level.depth))
}

fn levels(bridge: Bridge) -> List<Level> {
  claim result.size == bridge.members.size
  claim every id, member in bridge.members {
    every support in supports_of(member) { result[id].is_above(result[support]) }
  }

  var found = bridge.members.map(member => Level { band: Int(member.kind), depth: 0 })
  for id, member in reverse bridge.members { push_below(edit found, id, member.supports()) }

  found
}

// Moves each support down as far as it takes to be below the member.
fn push_below(edit found: [Level], id: MemberId, supports: [MemberId]) {
  require id < found.size, supports.all(support => support < id)
  claim every support in supports { found[id].is_above(found[support]) }
  claim every at, was in old found { found[at] == was or (at < id and was.is_above(found[at])) }

  level = found[id]
  for support in supports {
    if not level.is_above(found[support]) {
      found[support] = Level { band: level.band, depth: level.depth + 1 }
    }
  }
}
