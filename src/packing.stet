// Fits boxes and lines side by side in a row, each as near as it can be to where it should go.

// `center` is where something should go. A firm one gives way only to the row's ends, or to a firm
// one before it.
pub data Wish { center: Int, width: Int, is_firm: Bool }

// Neighbors that have to touch. A shift is how much spare room is to the left of them.
type Cluster { count: Int, total_shift: Int, firm_shift: Int? }

fn Cluster.shift(self) -> Int { @firm_shift else (@total_shift / @count) }

// Returns each one's center. They keep their order, and stay between `left` and `left + room`.
pub fn pack(wishes: [Wish], left: Int, room: Int) -> List<Int> {
  var centers = List<Int>(), clusters = List<Cluster>(), used = 0
  for wish in wishes {
    center = left + used + wish.width / 2
    centers.push(center)
    used += wish.width

    shift = wish.center - center
    var own = Cluster {
      count: 1,
      total_shift: shift,
      firm_shift: if wish.is_firm { shift } else { none },
    }

    while clusters.last() is some(before) and before.shift() > own.shift() {
      own = Cluster {
        count: before.count + own.count,
        total_shift: before.total_shift + own.total_shift,
        firm_shift: before.firm_shift else own.firm_shift,
      }

      _ = clusters.pop()
    }

    clusters.push(own)
  }

  shifts =
    clusters.flat_map(cluster => List.filled(cluster.count, cluster.shift().clamp(0, room - used)))
  for at, edit center in centers { center += shifts[at] }
  centers
}
