fn box(center: Int) -> Wish { Wish { center, width: 20, is_firm: false } }

test "boxes that wish for one place share it evenly, unless an end or a firm one is in the way" {
  expect pack([box(50), box(50)], 0, 100) == [40, 60]
  expect pack([box(90), box(90)], 0, 100) == [70, 90]
  expect pack([Wish { center: 35, width: 10, is_firm: true }, box(50), box(50)], 0, 100)
    == [35, 50, 70]
}

test "nothing overlaps or leaves the row, and wishes that fit are met" (
  seeds: List<(u8, u8, Bool)>,
  spare: u8,
) {
  wishes = seeds.map(seed => Wish { center: seed.0, width: seed.1 / 8 * 2, is_firm: seed.2 })
  room = wishes.sum(wish => wish.width) + spare
  centers = pack(wishes, 5, room)
  edges = [5]
    + List
      .filled_by(wishes.size, at => at)
      .flat_map(at => [centers[at] - wishes[at].width / 2, centers[at] + wishes[at].width / 2])
    + [5 + room]
  expect edges.is_sorted()

  met = List.filled_by(wishes.size, at => Wish {
    ..wishes[at],
    center: centers[at],
    is_firm: false,
  })

  expect pack(met, 5, room) == centers
}
