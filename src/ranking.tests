import ./samples { surveyed }

// Gives each damaged pier this many red, "Needs it", orange and yellow panels, and returns each
// entry's rank and number. The orange panels rest on a last defect too, which is left out.
fn ranks(counts: [[Int; 4]]) -> List<(Int, Int)> {
  var list = "span 1\npier Sound on ground\n"
  for at, by_shade in counts {
    list.add("pier P{at} on ground\nfinding P{at}: scour\n")
    for shade, others in ["", "and Sound", "Last", "Sound"] {
      for n in 0..by_shade[shade] { list.add("panel D{at}.{shade}.{n} on P{at} {others}\n") }
    }
  }

  list.add("pier Last on ground\nfinding Last: scour\n")
  entries(surveyed(list))
    .filter(entry => entry.number <= counts.size)
    .map(entry => (entry.rank, entry.number))
}

test "red panels and those that need a defect are added together, and ties share a rank" {
  expect ranks([[2, 0, 0, 0], [1, 2, 0, 0], [0, 2, 0, 0], [3, 0, 0, 0], [1, 0, 0, 0]])
    == [(1, 2), (1, 4), (3, 1), (3, 3), (5, 5)]
}

test "ties go by orange panels and then yellow, which never outweigh a worse shade" {
  expect ranks([[1, 0, 0, 9], [1, 0, 1, 0], [1, 0, 1, 1], [1, 0, 9, 9], [0, 2, 0, 0]])
    == [(1, 5), (2, 4), (3, 3), (4, 2), (5, 1)]
}

test "defects with no panel above them all share a rank" {
  expect ranks([[0, 0, 0, 0], [0, 0, 0, 1], [0, 0, 0, 0]]) == [(1, 2), (2, 1), (2, 3)]
}
