import ./listing
import ./rows
import ./samples { viaduct }

fn counts(list: Str) -> List<Int> {
  bridge = listing.parse(list)
  all_spans = spans.describe(bridge, rows.assign(bridge))
  fold(bridge, routes.exposures(bridge), all_spans).map(each => Int(each.count))
}

test "the middle of an undamaged viaduct folds" {
  expect counts(viaduct(1)) == [1]
  expect counts(viaduct(10)) == [1, 8, 1]
}

test "a span with a finding splits a fold, even if nothing rests on the damaged member" {
  expect counts(viaduct(10, [each("D5", "R5")])) == [1, 3, 1, 4, 1]
}

test "spans with the same finding don't fold" {
  expect counts(viaduct(6, ["G2", "G3"])) == [1, 1, 1, 2, 1]
}

test "a span that rests on its neighbor's damaged pier doesn't fold" {
  expect counts(viaduct(10, ["P5"])) == [1, 3, 1, 1, 3, 1]
}

// These have the same members, and differ only in how they're connected.
table Design | members: Str {
  stacked    | "panel D# on G#\nbeam G# on P#\npier P# on ground\n"
  propped    | "panel D# on G# P#\nbeam G# on P#\npier P# on ground\n"
  grounded   | "panel D# on G#\nbeam G# on P# ground\npier P# on ground\n"
}

data Choice { design: Design, is_damaged: Bool }

test "neighbors fold exactly when they have one design and no finding" (
  first: Choice,
  rest: List<Choice>,
) {
  choices = [first] + rest
  var list = "", expected = List<Int>()
  for at, choice in choices {
    list.add("span {at}\n{choice.design.members.replace("#", "{at}")}")
    if choice.is_damaged { list.add("finding G{at}: bent\n") }

    if at > 0 and choice == choices[at - 1] and not choice.is_damaged {
      expected[expected.size - 1] += 1
    } else {
      expected.push(1)
    }
  }

  expect counts(list) == expected
}
