import ./listing
import ./rows
import ./samples { viaduct }

fn counts(list: Str) -> List<Int> {
  bridge = listing.parse(list)
  all_spans = spans.describe(bridge, rows.assign(bridge))
  fold(bridge, routes.exposures(bridge), all_spans).map(each => Int(each.count))
}

test "the middle of an undamaged viaduct folds" {
  expect counts(viaduct(1)) == [1]
  expect counts(viaduct(10)) == [1, 8, 1]
}

test "a viaduct whose beams need both ends folds, apart from a span whose beam doesn't" {
  list = viaduct(10).replace(" R", " and R").replace("bearing and", "bearing")
  expect counts(list) == [1, 8, 1]
  expect counts(list.replace("L5 and R5", "R5 and L5")) == [1, 8, 1]
  expect counts(list.replace("L5 and R5", "L5 R5")) == [1, 3, 1, 4, 1]
}

test "a span with a finding splits a fold, even if nothing rests on the damaged member" {
  expect counts(viaduct(10, [each("D5", "R5")])) == [1, 3, 1, 4, 1]
}

test "spans with the same finding don't fold" {
  expect counts(viaduct(6, ["G2", "G3"])) == [1, 1, 1, 2, 1]
}

test "a span that rests on its neighbor's damaged pier doesn't fold" {
  expect counts(viaduct(10, ["P5"])) == [1, 3, 1, 1, 3, 1]
}

// These have the same members, and differ only in how they're connected.
table Design | members: Str {
  stacked    | "panel D# on G#\nbeam G# on P#\npier P# on ground\n"
  propped    | "panel D# on G# P#\nbeam G# on P#\npier P# on ground\n"
  grounded   | "panel D# on G#\nbeam G# on P# ground\npier P# on ground\n"
  both_ends  | "panel D# on G#\nbeam G# on P# and ground\npier P# on ground\n"
}

data Choice { design: Design, is_damaged: Bool }

test "neighbors fold exactly when they have one design and no finding" (
  first: Choice,
  rest: List<Choice>,
) {
  choices = [first] + rest
  var list = "", expected = List<Int>()
  for at, choice in choices {
    list.add("span {at}\n{choice.design.members.replace("#", "{at}")}")
    if choice.is_damaged { list.add("finding G{at}: bent\n") }

    if at > 0 and choice == choices[at - 1] and not choice.is_damaged {
      expected[expected.size - 1] += 1
    } else {
      expected.push(1)
    }
  }

  expect counts(list) == expected
}

// In the next test, each span has six members: two beams, two bearings and two piers. A Joint rests
// a beam or a bearing on a member of the next kind, which may be in a neighboring span.
data Joint { from: Upper, spans_away: Reach, side: Side }
type Upper = Int where 0 <= it <= 3
type Reach = Int where -1 <= it <= 1
type Side = Int where 0 <= it <= 1
type SpanNumber = Int where 0 <= it <= 7

// Returns (span, member, support's span, support) for the usual joints and for the extra ones.
fn connections(usual: [Joint], extra: [(SpanNumber, Joint)]) -> Set<(Int, Int, Int, Int)> {
  var found = Set<(Int, Int, Int, Int)>()
  for span in 0..8 {
    for joint in usual + extra.filter(each => each.0 == span).map(each => each.1) {
      other = span + joint.spans_away
      if 0 <= other < 8 {
        found.add((span, joint.from, other, joint.from / 2 * 2 + 2 + joint.side))
      }
    }
  }

  found
}

test "neighbors fold exactly when their connections are the same, moved along by one span" (
  usual: List<Joint>,
  extra: List<(SpanNumber, Joint)>,
) {
  all = connections(usual, extra)
  var list = "", expected = List<Int>(), previous: Set<(Int, Int, Int, Int)>? = none
  for span in 0..8 {
    list.add("span {span}\n")
    for at in 0..6 {
      supports = all.filter(c => c.0 == span and c.1 == at).map(c => "M{c.2}.{c.3}")
      list.add(
        "{["beam", "bearing", "pier"][at / 2]} M{span}.{at} on ground {supports.join(" ")}\n"
      )
    }

    own = Set.of(
      all.filter(c => c.0 == span or c.2 == span).map(c => (c.0 - span, c.1, c.2 - span, c.3))
    )
    if previous == own { expected[expected.size - 1] += 1 } else { expected.push(1) }
    previous = own
  }

  expect counts(list) == expected
}
