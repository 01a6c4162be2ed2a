import ./model { Model, Plan }
import ./svg_reader { read_back }
import ./picture
import ./samples { Seeds, surveyed, viaduct }

const last_line =
  "This shows listed routes only. It does not judge whether any route is strong enough.\n"

fn printed(list: Str) -> Text { text(surveyed(list)) }

fn expect_ranking(list: Str, entries: Str) { expect printed(list) == "{entries}\n{last_line}" }

test "a cap that two spans need outranks a bearing that one does" {
  list = """
    span 1
    panel D1 on G1
    beam G1 on W1 and E1
    bearing W1 on West
    bearing E1 on Cap
    pier West on ground
    pier Cap on ground
    span 2
    panel D2 on G2
    beam G2 on W2 and E2
    bearing W2 on Cap
    bearing E2 on East
    pier East on ground
    finding W1: cracked
    finding Cap: cracked
    finding Cap: spalled
    finding D2: rut
    """
  entries = """
    Rank 1, defect 2. Span 1, pier Cap: cracked; spalled
      Needs it (2 panels): D1, D2
    Rank 2, defect 1. Span 1, bearing W1: cracked
      Needs it (1 panel): D1
    Rank 3, defect 3. Span 2, deck panel D2: rut
      No deck panel is above it.
    """
  expect_ranking(list, entries)
}

test "a hung span needs the bearing under the arm that it hangs on" {
  list = """
    span 1
    panel A on Arm
    beam Arm on B and ground
    bearing B on P
    span 2
    panel H on Hung
    beam Hung on J and East
    bearing J on Arm
    pier P on ground
    pier East on ground
    finding J: cracked
    finding B: cracked
    """
  entries = """
    Rank 1, defect 1. Span 1, bearing B: cracked
      Needs it (2 panels): A, H
    Rank 2, defect 2. Span 2, bearing J: cracked
      Needs it (1 panel): H
    """
  expect_ranking(list, entries)
}

test "defects that are still tied share a rank" {
  list = """
    span 1
    panel A on GA
    panel B on GB
    panel C on GC
    beam GA on A1 A2 and A3
    beam GB on B1 B2 and ground
    beam GC on C1 C2 and C3
    bearing A1 on ground
    bearing A2 on ground
    bearing A3 on ground
    bearing B1 on ground
    bearing B2 on ground
    bearing C1 on ground
    bearing C2 on ground
    bearing C3 on ground
    finding A1: cracked
    finding B2: cracked
    finding B1: seized
    finding C3: cracked
    """
  entries = """
    Rank 1, defect 4. Span 1, bearing C3: cracked
      Needs it (1 panel): C
    Rank 2, defect 2. Span 1, bearing B1: seized
      No way around all the defects (1 panel): B
    Rank 2, defect 3. Span 1, bearing B2: cracked
      No way around all the defects (1 panel): B
    Rank 4, defect 1. Span 1, bearing A1: cracked
      Another listed route meets no defect (1 panel): A
    """
  expect_ranking(list, entries)
}

test "shades come from the worst, and panels as they're listed" {
  list = """
    span North approach
    panel Z on G1
    panel M on G1, G2
    panel A on G2
    panel K on W1
    beam G1 on W1 and E1
    beam G2 on W2 and E2
    bearing W1 on P
    bearing W2 on P
    bearing E1 on Q
    bearing E2 on Q
    pier P on ground
    pier Q on ground
    finding W1: cracked
    finding E2: cracked
    finding Q: scour
    """
  entries = """
    Rank 1, defect 3. Span North approach, pier Q: scour
      Needs it (3 panels): Z, M, A
    Rank 2, defect 1. Span North approach, bearing W1: cracked
      Solely dependent (1 panel): K
      Needs it (1 panel): Z
      No way around all the defects (1 panel): M
    Rank 3, defect 2. Span North approach, bearing E2: cracked
      Needs it (1 panel): A
      No way around all the defects (1 panel): M
    """
  expect_ranking(list, entries)
}

test "orange panels break a tie before yellow ones, and numbers follow the list" {
  list = """
    span 1
    panel D on P Q
    panel E on P
    panel F on Q R
    pier R on ground
    pier Q on ground
    pier P on ground
    finding P: scour
    finding Q: crack
    """
  entries = """
    Rank 1, defect 2. Span 1, pier P: scour
      Solely dependent (1 panel): E
      No way around all the defects (1 panel): D
    Rank 2, defect 1. Span 1, pier Q: crack
      No way around all the defects (1 panel): D
      Another listed route meets no defect (1 panel): F
    """
  expect_ranking(list, entries)
}

test "a bridge with no findings says so" {
  list = """
    span 1
    panel D on P and Q and R
    pier P on ground
    pier Q on ground
    pier R on ground
    """
  entries = "No findings are listed."
  expect_ranking(list, entries)
}

test "a long finding isn't wrapped" {
  prose = "a crack along the sole plate, ".repeat(20) + "and rust"
  expect printed("{viaduct(1)}finding D1: {prose}").lines()[0]
    == "Rank 1, defect 1. Span 1, deck panel D1: {prose}"
}

test "a control character isn't printed, but markup and direction marks are" {
  expect printed("span 1\npier P on ground\nfinding P: <a> & \u{1b}[2J\u{9b}\u{200f}").lines()[0]
    == "Rank 1, defect 1. Span 1, pier P: <a> & \u{fffd}[2J\u{fffd}\u{200f}"
}

// The printed lines are the model's, and the picture has the same words, with each number in a
// disc.
fn expect_true_ranking(bridge: Model) {
  survey = surveyed(bridge.list())
  entries = bridge.ranked().map(defect => bridge.entry(defect).join("\n  ") + "\n").join("")
  expect text(survey)
    == if entries.is_empty() {
      "No findings are listed.\n" + last_line
    } else {
      entries + last_line
    }

  words = text(survey).lines().map(line => {
    (_, some(rest)) = line.cut_text(", defect ") else return "{line.trim()}"
    "{rest.cut('.').0} {line}"
  })

  expect read_back(picture.svg(survey)).findings.trim_prefix("What the deck depends on ")
    == words.join(" ")
}

test "the ranking of a tangled bridge is true, and agrees with the picture" (seeds: Seeds) {
  expect_true_ranking(model.of_seeds(seeds))
}

test "the ranking of a bridge with repeated spans is true, and agrees with the picture" (
  plan: Plan,
) {
  expect_true_ranking(model.of_plan(plan))
}

test "one defect's ranking has its entry from the full one, under a line that says so" (
  seeds: Seeds,
) {
  bridge = model.of_seeds(seeds)
  full = printed(bridge.list())
  for at, defect in bridge.defects() {
    entry = bridge.entry(defect).join("\n  ") + "\n"
    expect full.contains(entry)
    expect text(surveyed(bridge.list(), only: bridge.name_of(defect)))
      == "Only defect {at + 1} of {bridge.defects().size} is shown.\n{entry}{last_line}"
  }
}
