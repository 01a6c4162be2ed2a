import ./samples { Seeds, tangle }

// Describes each member by names, in the list's order.
fn summary(text: Str) -> List<Text> {
  parsed = parse(text)
  parsed.members.sorted_by(member => member.list_order).map(member => {
    groups = member.groups.map(group => {
      var supports = group.supports.map(id => parsed.members[id].name)
      if group.has_ground { supports.push("ground") }
      supports.join("+")
    })

    span = parsed.span_names[member.span]
    "{span}/{member.kind.name} {member.name}: {groups.join(" & ")} ({member.findings.join("; ")})"
  })
}

fn refusal(text: Str) -> Text {
  _ = parse(text) catch mistake { return "{mistake.line else 0}: {mistake.message}" }
  "accepted"
}

const sample = """
  # A comment
  bridge Mill  Creek
  finding B: crack #2: 3 mm
  span West approach
    panel D on G
    beam G on B, P ground

    bearing B on P
  span 2
    pier P on ground
  finding B : rust
  """

test "reads members, findings and names that come later" {
  expect parse(sample).title == "Mill Creek"
  expect summary(sample) == [
    "West approach/panel D: G ()",
    "West approach/beam G: B+P+ground ()",
    "West approach/bearing B: P (crack #2: 3 mm; rust)",
    "2/pier P: ground ()",
  ]
}

test "reads a list from Windows or a word processor" {
  expect summary("\u{feff}span\t1\r\npier\u{a0}Pé on ground\r\n") == ["1/pier Pé: ground ()"]
}

test "reads two files from Windows that were joined" {
  expect summary("\u{feff}span 1\r\npier P on ground\r\n\u{feff}finding P: scour\r\n")
    == ["1/pier P: ground (scour)"]
}

test "a list reads the same wherever it was split into files" {
  lines: List<Text> = sample.lines().map(line => "{line}\r\n")
  first_cut = each(0..=lines.size)
  second_cut = each(first_cut..=lines.size)
  files = [lines[..first_cut], lines[first_cut..second_cut], lines[second_cut..]]
  expect parse(files.map(file => "\u{feff}{file.join("")}").join("")) == parse(sample)
}

test "no finding is lost behind an unusual line break" {
  end = each("\r\n", "\r", "\u{b}", "\u{c}", "\u{85}", "\u{2028}", "\u{2029}")
  line = if end.starts_with("\r") { 5 } else { 4 }
  start = "span 1\nbeam G on P\npier P on ground\n"
  expect summary("{start}# Found today{end}finding G: bent{end}finding P: scour")
    == ["1/beam G: P (bent)", "1/pier P: ground (scour)"]
  expect refusal("{start}finding G: bent{end}badly").starts_with("{line}: expected")
}

test "a page break doesn't count as a line" {
  expect refusal("span 1\n\u{c}\npier P on ground\nfinding Q: crack\n") == "4: no member is named Q"
  expect refusal("span 1\r\n\u{c}\npanel a on ground\u{2028}finding a: rut\rpanel a on ground\n")
    == "4: a is already listed on line 3"
}

const two_piers = "span 1\npanel D on P Q\npier P on ground\npier Q on ground\n"

test "and splits the supports into groups, and the ground may be in any of them" {
  expect summary("{two_piers}beam G on P Q and D")[3] == "1/beam G: P+Q & D ()"
  expect summary("{two_piers}beam G on P and ground Q and D")[3] == "1/beam G: P & Q+ground & D ()"
  expect summary("{two_piers}beam G on ground and P")[3] == "1/beam G: ground & P ()"
  expect summary("{two_piers}pier And on ground\nbeam G on P And Q")[4] == "1/beam G: P+And+Q ()"
}

test "a misplaced and is refused" {
  start = "{two_piers}beam G on"
  expect refusal("{start} {each("and", "and P", "P and", "P and and Q", "P and ,", "P, Q and")}")
    == "5: and needs a support on each side"
  expect refusal("{start} {each("P, Q and D", "P and Q, D", "P, and Q", "P,and,Q", "P and Q,")}")
    == "5: commas can't be mixed with and"
  expect refusal("{start} P Q and P") == "5: G rests on P twice"
  expect refusal("{start} P ground and Q ground") == "5: G rests on ground twice"
  expect refusal("{start} P and R") == "5: no member is named R"
  expect refusal("finding and: bent\n{two_piers}pier and on ground")
    == "6: a member's name can't be and"
}

test "a finding that runs on from another line is refused" {
  before = each("finding P: scour", "# Found in May", "span 2")
  expect refusal("{two_piers}{before}finding Q: crack\npanel E on Q")
    == "5: a finding on Q needs a line of its own"
  expect refusal("{two_piers}# finding P: repaired in Mayfinding Q :crack finding D: rut\n")
    == "5: a finding on Q needs a line of its own"
  expect refusal("bridge Ash Riverfinding Q: crack\n{two_piers}beam G on Nowhere\n")
    == "1: a finding on Q needs a line of its own"
}

test "the end of a wrapped finding doesn't become the title" {
  wrapped = "finding P: scour under the\nbridge has exposed the piles\n"
  expect refusal("{two_piers}{wrapped}{each("", "finding R: crack\n")}")
    == "6: the title must come before the first span"
  expect refusal("bridge Ash River\n{two_piers}{wrapped}") == "7: the bridge already has a title"
}

test "the title may follow comments and findings" {
  list = "# findings first\nfinding P: scour\u{c}finding Q: crack\nbridge Ash River\n{two_piers}"
  expect parse(list).title == "Ash River"
  expect summary(list)
    == ["1/panel D: P+Q ()", "1/pier P: ground (scour)", "1/pier Q: ground (crack)"]
}

test "a finding may be switched off, or mentioned in a remark" {
  remark = "see finding Q, and finding 12: same crack, and finding q: none"
  expect summary("{two_piers}  ## finding Q: repaired\n#finding D: patched\nfinding P: {remark}\n")
    == ["1/panel D: P+Q ()", "1/pier P: ground ({remark})", "1/pier Q: ground ()"]
}

test "a finding is read or the list is refused, even if the line break before it is lost" (
  seeds: Seeds,
  cut: u8,
) {
  name = each("Q", "#2", "finding")
  finding = each("finding {name}: lost", "\u{feff} finding\t\u{a0}{name} :lost")
  list = "bridge Ash\n# A note\n## finding M0: mended\n\n{tangle(seeds)}pier {name} on ground"
  lines: List<Text> = list.lines().map(line => "{line}")
  for at, line in lines {
    // A file may also have been cut short in its last line.
    for before in [line[..], line.first_bytes(Int(cut) % (line.size + 1))] {
      if before.has('#') and before.replace("#", "").is_blank() { continue }
      joined = lines[..at] + ["{before}{finding}"] + lines[at + 1..]
      bridge = parse(joined.join("\n")) catch _ { continue }
      expect bridge.members.all(member => member.name != name or member.findings == ["lost"])
    }
  }
}

test "after the first span, a finding that's wrapped before bridge or a kind of member is refused" (
  seeds: Seeds,
) {
  title = each("", "bridge Ash\n")
  word = each("bridge", "Bridge", "finding", "panel", "beam", "bearing", "pier", "on", "deck")
  end = each("", " has exposed the piles")
  lines: List<Text> = tangle(seeds).lines().map(line => "{line}\n")
  for at in 1..=lines.size {
    wrapped = "finding M0: scour under the\n{word}{end}\n"
    expect refusal("{title}{lines[..at].join("")}{wrapped}{lines[at..].join("")}") != "accepted"
  }
}

// The next tests make a line from these, in a bridge whose members are P, Q and finding.
table Scrap       | written: Str {
  keyword         | "finding "
  bare_keyword    | "finding"
  capital_keyword | "Finding "
  member_colon    | "Q:"
  member          | "P"
  stranger        | "q"
  colon           | ":"
  space           | "\u{a0}\t"
  hash            | "#"
}

type Scraps = List<Scrap> where it.size <= 12

fn after_spaces(text: Str) -> Str { unicode.split_prefix_where(text, c => c.is_space()).1 }

// Tries each member at each place past the line's start, and returns the first that fits the rule.
fn first_run_on(line: Str) -> Text? {
  var has_started = false
  for (at, char) in unicode.char_indices(line) {
    if has_started and line[at..].strip_prefix("finding") is some(rest) {
      for name in ["P", "Q", "finding"] {
        after_name = after_spaces(rest).strip_prefix(name) else continue
        if after_spaces(rest) != rest and after_spaces(after_name).starts_with(":") { return name }
      }
    }

    if char != '#' and not char.is_space() { has_started = true }
  }

  none
}

fn expect_run_on_rule(scraps: [Scrap]) {
  // Nothing else can be wrong with a line that has one of these starts.
  for start in ["#", " finding P: x", "bridge x"] {
    line = "{start}{scraps.map(scrap => scrap.written).join("")}"
    outcome = refusal("{line}\nspan 1\npier P on ground\npier Q on ground\npier finding on ground")
    if first_run_on(line) is some(name) {
      expect outcome == "1: a finding on {name} needs a line of its own"
    } else {
      expect outcome == "accepted"
    }
  }
}

test "a line is refused just when it has a finding past its start" (scraps: Scraps) {
  expect_run_on_rule(scraps)
}

test "in every order of a few scraps, a line is refused just when it has a finding past its start" {
  count = Scrap.all.size
  for code in 0..count.pow(4) {
    expect_run_on_rule(List.filled_by(4, at => Scrap.all[code / count.pow(at) % count]))
  }
}

test "refuses a list with a mistake, and says where it is" {
  start = "span 1\npier P on ground\n"
  bad_name = "3: a member's name can't be ground, or have a comma or a colon"
  expect refusal("") == "0: no spans are listed"
  expect refusal("pier P on ground") == "1: P comes before the first span line"
  expect refusal("{start}girder G on P")
    == "3: expected bridge, span, panel, beam, bearing, pier or finding, but found girder"
  expect refusal("bridge\n{start}") == "1: expected bridge TITLE"
  expect refusal("bridge A\nbridge B\n{start}") == "2: the bridge already has a title"
  expect refusal("{start}{each("bridge", "bridge A\nbridge B", "bridge Afinding P: scour")}")
    == "3: the title must come before the first span"
  expect refusal("{start}span") == "3: expected span NAME"
  expect refusal("{start}span 1") == "3: span 1 is already listed on line 1"
  expect refusal("{start}span 2") == "3: span 2 has no members"
  expect refusal("{start}beam {each("", "G", "G on", "G on ,", "G P")}")
    == "3: expected beam NAME on SUPPORT..."
  expect refusal("{start}beam {each("ground", "G,H", "G:")} on P") == bad_name
  expect refusal("{start}beam P on ground") == "3: P is already listed on line 2"
  expect refusal("{start}beam G on P P") == "3: G rests on P twice"
  expect refusal("{start}beam G on p") == "3: no member is named p"
  expect refusal("{start}finding Q: cracked") == "3: no member is named Q"
  expect refusal("{start}finding {each("P", "P:", ": cracked")}")
    == "3: expected finding MEMBER: WHAT WAS FOUND"
  expect refusal("{start}beam G on G") == "3: a member rests on itself: G on G"
  expect refusal("{start}beam G on P H\nbeam H on G") == "3: a member rests on itself: G on H on G"
}

// The lines are separated by semicolons.
fn refusal_of(lines: Str) -> Text { refusal(lines.replace("; ", "\n")) }

test "of several mistakes, the one on the earliest line is reported" {
  expect refusal_of("span 1; panel a on ground; finding zz: x; panel b on q")
    == "3: no member is named zz"
  expect refusal_of("span 1; panel a on q; {each("bridge", "span 2", "pier b on b", "pier")}")
    == "2: no member is named q"
  expect refusal_of("span 1; span 2; pier") == "1: span 1 has no members"
  expect refusal_of("span 1; pier a on a; pier b on q") == "2: a member rests on itself: a on a"
}

test "a line with a misplaced and is blamed like any other" {
  expect refusal_of("span 1; panel D on P and and Q; pier P on ground; beam G on Nowhere")
    == "2: and needs a support on each side"
  faulty = each("beam G on P and", "beam G on P, ground and D")
  expect refusal_of("span 1; panel E on G; {faulty}; pier P on ground; pier D on P")
    .starts_with("3:")
  expect refusal_of("span 1; pier P on G; {faulty}") == "2: a member rests on itself: P on G on P"
}

test "a circle is reported at its earliest member" {
  expect refusal_of("span 1; beam a on c; beam b on c; beam c on b")
    == "3: a member rests on itself: b on c on b"
  expect refusal_of("span 1; beam a on c; beam b on b; beam c on c")
    == "3: a member rests on itself: b on b"
}

test "a faulty member is blamed, and not the lines that count on it" {
  faulty = each("girder G on ground", "beam G ground", "beam G on")
  expect refusal_of("finding G: bent; span 1; panel D on G; span 2; {faulty}")
    .starts_with("5: expected")
}

test "a member whose kind has two words is blamed, and not the line that rests on it" {
  expect refusal_of("span 1; beam G on Cap; pier cap Cap on ground")
    == "3: expected pier NAME on SUPPORT..."
}

// The ways to spoil a member's line and leave its name there to be read.
type Slip = add_word(Place) | drop_kind | drop_on | comma_after(Place) | colon_after(Place)
type Place = Int where 0 <= it <= 2  // This is the kind, the name or "on".

fn Slip.spoil(self, line: Str) -> Text {
  var words: List<Text> = line.words().map(word => "{word}")
  match self {
    :add_word(at) => words.insert(at, "deck")
    :drop_kind => _ = words.remove(0)
    :drop_on => _ = words.remove(2)
    :comma_after(at) => words[at].add(",")
    :colon_after(at) => words[at].add(":")
  }

  words.join(" ")
}

test "when one member's line is spoiled, that line is blamed" (seeds: Seeds, slip: Slip) {
  // Each member is named on an earlier line than its own.
  findings = List.filled_by(seeds.size, at => "finding M{at}: bent\n").join("")
  lines: List<Text> = (findings + tangle(seeds)).lines().map(line => "{line}")
  for at, line in lines {
    if not line.contains(" on ") { continue }
    spoiled = lines[..at] + [slip.spoil(line)] + lines[at + 1..]
    expect refusal(spoiled.join("\n")).cut(':').0 == "{at + 1}"
  }
}

// The next test's lists draw on so few names that most have several mistakes, of different kinds.
type Name = a | b | c | d
type Supports = List<Name?> where 1 <= it.size <= 2  // None is the ground.

type Line =
  | title
  | span(Name)
  | member(Name, Supports)
  | with_and(Name, Supports, Supports?)  // The second group may be missing.
  | misspelled(Name)
  | finding(Name)
  | run_on(Name)
  | blank

type Lines = List<Line> where it.size <= 8

fn written(supports: [Name?]) -> Text {
  supports.map(support => support?.name else "ground").join(" ")
}

fn Line.written(self) -> Text {
  match self {
    :title => "bridge Ash"
    :span(name) => "span {name}"
    :member(name, supports) => "beam {name} on {written(supports)}"
    :with_and(name, first, second) =>
      "beam {name} on {written(first)} and {second.map(group => written(group)) else ""}"
    :misspelled(name) => "baem {name} on ground"
    :finding(name) => "finding {name}: bent"
    :run_on(name) => "# Mayfinding {name}: bent"
    :blank => ""
  }
}

fn Line.member_name(self) -> Name? {
  match self {
    :member(name, _) | :with_and(name, _, _) | :misspelled(name) => name
    else => none
  }
}

// What a member's line says that it rests on. Any other line has nothing.
fn Line.supports(self) -> List<Name?> {
  match self {
    :member(_, supports) => supports
    :with_and(_, first, some(second)) => first + second
    :with_and(_, first, none) => first
    else => []
  }
}

fn Line.lists(self, name: Name?) -> Bool { not @supports().is_empty() and @member_name() == name }

// Whether going down from a member leads to `goal`, in at most this many steps.
fn leads_to(lines: [Line], from: Name?, goal: Name, steps: Int) -> Bool {
  first_span = lines.find_where(line => line is :span(_)) else return false
  lines[first_span..].first_where(line => line.lists(from)) is some(listed)
    and steps > 0
    and listed.supports()
      .any(support => support == goal or leads_to(lines, support, goal, steps - 1))
}

// Judges one line by itself, against the whole list.
fn is_wrong(lines: [Line], at: Int) -> Bool {
  names = lines.filter_map(line => line.member_name())
  earlier = lines[..at]
  supports = lines[at].supports()
  match lines[at] {
    :title => earlier.any(line => line is :title | :span(_))
    :span(_) => {
      next = lines[at + 1..].first_where(line => {
        line.member_name() is not none or (line is :span(_) and not lines[..=at].has(line))
      })

      earlier.has(lines[at]) or next?.member_name() is none
    }
    :with_and(_, _, none) => true
    :member(name, _) | :with_and(name, _, some(_)) => not earlier.any(line => line is :span(_))
      or earlier.any(line => line.member_name() == name)
      or Set.of(supports).size < supports.size
      or supports.any(support => support is some(below) and not names.has(below))
      or leads_to(lines, name, name, Name.all.size)
    :misspelled(_) => true
    :finding(name) => not names.has(name)
    :run_on(name) => lines.find_where(line => line is :span(_)) is some(first_span)
      and lines[first_span..].any(line => line.lists(name))
    :blank => false
  }
}

fn expect_first_mistake(lines: [Line]) {
  outcome = refusal(lines.map(line => line.written()).join("\n"))
  if List.filled_by(lines.size, at => is_wrong(lines, at)).find(true) is some(at) {
    expect outcome.cut(':').0 == "{at + 1}"
  } else if lines.any(line => line is :span(_)) {
    expect outcome == "accepted"
  } else {
    expect outcome == "0: no spans are listed"
  }
}

test "a list is refused at its first wrong line, and accepted if it has none" (lines: Lines) {
  expect_first_mistake(each(List<Line>(), [:span(:a), :member(:a, [none])]) + lines)
}

test "in every order of a few lines, a list is refused at its first wrong one, or else accepted" {
  choices: List<Line> = [
    :title,
    :span(:a),
    :span(:b),
    :member(:a, [none]),
    :member(:a, [some(:b)]),
    :member(:b, [some(:a)]),
    :member(:b, [some(:a), some(:a)]),
    :member(:c, [some(:b), none]),
    :with_and(:b, [some(:a)], none),
    :with_and(:c, [some(:a)], [none]),
    :misspelled(:b),
    :finding(:c),
    :run_on(:b),
  ]
  for code in 0..choices.size.pow(4) {
    expect_first_mistake(
      List.filled_by(4, at => choices[code / choices.size.pow(at) % choices.size])
    )
  }
}

table Break           | written: Str {
  lf                  | "\n"
  cr_lf               | "\r\n"
  cr                  | "\r"
  vertical_tab        | "\u{b}"
  form_feed           | "\u{c}"
  next_line           | "\u{85}"
  line_separator      | "\u{2028}"
  paragraph_separator | "\u{2029}"
}

type Breaks = List<Break> where it.size > 0

// Ends each line with the next of the breaks, and starts on them again when they run out.
fn ended_by(lines: [Text], breaks: Breaks) -> Text {
  List.filled_by(lines.size, at => lines[at] + breaks[at % breaks.size].written).join("")
}

// The number that an editor shows for what comes after this text.
fn line_after(text: Str) -> Int { 1 + text.count("\n") + text.count("\r") - text.count("\r\n") }

test "every line that a message names is counted by LF, CR LF and CR alone" (
  rest: Lines,
  breaks: Breaks,
) {
  lines = each(List<Line>(), [:span(:a), :member(:a, [none])]) + rest
  texts = lines.map(line => line.written())
  numbers = List.filled_by(lines.size, at => line_after(ended_by(texts[..at], breaks)))
  wrong = List.filled_by(lines.size, at => at).filter(at => is_wrong(lines, at))
  first = wrong.first() else return

  // Of mistakes that share a number, any may be reported.
  outcome = refusal(ended_by(texts, breaks))
  expect outcome.cut(':').0 == "{numbers[first]}"
  if wrong.count(at => numbers[at] == numbers[first]) > 1 { return }

  plain = refusal(texts.join("\n"))
  (_, some(digits)) = plain.cut_text(" on line ") else return
  earlier = digits.to_int() else panic("{digits} isn't a number")
  expect outcome.ends_with(" is already listed on line {numbers[earlier - 1]}")
}

// Members that share a line's number still have to keep their order.
test "a list reads the same whichever breaks end its lines" (seeds: Seeds, breaks: Breaks) {
  lines: List<Text> = "bridge Ash\n# A note\n{tangle(seeds)}".lines().map(line => "{line}")
  expect parse(ended_by(lines, breaks)) == parse(lines.join("\n"))
}

test "a NUL anywhere is reported with its line, before any other mistake" (
  lines: Lines,
  breaks: Breaks,
  rest: Text,
) {
  list = each(sample, ended_by(lines.map(line => line.written()), breaks))
  for (at, _) in unicode.char_indices("{list} ") {
    expect refusal("{list[..at]}\u{0}{list[at..]}{rest}\n\u{0}")
      == "{line_after(list[..at])}: the list has a NUL byte, so it may be damaged"
  }
}

test "a damaged list is read or refused, and never crashes" (position: u16, new_byte: u8?) {
  var input = copy sample.bytes
  index = Int(position) % input.size
  if new_byte is some(byte) { input[index] = byte } else { input.truncate(index) }
  _ = refusal(input.utf8_lossy())
}
