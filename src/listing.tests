// Describes each member by names, in the list's order.
fn summary(text: Str) -> List<Text> {
  parsed = parse(text)
  parsed.members.sorted_by(member => member.line).map(member => {
    var supports = member.supports.map(id => parsed.members[id].name)
    if member.is_on_ground { supports.push("ground") }
    span = parsed.span_names[member.span]
    "{span}/{member.kind.name} {member.name}: {supports.join("+")} ({member.findings.join("; ")})"
  })
}

fn refusal(text: Str) -> Text {
  _ = parse(text) catch mistake { return "{mistake.line else 0}: {mistake.message}" }
  "accepted"
}

const sample = """
  # A comment
  bridge Mill  Creek
  finding B: crack #2: 3 mm
  span West approach
    panel D on G
    beam G on B, P ground

    bearing B on P
  span 2
    pier P on ground
  finding B : rust
  """

test "reads members, findings and names that come later" {
  expect parse(sample).title == "Mill Creek"
  expect summary(sample) == [
    "West approach/panel D: G ()",
    "West approach/beam G: B+P+ground ()",
    "West approach/bearing B: P (crack #2: 3 mm; rust)",
    "2/pier P: ground ()",
  ]
}

test "reads a list from Windows or a word processor" {
  expect summary("\u{feff}span\t1\r\npier\u{a0}Pé on ground\r\n") == ["1/pier Pé: ground ()"]
}

test "refuses a list with a mistake, and says where it is" {
  start = "span 1\npier P on ground\n"
  bad_name = "3: a member's name can't be ground, or have a comma or a colon"
  expect refusal("") == "0: no spans are listed"
  expect refusal("pier P on ground") == "1: P comes before the first span line"
  expect refusal("{start}girder G on P")
    == "3: expected bridge, span, panel, beam, bearing, pier or finding, but found girder"
  expect refusal("{start}bridge") == "3: expected bridge TITLE"
  expect refusal("{start}bridge A\nbridge B") == "4: the bridge already has a title"
  expect refusal("{start}span") == "3: expected span NAME"
  expect refusal("{start}span 1") == "3: span 1 is already listed on line 1"
  expect refusal("{start}span 2") == "3: span 2 has no members"
  expect refusal("{start}beam {each("", "G", "G on", "G on ,", "G P")}")
    == "3: expected beam NAME on SUPPORT..."
  expect refusal("{start}beam {each("ground", "G,H", "G:")} on P") == bad_name
  expect refusal("{start}beam P on ground") == "3: P is already listed on line 2"
  expect refusal("{start}beam G on P P") == "3: G rests on P twice"
  expect refusal("{start}beam G on p") == "3: no member is named p"
  expect refusal("{start}finding Q: cracked") == "3: no member is named Q"
  expect refusal("{start}finding {each("P", "P:", ": cracked")}")
    == "3: expected finding MEMBER: WHAT WAS FOUND"
  expect refusal("{start}beam G on G") == "3: a member rests on itself: G on G"
  expect refusal("{start}beam G on P H\nbeam H on G") == "3: a member rests on itself: G on H on G"
}

test "a damaged list is read or refused, and never crashes" (position: u16, new_byte: u8?) {
  var input = copy sample.bytes
  index = Int(position) % input.size
  if new_byte is some(byte) { input[index] = byte } else { input.truncate(index) }
  _ = refusal(input.utf8_lossy())
}
