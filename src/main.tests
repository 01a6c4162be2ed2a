// These tests run the real main on a simulated machine.
import file_details
import server/scenarios { CommandResult, check_all_or_nothing, read_file, run_command, write_file }
import ./samples { drawn }
import ./wording

const footbridge = "span 1\npanel D on P\npier P on ground\nfinding P: scour\n"

fn footbridge_picture() -> Text { drawn(footbridge) }

fn with_tool(scene: fn()) {
  scenarios.run(main, autostart: false, files: [("list", footbridge)], scene)
}

// What a test can do to the machine's disk, beyond writing files.
type DiskChange =
  | symlink(target: Path, at: Path)
  | hard_link(target: Path, at: Path)
  | write_only(Path)
  | ignore_modes  // Any file can be read from then on, as it can by root.
  | deny(Text)    // The name can't be used at all.

fn change_disk(changes: [DiskChange]) {
  scenarios.main_host().edit_disk(disk => {
    with Fs, Disk, FileInfo, FileControl = edit disk {
      for change in changes {
        match change {
          :symlink(target, at) => file_details.make_symlink(target, at)
          :hard_link(target, at) => file_details.make_hard_link(target, at)
          :write_only(file) => file_details.chmod(file, 0o200)
          :ignore_modes => Fs.ignores_modes = true
          :deny(name) => Fs.denied.push(name)
        }
      }
    }
  })
}

// Gives a file the other names "soft", "softer" and "hard".
fn link_to(file: Path) {
  change_disk([:symlink(file, "soft"), :symlink("soft", "softer"), :hard_link(file, "hard")])
}

// Unlike read_file, this finds a file by any of its names.
fn read_through_links(name: Str) -> List<u8> {
  var contents = List<u8>()
  scenarios.main_host().edit_disk(disk => {
    with Fs, Disk, FileInfo, FileControl = edit disk {
      file = io.open("./{name}")
      contents = file.read_exact(0, file.size()) else panic("the file shrank")
    }
  })

  contents
}

fn not_a_picture(name: Str) -> CommandResult {
  CommandResult {
    exit_code: 2,
    stderr: "loadpath: {name} isn't a picture, so it wasn't replaced\n",
  }
}

test "reads a file or standard input, and prints or saves the picture" with scenarios {
  expected = footbridge_picture()
  with_tool(() => {
    expect run_command("list") == CommandResult { stdout: expected }
    expect run_command("", input: footbridge) == CommandResult { stdout: expected }
    expect run_command("- -o -", input: footbridge) == CommandResult { stdout: expected }
    expect run_command("list -o a.svg") == CommandResult {}
    expect read_file("a.svg") == expected
  })
}

test "the list is never replaced, and a mistake leaves the old file alone" with scenarios {
  contents = each("<svg/>", "old")
  with_tool(() => {
    expect run_command("list -o ./list") == not_a_picture("./list")
    expect read_file("list") == footbridge

    write_file("a.svg", contents)
    expect run_command("-o a.svg", input: "span 1").exit_code == 1
    expect read_file("a.svg") == contents
  })
}

test "the list is kept, however it comes in and whatever --out calls it" with scenarios {
  source = each("list", "./list", "soft", "hard", "-", "")
  out = each("list", "./list", "soft", "hard")
  with_tool(() => {
    link_to("list")
    expect run_command("{source} -o {out}", input: footbridge) == not_a_picture(out)
    expect read_file("list") == footbridge
  })
}

test "a file of findings is kept, and so is another bridge's list" with scenarios {
  with_tool(() => {
    write_file("findings.txt", "finding P: scour\n")
    expect run_command("-o findings.txt", input: footbridge) == not_a_picture("findings.txt")
    expect read_file("findings.txt") == "finding P: scour\n"

    south = "span A\npanel E on R\npier R on ground\nfinding R: spalled\n"
    write_file("south.txt", south)
    expect run_command("list -o south.txt") == not_a_picture("south.txt")
    expect read_file("south.txt") == south

    expect run_command("south.txt -o bridge.svg") == CommandResult {}
    expect run_command("list -o bridge.svg") == CommandResult {}
    expect read_file("bridge.svg") == footbridge_picture()
  })
}

fn make_old_file(contents: [u8]) {
  write_file("old", contents)
  link_to("old")
}

test "a file is replaced just when it's empty or a picture, whatever --out calls it" (
  rest: List<u8>,
) with scenarios {
  contents = concat([each("", "<sv", "<svg", "<SVG", " <svg", "\u{feff}<svg", "<?xml?><svg"), rest])
  out = each("old", "softer", "hard")
  with_tool(() => {
    make_old_file(contents)
    outcome = run_command("list -o {out}")
    if contents.is_empty() or contents.starts_with("<svg") {
      expect outcome == CommandResult {}
      expect read_through_links(out) == footbridge_picture().bytes
    } else {
      expect outcome == not_a_picture(out)
      expect read_through_links("old") == contents and read_through_links(out) == contents
    }
  })
}

test "an empty file is replaced" with scenarios {
  out = each("old", "soft")
  with_tool(() => {
    make_old_file([])
    expect run_command("list -o {out}") == CommandResult {}
    expect read_file("old") == footbridge_picture()
  })
}

test "a file that can be written but not read is kept, and exits with 3" with scenarios {
  contents = each("<svg/>", "finding P: crack\n")
  out = each("old", "soft")
  with_tool(() => {
    make_old_file(contents)
    change_disk([:write_only("old")])
    expect run_command("list -o {out}").exit_code == 3
    change_disk([:ignore_modes])
    expect read_file("old") == contents
  })
}

test "a picture that's as long as the list is replaced" with scenarios {
  with_tool(() => {
    write_file("a.svg", "<svg".pad_end(footbridge.size))
    expect run_command("{each("list", "")} -o a.svg", input: footbridge) == CommandResult {}
    expect read_file("a.svg") == footbridge_picture()
  })
}

test "whatever fails, the saved picture is the old one or the new one" with scenarios {
  with_tool(() => {
    write_file("a.svg", "<svg/>")
    check_all_or_nothing("list -o a.svg")
  })
}

test "a picture that can't be saved exits with 3" with scenarios {
  source = each("list", "")
  out = each("missing/a.svg", "list/a.svg", ".", "forbidden", "loop")
  with_tool(() => {
    change_disk([:symlink("loop", "loop"), :deny("forbidden")])
    expect run_command("{source} -o {out}", input: footbridge).exit_code == 3
  })
}

test "a list that can't be read exits with 2, wherever the picture would go" with scenarios {
  source = each("missing", "list/x", ".", "forbidden")
  out = each("-", "list", "a.svg", "missing/a.svg")
  with_tool(() => {
    change_disk([:deny("forbidden")])
    expect run_command("{source} -o {out}").exit_code == 2
  })
}

test "a mistake exits with 1, and a list that can't be read with 2" with scenarios {
  with_tool(() => {
    expect run_command("", input: "span 1\npanel D on P\n")
      == CommandResult { exit_code: 1, stderr: "loadpath: line 2: no member is named P\n" }
    expect run_command("", input: "")
      == CommandResult { exit_code: 1, stderr: "loadpath: no spans are listed\n" }
    write_file("latin1", concat(["span ", [0xe9]]))
    expect run_command("latin1")
      == CommandResult { exit_code: 1, stderr: "loadpath: the list isn't UTF-8 text\n" }
    expect run_command("x")
      == CommandResult { exit_code: 2, stderr: "loadpath: \"x\": no such file or folder\n" }
  })
}

test "nothing is drawn from a list with a circle or an unknown kind" with scenarios {
  (members, message) = each(
    ("panel D on H\nbeam G on P and H\nbeam H on G", "a member rests on itself: G on H on G"),
    (
      "panel D on G\ngirder G on P",
      "expected bridge, span, panel, beam, bearing, pier or finding, but found girder",
    ),
  )
  with_tool(() => {
    expect run_command("", input: "span 1\n{members}\npier P on ground\n")
      == CommandResult { exit_code: 1, stderr: "loadpath: line 3: {message}\n" }
  })
}

test "nothing is drawn from files whose join hides a finding" with scenarios {
  first = "span 1\npanel D on P Q\npier P on ground\npier Q on ground\nfinding P: scour"
  with_tool(() => {
    expect run_command("", input: first + "finding Q: crack\n") == CommandResult {
      exit_code: 1,
      stderr: "loadpath: line 5: a finding on Q needs a line of its own\n",
    }
  })
}

test "nothing is drawn or ranked from a copy that was filled with NUL bytes" with scenarios {
  list = each(
    "span 1\npanel D on P Q\npier P on ground\npier Q on ground\nfinding P: sco"
      + "\u{0}".repeat(21),
    "span 1\npanel D on P Q\n\u{c}\npier P on ground\n# east si\u{0}\u{0}\u{0}\n\u{0}",
  )
  options = each("", "--rank", "-o a.svg", "--only Q")
  with_tool(() => {
    expect run_command(options, input: list) == CommandResult {
      exit_code: 1,
      stderr: "loadpath: line 5: the list has a NUL byte, so it may be damaged\n",
    }

    expect read_file("a.svg") is none
    expect run_command(options, input: concat([list, [0xe9]]))
      == CommandResult { exit_code: 1, stderr: "loadpath: the list isn't UTF-8 text\n" }
  })
}

const footbridge_ranking = """
  Rank 1, defect 1. Span 1, pier P: scour
    Solely dependent (1 panel): D
  This shows listed routes only. It does not judge whether any route is strong enough.

  """

test "--rank prints the ranking in place of the picture, which --out still saves" with scenarios {
  with_tool(() => {
    expect run_command("--rank", input: footbridge) == CommandResult { stdout: footbridge_ranking }
    expect run_command("list --rank --out a.svg") == CommandResult { stdout: footbridge_ranking }
    expect read_file("a.svg") == footbridge_picture()
  })
}

const readme: [u8] = embed "../README.md"
const first_example: [u8] = embed "../examples/footbridge.txt"

fn as_code_block(text: Str) -> Text {
  text.lines().map(line => if line.is_empty() { "\n" } else { "    {line}\n" }).join("")
}

test "README.md shows its first example as it is, and what that prints" with scenarios {
  with_tool(() => {
    outcome = run_command("--rank --out a.svg", input: first_example)
    expect outcome.exit_code == 0 and outcome.stdout.contains("Rank 2, ")
    expect readme.contains(as_code_block(first_example.utf8_lossy()))
    expect readme.contains(as_code_block(outcome.stdout))
  })
}

test "no ranking is printed if the picture isn't saved" with scenarios {
  with_tool(() => {
    write_file("notes.txt", "my notes\n")
    expect run_command("list --rank --out notes.txt") == not_a_picture("notes.txt")
    expect read_file("notes.txt") == "my notes\n"

    for outcome in [
      run_command("list --rank --out missing/a.svg"),
      run_command("--rank --out missing/a.svg", input: two_defects),
    ] {
      expect outcome.exit_code == 3 and outcome.stdout == ""
    }
  })
}

test "--rank --out - exits with 2, whatever the list holds" with scenarios {
  (source, list) = each(("", footbridge), ("", "span 1"), ("missing.txt", ""))
  with_tool(() => {
    expect run_command("{source} --rank --out -", input: list) == CommandResult {
      exit_code: 2,
      stderr: "loadpath: --rank and --out - can't both use standard output\n",
    }
  })
}

test "a misplaced and exits with 1, with or without --rank" with scenarios {
  piers = "pier P on ground\npier Q on ground\npier R on ground\n"
  options = each("--rank", "")
  with_tool(() => {
    expect run_command(options, input: "span 1\npanel D on P, Q and R\n{piers}") == CommandResult {
      exit_code: 1,
      stderr: "loadpath: line 2: commas can't be mixed with and\n",
    }

    expect run_command(options, input: "span 1\npanel D on P and and Q\n{piers}beam G on Nowhere\n")
      == CommandResult {
        exit_code: 1,
        stderr: "loadpath: line 2: and needs a support on each side\n",
      }
  })
}

const three_defects = """
  span 1
  panel A on G
  panel B on G H
  beam G on W and E
  beam H on P
  bearing W on P
  bearing E on P
  pier P on ground
  span 2
  panel C on Q
  panel D on Q
  pier Q on ground
  finding Q: scour
  finding W: cracked
  finding C: rut
  finding Q: spall

  """

fn ranking_of(lines: [Str]) -> CommandResult {
  CommandResult { stdout: "{lines.join("\n")}\n{wording.caution}\n" }
}

test "--rank reads - as standard input, and tidies the list's spaces and controls" with scenarios {
  list = "\u{feff}span  West   end\r\npanel D on P,Q\r\npier Q on ground\u{c}pier P on ground\r\n"
    + "\u{feff}finding P : scour\t<1 m> \u{1b}[2J\r\nfinding Q: crack #2: 3 mm\r\n"
  with_tool(() => {
    expect run_command("- --rank", input: list) == ranking_of([
      "Rank 1, defect 1. Span West end, pier Q: crack #2: 3 mm",
      "  No way around all the defects (1 panel): D",
      "Rank 1, defect 2. Span West end, pier P: scour <1 m> \u{fffd}[2J",
      "  No way around all the defects (1 panel): D",
    ])
  })
}

test "--only prints one entry, with the number and rank that it has among them all" with scenarios {
  with_tool(() => {
    expect run_command("--rank --only W", input: three_defects) == ranking_of([
      "Only defect 1 of 3 is shown.",
      "Rank 2, defect 1. Span 1, bearing W: cracked",
      "  Needs it (1 panel): A",
      "  Another listed route meets no defect (1 panel): B",
    ])
    expect run_command(
      "--only A --rank",
      input: "span 1\npanel A on P\npier P on ground\nfinding A: rut\n",
    )
      == ranking_of([
        "Only defect 1 of 1 is shown.",
        "Rank 1, defect 1. Span 1, deck panel A: rut",
        "  No deck panel is above it.",
      ])
  })
}

const two_defects = """
  span 1
  panel D on P Q
  panel E on P R
  pier P on ground
  pier Q on ground
  pier R on ground
  finding P: scour
  finding Q: crack

  """

test "--only prints a panel as orange because of a defect that isn't shown" with scenarios {
  with_tool(() => {
    expect run_command("--rank --only Q", input: two_defects) == ranking_of([
      "Only defect 2 of 2 is shown.",
      "Rank 2, defect 2. Span 1, pier Q: crack",
      "  No way around all the defects (1 panel): D",
    ])
  })
}

test "--only prints or saves that defect's picture" with scenarios {
  with_tool(() => {
    write_file("list.txt", three_defects)
    expect run_command("list.txt --only Q --rank --out page.svg") == ranking_of([
      "Only defect 3 of 3 is shown.",
      "Rank 1, defect 3. Span 2, pier Q: scour; spall",
      "  Solely dependent (2 panels): C, D",
    ])
    expect read_file("page.svg") == drawn(three_defects, only: "Q")

    page = drawn(three_defects, only: "C")
    expect run_command("list.txt --only C --out page.svg") == CommandResult {}
    expect read_file("page.svg") == page
    expect run_command("--only C list.txt") == CommandResult { stdout: page }
    expect run_command("list.txt --only C --out list.txt") == not_a_picture("list.txt")
  })
}

test "--only takes a member's name, even one that looks like a number or an option" with scenarios {
  name = each("1", "-o")
  list = "span 1\npanel A on 2\npanel B on {name}\npier 2 on ground\npier {name} on ground\n"
    + "finding {name}: spall\nfinding 2: scour\n"
  with_tool(() => {
    expect run_command("--rank --only {name}", input: list) == ranking_of([
      "Only defect 2 of 2 is shown.",
      "Rank 1, defect 2. Span 1, pier {name}: spall",
      "  Solely dependent (1 panel): B",
    ])
  })
}

test "--only exits with 2 unless it names a defect, and nothing is saved or printed"
    with scenarios {
  (name, message) = each(
    ("w", "no member is named w"),
    ("1", "no member is named 1"),
    ("ground", "no member is named ground"),
    ("E", "E has no finding"),
  )
  options = each("", "--rank", "-o new.svg", "--rank -o old.svg", "-o list")
  with_tool(() => {
    write_file("old.svg", "<svg/>")
    expect run_command("{options} --only {name}", input: "{three_defects}# finding E: repaired\n")
      == CommandResult { exit_code: 2, stderr: "loadpath: {message}\n" }
    expect read_file("new.svg") is none and read_file("old.svg") == "<svg/>"
  })
}

test "a mistake in the list is reported before a wrong --only" with scenarios {
  name = each("Z", "A")
  with_tool(() => {
    expect run_command(
      "--only {name}",
      input: "span 1\npanel A on P\npier P on ground\nfinding R: scour\n",
    ) == CommandResult { exit_code: 1, stderr: "loadpath: line 4: no member is named R\n" }
  })
}

test "--help prints the usage" with scenarios {
  expected = """
    usage: loadpath [options] [LIST]
    Draws what rests on what in a bridge as an SVG, and shades all that's above each defect.
      LIST            the spans, members and findings (default: standard input)
      -o, --out FILE  where to save the picture (default: standard output) (- for standard input or output)
      --rank          print the defects in order of rank, in place of the picture
      --only NAME     show just this member's defect, with its usual number and rank
      -h, --help

    """
  options = each("--help", "-h", "missing --rank --out - --help")
  with_tool(() => {
    expect run_command(options) == CommandResult { stdout: expected }
  })
}

fn given_twice(option: Str) -> CommandResult {
  CommandResult { exit_code: 2, stderr: "loadpath: {option} was given twice (see --help)\n" }
}

test "a second --only or --out doesn't take the place of the first" with scenarios {
  with_tool(() => {
    expect run_command("--rank --only W --only Q", input: three_defects) == given_twice("--only")
    expect run_command("-o a.svg --out b.svg", input: "{footbridge}finding R: scour\n")
      == given_twice("--out")
  })
}

// The ways to write each option, after its long name.
const spellings: List<(Text, List<Text>)> = [
  ("--out", ["-o a.svg", "-oa.svg", "--out b.svg", "--out=a.svg", "-o -"]),
  ("--rank", ["--rank"]),
  ("--only", ["--only P", "--only=P", "--only D"]),
  ("--help", ["-h", "--help"]),
]

test "any option that's given twice exits with 2, before the list is read" with scenarios {
  (option, ways) = spellings[each(0..spellings.size)]
  others = spellings.filter(other => other.0 != option).map(other => other.1[0])
  between = each("", "missing", "list {others.join(" ")}")
  with_tool(() => {
    write_file("a.svg", "<svg/>")
    for first in ways {
      for second in ways {
        expect run_command("{first} {between} {second}", input: footbridge) == given_twice(option)
      }
    }

    expect read_file("a.svg") == "<svg/>" and read_file("b.svg") is none
  })
}

test "every option that --help lists is in the test of repeated options" with scenarios {
  with_tool(() => {
    listed = run_command("--help").stdout
      .lines()
      .filter(line => line.starts_with("  -"))
      .filter_map(line => line.words().first_where(word => word.starts_with("--")))
    expect listed.join(" ") == spellings.map(option => option.0).join(" ")
  })
}
