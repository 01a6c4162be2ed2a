// The command, which is the only module that reads or writes anything.
import cli
import io
import system
import ./bridge { MemberId }
import ./listing
import ./picture
import ./printout
import ./survey { Survey }

const picture_start = "<svg"

// std/cli's own help would say that a Flag can be repeated, and would skip the options
// after --help.
const usage = """
  usage: loadpath [options] [LIST]
  Draws what rests on what in a bridge as an SVG, and shades all that's above each defect.
    LIST            the spans, members and findings (default: standard input)
    -o, --out FILE  where to save the picture (default: standard output) (- for standard input or output)
    --rank          print the defects in order of rank, in place of the picture
    --only NAME     show just this member's defect, with its usual number and rank
    -h, --help
  """

// Each use of an option that takes no value. `reject_repeats` would let a Bool be given twice.
type Flag = List<Bool>

data Options {
  list: cli.FileOrDash?,
  out: cli.FileOrDash?,
  rank: Flag,
  only: cli.AnyText?,
  help: Flag,
}

Options is cli.Cli {
  list as "LIST", out as "-o --out FILE", only as "--only NAME", help as "-h --help"
}

fn main() -> u8 {
  // The picture goes to no file that wasn't checked first, and nothing else changes a file.
  claim before io.save_or_print(saved, _) {
    if saved is some(file) { last must_keep(file) returned false }
  }

  claim never uses files except [files.read, io.save_or_print]

  options = cli.read<Options>("loadpath", reject_repeats: true) catch e { return cli.report(e) }
  if options.rank.size > 1 { return report(2, "--rank was given twice (see --help)") }
  if options.help.size > 1 { return report(2, "--help was given twice (see --help)") }
  if not options.help.is_empty() {
    Console.print(usage)
    return 0
  }

  prints_ranking = not options.rank.is_empty()
  out = options.out?.path()
  if prints_ranking and options.out is not none and out is none {
    return report(2, "--rank and --out - can't both use standard output")
  }

  bytes = io.reader_or_stdin(options.list?.path()).read_all() catch e { return report(2, "{e}") }
  text = bytes.utf8() else return report(1, "the list isn't UTF-8 text")
  bridge = listing.parse(text) catch mistake {
    line = mistake.line else return report(1, mistake.message)
    return report(1, "line {line}: {mistake.message}")
  }

  var only_defect: MemberId? = none
  if options.only?.text() is some(name) {
    id = bridge.members.find_where(member => member.name == name)
      else return report(2, "no member is named {name}")
    if not bridge.members[id].is_damaged() { return report(2, "{name} has no finding") }
    only_defect = id
  }

  survey = Survey(bridge, only_defect)
  if out is not none or not prints_ranking {
    // A large picture takes seconds to draw, so the file is looked at only just before it's
    // replaced.
    svg = picture.svg(survey)
    if out is some(to) {
      is_kept = must_keep(to) catch e { return report(3, "{e}") }
      if is_kept {
        return report(2, "{to} isn't a picture, so it wasn't replaced")
      }
    }

    io.save_or_print(out, add => add(svg)) catch e { return report(3, "{e}") }
  }

  if prints_ranking {
    io.with_stdout(add => add(printout.text(survey))) catch e { return report(3, "{e}") }
  }

  0
}

// Whether this is, or links to, an ordinary file with something other than a picture in it. That
// covers the list's own file, since a list that begins like a picture has a mistake.
fn must_keep(file: Path) -> Bool {
  stat = io.stat(file) else return false
  if stat.kind is not :file or stat.size == 0 { return false }
  start = io.open(file).read_exact(0, picture_start.size) else return true
  start != picture_start.bytes
}

// Prints the message on standard error, with any control characters escaped, and returns the code.
fn report(exit_code: u8, message: Str) -> u8 {
  io.report(exit_code, "loadpath: {system.unquoted_line(message)}")
}
