// The command, which is the only module that reads or writes anything.
import cli
import io
import system
import ./listing
import ./picture
import ./survey { Survey }

// Draws what rests on what in a bridge as an SVG, and shades all that's above each defect.
data Options {
  list: cli.FileOrDash?,  // the spans, members and findings (default: standard input)
  out: cli.FileOrDash?,   // where to save the picture (default: standard output)
}

Options is cli.Cli { list as "LIST", out as "-o --out FILE" }

fn main() -> u8 {
  options = cli.read<Options>("loadpath") catch e { return cli.report(e) }
  source = options.list?.path()
  out = options.out?.path()
  if source is some(from) and out is some(to) {
    is_same = io.is_same_file(from, to) catch e { return report(2, "{e}") }
    if is_same { return report(2, "the picture would replace the list") }
  }

  bytes = io.reader_or_stdin(source).read_all() catch e { return report(2, "{e}") }
  text = bytes.utf8() else return report(1, "the list isn't UTF-8 text")
  bridge = listing.parse(text) catch mistake {
    line = mistake.line else return report(1, mistake.message)
    return report(1, "line {line}: {mistake.message}")
  }

  if out is some(to) {
    is_list = has_contents(to, bytes) catch e { return report(3, "{e}") }
    if is_list { return report(2, "the picture would replace the list") }
  }

  svg = picture.svg(Survey(bridge))
  io.save_or_print(out, add => add(svg)) catch e { return report(3, "{e}") }
  0
}

// A list that comes through a pipe has no name, so only its contents show which file it's from.
fn has_contents(path: Path, contents: [u8]) -> Bool {
  stat = io.stat(path) else return false
  stat.kind is :file and stat.size == contents.size and io.read(path) == contents
}

// Prints the message on standard error, with any control characters escaped, and returns the code.
fn report(exit_code: u8, message: Str) -> u8 {
  io.report(exit_code, "loadpath: {system.unquoted_line(message)}")
}
