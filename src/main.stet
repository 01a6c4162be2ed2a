// The command, which is the only module that reads or writes anything.
import cli
import io
import system
import ./listing
import ./picture
import ./survey { Survey }

// Draws what rests on what in a bridge as an SVG, and shades all that's above each defect.
data Options {
  list: cli.FileOrDash?,  // the spans, members and findings (default: standard input)
  out: cli.FileOrDash?,   // where to save the picture (default: standard output)
}

Options is cli.Cli { list as "LIST", out as "-o --out FILE" }

fn main() -> u8 {
  options = cli.read<Options>("loadpath") catch e { return cli.report(e) }
  source = options.list?.path()
  out = options.out?.path()
  bytes = io.reader_or_stdin(source).read_all() catch e { return report(2, "{e}") }
  text = bytes.utf8() else return report(1, "the list isn't UTF-8 text")
  bridge = listing.parse(text) catch mistake {
    line = mistake.line else return report(1, mistake.message)
    return report(1, "line {line}: {mistake.message}")
  }

  if out is some(to) {
    is_list = holds_list(to, source, bytes) catch e { return report(3, "{e}") }
    if is_list { return report(2, "the picture would replace the list") }
  }

  svg = picture.svg(Survey(bridge))
  io.save_or_print(out, add => add(svg)) catch e { return report(3, "{e}") }
  0
}

// Whether this file is the one that the list was read from, or may be. A list that comes through a
// pipe has no name, so only its contents show that.
fn holds_list(file: Path, source: Path?, list: [u8]) -> Bool {
  stat = io.stat(file) else return false
  if stat.kind is not :file { return false }
  if source is some(from) and io.is_same_file(from, file) { return true }
  stat.size == list.size and io.read(file) == list
}

// Prints the message on standard error, with any control characters escaped, and returns the code.
fn report(exit_code: u8, message: Str) -> u8 {
  io.report(exit_code, "loadpath: {system.unquoted_line(message)}")
}
