// The command, which is the only module that reads or writes anything.
import cli
import io
import system
import ./listing

// Reads a list of a bridge's members, and counts them.
data Options {
  list: cli.FileOrDash?,  // the members and findings (default: standard input)
}

Options is cli.Cli { list as "LIST" }

fn main() -> u8 {
  options = cli.read<Options>("loadpath") catch e { return cli.report(e) }
  bytes = io.reader_or_stdin(options.list?.path()).read_all() catch e { return report(2, "{e}") }
  text = bytes.utf8() else return report(1, "the list isn't UTF-8 text")
  bridge = listing.parse(text) catch mistake {
    line = mistake.line else return report(1, mistake.message)
    return report(1, "line {line}: {mistake.message}")
  }

  Console.print("{bridge.members.size} members")
  0
}

// Prints the message on standard error, with any control characters escaped, and returns the code.
fn report(exit_code: u8, message: Str) -> u8 {
  io.report(exit_code, "loadpath: {system.unquoted_line(message)}")
}
