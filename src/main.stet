// The command, which is the only module that reads or writes anything.
import cli
import io
import system
import ./bridge { Bridge, MemberId }
import ./command_line { Options }
import ./listing
import ./picture
import ./printout
import ./survey { Survey }

const picture_start = "<svg"

table Cause       | exit_code: u8 {
  mistake_in_list | 1
  wrong_request   | 2  // An option is wrong, or names something that can't be used.
  lost_output     | 3
}

// Why a run stopped.
type Stop { cause: Cause, message: Text }

fn main() -> u8 {
  // The picture goes to no file that wasn't checked first, and nothing else changes a file.
  claim before io.save_or_print(saved, _) {
    if saved is some(file) { last must_keep(file) returned false }
  }

  claim never uses files except [files.read, io.save_or_print]

  options = cli.read<Options>("loadpath", reject_repeats: true) catch e { return cli.report(e) }
  run(options) catch stop {
    return io.report(stop.cause.exit_code, "loadpath: {system.unquoted_line(stop.message)}")
  }

  0
}

// The order of these steps decides which of several faults is reported.
fn run(options: Options) {
  if options.repeated_flag() is some(flag) {
    fail Stop { cause: :wrong_request, message: "{flag} was given twice (see --help)" }
  }

  if options.wants_help() {
    Console.print(command_line.usage)
    return
  }

  if options.outputs_clash() {
    fail Stop {
      cause: :wrong_request,
      message: "--rank and --out - can't both use standard output",
    }
  }

  bridge = read_bridge(options.list?.path())
  only_defect = options.only.map(name => defect_named(bridge, name.text()))
  survey = Survey(bridge, only_defect)
  if options.wants_picture() { save_picture(survey, options.out?.path()) }
  if options.wants_ranking() { print_ranking(survey) }
}

// Reads standard input if there's no file.
fn read_bridge(file: Path?) -> Bridge {
  bytes = io.reader_or_stdin(file).read_all() catch e {
    fail Stop { cause: :wrong_request, message: "{e}" }
  }

  text = bytes.utf8()
    else fail Stop { cause: :mistake_in_list, message: "the list isn't UTF-8 text" }
  listing.parse(text) catch mistake {
    prefix = if mistake.line is some(line) { "line {line}: " } else { "" }
    fail Stop { cause: :mistake_in_list, message: "{prefix}{mistake.message}" }
  }
}

fn defect_named(bridge: Bridge, name: Str) -> MemberId {
  id = bridge.members.find_where(member => member.name == name)
    else fail Stop { cause: :wrong_request, message: "no member is named {name}" }
  if not bridge.members[id].is_damaged() {
    fail Stop { cause: :wrong_request, message: "{name} has no finding" }
  }

  id
}

// Prints the picture if there's no file.
fn save_picture(survey: Survey, file: Path?) {
  // A large picture takes seconds to draw, so the file is looked at only just before it's replaced.
  svg = picture.svg(survey)
  {
    if file is some(to) and must_keep(to) {
      fail Stop { cause: :wrong_request, message: "{to} isn't a picture, so it wasn't replaced" }
    }

    io.save_or_print(file, add => add(svg))
  } catch io.Error(e) {
    fail Stop { cause: :lost_output, message: "{e}" }
  }
}

fn print_ranking(survey: Survey) {
  io.with_stdout(add => add(printout.text(survey))) catch e {
    fail Stop { cause: :lost_output, message: "{e}" }
  }
}

// Whether this is, or links to, an ordinary file with something other than a picture in it. That
// covers the list's own file, since a list that begins like a picture has a mistake.
fn must_keep(file: Path) -> Bool {
  stat = io.stat(file) else return false
  if stat.kind is not :file or stat.size == 0 { return false }
  start = io.open(file).read_exact(0, picture_start.size) else return true
  start != picture_start.bytes
}
