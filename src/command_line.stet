// The options that the command takes.
import cli

// std/cli's own help would say that a Flag can be repeated, and would skip the options
// after --help.
pub const usage = """
  usage: loadpath [options] [LIST]
  Draws what rests on what in a bridge as an SVG, and shades all that's above each defect.
    LIST            the spans, members and findings (default: standard input)
    -o, --out FILE  where to save the picture (default: standard output) (- for standard input or output)
    --rank          print the defects in order of rank, in place of the picture
    --only NAME     show just this member's defect, with its usual number and rank
    -h, --help
  """

// Each use of an option that takes no value. `reject_repeats` would let a Bool be given twice.
type Flag = List<Bool>

// A new option needs a line in `usage`, and its spellings in main.tests. If it takes no value, make
// it a Flag, and add it to `repeated_flag`.
pub data Options {
  list: cli.FileOrDash?,
  out: cli.FileOrDash?,
  rank: Flag,
  only: cli.AnyText?,
  help: Flag,
}

pub Options is cli.Cli {
  list as "LIST", out as "-o --out FILE", only as "--only NAME", help as "-h --help"
}

// The name of the first Flag that was given twice. std/cli refuses other options' repeats itself.
pub fn Options.repeated_flag(self) -> Text? {
  if @rank.size > 1 { return "--rank" }
  if @help.size > 1 { return "--help" }
  none
}

pub fn Options.wants_help(self) -> Bool { not @help.is_empty() }

pub fn Options.wants_ranking(self) -> Bool { not @rank.is_empty() }

// The ranking takes the picture's place, unless there's an --out.
pub fn Options.wants_picture(self) -> Bool { @out is not none or not @wants_ranking() }

// Whether the picture and the ranking would both go to standard output.
pub fn Options.outputs_clash(self) -> Bool {
  @wants_ranking() and @out is some(out) and out.file() is none
}
