// apart [FILE]
//
// Reads the drawing of an interlocking puzzle, and reports how it comes apart.
import cli
import io
import system
import ./puzzle { Puzzle }
import ./report

// Finds how the pieces of a puzzle slide apart. FILE, or standard input, shows the finished object
// in layers from the bottom up, with a blank line between layers. Draw each cell as its piece's
// letter, or as a period if it's empty.
data Options { file: cli.File? }

Options is cli.Cli { file as "FILE" }

const exit_trouble: u8 = 2

fn complain(message: Str) -> u8 {
  io.report(exit_trouble, "apart: {system.unquoted_line(message)}")
}

fn main() -> u8 {
  options = cli.read<Options>("apart") catch e { return cli.report(e) }
  drawing = io.reader_or_stdin(options.file?.path()).read_all() catch e { return complain("{e}") }
  puzzle = Puzzle.parse(drawing.utf8_lossy()) catch e { return complain(e.message()) }
  io.with_stdout(print => print(report.introduction(puzzle))) catch e {
    return complain("the output is incomplete: {e}")
  }

  0
}
