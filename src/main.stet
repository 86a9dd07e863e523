// apart [--brief] [--verify] [--max-positions N] [--fits [--max-fits N] [--merge-mirrors]] [FILE]
//
// Reads the drawing of an interlocking puzzle, and reports how it comes apart.
import cli
import cores
import io
import system
import ./budget
import ./limits { no_limit }
import ./puzzle { Puzzle }
import ./referee
import ./report
import ./solver { Verdict }
import ./tally { Conclusion, Judge, Stop }

// Finds how the pieces of a puzzle slide apart. FILE, or standard input, shows the finished object
// in layers from the bottom up, with a blank line between layers. Draw each cell as its piece's
// letter, or as a period if it's empty.
data Options {
  file: cli.File?,
  brief: Bool,                    // leave out the drawings
  verify: Bool,                   // confirm a short cut's answer, however long that takes
  max_positions: PositionLimit?,  // give up on a cluster after visiting N positions
  fits: Bool,                     // judge every way that the pieces make the same shape
  max_fits: FitLimit?,            // with --fits, stop after N fits, however much work they take
  merge_mirrors: Bool,            // with --fits, count a fit and its mirror image as one
}

type PositionLimit = Int where it >= 1
type FitLimit = Int where it >= 1

Options is cli.Cli {
  file as "FILE",
  brief as "-b --brief",
  verify as "--verify",
  max_positions as "--max-positions N",
  fits as "--fits",
  max_fits as "--max-fits N",
  merge_mirrors as "--merge-mirrors"
}

// Returns the first option that was given and is only for --fits.
fn Options.needing_fits(self) -> Str? {
  if @max_fits is not none {
    "--max-fits"
  } else if @merge_mirrors {
    "--merge-mirrors"
  } else {
    none
  }
}

const exit_trouble: u8 = 2

table exit_code(verdict: Verdict) -> u8 {
  :comes_apart => 0
  :locked      => 1
  :undecided   => 3
}

table exit_code_of_fits(conclusion: Conclusion) -> u8 {
  :easier_fit or :only_drawn or :none_easier => 0
  :all_locked                                => 1
  :undecided                                 => 3
}

fn complain(message: Str) -> u8 {
  io.report(exit_trouble, "apart: {system.unquoted_line(message)}")
}

fn main() -> u8 {
  // It reports an unproved answer only after a large search, and never with --verify.
  claim before report.write(_, solution, _, _) {
    any cli.read<Options>(_, _, _, _, _) returned options {
      solution.is_proved or (not options.verify and solution.positions.value() > 100_000)
    }
  }

  cores.use_huge_pages()  // Page faults are a good part of a burr's few milliseconds.
  options = cli.read<Options>("apart") catch e { return cli.report(e) }
  if not options.fits and options.needing_fits() is some(name) {
    return cli.report(cli.invalid("apart", "{system.unquoted_line(name)} needs --fits"))
  }

  drawing = io.reader_or_stdin(options.file?.path()).read_all() catch e { return complain("{e}") }
  puzzle = Puzzle.parse(drawing.utf8_lossy()) catch e { return complain(e.message()) }
  answer(puzzle, options) catch e { complain("the output is incomplete: {e}") }
}

// Prints the report, and returns the exit code.
fn answer(puzzle: Puzzle, options: Options) -> u8 {
  max_positions = options.max_positions else no_limit
  max_to_confirm = if options.verify { no_limit } else { referee.quick_to_confirm }
  if options.fits {
    judge = Judge { max_positions, core_count: cores.count(), max_to_confirm }
    stop = options.max_fits.map(count => Stop.after_fits(count)) else :after_work(budget.fixed_work)
    fits = judge.tally(puzzle, stop, options.merge_mirrors)
    io.with_stdout(print => print(report.on_fits(puzzle, fits, not options.brief)))
    return exit_code_of_fits(fits.conclusion())
  }

  solution = solver.solve(puzzle, max_positions, cores.count(), max_to_confirm)
  io.with_stdout(print => report.write(puzzle, solution, not options.brief, print))
  exit_code(solution.verdict())
}
