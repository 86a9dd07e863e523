import ./fit_model
import ./limits { no_limit }
import ./model
import ./samples

const ample = Stop.after_work(budget.fixed_work)

fn conclusion(drawn: Grade, others: List<Grade>, is_complete: Bool) -> Conclusion {
  Tally { drawn, others, is_complete }.conclusion()
}

test conclusion {
  :level(7), [:locked, :level(2)], true            => :easier_fit
  :level(7), [:undecided, :level(6)], false        => :easier_fit
  :locked, [:level(9)], true                       => :easier_fit
  :undecided, [:level(1)], true                    => :undecided
  :level(1), [:undecided], true                    => :undecided
  :level(1), [:level(1)], false                    => :undecided
  :locked, [:locked], false                        => :undecided
  :locked, [:locked], true                         => :all_locked
  :locked, [], true                                => :all_locked
  :level(3), [:locked], true                       => :only_drawn
  :level(3), [], true                              => :only_drawn
  :level(3), [:locked, :level(3), :level(4)], true => :none_easier
}

fn model_grade(puzzle: Puzzle) -> Grade {
  start = fit_model.object(puzzle)
  if model.comes_apart(start) and model.answer(start) is :opens(moves, _) {
    :level(moves)
  } else {
    :locked
  }
}

fn sorted(grades: [Grade]) -> List<Text> { grades.map(grade => "{grade}").sorted() }

fn expect_model_tally(puzzle: Puzzle, merges_mirrors: Bool) {
  drawings = fit_model.other_fits(puzzle, 2000, merges_mirrors) else return
  grades = drawings.map(drawing => model_grade(Puzzle.parse(drawing)))
  tally = Judge { max_positions: no_limit }.tally(puzzle, ample, merges_mirrors)
  expect tally.is_complete and tally.drawn == model_grade(puzzle)
  expect sorted(tally.others) == sorted(grades)

  var examples = List<(Int, Text)>()
  for index, grade in grades {
    if grade is :level(level) { examples.push((level, drawings[index])) }
  }

  expect tally.easiest.map(best => (best.level, picture.as_input(best.fit.puzzle)))
    == examples.min()
}

test "it grades the model's fits as the model does, and picks the easiest that sorts first" (
  seed: u64,
) {
  expect_model_tally(samples.cut_box(seed), merges_mirrors: false)
}

test "with mirrors merged, it grades and picks fits as the model does" (
  seed: u64,
  has_twins: Bool,
) {
  puzzle = if has_twins { samples.twin_cubes(seed) } else { samples.cut_box(seed) }
  expect_model_tally(puzzle, merges_mirrors: true)
}

// The grade of a run without --fits.
fn plain_grade(drawing: Str, limit: Int, max_to_confirm: Int) -> Grade {
  grade(solver.solve(Puzzle.parse(drawing), limit, 1, max_to_confirm))
}

test "under a limit, each fit gets the verdict that its drawing does" (
  seed: u64,
  limit: u8,
  verify: Bool,
) {
  puzzle = samples.cut_box(seed)
  drawings = fit_model.other_fits(puzzle, 2000) else return
  (max_positions, max_to_confirm) = (1 + limit % 16, if verify { no_limit } else { 0 })
  tally = Judge { max_positions, max_to_confirm }.tally(puzzle, ample)
  expect tally.drawn == plain_grade(picture.as_input(puzzle), max_positions, max_to_confirm)
  expect sorted(tally.others)
    == sorted(drawings.map(drawing => plain_grade(drawing, max_positions, max_to_confirm)))
}

test "it stops only if there are more fits than the limit" {
  (max_fits, puzzle) = (each(1..=4), Puzzle.parse(samples.sealed(["A...."])))
  tally = Judge { max_positions: no_limit }.tally(puzzle, :after_fits(max_fits))
  expect 1 + tally.others.size == min(max_fits, 3) and tally.is_complete == (max_fits >= 3)
}

test "a fit that frees a piece and then sticks has no level" {
  puzzle = Puzzle.parse(samples.sealed(["A."]) + "\nBB..\n....\n....\n")
  expect Judge { max_positions: no_limit }.tally(puzzle, ample).conclusion() == :all_locked
}

test "a low first limit changes no tally" (seed: u64, limit: u8?) {
  (puzzle, judge) =
    (samples.cut_box(seed), Judge { max_positions: limit.map(n => 1 + Int(n) % 16) else no_limit })
  full = judge.tally(puzzle, :after_fits(300))
  if full.is_complete {
    expect Judge { ..judge, first_limit: 1 }.tally(puzzle, ample) == full
  }
}

test "with less work it gives the start of the same tally, and is complete only if that's all of it" (
  seed: u64,
) {
  (puzzle, judge) = (samples.cut_box(seed), Judge { max_positions: no_limit })
  full = judge.tally(puzzle, :after_fits(300))
  if not full.is_complete { return }
  for bits in 0..26 {
    tally = judge.tally(puzzle, :after_work((1 << bits) + Int(seed % 1000) * (1 << bits) / 1000))
    expect tally.drawn == full.drawn and tally.others == full.others[..tally.others.size]
    expect tally == full or not tally.is_complete
  }
}

test "a fit that's too much work to judge isn't counted, unless it's the drawn one" {
  puzzle = Puzzle.parse(samples.sealed(["A".pad_end(2000, '.')]))
  expect Judge { max_positions: no_limit }.tally(puzzle, :after_work(0)) == Tally { drawn: :locked }

  var budget = Budget.new(each(1_999_000, 2_000_000))
  is_covered = budget.covers(:visit_position) == 2000
  expect (Judge { max_positions: no_limit }.solve_within(puzzle, edit budget) is not none)
    == is_covered
  expect budget.is_spent()
}

test "positions that are only counted don't use up the work" {
  var budget = Budget.new(200_000_000)
  tiles = Puzzle.parse(samples.plugged(samples.fifteen_rows))
  expect Judge { max_positions: no_limit }.solve_within(tiles, edit budget)?.verdict() == :locked
  expect not budget.is_spent()
}

test "all of a knot's small searches use up the work, though only one is reported" {
  knot = Puzzle.parse(samples.knotted(["ABCD", "EFG."]))
  solution = Judge { max_positions: no_limit }.solve(knot, no_limit)
  expect solution.positions.to_int() == 1 and visited(solution, no_limit) >= 1 + 7 * 8
}

test "the work runs out at the same fit on any number of cores" {
  (puzzle, stop) = (Puzzle.parse(samples.big_burr_3), Stop.after_work(100_000_000))
  alone = Judge { max_positions: no_limit }.tally(puzzle, stop)
  expect not alone.is_complete and not alone.others.is_empty()
  expect Judge { max_positions: no_limit, core_count: 3 }.tally(puzzle, stop) == alone
}
