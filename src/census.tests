import random
import ./group
import ./limits { no_limit }
import ./puzzle { Puzzle }
import ./samples
import ./search { Finding, Tactics }
import ./setup { Setup }
import ./short_cuts { Timing }

// Returns what a census says of the cluster, and what the proved search does. The census is stopped
// and resumed every few classes.
fn both_answers(setup: Setup, limit: Int, stride: Int) -> (Count, Finding)? {
  proved = setup.proved_search(limit)
  if proved.outcome is :opens([], _) { return none }
  job = setup.job(limit, crew_count: 2)
  twins = Twins.new(setup.puzzle, job.cluster, job.packing)
  var census = Census.new<6>(job, twins), count = Count.unfinished, budget = 0
  while count == :unfinished {
    budget += stride
    count = census.advance(job, twins, budget)
  }

  (count, proved)
}

fn expect_proved_answer(setup: Setup, limit: Int, stride: Int = 1) {
  (count, proved) = both_answers(setup, limit, stride) else return
  if proved.outcome == :cut_short(:positions) and count is :locked(positions) {
    return setup.expect_true_count(positions)
  }

  if proved.outcome == :locked {
    expect count == :locked(proved.positions)
  } else {
    expect count is :has_exit | :cut_short
  }
}

test "it says locked just when the proved search does, and with the same count" (seed: u64) {
  var rng = random.new(seed)
  for puzzle in [samples.random_tray(seed), samples.twin_maze(seed), samples.twin_maze(~seed)] {
    whole = Setup(puzzle)
    expect_proved_answer(whole, 1 + rng.below([20, 3000, 3000][rng.below(3)]), 1 + rng.below(9))

    // A cluster that's left after a split has gaps among its pieces' numbers.
    part = whole.cluster & ~group.only(rng.below(puzzle.pieces.size))
    if part.count_ones() > 1 { expect_proved_answer(Setup { ..whole, cluster: part }, 3000) }
  }
}

test "the limit is on the classes, and not on the positions that they stand for" {
  (layer, classes, positions) = each(
    ("ABC DE.", 6, 720 / 2),
    ("ABC.. ..... ..... ..... .....", 25 * 24 * 23 / 6, 25 * 24 * 23),
    ("ABCD .ZZ. .ZZ. ....", 12 * 11 * 10 * 9 / 24, 12 * 11 * 10 * 9 / 6),
  )

  setup = Setup.parse(samples.sealed(layer.words().list()))
  expect both_answers(setup, classes, 99)?.0 == :locked(big.Integer.from_int(positions))
  expect both_answers(setup, classes - 1, 99)?.0 == :cut_short
}

test "a piece isn't the twin of one that's turned another way" {
  puzzle = Puzzle.parse(samples.sealed(["AAB", "..B", "CD."]))
  expect Twins.new(puzzle, 0b11111, packing.Packing.new(puzzle, 0b11111)).sets == [[2, 3]]
  expect_proved_answer(Setup(puzzle), 9999)
}

test "a design isn't locked if a group can come free, though no single piece can" {
  setup = Setup(samples.cored_block())
  (count, proved) = both_answers(setup, 99_999, 1) else panic("it takes some moves")
  expect proved.outcome is :opens(_, exit) and not exit.frees_one_piece
  expect count == :has_exit
}

fn census_of(rows: [Str], words: Int) -> Count {
  setup = Setup.parse(samples.sealed(rows))
  job = setup.job(no_limit)
  expect job.packing.word_count == words
  twins = Twins.new(setup.puzzle, job.cluster, job.packing)
  var census = Census.new<6>(job, twins)
  census.advance(job, twins, 9999)
}

test "twins are sorted in every word of a long key" {
  expect census_of(["ABCDEFGHIJKLMNOPQRSTUVWXYabcde."], 5) == :locked(big.Integer.from_int(31))
}

// These have 24! / 2 orders in each of 25 classes, and 20! orders in each of 231.
test "it gives counts that are too large for an Int" {
  expect census_of(["ABCDE", "FGHIJ", "KLMNO", "PQRST", "UVWX."], 3)
    == :locked(samples.factorial(25).shr(1))
  expect census_of(["ABCDEFGHIJK", "LMNOPQRST.."], 3) == :locked(samples.factorial(20).mul_int(231))
}

// A generator that drifted toward easy designs would leave the test above with nothing to compare.
test "the mazes include locked ones whose twins change places, and ones that take moves to open" {
  var shuffled = 0, opened = 0
  for seed in 0..20 {
    setup = Setup(samples.twin_maze(u64(seed)))
    (_, proved) = both_answers(setup, 3000, 99) else continue
    if proved.outcome is :opens(slides, _) and slides.size > 1 { opened += 1 }
    if proved.outcome == :locked and takes_short_cut(setup) { shuffled += 1 }
  }

  expect shuffled >= 5 and opened >= 5
}

fn takes_short_cut(setup: Setup) -> Bool {
  setup.search(3000, 1, Tactics {
    short_cuts: Timing { positions_before_census: 0 },
  }).took_short_cut
}

fn meets_exit(setup: Setup, budget: Int, limit: Int, crew_count: Size) -> Bool {
  job = setup.job(limit, crew_count)
  twins = Twins.new(setup.puzzle, job.cluster, job.packing)
  var census = Census.new<4>(job, twins)
  census.advance(job, twins, budget) == :has_exit
}

// A search by classes starts when a census says that there's an exit, and changes the report.
test "the budget and the limit that it takes to meet an exit are the same on any number of cores" {
  set_time_limit(120s)
  setup = Setup.parse(samples.slotted_tray(["BACD", "EFGH", "IJKL", "M..."], "ZZZ."))
  (ample, is_budget) = (1 << 14, each(true, false))
  var too_little = 0, enough = ample
  while enough - too_little > 1 {
    amount = (too_little + enough) / 2
    (budget, limit) = if is_budget { (amount, ample) } else { (ample, amount) }
    is_enough = meets_exit(setup, budget, limit, 1)
    expect meets_exit(setup, budget, limit, 5) == is_enough
    if is_enough { enough = amount } else { too_little = amount }
  }

  expect 1 < enough < ample
}
