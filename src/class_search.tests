import random
import ./model
import ./puzzle { Puzzle }
import ./samples
import ./scout { Scout }
import ./setup { Setup, small_count }

fn path_of<n>(puzzle: Puzzle, max_positions: Int, crew_count: Size = 1) -> Path? {
  setup = Setup(puzzle)
  job = setup.job(max_positions, crew_count)
  find_path<n>(job, Twins.new(puzzle, job.cluster, job.packing))
}

// Compares it with the proved search, however little it would pay.
fn expect_proved_answer(puzzle: Puzzle, limit: Int) {
  setup = Setup(puzzle)
  proved = setup.proved_search(20_000)
  if proved.outcome is :opens([], _) | :cut_short(_) { return }
  path = path_of<4>(puzzle, limit)
  expect path_of<4>(puzzle, limit, crew_count: 3) == path
  :opens(fewest, exit) = proved.outcome else {
    expect path is none
    return
  }

  Path { slides, level_sizes } = path else {
    expect small_count(proved) > limit
    return
  }

  expect slides.size == fewest.size and level_sizes.sum() <= limit
  var scout = Scout.new(setup.cluster), offsets = copy setup.offsets, listed = List<Slide>()
  for slide in slides {
    expect scout.examine(setup.masks, offsets) is none
    scout.list(:slides, 9999, edit listed)
    expect listed.has(slide)
    slide.apply(edit offsets)
  }

  expect scout.examine(setup.masks, offsets)?.frees_one_piece == exit.frees_one_piece
}

test "it frees as much as the proved search does, in as few slides, on any number of cores" (
  seed: u64,
) {
  var rng = random.new(seed)
  for puzzle in [samples.random_tray(seed), samples.twin_maze(seed), samples.twin_maze(~seed)] {
    expect_proved_answer(puzzle, 1 + rng.below([40, 3000, 3000][rng.below(3)]))
  }
}

test "it agrees with the proved search where twins are in the way, or only a group comes free" {
  expect_proved_answer(each(Puzzle.parse(samples.small_slotted_tray), samples.cored_block()), 9999)
}

test "large levels get the same path on any number of cores, within the limit of classes" {
  puzzle = Puzzle.parse(samples.slotted_klotski)
  path = path_of<4>(puzzle, 99_999) else panic("the low block gets out")
  expect path.slides.size == 58 and path_of<4>(puzzle, path.level_sizes.sum(), each(2, 5)) == path
  expect path_of<4>(puzzle, path.level_sizes.sum() - 1, 3) is none
}

test "twins are sorted in the longest keys" {
  rows = "BACDEFG HIJKLMN OPQRSTU VWXYabc defghij klmnopq rstuvw.".words().list()
  puzzle = Puzzle.parse(samples.slotted_tray(rows, "ZZZZZZ."))
  expect each(path_of<12>(puzzle, 9999), path_of<153>(puzzle, 9999))?.slides.size
    == model.moves_to_slot(7, 7, 6, (0, 0), (6, 6)) - 1
}
