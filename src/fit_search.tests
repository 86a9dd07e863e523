import ./fit_model
import ./limits { no_limit }
import ./model { Cell }
import ./puzzle { Puzzle }
import ./samples

fn other_fits(puzzle: Puzzle, merges_mirrors: Bool = false) -> List<Fit> {
  outline = Outline.new(puzzle)
  var search = FitSearch.new(outline, Budget.new(no_limit), merges_mirrors), fits = List<Fit>()
  while search.next() is some(fit) { fits.push(fit) }
  fits
}

fn expect_model_fits(puzzle: Puzzle, merges_mirrors: Bool = false) {
  expected = fit_model.other_fits(puzzle, 20_000, merges_mirrors) else return
  letters = puzzle.pieces.map(piece => piece.letter)
  drawings = other_fits(puzzle, merges_mirrors)
    .map(fit => fit_model.drawing(fit_model.object(fit.puzzle), letters))
  expect drawings.sorted() == expected
}

test "it finds each fit that the model does, once, and as the drawing that sorts first" (
  seed: u64,
) {
  expect_model_fits(samples.cut_box(seed))
}

test "with mirrors merged, it finds just the model's fits" (seed: u64) {
  expect_model_fits(samples.cut_box(seed), merges_mirrors: true)
}

test "with pieces of both hands, it finds just the model's fits" (seed: u64, merges_mirrors: Bool) {
  expect_model_fits(samples.twin_cubes(seed), merges_mirrors)
}

test "nothing is merged with two screws of one hand, and only one of the other" {
  puzzle = Puzzle.parse("AACC\nBACE\n\nBBDD\nBACD")
  expect other_fits(puzzle, merges_mirrors: true) == other_fits(puzzle)
  expect_one_of_each_pair(puzzle)
}

// Returns each fit that's counted, with the drawn one, in a form that no turn changes.
fn counted(puzzle: Puzzle, merges_mirrors: Bool) -> List<List<List<Cell>>> {
  fits = [puzzle] + other_fits(puzzle, merges_mirrors).map(fit => fit.puzzle)
  fits.map(fit => fit_model.likeness(fit_model.object(fit), false))
}

fn expect_one_of_each_pair(puzzle: Puzzle) {
  (all, merged) = (counted(puzzle, false), counted(puzzle, true))
  kept = Set.of(merged)
  expect kept.size == merged.size and Set.of(all).has_all(kept)
  for fit in all {
    image = fit_model.likeness(fit_model.mirror_image(fit), false)
    expect if image == fit { kept.has(fit) } else { kept.has(fit) != kept.has(image) }
  }
}

test "of a fit and its mirror image, just one is counted" (seed: u64) {
  expect_one_of_each_pair(samples.twin_cubes(seed))
}

const strip = "UUXIIIIINNNFTWYYYYZV\nUXXXPPLNNFFFTWWYZZZV\nUUXPPPLLLLFTTTWWZVVV"

test "just one of a fit and its mirror image is counted in designs too large for the model" {
  drawing = each(
    samples.soma[..],
    samples.many_fits_burr,
    "AAB\nCCB\nDDE\n\nFFG\nHHG\nIIE",
    samples.sealed(["AB.", "...", "..C"])[..],
  )
  expect_one_of_each_pair(Puzzle.parse(drawing))
}

fn count(drawing: Str, merges_mirrors: Bool = false) -> Int {
  1 + other_fits(Puzzle.parse(drawing), merges_mirrors).size
}

// The Soma cube has 240 solutions and their mirror images. The pentominoes have 2 in this strip.
test "well-known puzzles have their well-known counts" {
  expect count(samples.soma) == 480 and count(samples.soma, merges_mirrors: true) == 240
  expect count(strip) == 2 and count(strip, merges_mirrors: true) == 2
}

test count {
  "ABCD\nEFGH"                          => 1
  "AAB\nCCB"                            => 2
  samples.sealed(["A...."])             => 3
  samples.sealed(["AB.", "...", "..."]) => 8
}

fn work_to_find_all(drawing: Str, merges_mirrors: Bool) -> Int {
  puzzle = Puzzle.parse(drawing)
  outline = Outline.new(puzzle)
  var search = FitSearch.new(outline, Budget.new(budget.fixed_work), merges_mirrors)
  while search.next() is not none {}
  budget.fixed_work - search.budget.covers(:try_run) * budget.Task.try_run.work
}

test "merging mirrors saves work, or adds little if no reflection moves a piece" {
  expect work_to_find_all(samples.soma, true) < work_to_find_all(samples.soma, false) * 70 / 100
  expect work_to_find_all(strip, true) < work_to_find_all(strip, false) * 105 / 100
}
