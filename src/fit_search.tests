import ./counts { no_limit }
import ./fit_model
import ./puzzle { Puzzle }
import ./samples

fn other_fits(puzzle: Puzzle) -> List<Fit> {
  outline = Outline.new(puzzle)
  var search = FitSearch.new(outline, Budget.new(no_limit)), fits = List<Fit>()
  while search.next() is some(fit) { fits.push(fit) }
  fits
}

fn expect_model_fits(puzzle: Puzzle) {
  expected = fit_model.other_fits(puzzle, 20_000) else return
  letters = puzzle.pieces.map(piece => piece.letter)
  drawings = other_fits(puzzle).map(fit => fit_model.drawing(fit_model.object(fit.puzzle), letters))
  expect drawings.sorted() == expected
}

test "it finds each fit that the model does, once, and as the drawing that sorts first" (
  seed: u64,
) {
  expect_model_fits(samples.cut_box(seed))
}

fn count(drawing: Str) -> Int { 1 + other_fits(Puzzle.parse(drawing)).size }

// The Soma cube has 240 solutions and their mirror images. The pentominoes have 2 in this strip.
test "well-known puzzles have their well-known counts" {
  expect count("VZT\nZZP\nZPP\n\nVTT\nVBB\nAAP\n\nLLT\nLAB\nLAB") == 480
  expect count("UUXIIIIINNNFTWYYYYZV\nUXXXPPLNNFFFTWWYZZZV\nUUXPPPLLLLFTTTWWZVVV") == 2
}

test count {
  "ABCD\nEFGH"                          => 1
  "AAB\nCCB"                            => 2
  samples.sealed(["A...."])             => 3
  samples.sealed(["AB.", "...", "..."]) => 8
}
