import ./samples

fn is_accepted(drawing: Str, other: Str) -> Bool {
  puzzle = Puzzle.parse(drawing)
  Fit.checked(Outline.new(puzzle), Puzzle.parse(other)) is not none
}

test is_accepted {
  "AA\nBB", "AA\nBB"     => true
  "AA\nBB", "BA\nBA"     => true
  "AA\nBB", "AB\nBA"     => false  // These aren't my pieces.
  "AA\nBB", "AA\nCC"     => false
  "AA\nBB", "AA\nBC"     => false
  "AAB\nA.B", "BAA\nB.A" => true
  "AAB", "ABB"           => false  // The letters have changed pieces.
  "AAB\n..B", "AAB\n.B." => false
  "AA.\nBBC", "AAC\nBB." => false  // An outside cell is filled.
}

test "a piece may not be mirrored" {
  (drawn, mirrored) = ("AA\nBA\n\nBB\nBA", "AA\nAB\n\nBB\nAB")
  expect is_accepted(drawn, drawn) and not is_accepted(drawn, mirrored)
}

test "a hidden piece may move, but one that shows may not be hidden" {
  expect is_accepted(samples.sealed(["A.."]), samples.sealed([".A."]))
  plugged = samples.sealed(["A.."]).replace("ZA", "BA")
  expect not is_accepted(plugged, plugged.replace("BA.", ".AB"))
}

test "pieces may not overlap, even where it's hidden" {
  puzzle = Puzzle.parse(samples.sealed(["AB"]))
  var crowded = copy puzzle
  crowded.pieces[1].cells = copy puzzle.pieces[0].cells
  expect Fit.checked(Outline.new(puzzle), crowded) is none
}
