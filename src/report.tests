import ./model
import ./samples

const latch: Str = embed "../examples/latch.txt"
const burr: Str = embed "../examples/burr.txt"

fn report_on(drawing: Str, has_pictures: Bool = false, max_positions: Int = 9999) -> Text {
  puzzle = Puzzle.parse(drawing)
  var printed = List<u8>()
  write(puzzle, solver.solve(puzzle, max_positions), has_pictures, text => printed.extend(text))
  printed.utf8_lossy()
}

test "a puzzle that comes apart" {
  expect report_on(latch, has_pictures: true) == """
    2 pieces, 4 wide, 3 deep and 3 high.
    It comes apart, so it can be assembled.
    The first piece, B, comes free on move 2. Nothing can come free sooner.
    This plan takes 2 moves in all (2).
    Searched 2 positions.

    Disassembly
       1. Slide B right 1.
       2. Slide B forward 2, to free it from A.

    Assembly
    Each drawing shows the step's result from above, with the back row first and layer 1 lowest.

       1. Slide B back 2, to join it to A.
          layer 1  layer 2  layer 3
          AAAA     AAAA     AAAA
          AAAA     A.BA     AAAA
          AAAA     AA.A     AAAA

       2. Slide B left 1.
          layer 1  layer 2  layer 3
          AAAA     AAAA     AAAA
          AAAA     AB.A     AAAA
          AAAA     AA.A     AAAA

    """
}

test "a locked puzzle has no assembly, and shows the part that's locked" {
  expect report_on(samples.sealed(["A."]) + "\nBB..\n....\n....", has_pictures: true) == """
    3 pieces, 4 wide, 3 deep and 4 high.
    It is locked against straight slides of one group at a time. Twisting isn't searched.
    The first piece, B, comes free on move 1. Nothing can come free sooner.
    Searched 3 positions.

    Disassembly, as far as it goes
       1. Slide B up 1, to free it from A+Z.

    A+Z can reach 2 positions, and none frees anything.
          layer 1  layer 2  layer 3
          ZZZZ     ZZZZ     ZZZZ
          ZZZZ     ZA.Z     ZZZZ
          ZZZZ     ZZZZ     ZZZZ

    """

  expect report_on(samples.sealed(["A"])).ends_with("\nNothing in A+Z can slide.\n")
}

test "a search that was cut short isn't called locked" {
  expect report_on(samples.sealed(["A.."]), max_positions: 2) == """
    2 pieces, 5 wide, 3 deep and 3 high.
    Undecided: the search reached its limit of positions.
    Searched 3 positions.

    The search of A+Z was cut short, with nothing free yet.

    """
}

test "a group that comes free first is told apart from a piece" {
  second_latch = latch.cut('\n').1?.replace("A", "C").replace("B", "D") else ""
  expect report_on("{latch}\n{second_latch}").lines()[2..5] == [
    "The first group, C+D, comes free on move 1. Nothing can come free sooner.",
    "In this plan the first piece, D, comes free on move 3.",
    "This plan takes 5 moves in all (1.2.2).",
  ]
}

test "the burr takes as many moves as the model says" {
  puzzle = Puzzle.parse(burr)
  start = model.position(puzzle, puzzle.pieces.map(_ => geometry.origin))
  expect model.answer(start) == :opens(7, true)
  expect report_on(burr).contains("The first piece, A, comes free on move 7.")
}

test position_count {
  1                           => "1 position"
  Int.max_value()             => "9,223,372,036,854,775,807 positions"
  i128(Int.max_value()) + 200 => "9,223,372,036,854,776,007 positions"
}
