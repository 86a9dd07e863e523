import ./geometry { Point }
import ./puzzle { Puzzle }

test "pieces are drawn where they've been moved to" {
  var pieces = step.as_drawn(Puzzle.parse("AAB\nA..\n\n..B\n..."))
  pieces[1].offset = Point { x: -3, y: 1, z: -1 }
  expect draw(pieces, 2) == """
      layer 1  layer 2
      ...      .AA
      B..      BA.

    """
}

test "layers that don't fit across the page go on another band" {
  row = "A".repeat(39)
  pieces = step.as_drawn(Puzzle.parse("{row}\n\n{row}\n\n{"B".repeat(39)}"))
  expect draw(pieces, 0).lines()
    == ["layer 1{" ".repeat(34)}layer 2", "{row}  {row}", "", "layer 3", "B".repeat(39)]
}

test "a layer that's wider than the page is drawn whole" {
  row = "AB".repeat(60)
  expect draw(step.as_drawn(Puzzle.parse(row)), 0) == "layer 1\n{row}\n"
}

test "a puzzle is drawn as it's read, without its margin or its comments" {
  puzzle = Puzzle.parse("// Two layers\n....\n.A.B\n.AAB\n\n....\n...B\n....\n\n....\n....\n....")
  expect as_input(puzzle) == "A.B\nAAB\n\n..B\n...\n"
}
