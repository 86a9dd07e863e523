// The first piece of the drawing slides, and the rest stay.
fn slide(drawing: Str, axis: Axis, distance: Int) -> Step {
  pieces = as_drawn(Puzzle.parse(drawing))
  Step { kind: :remove, moving: pieces[..1], still: pieces[1..], axis, distance }
}

test "a slide is refused if it ends in a piece, or jumps over one" {
  expect slide("B.A.C", :x, each(-1, 1)).is_clear()
  expect not slide("B.A.C", :x, each(-3, -2, 2, 3)).is_clear()
  expect slide("B.A.C", each(:y, :z), 9).is_clear()
  expect not slide("A\nB", :y, 2).is_clear() and not slide("A\n\nB", :z, 2).is_clear()
}
