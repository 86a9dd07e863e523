fn Placed.cells(self) -> List<Point> { @piece.cells.map(cell => cell.plus(@offset)) }

// The first piece of the drawing slides, and the rest stay.
fn slide(drawing: Str, axis: Axis, distance: Int) -> Step {
  pieces = as_drawn(Puzzle.parse(drawing))
  Step { kind: :remove, moving: pieces[..1], still: pieces[1..], axis, distance }
}

test "a slide is refused if it ends in a piece, or jumps over one" {
  expect slide("B.A.C", :x, each(-1, 1)).is_clear()
  expect not slide("B.A.C", :x, each(-3, -2, 2, 3)).is_clear()
  expect slide("B.A.C", each(:y, :z), 9).is_clear()
  expect not slide("A\nB", :y, 2).is_clear() and not slide("A\n\nB", :z, 2).is_clear()
}

test "one bad step spoils a plan" {
  expect Plan.checked([slide("A.B", :x, 1), slide("A.B", :x, 3)]) is none
}

test "the assembly undoes the last step first" {
  plan = Plan.checked([slide("A.B", :x, 1), slide("A.B", :z, -2)]) else panic("both are clear")
  assembly = plan.assembly()
  expect assembly.map(step => (step.kind, step.axis, step.distance))
    == [(:insert, :z, 2), (:insert, :x, -1)]
  expect assembly[0].moving[0].cells() == [Point { x: 0, y: 0, z: -2 }]
  expect assembly[0].undone() == plan.disassembly[1]
}
