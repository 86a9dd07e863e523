import ./geometry { Axis, Point }

const pair = Puzzle.parse("A.B")

// A slides from where it was drawn, and B stays.
fn slide(kind: step.Kind, axis: Axis, distance: Int) -> Step {
  pieces = step.as_drawn(pair)
  Step { kind, moving: pieces[..1], still: pieces[1..], axis, distance }
}

fn shift_and_remove(axis: Axis, distance: Int) -> List<Step> {
  shift = slide(:shift, :x, 1)
  [shift, Step { ..slide(:remove, axis, distance), moving: shift.arrived() }]
}

test "one bad step spoils a plan" {
  expect replay.layouts(pair, shift_and_remove(:x, 3)) is not none
  expect Plan.checked(pair, shift_and_remove(:x, 3)) is none
}

test "clear steps that don't follow on aren't a plan" {
  expect Plan.checked(pair, [slide(:shift, :x, 1), slide(:remove, :z, -2)]) is none
}

test "the assembly undoes the last step first" {
  plan = Plan.checked(pair, shift_and_remove(:z, -2)) else panic("both are clear")
  assembly = plan.assembly()
  expect assembly.map(step => (step.kind, step.axis, step.distance))
    == [(:insert, :z, 2), (:shift, :x, -1)]
  expect assembly[0].moving[0].offset == Point { x: 1, y: 0, z: -2 }
  expect assembly[0].undone() == plan.disassembly[1]
}
