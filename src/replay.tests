const row = Puzzle.parse("AAB.C")

fn removal(moving: [Placed], still: [Placed], axis: Axis, distance: Int) -> Step {
  Step { kind: :remove, moving, still, axis, distance }
}

// Returns the clusters that the steps leave, in the order of their first pieces.
fn leftovers(puzzle: Puzzle, steps: [Step]) -> List<List<Placed>>? {
  last = (try layouts(puzzle, steps))[steps.size]
  clusters = Set.of(last.map(standing => standing.cluster)).keys()
  clusters.map(cluster => group.members(cluster).map(piece => last[piece].placed))
}

test "it follows the pieces from step to step" {
  pieces = step.as_drawn(row)
  shift = Step { ..removal(pieces[..2], pieces[2..], :x, 1), kind: :shift }
  shifted = shift.arrived()
  lift = removal(pieces[2..], shifted, :z, -1)
  expect leftovers(row, [shift, lift]) == [shifted, lift.arrived()]

  // Here the pieces aren't where the step says that they are.
  expect leftovers(row, [lift]) is none
  expect leftovers(row, [shift, lift, lift]) is none
}

test "a step can't leave out a piece that might be in the way" {
  pieces = step.as_drawn(row)
  expect leftovers(row, [removal(pieces[1..2], pieces[..1], :x, 5)]) is none
  expect leftovers(row, [removal(pieces, [], :x, 5)]) is none
}

test "a removal has to get wholly past the rest" {
  pieces = step.as_drawn(Puzzle.parse("AAA\nBBB"))
  direction = each(-1, 1)
  for (distance, is_past) in [(2, false), (3, true)] {
    taken = removal(pieces[..1], pieces[1..], :x, direction * distance)
    expect (leftovers(Puzzle.parse("AAA\nBBB"), [taken]) is not none) == is_past
  }
}

test "a piece can't be listed twice, or on both sides" {
  pieces = step.as_drawn(row)
  expect leftovers(row, [removal(pieces[..1], pieces[1..], :z, 1)]) is not none
  expect leftovers(row, [removal(pieces[..1] + pieces[..1], pieces[1..], :z, 1)]) is none
  expect leftovers(row, [removal(pieces[..2], pieces[1..], :z, 1)]) is none
}
