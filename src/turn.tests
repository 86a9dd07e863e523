fn at(x: Int, y: Int, z: Int) -> Point { Point { x, y, z } }

test "the turns are just those that quarter turns about two axes lead to" {
  var images = Set.of([at(1, 2, 3)])
  for _ in 0..24 {
    for cell in images.keys() {
      images.extend([at(-cell.y, cell.x, cell.z), at(cell.x, -cell.z, cell.y)])
    }
  }

  expect turns.size == 24 and Set.of(turns.map(turn => turn.apply(at(1, 2, 3)))) == images
  expect not images.has(at(-1, 2, 3))
}

test "a box goes onto another in as many ways as their sides allow" {
  (high, other_high, count) = each(
    (at(2, 2, 2), at(7, 8, 9), 24),
    (at(2, 2, 0), at(5, 8, 9), 8),
    (at(0, 1, 2), at(7, 6, 8), 4),
    (at(0, 1, 2), at(7, 8, 9), 0),
  )

  (from, to) = (Bounds { low: at(0, 0, 0), high }, Bounds { low: at(5, 6, 7), high: other_high })
  poses = poses_between(from, to)
  expect poses.size == count
  expect poses.all(pose => Bounds.around([pose.apply(from.low), pose.apply(from.high)]) == to)
}

test "a cube's symmetries take a cell to 24 places, and its reflections to the 24 others" {
  (cube, cell) = (Bounds { low: at(1, 2, 3), high: at(7, 8, 9) }, at(1, 3, 5))
  symmetries = symmetries_of(cube, true)
  expect symmetries.filter(symmetry => not symmetry.is_reflection) == symmetries_of(cube, false)
  expect symmetries.size == 48 and symmetries.count(symmetry => symmetry.is_reflection) == 24

  images = Set.of(symmetries.map(symmetry => symmetry.apply(cell)))
  expect images.size == 48 and images.all(image => cube.has(image))
}
