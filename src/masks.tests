import random

// The plain version compares every cell of one piece with every cell of the other. It returns none
// if they overlap.
fn plain_room(first: Piece, second: Piece, offset: Point, axis: Axis) -> Room? {
  var room = Room { ahead: unlimited, behind: unlimited }
  for own in first.cells {
    for other in second.cells {
      gap = other.minus(own.plus(offset))
      distance = gap.x + gap.y + gap.z
      if gap != geometry.origin.moved(axis, distance) { continue }
      if distance == 0 { return none }
      if distance > 0 { room.ahead = min(room.ahead, distance - 1) }
      if distance < 0 { room.behind = min(room.behind, -distance - 1) }
    }
  }

  room
}

fn expect_plain_rooms(first: Piece, second: Piece, offsets: [Point]) {
  masks = Masks.new(Puzzle { pieces: [second, first] })
  for axis in Axis.all {
    for offset in offsets {
      expected = plain_room(first, second, offset, axis) else continue
      expect masks.room(1, 0, offset, axis) == expected
    }
  }
}

fn scattered_piece(edit rng: random.Rng) -> Piece {
  cells = List.filled_by(1 + rng.below(30), _ => {
    Point { x: rng.below(4), y: rng.below(3), z: rng.below(2) }
  })

  Piece { letter: 'A', cells: Set.of(cells).keys() }
}

test "a mask agrees with the cells, at every offset in and around its box" (seed: u64) {
  var rng = random.new(seed)
  first = scattered_piece(edit rng)
  second = scattered_piece(edit rng)
  offsets =
    List.filled_by(11 * 7 * 5, i => { Point { x: i % 11 - 5, y: i / 11 % 7 - 3, z: i / 77 - 2 } })

  expect_plain_rooms(first, second, offsets)
}

test "runs and gaps may be longer than a word" {
  axis = each(Axis.all)
  run_length = each(1, 63, 64, 65, 130)
  far_cell = each(131, 191, 192, 193, 400)
  along = List.filled_by(run_length, i => i) + [far_cell]
  first = Piece { letter: 'A', cells: [0, 1].map(i => geometry.origin.moved(axis, i)) }
  second = Piece { letter: 'B', cells: along.map(i => geometry.origin.moved(axis, i)) }
  offsets = List.filled_by(600, i => geometry.origin.moved(axis, i - 100))
  expect_plain_rooms(first, second, offsets)
  expect_plain_rooms(second, first, offsets.map(offset => geometry.origin.minus(offset)))
}

test "a hollow box takes a few blocks, however large it is" {
  cells = List.filled_by(20 * 20 * 20, i => Point { x: i % 20, y: i / 20 % 20, z: i / 400 })
  walls = cells.filter(cell => [cell.x, cell.y, cell.z].any(at => at == 0 or at == 19))
  expect Shape.new(Piece { letter: 'A', cells: walls }, each(Axis.all)).blocks.size == 6
}
