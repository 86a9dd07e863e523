// Puzzles that several modules' tests share.
import random
import ./geometry { Point }
import ./puzzle { Piece, Puzzle }

// Scatters the cells of two to four pieces over a small box. The pieces needn't be connected, so
// they often interlock. The box's size and fullness vary, to give both loose and tight designs.
pub fn random_puzzle(seed: u64) -> Puzzle {
  var rng = random.new(seed)
  size = Point { x: 3 + rng.below(2), y: 3 + rng.below(2), z: 3 + rng.below(2) }
  var cells = List.filled_by(size.x * size.y * size.z, i => {
    Point { x: i % size.x, y: i / size.x % size.y, z: i / size.x / size.y }
  })

  rng.shuffle(edit cells)
  cells.truncate(cells.size * (40 + rng.below(35)) / 100)
  var pieces = List<Piece>()
  for letter in "ABCD".char_list()[..2 + rng.below(3)] {
    pieces.push(Piece { letter, cells: cells.split_off(cells.size - 1) })
  }

  for cell in cells { pieces[rng.below(pieces.size)].cells.push(cell) }
  Puzzle { pieces }
}

// Puts a floor, a lid and four walls, all of piece Z, around one layer.
pub fn sealed(rows: [Str]) -> Text {
  wall = "Z".repeat(rows[0].size + 2) + "\n"
  slab = wall.repeat(rows.size + 2)
  "{slab}\n{wall}{rows.map(row => "Z{row}Z\n").join("")}{wall}\n{slab}"
}
