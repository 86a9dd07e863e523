// Puzzles that several modules' tests share.
import random
import ./geometry { Point }
import ./group
import ./masks { Masks }
import ./puzzle { Piece, Puzzle }
import ./search

// Scatters the cells of two to four pieces over a small box. The pieces needn't be connected, so
// they often interlock. The box's size and fullness vary, to give both loose and tight designs.
pub fn random_puzzle(seed: u64) -> Puzzle {
  var rng = random.new(seed)
  size = Point { x: 3 + rng.below(2), y: 3 + rng.below(2), z: 3 + rng.below(2) }
  var cells = List.filled_by(size.x * size.y * size.z, i => {
    Point { x: i % size.x, y: i / size.x % size.y, z: i / size.x / size.y }
  })

  rng.shuffle(edit cells)
  cells.truncate(cells.size * (40 + rng.below(35)) / 100)
  var pieces = List<Piece>()
  for letter in "ABCD".char_list()[..2 + rng.below(3)] {
    pieces.push(Piece { letter, cells: cells.split_off(cells.size - 1) })
  }

  for cell in cells { pieces[rng.below(pieces.size)].cells.push(cell) }
  Puzzle { pieces }
}

// Most random puzzles fall apart at once or can't move at all. This one is bred from such a puzzle,
// by changing one cell at a time and keeping the changes that don't make it easier.
pub fn tricky_puzzle(seed: u64) -> Puzzle {
  var rng = random.new(seed), best = random_puzzle(seed), best_score = 0
  may_be_locked = rng.below(3) == 0
  for _ in 0..150 {
    var changed = copy best
    cell = Point { x: rng.below(4), y: rng.below(4), z: rng.below(4) }
    for edit piece in changed.pieces { piece.cells.retain(other => other != cell) }
    if rng.below(5) < 2 {
      changed.pieces[rng.below(changed.pieces.size)].cells.push(cell)
    }

    if changed.pieces.any(piece => piece.cells.is_empty()) { continue }
    score = difficulty(changed, may_be_locked)
    if score >= best_score { (best, best_score) = (changed, score) }
  }

  best
}

fn difficulty(puzzle: Puzzle, may_be_locked: Bool) -> Int {
  offsets = puzzle.pieces.map(_ => geometry.origin)
  finding = search.find_exit(puzzle, Masks.new(puzzle), group.first(offsets.size), offsets, 200)
  match finding.outcome {
    :opens(slides, _) => if may_be_locked { 0 } else { 20 * slides.size + finding.positions }
    :locked => finding.positions
    :cut_short => 0
  }
}

// Puts a floor, a lid and four walls, all of piece Z, around one layer.
pub fn sealed(rows: [Str]) -> Text {
  wall = "Z".repeat(rows[0].size + 2) + "\n"
  slab = wall.repeat(rows.size + 2)
  "{slab}\n{wall}{rows.map(row => "Z{row}Z\n").join("")}{wall}\n{slab}"
}
