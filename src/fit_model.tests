// A slow and plain version of the rules for fits, which tries every piece everywhere, and compares
// whole objects. It calls none of the program's code.
import ./model { Cell }
import ./puzzle { Puzzle }

// The cells of each piece, in the order of their letters.
type Object = List<List<Cell>>

pub fn object(puzzle: Puzzle) -> Object {
  all = puzzle.pieces.map(piece => piece.cells.map(cell => (cell.x, cell.y, cell.z)))
  in_corner(all)
}

fn in_corner(pieces: Object) -> Object {
  (x, y, z) = corner(pieces.flatten(), values => values.min())
  pieces.map(cells => cells.map(cell => (cell.0 - x, cell.1 - y, cell.2 - z)).sorted())
}

fn corner(cells: [Cell], pick: fn([Int]) -> Int?) -> Cell {
  (
    pick(cells.map(cell => cell.0)) else panic("there are cells"),
    pick(cells.map(cell => cell.1)) else panic("there are cells"),
    pick(cells.map(cell => cell.2)) else panic("there are cells"),
  )
}

// Rolls and spins the object for as long as that gives anything new.
fn turnings(pieces: Object) -> List<Object> {
  var found = Set.of([in_corner(pieces)]), done = 0
  while done < found.size {
    last = copy found.key_at(done)
    found.add(in_corner(last.map(cells => cells.map(((x, y, z)) => (-y, x, z)))))
    found.add(in_corner(last.map(cells => cells.map(((x, y, z)) => (x, -z, y)))))
    done += 1
  }

  found.keys()
}

fn box(low: Int, high: Cell) -> List<Cell> {
  var cells = List<Cell>()
  for z in low..=high.2 {
    for y in low..=high.1 {
      for x in low..=high.0 { cells.push((x, y, z)) }
    }
  }

  cells
}

fn is_beside(cell: Cell, others: Set<Cell>) -> Bool {
  (x, y, z) = cell
  [-1, 1].any(
    d => others.has((x + d, y, z)) or others.has((x, y + d, z)) or others.has((x, y, z + d))
  )
}

// Returns the cells that aren't outside.
fn inside(pieces: Object) -> Set<Cell> {
  wood = Set.of(pieces.flatten())
  (x, y, z) = corner(wood.keys(), values => values.max())
  space = box(-1, (x + 1, y + 1, z + 1))
  var outside = Set.of([space[0]]), size = 0
  while outside.size > size {
    size = outside.size
    for cell in space {
      if not wood.has(cell) and is_beside(cell, outside) { outside.add(cell) }
    }
  }

  Set.of(space).difference(outside)
}

// Returns every way to place the pieces, however turned or lettered, or none if that takes more
// than this many tries at some piece.
fn placings(drawn: Object, limit: Int) -> List<Object>? {
  (room, high) = (inside(drawn), corner(drawn.flatten(), values => values.max()))
  outside = Set.of(box(-1, (high.0 + 1, high.1 + 1, high.2 + 1))).difference(room)
  var partial: List<Object> = [[]]
  for piece in drawn {
    spots = turnings([piece])
      .flat_map(turned => box(0, high)
        .map(((x, y, z)) => { turned[0].map(cell => (cell.0 + x, cell.1 + y, cell.2 + z)) }))
      .filter(spot => spot.all(cell => room.has(cell)))

    if partial.size * spots.size > limit { return none }
    partial = partial.flat_map(placed => {
      filled = Set.of(placed.flatten())
      spots.filter(spot => not spot.any(cell => filled.has(cell))).map(spot => placed + [spot])
    })
  }

  skin = drawn.flatten().filter(cell => is_beside(cell, outside))
  partial.filter(placed => Set.of(placed.flatten()).has_all(Set.of(skin)))
}

pub fn mirror_image(pieces: Object) -> Object {
  in_corner(pieces.map(cells => cells.map(((x, y, z)) => (y, x, z))))
}

// Two objects get the same answer just when, ignoring letters, one can be turned into the other, or
// if mirrors are merged, turned or reflected.
pub fn likeness(pieces: Object, merges_mirrors: Bool) -> Object {
  var images = turnings(pieces.sorted())
  if merges_mirrors { images += turnings(mirror_image(pieces)) }
  images.map(image => image.sorted()).min() else panic("it has a turning")
}

pub fn drawing(pieces: Object, letters: [Char]) -> Text {
  high = corner(pieces.flatten(), values => values.max())
  var text = ""
  for (x, y, z) in box(0, high) {
    if x == 0 and y == 0 and z > 0 { text.add("\n") }
    text.push_char(pieces.find_where(cells => cells.has((x, y, z))).map(i => letters[i]) else '.')
    if x == high.0 { text.add("\n") }
  }

  text
}

// Returns the drawing that sorts first for each fit but the drawn one, in order.
pub fn other_fits(puzzle: Puzzle, limit: Int, merges_mirrors: Bool = false) -> List<Text>? {
  (drawn, letters) = (object(puzzle), puzzle.pieces.map(piece => piece.letter))
  var firsts = Map<Object, Text>(), likenesses = Map<Object, Object>()
  for placed in try placings(drawn, limit) {
    text = drawing(placed, letters)
    edit first = firsts.get_or_insert(
      likenesses.get_or_insert_by(placed.sorted(), () => likeness(placed, merges_mirrors)),
      text,
    )
    if text < first { first = text }
  }

  _ = firsts.swap_remove(likeness(drawn, merges_mirrors)) else panic("the drawing is a fit")
  firsts.values().sorted()
}
