// What can be seen of the drawing from outside.
import ./geometry { Bounds, Point, share_a_face }
import ./puzzle { Piece, Puzzle }
import ./turn { Symmetry }

pub spec fn is_filled(pieces: [Piece], cell: Point) -> Bool {
  any piece in pieces { piece.cells.has(cell) }
}

pub spec data Passage { cells: List<Point> }

// The cells are empty and joined face to face, and start to the left of the whole object.
spec fn leads_in(pieces: [Piece], cells: [Point]) -> Bool {
  cells.size > 0
    and (every piece in pieces {
      every cell in piece.cells { cells[0].x < cell.x }
    })
    and (every cell in cells { not is_filled(pieces, cell) })
    and every i in 1..cells.size { share_a_face(cells[i - 1], cells[i]) }
}

// Empty cells join this one to the space around the object.
pub spec fn is_outside_of(pieces: [Piece], cell: Point) -> Bool {
  any passage: Passage {
    leads_in(pieces, passage.cells) and passage.cells.last() == cell
  }
}

// `outside` has the outside cells that are within the bounds, and `skin` has the drawn cells that
// share a face with an outside one. The other cells within the bounds are hidden.
pub type Outline {
  pub readonly puzzle: read Puzzle,
  pub readonly bounds: Bounds,
  outside: Set<Point>,
  pub readonly skin: Set<Point>,
}
  // Nothing that can be seen is taken to be hidden.
  claim every cell: Point {
    if is_outside_of(@puzzle.pieces, cell) { not @bounds.has(cell) or @outside.has(cell) }
  }

  claim every cell: Point {
    every next: Point {
      if is_outside_of(@puzzle.pieces, cell)
          and share_a_face(cell, next)
          and is_filled(@puzzle.pieces, next) {
        @skin.has(next)
      }
    }
  }

pub fn Outline.new(puzzle: Puzzle) -> Outline {
  claim result.puzzle == puzzle

  drawn = puzzle.pieces.flat_map(piece => piece.cells)
  (wood, bounds) = (Set.of(drawn), Bounds.around(drawn))
  prove every cell: Point { wood.has(cell) == is_filled(puzzle.pieces, cell) }
  var outside = Set<Point>(), skin = Set<Point>()
  var waiting = bounds.cells().filter(cell => cell.neighbors().any(next => not bounds.has(next)))
  while waiting.pop() is some(cell) {
    invariant every from: Point {
      every to: Point {
        if (not bounds.has(from) or outside.has(from))
            and share_a_face(from, to)
            and bounds.has(to) {
          waiting.has(to) or if wood.has(to) { skin.has(to) } else { outside.has(to) }
        }
      }
    }

    if wood.has(cell) {
      skin.add(cell)
    } else if bounds.has(cell) and outside.add(cell) {
      waiting.extend(cell.neighbors())
    }
  }

  prove every passage: Passage {
    if leads_in(puzzle.pieces, passage.cells) {
      every cell in passage.cells { not bounds.has(cell) or outside.has(cell) }
    }
  } by {
    flood_fills_passage(puzzle.pieces, bounds, outside, passage.cells)
  }

  Outline { puzzle, bounds, outside, skin }
}

proof fn flood_fills_passage(pieces: [Piece], bounds: Bounds, outside: Set<Point>, cells: [Point]) {
  require any piece in pieces {
    any cell in piece.cells { cell.x == bounds.low.x }
  }

  require every from: Point {
    every to: Point {
      if (not bounds.has(from) or outside.has(from)) and share_a_face(from, to) and bounds.has(to) {
        is_filled(pieces, to) or outside.has(to)
      }
    }
  }

  claim if leads_in(pieces, cells) {
    every cell in cells { not bounds.has(cell) or outside.has(cell) }
  }

  if cells.size > 1 {
    flood_fills_passage(pieces, bounds, outside, cells[..cells.size - 1])
  }
}

pub fn Outline.is_outside(self, cell: Point) -> Bool {
  claim if is_outside_of(@puzzle.pieces, cell) { result }

  not @bounds.has(cell) or @outside.has(cell)
}

// Returns the ways to leave the object looking the same. Only these can take a fit to a fit.
pub fn Outline.symmetries(self, with_reflections: Bool = false) -> List<Symmetry> {
  turn.symmetries_of(@bounds, with_reflections)
    .filter(symmetry => { @skin.all(cell => @skin.has(symmetry.apply(cell))) })
}
