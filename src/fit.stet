// A way to put the drawing's pieces together, which has been checked cell by cell. Nothing here
// knows how fits are searched for.
import ./geometry { Bounds, Point, share_a_face }
import ./outline { Outline, is_filled, is_outside_of }
import ./puzzle { Piece, Puzzle }
import ./turn { Pose }

// The pieces are exactly the drawn ones, each placed once, and they look the same from outside.
pub spec fn is_fit_of(drawn: [Piece], pieces: [Piece]) -> Bool {
  pieces.size == drawn.size
    and (every i in 0..pieces.size { is_same_piece(drawn[i], pieces[i]) })
    and are_apart(pieces)
    and looks_like(drawn, pieces)
}

spec fn is_same_piece(drawn: Piece, piece: Piece) -> Bool {
  piece.letter == drawn.letter and any pose: Pose { is_moved_by(pose, drawn.cells, piece.cells) }
}

spec fn is_moved_by(pose: Pose, drawn: [Point], cells: [Point]) -> Bool {
  (every from in drawn {
    any to in cells { pose.takes(from, to) }
  })
    and every to in cells {
      any from in drawn { pose.takes(from, to) }
    }
}

spec fn are_apart(pieces: [Piece]) -> Bool {
  every i in 0..pieces.size {
    every j in 0..i {
      every cell in pieces[i].cells { not pieces[j].cells.has(cell) }
    }
  }
}

// Outside cells stay empty, and every drawn cell that shares a face with one is filled.
spec fn looks_like(drawn: [Piece], pieces: [Piece]) -> Bool {
  every cell: Point {
    if is_outside_of(drawn, cell) {
      not is_filled(pieces, cell) and every next: Point {
        if share_a_face(cell, next) and is_filled(drawn, next) { is_filled(pieces, next) }
      }
    }
  }
}

pub type Fit { pub readonly puzzle: Puzzle }

pub fn Fit.checked(outline: Outline, take puzzle: Puzzle) -> Fit? {
  claim if result is some(fit) { is_fit_of(outline.puzzle.pieces, fit.puzzle.pieces) }

  drawn = outline.puzzle.pieces
  if puzzle.pieces.size != drawn.size { return none }
  var filled = Set<Point>()
  for index, piece in puzzle.pieces {
    invariant every i in 0..index { is_same_piece(drawn[i], puzzle.pieces[i]) }
    invariant are_apart(puzzle.pieces[..index])
    invariant every cell: Point { filled.has(cell) == is_filled(puzzle.pieces[..index], cell) }
    invariant every cell: Point {
      if filled.has(cell) { not is_outside_of(drawn, cell) }
    }

    if not is_moved_copy(piece, drawn[index]) { return none }
    for done, cell in piece.cells {
      invariant every other: Point {
        filled.has(other)
          == (is_filled(puzzle.pieces[..index], other) or piece.cells[..done].has(other))
      }

      invariant every other in piece.cells[..done] { not is_filled(puzzle.pieces[..index], other) }

      if outline.is_outside(cell) or not filled.add(cell) { return none }
    }
  }

  if not filled.has_all(outline.skin) { return none }
  Fit { puzzle }
}

fn is_moved_copy(piece: Piece, drawn: Piece) -> Bool {
  claim if result { is_same_piece(drawn, piece) }

  if piece.letter != drawn.letter or piece.cells.is_empty() { return false }
  cells = Set.of(piece.cells)
  for pose in turn.poses_between(Bounds.around(drawn.cells), Bounds.around(piece.cells)) {
    moved = drawn.cells.map(cell => pose.apply(cell))
    if Set.of(moved) == cells {
      prove every i, to in moved { pose.takes(drawn.cells[i], to) and piece.cells.has(to) }
      prove every to in piece.cells { moved.has(to) }
      prove is_moved_by(pose, drawn.cells, piece.cells)
      return true
    }
  }

  false
}
