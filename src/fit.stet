// A way to put the drawing's pieces together, which has been checked cell by cell. Nothing here
// knows how fits are searched for.
import ./geometry { Bounds, Point }
import ./outline { Outline }
import ./puzzle { Piece, Puzzle }
import ./turn

pub type Fit { pub readonly puzzle: Puzzle }

pub fn Fit.checked(outline: Outline, take puzzle: Puzzle) -> Fit? {
  drawn = outline.puzzle.pieces
  if puzzle.pieces.size != drawn.size { return none }
  var filled = Set<Point>()
  for index, piece in puzzle.pieces {
    if not is_moved_copy(piece, drawn[index]) { return none }
    for cell in piece.cells {
      if outline.is_outside(cell) or not filled.add(cell) { return none }
    }
  }

  if not filled.has_all(outline.skin) { return none }
  Fit { puzzle }
}

fn is_moved_copy(piece: Piece, drawn: Piece) -> Bool {
  if piece.letter != drawn.letter or piece.cells.is_empty() { return false }
  cells = Set.of(piece.cells)
  for pose in turn.poses_between(Bounds.around(drawn.cells), Bounds.around(piece.cells)) {
    if Set.of(drawn.cells.map(cell => pose.apply(cell))) == cells { return true }
  }

  false
}
