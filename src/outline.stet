// What can be seen of the drawing from outside.
import ./geometry { Bounds, Point }
import ./puzzle { Piece, Puzzle }
import ./turn { Pose }

// `outside` has the outside cells that are within the bounds, and `skin` has the drawn cells that
// share a face with an outside one. The other cells within the bounds are hidden.
pub type Outline {
  pub readonly puzzle: read Puzzle,
  pub readonly bounds: Bounds,
  outside: Set<Point>,
  pub readonly skin: Set<Point>,
}

pub fn Outline.new(puzzle: Puzzle) -> Outline {
  drawn = puzzle.pieces.flat_map(piece => piece.cells)
  (wood, bounds) = (Set.of(drawn), Bounds.around(drawn))
  var outside = Set<Point>(), skin = Set<Point>()
  var waiting = bounds.cells().filter(cell => cell.neighbors().any(next => not bounds.has(next)))
  while waiting.pop() is some(cell) {
    if wood.has(cell) {
      skin.add(cell)
    } else if bounds.has(cell) and outside.add(cell) {
      waiting.extend(cell.neighbors())
    }
  }

  Outline { puzzle, bounds, outside, skin }
}

pub fn Outline.is_outside(self, cell: Point) -> Bool { not @bounds.has(cell) or @outside.has(cell) }

// Returns the poses that leave the object looking the same. Only these can take a fit to a fit.
pub fn Outline.symmetries(self) -> List<Pose> {
  turn.poses_between(@bounds, @bounds)
    .filter(pose => { @skin.all(cell => @skin.has(pose.apply(cell))) })
}
