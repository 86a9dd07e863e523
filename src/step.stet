// The steps of a plan, in terms of cells. Nothing here knows of masks or keys, so it can check the
// search's answers.
import ./geometry { Axis, Bounds, Point }
import ./motion { share, vector }
import ./puzzle { Piece, Puzzle }

// One of a puzzle's pieces, and how far it is from where it was drawn.
pub data Placed { index: Size, piece: Frozen<Piece>, offset: Point }

pub fn as_drawn(puzzle: Puzzle) -> List<Placed> {
  claim result.size == puzzle.pieces.size
  claim every i, placed in result {
    placed.piece == puzzle.pieces[i] and placed.offset == geometry.origin
  }

  List.filled_by(puzzle.pieces.size, index => {
    Placed { index, piece: Frozen.of(puzzle.pieces[index]), offset: geometry.origin }
  })
}

pub fn bounds(pieces: [Placed]) -> Bounds {
  claim every placed in pieces {
    every cell in placed.piece.cells { result.holds(vector(cell).plus(vector(placed.offset))) }
  }

  var corners = List<Point>()
  for done, placed in pieces {
    invariant corners.size == 2 * done
    invariant every i in 0..done {
      box = Bounds { low: corners[2 * i], high: corners[2 * i + 1] }
      every cell in pieces[i].piece.cells { box.holds(vector(cell).plus(vector(pieces[i].offset))) }
    }

    own = Bounds.around(placed.piece.cells)
    corners.push(own.low.plus(placed.offset))
    corners.push(own.high.plus(placed.offset))
  }

  Bounds.around(corners)
}

pub table Kind | opposite: Kind {
  shift        | :shift   // The two sides stay interlocked.
  remove       | :insert  // The slide ends with the two sides apart.
  insert       | :remove  // The slide starts with the two sides apart.
}

// One slide within a cluster, with the pieces placed as they are at its start. The distance is
// negative for a slide against the axis.
pub data Step { kind: Kind, moving: List<Placed>, still: List<Placed>, axis: Axis, distance: Int }

// Returns the moving pieces as they are at the end of the slide.
pub fn Step.arrived(self) -> List<Placed> {
  @moving.map(placed => Placed { ..placed, offset: placed.offset.moved(@axis, @distance) })
}

// No piece passes through another at any point along the slide, including both of its ends. Cubes
// that overlap between two whole distances also overlap at one of them.
pub spec fn never_collides(step: Step) -> Bool {
  every mover in step.moving {
    every travel in min(step.distance, 0)..=max(step.distance, 0) {
      not hits(mover, step.axis, travel, step.still)
    }
  }
}

// After it has traveled this far, the mover has a cell that one of the others fills.
pub spec fn hits(mover: Placed, axis: Axis, travel: Int, others: [Placed]) -> Bool {
  any cell in mover.piece.cells {
    fills(
      others,
      cell.x + mover.offset.x + share(axis, :x, travel),
      cell.y + mover.offset.y + share(axis, :y, travel),
      cell.z + mover.offset.z + share(axis, :z, travel),
    )
  }
}

pub spec fn fills(pieces: [Placed], x: Int, y: Int, z: Int) -> Bool {
  any placed in pieces {
    any cell in placed.piece.cells {
      cell.x + placed.offset.x == x
        and cell.y + placed.offset.y == y
        and cell.z + placed.offset.z == z
    }
  }
}

pub fn Step.is_clear(self) -> Bool {
  claim result == never_collides(self)

  still = Solid.new(@still)
  for mover in @moving {
    for travel in min(@distance, 0)..=max(@distance, 0) {
      if still.is_hit_by(mover, @axis, travel) { return false }
    }
  }

  true
}

// Some pieces, with the cells that they fill ready to be looked up.
type Solid { pieces: [Placed], filled: Set<Point> }
  claim every cell: Point { @filled.has(cell) == fills(@pieces, cell.x, cell.y, cell.z) }

fn Solid.new(pieces: [Placed]) -> Solid {
  var filled = Set<Point>()
  for placed in pieces {
    for cell in placed.piece.cells { filled.add(cell.plus(placed.offset)) }
  }

  Solid { pieces, filled }
}

fn Solid.is_hit_by(self, mover: Placed, axis: Axis, travel: Int) -> Bool {
  claim result == hits(mover, axis, travel, @pieces)

  mover.piece.cells.any(cell => @filled.has(cell.plus(mover.offset).moved(axis, travel)))
}

// The same pieces slide the same distance the other way, from where the step left them.
pub spec fn undoes(back: Step, step: Step) -> Bool {
  back.kind == step.kind.opposite
    and back.axis == step.axis
    and back.distance == -step.distance
    and back.still == step.still
    and back.moving.size == step.moving.size
    and every i, placed in step.moving {
      has_moved(placed, back.moving[i], step.axis, step.distance)
    }
}

pub spec fn has_moved(before: Placed, after: Placed, axis: Axis, distance: Int) -> Bool {
  after.index == before.index
    and after.piece == before.piece
    and after.offset.x == before.offset.x + share(axis, :x, distance)
    and after.offset.y == before.offset.y + share(axis, :y, distance)
    and after.offset.z == before.offset.z + share(axis, :z, distance)
}

pub fn Step.undone(self) -> Step {
  claim undoes(result, self)
  claim if never_collides(self) { never_collides(result) }

  back = Step {
    kind: @kind.opposite,
    moving: @arrived(),
    still: @still,
    axis: @axis,
    distance: -@distance,
  }

  // The way back passes through the same places as the way out.
  prove every i, mover in back.moving {
    every travel in min(back.distance, 0)..=max(back.distance, 0) {
      hits(mover, @axis, travel, @still) == hits(@moving[i], @axis, travel + @distance, @still)
    }
  }

  back
}
