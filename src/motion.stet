// What it means for pieces to collide, in terms of their cells. Only claims use these words, and
// they owe nothing to the code that they judge.
import ./geometry { Axis, Point }
import ./puzzle { Piece }

// A Point whose coordinates can be of any size.
pub spec data Vector { x: Int, y: Int, z: Int }

pub spec fn vector(point: Point) -> Vector { Vector { x: point.x, y: point.y, z: point.z } }

pub spec fn Vector.plus(self, other: Vector) -> Vector {
  Vector { x: @x + other.x, y: @y + other.y, z: @z + other.z }
}

pub spec fn Vector.minus(self, other: Vector) -> Vector {
  Vector { x: @x - other.x, y: @y - other.y, z: @z - other.z }
}

pub spec fn Vector.opposite(self) -> Vector { Vector { x: -@x, y: -@y, z: -@z } }

pub spec fn Vector.moved(self, axis: Axis, distance: Int) -> Vector {
  Vector {
    x: @x + share(axis, :x, distance),
    y: @y + share(axis, :y, distance),
    z: @z + share(axis, :z, distance),
  }
}

pub spec fn Vector.turned(self, axis: Axis) -> Vector {
  match axis {
    :x => self
    :y => Vector { x: @y, y: @z, z: @x }
    :z => Vector { x: @z, y: @x, z: @y }
  }
}

// How much a slide changes one coordinate.
pub spec fn share(axis: Axis, coordinate: Axis, travel: Int) -> Int {
  if axis == coordinate { travel } else { 0 }
}

// With the first piece at this offset from the second, they have a cell in common.
pub spec fn overlaps(first: Piece, second: Piece, offset: Vector) -> Bool {
  any own in first.cells {
    any other in second.cells { vector(own).plus(offset) == vector(other) }
  }
}

// From this offset, the first piece would overlap the second once it had traveled this far.
pub spec fn meets(first: Piece, second: Piece, offset: Vector, axis: Axis, travel: Int) -> Bool {
  overlaps(first, second, offset.moved(axis, travel))
}
