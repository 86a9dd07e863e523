// The ways to move a rigid piece on the grid: by quarter turns and a shift, but never a mirror.
// Only a whole object is ever mirrored, to compare it with another.
import ./geometry { Bounds, Point }
import ./motion { Vector, vector }

// The directions that the x, y and z axes are turned to.
pub type Turn { pub readonly right: Point, pub readonly front: Point, pub readonly up: Point }
  claim is_right_handed(vector(@right), vector(@front), vector(@up))

// Each is one cell long, and they're at right angles. In a mirror image, `up` would be reversed.
spec fn is_right_handed(right: Vector, front: Vector, up: Vector) -> Bool {
  is_unit(right)
    and is_unit(front)
    and is_unit(up)
    and up == Vector {
      x: right.y * front.z - right.z * front.y,
      y: right.z * front.x - right.x * front.z,
      z: right.x * front.y - right.y * front.x,
    }
}

spec fn is_unit(way: Vector) -> Bool { way.x.abs() + way.y.abs() + way.z.abs() == 1 }

pub const turns: List<Turn> = every_turn()

fn every_turn() -> List<Turn> {
  var found = List<Turn>()
  for right in geometry.origin.neighbors() {
    for front in geometry.origin.neighbors() {
      if Turn.of(right, front) is some(turn) { found.push(turn) }
    }
  }

  found
}

fn Turn.of(right: Point, front: Point) -> Turn? {
  up = Point {
    x: right.y * front.z - right.z * front.y,
    y: right.z * front.x - right.x * front.z,
    z: right.x * front.y - right.y * front.x,
  }

  if [right, front, up].any(way => way.x.abs() + way.y.abs() + way.z.abs() != 1) { return none }
  Turn { right, front, up }
}

pub fn Turn.apply(self, cell: Point) -> Point {
  Point {
    x: cell.x * @right.x + cell.y * @front.x + cell.z * @up.x,
    y: cell.x * @right.y + cell.y * @front.y + cell.z * @up.y,
    z: cell.x * @right.z + cell.y * @front.z + cell.z * @up.z,
  }
}

// A turn about the origin, and then a shift.
pub data Pose { turn: Turn, shift: Point }

pub spec fn Pose.takes(self, from: Point, to: Point) -> Bool {
  (right, front, up) = (@turn.right, @turn.front, @turn.up)
  to.x == @shift.x + from.x * right.x + from.y * front.x + from.z * up.x
    and to.y == @shift.y + from.x * right.y + from.y * front.y + from.z * up.y
    and to.z == @shift.z + from.x * right.z + from.y * front.z + from.z * up.z
}

pub fn Pose.apply(self, cell: Point) -> Point {
  claim @takes(cell, result)

  @turn.apply(cell).plus(@shift)
}

// Returns every pose that puts the first box exactly on the second.
pub fn poses_between(from: Bounds, to: Bounds) -> List<Pose> {
  turns.filter_map(turn => {
    turned = Bounds.around([turn.apply(from.low), turn.apply(from.high)])
    if turned.size() == to.size() {
      some(Pose { turn, shift: to.low.minus(turned.low) })
    } else {
      none
    }
  })
}

// Reflects left to right. Every other reflection is this one and then a pose.
pub fn mirrored(cell: Point) -> Point { Point { ..cell, x: -cell.x } }

// A way to move a whole object onto itself. If it's a reflection, the object is mirrored first.
pub data Symmetry { is_reflection: Bool, pose: Pose }

pub fn Symmetry.apply(self, cell: Point) -> Point {
  @pose.apply(if @is_reflection { mirrored(cell) } else { cell })
}

// Returns the box's turns onto itself, and then its reflections if they're wanted.
pub fn symmetries_of(box: Bounds, with_reflections: Bool) -> List<Symmetry> {
  turning = poses_between(box, box).map(pose => Symmetry { is_reflection: false, pose })
  if not with_reflections { return turning }
  image = Bounds.around([mirrored(box.low), mirrored(box.high)])
  turning + poses_between(image, box).map(pose => Symmetry { is_reflection: true, pose })
}
