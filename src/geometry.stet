// Points and boxes on the grid of cells. In a drawing, x runs along a row to the right, y runs down
// the rows toward the front, and z runs up through the layers.
import ./motion { Vector, vector }

pub type Axis = x | y | z

// A cell, or the offset from one cell to another.
pub data Point { x: Int, y: Int, z: Int }

pub const origin = Point { x: 0, y: 0, z: 0 }

pub fn Point.plus(self, other: Point) -> Point {
  Point { x: @x + other.x, y: @y + other.y, z: @z + other.z }
}

pub fn Point.minus(self, other: Point) -> Point {
  Point { x: @x - other.x, y: @y - other.y, z: @z - other.z }
}

pub fn Point.along(self, axis: Axis) -> Int {
  match axis {
    :x => @x
    :y => @y
    :z => @z
  }
}

pub fn Point.moved(self, axis: Axis, distance: Int) -> Point {
  match axis {
    :x => Point { ..self, x: @x + distance }
    :y => Point { ..self, y: @y + distance }
    :z => Point { ..self, z: @z + distance }
  }
}

pub spec fn share_a_face(first: Point, second: Point) -> Bool {
  (first.x - second.x).abs() + (first.y - second.y).abs() + (first.z - second.z).abs() == 1
}

pub fn Point.neighbors(self) -> [Point; 6] {
  claim every other: Point { result.has(other) == share_a_face(self, other) }

  [@moved(:x, -1), @moved(:x, 1), @moved(:y, -1), @moved(:y, 1), @moved(:z, -1), @moved(:z, 1)]
}

// Rotates the coordinates so that the axis becomes x. Code for slides along x then serves all
// three.
pub fn Point.turned(self, axis: Axis) -> Point {
  match axis {
    :x => self
    :y => Point { x: @y, y: @z, z: @x }
    :z => Point { x: @z, y: @x, z: @y }
  }
}

// The smallest box around some cells. Both corners are inside it.
pub data Bounds { low: Point, high: Point }

pub spec fn Bounds.holds(self, cell: Vector) -> Bool {
  @low.x <= cell.x <= @high.x and @low.y <= cell.y <= @high.y and @low.z <= cell.z <= @high.z
}

pub fn Bounds.around(cells: [Point]) -> Bounds {
  require not cells.is_empty()
  claim result.holds(vector(result.low)), every cell in cells { result.holds(vector(cell)) }
  claim any cell in cells { cell.x == result.low.x }

  var low = cells[0], high = cells[0]
  for cell in cells {
    low = Point { x: min(low.x, cell.x), y: min(low.y, cell.y), z: min(low.z, cell.z) }
    high = Point { x: max(high.x, cell.x), y: max(high.y, cell.y), z: max(high.z, cell.z) }
  }

  Bounds { low, high }
}

// Returns how many cells long the box is on each axis.
pub fn Bounds.size(self) -> Point { @high.minus(@low).plus(Point { x: 1, y: 1, z: 1 }) }

pub fn Bounds.has(self, cell: Point) -> Bool {
  @low.x <= cell.x <= @high.x and @low.y <= cell.y <= @high.y and @low.z <= cell.z <= @high.z
}

// Returns the box's cells in a drawing's order: by layer, row and column.
pub fn Bounds.cells(self) -> List<Point> {
  claim every cell: Point {
    if @has(cell) { result.has(cell) }
  }

  var cells = List<Point>()
  for z in @low.z..@high.z + 1 {
    for y in @low.y..@high.y + 1 {
      for x in @low.x..@high.x + 1 { cells.push(Point { x, y, z }) }
    }
  }

  cells
}
