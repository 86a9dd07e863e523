// What it means for pieces to collide and to slide, in terms of their cells. Only claims use these
// words, and they owe nothing to the code that they judge.
import ./geometry { Axis, Point }
import ./group { Group, splits }
import ./puzzle { Piece }
import ./scout { Slide }

// A Point whose coordinates can be of any size.
pub spec data Vector { x: Int, y: Int, z: Int }

pub spec fn vector(point: Point) -> Vector { Vector { x: point.x, y: point.y, z: point.z } }

pub spec fn Vector.plus(self, other: Vector) -> Vector {
  Vector { x: @x + other.x, y: @y + other.y, z: @z + other.z }
}

pub spec fn Vector.minus(self, other: Vector) -> Vector {
  Vector { x: @x - other.x, y: @y - other.y, z: @z - other.z }
}

pub spec fn Vector.along(self, axis: Axis) -> Int { @turned(axis).x }

pub spec fn Vector.opposite(self) -> Vector { Vector { x: -@x, y: -@y, z: -@z } }

pub spec fn Vector.moved(self, axis: Axis, distance: Int) -> Vector {
  Vector {
    x: @x + share(axis, :x, distance),
    y: @y + share(axis, :y, distance),
    z: @z + share(axis, :z, distance),
  }
}

pub spec fn Vector.turned(self, axis: Axis) -> Vector {
  match axis {
    :x => self
    :y => Vector { x: @y, y: @z, z: @x }
    :z => Vector { x: @z, y: @x, z: @y }
  }
}

// How much a slide changes one coordinate.
pub spec fn share(axis: Axis, coordinate: Axis, travel: Int) -> Int {
  if axis == coordinate { travel } else { 0 }
}

// With the first piece at this offset from the second, they have a cell in common.
pub spec fn overlaps(first: Piece, second: Piece, offset: Vector) -> Bool {
  any own in first.cells {
    any other in second.cells { vector(own).plus(offset) == vector(other) }
  }
}

// From this offset, the first piece would overlap the second once it had traveled this far.
pub spec fn meets(first: Piece, second: Piece, offset: Vector, axis: Axis, travel: Int) -> Bool {
  overlaps(first, second, offset.moved(axis, travel))
}

// A cluster of the puzzle's pieces, with how far each piece is from where it was drawn. The pieces
// that aren't in the cluster have been taken away.
pub spec data Position { pieces: List<Piece>, cluster: Group, offsets: List<Vector> }

pub spec fn position(pieces: [Piece], cluster: Group, offsets: [Point]) -> Position {
  Position { pieces, cluster, offsets: offsets.map(offset => vector(offset)) }
}

pub spec fn Position.has(self, piece: Int) -> Bool {
  has_bit(@cluster, piece) and piece < @pieces.size and piece < @offsets.size
}

// If the piece traveled this far in the axis's positive direction, it would overlap the obstacle.
pub spec fn Position.runs_into(self, piece: Int, obstacle: Int, axis: Axis, travel: Int) -> Bool {
  piece != obstacle
    and @has(piece)
    and @has(obstacle)
    and meets(
      @pieces[piece],
      @pieces[obstacle],
      @offsets[piece].minus(@offsets[obstacle]),
      axis,
      travel,
    )
}

pub spec fn Position.blocks(self, moving: Group, axis: Axis, travel: Int) -> Bool {
  any piece in 0..64 {
    any obstacle in 0..64 {
      has_bit(moving, piece)
        and not has_bit(moving, obstacle)
        and @runs_into(piece, obstacle, axis, travel)
    }
  }
}

// The distance is negative for a slide against the axis.
pub spec fn Position.can_slide(self, moving: Group, axis: Axis, distance: Int) -> Bool {
  every travel: Int {
    if 0 < travel <= distance or distance <= travel < 0 { not @blocks(moving, axis, travel) }
  }
}

// The group could slide on forever in the axis's positive direction, and leave the rest behind. A
// group that's free the other way needs no word of its own, since the rest is then free this way.
pub spec fn Position.frees(self, moving: Group, axis: Axis) -> Bool {
  splits(@cluster, moving) and every travel: Int {
    if travel > 0 { not @blocks(moving, axis, travel) }
  }
}

pub spec fn Position.is_shut(self) -> Bool {
  every moving: Group {
    every axis: Axis { not @frees(moving, axis) }
  }
}

pub spec fn Position.after(self, slide: Slide) -> Position {
  claim result.pieces == @pieces, result.cluster == @cluster, result.offsets.size == @offsets.size
  claim every piece, offset in @offsets {
    result.offsets[piece]
      == offset.moved(slide.axis, if has_bit(slide.moving, piece) { slide.distance } else { 0 })
  }

  offsets = range_list(0, @offsets.size).map(piece => {
    @offsets[piece].moved(slide.axis, if has_bit(slide.moving, piece) { slide.distance } else { 0 })
  })

  Position { ..self, offsets }
}

// Returns where a series of slides leads, or none if one of them is blocked.
pub spec fn Position.after_all(self, slides: [Slide]) -> Position? {
  last = slides.last() else return self
  before = @after_all(slides[..slides.size - 1]) else return none
  if before.can_slide(last.moving, last.axis, last.distance) { before.after(last) } else { none }
}

pub spec fn as_drawn(pieces: [Piece], cluster: Group) -> Position {
  Position { pieces, cluster, offsets: pieces.map(_ => Vector { x: 0, y: 0, z: 0 }) }
}

pub spec fn whole_drawing(pieces: [Piece]) -> Position {
  as_drawn(pieces, if pieces.size < 64 { (u64(1) <<% pieces.size) -% 1 } else { u64.max_value() })
}

// A series of slides, of any length.
pub spec data Route { slides: List<Slide> }

// Nothing can come free in this many moves or fewer, counting the move that takes it out.
pub spec fn Position.holds_for(self, moves: Int) -> Bool {
  every route: Route {
    if route.slides.size < moves and @after_all(route.slides) is some(end) { end.is_shut() }
  }
}

// No series of slides frees anything.
pub spec fn Position.is_locked(self) -> Bool {
  every route: Route {
    if @after_all(route.slides) is some(end) { end.is_shut() }
  }
}

// The positions differ only in where the whole cluster is.
pub spec fn are_alike(first: Position, second: Position) -> Bool {
  opaque

  first.pieces == second.pieces
    and first.cluster == second.cluster
    and first.offsets.size == second.offsets.size
    and every a in 0..64 {
      every b in 0..64 {
        if first.has(a) and first.has(b) {
          first.offsets[a].minus(first.offsets[b]) == second.offsets[a].minus(second.offsets[b])
        }
      }
    }
}

// This is one of the slides that a survey lists.
pub spec fn is_forward(here: Position, slide: Slide) -> Bool {
  splits(here.cluster, slide.moving)
    and slide.distance > 0
    and here.can_slide(slide.moving, slide.axis, slide.distance)
}
