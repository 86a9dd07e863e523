part of masks

// Returns a cell of the first block that's in the second at this offset, if they touch.
spec fn common_cell(first: Bounds, second: Bounds, offset: Vector) -> Vector {
  Vector {
    x: max(first.low.x, second.low.x - offset.x),
    y: max(first.low.y, second.low.y - offset.y),
    z: max(first.low.z, second.low.z - offset.z),
  }
}

proof fn blocks_stand_for_cells(own: Shape, other: Shape) {
  spec (first, second, axis) = (own.piece, other.piece, own.axis)

  require own.axis == other.axis

  claim every offset: Vector {
    if any_touch(own.blocks, other.blocks, offset) { touch(own.bounds, other.bounds, offset) }
  } by {
    touching_shapes_share_a_cell(own, other, offset)
  }

  claim every offset: Vector {
    any_touch(own.blocks, other.blocks, offset.turned(axis)) == overlaps(first, second, offset)
  } by {
    touching_shapes_share_a_cell(own, other, offset.turned(axis))
    prove every a in first.cells { fill(own.blocks, vector(a).turned(axis)) }
    prove every b in second.cells { fill(other.blocks, vector(b).turned(axis)) }
  }
}

proof fn touching_shapes_share_a_cell(own: Shape, other: Shape, offset: Vector) {
  claim if any_touch(own.blocks, other.blocks, offset) {
    any cell: Vector {
      fill(own.blocks, cell) and fill(other.blocks, cell.plus(offset))
    }
  }

  prove every a in own.blocks {
    every b in other.blocks {
      cell = common_cell(a, b, offset)
      if touch(a, b, offset) {
        fill(own.blocks, cell) and fill(other.blocks, cell.plus(offset))
      }
    }
  }
}

proof fn mask_has_meeting(
  mask: Mask,
  first: Piece,
  second: Piece,
  offset: Vector,
  axis: Axis,
  travel: Int,
) {
  require mask.is_of(first, second, axis)
  claim meets(first, second, offset, axis, travel)
    == mask.has(offset.turned(axis).moved(:x, travel))
  claim meets(second, first, offset.opposite(), axis, -travel)
    == meets(first, second, offset, axis, travel)
}
