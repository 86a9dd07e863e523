// A set of a puzzle's pieces, with bit i for piece i.
pub type Group = u64

pub inline fn only(piece: Int) -> Group {
  require 0 <= piece < 64

  u64(1) << piece
}

// Returns the pieces from 0 to count - 1.
pub inline fn first(count: Int) -> Group { only(count) - 1 }

pub inline fn each_member(group: Group, visit: fn(Int)) {
  var left = group
  while left != 0 {
    visit(left.trailing_zeros())
    left &= left - 1
  }
}

// Returns the pieces in rising order.
pub fn members(group: Group) -> List<Int> {
  var pieces = List<Int>()
  each_member(group, piece => pieces.push(piece))
  pieces
}

expect members(first(3) | only(51)) == [0, 1, 2, 51]
