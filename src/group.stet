// A set of a puzzle's pieces, with bit i for piece i.
pub type Group = u64

pub spec fn includes(whole: Group, part: Group) -> Bool {
  every piece in 0..64 {
    if has_bit(part, piece) { has_bit(whole, piece) }
  }
}

// The group has some of the cluster's pieces but not all, and has no others.
pub spec fn splits(cluster: Group, group: Group) -> Bool {
  includes(cluster, group) and group != 0 and group != cluster
}

pub proof fn sides_have_pieces(cluster: Group, group: Group) {
  claim if splits(cluster, group) {
    has_bit(group, group.trailing_zeros())
      and has_bit(cluster & ~group, (cluster & ~group).trailing_zeros())
  }
}

pub proof fn same_members(first: Group, second: Group) {
  claim if includes(first, second) and includes(second, first) { first == second } by bits
}

pub inline fn only(piece: Int) -> Group {
  require 0 <= piece < 64
  claim every other in 0..64 { has_bit(result, other) == (other == piece) }

  u64(1) << piece
}

// Returns the pieces from 0 to count - 1.
pub inline fn first(count: Int) -> Group {
  claim every piece in 0..64 { has_bit(result, piece) == (piece < count) }

  only(count) - 1
}

// Removes the lowest member, and returns it.
pub inline fn take_first(edit group: Group) -> Int {
  proved require group != 0
  claim has_bit(old group, result)
  claim every piece in 0..64 {
    has_bit(group, piece) == (has_bit(old group, piece) and piece != result)
  }

  piece = group.trailing_zeros()
  group &= group - 1
  piece
}

pub inline fn each_member(group: Group, visit: fn(Int)) {
  var left = group
  while left != 0 {
    visit(left.trailing_zeros())
    left &= left - 1
  }
}

pub spec fn are_members(members: [Int], cluster: Group) -> Bool {
  (every piece in members { has_bit(cluster, piece) }) and every piece in 0..64 {
    if has_bit(cluster, piece) { members.has(piece) }
  }
}

// Returns the pieces in rising order.
pub fn members(group: Group) -> List<Int> {
  claim are_members(result, group), result.size <= 64

  var pieces = List<Int>()
  pieces.reserve(group.count_ones())
  for piece in 0..group.bit_width() {
    if group & only(piece) != 0 { pieces.push(piece) }
  }

  pieces
}

expect members(first(3) | only(51)) == [0, 1, 2, 51]
