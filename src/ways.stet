// Reads from the masks what's in each piece's way along one axis, in one position of a cluster.
import ./geometry { Axis, Point }
import ./group { Group, are_members, splits }
import ./masks { Masks, unlimited }
import ./motion { Position }
import ./obstacles { Obstacles }

// The piece can slide `room` cells before it touches the obstacle.
data Gap { piece: Int, obstacle: Int, room: Int }

// What's in the way of each piece.
pub type Ways {
  pub readonly in_line: Obstacles = Obstacles.new(),  // These are in the way at any distance.
  // These are in the way at the distance that's being tried.
  pub readonly near: Obstacles = Obstacles.new(),
  gaps: List<Gap> = [],  // These are in line, but not touching.
}

// The piece would run into the obstacle within this distance.
spec fn is_hit(position: Position, axis: Axis, piece: Int, obstacle: Int, distance: Int) -> Bool {
  any travel: Int {
    0 < travel <= distance and position.runs_into(piece, obstacle, axis, travel)
  }
}

spec fn is_gap(position: Position, axis: Axis, gap: Gap) -> Bool {
  gap.room >= 0
    and not is_hit(position, axis, gap.piece, gap.obstacle, gap.room)
    and (gap.room == unlimited or position.runs_into(gap.piece, gap.obstacle, axis, gap.room + 1))
}

// Nothing is said to be in the way that isn't.
spec fn Ways.are_real(self, position: Position, axis: Axis, distance: Int) -> Bool {
  (every gap in @gaps { gap.room != unlimited and is_gap(position, axis, gap) })
    and every a in 0..64 {
      every b in 0..64 {
        (not @in_line.has(a, b) or is_hit(position, axis, a, b, unlimited))
          and (not @near.has(a, b) or is_hit(position, axis, a, b, distance))
      }
    }
}

// If the obstacle is in the piece's way, that's been noted.
spec fn Ways.know(
  self,
  position: Position,
  axis: Axis,
  distance: Int,
  piece: Int,
  obstacle: Int,
) -> Bool {
  not is_hit(position, axis, piece, obstacle, unlimited)
    or (@in_line.has(piece, obstacle)
      and (@near.has(piece, obstacle) or any gap in @gaps {
        gap.piece == piece and gap.obstacle == obstacle and gap.room >= distance
      }))
}

// `near` and the gaps are right for a slide of this distance.
pub spec fn Ways.describe(self, position: Position, axis: Axis, distance: Int) -> Bool {
  @are_real(position, axis, distance) and every a in 0..64 {
    every b in 0..64 { @know(position, axis, distance, a, b) }
  }
}

pub fn Ways.new() -> Ways {
  claim every position: Position {
    every axis: Axis {
      if position.pieces.is_empty() { result.describe(position, axis, 1) }
    }
  }

  Ways {}
}

pub fn Ways.measure(
  edit self,
  masks: Masks,
  members: [Int],
  offsets: [Point],
  axis: Axis,
  position: ProofOnly<Position>,
) {
  proved require position == motion.position(masks.pieces, position.cluster, offsets)
  proved require are_members(members, position.cluster)
  claim @describe(position, axis, 1)

  @gaps.clear()
  (@in_line, @near) = (Obstacles.new(), Obstacles.new())
  for index, piece in members {
    invariant @are_real(position, axis, 1)
    invariant every a in members[..index] {
      every b in members[..index] { @know(position, axis, 1, a, b) }
    }

    for done, other in members[..index] {
      invariant every a in members[..index] {
        every b in members[..index] { @know(position, axis, 1, a, b) }
      }

      invariant every b in members[..done] {
        @know(position, axis, 1, piece, b) and @know(position, axis, 1, b, piece)
      }

      room = masks.room(piece, other, offsets[piece].minus(offsets[other]), axis)
      @note(Gap { piece, obstacle: other, room: room.ahead }, position, axis)
      @note(Gap { piece: other, obstacle: piece, room: room.behind }, position, axis)
    }
  }
}

inline fn Ways.note(edit self, gap: Gap, position: ProofOnly<Position>, axis: Axis) {
  proved require is_gap(position, axis, gap), @are_real(position, axis, 1)
  claim @are_real(position, axis, 1), @know(position, axis, 1, gap.piece, gap.obstacle)
  claim every a in 0..64 {
    every b in 0..64 {
      if (old self).know(position, axis, 1, a, b) { @know(position, axis, 1, a, b) }
    }
  }

  if gap.room == unlimited { return }
  @in_line.add_if(true, gap.piece, gap.obstacle)
  if gap.room == 0 { @near.add_if(true, gap.piece, gap.obstacle) } else { @gaps.push(gap) }
}

// Goes on from trying this distance to trying the next.
pub inline fn Ways.lengthen(edit self, distance: Int, position: ProofOnly<Position>, axis: Axis) {
  proved require @describe(position, axis, distance)
  claim @describe(position, axis, distance + 1)

  for done, gap in @gaps {
    invariant every a in 0..64 {
      every b in 0..64 {
        @near.has(a, b)
          == ((old @near).has(a, b) or any passed in @gaps[..done] {
            passed.piece == a and passed.obstacle == b and passed.room == distance
          })
      }
    }

    if gap.room == distance { @near.add_if(true, gap.piece, gap.obstacle) }
  }
}

pub proof fn obstacles_are_exact(ways: Ways, position: Position, axis: Axis, distance: Int) {
  require ways.describe(position, axis, distance), 0 < distance <= unlimited
  claim ways.in_line.are_within(position.cluster), ways.near.are_within(position.cluster)
  claim every moving: Group {
    ways.near.lets_go(moving) == position.can_slide(moving, axis, distance)
  }

  claim every moving: Group {
    (splits(position.cluster, moving) and ways.in_line.lets_go(moving))
      == position.frees(moving, axis)
  }

  hits_decide_slides(ways.near, position, axis, distance)
  hits_decide_slides(ways.in_line, position, axis, unlimited)
}

proof fn hits_decide_slides(obstacles: Obstacles, position: Position, axis: Axis, distance: Int) {
  require every a in 0..64 {
    every b in 0..64 {
      obstacles.has(a, b) == is_hit(position, axis, a, b, distance)
    }
  }

  require distance > 0
  claim obstacles.are_within(position.cluster)
  claim every moving: Group {
    obstacles.lets_go(moving) == position.can_slide(moving, axis, distance)
  }
}
