// Finds the groups that can slide along one axis, in one position of a cluster of pieces.
//
// Only slides in the positive direction are listed. Sliding a group the other way is the same as
// sliding the rest of the cluster this way.
import ./geometry { Axis, Point }
import ./group { Group }
import ./masks { Masks, unlimited }

// Says which pieces would run into which. `ahead` has those that a piece would run into, and
// `behind` has those that would run into it.
pub data Obstacles { ahead: [Group; 64] = [0; 64], behind: [Group; 64] = [0; 64] }

inline fn Obstacles.forget(edit self, piece: Int) {
  @ahead[piece] = 0
  @behind[piece] = 0
}

// This is `add` under a condition, without a branch.
pub inline fn Obstacles.add_if(edit self, is_so: Bool, piece: Int, obstacle: Int) {
  @ahead[piece] |= u64(is_so) << obstacle
  @behind[obstacle] |= u64(is_so) << piece
}

inline fn Obstacles.add(edit self, piece: Int, obstacle: Int) {
  @ahead[piece] |= group.only(obstacle)
  @behind[obstacle] |= group.only(piece)
}

// Adds a piece to `known`, along with all that its links lead to. The links of the pieces that are
// already known aren't followed again.
inline fn spread(links: [Group; 64], piece: Int, known: Group) -> Group {
  var reached = known | group.only(piece), waiting = group.only(piece)
  while waiting != 0 {
    fresh = links[waiting.trailing_zeros()] & ~reached
    reached |= fresh
    waiting = (waiting & (waiting - 1)) | fresh
  }

  reached
}

// Returns the pieces that this one would run into, and that would run into it, through any others.
pub inline fn Obstacles.cycle_through(self, piece: Int) -> Group {
  spread(@ahead, piece, 0) & spread(@behind, piece, 0)
}

// Returns some part of the cluster that wouldn't run into the rest, if there is one.
inline fn Obstacles.unblocked_group(self, cluster: Group) -> Group? {
  piece = cluster.trailing_zeros()
  pushed = spread(@ahead, piece, 0)
  if pushed != cluster { return pushed }
  pushing = spread(@behind, piece, 0)
  if pushing != cluster { cluster & ~pushing } else { none }
}

// Visits every such part that has all of `moving` and none of `still`. If a piece stays, so does
// whatever would run into it, and if it moves, so does whatever it would run into. Neither choice
// can be a dead end, so the work goes with the number of groups and not the number of subsets.
fn Obstacles.each_unblocked_group<E>(
  self,
  cluster: Group,
  moving: Group,
  still: Group,
  visit: fn(Group) fails E,
) {
  var going = moving
  while (going | still) != cluster {
    piece = (cluster & ~(going | still)).trailing_zeros()
    @each_unblocked_group(cluster, going, spread(@behind, piece, still), visit)
    going = spread(@ahead, piece, going)
  }

  if going != 0 and still != 0 { visit(going) }
}

// The piece can slide `room` cells before it touches the obstacle.
data Gap { piece: Int, obstacle: Int, room: Int }

// One Survey is used for position after position, so that it needn't allocate.
pub type Survey {
  cluster: Group,
  members: List<Int>,
  in_line: Obstacles = Obstacles {},  // These are in the way at any distance.
  near: Obstacles = Obstacles {},     // These are in the way at the distance that's being tried.
  gaps: List<Gap> = [],               // These are in line, but not touching.
}

pub fn Survey.new(cluster: Group) -> Survey {
  members = group.members(cluster)
  Survey { cluster, members }
}

// `offsets` says how far each of the puzzle's pieces is from where it was drawn.
pub fn Survey.measure(edit self, masks: Masks, offsets: [Point], axis: Axis) {
  @gaps.clear()
  for index in 0..@members.size {
    piece = @members[index]
    @in_line.forget(piece)
    @near.forget(piece)
    for earlier in 0..index {
      other = @members[earlier]
      room = masks.room(piece, other, offsets[piece].minus(offsets[other]), axis)
      @note(Gap { piece, obstacle: other, room: room.ahead })
      @note(Gap { piece: other, obstacle: piece, room: room.behind })
    }
  }
}

inline fn Survey.note(edit self, gap: Gap) {
  if gap.room == unlimited { return }
  @in_line.add(gap.piece, gap.obstacle)
  if gap.room == 0 { @near.add(gap.piece, gap.obstacle) } else { @gaps.push(gap) }
}

// Returns a group that could slide on forever. If it can, it leaves a single piece on one side.
pub fn Survey.free_group(self) -> Group? {
  some_group = try @in_line.unblocked_group(@cluster)
  for piece in @members {
    if @in_line.ahead[piece] == 0 { return group.only(piece) }
    if @in_line.behind[piece] == 0 { return @cluster & ~group.only(piece) }
  }

  some_group
}

// Visits each group with each distance that it can slide, shortest first. There mustn't be a free
// group, whose slides would never end. This uses up the measurement.
pub inline fn Survey.each_slide<E>(edit self, visit: fn(Group, Int) fails E) {
  var distance = 1
  while @near.unblocked_group(@cluster) is not none {
    @near.each_unblocked_group(@cluster, 0, 0, moving => visit(moving, distance))
    for gap in @gaps {
      if gap.room == distance { @near.add(gap.piece, gap.obstacle) }
    }

    distance += 1
  }
}

// Visits each group that can slide one cell, and whose pieces all push each other. Any slide can be
// made from these, by moving the groups in front first.
pub fn Survey.each_step<E>(self, visit: fn(Group) fails E) {
  for piece in @members {
    moving = spread(@near.ahead, piece, 0)
    is_first = moving.trailing_zeros() == piece
    if is_first and moving != @cluster and @near.cycle_through(piece) == moving { visit(moving) }
  }
}
