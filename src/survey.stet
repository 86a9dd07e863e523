// Finds the groups that can slide along one axis, in one position of a cluster of pieces.
//
// Only slides in the positive direction are listed. Sliding a group the other way is the same as
// sliding the rest of the cluster this way.
import ./geometry { Axis, Point }
import ./group { Group, are_members, splits }
import ./masks { Masks }
import ./motion { Position }
import ./obstacles { Choice, any_allows }
import ./ways { Ways, obstacles_are_exact }

// One Survey is used for position after position, so that it needn't allocate.
pub type Survey {
  pub readonly axis: Axis,
  pub readonly cluster: Group,
  pub readonly position: ProofOnly<Position>,  // This is the one that was last measured.
  members: List<Int>,
  ways: Ways = Ways.new(),

  // Of the groups that can slide this distance, those that these choices allow are still to be
  // listed.
  distance: Int = 1,
  choices: List<Choice> = [],
}
  claim @position.cluster == @cluster, are_members(@members, @cluster), @distance > 0
  claim @ways.describe(@position, @axis, @distance)
  claim every choice in @choices { @ways.near.permit(@cluster, choice) }

pub fn Survey.new(cluster: Group, axis: Axis) -> Survey {
  claim result.cluster == cluster, result.axis == axis

  spec empty = Position { pieces: [], cluster, offsets: [] }
  Survey { axis, cluster, position: proof_only(empty), members: group.members(cluster) }
}

// `offsets` says how far each of the puzzle's pieces is from where it was drawn.
pub fn Survey.measure(edit self, masks: Masks, offsets: [Point]) {
  claim @position == motion.position(masks.pieces, @cluster, offsets)
  claim @is_unlisted()

  @position = proof_only(motion.position(masks.pieces, @cluster, offsets))
  @ways.measure(masks, @members, offsets, @axis, @position)
  @distance = 1
  @choices.clear()
  @choices.push(Choice {})
}

// Returns a group that could slide on forever. If it can, it leaves a single piece on one side.
pub fn Survey.free_group(self) -> Group? {
  claim if result is some(moving) { @position.frees(moving, @axis) }
  claim if result is none {
    every moving: Group { not @position.frees(moving, @axis) }
  }

  proof obstacles_are_exact(@ways, @position, @axis, @distance)
  some_group = try @ways.in_line.unblocked_group(@cluster)
  proof group.sides_have_pieces(@cluster, some_group)
  for piece in @members {
    if @ways.in_line.lone_group(@cluster, piece) is some(moving) { return moving }
  }

  some_group
}

// The listing hasn't got past this slide.
pub spec fn Survey.is_ahead(self, moving: Group, distance: Int) -> Bool {
  distance > @distance or (distance == @distance and any_allows(@choices, moving))
}

pub spec fn Survey.is_unlisted(self) -> Bool {
  every moving: Group {
    every distance: Int {
      if distance > 0 { @is_ahead(moving, distance) }
    }
  }
}

pub spec fn Survey.is_slide(self, moving: Group, distance: Int) -> Bool {
  splits(@cluster, moving) and distance > 0 and @position.can_slide(moving, @axis, distance)
}

// Lists each group with each distance that it can slide, shortest first. There mustn't be a free
// group, whose slides would never end.
pub fn Survey.next_slide(edit self) -> (Group, Int)? {
  // It lists only real slides, and passes over none.
  claim if result is some((moving, distance)) { @is_slide(moving, distance) }
  claim every moving: Group {
    every distance: Int {
      if @is_slide(moving, distance) and (old self).is_ahead(moving, distance) {
        result is some(slide) and (slide == (moving, distance) or @is_ahead(moving, distance))
      }
    }
  }

  loop {
    invariant @distance > 0, @ways.describe(@position, @axis, @distance)
    invariant every choice in @choices { @ways.near.permit(@cluster, choice) }
    invariant every moving: Group {
      every distance: Int {
        if splits(@cluster, moving)
            and @position.can_slide(moving, @axis, distance)
            and (old self).is_ahead(moving, distance) {
          distance > @distance or (distance == @distance and any_allows(@choices, moving))
        }
      }
    }

    proof obstacles_are_exact(@ways, @position, @axis, @distance)
    if @ways.near.next_group(@cluster, edit @choices) is some(moving) { return (moving, @distance) }
    @ways.lengthen(@distance, @position, @axis)
    @distance += 1
    proof obstacles_are_exact(@ways, @position, @axis, @distance)
    if @ways.near.unblocked_group(@cluster) is none { return none }
    @choices.push(Choice {})
    prove every moving: Group { @choices[@choices.size - 1].allows(moving) }
  }
}

// Visits each group that can slide one cell, and whose pieces all push each other. Any slide can be
// made from these, by moving the groups in front first.
pub fn Survey.each_step<E>(self, visit: fn(Group) fails E) {
  for piece in @members {
    moving = @ways.near.pushed_by(piece)
    is_first = moving.trailing_zeros() == piece
    if is_first and moving != @cluster and @ways.near.cycle_through(piece) == moving {
      visit(moving)
    }
  }
}
