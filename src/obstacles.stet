// Says which pieces would run into which along one axis, and finds the groups that are left free.
import ./group { Group, includes, splits }

// `ahead` has the pieces that a piece would run into, and `behind` has those that would run into
// it.
pub type Obstacles { ahead: [Group; 64] = [0; 64], behind: [Group; 64] = [0; 64] }
  claim every piece in 0..64 {
    every obstacle in 0..64 {
      has_bit(@ahead[piece], obstacle) == has_bit(@behind[obstacle], piece)
    }
  }

pub spec fn Obstacles.has(self, piece: Int, obstacle: Int) -> Bool {
  0 <= piece < 64 and has_bit(@ahead[piece], obstacle)
}

// Nothing in the group would run into a piece that's outside it.
pub spec fn Obstacles.lets_go(self, moving: Group) -> Bool { is_closed(@ahead, moving) }

pub spec fn Obstacles.hold_together(self, pieces: Group) -> Bool {
  every moving: Group {
    if @lets_go(moving) { includes(moving, pieces) or includes(~moving, pieces) }
  }
}

pub spec fn Obstacles.are_within(self, cluster: Group) -> Bool {
  is_closed(@ahead, cluster) and is_closed(@behind, cluster)
}

spec fn is_closed(links: [Group; 64], pieces: Group) -> Bool {
  every piece in 0..64 {
    every other in 0..64 {
      if has_bit(pieces, piece) and has_bit(links[piece], other) { has_bit(pieces, other) }
    }
  }
}

pub fn Obstacles.new() -> Obstacles {
  claim every a in 0..64 {
    every b in 0..64 { not result.has(a, b) }
  }

  Obstacles {}
}

// It has no branch, since the condition is often hard to predict.
pub inline fn Obstacles.add_if(edit self, is_so: Bool, piece: Int, obstacle: Int) {
  claim every a in 0..64 {
    every b in 0..64 {
      @has(a, b) == ((old self).has(a, b) or (is_so and a == piece and b == obstacle))
    }
  }

  @ahead[piece] |= u64(is_so) << obstacle
  @behind[obstacle] |= u64(is_so) << piece
}

// Adds a piece to `known`, along with all that its links lead to. The links of the pieces that are
// already known aren't followed again.
inline fn spread(links: [Group; 64], piece: Int, known: Group) -> Group {
  claim includes(result, known), has_bit(result, piece)
  claim if is_closed(links, known) { is_closed(links, result) }
  claim is_forced(links, piece, known, result)

  var reached = known | group.only(piece), waiting = group.only(piece)
  while waiting != 0 {
    invariant includes(reached, known), has_bit(reached, piece), includes(reached, waiting)
    invariant every a in 0..64 {
      every b in 0..64 {
        if has_bit(reached, a) and has_bit(links[a], b) {
          has_bit(reached, b) or has_bit(waiting, a) or has_bit(known, a)
        }
      }
    }

    fresh = links[waiting.trailing_zeros()] & ~reached
    reached |= fresh
    waiting = (waiting & (waiting - 1)) | fresh
  }

  reached
}

// Any closed set that has the piece, and all that was known, has all that was reached.
spec fn is_forced(links: [Group; 64], piece: Int, known: Group, reached: Group) -> Bool {
  every pieces: Group {
    if is_closed(links, pieces) and has_bit(pieces, piece) and includes(pieces, known) {
      includes(pieces, reached)
    }
  }
}

// Returns the piece, with all that it would push along.
pub inline fn Obstacles.pushed_by(self, piece: Int) -> Group { spread(@ahead, piece, 0) }

// Returns the piece, with all that would push it along.
pub inline fn Obstacles.pushing(self, piece: Int) -> Group { spread(@behind, piece, 0) }

// Returns the pieces that this one would run into, and that would run into it, through any others.
pub inline fn Obstacles.cycle_through(self, piece: Int) -> Group {
  claim has_bit(result, piece), @hold_together(result)

  cycle = spread(@ahead, piece, 0) & spread(@behind, piece, 0)
  prove every moving: Group {
    if @lets_go(moving) { includes(moving, cycle) or includes(~moving, cycle) }
  } by {
    others_are_held(self, moving)
  }

  cycle
}

// Returns the piece, if it would run into nothing, or else the rest if nothing would run into it.
pub inline fn Obstacles.lone_group(self, cluster: Group, piece: Int) -> Group? {
  proved require @are_within(cluster)
  claim if result is some(moving) { @lets_go(moving) }
  claim if result is some(moving) {
    moving == group.only(piece) or moving == cluster & ~group.only(piece)
  }

  if @ahead[piece] == 0 { return group.only(piece) }
  if @behind[piece] == 0 { cluster & ~group.only(piece) } else { none }
}

// Returns some part of the cluster that wouldn't run into the rest, if there is one.
pub inline fn Obstacles.unblocked_group(self, cluster: Group) -> Group? {
  proved require @are_within(cluster)
  claim if result is some(moving) { splits(cluster, moving) and @lets_go(moving) }
  claim if result is none {
    every moving: Group { not (splits(cluster, moving) and @lets_go(moving)) }
  }

  piece = cluster.trailing_zeros()
  pushed = spread(@ahead, piece, 0)
  if pushed != cluster { return pushed }
  pushing = spread(@behind, piece, 0)
  if pushing != cluster { return cluster & ~pushing }
  prove every moving: Group {
    if @lets_go(moving) { includes(moving, cluster) or includes(~moving, cluster) }
  } by {
    others_are_held(self, moving)
    cases has_bit(moving, piece)
  }

  prove every moving: Group {
    if splits(cluster, moving) {
      not includes(moving, cluster) and not includes(~moving, cluster)
    }
  } by {
    group.sides_have_pieces(cluster, moving)
  }

  none
}

proof fn others_are_held(obstacles: Obstacles, moving: Group) {
  claim is_closed(obstacles.ahead, moving) == is_closed(obstacles.behind, ~moving)
}

// The groups that have all of `going`, and none of `still`.
pub data Choice { going: Group = 0, still: Group = 0 }

pub spec fn Choice.allows(self, moving: Group) -> Bool {
  includes(moving, @going) and includes(~moving, @still)
}

// If a piece stays, so does whatever would run into it, and if it moves, so does whatever it would
// run into.
pub spec fn Obstacles.permit(self, cluster: Group, choice: Choice) -> Bool {
  is_closed(@ahead, choice.going)
    and is_closed(@behind, choice.still)
    and includes(cluster, choice.going)
    and includes(cluster, choice.still)
    and includes(~choice.going, choice.still)
}

// Splits a choice in two, by whether the first piece that it leaves open stays or goes. Neither can
// be a dead end, so the work goes with the number of groups and not the number of subsets.
inline fn Obstacles.branch(self, cluster: Group, choice: Choice) -> (Choice, Choice) {
  proved require @are_within(cluster), @permit(cluster, choice)
  claim @permit(cluster, result.0), @permit(cluster, result.1)
  claim every moving: Group {
    if @lets_go(moving) and choice.allows(moving) {
      result.0.allows(moving) or result.1.allows(moving)
    }
  } by {
    others_are_held(self, moving)
  }

  Choice { going, still } = choice
  piece = (cluster & ~(going | still)).trailing_zeros()
  proof others_are_held(self, going)
  proof others_are_held(self, ~still)
  (
    Choice { going, still: spread(@behind, piece, still) },
    Choice { going: spread(@ahead, piece, going), still },
  )
}

// Takes the next unblocked group from those that the choices allow.
pub fn Obstacles.next_group(self, cluster: Group, edit choices: List<Choice>) -> Group? {
  proved require @are_within(cluster), every choice in choices { @permit(cluster, choice) }
  claim every choice in choices { @permit(cluster, choice) }
  claim if result is some(moving) { splits(cluster, moving) and @lets_go(moving) }
  claim every moving: Group {
    if splits(cluster, moving) and @lets_go(moving) and any_allows(old choices, moving) {
      result is some(found) and (found == moving or any_allows(choices, moving))
    }
  }

  while choices.last() is some(choice) {
    invariant every left in choices { @permit(cluster, left) }
    invariant every moving: Group {
      if splits(cluster, moving) and @lets_go(moving) and any_allows(old choices, moving) {
        any_allows(choices, moving)
      }
    }

    _ = choices.pop()

    if choice.going | choice.still != cluster {
      (staying, going) = @branch(cluster, choice)
      choices.push(going)
      choices.push(staying)
    } else {
      prove every moving: Group {
        if includes(cluster, moving) and choice.allows(moving) { moving == choice.going }
      } by {
        group.same_members(moving, choice.going)
      }

      if choice.going != 0 and choice.still != 0 { return choice.going }
    }
  }

  none
}

pub spec fn any_allows(choices: [Choice], moving: Group) -> Bool {
  any choice in choices { choice.allows(moving) }
}
