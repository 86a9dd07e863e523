// A cluster is locked if it's joined up by small parts that are each locked by themselves.
part of referee

// Searches of two and three pieces go this far, to see whether they come apart at once.
const pair_at_a_glance = 1000
const three_at_a_glance = 10_000

// A search of three pieces may do this much work, which is halved each time that one runs out of
// it. src/ration.stet has the rates.
const work_for_three = 2_000_000_000

// Two pieces that are locked by themselves, and how many positions they have.
pub data LockedPair { pieces: Group, positions: big.Integer } where positions.sign() == 1

// A cluster that locked pairs and threes join. It's named by its first locked pair. `visited` adds
// up the positions of all the small searches.
pub data Knot { pair: LockedPair, visited: big.Integer }

spec fn is_pair_of(cluster: Group, pair: Group) -> Bool {
  includes(cluster, pair) and pair.count_ones() == 2
}

// The cluster is locked, and so is this pair of its pieces, even when the two are alone.
pub spec fn is_knot(puzzle: Puzzle, cluster: Group, pair: Group) -> Bool {
  is_pair_of(cluster, pair)
    and as_drawn(puzzle.pieces, pair).is_locked()
    and as_drawn(puzzle.pieces, cluster).is_locked()
}

// Says whether each piece might be in a locked pair or three, as it is if the cluster is a knot or
// has a cage. It's quick, and is wrong only by saying yes. It doesn't ask whether a three's pair is
// locked, since a glance at that can cost more than the one that it would save.
fn Referee.may_have_cage_or_be_knot(edit self, cluster: Group, offsets: [Point]) -> Bool {
  pairs = @hemmed_pairs(cluster)
  if pairs.is_empty() { return false }
  var scout = Scout.new(cluster)
  if scout.examine(@masks, offsets) is not none { return false }
  group.members(cluster).all(piece => {
    own = group.only(piece)
    pairs.any(pair => pair & own != 0 and @may_be_locked(pair))
      or pairs.any(pair => pair & own == 0 and pair | own != cluster and @may_be_locked(pair | own))
  })
}

// Glances at a pair or a three, unless that has been done.
fn Referee.may_be_locked(edit self, small: Group) -> Bool {
  if not @glances.has(small) {
    limit = if small.count_ones() == 2 { pair_at_a_glance } else { three_at_a_glance }
    @glances[small] = @search(small, min(limit, @terms.max_positions))
  }

  @glances[small].outcome is not :opens(_, _)
}

// Each search has the whole limit.
fn Referee.find_knot(self, cluster: Group, max_positions: Int) -> Knot? {
  claim if result is some(knot) { is_knot(@puzzle, cluster, knot.pair.pieces) }

  spec pieces = @puzzle.pieces
  var parts = List<Group>(), pairs = List<LockedPair>(), visited = big.Integer.from_int(0)
  for two in @hemmed_pairs(cluster) {
    invariant every pair in pairs {
      is_pair_of(cluster, pair.pieces) and as_drawn(pieces, pair.pieces).is_locked()
    }

    if parts.has(cluster) { break }
    finding = @search(two, max_positions)
    visited = visited.add(finding.positions)
    if finding.outcome is not :locked { continue }
    pairs.push(LockedPair { pieces: two, positions: finding.positions })
    join(edit parts, two, proof_only(pieces))
  }

  // A pair that can hardly move is the quickest to search with a third piece.
  tightest = pairs.sorted_by(pair => as_limit(pair.positions))
  var work = work_for_three
  for piece in group.members(cluster) {
    invariant are_locked(pieces, parts)

    for pair in tightest {
      // If the three are the whole cluster, their search is the one that this stands in for.
      three = pair.pieces | group.only(piece)
      if three == cluster or are_in_one(parts, three) { continue }
      finding = @search(three, max_positions, work)
      visited = visited.add(finding.positions)
      if finding.outcome is :locked { join(edit parts, three, proof_only(pieces)) }
      if finding.outcome is :cut_short(:work) { work /= 2 }
    }

    if not are_in_one(parts, group.only(piece)) { return none }
  }

  if parts.has(cluster) { Knot { pair: pairs[0], visited } } else { none }
}

// Returns the pairs that can't be pulled straight apart, in letter order.
fn Referee.hemmed_pairs(self, cluster: Group) -> List<Group> {
  claim every pair in result { is_pair_of(cluster, pair) }

  var pairs = List<Group>()
  members = group.members(cluster)
  for first in members {
    invariant every pair in pairs { is_pair_of(cluster, pair) }

    for second in members {
      if second > first and @is_hemmed_in(second, first) { pairs.push(pair_of(first, second)) }
    }
  }

  pairs
}

fn pair_of(first: Int, second: Int) -> Group {
  require 0 <= first < second < 64
  claim result.count_ones() == 2
  claim every piece in 0..64 {
    has_bit(result, piece) == (piece == first or piece == second)
  }

  group.only(first) | group.only(second)
}

fn Referee.is_hemmed_in(self, piece: Int, other: Int) -> Bool {
  Axis.all.all(axis => {
    room = @masks.room(piece, other, geometry.origin, axis)
    room.ahead != masks.unlimited and room.behind != masks.unlimited
  })
}

spec fn are_locked(pieces: [Piece], parts: [Group]) -> Bool {
  every part in parts { as_drawn(pieces, part).is_locked() }
}

fn are_in_one(parts: [Group], some_pieces: Group) -> Bool {
  parts.any(part => part & some_pieces == some_pieces)
}

// Makes one part of a small locked one and all that it overlaps.
fn join(edit parts: List<Group>, small: Group, pieces: ProofOnly<List<Piece>>) {
  proved require are_locked(pieces, parts), as_drawn(pieces, small).is_locked()
  claim are_locked(pieces, parts)

  var joined = small
  for part in parts {
    if part & joined == 0 { continue }
    proof overlapping_parts_are_locked(pieces, part, joined)
    joined |= part
  }

  parts.retain(part => part & joined == 0)
  parts.push(joined)
}
