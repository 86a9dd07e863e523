// What's in the way along one axis, in each position of a batch.
//
// The claims here go one way: whatever is said to be in the way really is. So no slide and no exit
// is missed. A slide that was made up would be caught by the check of the steps.
import ./contacts { horizon }
import ./geometry { Axis }
import ./group { Group, includes }
import ./lanes { Lanes, lane_count }
import ./motion { Position }
import ./puzzle { max_pieces }

part proofs/hits

// The most groups that are listed for one axis.
const max_groups = 1 << 12

// There are too many slides, or they're too long. A Scout has to list them.
pub data TooLoose {}

// Some clumps that can move in these lanes, and the pieces that they're made of.
pub data Party { lanes: Lanes = Lanes {}, clumps: u64 = 0, pieces: Group = 0 }

// A clump is a set of pieces that are held together on this axis in every lane, and the clumps are
// in the order of their lowest pieces.
pub data Hits {
  axis: Axis,
  positions: ProofOnly<List<Position>> = proof_only([]),  // These are by lane.
  clumps: List<Group> = [],
  clump_of: [u8; 64] = [0; 64],  // This is by piece.

  // There's a square table for each distance up to the furthest. Row a and column b have the lanes
  // where clump a would hit clump b after that distance. Table 0 has those where it ever would.
  tables: List<Lanes> = [],
}

// What a table's entries are about.
pub spec data View { positions: List<Position>, axis: Axis, clumps: List<Group> }

pub spec fn Hits.view(self) -> View { View { positions: @positions, axis: @axis, clumps: @clumps } }

pub spec fn Hits.are_true(self) -> Bool {
  are_clumps(@view()) and are_true_from(0, @tables, @view())
}

// Each piece is in a clump, and no slide splits one.
pub spec fn are_clumps(view: View) -> Bool {
  view.positions.size <= lane_count and every here in view.positions {
    (every clump in view.clumps { is_rigid(here, view.axis, clump) }) and every piece in 0..64 {
      if has_bit(here.cluster, piece) {
        any clump in view.clumps { has_bit(clump, piece) }
      }
    }
  }
}

pub spec fn is_rigid(here: Position, axis: Axis, clump: Group) -> Bool {
  opaque

  every moving: Group {
    if here.can_slide(moving, axis, 1) { includes(moving, clump) or includes(~moving, clump) }
  }
}

// In this lane, clump a can't go as far as the table is for without taking clump b along.
pub spec fn drags(view: View, lane: Int, table: Int, a: Int, b: Int) -> Bool {
  opaque

  not 0 <= lane < view.positions.size or every moving: Group {
    if can_go(view, lane, moving, reach_of(table)) and goes(view, moving, a) {
      goes(view, moving, b)
    }
  }
}

// The table at the horizon also has all that's beyond it.
pub spec fn reach_of(table: Int) -> Int {
  if 0 < table < horizon { table } else { Int.max_value() }
}

pub spec fn can_go(view: View, lane: Int, moving: Group, distance: Int) -> Bool {
  0 <= lane < view.positions.size and view.positions[lane].can_slide(moving, view.axis, distance)
}

pub spec fn goes(view: View, moving: Group, clump: Int) -> Bool {
  0 <= clump < view.clumps.size and includes(moving, view.clumps[clump])
}

pub spec fn all_drag(view: View, lanes: Lanes, table: Int, a: Int, b: Int) -> Bool {
  every lane in 0..lane_count {
    if lanes.holds(lane) { drags(view, lane, table, a, b) }
  }
}

pub spec fn cell_of(side: Int, table: Int, a: Int, b: Int) -> Int { (table * side + a) * side + b }

// Whichever table, row and column this index is in, the lanes are true of them.
pub spec fn is_true_at(index: Int, lanes: Lanes, view: View, first_table: Int) -> Bool {
  opaque

  side = view.clumps.size
  every table: Size {
    every a in 0..side {
      every b in 0..side {
        if table >= first_table and cell_of(side, table, a, b) == index {
          all_drag(view, lanes, table, a, b)
        }
      }
    }
  }
}

pub spec fn are_true_from(first_table: Int, tables: [Lanes], view: View) -> Bool {
  every index, lanes in tables { is_true_at(index, lanes, view, first_table) }
}

inline fn entry(
  tables: [Lanes],
  side: Size,
  table: Size,
  a: Size,
  b: Size,
  view: ProofOnly<View>,
) -> Lanes {
  proved require are_true_from(0, tables, view), side == view.clumps.size, a < side, b < side
  claim all_drag(view, result, table, a, b)

  tables[(table * side + a) * side + b]
}

// Fills table 0 from the others.
pub simd fn Hits.sum_up(edit self) {
  proved require are_true_from(1, @tables, @view())
  claim are_true_from(0, @tables, @view())

  spec view = @view()
  side = @clumps.size
  edit tables = @tables[..]
  for a in 0..side {
    for b in 0..side {
      invariant is_summed_before(a * side + b, tables, view)

      var ever = Lanes {}, at = (side + a) * side + b
      spec var table = 1
      while at < tables.size {
        invariant 1 <= table <= at, at == cell_of(side, table, a, b), all_drag(view, ever, 0, a, b)

        proof dragging_goes_on(view, tables[at], table, a, b)
        ever.add(tables[at])
        at += side * side
        spec table += 1
      }

      proof true_entry_is_stored(ever, view, 0, 0, a, b)
      proof true_from_here_on(a * side + b, ever, view)
      tables[a * side + b] = ever
    }
  }

  proof all_is_summed(tables, view)
}

// Returns the lanes where a group could slide on forever. Those are the ones where the first clump
// wouldn't push all the others along, or wouldn't be pushed by them all.
pub simd fn Hits.open_lanes(self, lanes: Lanes) -> Lanes {
  proved require @are_true()
  claim every lane, here in @positions {
    if lanes.holds(lane) and not result.holds(lane) {
      every moving: Group { not here.frees(moving, @axis) }
    }
  }

  (side, ever) = (@clumps.size, @tables[..])
  view: ProofOnly<View> = proof_only(@view())
  var pushed = [Lanes {}; max_pieces], pushing = [Lanes {}; max_pieces]
  (pushed[0], pushing[0]) = (lanes, lanes)
  loop {
    invariant every c in 0..max_pieces {
      all_drag(view, pushed[c], 0, 0, c) and all_drag(view, pushing[c], 0, c, 0)
    }

    var shut = lanes, gained = Lanes {}
    for a in 1..side {
      var is_pushed = pushed[a], is_pushing = pushing[a]
      for b in 0..side {
        invariant all_drag(view, is_pushed, 0, 0, a), all_drag(view, is_pushing, 0, a, 0)

        (inward, outward) = (entry(ever, side, 0, b, a, view), entry(ever, side, 0, a, b, view))
        is_pushed.add(pushed[b].both(inward))
        is_pushing.add(pushing[b].both(outward))
        proof dragging_is_transitive(view, 0, 0, b, a)
        proof dragging_is_transitive(view, 0, a, b, 0)
      }

      gained.add(is_pushed.without(pushed[a]).either(is_pushing.without(pushing[a])))
      (pushed[a], pushing[a]) = (is_pushed, is_pushing)
      shut = shut.both(is_pushed).both(is_pushing)
    }

    open = lanes.without(shut)
    proof tied_lanes_are_shut(view, shut)
    if open.is_empty() or gained.is_empty() { return open }
  }
}

pub simd fn Hits.lanes_with_free_piece(self, lanes: Lanes) -> Lanes {
  (side, ever) = (@clumps.size, @table(0))
  var free = Lanes {}
  for a, clump in @clumps {
    if clump.count_ones() != 1 { continue }
    var ahead = Lanes {}, behind = Lanes {}
    for b in 0..side {
      ahead.add(ever[a * side + b])
      behind.add(ever[b * side + a])
    }

    free.add(lanes.without(ahead.both(behind)))
  }

  free
}

inline fn Hits.table(self, distance: Size) -> [Lanes] {
  @tables.chunk(distance, @clumps.size * @clumps.size)
}

// Makes table 1 say which clumps push which, directly or through others.
pub simd fn Hits.follow_pushes(edit self) {
  proved require @are_true()
  claim @are_true(), @view() == (old self).view()

  side = @clumps.size
  view: ProofOnly<View> = proof_only(@view())
  edit tables = @tables[..]
  for via in 0..side {
    for a in 0..side {
      reaches = entry(tables, side, 1, a, via, view)
      if reaches.is_empty() { continue }
      for b in 0..side {
        onward = entry(tables, side, 1, via, b, view).both(reaches)
        pushes = entry(tables, side, 1, a, b, view).either(onward)
        proof dragging_is_transitive(view, 1, a, via, b)
        proof true_entry_is_stored(pushes, view, 0, 1, a, b)
        tables[(side + a) * side + b] = pushes
      }
    }
  }
}

pub inline fn Hits.lanes_where_inseparable(self, party: Party) -> Lanes {
  (side, pushes, first) = (@clumps.size, @table(1), party.clumps.trailing_zeros())
  var lanes = party.lanes
  group.each_member(party.clumps & ~group.only(first), other => {
    lanes = lanes.both(pushes[first * side + other]).both(pushes[other * side + first])
  })

  lanes
}

// The party is this group's in this lane, as far as the first `count` clumps go.
pub spec fn is_party_of(party: Party, view: View, lane: Int, moving: Group, count: Int) -> Bool {
  party.lanes.holds(lane)
    and includes(moving, party.pieces)
    and count <= 64
    and every clump in 0..64 {
      is_going = clump < count and goes(view, moving, clump)
      has_bit(party.clumps, clump) == is_going
        and (not is_going or includes(party.pieces, view.clumps[clump]))
    }
}

pub spec fn has_party(parties: [Party], view: View, lane: Int, moving: Group, count: Int) -> Bool {
  any party in parties { is_party_of(party, view, lane, moving, count) }
}

// Each group that can slide this far, in any of the lanes, has a party.
pub spec fn has_all_parties(parties: [Party], view: View, lanes: Lanes, distance: Int) -> Bool {
  every lane, here in view.positions {
    every moving: Group {
      if lanes.holds(lane)
          and group.splits(here.cluster, moving)
          and can_go(view, lane, moving, distance) {
        has_party(parties, view, lane, moving, view.clumps.size)
      }
    }
  }
}

// The lanes where a clump has to go, and those where it has to stay.
data Demand { go: Lanes = Lanes {}, stay: Lanes = Lanes {} }

// Lists the groups that can slide one cell, and returns how many there are. Each clump in turn
// stays or goes, in the lanes where that agrees with the choices before it.
pub simd fn Hits.list_parties(
  self,
  cluster: Group,
  lanes: Lanes,
  edit parties: List<Party>,
  edit spare: List<Party>,
) -> Size {
  proved require @are_true(), every here in @positions { here.cluster == cluster }
  claim if succeeds {
    result <= parties.size and has_all_parties(parties[..result], @view(), lanes, 1)
  }

  view: ProofOnly<View> = proof_only(@view())
  if lanes.is_empty() { return 0 }
  parties.grow_to(1, Party {})
  parties[0] = Party { lanes }
  var demands = [[Demand {}; 2]; max_pieces]  // These are by earlier clump, and by whether it goes.
  var count: Size = 1

  for clump, pieces in @clumps {
    if count > max_groups { fail TooLoose {} }
    for earlier in 0..clump {
      invariant are_demands(demands, view, clump, earlier)

      demands[earlier][0] = Demand { stay: entry(@tables, @clumps.size, 1, clump, earlier, view) }
      demands[earlier][1] = Demand { go: entry(@tables, @clumps.size, 1, earlier, clump, view) }
    }

    spare.grow_to(2 * count, Party {})
    count =
      split_parties(parties[..count], clump, pieces, demands, edit spare, view, proof_only(lanes))
    swap(edit parties, edit spare)
  }

  if count < 2 or parties[0].pieces != 0 or parties[count - 1].pieces != cluster {
    panic("in the first party nothing moves, and in the last everything does")
  }

  proof ends_are_no_slides(parties[..count], view, lanes, cluster)
  parties.copy_items(1, 0, count - 2)
  count - 2
}

// Gives each party's choices for one more clump, and returns how many parties that makes.
inline fn split_parties(
  parties: [Party],
  clump: Size,
  pieces: Group,
  demands: [[Demand; 2]; max_pieces],
  edit next: [Party],
  view: ProofOnly<View>,
  lanes: ProofOnly<Lanes>,
) -> Size {
  proved require clump < view.clumps.size,
    pieces == view.clumps[clump],
    are_demands(demands, view, clump, clump)
  proved require has_choices(parties, view, lanes, clump)
  claim result <= next.size, has_choices(next[..result], view, lanes, clump + 1)

  var count: Size = 0
  for done, party in parties {
    var must_go = Lanes {}, must_stay = Lanes {}
    for earlier in 0..clump {
      invariant is_demanded(Demand { go: must_go, stay: must_stay }, party, view, clump)

      demand = demands[earlier][Int((party.clumps >> earlier) & 1)]
      proof demand_binds_party(demands, party, view, clump, earlier)
      must_go.add(demand.go)
      must_stay.add(demand.stay)
    }

    staying = Party { ..party, lanes: party.lanes.without(must_go) }
    going = Party {
      lanes: party.lanes.without(must_stay),
      clumps: party.clumps | group.only(clump),
      pieces: party.pieces | pieces,
    }

    prove every lane in 0..lane_count {
      every moving: Group {
        if can_go(view, lane, moving, 1) and is_party_of(party, view, lane, moving, clump) {
          is_party_of(
            if goes(view, moving, clump) { going } else { staying },
            view,
            lane,
            moving,
            clump + 1,
          )
        }
      }
    }

    spec before = next[..count]
    keep(staying, edit next, edit count)
    keep(going, edit next, edit count)
    proof one_more_carries_on(
      parties[..done],
      party,
      before,
      next[..count],
      [staying, going],
      view,
      1,
      clump,
      clump + 1,
    )
  }

  count
}

// Adds the party to the first `count`, unless it has no lanes. It has no branch.
inline fn keep(party: Party, edit parties: [Party], edit count: Size) {
  claim old count <= count <= old count + 1, count <= parties.size
  claim every i in 0..parties.size { i == old count or parties[i] == (old parties)[i] }
  claim parties[old count] == party, if party.lanes.meets(party.lanes) { count > old count }

  parties[count] = party
  count += Int(not party.lanes.is_empty())
}

// Narrows parties that can slide one cell less than the distance to those that can go all of it.
pub simd fn Hits.keep_unblocked(
  self,
  edit parties: [Party],
  distance: Size,
  lanes: ProofOnly<Lanes>,
) -> Size {
  proved require @are_true(),
    1 < distance < horizon,
    has_all_parties(parties, @view(), lanes, distance - 1)
  claim result <= parties.size, has_all_parties(parties[..result], @view(), lanes, distance)

  view: ProofOnly<View> = proof_only(@view())
  side = @clumps.size
  var count: Size = 0
  for index in 0..parties.size {
    invariant count <= index, every i in index..parties.size { parties[i] == (old parties)[i] }
    invariant carry_on((old parties)[..index], parties[..count], view, distance, side, side)

    party = parties[index]
    narrowed = Party { ..party, lanes: party.lanes.without(@blocked_lanes(party, distance)) }
    keep(narrowed, edit parties, edit count)
  }

  count
}

inline fn Hits.blocked_lanes(self, party: Party, distance: Size) -> Lanes {
  proved require @are_true(), 0 < distance < horizon
  claim is_blocked(party, result, @view(), distance)

  view: ProofOnly<View> = proof_only(@view())
  (side, all) = (@clumps.size, group.first(@clumps.size))
  var blocked = Lanes {}, going = party.clumps & all
  while going != 0 {
    invariant includes(party.clumps & all, going), is_blocked(party, blocked, view, distance)

    a = group.take_first(edit going)
    var still = all & ~party.clumps
    while still != 0 {
      invariant includes(all & ~party.clumps, still), is_blocked(party, blocked, view, distance)

      b = group.take_first(edit still)
      hit = entry(@tables, side, distance, a, b, view)
      proof hit_blocks_party(party, hit, view, distance, a, b)
      blocked.add(hit)
    }
  }

  blocked
}

pub proof fn party_has_its_group(party: Party, view: View, lane: Int, moving: Group) {
  require are_clumps(view),
    can_go(view, lane, moving, 1),
    includes(view.positions[lane].cluster, moving)
  require is_party_of(party, view, lane, moving, view.clumps.size)
  claim party.pieces == moving

  prove every piece in 0..64 {
    if has_bit(moving, piece) { has_bit(party.pieces, piece) }
  } by {
    piece_goes_with_clump(view, lane, moving, piece)
  }
}

// If a piece of one clump runs into a piece of another, the first drags the second.
pub proof fn hit_drags(
  view: View,
  lane: Int,
  table: u8,
  a: Int,
  b: Int,
  piece: Int,
  obstacle: Int,
) {
  require are_clumps(view), 0 <= lane < view.positions.size, table > 0
  require 0 <= a < view.clumps.size,
    has_bit(view.clumps[a], piece),
    0 <= b < view.clumps.size,
    has_bit(view.clumps[b], obstacle)
  require contacts.is_hit_after(table, view.positions[lane], piece, obstacle, view.axis)
  claim drags(view, lane, table, a, b)

  here = view.positions[lane]
  unfold is_rigid(here, view.axis, view.clumps[b])
  prove every moving: Group {
    if can_go(view, lane, moving, reach_of(table)) and goes(view, moving, a) {
      goes(view, moving, b)
    }
  }
}

pub proof fn entry_is_true(
  lanes: Lanes,
  view: View,
  first_table: Int,
  table: Size,
  a: Int,
  b: Int,
) {
  spec index = cell_of(view.clumps.size, table, a, b)

  require table >= first_table, 0 <= a < view.clumps.size, 0 <= b < view.clumps.size

  claim if is_true_at(index, lanes, view, first_table) { all_drag(view, lanes, table, a, b) }
}

pub proof fn true_entry_is_stored(
  lanes: Lanes,
  view: View,
  first_table: Int,
  table: Size,
  a: Int,
  b: Int,
) {
  spec side = view.clumps.size

  require 0 <= a < side, 0 <= b < side, table < first_table or all_drag(view, lanes, table, a, b)

  claim is_true_at(cell_of(side, table, a, b), lanes, view, first_table)
}

pub proof fn blank_entry_is_true(index: Int, view: View) {
  claim is_true_at(index, Lanes {}, view, 1)
}
