part of hits

proof fn dragging_goes_on(view: View, lanes: Lanes, table: Int, a: Int, b: Int) {
  require all_drag(view, lanes, table, a, b)
  claim all_drag(view, lanes, 0, a, b)
}

proof fn dragging_is_transitive(view: View, table: Int, a: Int, b: Int, c: Int) {
  claim every lane in 0..lane_count {
    if drags(view, lane, table, a, b) and drags(view, lane, table, b, c) {
      drags(view, lane, table, a, c)
    }
  }
}

spec fn is_summed_before(end: Int, tables: [Lanes], view: View) -> Bool {
  are_true_from(1, tables, view) and every index, lanes in tables {
    if index < end { is_true_at(index, lanes, view, 0) }
  }
}

proof fn true_from_here_on(index: Int, lanes: Lanes, view: View) {
  claim if is_true_at(index, lanes, view, 0) { is_true_at(index, lanes, view, 1) }
}

proof fn all_is_summed(tables: [Lanes], view: View) {
  spec side = view.clumps.size

  require is_summed_before(side * side, tables, view)

  claim are_true_from(0, tables, view)
}

proof fn piece_goes_with_clump(view: View, lane: Int, moving: Group, piece: Int) {
  require are_clumps(view), can_go(view, lane, moving, 1)
  claim if has_bit(view.positions[lane].cluster, piece) {
    any c, clump in view.clumps {
      has_bit(clump, piece) and goes(view, moving, c) == has_bit(moving, piece)
    }
  }

  prove every c, clump in view.clumps {
    if has_bit(clump, piece) { goes(view, moving, c) == has_bit(moving, piece) }
  } by {
    unfold is_rigid(view.positions[lane], view.axis, clump)
  }
}

proof fn tied_lanes_are_shut(view: View, shut: Lanes) {
  require are_clumps(view),
    every c in 1..view.clumps.size {
      all_drag(view, shut, 0, 0, c) and all_drag(view, shut, 0, c, 0)
    }

  claim every lane, here in view.positions {
    if shut.holds(lane) {
      every moving: Group { not here.frees(moving, view.axis) }
    }
  }

  prove every lane, here in view.positions {
    every moving: Group { not (shut.holds(lane) and here.frees(moving, view.axis)) }
  } by {
    prove can_go(view, lane, moving, reach_of(0)), can_go(view, lane, moving, 1)
    prove every c in 1..view.clumps.size { goes(view, moving, c) == goes(view, moving, 0) } by {
      unfold drags(view, lane, 0, 0, c)
    }

    group.sides_have_pieces(here.cluster, moving)
    piece_goes_with_clump(view, lane, moving, moving.trailing_zeros())
  }
}

// Each set of pieces that can slide one cell has a party, as far as the first `count` clumps go.
spec fn has_choices(parties: [Party], view: View, lanes: Lanes, count: Int) -> Bool {
  every lane in 0..lane_count {
    every moving: Group {
      if lanes.holds(lane) and can_go(view, lane, moving, 1) {
        has_party(parties, view, lane, moving, count)
      }
    }
  }
}

// Each group that had a party, and can slide this far, still has one.
spec fn carry_on(
  before: [Party],
  after: [Party],
  view: View,
  distance: Int,
  count_before: Int,
  count_after: Int,
) -> Bool {
  every lane in 0..lane_count {
    every moving: Group {
      if can_go(view, lane, moving, distance)
          and has_party(before, view, lane, moving, count_before) {
        has_party(after, view, lane, moving, count_after)
      }
    }
  }
}

proof fn one_more_carries_on(
  done: [Party],
  party: Party,
  before: [Party],
  after: [Party],
  heirs: [Party],
  view: View,
  distance: Int,
  count_before: Int,
  count_after: Int,
) {
  require carry_on(done, before, view, distance, count_before, count_after)
  require before.size <= after.size, every i, kept in before { after[i] == kept }
  require every heir in heirs {
    if heir.lanes.meets(heir.lanes) { after.has(heir) }
  }

  require every lane in 0..lane_count {
    every moving: Group {
      if can_go(view, lane, moving, distance)
          and is_party_of(party, view, lane, moving, count_before) {
        has_party(heirs, view, lane, moving, count_after)
      }
    }
  }

  claim carry_on(done + [party], after, view, distance, count_before, count_after)

  prove every lane in 0..lane_count {
    every moving: Group {
      if has_party(before, view, lane, moving, count_after)
          or has_party(heirs, view, lane, moving, count_after) {
        has_party(after, view, lane, moving, count_after)
      }
    }
  }
}

spec fn are_demands(demands: [[Demand; 2]; max_pieces], view: View, clump: Int, end: Int) -> Bool {
  end <= max_pieces and every earlier in 0..end {
    (staying, going) = (demands[earlier][0], demands[earlier][1])
    staying.go == Lanes {}
      and all_drag(view, staying.stay, 1, clump, earlier)
      and going.stay == Lanes {}
      and all_drag(view, going.go, 1, earlier, clump)
  }
}

// Any group of the party's that can slide does with this clump as the demand says.
spec fn is_demanded(demand: Demand, party: Party, view: View, clump: Int) -> Bool {
  every lane in 0..lane_count {
    every moving: Group {
      if can_go(view, lane, moving, 1) and is_party_of(party, view, lane, moving, clump) {
        if goes(view, moving, clump) {
          not demand.stay.holds(lane)
        } else {
          not demand.go.holds(lane)
        }
      }
    }
  }
}

proof fn demand_binds_party(
  demands: [[Demand; 2]; max_pieces],
  party: Party,
  view: View,
  clump: Int,
  earlier: Int,
) {
  require are_demands(demands, view, clump, clump), 0 <= earlier < clump
  claim is_demanded(demands[earlier][Int(has_bit(party.clumps, earlier))], party, view, clump)

  prove every lane in 0..lane_count {
    every moving: Group {
      if can_go(view, lane, moving, 1) {
        (not demands[earlier][0].stay.holds(lane)
            or not goes(view, moving, clump)
            or goes(view, moving, earlier))
          and (not demands[earlier][1].go.holds(lane)
            or not goes(view, moving, earlier)
            or goes(view, moving, clump))
      }
    }
  }
}

proof fn ends_are_no_slides(parties: [Party], view: View, lanes: Lanes, cluster: Group) {
  require are_clumps(view),
    has_choices(parties, view, lanes, view.clumps.size),
    every here in view.positions { here.cluster == cluster }
  require parties.size >= 2, parties[0].pieces == 0, parties[parties.size - 1].pieces == cluster
  claim has_all_parties(parties[1..parties.size - 1], view, lanes, 1)

  prove every lane in 0..lane_count {
    every moving: Group {
      every i, party in parties {
        if group.splits(cluster, moving)
            and can_go(view, lane, moving, 1)
            and is_party_of(party, view, lane, moving, view.clumps.size) {
          has_party(parties[1..parties.size - 1], view, lane, moving, view.clumps.size)
        }
      }
    }
  } by {
    party_has_its_group(party, view, lane, moving)
    prove parties[1..parties.size - 1][i - 1] == party
  }
}

// In these lanes, no group of the party's can slide this far.
spec fn is_blocked(party: Party, lanes: Lanes, view: View, distance: Int) -> Bool {
  every lane in 0..lane_count {
    every moving: Group {
      not (lanes.holds(lane)
        and can_go(view, lane, moving, distance)
        and is_party_of(party, view, lane, moving, view.clumps.size))
    }
  }
}

proof fn hit_blocks_party(party: Party, hit: Lanes, view: View, distance: Int, a: Int, b: Int) {
  require 0 < distance < horizon, all_drag(view, hit, distance, a, b)
  require has_bit(party.clumps, a), not has_bit(party.clumps, b), 0 <= b < min(view.clumps.size, 64)
  claim is_blocked(party, hit, view, distance)
}
