part of wide_survey

spec fn is_counted(contact: Contact, contacts: Contacts, apart: [[Distances; 64]]) -> Bool {
  is_pair(contact, contacts.spots) and {
    (i, j) = (contacts.spots[contact.first].member, contacts.spots[contact.second].member)
    i < apart.size
      and j < 64
      and every k in 0..8 { apart[i][j].bytes[k] != 0 or contact.distances.bytes[k] == 1 }
  }
}

spec fn always_touches(positions: [Position], axis: Axis, piece: Int, obstacle: Int) -> Bool {
  every here in positions { here.runs_into(piece, obstacle, axis, 1) }
}

spec fn are_compared(apart: [[Distances; 64]], members: [Int], positions: [Position]) -> Bool {
  every i in 0..min(members.size, apart.size) {
    every j in 0..min(i, 64) {
      every axis: Axis {
        (apart[i][j].bytes[2 * Int(axis)] != 0
            or always_touches(positions, axis, members[i], members[j]))
          and (apart[i][j].bytes[2 * Int(axis) + 1] != 0
            or always_touches(positions, axis, members[j], members[i]))
      }
    }
  }
}

proof fn touching_pairs_touch(contacts: Contacts, apart: [[Distances; 64]], positions: [Position]) {
  spec members = contacts.members

  require contacts.describe(positions),
    every contact in contacts.all() { is_counted(contact, contacts, apart) }

  claim are_compared(apart, members, positions)

  prove every i in 0..min(members.size, apart.size) {
    every j in 0..min(i, 64) {
      every lane, here in positions { is_near(apart[i][j], here, members[i], members[j]) }
    }
  } by {
    prove contacts.has_contact(lane, i, j)
    prove every contact in contacts.all() {
      if contacts.is_in(contact, lane)
          and contacts.spots[contact.first].member == i
          and contacts.spots[contact.second].member == j {
        is_near(apart[i][j], here, members[i], members[j])
      }
    }
  }
}

spec fn is_near(pair: Distances, here: Position, first: Int, second: Int) -> Bool {
  every axis: Axis {
    (pair.bytes[2 * Int(axis)] != 0 or here.runs_into(first, second, axis, 1))
      and (pair.bytes[2 * Int(axis) + 1] != 0 or here.runs_into(second, first, axis, 1))
  }
}

spec fn all_touch(touching: Obstacles, axis: Axis, positions: [Position]) -> Bool {
  every a in 0..64 {
    every b in 0..64 {
      if touching.has(a, b) { always_touches(positions, axis, a, b) }
    }
  }
}

proof fn cycle_is_rigid(touching: Obstacles, clump: Group, axis: Axis, positions: [Position]) {
  require all_touch(touching, axis, positions), touching.hold_together(clump)
  claim every here in positions { is_rigid(here, axis, clump) } by {
    prove every moving: Group {
      if here.can_slide(moving, axis, 1) { touching.lets_go(moving) }
    } by {
      prove not here.blocks(moving, axis, 1)
      prove every a in 0..64 {
        every b in 0..64 {
          if has_bit(moving, a) and touching.has(a, b) { has_bit(moving, b) }
        }
      }
    }
  }
}

// Each of the pieces is in the clump that `clump_of` gives.
spec fn knows_clumps(hits: Hits, pieces: Group) -> Bool {
  every piece in 0..64 {
    if has_bit(pieces, piece) {
      hits.clump_of[piece] < hits.clumps.size and has_bit(hits.clumps[hits.clump_of[piece]], piece)
    }
  }
}

spec fn is_ready(hits: Hits, axis: Axis, contacts: Contacts) -> Bool {
  hits.axis == axis
    and are_clumps(hits.view())
    and contacts.describe(hits.positions)
    and every piece in contacts.members {
      0 <= piece < 64
        and hits.clump_of[piece] < hits.clumps.size
        and has_bit(hits.clumps[hits.clump_of[piece]], piece)
    }
}

spec fn clump_at(hits: Hits, contacts: Contacts, spot: Int) -> Int {
  member = contacts.spots.get(spot)?.member else 0
  Int(hits.clump_of.get(contacts.members.get(member) else 0) else 0)
}

spec fn are_cells(cells: SpotCells, contacts: Contacts, spot: Int, hits: Hits) -> Bool {
  (k, column) = (2 * Int(hits.axis), clump_at(hits, contacts, spot))
  row = column * hits.clumps.size
  cells.first[k] == row
    and cells.first[k + 1] == column
    and cells.second[k] == column
    and cells.second[k + 1] == row
}

spec fn is_indexed(
  hits: Hits,
  axis: Axis,
  contacts: Contacts,
  cells: [SpotCells],
  areas: [u32; 8],
) -> Bool {
  side = hits.clumps.size
  is_ready(hits, axis, contacts)
    and side <= 64
    and areas[2 * Int(axis)] == side * side
    and areas[2 * Int(axis) + 1] == side * side
    and cells.size == contacts.spots.size
    and every spot, own in cells { are_cells(own, contacts, spot, hits) }
}

spec fn are_sums(
  at: [u32; 8],
  distances: Distances,
  areas: [u32; 8],
  first: [u32; 8],
  second: [u32; 8],
) -> Bool {
  every k in 0..8 {
    at[k] == u32(distances.bytes[k]) *% areas[k] +% first[k] +% second[k]
  }
}

proof fn sum_is_cell(side: Int, table: u8, a: Int, b: Int, area: u32, first: u32, second: u32) {
  require side <= 64,
    0 <= a < side,
    0 <= b < side,
    area == side * side,
    first + second == a * side + b
  claim u32(table) *% area +% first +% second == cell_of(side, table, a, b)
}

proof fn contact_is_true(
  hits: Hits,
  axis: Axis,
  contacts: Contacts,
  cells: [SpotCells],
  areas: [u32; 8],
  contact: Contact,
  lanes: Lanes,
  at: [u32; 8],
) {
  spec view = hits.view()

  require is_indexed(hits, axis, contacts, cells, areas),
    contacts.all().has(contact),
    is_pair(contact, contacts.spots)
  require every lane in 0..lane_count {
    if lanes.holds(lane) { contacts.is_in(contact, lane) }
  }

  require are_sums(
    at,
    contact.distances,
    areas,
    cells[contact.first].first,
    cells[contact.second].second,
  )

  claim is_true_at(at[2 * Int(axis)], lanes, view, 1),
    is_true_at(at[2 * Int(axis) + 1], lanes, view, 1)

  (k, side) = (2 * Int(axis), hits.clumps.size)
  (ahead, behind) = (contact.distances.bytes[k], contact.distances.bytes[k + 1])
  (a, b) = (clump_at(hits, contacts, contact.first), clump_at(hits, contacts, contact.second))
  first = contacts.members[contacts.spots[contact.first].member]
  second = contacts.members[contacts.spots[contact.second].member]
  sum_is_cell(
    side,
    ahead,
    a,
    b,
    areas[k],
    cells[contact.first].first[k],
    cells[contact.second].second[k],
  )
  sum_is_cell(
    side,
    behind,
    b,
    a,
    areas[k + 1],
    cells[contact.first].first[k + 1],
    cells[contact.second].second[k + 1],
  )
  prove every lane in 0..lane_count {
    if lanes.holds(lane) {
      (ahead == 0 or drags(view, lane, ahead, a, b))
        and (behind == 0 or drags(view, lane, behind, b, a))
    }
  } by {
    if view.positions.get(lane) is some(here) {
      if ahead > 0 { hit_drags(view, lane, ahead, a, b, first, second) }
      if behind > 0 { hit_drags(view, lane, behind, b, a, second, first) }
    }
  }

  true_entry_is_stored(lanes, view, 1, ahead, a, b)
  true_entry_is_stored(lanes, view, 1, behind, b, a)
}

proof fn union_is_true(index: Int, first: Lanes, second: Lanes, both: Lanes, view: View) {
  require is_true_at(index, first, view, 1), is_true_at(index, second, view, 1)
  require every lane in 0..lane_count {
    both.holds(lane) == (first.holds(lane) or second.holds(lane))
  }

  claim is_true_at(index, both, view, 1)
}

// Every slide along the axis, of up to this distance, is offered in each of the lanes that can make
// it.
spec fn has_offers(offers: [Offer], view: View, lanes: Lanes, distance: Int) -> Bool {
  every lane, here in view.positions {
    every slide: Slide {
      if lanes.holds(lane)
          and slide.axis == view.axis
          and slide.distance <= distance
          and is_forward(here, slide) {
        is_offered(offers, lane, slide)
      }
    }
  }
}

spec fn are_offered(parties: [Party], axis: Axis, distance: Int, offers: [Offer]) -> Bool {
  every party in parties {
    any offer in offers {
      offer.slide.moving == party.pieces
        and offer.slide.axis == axis
        and offer.slide.distance == distance
        and offer.lanes == party.lanes
    }
  }
}

proof fn offers_stay(before: [Offer], after: [Offer]) {
  require before.is_prefix_of(after)
  claim every lane in 0..lane_count {
    every slide: Slide {
      if is_offered(before, lane, slide) { is_offered(after, lane, slide) }
    }
  }
}

proof fn one_more_distance_is_offered(
  before: [Offer],
  after: [Offer],
  parties: [Party],
  view: View,
  lanes: Lanes,
  distance: Int,
) {
  require before.is_prefix_of(after),
    has_offers(before, view, lanes, distance - 1),
    are_clumps(view),
    distance > 0
  require has_all_parties(parties, view, lanes, distance),
    are_offered(parties, view.axis, distance, after)
  claim has_offers(after, view, lanes, distance)

  prove every lane, here in view.positions {
    every slide: Slide {
      if lanes.holds(lane)
          and slide.axis == view.axis
          and slide.distance == distance
          and is_forward(here, slide) {
        is_offered(after, lane, slide)
      }
    }
  } by {
    prove has_party(parties, view, lane, slide.moving, view.clumps.size)
    prove every party in parties {
      if is_party_of(party, view, lane, slide.moving, view.clumps.size) {
        party.pieces == slide.moving
      }
    } by {
      party_has_its_group(party, view, lane, slide.moving)
    }
  }
}
