part of contacts

spec fn stored_offset(spot: Spot, packing: Packing, members: [Int]) -> Vector {
  vector(spot.offset).minus(packing.least_of(members.get(spot.member) else 0))
}

spec fn is_stored(spot: Spot, packing: Packing, members: [Int]) -> Bool {
  spot.member < min(members.size, 64) and is_short(stored_offset(spot, packing, members))
}

spec fn exact_code(stored: Vector) -> Int {
  stored.x + coordinate_unit * (stored.y + coordinate_unit * stored.z)
}

spec fn pair_code(first: Spot, second: Spot, packing: Packing, members: [Int]) -> Int {
  first.member * Int(first_unit)
    + second.member * Int(second_unit)
    + exact_code(stored_offset(first, packing, members))
    - exact_code(stored_offset(second, packing, members))
}

spec fn are_codes(
  first: [u64],
  second: [u64],
  spots: [Spot],
  packing: Packing,
  members: [Int],
) -> Bool {
  first.size == spots.size
    and second.size == spots.size
    and every i, spot in spots { is_coded(first[i], second[i], spot, packing, members) }
}

spec fn is_coded(first: u64, second: u64, spot: Spot, packing: Packing, members: [Int]) -> Bool {
  code = exact_code(stored_offset(spot, packing, members))
  is_stored(spot, packing, members)
    and first == spot.member * Int(first_unit) + code
    and (second == spot.member * Int(second_unit) - code
      or second == spot.member * Int(second_unit) - code + (1 << 64))
}

spec fn Contacts.has_codes(self, packing: Packing) -> Bool {
  are_codes(@first_codes, @second_codes, @spots, packing, @members)
}

// In each of the lanes, the spot's piece is at its offset.
spec fn is_placed(spot: Spot, lanes: Lanes, members: [Int], positions: [Position]) -> Bool {
  spot.member < members.size and every lane, here in positions {
    if lanes.holds(lane) {
      here.offsets.get(members[spot.member]) == vector(spot.offset)
    }
  }
}

spec fn are_in_order(spots: [Spot]) -> Bool {
  every j in 0..spots.size {
    every i in 0..j { spots[i].member <= spots[j].member }
  }
}

spec fn Contacts.has_true_spots(self, packing: Packing, positions: [Position]) -> Bool {
  @spots.size == @lanes.size
    and are_in_order(@spots)
    and @has_codes(packing)
    and every i, spot in @spots { is_placed(spot, @lanes[i], @members, positions) }
}

spec fn Contacts.has_spot(self, member: Int, lane: Int) -> Bool {
  any i, spot in @spots {
    spot.member == member and i < @lanes.size and @lanes[i].holds(lane)
  }
}

spec fn Contacts.has_spots_before(self, end: Int, lane_end: Int) -> Bool {
  every member in 0..end {
    every lane in 0..lane_end { @has_spot(member, lane) }
  }
}

spec fn are_racked(racks: [LaneRack], spots: [Lanes]) -> Bool {
  every spot, lanes in spots {
    spot / rack_size < racks.size and racks[spot / rack_size].has_at(spot % rack_size, lanes)
  }
}

spec fn lists(contacts: [Contact], first: Int, second: Int) -> Bool {
  any contact in contacts { contact.first == first and contact.second == second }
}

spec fn are_partners(contacts: [Contact], first: Int, end: Int) -> Bool {
  every contact in contacts { contact.first == first and contact.second < end }
}

// Each spot before `end` has a contact with each spot of an earlier piece that shares a lane.
spec fn are_pairs_before(end: Int, contacts: [Contact], spots: [Spot], lanes: [Lanes]) -> Bool {
  end <= spots.size
    and spots.size == lanes.size
    and (every contact in contacts { is_pair(contact, spots) })
    and every first in 0..end {
      every second, spot in spots {
        if spot.member < spots[first].member and lanes[first].meets(lanes[second]) {
          lists(contacts, first, second)
        }
      }
    }
}

proof fn one_more_spot_is_paired(
  first: Int,
  earlier: Int,
  before: [Contact],
  added: [Contact],
  spots: [Spot],
  lanes: [Lanes],
) {
  require 0 <= earlier <= first < spots.size,
    are_pairs_before(first, before, spots, lanes),
    are_partners(added, first, earlier)
  require every other, spot in spots { (other < earlier) == (spot.member < spots[first].member) }
  require every second in 0..earlier {
    if lanes[first].meets(lanes[second]) { lists(added, first, second) }
  }

  claim are_pairs_before(first + 1, before + added, spots, lanes)
}

spec fn are_same_pairs(now: [Contact], before: [Contact]) -> Bool {
  now.size == before.size and every i, contact in now {
    contact.first == before[i].first and contact.second == before[i].second
  }
}

// The distances are true of any position that has the two pieces at this offset from each other.
spec fn are_distances(
  distances: Distances,
  packing: Packing,
  first: Int,
  second: Int,
  offset: Vector,
) -> Bool {
  opaque

  every here: Position {
    if here.pieces == packing.pieces
        and here.has(first)
        and here.has(second)
        and here.offsets[first].minus(here.offsets[second]) == offset {
      distances.are_true(here, first, second)
    }
  }
}

spec fn are_between(
  distances: Distances,
  first: Spot,
  second: Spot,
  packing: Packing,
  members: [Int],
) -> Bool {
  first.member < members.size
    and second.member < members.size
    and are_distances(
      distances,
      packing,
      members[first.member],
      members[second.member],
      vector(first.offset).minus(vector(second.offset)),
    )
}

spec fn is_measured(contact: Contact, spots: [Spot], packing: Packing, members: [Int]) -> Bool {
  is_pair(contact, spots)
    and are_between(
      contact.distances,
      spots[contact.first],
      spots[contact.second],
      packing,
      members,
    )
}

// The memo is right for any two spots that have its code.
spec fn is_right(memo: Memo, packing: Packing, members: [Int]) -> Bool {
  opaque

  every first: Spot {
    every second: Spot {
      if is_stored(first, packing, members)
          and is_stored(second, packing, members)
          and second.member < first.member
          and pair_code(first, second, packing, members) == memo.code {
        are_between(memo.distances, first, second, packing, members)
      }
    }
  }
}

proof fn codes_add_up(
  contact: Contact,
  first: [u64],
  second: [u64],
  spots: [Spot],
  packing: Packing,
  members: [Int],
) {
  require is_pair(contact, spots), are_codes(first, second, spots, packing, members)
  claim first[contact.first] +% second[contact.second]
    == pair_code(spots[contact.first], spots[contact.second], packing, members)
  claim is_stored(spots[contact.first], packing, members),
    is_stored(spots[contact.second], packing, members)
}

proof fn memo_is_used(
  memo: Memo,
  contact: Contact,
  first: [u64],
  second: [u64],
  spots: [Spot],
  packing: Packing,
  members: [Int],
) {
  require is_right(memo, packing, members), contact.distances == memo.distances
  require is_pair(contact, spots), are_codes(first, second, spots, packing, members)
  claim if memo.code == first[contact.first] +% second[contact.second] {
    is_measured(contact, spots, packing, members)
  }
}

proof fn memo_is_made(
  memo: Memo,
  contact: Contact,
  first: [u64],
  second: [u64],
  spots: [Spot],
  packing: Packing,
  members: [Int],
) {
  require is_measured(contact, spots, packing, members),
    are_codes(first, second, spots, packing, members)
  require contact.distances == memo.distances,
    memo.code == first[contact.first] +% second[contact.second]
  claim is_right(memo, packing, members)

  codes_add_up(contact, first, second, spots, packing, members)
}

proof fn contacts_describe(
  paired: Contacts,
  done: Contacts,
  packing: Packing,
  positions: [Position],
) {
  spec (spots, members) = (done.spots, done.members)

  require done.is_for(packing),
    done.has_true_spots(packing, positions),
    done.has_spots_before(members.size, positions.size)
  require every here in positions {
    here.pieces == packing.pieces
      and here.cluster == packing.cluster
      and here.offsets.size == here.pieces.size
  }

  require done.count <= paired.room.size, are_same_pairs(done.room, paired.room)
  require are_pairs_before(spots.size, paired.room[..done.count], spots, done.lanes)
  require every contact in done.room[..done.count] { is_measured(contact, spots, packing, members) }

  claim done.describe(positions)

  prove every a, first in spots {
    every b, second in spots {
      every lane in 0..lane_count {
        if second.member < first.member
            and done.lanes[a].holds(lane)
            and done.lanes[b].holds(lane) {
          done.has_contact(lane, first.member, second.member)
        }
      }
    }
  } by {
    prove lists(paired.room[..done.count], a, b)
  }
}
