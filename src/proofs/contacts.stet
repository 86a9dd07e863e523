part of contacts

spec fn stored_offset(spot: Spot, packing: Packing, members: [Int]) -> Vector {
  vector(spot.offset).minus(packing.least_of(members.get(spot.member) else 0))
}

spec fn is_stored(spot: Spot, packing: Packing, members: [Int]) -> Bool {
  spot.member < min(members.size, 64) and is_short(stored_offset(spot, packing, members))
}

spec fn exact_code(stored: Vector) -> Int {
  stored.x + coordinate_unit * (stored.y + coordinate_unit * stored.z)
}

spec fn pair_code(first: Spot, second: Spot, packing: Packing, members: [Int]) -> Int {
  first.member * Int(first_unit)
    + second.member * Int(second_unit)
    + exact_code(stored_offset(first, packing, members))
    - exact_code(stored_offset(second, packing, members))
}

spec fn are_codes(
  first: [u64],
  second: [u64],
  spots: [Spot],
  packing: Packing,
  members: [Int],
) -> Bool {
  first.size == spots.size
    and second.size == spots.size
    and every i, spot in spots { is_coded(first[i], second[i], spot, packing, members) }
}

spec fn is_coded(first: u64, second: u64, spot: Spot, packing: Packing, members: [Int]) -> Bool {
  code = exact_code(stored_offset(spot, packing, members))
  is_stored(spot, packing, members)
    and first == spot.member * Int(first_unit) + code
    and (second == spot.member * Int(second_unit) - code
      or second == spot.member * Int(second_unit) - code + (1 << 64))
}

spec fn Contacts.has_codes(self, packing: Packing) -> Bool {
  are_codes(@first_codes, @second_codes, @spots, packing, @members)
}

// In each of the lanes, the spot's piece is at its offset.
spec fn is_placed(spot: Spot, lanes: Lanes, members: [Int], positions: [Position]) -> Bool {
  spot.member < members.size and every lane, here in positions {
    if lanes.holds(lane) {
      here.offsets.get(members[spot.member]) == vector(spot.offset)
    }
  }
}

spec fn are_in_order(spots: [Spot]) -> Bool {
  every j in 0..spots.size {
    every i in 0..j { spots[i].member <= spots[j].member }
  }
}

spec fn Contacts.has_true_spots(self, packing: Packing, positions: [Position]) -> Bool {
  @spots.size == @lanes.size
    and are_in_order(@spots)
    and @has_codes(packing)
    and every i, spot in @spots { is_placed(spot, @lanes[i], @members, positions) }
}

spec fn Contacts.has_spot(self, member: Int, lane: Int) -> Bool {
  any i, spot in @spots {
    spot.member == member and i < @lanes.size and @lanes[i].holds(lane)
  }
}

spec fn Contacts.has_spots_before(self, end: Int, lane_end: Int) -> Bool {
  every member in 0..end {
    every lane in 0..lane_end { @has_spot(member, lane) }
  }
}

spec fn are_racked(racks: [LaneRack], spots: [Lanes]) -> Bool {
  every spot, lanes in spots {
    spot / rack_size < racks.size and racks[spot / rack_size].has_at(spot % rack_size, lanes)
  }
}

spec fn lists(contacts: [Contact], first: Int, second: Int) -> Bool {
  any contact in contacts { contact.first == first and contact.second == second }
}

spec fn are_partners(contacts: [Contact], first: Int, end: Int) -> Bool {
  every contact in contacts { contact.first == first and contact.second < end }
}

// Each spot before `end` has a contact with each spot of an earlier piece that shares a lane.
spec fn are_pairs_before(end: Int, contacts: [Contact], spots: [Spot], lanes: [Lanes]) -> Bool {
  end <= spots.size
    and spots.size == lanes.size
    and (every contact in contacts { is_pair(contact, spots) })
    and every first in 0..end {
      every second, spot in spots {
        if spot.member < spots[first].member and lanes[first].meets(lanes[second]) {
          lists(contacts, first, second)
        }
      }
    }
}

proof fn one_more_spot_is_paired(
  first: Int,
  earlier: Int,
  before: [Contact],
  added: [Contact],
  spots: [Spot],
  lanes: [Lanes],
) {
  require 0 <= earlier <= first < spots.size,
    are_pairs_before(first, before, spots, lanes),
    are_partners(added, first, earlier)
  require every other, spot in spots { (other < earlier) == (spot.member < spots[first].member) }
  require every second in 0..earlier {
    if lanes[first].meets(lanes[second]) { lists(added, first, second) }
  }

  claim are_pairs_before(first + 1, before + added, spots, lanes)

  prove every a in 0..spots.size {
    every b in 0..spots.size {
      if lists(before, a, b) or lists(added, a, b) { lists(before + added, a, b) }
    }
  }
}

spec fn are_same_pairs(now: [Contact], before: [Contact]) -> Bool {
  now.size == before.size and every i, contact in now {
    contact.first == before[i].first and contact.second == before[i].second
  }
}

// The distances are true of any position that has the two pieces at this offset from each other.
spec fn are_distances(
  distances: Distances,
  packing: Packing,
  first: Int,
  second: Int,
  offset: Vector,
) -> Bool {
  opaque

  every here: Position {
    if here.pieces == packing.pieces
        and here.has(first)
        and here.has(second)
        and here.offsets[first].minus(here.offsets[second]) == offset {
      distances.are_true(here, first, second)
    }
  }
}

spec fn are_between(
  distances: Distances,
  first: Spot,
  second: Spot,
  packing: Packing,
  members: [Int],
) -> Bool {
  first.member < members.size
    and second.member < members.size
    and are_distances(
      distances,
      packing,
      members[first.member],
      members[second.member],
      vector(first.offset).minus(vector(second.offset)),
    )
}

spec fn is_measured(contact: Contact, spots: [Spot], packing: Packing, members: [Int]) -> Bool {
  is_pair(contact, spots)
    and are_between(
      contact.distances,
      spots[contact.first],
      spots[contact.second],
      packing,
      members,
    )
}

// The memo is right for any two spots that have its code.
spec fn is_right(memo: Memo, packing: Packing, members: [Int]) -> Bool {
  opaque

  every first: Spot {
    every second: Spot {
      if is_stored(first, packing, members)
          and is_stored(second, packing, members)
          and second.member < first.member
          and pair_code(first, second, packing, members) == memo.code {
        are_between(memo.distances, first, second, packing, members)
      }
    }
  }
}

proof fn blank_memo_is_right(packing: Packing, members: [Int]) {
  claim is_right(Memo {}, packing, members)

  unfold is_right(Memo {}, packing, members)
}

proof fn codes_add_up(
  contact: Contact,
  first: [u64],
  second: [u64],
  spots: [Spot],
  packing: Packing,
  members: [Int],
) {
  require is_pair(contact, spots), are_codes(first, second, spots, packing, members)
  claim first[contact.first] +% second[contact.second]
    == pair_code(spots[contact.first], spots[contact.second], packing, members)
  claim is_stored(spots[contact.first], packing, members),
    is_stored(spots[contact.second], packing, members)
}

proof fn memo_is_used(
  memo: Memo,
  contact: Contact,
  first: [u64],
  second: [u64],
  spots: [Spot],
  packing: Packing,
  members: [Int],
) {
  require is_right(memo, packing, members), contact.distances == memo.distances
  require is_pair(contact, spots), are_codes(first, second, spots, packing, members)
  claim if memo.code == first[contact.first] +% second[contact.second] {
    is_measured(contact, spots, packing, members)
  }

  codes_add_up(contact, first, second, spots, packing, members)
  unfold is_right(memo, packing, members)
}

proof fn memo_is_made(
  memo: Memo,
  contact: Contact,
  first: [u64],
  second: [u64],
  spots: [Spot],
  packing: Packing,
  members: [Int],
) {
  require is_measured(contact, spots, packing, members),
    are_codes(first, second, spots, packing, members)
  require contact.distances == memo.distances,
    memo.code == first[contact.first] +% second[contact.second]
  claim is_right(memo, packing, members)

  codes_add_up(contact, first, second, spots, packing, members)
  prove every a: Spot {
    every b: Spot {
      if is_stored(a, packing, members)
          and is_stored(b, packing, members)
          and pair_code(a, b, packing, members) == memo.code {
        are_between(memo.distances, a, b, packing, members)
      }
    }
  } by {
    code_identifies_pair(a, b, spots[contact.first], spots[contact.second], packing, members)
  }

  unfold is_right(memo, packing, members)
}

proof fn code_identifies_pair(
  a: Spot,
  b: Spot,
  c: Spot,
  d: Spot,
  packing: Packing,
  members: [Int],
) {
  require every spot in [a, b, c, d] { is_stored(spot, packing, members) }
  require pair_code(a, b, packing, members) == pair_code(c, d, packing, members)
  claim a.member == c.member, b.member == d.member
  claim vector(a.offset).minus(vector(b.offset)) == vector(c.offset).minus(vector(d.offset))

  prove is_stored(a, packing, members),
    is_stored(b, packing, members),
    is_stored(c, packing, members),
    is_stored(d, packing, members)
  prove a.member == c.member
  prove b.member == d.member
  prove a.offset.z - b.offset.z == c.offset.z - d.offset.z
  prove a.offset.y - b.offset.y == c.offset.y - d.offset.y
}

proof fn rooms_give_distances(
  distances: Distances,
  rooms: [masks.Room],
  packing: Packing,
  first: Int,
  second: Int,
  offset: Vector,
) {
  require 0 <= second < first < packing.pieces.size, rooms.size == 3
  require every axis: Axis {
    room = rooms[Int(axis)]
    masks.is_room(room.ahead, packing.pieces[first], packing.pieces[second], offset, axis)
      and masks.is_room(
        room.behind,
        packing.pieces[second],
        packing.pieces[first],
        offset.opposite(),
        axis,
      )
      and distances.bytes[2 * Int(axis)] == hit_distance(room.ahead)
      and distances.bytes[2 * Int(axis) + 1] == hit_distance(room.behind)
  }

  claim are_distances(distances, packing, first, second, offset)

  prove every here: Position {
    if here.pieces == packing.pieces
        and here.has(first)
        and here.has(second)
        and here.offsets[first].minus(here.offsets[second]) == offset {
      distances.are_true(here, first, second)
    }
  } by {
    prove every axis: Axis {
      room = rooms[Int(axis)]
      (room.ahead == masks.unlimited or here.runs_into(first, second, axis, room.ahead + 1))
        and (room.behind == masks.unlimited or here.runs_into(second, first, axis, room.behind + 1))
    }

    unfold distances.are_true(here, first, second)
  }

  unfold are_distances(distances, packing, first, second, offset)
}

proof fn contacts_describe(
  paired: Contacts,
  done: Contacts,
  packing: Packing,
  positions: [Position],
) {
  spec (spots, members) = (done.spots, done.members)

  require done.is_for(packing),
    done.has_true_spots(packing, positions),
    done.has_spots_before(members.size, positions.size)
  require every here in positions {
    here.pieces == packing.pieces
      and here.cluster == packing.cluster
      and here.offsets.size == here.pieces.size
  }

  require done.count <= paired.room.size, are_same_pairs(done.room, paired.room)
  require are_pairs_before(spots.size, paired.room[..done.count], spots, done.lanes)
  require every contact in done.room[..done.count] { is_measured(contact, spots, packing, members) }

  claim done.describe(positions)

  prove every contact in done.room[..done.count] {
    every lane, here in positions {
      if done.is_in(contact, lane) {
        contact.distances.are_true(
          here,
          members[spots[contact.first].member],
          members[spots[contact.second].member],
        )
      }
    }
  } by {
    (first, second) = (spots[contact.first], spots[contact.second])
    prove is_placed(first, done.lanes[contact.first], members, positions),
      is_placed(second, done.lanes[contact.second], members, positions)
    prove here.has(members[first.member]), here.has(members[second.member])
    unfold are_distances(
      contact.distances,
      packing,
      members[first.member],
      members[second.member],
      vector(first.offset).minus(vector(second.offset)),
    )
  }

  prove every a, first in spots {
    every b, second in spots {
      every lane in 0..lane_count {
        if second.member < first.member
            and done.lanes[a].holds(lane)
            and done.lanes[b].holds(lane) {
          done.has_contact(lane, first.member, second.member)
        }
      }
    }
  } by {
    prove done.lanes[a].meets(done.lanes[b])
    prove lists(paired.room[..done.count], a, b)
    prove lists(done.room[..done.count], a, b)
  }

  prove every lane in 0..positions.size {
    every i in 0..members.size {
      every j in 0..i { done.has_contact(lane, i, j) }
    }
  } by {
    prove done.has_spot(i, lane), done.has_spot(j, lane)
  }
}
