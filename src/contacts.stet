// Finds each way that two pieces are placed anywhere in a batch, and how far each can then slide.
import ./geometry { Axis, Point }
import ./group
import ./job { Job }
import ./key_set
import ./lanes { LaneRack, Lanes, lane_count, rack_size }
import ./masks
import ./motion { Position, Vector, vector }
import ./packing { Key, Packing, coordinate_bits, is_short, place_decides_offset }

part proofs/contacts

// Collisions that are further off than this are recorded as if they were here.
pub const horizon = 255

// Clearing a large table of memos takes as long as a whole small search, so a small one is used
// until this many contacts have been measured. A memo is right in any slot, so it can just grow.
const few_contacts = 512
const few_memo_bits = 9
const most_memo_bits = 13

type MemoBits = Int where few_memo_bits <= it <= most_memo_bits

// Byte 2a says after how many cells the first of two pieces would hit the second, going along axis
// a, and the next byte says when the second would hit the first. It's 0 if that never happens.
pub data Distances { bytes: [u8; 8] = [0; 8] }

// A piece is at one offset in some lanes. Those are kept apart, in `Contacts.lanes`.
pub data Spot { member: Size, offset: Point }

// Two spots that share some lanes. The first is of the later piece.
pub data Contact { first: u16 = 0, second: u16 = 0, distances: Distances = Distances {} }

// The masks' answer for one pair of pieces at one relative offset. No pair's code is 0.
data Memo { code: u64 = 0, distances: Distances = Distances {} }

// One of these is used for batch after batch of a job. Pieces go by their place in `members`.
pub type Contacts {
  pub readonly members: List<Int>,

  // These are by spot. The sum of one's first code and another's second identifies the two pieces
  // and their relative offset.
  pub readonly spots: List<Spot> = [],
  pub readonly lanes: List<Lanes> = [],
  racks: List<LaneRack> = [],
  first_codes: List<u64> = [],
  second_codes: List<u64> = [],
  room: List<Contact> = [],
  count: Size = 0,
  memos: List<Memo> = [],
  measured: Size = 0,  // The contacts of all the batches so far
  furthest: Distances = Distances { bytes: [1; 8] },
}

pub spec fn Contacts.is_for(self, packing: Packing) -> Bool {
  group.are_members(@members, packing.cluster)
    and @members.size <= 64
    and every memo in @memos { is_right(memo, packing, @members) }
}

pub fn Contacts.new(packing: Packing) -> Contacts {
  claim result.is_for(packing)

  Contacts { members: group.members(packing.cluster) }
}

pub inline fn Contacts.all(self) -> [Contact] { @room[..@count] }

// Each contact is true of the positions in its lanes, and each lane has one for each pair of
// pieces.
pub spec fn Contacts.describe(self, positions: [Position]) -> Bool {
  @count <= @room.size
    and (every contact in @room[..@count] {
      is_pair(contact, @spots)
        and @spots.size == @lanes.size
        and @spots[contact.first].member < @members.size
        and every lane, here in positions {
          if @is_in(contact, lane) {
            contact.distances.are_true(
              here,
              @members[@spots[contact.first].member],
              @members[@spots[contact.second].member],
            )
          }
        }
    })
    and every lane in 0..positions.size {
      every i in 0..@members.size {
        every j in 0..i { @has_contact(lane, i, j) }
      }
    }
}

pub spec fn is_pair(contact: Contact, spots: [Spot]) -> Bool {
  contact.first < spots.size
    and contact.second < spots.size
    and spots[contact.second].member < spots[contact.first].member
}

pub spec fn Contacts.is_in(self, contact: Contact, lane: Int) -> Bool {
  contact.first < @lanes.size
    and contact.second < @lanes.size
    and @lanes[contact.first].holds(lane)
    and @lanes[contact.second].holds(lane)
}

pub spec fn Contacts.has_contact(self, lane: Int, first: Int, second: Int) -> Bool {
  @count <= @room.size and any contact in @room[..@count] {
    is_pair(contact, @spots)
      and @is_in(contact, lane)
      and @spots[contact.first].member == first
      and @spots[contact.second].member == second
  }
}

pub spec fn Distances.are_true(self, here: Position, first: Int, second: Int) -> Bool {
  opaque

  every axis: Axis {
    is_hit_after(@bytes[2 * Int(axis)], here, first, second, axis)
      and is_hit_after(@bytes[2 * Int(axis) + 1], here, second, first, axis)
  }
}

pub spec fn is_hit_after(
  distance: u8,
  here: Position,
  piece: Int,
  obstacle: Int,
  axis: Axis,
) -> Bool {
  distance == 0 or any travel: Int {
    min(travel, horizon) == distance and here.runs_into(piece, obstacle, axis, travel)
  }
}

pub spec fn positions_of<n>(packing: Packing, keys: [Key<n>]) -> [Position] {
  claim result.size == keys.size,
    every lane, key in keys { result[lane] == packing.position_of(key) }

  keys.map(key => packing.position_of(key))
}

pub fn Contacts.find<n>(edit self, job: Job, keys: [Key<n>]) {
  proved require @is_for(job.packing), job.packing.has_places
  claim @is_for(job.packing), @describe(positions_of(job.packing, keys)), keys.size <= lane_count

  @find_spots(job.packing, keys)
  @pair_spots()
  spec paired = self
  @measure(job)
  proof contacts_describe(paired, self, job.packing, positions_of(job.packing, keys))
}

simd fn Contacts.find_spots<n>(edit self, packing: Packing, keys: [Key<n>]) {
  spec positions = positions_of(packing, keys)
  require keys.size <= lane_count
  proved require packing.has_places, @members.size <= 64
  claim @has_true_spots(packing, positions), @has_spots_before(@members.size, keys.size)

  @spots.clear()
  @lanes.clear()
  @first_codes.clear()
  @second_codes.clear()
  var words = [u64(0); lane_count], places = [u32(0); lane_count], loaded_word = -1
  for member in 0..@members.size {
    invariant every spot in @spots { spot.member < member }
    invariant every lane, key in keys {
      if loaded_word >= 0 { loaded_word < n and words[lane] == key.words[loaded_word] }
    }

    piece = @members[member]
    field = packing.place_field(piece)
    if field.word != loaded_word {
      for lane, key in keys { words[lane] = key.words[field.word] }

      loaded_word = field.word
    }

    for lane in 0..lane_count { places[lane] = field.place_in_word(words[lane]) }

    var left = Lanes.first(keys.size)
    while left.lowest() is some(lane) {
      invariant @has_true_spots(packing, positions), @has_spots_before(member, keys.size)
      invariant every spot in @spots { spot.member <= member }
      invariant every other in 0..keys.size { left.holds(other) or @has_spot(member, other) }

      lanes = Lanes.where_equal(places, places[lane]).both(left)
      left = left.without(lanes)
      stored = packing.stored_offset(keys[lane], piece)
      spot = Spot { member, offset: packing.offset_of(keys[lane], piece) }
      prove every other, key in keys {
        if lanes.holds(other) { positions[other].offsets[piece] == vector(spot.offset) }
      } by {
        place_decides_offset(packing, key, keys[lane], piece)
      }

      @add_spot(spot, lanes, stored, proof_only(packing), proof_only(positions))
    }
  }
}

inline fn Contacts.add_spot(
  edit self,
  spot: Spot,
  lanes: Lanes,
  stored: Point,
  packing: ProofOnly<Packing>,
  positions: ProofOnly<List<Position>>,
) {
  proved require @has_true_spots(packing, positions), @members.size <= 64
  proved require is_stored(spot, packing, @members),
    vector(stored) == stored_offset(spot, packing, @members)
  proved require is_placed(spot, lanes, @members, positions),
    every earlier in @spots { earlier.member <= spot.member }
  claim @has_true_spots(packing, positions), @spots == old @spots + [spot]
  claim every member in 0..64 {
    every lane in 0..lane_count {
      if (old self).has_spot(member, lane) or (member == spot.member and lanes.holds(lane)) {
        @has_spot(member, lane)
      }
    }
  }

  code = code_of(stored)
  @spots.push(spot)
  @lanes.push(lanes)
  @first_codes.push(u64(spot.member) * first_unit + code)
  @second_codes.push((u64(spot.member) * second_unit) -% code)
}

// In a pair's code, the members are above the coordinates. Each of those has two bits to spare, so
// the difference of two codes identifies that of the offsets.
const first_unit: u64 = 1 << 58
const second_unit: u64 = 1 << 52
const coordinate_unit = 1 << (coordinate_bits + 2)

inline fn code_of(stored: Point) -> u64 {
  claim result == exact_code(vector(stored))

  u64(stored.x + coordinate_unit * (stored.y + coordinate_unit * stored.z))
}

simd fn Contacts.pair_spots(edit self) {
  proved require @spots.size == @lanes.size, are_in_order(@spots)
  claim @count <= @room.size, are_pairs_before(@spots.size, @room[..@count], @spots, @lanes)

  @racks.grow_to(@lanes.size.ceil_div(rack_size), LaneRack {})
  for spot, lanes in @lanes {
    invariant are_racked(@racks, @lanes[..spot])

    @racks[spot / rack_size].set(spot % rack_size, lanes)
  }

  var count: Size = 0, earlier: Size = 0
  for first, spot in @spots {
    invariant count <= @room.size, are_pairs_before(first, @room[..count], @spots, @lanes)

    if spot.member != @spots[earlier].member { earlier = first }
    spec before = @room[..count]
    @room.grow_to(count + earlier, Contact {})
    added = pair_with(first, @lanes[..earlier], @lanes[first], @racks, edit @room[count..])
    proof one_more_spot_is_paired(first, earlier, before, @room[count..][..added], @spots, @lanes)
    count += added
  }

  @count = count
}

// Lists a contact with each earlier spot that shares a lane, and returns how many there are.
inline fn pair_with(
  first: Size,
  earlier: [Lanes],
  lanes: Lanes,
  racks: [LaneRack],
  edit room: [Contact],
) -> Size {
  proved require are_racked(racks, earlier)
  claim result <= room.size, are_partners(room[..result], first, earlier.size)
  claim every second, other in earlier {
    if lanes.meets(other) { lists(room[..result], first, second) }
  }

  var count: Size = 0
  for block in 0..earlier.size.ceil_div(64) {
    invariant count <= room.size, are_partners(room[..count], first, earlier.size)
    invariant every second in 0..min(64 * block, earlier.size) {
      if lanes.meets(earlier[second]) { lists(room[..count], first, second) }
    }

    start = 64 * block
    var left = sharing(racks, earlier, start, lanes)
    while left != 0 {
      invariant every bit in 0..64 {
        if has_bit(left, bit) { start + bit < earlier.size }
      }

      invariant every second in 0..min(start + 64, earlier.size) {
        if lanes.meets(earlier[second]) {
          lists(room[..count], first, second) or has_bit(left, second - start)
        }
      }

      (room[count].first, room[count].second) =
        (u16(first), u16(start + group.take_first(edit left)))
      count += 1
    }
  }

  count
}

// Returns a bit for each of 64 spots from `start` on, which says whether it has any of these lanes.
inline fn sharing(racks: [LaneRack], spots: [Lanes], start: Size, lanes: Lanes) -> u64 {
  proved require are_racked(racks, spots), start % 64 == 0, start < spots.size
  claim every bit in 0..64 {
    if has_bit(result, bit) { start + bit < spots.size }
  }

  claim every spot in start..min(start + 64, spots.size) {
    if lanes.meets(spots[spot]) { has_bit(result, spot - start) }
  }

  size = min(spots.size - start, 64)
  var found = u64(0)
  for rack in 0..size.ceil_div(rack_size) {
    invariant every spot in start..start + min(rack_size * rack, size) {
      if lanes.meets(spots[spot]) { has_bit(found, spot - start) }
    }

    bits = racks[start / rack_size + rack].sharing(lanes)

    found |= u64(bits) <<% (rack_size * rack)
  }

  found & (u64.max_value() >> (64 - size))
}

simd fn Contacts.measure(edit self, job: Job) {
  proved require @is_for(job.packing), @has_codes(job.packing), @count <= @room.size
  proved require every contact in @room[..@count] { is_pair(contact, @spots) }
  claim @is_for(job.packing), are_same_pairs(@room, old @room)
  claim every contact in @room[..@count] { is_measured(contact, @spots, job.packing, @members) }

  @measured += @count
  memo_bits = if @measured <= few_contacts { few_memo_bits } else { most_memo_bits }
  @memos.grow_to(1 << memo_bits, Memo {})
  for block in 0..@count.ceil_div(64) {
    start = 64 * block
    codes = Codes { spots: @spots, members: @members, first: @first_codes, second: @second_codes }
    spec before = @room
    measure_part(
      job,
      codes,
      edit @room[start..min(start + 64, @count)],
      edit @memos,
      memo_bits,
      edit @furthest,
    )
  }
}

// What it takes to tell a contact's pieces, and their code.
data Codes { spots: [Spot], members: [Int], first: [u64], second: [u64] }

inline fn Codes.of(self, contact: Contact) -> u64 {
  @first[contact.first] +% @second[contact.second]
}

inline fn measure_part(
  job: Job,
  codes: Codes,
  edit part: [Contact],
  edit memos: [Memo],
  memo_bits: MemoBits,
  edit furthest: Distances,
) {
  spec packing = job.packing
  spec members = codes.members
  spec spots = codes.spots
  require memos.size == 1 << memo_bits
  proved require part.size <= 64, are_codes(codes.first, codes.second, spots, packing, members)
  proved require every memo in memos { is_right(memo, packing, members) }
  proved require every contact in part { is_pair(contact, spots) }
  claim every memo in memos { is_right(memo, packing, members) }
  claim are_same_pairs(part, old part),
    every contact in part { is_measured(contact, spots, packing, members) }

  var unknown = u64(0)
  for index in 0..part.size {
    invariant every i in 0..index {
      has_bit(unknown, i) or is_measured(part[i], spots, packing, members)
    }

    code = codes.of(part[index])
    memo = memos[memo_slot(code, memo_bits)]
    part[index].distances = memo.distances
    proof memo_is_used(memo, part[index], codes.first, codes.second, spots, packing, members)
    unknown |= u64(memo.code != code) <<% index
  }

  while unknown != 0 {
    invariant every i in 0..part.size {
      has_bit(unknown, i) or is_measured(part[i], spots, packing, members)
    }

    index = group.take_first(edit unknown)
    contact = part[index]
    distances =
      read_masks(job, codes.members, codes.spots[contact.first], codes.spots[contact.second])
    for k, edit most in furthest.bytes { most = max(most, distances.bytes[k]) }
    part[index].distances = distances
    memo = Memo { code: codes.of(contact), distances }
    proof memo_is_made(memo, part[index], codes.first, codes.second, spots, packing, members)
    memos[memo_slot(memo.code, memo_bits)] = memo
  }
}

inline fn memo_slot(code: u64, bits: MemoBits) -> Int { Int(key_set.hash_of(code) >> (64 - bits)) }

// No contact's distance along the axis is above this, which is at least 1.
pub fn Contacts.furthest_along(self, a: Size) -> Size {
  max(@furthest.bytes[2 * a], @furthest.bytes[2 * a + 1])
}

inline fn read_masks(job: Job, members: [Int], first: Spot, second: Spot) -> Distances {
  claim first.member < members.size, second.member < members.size
  claim are_distances(
    result,
    job.packing,
    members[first.member],
    members[second.member],
    vector(first.offset).minus(vector(second.offset)),
  )

  (piece, other, offset) =
    (members[first.member], members[second.member], first.offset.minus(second.offset))
  x = job.masks.room(piece, other, offset, :x)
  y = job.masks.room(piece, other, offset, :y)
  z = job.masks.room(piece, other, offset, :z)
  Distances {
    bytes: [
      hit_distance(x.ahead),
      hit_distance(x.behind),
      hit_distance(y.ahead),
      hit_distance(y.behind),
      hit_distance(z.ahead),
      hit_distance(z.behind),
      0,
      0,
    ],
  }
}

inline fn hit_distance(room: Int) -> u8 {
  if room == masks.unlimited { 0 } else { u8(min(room + 1, horizon)) }
}
