// Finds each way that two pieces are placed anywhere in a batch, and how far each can then slide.
import ./geometry { Axis, Point }
import ./group
import ./job { Job }
import ./key_set
import ./lanes { LaneRack, Lanes, lane_count, rack_size }
import ./masks
import ./packing { Key, coordinate_bits }

// Collisions that are further off than this are recorded as if they were here.
pub const horizon = 255

const memo_bits = 13

// Byte 2a says after how many cells the first of two pieces would hit the second, going along axis
// a, and the next byte says when the second would hit the first. It's 0 if that never happens.
pub data Distances { bytes: [u8; 8] = [0; 8] }

// A piece is at one offset in some lanes. Those are kept apart, in `Contacts.lanes`.
pub data Spot { member: Size, offset: Point }

// Two spots that share some lanes. The first is of the later piece.
pub data Contact { first: u16 = 0, second: u16 = 0, distances: Distances = Distances {} }

// The masks' answer for one pair of pieces at one relative offset. No pair's code is 0.
data Memo { code: u64 = 0, distances: Distances = Distances {} }

// One of these is used for batch after batch of a job. Pieces go by their place in `members`.
pub type Contacts {
  pub readonly members: List<Int>,

  // These are by spot. The sum of one's first code and another's second identifies the two pieces
  // and their relative offset.
  pub readonly spots: List<Spot> = [],
  pub readonly lanes: List<Lanes> = [],
  racks: List<LaneRack> = [],
  first_codes: List<u64> = [],
  second_codes: List<u64> = [],
  room: List<Contact> = [],
  count: Size = 0,
  memos: List<Memo> = [],
  furthest: Distances = Distances { bytes: [1; 8] },
}

pub fn Contacts.new(members: [Int]) -> Contacts { Contacts { members } }

pub inline fn Contacts.all(self) -> [Contact] { @room[..@count] }

// The job's packing has to have places.
pub fn Contacts.find<n>(edit self, job: Job, keys: [Key<n>]) {
  @find_spots(job, keys)
  @pair_spots()
  @measure(job)
}

simd fn Contacts.find_spots<n>(edit self, job: Job, keys: [Key<n>]) {
  require keys.size <= lane_count

  @spots.clear()
  @lanes.clear()
  @first_codes.clear()
  @second_codes.clear()
  var words = [u64(0); lane_count], places = [u32(0); lane_count], loaded_word = -1
  for member, piece in @members {
    field = job.packing.place_field(piece)
    if field.word != loaded_word {
      for lane, key in keys { words[lane] = key.words[field.word] }
      loaded_word = field.word
    }

    for lane in 0..lane_count { places[lane] = field.place_in_word(words[lane]) }
    var left = Lanes.first(keys.size)
    while left.lowest() is some(lane) {
      lanes = Lanes.where_equal(places, places[lane]).both(left)
      left = left.without(lanes)
      code = code_of(job.packing.stored_offset(keys[lane], piece))
      @spots.push(Spot { member, offset: job.packing.offset_of(keys[lane], piece) })
      @lanes.push(lanes)
      @first_codes.push((u64(member) << 58) +% code)
      @second_codes.push((u64(member) << 52) -% code)
    }
  }

  @racks.grow_to(@lanes.size.ceil_div(rack_size), LaneRack {})
  for spot, lanes in @lanes { @racks[spot / rack_size].set(spot % rack_size, lanes) }
}

// Each coordinate has two bits to spare, so the difference of two codes identifies that of the
// offsets.
inline fn code_of(stored: Point) -> u64 {
  width = coordinate_bits + 2
  u64(stored.x) | (u64(stored.y) << width) | (u64(stored.z) << (2 * width))
}

simd fn Contacts.pair_spots(edit self) {
  var count: Size = 0, earlier: Size = 0
  for first, spot in @spots {
    if spot.member != @spots[earlier].member { earlier = first }
    @room.grow_to(count + earlier, Contact {})
    edit room = @room[..]
    lanes = @lanes[first]
    for start in 0..earlier by 64 {
      size = min(earlier - start, 64)
      var sharing = u64(0)
      for at in 0..size by rack_size {
        sharing |= u64(@racks[(start + at) / rack_size].sharing(lanes)) <<% at
      }

      group.each_member(sharing & (u64.max_value() >> (64 - size)), bit => {
        (room[count].first, room[count].second) = (u16(first), u16(start + bit))
        count += 1
      })
    }
  }

  @count = count
}

simd fn Contacts.measure(edit self, job: Job) {
  @memos.grow_to(1 << memo_bits, Memo {})
  edit memos = @memos[..1 << memo_bits]
  (first_codes, second_codes) = (@first_codes[..], @second_codes[..])
  for start in 0..@count by 64 {
    edit part = @room[start..min(start + 64, @count)]
    var unknown = u64(0)
    for index, edit contact in part {
      code = first_codes[contact.first] +% second_codes[contact.second]
      memo = memos[memo_slot(code)]
      contact.distances = memo.distances
      unknown |= u64(memo.code != code) <<% index
    }

    group.each_member(unknown, index => {
      edit contact = part[index]
      code = first_codes[contact.first] +% second_codes[contact.second]
      distances = read_masks(job, @members, @spots[contact.first], @spots[contact.second])
      for k, edit furthest in @furthest.bytes { furthest = max(furthest, distances.bytes[k]) }
      contact.distances = distances
      memos[memo_slot(code)] = Memo { code, distances }
    })
  }
}

inline fn memo_slot(code: u64) -> Int { Int(key_set.hash_of(code) >> (64 - memo_bits)) }

// No contact's distance along the axis is above this, which is at least 1.
pub fn Contacts.furthest_along(self, a: Size) -> Size {
  max(@furthest.bytes[2 * a], @furthest.bytes[2 * a + 1])
}

inline fn read_masks(job: Job, members: [Int], first: Spot, second: Spot) -> Distances {
  var distances = Distances {}
  offset = first.offset.minus(second.offset)
  for a, axis in Axis.all {
    room = job.masks.room(members[first.member], members[second.member], offset, axis)
    distances.bytes[2 * a] = hit_distance(room.ahead)
    distances.bytes[2 * a + 1] = hit_distance(room.behind)
  }

  distances
}

inline fn hit_distance(room: Int) -> u8 {
  if room == masks.unlimited { 0 } else { u8(min(room + 1, horizon)) }
}
