// A set of the positions in a batch, with a bit for each. It's the size of a vector register.
import masks as bitmasks

const word_count = 4
pub const lane_count = 64 * word_count

pub data Lanes { words: [u64; word_count] = [0; word_count] }

// Returns the lanes from 0 to count - 1.
pub fn Lanes.first(count: Size) -> Lanes {
  var lanes = Lanes {}
  for i in 0..word_count {
    bits = (count - 64 * i).clamp(0, 64)
    lanes.words[i] = if bits == 64 { u64.max_value() } else { (u64(1) << bits) - 1 }
  }

  lanes
}

pub inline fn Lanes.where_equal(values: [u32; lane_count], value: u32) -> Lanes {
  var lanes = Lanes {}
  for i in 0..word_count {
    lanes.words[i] = bitmasks.bitmask_x64(k => values[64 * i + k] == value)
  }

  lanes
}

pub inline fn Lanes.both(self, other: Lanes) -> Lanes {
  var lanes = self
  for i in 0..word_count { lanes.words[i] &= other.words[i] }
  lanes
}

pub inline fn Lanes.either(self, other: Lanes) -> Lanes {
  var lanes = self
  for i in 0..word_count { lanes.words[i] |= other.words[i] }
  lanes
}

pub inline fn Lanes.without(self, other: Lanes) -> Lanes {
  var lanes = self
  for i in 0..word_count { lanes.words[i] &= ~other.words[i] }
  lanes
}

pub inline fn Lanes.add(edit self, other: Lanes) {
  for i in 0..word_count { @words[i] |= other.words[i] }
}

pub inline fn Lanes.is_empty(self) -> Bool {
  var bits = u64(0)
  for i in 0..word_count { bits |= @words[i] }
  bits == 0
}

pub inline fn Lanes.has(self, lane: Size) -> Bool { (@words[lane / 64] >> (lane % 64)) & 1 == 1 }

pub inline fn Lanes.lowest(self) -> Int? {
  for i in 0..word_count {
    if @words[i] != 0 { return 64 * i + @words[i].trailing_zeros() }
  }

  none
}

pub const rack_size = 16

// Several sets of lanes, stored word by word so that all can be tested at once.
pub data LaneRack { words: [[u64; rack_size]; word_count] = [[0; rack_size]; word_count] }

pub inline fn LaneRack.set(edit self, index: Size, lanes: Lanes) {
  for i in 0..word_count { @words[i][index] = lanes.words[i] }
}

// Returns a bit for each set, which says whether it has any of these lanes.
pub inline fn LaneRack.sharing(self, lanes: Lanes) -> u16 {
  var common = [u64(0); rack_size]
  for i in 0..word_count {
    for k in 0..rack_size { common[k] |= @words[i][k] & lanes.words[i] }
  }

  bitmasks.bitmask_x16(k => common[k] != 0)
}
