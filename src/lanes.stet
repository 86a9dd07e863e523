// A set of the positions in a batch, with a bit for each. It's the size of a vector register.
import masks as bitmasks

const word_count = 4
pub const lane_count = 64 * word_count

pub data Lanes { words: [u64; word_count] = [0; word_count] }

pub spec fn Lanes.holds(self, lane: Int) -> Bool {
  0 <= lane < lane_count and has_bit(@words[lane / 64], lane % 64)
}

pub spec fn Lanes.meets(self, other: Lanes) -> Bool {
  any lane in 0..lane_count { @holds(lane) and other.holds(lane) }
}

// Returns the lanes from 0 to count - 1.
pub fn Lanes.first(count: Size) -> Lanes {
  claim every lane in 0..lane_count { result.holds(lane) == (lane < count) }

  var lanes = Lanes {}
  for i in 0..word_count {
    bits = (count - 64 * i).clamp(0, 64)
    lanes.words[i] = if bits == 64 { u64.max_value() } else { (u64(1) << bits) - 1 }
  }

  lanes
}

pub inline fn Lanes.where_equal(values: [u32; lane_count], value: u32) -> Lanes {
  claim every lane in 0..lane_count { result.holds(lane) == (values[lane] == value) }

  var lanes = Lanes {}
  for i in 0..word_count {
    lanes.words[i] = bitmasks.bitmask_x64(k => values[64 * i + k] == value)
  }

  lanes
}

pub inline fn Lanes.both(self, other: Lanes) -> Lanes {
  claim every lane in 0..lane_count { result.holds(lane) == (@holds(lane) and other.holds(lane)) }

  var lanes = self
  for i in 0..word_count { lanes.words[i] &= other.words[i] }
  lanes
}

pub inline fn Lanes.either(self, other: Lanes) -> Lanes {
  claim every lane in 0..lane_count { result.holds(lane) == (@holds(lane) or other.holds(lane)) }

  var lanes = self
  for i in 0..word_count { lanes.words[i] |= other.words[i] }
  lanes
}

pub inline fn Lanes.without(self, other: Lanes) -> Lanes {
  claim every lane in 0..lane_count {
    result.holds(lane) == (@holds(lane) and not other.holds(lane))
  }

  var lanes = self
  for i in 0..word_count { lanes.words[i] &= ~other.words[i] }
  lanes
}

pub inline fn Lanes.add(edit self, other: Lanes) {
  claim every lane in 0..lane_count {
    @holds(lane) == ((old self).holds(lane) or other.holds(lane))
  }

  for i in 0..word_count { @words[i] |= other.words[i] }
}

pub inline fn Lanes.is_empty(self) -> Bool {
  claim if result {
    every lane in 0..lane_count { not @holds(lane) }
  }

  var bits = u64(0)
  for i in 0..word_count { bits |= @words[i] }
  bits == 0
}

pub inline fn Lanes.has(self, lane: Size) -> Bool {
  claim result == @holds(lane)

  (@words[lane / 64] >> (lane % 64)) & 1 == 1
}

pub inline fn Lanes.lowest(self) -> Int? {
  claim if result is some(lane) {
    @holds(lane)
  } else {
    every lane in 0..lane_count { not @holds(lane) }
  }

  for i in 0..word_count {
    if @words[i] != 0 { return 64 * i + @words[i].trailing_zeros() }
  }

  none
}

pub const rack_size = 16

// Several sets of lanes, stored word by word so that all can be tested at once.
pub data LaneRack { words: [[u64; rack_size]; word_count] = [[0; rack_size]; word_count] }

pub spec fn LaneRack.has_at(self, index: Int, lanes: Lanes) -> Bool {
  0 <= index < rack_size and every i in 0..word_count { @words[i][index] == lanes.words[i] }
}

pub inline fn LaneRack.set(edit self, index: Size, lanes: Lanes) {
  claim @has_at(index, lanes)
  claim every k in 0..rack_size {
    every other: Lanes {
      if k != index and (old self).has_at(k, other) { @has_at(k, other) }
    }
  }

  for i in 0..word_count { @words[i][index] = lanes.words[i] }
}

// Returns a bit for each set, which says whether it has any of these lanes.
pub inline fn LaneRack.sharing(self, lanes: Lanes) -> u16 {
  claim every k in 0..rack_size {
    every other: Lanes {
      if @has_at(k, other) and lanes.meets(other) { has_bit(result, k) }
    }
  }

  var common = [u64(0); rack_size]
  for i in 0..word_count {
    invariant every k in 0..rack_size {
      every j in 0..i {
        if @words[j][k] & lanes.words[j] != 0 { common[k] != 0 }
      }
    }

    for k in 0..rack_size { common[k] |= @words[i][k] & lanes.words[i] }
  }

  bitmasks.bitmask_x16(k => common[k] != 0)
}
