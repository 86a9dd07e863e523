// Counts of positions, and the limits on them. A census can count far more than fit in an Int.
import big

pub const no_limit = Int.max_value()

pub fn is_within(count: big.Integer, limit: Int) -> Bool {
  claim result == (limit == no_limit or count.value() <= limit)

  limit == no_limit or count.compare(big.Integer.from_int(limit)) <= 0
}

// Returns the lowest limit that the count is within.
pub fn as_limit(count: big.Integer) -> Int { count.to_int() else no_limit }
