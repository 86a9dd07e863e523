// What stops one search of a cluster before it has an answer. A census can count far more positions
// than fit in an Int, so counts are big integers.
import big

pub const no_limit = Int.max_value()

// `max_positions` is the user's limit, which is tested between rounds. `max_work` is the program's
// own, for a search whose verdict can be had another way. src/ration.stet has its rates.
pub data Limits { max_positions: Int, max_work: Int = no_limit }

// Which of those cut a search short. If it passed both, it's the positions.
pub type Cutoff = positions | work

// A round can take a search past its limit, but no search visits more positions than this.
pub spec fn most_visited(max_positions: Int) -> Int { max(2 * max_positions, 100_000) }

pub fn is_within(count: big.Integer, limit: Int) -> Bool {
  claim result == (limit == no_limit or count.value() <= limit)

  limit == no_limit or count.compare(big.Integer.from_int(limit)) <= 0
}

// Returns the lowest limit that the count is within.
pub fn as_limit(count: big.Integer) -> Int { count.to_int() else no_limit }
