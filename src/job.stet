// What a search of one cluster is given.
import ./geometry { Point }
import ./group { Group }
import ./masks { Masks }
import ./packing { Packing }
import ./rounds { Pace }

// `offsets` has an item for each of the puzzle's pieces. The work is spread over `crew_count`
// threads at most, which makes no difference to the answer.
pub data Job {
  masks: read Masks,
  packing: Packing,
  cluster: Group,
  offsets: [Point],
  max_positions: Int,
  pace: Pace,
  crew_count: Size,
}
