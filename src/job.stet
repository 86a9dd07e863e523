// What a search of one cluster is given.
import ./geometry { Point }
import ./group { Group }
import ./masks { Masks }
import ./motion { Position }
import ./packing { Packing }
import ./puzzle { Puzzle }
import ./rounds { Pace }

// `offsets` has an item for each of the puzzle's pieces. The work is spread over `crew_count`
// threads at most, which makes no difference to the answer.
pub type Job {
  pub readonly masks: read Masks,
  pub readonly packing: Packing,
  pub readonly cluster: Group,
  pub readonly offsets: [Point],
  pub readonly max_positions: Int,
  pub readonly pace: Pace,
  pub readonly crew_count: Size,
}
  claim @masks.pieces == @packing.pieces, @cluster == @packing.cluster

pub fn Job.new(
  puzzle: Puzzle,
  masks: Masks,
  cluster: Group,
  offsets: [Point],
  max_positions: Int,
  pace: Pace,
  crew_count: Size,
) -> Job {
  proved require masks.pieces == puzzle.pieces
  claim result.start() == motion.position(puzzle.pieces, cluster, offsets), result.pace == pace

  packing = Packing.new(puzzle, cluster)
  Job { masks, packing, cluster, offsets, max_positions, pace, crew_count }
}

pub spec fn Job.start(self) -> Position { motion.position(@packing.pieces, @cluster, @offsets) }
