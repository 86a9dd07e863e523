// What a search of one cluster is given.
import ./geometry { Point }
import ./group { Group }
import ./limits { Limits }
import ./masks { Masks }
import ./motion { Position }
import ./packing { Packing }
import ./puzzle { Puzzle, max_pieces }
import ./ration { Ration }
import ./rounds { Pace }

// `offsets` has an item for each of the puzzle's pieces. The work is spread over `crew_count`
// threads at most, which makes no difference to the answer.
pub type Job {
  pub readonly masks: read Masks,
  pub readonly packing: Packing,
  pub readonly cluster: Group,
  pub readonly offsets: [Point],
  pub readonly max_positions: Int,
  pub readonly slides_before_cutoff: Int,  // A position that has more cuts the search short.
  pub readonly ration: Ration,
  pub readonly pace: Pace,
  pub readonly crew_count: Size,
}
  claim @masks.pieces == @packing.pieces, @cluster == @packing.cluster

pub fn Job.new(
  puzzle: Puzzle,
  masks: Masks,
  cluster: Group,
  offsets: [Point],
  limits: Limits,
  pace: Pace,
  crew_count: Size,
) -> Job {
  proved require masks.pieces == puzzle.pieces
  claim result.start() == motion.position(puzzle.pieces, cluster, offsets), result.pace == pace
  claim result.max_positions == limits.max_positions

  Limits { max_positions, max_work } = limits
  packing = Packing.new(puzzle, cluster)
  ration = Ration {
    work: max_work,
    piece_count: cluster.count_ones(),
    key_words: key_size(packing.word_count),
    has_places: packing.has_places,
  }

  Job {
    masks,
    packing,
    cluster,
    offsets,
    max_positions,
    slides_before_cutoff: min(max_positions, ration.slides_per_position()),
    ration,
    pace,
    crew_count,
  }
}

// This is a word for each coordinate of each piece but the anchor.
pub const longest_key = 3 * (max_pieces - 1)

// The search is compiled for a few sizes of key.
pub table key_size(word_count: Size) -> Size {
  1       => 1
  2       => 2
  3..=4   => 4
  5..=6   => 6
  7..=12  => 12
  13..=24 => 24
  else    => longest_key
}

pub spec fn Job.start(self) -> Position { motion.position(@packing.pieces, @cluster, @offsets) }
