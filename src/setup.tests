// What a test needs to search a puzzle.
import big
import ./geometry { Point }
import ./group { Group }
import ./job { Job }
import ./limits { Limits, is_within, no_limit }
import ./masks { Masks }
import ./puzzle { Puzzle }
import ./rounds { Pace }
import ./search { Finding, Tactics, without_short_cuts }

pub data Setup { puzzle: Puzzle, masks: Masks, cluster: Group, offsets: List<Point> }

// The cluster is the whole puzzle, as it's drawn.
pub fn Setup.new(puzzle: Puzzle) -> Setup {
  Setup {
    puzzle,
    masks: Masks.new(puzzle),
    cluster: group.first(puzzle.pieces.size),
    offsets: puzzle.pieces.map(_ => geometry.origin),
  }
}

pub fn Setup.parse(drawing: Str) -> Setup { Setup(Puzzle.parse(drawing)) }

pub fn Setup.job(self, max_positions: Int, crew_count: Size = 1) -> Job {
  Job.new(@puzzle, @masks, @cluster, @offsets, Limits { max_positions }, Pace {}, crew_count)
}

pub fn Setup.search(
  self,
  max_positions: Int = no_limit,
  crew_count: Size = 1,
  tactics: Tactics = Tactics {},
  max_work: Int = no_limit,
) -> Finding {
  limits = Limits { max_positions, max_work }
  search.find_exit(@puzzle, @masks, @cluster, @offsets, limits, crew_count, tactics)
}

// Searches with no short cuts.
pub fn Setup.proved_search(self, max_positions: Int) -> Finding {
  @search(max_positions, tactics: without_short_cuts)
}

// A census has called the cluster locked, where a search was cut short. This follows it with the
// proved search to the end, or as far as a test can afford.
pub fn Setup.expect_true_count(self, count: big.Integer) {
  limit = 50_000
  proved = @proved_search(limit)
  if is_within(count, limit) {
    expect proved == Finding { outcome: :locked, positions: count }
  } else {
    expect proved.outcome == :cut_short(:positions)
  }
}

pub fn small_count(finding: Finding) -> Int {
  finding.positions.to_int() else panic("there are few positions")
}

pub fn locked(positions: Int, took_short_cut: Bool = false) -> Finding {
  Finding { outcome: :locked, positions: big.Integer.from_int(positions), took_short_cut }
}
