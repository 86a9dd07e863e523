// Finds the fewest slides that free a piece or a group from a cluster, breadth first.
import ./geometry { Point }
import ./group { Group }
import ./job { Job }
import ./key_search { KeySearch }
import ./masks { Masks }
import ./packing { Packing }
import ./puzzle { Puzzle }
import ./rounds { Pace, Progress }
import ./scout { Exit, Scout, Slide }

pub type Outcome =
  | opens(slides: List<Slide>, exit: Exit)
  | locked     // Every position that can be reached was examined, and none has an exit.
  | cut_short  // There are more positions than the search was allowed.

pub data Finding { outcome: Outcome, positions: Int }

// `offsets` has an item for each of the puzzle's pieces. The cluster needs at least two of them.
pub fn find_exit(
  puzzle: Puzzle,
  masks: Masks,
  cluster: Group,
  offsets: [Point],
  max_positions: Int,
  crew_count: Size = 1,
  pace: Pace = Pace {},
) -> Finding {
  var scout = Scout.new(cluster)
  if scout.examine(masks, offsets) is some(exit) {
    return Finding { outcome: :opens([], exit), positions: 1 }
  }

  // The search is compiled for a few sizes of key. The last has a word for each coordinate of 51
  // pieces, which is the most that there can be beside the anchor.
  packing = Packing.new(puzzle, cluster)
  job = Job { masks, packing, cluster, offsets, max_positions, pace, crew_count }
  match job.packing.word_count {
    1 => run<1>(job)
    2 => run<2>(job)
    3..=4 => run<4>(job)
    5..=6 => run<6>(job)
    7..=12 => run<12>(job)
    13..=24 => run<24>(job)
    else => run<153>(job)
  }
}

fn run<n>(job: Job) -> Finding {
  var search = KeySearch.new<n>(job)
  while not search.progress.is_finished() { search.do_level(job) }
  conclude(job, search.progress, position => search.slides_to(job, position))
}

fn conclude(job: Job, progress: Progress, slides_to: fn(Size) -> List<Slide>) -> Finding {
  positions = progress.trail.size()
  goal = progress.goal else return Finding {
    outcome: if progress.is_over_limit { :cut_short } else { :locked },
    positions,
  }

  slides = slides_to(goal.position).map(slide => job.packing.with_anchor_still(slide))
  var scout = Scout.new(job.cluster), offsets = copy job.offsets
  for slide in slides { slide.apply(edit offsets) }
  exit = scout.examine(job.masks, offsets) else panic("a goal has an exit")
  Finding { outcome: :opens(slides, exit), positions }
}
