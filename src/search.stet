// Finds the fewest slides that free a piece or a group from a cluster, breadth first.
//
// Each level of positions is shared among some workers, and done in rounds. In a round the workers
// run on all cores and only read the set of positions that have been reached, which weeds out most
// of what they find. Between rounds, one thread adds the rest in the workers' order. So there are
// no locks, and the answer is the same on any number of cores.
import ./geometry { Axis, Point }
import ./group { Group }
import ./key_set { KeySet }
import ./masks { Masks }
import ./packing { Key, Packing }
import ./puzzle { Puzzle }
import ./scout { Exit, Scout }

// How a level is divided. It decides which shortest plan is found, and where a limit stops a
// search, so changing a default changes reports. Tests pass small numbers, to get many rounds.
pub data Pace {
  share_count: Size = 16,

  // A share's round ends after this many positions, or once it has this many finds to hand in.
  positions_per_round: Size = 1024,
  finds_per_round: Size = 4096,

  // The finds are only counted each time that the share has tried this many more slides.
  slides_per_count: Size = 64,
}

// This many lookups are prefetched together, so that their cache misses overlap.
const lookup_batch = 64

// The distance is negative for a slide against the axis.
pub data Slide { moving: Group, axis: Axis, distance: Int }

pub type Outcome =
  | opens(slides: List<Slide>, exit: Exit)
  | locked     // Every position that can be reached was examined, and none has an exit.
  | cut_short  // There are more positions than the search was allowed.

pub data Finding { outcome: Outcome, positions: Int }

// `offsets` has an item for each of the puzzle's pieces. The cluster needs at least two of them.
pub fn find_exit(
  puzzle: Puzzle,
  masks: Masks,
  cluster: Group,
  offsets: [Point],
  max_positions: Int,
  pace: Pace = Pace {},
) -> Finding {
  var scout = Scout.new(cluster)
  if scout.examine(masks, offsets) is some(exit) {
    return Finding { outcome: :opens([], exit), positions: 1 }
  }

  // The search is compiled for a few sizes of key. The last has a word for each coordinate of 51
  // pieces, which is the most that there can be beside the anchor.
  job = Job { masks, packing: Packing.new(puzzle, cluster), cluster, offsets, max_positions, pace }
  match job.packing.word_count {
    1 => job.run<1>()
    2 => job.run<2>()
    3..=4 => job.run<4>()
    5..=8 => job.run<8>()
    9..=24 => job.run<24>()
    else => job.run<153>()
  }
}

type Job {
  masks: read Masks,
  packing: Packing,
  cluster: Group,
  offsets: [Point],
  max_positions: Int,
  pace: Pace,
}

// `parent` is the index, in the level before, of a position that's one slide away.
data Position<n> { key: Key<n>, parent: Size }

// A position that has an exit, by its index in the last level.
data Goal { index: Size, exit: Exit }

// Keeps the earlier goal, unless the later one frees a single piece and the earlier one doesn't.
fn better_goal(earlier: Goal?, later: Goal?) -> Goal? {
  if is_ideal(later) and not is_ideal(earlier) { later } else { earlier else later }
}

fn is_ideal(goal: Goal?) -> Bool { goal?.exit.frees_one_piece else false }

type Search<n> {
  reached: KeySet<n>,
  workers: List<Worker<n>>,
  goal: Goal? = none,
  is_over_limit: Bool = false,
}

fn Job.run<n>(self) -> Finding {
  workers = List.filled_by(@pace.share_count, _ => Worker.new<n>(self))
  var search = Search { reached: KeySet.new<n>(), workers }
  var levels = List<List<Position<n>>>(), next = List<Position<n>>()
  admit([Position { key: @packing.pack<n>(@offsets), parent: 0 }], edit search.reached, edit next)
  while not next.is_empty() and search.goal is none and not search.is_over_limit {
    levels.push(next)
    next = search.next_level(self, levels[levels.size - 1])
  }

  outcome: Outcome = if search.goal is some(goal) {
    :opens(@slides_to(levels, goal.index), goal.exit)
  } else if search.is_over_limit {
    :cut_short
  } else {
    :locked
  }

  Finding { outcome, positions: search.reached.size }
}

// Once there's a goal, or no room for more positions, the rest of the level is only examined for
// an exit that's better.
fn Search.next_level(edit self, job: Job, level: [Position<n>]) -> List<Position<n>> {
  for index, edit worker in @workers {
    worker.next = level.size * index / job.pace.share_count
    worker.end = level.size * (index + 1) / job.pace.share_count
  }

  var next = List<Position<n>>()
  while not is_ideal(@goal) and @workers.any(worker => worker.next < worker.end) {
    wants_more = @goal is none and not @is_over_limit
    @workers.parallel_each((_, edit worker) => worker.work(job, level, @reached, wants_more))
    for index in 0..@workers.size {
      admit(@workers[index].finds, edit @reached, edit next)
      @goal = better_goal(@goal, @workers[index].goal)
      if @workers[index].is_over_limit or @reached.size > job.max_positions {
        @is_over_limit = true
      }
    }
  }

  next
}

// Adds the finds that haven't been reached before to the level.
fn admit<n>(finds: [Position<n>], edit reached: KeySet<n>, edit level: List<Position<n>>) {
  for batch in finds.chunks(lookup_batch) {
    for find in batch { reached.prefetch(find.key) }
    for find in batch {
      if reached.add(find.key) { level.push(find) }
    }
  }
}

// A worker's share of the level is from `next` up to `end`.
type Worker<n> {
  scout: Scout,
  offsets: List<Point>,
  next: Size = 0,
  end: Size = 0,
  unchecked: List<Position<n>> = [],  // These have been prefetched, and not yet looked up.
  finds: List<Position<n>> = [],
  goal: Goal? = none,
  is_over_limit: Bool = false,
}

type TooManySlides {}

fn Worker.new<n>(job: Job) -> Worker<n> {
  Worker<n> { scout: Scout.new(job.cluster), offsets: job.offsets }
}

fn Worker.work(edit self, job: Job, level: [Position<n>], reached: KeySet<n>, wants_more: Bool) {
  @finds.clear()
  stop = min(@next + job.pace.positions_per_round, @end)
  while @next < stop and @finds.size < job.pace.finds_per_round {
    key = level[@next].key
    job.packing.unpack(key, edit @offsets)
    if @scout.examine(job.masks, @offsets) is some(exit) {
      @goal = better_goal(@goal, Goal { index: @next, exit })
    } else if wants_more and @goal is none and not @is_over_limit {
      @try_slides(job, key, reached) catch _ { @is_over_limit = true }
    }

    @next += 1
  }

  keep_unreached(edit @unchecked, reached, edit @finds)
}

// With many loose pieces, a single position can have more slides than would fit in memory. Each
// leads somewhere different, so they count toward the limit.
inline fn Worker.try_slides(edit self, job: Job, key: Key<n>, reached: KeySet<n>) {
  var slide_count = 0
  @scout.each_slide((moving, axis, distance) => {
    slide_count += 1
    if slide_count > job.max_positions { fail TooManySlides {} }
    neighbor = job.packing.slide(key, moving, axis, distance)
    reached.prefetch(neighbor)
    @unchecked.push(Position { key: neighbor, parent: @next })
    if @unchecked.size == job.pace.slides_per_count {
      keep_unreached(edit @unchecked, reached, edit @finds)
    }
  })
}

fn keep_unreached<n>(
  edit unchecked: List<Position<n>>,
  reached: KeySet<n>,
  edit finds: List<Position<n>>,
) {
  for position in unchecked {
    if not reached.has(position.key) { finds.push(position) }
  }

  unchecked.clear()
}

// Follows the parents back from a position in the last level.
fn Job.slides_to<n>(self, levels: [List<Position<n>>], last: Size) -> List<Slide> {
  var slides = List<Slide>(), index = last, before = copy @offsets, after = copy @offsets
  for depth in reverse 1..levels.size {
    position = levels[depth][index]
    index = position.parent
    @packing.unpack(levels[depth - 1][index].key, edit before)
    @packing.unpack(position.key, edit after)
    slides.push(slide_between(before, after))
  }

  slides.reversed()
}

fn slide_between(before: [Point], after: [Point]) -> Slide {
  var moving: Group = 0, change = geometry.origin
  for piece, offset in after {
    if offset == before[piece] { continue }
    moving |= group.only(piece)
    change = offset.minus(before[piece])
  }

  axis = Axis.all.first_where(axis => change.along(axis) != 0) else panic("a slide moves something")
  Slide { moving, axis, distance: change.along(axis) }
}
