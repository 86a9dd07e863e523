// Finds the fewest slides that free a piece or a group from a cluster, breadth first.
import big
import ./census { Census, Count }
import ./class_search
import ./geometry { Point }
import ./group { Group }
import ./job { Job, key_size }
import ./key_search { KeySearch }
import ./limits { Cutoff, Limits, most_visited, no_limit }
import ./masks { Masks }
import ./motion { Position }
import ./pushes
import ./puzzle { Puzzle }
import ./rounds { Pace }
import ./scout { Exit, Scout, Slide }
import ./short_cuts { Timing }
import ./twins { Twins, have_mixed }

// After its head start, a census examines this many classes for each position that the search has
// reached. So whichever has less to do finishes first, without much being wasted on the other.
const census_lead = 8

// This many positions of each level are looked at, to see whether twins have mixed.
const mixing_sample = 256

// Counting the classes of more positions would take too much memory.
const class_sample = 1 << 19

// With 52 pieces, trying this many pushes takes about a tenth of a second.
const max_pushes = 10_000

// How a search goes about its work, within its limits.
pub data Tactics {
  pace: Pace = Pace {},

  // If the start has more slides than this, its pushes are tried first. That may find another plan.
  slides_before_pushes: Size = 1 << 15,
  short_cuts: Timing? = Timing {},
}

// A search that goes by these is proved throughout.
pub const without_short_cuts = Tactics { short_cuts: none }

pub type Outcome =
  | opens(slides: List<Slide>, exit: Exit)
  | locked  // Every position that can be reached was examined, and none has an exit.
  | cut_short(Cutoff)

// A short cut is a census or a search by classes, which are for twins. They aren't proved.
pub data Finding { outcome: Outcome, positions: big.Integer, took_short_cut: Bool = false }
  where positions.sign() == 1

// If the cluster is said to be locked it is, and nothing comes free with fewer slides than were
// found.
pub spec fn Finding.is_true_of(self, start: Position) -> Bool {
  match @outcome {
    :opens(slides, _) => start.holds_for(slides.size)
    :locked => start.is_locked()
    :cut_short(_) => true
  }
}

// `offsets` has an item for each of the puzzle's pieces. The cluster needs at least two of them.
pub fn find_exit(
  puzzle: Puzzle,
  masks: Masks,
  cluster: Group,
  offsets: [Point],
  limits: Limits,
  crew_count: Size,
  tactics: Tactics,
) -> Finding {
  proved require masks.pieces == puzzle.pieces
  claim result.took_short_cut or result.is_true_of(motion.position(puzzle.pieces, cluster, offsets))
  claim if result.took_short_cut { tactics.short_cuts is not none }

  // It keeps near its limit.
  claim result.took_short_cut or result.positions.value() <= most_visited(limits.max_positions)

  var scout = Scout.new(cluster)
  if scout.examine(masks, offsets) is some(exit) {
    return Finding { outcome: :opens([], exit), positions: big.Integer.from_int(1) }
  }

  job = Job.new(puzzle, masks, cluster, offsets, limits, tactics.pace, crew_count)
  var slides = List<Slide>()
  scout.list(:slides, tactics.slides_before_pushes, edit slides)
  if slides.size > tactics.slides_before_pushes and try_pushes(job) is some(finding) {
    return finding
  }

  match key_size(job.packing.word_count) {
    1 => run_with_twins<1>(job, puzzle, tactics.short_cuts)
    2 => run_with_twins<2>(job, puzzle, tactics.short_cuts)
    4 => run_with_twins<4>(job, puzzle, tactics.short_cuts)
    6 => run_with_twins<6>(job, puzzle, tactics.short_cuts)
    12 => run_with_twins<12>(job, puzzle, tactics.short_cuts)
    24 => run_with_twins<24>(job, puzzle, tactics.short_cuts)
    else => run_with_twins<153>(job, puzzle, tactics.short_cuts)
  }
}

// Looks for a push from the start after which a single piece comes free. As the start is shut, no
// search could do better.
fn try_pushes(job: Job) -> Finding? {
  claim if result is some(finding) {
    not finding.took_short_cut
      and finding.positions.value() <= 1 + max_pushes
      and finding.outcome is :opens(slides, _)
      and slides.size == 1
  }

  var scout = Scout.new(job.cluster)
  listed = pushes.list(job.masks, job.cluster, job.offsets)
  for earlier, push in listed.first_items(min(max_pushes, job.max_positions)) {
    var offsets = copy job.offsets
    push.apply(edit offsets)
    if scout.examine(job.masks, offsets) is some(exit) and exit.frees_one_piece {
      return Finding { outcome: open_by(job, [push]), positions: big.Integer.from_int(earlier + 2) }
    }
  }

  none
}

// The search starts on keys, and takes a short cut if it grows large and its twins change places.
fn run_with_twins<n>(job: Job, puzzle: Puzzle, short_cuts: Timing?) -> Finding {
  claim if result.took_short_cut {
    short_cuts is not none
  } else {
    result.is_true_of(job.start()) and result.positions.value() <= most_visited(job.max_positions)
  }

  timing = short_cuts else return finish(job, KeySearch.new<n>(job))
  twins = Twins.new(puzzle, job.cluster, job.packing)
  start = job.packing.pack<n>(job.offsets)
  var search = KeySearch.new<n>(job), mixed = Twins { sets: [] }
  var census: Census<n>? = none, count = Count.unfinished
  var next_class_try = timing.positions_before_classes
  loop {
    search.do_level()
    if search.progress.is_finished() { break }
    sample = search.level().last_items(mixing_sample)
    for set in twins.sets {
      if not mixed.sets.has(set) and have_mixed(set, job.packing, start, sample) {
        mixed.sets.push(set)
      }
    }

    positions = search.progress.trail.size()
    if mixed.sets.is_empty() or positions < timing.positions_before_census { continue }
    if count == :unfinished {
      var counting = census.take() else Census.new<n>(job, twins)
      count = counting.advance(job, twins, timing.census_head_start + census_lead * positions)
      if count is :locked(total) { return counted(total) }
      if count == :unfinished { census = counting }
    }

    // A cluster with an exit has to be searched whatever work that takes, so no ration applies.
    if count == :has_exit and positions > next_class_try {
      if try_classes(job, twins, timing, search) is some(finding) { return finding }
      next_class_try = 4 * positions
    }
  }

  // A census has a ration of its own.
  finding = finish(job, search)
  if finding.outcome is :cut_short(:work) and count == :unfinished and not twins.sets.is_empty() {
    var counting = census.take() else Census.new<n>(job, twins)
    if counting.advance(job, twins, no_limit) is :locked(total) { return counted(total) }
  }

  finding
}

fn counted(take positions: big.Integer) -> Finding {
  Finding { outcome: :locked, positions, took_short_cut: true }
}

// Starts again by classes, if the search so far suggests that it would pay.
fn try_classes<n>(job: Job, twins: Twins, timing: Timing, search: KeySearch<n>) -> Finding? {
  claim if result is some(finding) { finding.took_short_cut }

  sample = search.level().last_items(class_sample)
  would_pay = 2 * twins.count_classes(job.packing, sample) <= sample.size
  if not (would_pay or timing.is_eager_for_classes) { return none }

  // The search by keys has already counted the positions of the first levels.
  path = try class_search.find_path<n>(job, twins)
  positions = search.progress.trail.size() + path.level_sizes[search.progress.depth + 1..].sum()
  Finding {
    outcome: open_by(job, path.slides),
    positions: big.Integer.from_int(positions),
    took_short_cut: true,
  }
}

fn finish<n>(job: Job, take search: KeySearch<n>) -> Finding {
  claim not result.took_short_cut, result.is_true_of(old search.job.start())
  claim result.positions.value() <= most_visited(old search.job.max_positions)

  while not search.progress.is_finished() { search.do_level() }
  conclude(job, search)
}

fn conclude<n>(job: Job, search: KeySearch<n>) -> Finding {
  // A search that was cut short never says "locked".
  claim (result.outcome is :locked)
    == (search.progress.goal is none and search.progress.is_exhausted())
  claim if result.outcome is :opens(slides, _) { slides.size == search.progress.depth }
  claim not result.took_short_cut, result.positions.value() == search.progress.trail.size()

  progress = search.progress
  positions = big.Integer.from_int(progress.trail.size())
  if progress.goal is none and progress.is_exhausted() {
    return Finding { outcome: :locked, positions }
  }

  // A rationed search that's cut short drops any goal, since with no ration it might have gone on
  // to another exit, or another count.
  if progress.cutoff is some(cutoff) and (progress.goal is none or job.ration.is_limited()) {
    return Finding { outcome: :cut_short(cutoff), positions }
  }

  goal = progress.goal else panic("a search ends when it's exhausted, is cut short or has a goal")
  slides = search.slides_to(goal.position)
  if slides.size != progress.depth {
    panic("the goal is in the first level that wasn't searched whole")
  }

  Finding { outcome: open_by(job, slides), positions }
}

// The slides have to lead to an exit.
fn open_by(job: Job, path: [Slide]) -> Outcome {
  claim result is :opens(slides, _) and slides.size == path.size

  slides = path.map(slide => job.packing.with_anchor_still(slide))
  var scout = Scout.new(job.cluster), offsets = copy job.offsets
  for slide in slides { slide.apply(edit offsets) }
  :opens(slides, scout.examine(job.masks, offsets) else panic("a goal has an exit"))
}
