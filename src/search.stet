// Finds the fewest slides that free a piece or a group from a cluster, breadth first.
import big
import ./geometry { Point }
import ./group { Group }
import ./job { Job, key_size, longest_key }
import ./key_search { KeySearch }
import ./limits { Cutoff, Limits, most_visited }
import ./masks { Masks }
import ./motion { Position }
import ./pushes
import ./puzzle { Puzzle }
import ./rounds { Pace }
import ./scout { Exit, Scout, Slide }
import ./short_cuts { Answer, ShortCuts, Timing }
import ./twins { Twins }

// With the most pieces, trying this many pushes takes about a tenth of a second.
const max_pushes = 10_000

// How a search goes about its work, within its limits.
pub data Tactics {
  pace: Pace = Pace {},

  // If the start has more slides than this, its pushes are tried first. That may find another plan.
  slides_before_pushes: Size = 1 << 15,
  short_cuts: Timing? = Timing {},
}

// A search that goes by these is proved throughout.
pub const without_short_cuts = Tactics { short_cuts: none }

pub type Outcome =
  | opens(slides: List<Slide>, exit: Exit)
  | locked  // Every position that can be reached was examined, and none has an exit.
  | cut_short(Cutoff)

// A short cut is a census or a search by classes, which are for twins. They aren't proved.
pub data Finding { outcome: Outcome, positions: big.Integer, took_short_cut: Bool = false }
  where positions.sign() == 1

// If the cluster is said to be locked it is, and nothing comes free with fewer slides than were
// found.
pub spec fn Finding.is_true_of(self, start: Position) -> Bool {
  match @outcome {
    :opens(slides, _) => start.holds_for(slides.size)
    :locked => start.is_locked()
    :cut_short(_) => true
  }
}

// `offsets` has an item for each of the puzzle's pieces. The cluster needs at least two of them.
pub fn find_exit(
  puzzle: Puzzle,
  masks: Masks,
  cluster: Group,
  offsets: [Point],
  limits: Limits,
  crew_count: Size,
  tactics: Tactics,
) -> Finding {
  proved require masks.pieces == puzzle.pieces
  claim result.took_short_cut or result.is_true_of(motion.position(puzzle.pieces, cluster, offsets))
  claim if result.took_short_cut { tactics.short_cuts is not none }

  // It keeps near its limit.
  claim result.took_short_cut or result.positions.value() <= most_visited(limits.max_positions)

  var scout = Scout.new(cluster)
  if scout.examine(masks, offsets) is some(exit) {
    return Finding { outcome: :opens([], exit), positions: big.Integer.from_int(1) }
  }

  job = Job.new(puzzle, masks, cluster, offsets, limits, tactics.pace, crew_count)
  var slides = List<Slide>()
  scout.list(:slides, tactics.slides_before_pushes, edit slides)
  if slides.size > tactics.slides_before_pushes and try_pushes(job) is some(finding) {
    return finding
  }

  match key_size(job.packing.word_count) {
    1 => run<1>(job, puzzle, tactics.short_cuts)
    2 => run<2>(job, puzzle, tactics.short_cuts)
    4 => run<4>(job, puzzle, tactics.short_cuts)
    6 => run<6>(job, puzzle, tactics.short_cuts)
    12 => run<12>(job, puzzle, tactics.short_cuts)
    24 => run<24>(job, puzzle, tactics.short_cuts)
    else => run<longest_key>(job, puzzle, tactics.short_cuts)
  }
}

// Looks for a push from the start after which a single piece comes free. As the start is shut, no
// search could do better.
fn try_pushes(job: Job) -> Finding? {
  claim if result is some(finding) {
    not finding.took_short_cut
      and finding.positions.value() <= 1 + max_pushes
      and finding.outcome is :opens(slides, _)
      and slides.size == 1
  }

  var scout = Scout.new(job.cluster)
  listed = pushes.list(job.masks, job.cluster, job.offsets)
  for earlier, push in listed.first_items(min(max_pushes, job.max_positions)) {
    var offsets = copy job.offsets
    push.apply(edit offsets)
    if scout.examine(job.masks, offsets) is some(exit) and exit.frees_one_piece {
      return Finding { outcome: open_by(job, [push]), positions: big.Integer.from_int(earlier + 2) }
    }
  }

  none
}

// The keys are n words long.
fn run<n>(job: Job, puzzle: Puzzle, short_cuts: Timing?) -> Finding {
  claim if result.took_short_cut { short_cuts is not none } else { result.is_proved_for(job) }

  timing = short_cuts else return run_plainly<n>(job)
  twins = Twins.new(puzzle, job.cluster, job.packing)
  if twins.sets.is_empty() { run_plainly<n>(job) } else { run_with_twins<n>(job, twins, timing) }
}

spec fn Finding.is_proved_for(self, job: Job) -> Bool {
  @is_true_of(job.start()) and @positions.value() <= most_visited(job.max_positions)
}

fn run_plainly<n>(job: Job) -> Finding {
  claim not result.took_short_cut, result.is_proved_for(job)

  var search = KeySearch.new<n>(job)
  while not search.progress.is_finished() { search.do_level() }
  conclude(job, search)
}

// The short cuts get a turn after each level.
fn run_with_twins<n>(job: Job, twins: Twins, timing: Timing) -> Finding {
  claim result.took_short_cut or result.is_proved_for(job)

  var search = KeySearch.new<n>(job), short_cuts = ShortCuts.new<n>(job, twins, timing)
  loop {
    search.do_level()
    if search.progress.is_finished() { break }
    if short_cuts.take_turn(search) is some(answer) { return by_short_cut(job, answer) }
  }

  // A census has a ration of its own.
  finding = conclude(job, search)
  if finding.outcome is :cut_short(:work) and short_cuts.finish_census() is some(answer) {
    return by_short_cut(job, answer)
  }

  finding
}

fn by_short_cut(job: Job, answer: Answer) -> Finding {
  match answer {
    :locked(positions) => Finding { outcome: :locked, positions, took_short_cut: true }
    :opens(slides, positions) => Finding {
      outcome: open_by(job, slides),
      positions: big.Integer.from_int(positions),
      took_short_cut: true,
    }
  }
}

fn conclude<n>(job: Job, search: KeySearch<n>) -> Finding {
  // A search that was cut short never says "locked".
  claim (result.outcome is :locked)
    == (search.progress.goal is none and search.progress.is_exhausted())
  claim if result.outcome is :opens(slides, _) { slides.size == search.progress.depth }
  claim not result.took_short_cut, result.positions.value() == search.progress.trail.size()

  progress = search.progress
  positions = big.Integer.from_int(progress.trail.size())
  if progress.goal is none and progress.is_exhausted() {
    return Finding { outcome: :locked, positions }
  }

  // A rationed search that's cut short drops any goal, since with no ration it might have gone on
  // to another exit, or another count.
  if progress.cutoff is some(cutoff) and (progress.goal is none or job.ration.is_limited()) {
    return Finding { outcome: :cut_short(cutoff), positions }
  }

  goal = progress.goal else panic("a search ends when it's exhausted, is cut short or has a goal")
  slides = search.slides_to(goal.position)
  if slides.size != progress.depth {
    panic("the goal is in the first level that wasn't searched whole")
  }

  Finding { outcome: open_by(job, slides), positions }
}

// The slides have to lead to an exit.
fn open_by(job: Job, path: [Slide]) -> Outcome {
  claim result is :opens(slides, _) and slides.size == path.size

  slides = path.map(slide => job.packing.with_anchor_still(slide))
  var scout = Scout.new(job.cluster), offsets = copy job.offsets
  for slide in slides { slide.apply(edit offsets) }
  :opens(slides, scout.examine(job.masks, offsets) else panic("a goal has an exit"))
}
