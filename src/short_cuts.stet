// Decides when a search with twins takes its short cuts, which aren't proved. Once the search is
// large and its twins have changed places, a census takes turns with it. If that meets an exit, a
// search by classes may follow.
import big
import ./census { Census }
import ./class_search
import ./job { Job }
import ./key_search { KeySearch }
import ./limits { no_limit }
import ./scout { Slide }
import ./twins { Twins, have_mixed }

// After its head start, a census examines this many classes for each position that the search has
// reached. So whichever has less to do finishes first, without much being wasted on the other.
const census_lead = 8

// This many positions of each level are looked at, to see whether twins have mixed.
const mixing_sample = 256

// Counting the classes of more positions would take too much memory.
const class_sample = 1 << 19

// These can change reports too. A census may finish where a search would reach its limit. A search
// by classes may find another plan, so it waits until the answer is too large to be confirmed
// quickly. Tests pass small numbers.
pub data Timing {
  positions_before_census: Size = 500,
  census_head_start: Size = 1 << 17,  // This many classes take about a tenth of a second.
  positions_before_classes: Size = 100_000,
  is_eager_for_classes: Bool = false,  // Tests search by classes even where it wouldn't pay.
}

pub type Answer = locked(positions: big.Integer) | opens(slides: List<Slide>, positions: Int)

// How far the short cuts have got.
type Stage<n> =
  | unmixed  // No twins have been seen to change places.
  | mixed
  | counting(Census<n>)
  | has_exit
  | given_up  // The census passed its limit or its ration.

pub type ShortCuts<n> {
  job: read Job,
  twins: read Twins,
  timing: Timing,
  stage: Stage<n> = :unmixed,
  next_class_try: Int,
}

pub fn ShortCuts.new<n>(job: Job, twins: Twins, timing: Timing) -> ShortCuts<n> {
  ShortCuts<n> { job, twins, timing, next_class_try: timing.positions_before_classes }
}

// The search has just finished a level, and has more to do.
pub fn ShortCuts.take_turn(edit self, search: KeySearch<n>) -> Answer? {
  if @stage is :unmixed and @sees_mixing(search) { @stage = :mixed }
  positions = search.progress.trail.size()
  if @stage is :unmixed or positions < @timing.positions_before_census { return none }
  if @resume_census(@timing.census_head_start + census_lead * positions) is some(answer) {
    return answer
  }

  // A cluster with an exit has to be searched whatever work that takes, so no ration applies.
  if @stage is not :has_exit or positions <= @next_class_try { return none }
  @next_class_try = 4 * positions
  @try_classes(search)
}

// Lets the census run until it has an answer or gives up, whether or not the twins have mixed.
pub fn ShortCuts.finish_census(edit self) -> Answer? { @resume_census(no_limit) }

fn ShortCuts.sees_mixing(self, search: KeySearch<n>) -> Bool {
  (start, sample) = (@job.packing.pack<n>(@job.offsets), search.level().last_items(mixing_sample))
  @twins.sets.any(set => have_mixed(set, @job.packing, start, sample))
}

// Begins the census if need be, and goes on until it has examined about this many classes in all.
fn ShortCuts.resume_census(edit self, classes: Int) -> Answer? {
  if @stage is :unmixed | :mixed { @stage = :counting(Census.new<n>(@job, @twins)) }
  :counting(census) = edit @stage else return none
  match census.advance(@job, @twins, classes) {
    :locked(positions) => return :locked(positions)
    :has_exit => @stage = :has_exit
    :cut_short => @stage = :given_up
    :unfinished => {}
  }

  none
}

// Starts again by classes, if the search so far suggests that it would pay.
fn ShortCuts.try_classes(self, search: KeySearch<n>) -> Answer? {
  sample = search.level().last_items(class_sample)
  would_pay = 2 * @twins.count_classes(@job.packing, sample) <= sample.size
  if not (would_pay or @timing.is_eager_for_classes) { return none }

  // The search by keys has already counted the positions of the first levels.
  path = try class_search.find_path<n>(@job, @twins)
  positions = search.progress.trail.size() + path.level_sizes[search.progress.depth + 1..].sum()
  :opens(path.slides, positions)
}
