// The order in which a breadth-first search does its work.
//
// Each level of positions is cut into shares, and done in rounds. In a round the shares are worked
// on all cores, and only read the set of positions that have been reached, which weeds out most of
// what they find. Between rounds, one thread adds the rest in the shares' order. So there are no
// locks, and the answer is the same on any number of cores.
import ./limits { Cutoff, most_visited, no_limit }
import ./ration { Ration }
import ./trail { Trail }

// A level is looked through for an exit once it has led to more than this many times its size.
const growth_before_look = 8

// How a level is divided into rounds. Each number can decide which shortest plan is found, or where
// a limit stops a search, so changing any changes reports. Tests pass small ones, to get many
// rounds.
pub data Pace {
  share_count: Size = 16,

  // A share's round ends after this many positions, or once it has this many finds to hand in.
  positions_per_round: Size = 1024,
  finds_per_round: Size = 4096,

  // The finds are only counted each time that the share has tried this many more slides.
  slides_per_count: Size = 64,

  // A position that has more slides than this waits until its level has been looked through for an
  // exit.
  slides_before_look: Size = 1024,

  // A position is crowded if it has more slides than this, and than its share's part of the limit.
  // Only one share at a time may try such positions, so that a round's finds fit in memory.
  crowded_slides: Size = 1 << 15,

  // A round's finds can take a search to twice its limit, or to this many positions if that's more.
  least_ceiling: Size where it <= 100_000 = 100_000,
}

// Returns the most slides that a position can have without being crowded.
pub fn Pace.uncrowded(self, max_positions: Int) -> Int {
  max(@crowded_slides, max_positions / @share_count)
}

// What can come free in one move from a position.
pub type Opening = shut | group | piece

// A position that isn't shut.
pub data Goal { position: Size, opening: Opening }

// Keeps the earlier goal, unless the later one frees a single piece and the earlier one doesn't.
pub fn better_goal(earlier: Goal?, later: Goal?) -> Goal? {
  if is_ideal(later) and not is_ideal(earlier) { later } else { earlier else later }
}

pub fn is_ideal(goal: Goal?) -> Bool { goal?.opening == :piece }

// The positions from `first` up to `next` have been examined, and those up to `end` are still to
// be.
pub type Share {
  pace: Pace,
  pub readonly first: Size,
  pub readonly next: Size,
  pub readonly end: Size,
  goal: Goal? = none,
  is_cut_short: Bool = false,
  pub readonly has_skipped: Bool = false,  // Some position's slides weren't all tried.
  is_waiting: Bool = false,                // Its next position has too many slides.

  // The rest are about this round, which ends at position `stop`, or after `last_slide` slides.
  pub readonly stop: Size = 0,
  pub readonly wants_slides: Bool = false,
  pub readonly slides_before_wait: Int = 0,  // It has to wait at a position that has more.
  pub readonly finds_wanted: Int = 0,
  slides: Int = 0,
  last_slide: Int = 0,
}

fn Share.begin_round(edit self, wants_slides: Bool, slides_before_wait: Int) {
  @stop = if @is_waiting { @next } else { min(@next + @pace.positions_per_round, @end) }
  (@wants_slides, @slides_before_wait) = (wants_slides, slides_before_wait)
  @finds_wanted = @pace.finds_per_round
  (@slides, @last_slide) = (0, Int.max_value())
}

pub inline fn Share.has_work(self) -> Bool { @next < @stop and @slides < @last_slide }

// Finishes the next position without trying its slides.
pub inline fn Share.pass(edit self, opening: Opening) {
  @has_skipped = true
  if opening != :shut {
    @goal = better_goal(@goal, Goal { position: @next, opening })
    @wants_slides = false
  }

  @next += 1
}

// Finishes the next position, some of whose slides led to finds: positions that hadn't been reached
// before this round. `choice_of(k)` says how many slides came before its kth find.
pub inline fn Share.tally(edit self, slides: Size, finds: Size, choice_of: fn(Int) -> Int) {
  if 0 < @finds_wanted <= finds {
    @last_slide = (@slides + choice_of(@finds_wanted - 1) + 1).round_up(@pace.slides_per_count)
  }

  @slides += slides
  @finds_wanted -= finds
  @next += 1
}

// Ends the share's round before its next position, until it's allowed more slides.
pub fn Share.wait(edit self) { (@is_waiting, @stop) = (true, @next) }

// With many loose pieces, a single position can have more slides than would fit in memory. Each
// leads somewhere different, so they count toward the limit.
pub fn Share.cut_short(edit self) {
  (@is_cut_short, @has_skipped, @wants_slides) = (true, true, false)
}

// The level that's to be examined next is from position `level_start` to the end of the trail.
pub type Progress {
  pace: Pace,
  max_positions: Int,
  pub readonly ceiling: Int,  // No round takes it past this many positions.
  pub readonly trail: Trail,
  pub readonly level_start: Size = 0,
  pub readonly goal: Goal? = none,
  pub readonly cutoff: Cutoff? = none,
  slides_tried: Int = 0,
  has_looked: Bool = false,  // All of this level has been looked through for an exit.

  // How many levels have had every slide of every position tried, and whether all so far have. The
  // verdict goes by these, and so doesn't depend on each place that applies the limit.
  pub readonly depth: Size = 0,
  pub readonly is_whole: Bool = true,
}
  claim @trail.size() <= @ceiling

pub fn Progress.new(pace: Pace, max_positions: Int) -> Progress {
  require max_positions >= 1
  claim result.trail.size() == 1, result.level_start == 0, result.depth == 0
  claim result.ceiling <= most_visited(max_positions)

  twice = if max_positions > no_limit / 2 { no_limit } else { 2 * max_positions }
  Progress { pace, max_positions, ceiling: max(twice, pace.least_ceiling), trail: Trail.new() }
}

pub fn Progress.level_size(self) -> Int { @trail.size() - @level_start }

pub fn Progress.is_finished(self) -> Bool {
  @level_size() == 0 or @goal is not none or @cutoff is not none
}

// Every position that was reached has had all of its slides tried.
pub fn Progress.is_exhausted(self) -> Bool { @is_whole and @level_size() == 0 }

pub inline fn Progress.is_full(self) -> Bool { @trail.size() >= @ceiling }

// Adds a position to the next level.
pub inline fn Progress.add(edit self, parent: Size, choice: Size) {
  proved require not @is_full()

  @trail.add(parent, choice)
}

// Cuts the level that's to be examined next into shares.
pub fn Progress.shares(self) -> List<Share> {
  claim every share in result { share.next == share.first }

  (start, size, count) = (@level_start, @level_size(), @pace.share_count)
  List.filled_by(count, i => {
    first = start + size * i / count
    Share { pace: @pace, first, next: first, end: start + size * (i + 1) / count }
  })
}

// Returns false if the level needs no more rounds. Once there's a goal, or no room for more
// positions, the rest of the level is only examined for an exit that's better.
pub fn Progress.begin_round(self, edit shares: [Share]) -> Bool {
  claim every i, share in shares {
    before = (old shares)[i]
    share.first == before.first
      and share.next == before.next
      and share.has_skipped == before.has_skipped
  }

  has_best_goal = is_ideal(@goal) or (@has_looked and @goal is not none)
  if has_best_goal or shares.all(share => share.next >= share.end) { return false }
  wants_slides = @goal is none and @cutoff is none
  allowed = if @has_looked { @pace.uncrowded(@max_positions) } else { @pace.slides_before_look }
  turn = shares.find_where(share => share.is_waiting)
  for index, edit share in shares {
    if turn == index or allowed > share.slides_before_wait or not wants_slides {
      share.is_waiting = false
    }

    share.begin_round(wants_slides, if turn == index { no_limit } else { allowed })
  }

  true
}

// By now each share has been worked while it had work, and the new finds have been added.
pub fn Progress.end_round(edit self, shares: [Share]) {
  for share in shares { @goal = better_goal(@goal, share.goal) }

  // Too many slides for the limit, or finds for the ceiling, take the trail past the limit. So a
  // share that's cut short within it met more slides than the ration allows.
  if @trail.size() > @max_positions {
    @cutoff = :positions
  } else if shares.any(share => share.is_cut_short) {
    @cutoff = :work
  }
}

// Says whether to look through the level before the next round. Its slides are wasted if it has an
// exit, but looking costs more than it saves unless they lead to many positions.
pub fn Progress.should_look(self, shares: [Share]) -> Bool {
  if @has_looked or @goal is not none or @cutoff is not none { return false }
  end = shares[shares.size - 1].end
  ample = max(growth_before_look * (end - @level_start), @pace.share_count * @pace.finds_per_round)
  shares.any(share => share.is_waiting or (share.next < share.end and @trail.size() - end > ample))
}

pub fn Progress.end_look(edit self, best: Goal?) { (@goal, @has_looked) = (best, true) }

// Stops the search if the round that has just ended used up its ration.
pub fn Progress.charge(edit self, shares: [Share], ration: Ration) {
  @slides_tried += shares.sum(share => share.slides)
  if not ration.covers_search(@trail.size(), @slides_tried) { @cutoff = @cutoff else :work }
}

// `end` is the size that the trail had when the level began.
pub fn Progress.end_level(edit self, shares: [Share], end: Size) {
  claim @level_start == end, @depth == old @depth + Int(@is_whole)

  // A search that has been cut short never counts as whole again.
  claim if @is_whole {
    old @is_whole and every position in old @level_start..end {
      any share in shares {
        not share.has_skipped and share.first <= position < share.next
      }
    }
  }

  var tried = @level_start
  for share in shares {
    if share.first == tried and not share.has_skipped { tried = share.next }
  }

  @is_whole = @is_whole and tried == end
  @depth += Int(@is_whole)
  (@level_start, @has_looked) = (end, false)
}
