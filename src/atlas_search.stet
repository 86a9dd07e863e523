// A breadth-first search that looks its slides up in an atlas. It reaches the same positions as a
// KeySearch, in the same order, and is much quicker where many are of one class.
import parallel
import ./atlas { Atlas, Full, Position, Span, row_size }
import ./classes { Classes }
import ./group
import ./job { Job }
import ./rounds { Progress, Share }
import ./scout { Slide }
import ./twins { Twins }

// Memory is asked for this many items ahead, so that the cache misses overlap.
const links_ahead = 12
const finds_ahead = 32

const recent_bits = 12

// A walker lists about this many slides before it looks them up.
const stretch_slides = 1024

pub type AtlasSearch { pub readonly progress: Progress, atlas: Atlas }

// An atlas takes a whole level at a time, which is wasted if the search stops early in that level.
// So it has at most this many classes for each position that a search has finished with.
pub const classes_per_position = 4

// Runs the search to its end, or fails if the atlas fills up. A KeySearch has already finished with
// `examined` positions.
pub fn AtlasSearch.run<n>(job: Job, twins: Twins, examined: Size) -> AtlasSearch {
  var atlas = Atlas.new<n>(job, twins), classes = Classes.new<n>(job, twins)
  var progress = Progress.new(job.pace, job.max_positions), reached = PositionSet {}
  var level: List<Position> = [atlas.start], next = List<Position>()
  var walkers = List.filled(job.pace.share_count, Walker.new(atlas.start))
  reached.make_room(atlas.position_limit(1))
  _ = reached.add(atlas.start)
  while not progress.is_finished() {
    if classes.keys.size() > classes_per_position * max(examined, progress.level_start) {
      fail Full {}
    }

    // A position is never fewer slides from the start than its class is.
    atlas.add_level(job, edit classes)
    reached.make_room(atlas.position_limit(classes.keys.size()))
    view = Level { start: progress.level_start, positions: level }
    var shares = progress.shares()
    while progress.begin_round(edit shares) {
      do_round(atlas, view, edit walkers, edit shares, edit reached, edit next, edit progress)
      progress.end_round(shares)
    }

    progress.end_level(shares, view.start + level.size)
    swap(edit level, edit next)
    next.clear()
  }

  AtlasSearch { progress, atlas }
}

// `start` is the number of the first position.
type Level { start: Size, positions: [Position] }

fn do_round(
  atlas: Atlas,
  level: Level,
  edit walkers: [Walker],
  edit shares: [Share],
  edit reached: PositionSet,
  edit next: List<Position>,
  edit progress: Progress,
) {
  parallel.each_index(shares.size, k => walkers[k].work(atlas, level, edit shares[k], reached))
  for walker in walkers { walker.admit(edit reached, edit next, edit progress) }
}

// A set of positions, with a bit for each.
type PositionSet { words: List<u32> = [] }

fn PositionSet.make_room(edit self, limit: Size) { @words.grow_to(limit.ceil_div(32), 0) }

inline fn PositionSet.prefetch(self, position: Position) { @words.prefetch(position / 32) }

inline fn PositionSet.has(self, position: Position) -> Bool {
  (@words[position / 32] >> Int(position % 32)) & 1 == 1
}

// Returns whether the position is new.
inline fn PositionSet.add(edit self, position: Position) -> Bool {
  edit word = @words[position / 32]
  (before, bit) = (word, u32(1) << Int(position % 32))
  word |= bit
  before & bit == 0
}

// A position that hadn't been reached before this round. Its parent counts from the round's first.
data Find { position: Position = 0, parent: u16 = 0, choice: u16 = 0 }

// What's needed to work on one share. It goes a stretch of positions at a time, in simple loops
// over all of their slides, which keeps many cache misses under way and mispredicts few branches.
type Walker {
  first_parent: Size = 0,
  spans: List<Span> = [],  // These are for the positions that the round may get to.

  // These are for each slide of the stretch. A source has a Find's parent above its choice.
  neighbors: List<Position> = [],
  sources: List<u32> = [],

  // These are the stretch's finds, including repeats.
  leads: List<Find> = [],
  ranks: List<u64> = [],
  finds: List<Find> = [],
  find_count: Size = 0,

  // The last find with each hash. It catches most repeats, which spares the thread that admits
  // them.
  recent: List<Position>,
}

fn Walker.new(start: Position) -> Walker { Walker { recent: List.filled(1 << recent_bits, start) } }

fn Walker.work(edit self, atlas: Atlas, level: Level, edit share: Share, reached: PositionSet) {
  (@first_parent, @find_count) = (share.next, 0)
  positions = level.positions[share.next - level.start..share.stop - level.start]
  if share.wants_slides { @find_spans(atlas, positions) }
  while share.has_work() {
    first = share.next - @first_parent
    if not share.wants_slides or @spans[first].size == 0 {
      opening = atlas.opening(positions[first])
      if share.wants_slides and opening == :shut {
        share.tally(0, 0, k => k)
      } else {
        share.pass(opening)
      }

      continue
    }

    (end, slide_count) = @list_neighbors(atlas, first)
    var lead_count = @sift(slide_count, reached)
    if lead_count < share.finds_wanted {
      share.tally_many(end - first, slide_count, lead_count)
    } else {
      lead_count = tally_singly(atlas, @spans[..end], first, @leads[..lead_count], edit share)
    }

    @hand_in(atlas, lead_count)
  }
}

simd fn Walker.find_spans(edit self, atlas: Atlas, positions: [Position]) {
  @spans.truncate(positions.size)
  @spans.grow_to(positions.size, Span {})
  for index, edit span in @spans { span = atlas.span(positions[index]) }
}

// Lists the neighbors for a stretch, which stops before any position that has no slides. Returns
// where it ends, and how many there are.
simd fn Walker.list_neighbors(edit self, atlas: Atlas, first: Size) -> (Size, Size) {
  var parent = first, count: Size = 0
  while count < stretch_slides and @spans.get(parent) is some(span) and span.size > 0 {
    if @spans.get(parent + links_ahead) is some(later) { atlas.prefetch(later) }
    if @sources.size < count + span.size + row_size {
      @neighbors.grow_to(count + span.size + row_size, 0)
      @sources.grow_to(count + span.size + row_size, 0)
    }

    for choice in 0..span.size by row_size {
      @neighbors[count + choice..][..row_size].copy_from(atlas.neighbors(span, choice))
      source = (u32(parent) << 16) + u32(choice)
      edit sources = @sources[count + choice..][..row_size]
      for k in 0..row_size { sources[k] = source +% u32(k) }
    }

    count += span.size
    parent += 1
  }

  (parent, count)
}

// Lists the neighbors that haven't been reached as leads, and returns how many there are.
simd fn Walker.sift(edit self, slide_count: Size, reached: PositionSet) -> Size {
  @leads.grow_to(slide_count, Find {})
  var count: Size = 0
  for position in @neighbors[..slide_count] { reached.prefetch(position) }
  for start in 0..slide_count by 64 {
    var missing = u64(0)
    for position in reverse @neighbors[start..min(start + 64, slide_count)] {
      missing = (missing <<% 1) | u64(not reached.has(position))
    }

    group.each_member(missing, bit => {
      source = @sources[start + bit]
      @leads[count] = Find {
        position: @neighbors[start + bit],
        parent: u16(source >> 16),
        choice: u16.wrap(source),
      }

      count += 1
    })
  }

  count
}

// The round may end within this stretch. Returns how many of the leads come before it does.
fn tally_singly(
  atlas: Atlas,
  spans: [Span],
  first: Size,
  leads: [Find],
  edit share: Share,
) -> Size {
  var count: Size = 0
  for parent in first..spans.size {
    if not share.has_work() { break }
    own = leads[count..leads.partition_point(lead => lead.parent <= parent)]
    share.tally(spans[parent].size, own.size, k => slides_before(atlas, spans[parent], own, k))
    count += own.size
  }

  count
}

// Returns how many slides a Scout would list before the kth that's one of the leads.
fn slides_before(atlas: Atlas, span: Span, leads: [Find], k: Int) -> Int {
  rank = leads.map(lead => atlas.rank(span, lead.choice)).sorted()[k]
  var count = 0
  for choice in 0..span.size { count += Int(atlas.rank(span, choice) < rank) }
  count
}

// Adds the leads to the finds, without most repeats, and with each parent's in a Scout's order.
simd fn Walker.hand_in(edit self, atlas: Atlas, lead_count: Size) {
  @finds.grow_to(@find_count + lead_count, Find {})
  @ranks.grow_to(lead_count, 0)
  edit finds = @finds[@find_count..]
  edit recents = @recent[..1 << recent_bits]
  var count: Size = 0
  for lead in @leads[..lead_count] {
    edit recent = recents[(lead.position *% 0x9e37_79b1) >> (32 - recent_bits)]
    finds[count] = lead
    count += Int(recent != lead.position)
    recent = lead.position
  }

  edit ranks = @ranks[..count]
  for index, find in finds[..count] { ranks[index] = atlas.rank(@spans[find.parent], find.choice) }

  // This is an insertion sort, as they're nearly in order.
  for index in 1..count {
    (find, rank) = (finds[index], ranks[index])
    var at = index
    while at > 0 and (ranks[at - 1] > rank) & (finds[at - 1].parent == find.parent) {
      (ranks[at], finds[at]) = (ranks[at - 1], finds[at - 1])
      at -= 1
    }

    (ranks[at], finds[at]) = (rank, find)
  }

  @find_count += count
}

simd fn Walker.admit(
  self,
  edit reached: PositionSet,
  edit next: List<Position>,
  edit progress: Progress,
) {
  finds = @finds[..@find_count]
  for index, find in finds {
    finds.prefetch(index + 4 * finds_ahead)
    if finds.get(index + finds_ahead) is some(later) { reached.prefetch(later.position) }
    if not reached.add(find.position) { continue }
    next.push(find.position)
    progress.add(@first_parent + find.parent, find.choice)
  }
}

// Returns the slides that lead from the start to a position.
pub fn AtlasSearch.slides_to(self, last: Size) -> List<Slide> {
  var position = @atlas.start, slides = List<Slide>()
  for choice in @progress.trail.choices_to(last) {
    span = @atlas.span(position)
    slides.push(@atlas.slide(span, choice))
    position = @atlas.neighbors(span, choice)[0]
  }

  slides
}
