// A breadth-first search that looks its slides up in an atlas. It reaches the same positions as a
// KeySearch, in the same order, and is much quicker where many are of one class.
import parallel
import ./atlas { Atlas, Outlook, Position, PositionSet }
import ./classes { Classes }
import ./job { Job }
import ./rounds { Progress, Share }
import ./scout { Slide }
import ./trail { Trail }
import ./twins { Twins }

// Memory is asked for this many items ahead, so that the cache misses overlap.
const links_ahead = 6
const finds_ahead = 32

const recent_bits = 12

pub type AtlasSearch { pub readonly progress: Progress, atlas: Atlas }

// Runs the search to its end, or fails if the atlas fills up.
pub fn AtlasSearch.run<n>(job: Job, twins: Twins) -> AtlasSearch {
  var atlas = Atlas.new<n>(job, twins), classes = Classes.new<n>(job, twins)
  var progress = Progress.new(job.pace, job.max_positions), reached = PositionSet.new(atlas)
  var level: List<Position> = [atlas.start], next = List<Position>()
  var walkers = List.filled(job.pace.share_count, Walker.new(atlas.start))
  reached.make_room(1)
  _ = reached.add(atlas.start)
  while not progress.is_finished() {
    // A position is never fewer slides from the start than its class is.
    atlas.add_level(job, twins, edit classes)
    reached.make_room(classes.keys.size())
    view = Level { start: progress.level_start, positions: level }
    progress.do_level((edit shares, edit trail) => {
      do_round(atlas, view, edit walkers, edit shares, edit reached, edit next, edit trail)
    })

    swap(edit level, edit next)
    next.clear()
  }

  AtlasSearch { progress, atlas }
}

// `start` is the number of the first position.
type Level { start: Size, positions: [Position] }

fn do_round(
  atlas: Atlas,
  level: Level,
  edit walkers: [Walker],
  edit shares: [Share],
  edit reached: PositionSet,
  edit next: List<Position>,
  edit trail: Trail,
) {
  parallel.each_index(shares.size, k => walkers[k].work(atlas, level, edit shares[k], reached))
  for edit walker in walkers { walker.admit(edit reached, edit next, edit trail) }
}

// A position that hadn't been reached before this round. Its parent counts from the round's first.
data Find { position: Position, parent: u16 = 0, choice: u16 = 0 }

// What's needed to work on one share.
type Walker {
  first_parent: Size = 0,
  finds: List<Find> = [],
  find_count: Size = 0,
  leads: List<Find> = [],
  ranks: List<u64> = [],

  // The last find with each hash. It catches most repeats, which spares the thread that admits
  // them.
  recent: List<Position>,
}

fn Walker.new(start: Position) -> Walker { Walker { recent: List.filled(1 << recent_bits, start) } }

simd fn Walker.work(
  edit self,
  atlas: Atlas,
  level: Level,
  edit share: Share,
  reached: PositionSet,
) {
  (@first_parent, @find_count) = (share.next, 0)
  while share.has_work() {
    index = share.next - level.start
    if level.positions.get(index + 2 * links_ahead) is some(later) { atlas.prefetch_class(later) }
    if level.positions.get(index + links_ahead) is some(later) { atlas.prefetch_links(later) }
    outlook = atlas.outlook(level.positions[index])
    if outlook.size() == 0 or not share.wants_slides {
      share.pass(atlas.openings[level.positions[index].class()])
      continue
    }

    if @leads.size < outlook.size() {
      @leads.grow_to(outlook.size(), Find { position: atlas.start })
      @ranks.grow_to(outlook.size(), 0)
    }

    edit leads = @leads[..outlook.size()]
    var lead_count: Size = 0
    parent = u16(share.next - @first_parent)
    for choice in 0..outlook.size() {
      position = outlook.neighbor(choice)
      leads[lead_count] = Find { position, parent, choice: u16(choice) }
      lead_count += Int(not reached.has(position))
    }

    @finds.grow_to(@find_count + lead_count, Find { position: atlas.start })
    edit finds = @finds[@find_count..]
    edit recents = @recent[..1 << recent_bits]
    var count: Size = 0
    for lead in leads[..lead_count] {
      edit recent = recents[(lead.position.bits *% 0x9e37_79b1) >> (32 - recent_bits)]
      finds[count] = lead
      count += Int(recent != lead.position)
      recent = lead.position
    }

    if count > 1 { sort_by_rank(outlook, edit finds[..count], edit @ranks) }
    @find_count += count
    share.tally(outlook.size(), lead_count, k => slides_before(outlook, leads[..lead_count], k))
  }
}

// This is an insertion sort, as the finds are few, and nearly in order.
inline fn sort_by_rank(outlook: Outlook, edit finds: [Find], edit ranks: [u64]) {
  for index in 0..finds.size {
    find = finds[index]
    rank = outlook.rank(find.choice)
    var at = index
    while at > 0 and ranks[at - 1] > rank {
      ranks[at] = ranks[at - 1]
      finds[at] = finds[at - 1]
      at -= 1
    }

    ranks[at] = rank
    finds[at] = find
  }
}

// Returns how many slides a Scout would list before the kth that's one of the leads.
fn slides_before(outlook: Outlook, leads: [Find], k: Int) -> Int {
  rank = leads.map(lead => outlook.rank(lead.choice)).sorted()[k]
  var count = 0
  for choice in 0..outlook.size() { count += Int(outlook.rank(choice) < rank) }
  count
}

simd fn Walker.admit(
  edit self,
  edit reached: PositionSet,
  edit next: List<Position>,
  edit trail: Trail,
) {
  edit finds = @finds[..@find_count]
  var count: Size = 0
  for index in 0..finds.size {
    if finds.get(index + finds_ahead) is some(later) { reached.prefetch(later.position) }
    find = finds[index]
    finds[count] = find
    count += Int(reached.add(find.position))
  }

  for find in finds[..count] {
    next.push(find.position)
    trail.add(@first_parent + find.parent, find.choice)
  }
}

// Returns the slides that lead from the start to a position.
pub fn AtlasSearch.slides_to(self, last: Size) -> List<Slide> {
  var position = @atlas.start, slides = List<Slide>()
  for choice in @progress.trail.choices_to(last) {
    slides.push(@atlas.slide(position, choice))
    position = @atlas.outlook(position).neighbor(choice)
  }

  slides
}
