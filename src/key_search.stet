// A breadth-first search whose positions are packed keys. It can search any cluster.
import parallel
import ./batch { Batch, Edge }
import ./group
import ./job { Job }
import ./key_set { KeySet }
import ./lanes { lane_count }
import ./packing { Key }
import ./rounds { Progress, Share }
import ./scout { Scout, Slide }

// A level gets another thread for each time this many positions.
const positions_per_crew = 100

// A lookup's memory is asked for this many lookups ahead, so that their cache misses overlap.
const prefetch_distance = 16

const recent_bits = 12

pub type KeySearch<n> { pub readonly progress: Progress, reached: KeySet<n>, crews: List<Crew<n>> }

pub fn KeySearch.new<n>(job: Job) -> KeySearch<n> {
  start = job.packing.pack<n>(job.offsets)
  var reached = KeySet.new<n>()
  _ = reached.add(start, key_set.key_hash(start))
  KeySearch { progress: Progress.new(job.pace, job.max_positions), reached, crews: [] }
}

pub fn KeySearch.do_level(edit self, job: Job) {
  from job

  start = @progress.level_start
  crew_count = min(@progress.level_size().ceil_div(positions_per_crew), job.crew_count)
  shares_each = job.pace.share_count.ceil_div(crew_count)
  busy = job.pace.share_count.ceil_div(shares_each)
  while @crews.size < busy { @crews.push(Crew<n> { batch: Batch.new<n>(job) }) }
  end = @progress.trail.size()
  var shares = @progress.shares()
  while @progress.begin_round(edit shares) {
    do_round(job, edit @crews[..busy], edit shares, shares_each, edit @reached, edit @progress)
    @progress.end_round(shares)
  }

  @progress.end_level(shares, end)

  // Every slide can be undone, so none leads from the next level to one before this.
  @reached.forget_before(start)
}

// Returns the positions that are to be examined next.
pub fn KeySearch.level(self) -> [Key<n>] { @reached.range(@progress.level_start, @reached.size()) }

fn do_round<n>(
  job: Job,
  edit crews: [Crew<n>],
  edit shares: [Share],
  shares_each: Size,
  edit reached: KeySet<n>,
  edit progress: Progress,
) {
  parallel.each_index(crews.size, k => {
    crews[k].work(job, edit shares.chunk_up_to(k, shares_each), reached)
  })

  for crew in crews { admit(crew.finds, edit reached, edit progress) }
}

// A position that hadn't been reached before this round, and how the crew got there.
data Find<n> { key: Key<n>, hash: u64, parent: Size, choice: Size }

simd fn admit<n>(finds: [Find<n>], edit reached: KeySet<n>, edit progress: Progress) {
  for index, find in finds {
    if finds.get(index + prefetch_distance) is some(later) { reached.prefetch(later.hash) }
    finds.prefetch(index + 2 * prefetch_distance)
    if reached.add(find.key, find.hash) == progress.trail.size() {
      progress.add(find.parent, find.choice)
    }
  }
}

// An edge of the batch that leads somewhere new. `choice` counts its lane's edges before it.
data Lead { lane: u8 = 0, move: u32 = 0, choice: u32 = 0 }

// What one thread needs to work on some shares, which are next to each other.
type Crew<n> {
  batch: Batch<n>,
  batch_start: Size = 0,
  batch_end: Size = 0,
  slide_counts: [u32; lane_count] = [0; lane_count],
  weights: [u64; lane_count] = [0; lane_count],
  unsorted: List<Lead> = [],

  // A lane's leads are from its start up to the next lane's.
  leads: List<Lead> = [],
  lead_starts: [u32; lane_count + 2] = [0; lane_count + 2],
  finds: List<Find<n>> = [],

  // The index in `finds` of the last one with each hash. It catches most repeats, which spares the
  // thread that admits them.
  recent: List<u16> = List.filled(1 << recent_bits, 0),
}

fn Crew.work(edit self, job: Job, edit shares: [Share], reached: KeySet<n>) {
  @finds.clear()
  (@batch_start, @batch_end) = (0, 0)
  for index in 0..shares.size {
    while shares[index].has_work() {
      if shares[index].next >= @batch_end {
        start = shares[index].next
        keys = reached.range(start, start + @batch_size(shares[index..]))
        wants_slides = shares[index..].any(share => share.wants_slides)
        @batch.examine(keys, if wants_slides { :slides } else { :nothing })
        (@batch_start, @batch_end) = (start, start + @batch.openings.size)
        @sift(keys[..@batch.openings.size], reached)
      }

      @hand_in(edit shares[index], reached.range(@batch_start, @batch_end), job.max_positions)
    }
  }
}

// Larger batches are cheaper for each position, but work past the end of a round is wasted. So a
// batch runs on into the next share only if this one looks likely to be finished.
fn Crew.batch_size(self, shares: [Share]) -> Int {
  var size = shares[0].stop - shares[0].next
  found = @lead_starts[@batch.openings.size]
  likely = max(shares[0].finds_wanted, 0) * @batch.openings.size / (found + 1)
  if found > 0 and shares[0].wants_slides and likely < size {
    size = min(size, likely + likely / 8 + 4)
  } else {
    for share in shares[1..] {
      if share.next != shares[0].next + size { break }
      size += share.stop - share.next
    }
  }

  size.ceil_div(size.ceil_div(@batch.capacity()))
}

// Looks up where each of the batch's edges leads, and lists those that are finds by lane.
simd fn Crew.sift(edit self, keys: [Key<n>], reached: KeySet<n>) {
  for lane, key in keys { @weights[lane] = key_set.weight(key) }
  moves = @batch.moves[..]
  var slide_counts = [u32(0); lane_count], found: Size = 0
  var hashes = [u64(0); 64], choices = [u32(0); 64]
  for part in @batch.edges().chunks(64) {
    for i, edge in part {
      hashes[i] = key_set.hash_of(@weights[edge.lane] +% moves[edge.move].weight)
      reached.prefetch(hashes[i])
      choices[i] = slide_counts[edge.lane]
      slide_counts[edge.lane] += 1
    }

    // Sorting the edges by what's at their homes first makes the branches below predictable.
    var likely = u64(0), vacant = u64(0)
    for i in reverse 0..part.size {
      (is_vacant, is_likely) = reached.glance(hashes[i])
      likely = (likely <<% 1) | u64(is_likely)
      vacant = (vacant <<% 1) | u64(is_vacant)
    }

    var doubtful = (u64.max_value() >> (64 - part.size)) & ~(likely | vacant)
    group.each_member(likely, i => {
      key = keys[part[i].lane].plus(moves[part[i].move].change)
      if not reached.is_at_home(key, hashes[i]) { doubtful |= u64(1) << i }
    })

    var missing = vacant
    group.each_member(doubtful, i => {
      key = keys[part[i].lane].plus(moves[part[i].move].change)
      missing |= u64(reached.find(key, hashes[i]) is none) << i
    })

    @unsorted.grow_to(found + 64, Lead {})
    edit unsorted = @unsorted[..]
    group.each_member(missing, i => {
      unsorted[found] = Lead { lane: part[i].lane, move: part[i].move, choice: choices[i] }
      found += 1
    })
  }

  unsorted = @unsorted[..found]

  // This is a counting sort. Each lane's cursor ends up at the next lane's start.
  var starts = [u32(0); lane_count + 2]
  for lead in unsorted { starts[Int(lead.lane) + 2] += 1 }
  for lane in 0..keys.size { starts[lane + 2] += starts[lane + 1] }
  @leads.grow_to(found, Lead {})
  for lead in unsorted {
    @leads[starts[Int(lead.lane) + 1]] = lead
    starts[Int(lead.lane) + 1] += 1
  }

  (@lead_starts, @slide_counts) = (starts, slide_counts)
}

// Takes the share through as much of the batch as it wants.
simd fn Crew.hand_in(edit self, edit share: Share, keys: [Key<n>], max_positions: Int) {
  while share.has_work() and share.next < @batch_end {
    lane = share.next - @batch_start
    if @batch.openings[lane] != :shut or not share.wants_slides {
      share.pass(@batch.openings[lane])
      continue
    }

    var leads = @leads[@lead_starts[lane]..@lead_starts[lane + 1]]
    if @slide_counts[lane] > max_positions {
      share.exceed_limit()
      leads = leads[..leads.partition_point(lead => lead.choice < max_positions)]
    }

    for lead in leads {
      key = keys[lane].plus(@batch.moves[lead.move].change)
      hash = key_set.hash_of(@weights[lane] +% @batch.moves[lead.move].weight)
      edit recent = @recent[Int(hash >> (64 - recent_bits))]
      if @finds.get(recent) is some(find) and find.hash == hash and find.key.is_same(key) {
        continue
      }

      recent = u16.wrap(@finds.size)
      @finds.push(Find { key, hash, parent: share.next, choice: lead.choice })
    }

    share.tally(min(@slide_counts[lane], max_positions), leads.size, k => leads[k].choice)
  }
}

// Returns the slides that lead from the start to a position.
pub fn KeySearch.slides_to(self, job: Job, position: Size) -> List<Slide> {
  var scout = Scout.new(job.cluster), offsets = copy job.offsets
  var slides = List<Slide>(), listed = List<Slide>()
  for choice in @progress.trail.choices_to(position) {
    _ = scout.examine(job.masks, offsets)
    scout.list(:slides, choice, edit listed)
    listed[choice].apply(edit offsets)
    slides.push(listed[choice])
  }

  slides
}
