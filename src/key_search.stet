// A breadth-first search whose positions are packed keys. It can search any cluster.
import parallel
import ./batch { Batch, Move, edges_from }
import ./contacts { positions_of }
import ./job { Job }
import ./key_set { KeySet }
import ./limits { most_visited }
import ./lookout
import ./motion { Position, are_alike, is_forward }
import ./packing { Key, Packing }
import ./reach { is_searched }
import ./rounds { Progress, Share }
import ./scout { Listing, Scout, Slide }
import ./sieve { Lead, Sieve }

part proofs/key_search

// A level gets another thread for each time this many positions.
const positions_per_crew = 100

// A lookup's memory is asked for this many lookups ahead, so that their cache misses overlap.
const prefetch_distance = 16

const recent_bits = 12

pub type KeySearch<n> {
  pub readonly job: Job,
  pub readonly progress: Progress,
  reached: KeySet<n>,
  crews: List<Crew<n>>,
}
  // Nothing comes free within the levels that it has finished, or ever, if it's exhausted.
  claim @job.start().holds_for(@progress.depth)
  claim if @progress.is_exhausted() { @job.start().is_locked() }

  claim @progress.ceiling <= most_visited(@job.max_positions)

  claim @reached.all.size == @progress.trail.size(), are_for(@crews, @job.packing)
  claim if @progress.is_whole {
    is_searched(
      @job.start(),
      @progress.depth,
      positions_of(@job.packing, @reached.all),
      @progress.level_start,
    )
  }

pub fn KeySearch.new<n>(job: Job) -> KeySearch<n> {
  claim result.job.start() == job.start(), result.job.max_positions == job.max_positions

  start = job.packing.pack<n>(job.offsets)
  var reached = KeySet.new<n>()
  _ = reached.add(start, key_set.key_hash(start))
  KeySearch { job, progress: Progress.new(job.pace, job.max_positions), reached, crews: [] }
}

pub fn KeySearch.do_level(edit self) {
  (start, end, share_count) = (@progress.level_start, @reached.size(), @job.pace.share_count)
  crew_count = min(@progress.level_size().ceil_div(positions_per_crew), @job.crew_count)
  shares_each = share_count.ceil_div(crew_count)
  busy = share_count.ceil_div(shares_each)
  while @crews.size < busy { @crews.push(Crew<n> { batch: Batch.new<n>(@job) }) }

  spec (packing, known) = (@job.packing, @reached.all)
  var shares = @progress.shares()
  while @progress.begin_round(edit shares) {
    // Between rounds, a share that has skipped nothing has led only to positions that are reached.
    invariant known.is_prefix_of(@reached.all), are_worked(shares, packing, @reached.all)

    do_round(
      edit @crews[..busy],
      edit shares,
      shares_each,
      edit @reached,
      edit @progress,
      proof_only(packing),
    )
    @progress.end_round(shares)
    @progress.charge(shares, @job.ration)
    if @progress.should_look(shares) {
      @progress.end_look(lookout.best_goal(@job, @reached.range(start, end), start))
    }
  }

  @progress.end_level(shares, end)
  proof if @progress.is_whole {
    level_is_worked(@job.start(), old @progress.depth, packing, known, start, @reached.all, shares)
    reach.search_is_right(@job.start(), @progress.depth, positions_of(packing, @reached.all), end)
  }

  // Every slide can be undone, so none leads from the next level to one before this.
  @reached.forget_before(start)
}

// Returns the positions that are to be examined next.
pub fn KeySearch.level(self) -> [Key<n>] { @reached.range(@progress.level_start, @reached.size()) }

fn do_round<n>(
  edit crews: [Crew<n>],
  edit shares: [Share],
  shares_each: Size,
  edit reached: KeySet<n>,
  edit progress: Progress,
  packing: ProofOnly<Packing>,
) {
  proved require are_for(crews, packing),
    are_worked(shares, packing, reached.all),
    reached.all.size == progress.trail.size()
  claim are_for(crews, packing),
    are_worked(shares, packing, reached.all),
    reached.all.size == progress.trail.size()
  claim (old reached.all).is_prefix_of(reached.all), has_same_level(progress, old progress)

  spec known = reached.all
  parallel.each_index(crews.size, k => {
    invariant are_for(crews, packing), are_worked_by(crews[..k], shares, packing, known)

    spec (crews_before, shares_before) = (crews, shares)
    edit own = shares.chunk_up_to(k, shares_each)
    crews[k].work(edit own, reached)

    proof one_more_crew_worked(crews_before[..k], crews[k], shares_before, shares, packing, known)
  })

  for done, crew in crews {
    invariant every earlier in crews[..done] {
      every find in earlier.finds { reached.all.has(find.key) }
    }

    if not admit(crew.finds, edit reached, edit progress) {
      for edit share in shares { share.cut_short() }
      return
    }
  }

  proof finds_are_admitted(crews, shares, packing, known, reached.all)
}

// A position that hadn't been reached before this round, and how the crew got there.
data Find<n> { key: Key<n>, hash: u64, parent: Size, choice: Size }

// Returns false if there wasn't room for them all.
simd fn admit<n>(finds: [Find<n>], edit reached: KeySet<n>, edit progress: Progress) -> Bool {
  proved require reached.all.size == progress.trail.size()
  claim reached.all.size == progress.trail.size(), has_same_level(progress, old progress)
  claim (old reached.all).is_prefix_of(reached.all)
  claim if result {
    every find in finds { reached.all.has(find.key) }
  }

  for index, find in finds {
    if progress.is_full() { return false }
    if finds.get(index + prefetch_distance) is some(later) { reached.prefetch(later.hash) }
    finds.prefetch(index + 2 * prefetch_distance)
    if reached.add(find.key, find.hash) == progress.trail.size() {
      progress.add(find.parent, find.choice)
    }
  }

  true
}

// What one thread needs to work on some shares, which are next to each other.
type Crew<n> {
  batch: Batch<n>,
  batch_start: Size = 0,
  batch_end: Size = 0,
  listing: Listing = :nothing,
  sieve: Sieve = Sieve {},
  finds: List<Find<n>> = [],

  // The index in `finds` of the last one with each hash. It catches most repeats, which spares the
  // thread that admits them.
  recent: List<u16> = List.filled(1 << recent_bits, 0),
}

fn Crew.work(edit self, edit shares: [Share], reached: KeySet<n>) {
  spec packing = old @batch.job.packing
  claim @batch.job.packing == packing
  claim every i, share in shares {
    goes_on((old shares)[i], share, packing, reached.all, @finds)
  }

  @finds.clear()
  (@batch_start, @batch_end) = (0, 0)
  for index in 0..shares.size {
    invariant @batch.job.packing == packing, @is_loaded(reached.all)
    invariant every i, share in shares {
      goes_on((old shares)[i], share, packing, reached.all, @finds)
    }

    while shares[index].has_work() {
      if shares[index].next >= @batch_end { @load(shares[index..], reached) }
      spec (finds, before) = (@finds, shares)
      @hand_in(edit shares[index], reached)
      prove every i, share in shares {
        goes_on((old shares)[i], share, packing, reached.all, @finds)
      } by {
        going_on_adds_up((old shares)[i], before[i], share, packing, reached.all, finds, @finds)
      }
    }
  }
}

// Examines a batch of positions, from the first share's next one on.
fn Crew.load(edit self, shares: [Share], reached: KeySet<n>) {
  claim @batch.job.packing == old @batch.job.packing, @is_loaded(reached.all)

  start = shares[0].next
  keys = reached.range(start, start + @batch_size(shares))
  @listing = if shares.any(share => share.wants_slides) { :slides } else { :nothing }
  @batch.max_listed = min(shares[0].slides_before_wait, @batch.job.slides_before_cutoff)
  @batch.examine(keys, @listing)
  (@batch_start, @batch_end) = (start, start + @batch.openings.size)
  @sieve.sift(keys[..@batch.openings.size], @batch.edges(), @batch.moves, reached)
}

// Larger batches are cheaper for each position, but work past the end of a round is wasted. So a
// batch runs on into the next share only if this one looks likely to be finished.
fn Crew.batch_size(self, shares: [Share]) -> Int {
  var size = shares[0].stop - shares[0].next
  found = @sieve.lead_starts[@batch.openings.size]
  likely = max(shares[0].finds_wanted, 0) * @batch.openings.size / (found + 1)
  if found > 0 and shares[0].wants_slides and likely < size {
    size = min(size, likely + likely / 8 + 4)
  } else {
    for share in shares[1..] {
      is_alike = share.slides_before_wait == shares[0].slides_before_wait
      if share.next != shares[0].next + size or not is_alike { break }
      size += share.stop - share.next
    }
  }

  size.ceil_div(size.ceil_div(@batch.capacity()))
}

// Takes the share through as much of the batch as it wants.
simd fn Crew.hand_in(edit self, edit share: Share, reached: KeySet<n>) {
  spec packing = old @batch.job.packing
  proved require @is_loaded(reached.all)
  claim (old @finds).is_prefix_of(@finds), goes_on(old share, share, packing, reached.all, @finds)

  (keys, max_listed) = (reached.range(@batch_start, @batch_end), @batch.max_listed)
  while share.has_work() and share.next < @batch_end {
    spec (finds, before) = (@finds, share)
    lane = share.next - @batch_start
    if @batch.openings[lane] != :shut or not share.wants_slides or @listing != :slides {
      share.pass(@batch.openings[lane])
      continue
    }

    var leads = @sieve.leads_of(lane)
    if @sieve.slide_counts[lane] > max_listed {
      if max_listed < @batch.job.slides_before_cutoff { return share.wait() }
      share.cut_short()
      leads = leads[..leads.partition_point(lead => lead.choice < max_listed)]
    }

    parent = Parent { number: share.next, key: keys[lane], weight: @sieve.weights[lane] }
    add_finds(parent, leads, @batch.moves, edit @finds, edit @recent)
    proof if not share.has_skipped { lane_is_tried(self, lane, reached.all, leads) }
    share.tally(min(@sieve.slide_counts[lane], max_listed), leads.size, k => leads[k].choice)
    proof going_on_adds_up(old share, before, share, packing, reached.all, finds, @finds)
  }
}

data Parent<n> { number: Size, key: Key<n>, weight: u64 }

inline fn add_finds<n>(
  parent: Parent<n>,
  leads: [Lead],
  moves: [Move<n>],
  edit finds: List<Find<n>>,
  edit recents: [u16],
) {
  claim (old finds).is_prefix_of(finds), are_found(parent.key, leads, moves, finds)

  for lead in leads {
    key = parent.key.plus(moves[lead.move].change)
    hash = key_set.hash_of(parent.weight +% moves[lead.move].weight)
    edit recent = recents[Int(hash >> (64 - recent_bits))]
    if finds.get(recent) is some(find) and find.hash == hash and find.key.is_same(key) { continue }
    recent = u16.wrap(finds.size)
    finds.push(Find { key, hash, parent: parent.number, choice: lead.choice })
  }
}

// Returns the slides that lead from the start to a position.
pub fn KeySearch.slides_to(self, position: Size) -> List<Slide> {
  var scout = Scout.new(@job.cluster), offsets = copy @job.offsets
  var slides = List<Slide>(), listed = List<Slide>()
  for choice in @progress.trail.choices_to(position) {
    _ = scout.examine(@job.masks, offsets)
    scout.list(:slides, choice, edit listed)
    listed[choice].apply(edit offsets)
    slides.push(listed[choice])
  }

  slides
}
