// Numbers the classes of positions that slides lead to, on all cores.
import ./batch { Batch }
import ./job { Job }
import ./key_set { KeySet }
import ./lanes { lane_count }
import ./packing { Key }
import ./scout { Listing }
import ./twins { Twins }

// A thread isn't worth waking for fewer positions than this.
const fewest_per_explorer = 200

// A lookup's memory is asked for this many lookups ahead, so that their cache misses overlap.
const prefetch_distance = 12

// A class's key is that of its positions, with the twins sorted.
pub type Classes<n> { pub keys: KeySet<n>, explorers: List<Explorer<n>> = [], busy: Size = 0 }

pub fn Classes.new<n>(job: Job, twins: Twins) -> Classes<n> {
  var start = [job.packing.pack<n>(job.offsets)], keys = KeySet.new<n>()
  twins.sort(job.packing, edit start)
  _ = keys.add(start[0], key_set.key_hash(start[0]))
  Classes { keys }
}

// One thread's batch, and where its edges lead.
pub type Explorer<n> {
  pub readonly batch: Batch<n>,
  pub readonly slide_counts: [u32; lane_count] = [0; lane_count],

  // These have an item for each of the batch's edges.
  pub readonly neighbors: List<Key<n>> = [],
  pub readonly classes: List<Int> = [],
  sorted: List<Key<n>> = [],
  hashes: List<u64> = [],

  // The edges whose classes had no numbers when the batch was examined.
  pub readonly novel: List<u32> = [],
}

// Examines some of the positions, starting with the first, and numbers their neighbors' classes.
pub fn Classes.explore(edit self, job: Job, twins: Twins, positions: [Key<n>], listing: Listing) {
  from job

  capacity = @explorers.first()?.batch.capacity() else lane_count
  wanted = min(positions.size.ceil_div(min(fewest_per_explorer, capacity)), job.crew_count)
  size = min(positions.size.ceil_div(wanted), capacity)
  count = min(positions.size.ceil_div(size), wanted)
  while @explorers.size < count {
    @explorers.push(Explorer<n> { batch: Batch.new<n>(copy job) })
  }

  @explorers[..count].parallel_each((k, edit explorer) => {
    explorer.batch.examine(positions.chunk_up_to(k, size), listing)
    explorer.look_up(job, twins, positions.chunk_up_to(k, size), @keys)

    // In this order, which slide first reaches a class doesn't depend on where the batches are cut.
    if listing == :slides {
      edges = explorer.batch.edges()
      explorer.novel.sort_by_int(index => edges[index].lane)
    }
  })

  // A batch that stopped early leaves a gap, and the work beyond it is dropped.
  short = @explorers[..count].find_where(explorer => explorer.batch.openings.size < size)
  @busy = if short is some(index) { index + 1 } else { count }
  for edit explorer in @explorers[..@busy] { explorer.number_novel(edit @keys) }
}

// Returns what `explore` examined, in order.
pub fn Classes.explored(self) -> [Explorer<n>] { @explorers[..@busy] }

simd fn Explorer.look_up(edit self, job: Job, twins: Twins, positions: [Key<n>], known: KeySet<n>) {
  (edges, moves) = (@batch.edges(), @batch.moves[..])
  resize(edit @neighbors, edges.size, positions[0])
  resize(edit @sorted, edges.size, positions[0])
  resize(edit @hashes, edges.size, 0)
  resize(edit @classes, edges.size, 0)
  @slide_counts.fill(0)
  for index, edge in edges {
    @slide_counts[edge.lane] += 1
    @neighbors[index] = positions[edge.lane].plus(moves[edge.move].change)
  }

  @sorted.copy_from(@neighbors)
  twins.sort(job.packing, edit @sorted)
  for index, key in @sorted { @hashes[index] = key_set.key_hash(key) }
  @novel.clear()
  for index, key in @sorted {
    if @hashes.get(index + 2 * prefetch_distance) is some(hash) { known.prefetch(hash) }
    if @hashes.get(index + prefetch_distance) is some(hash) { known.prefetch_key(hash) }
    match known.find(key, @hashes[index]) {
      some(class) => @classes[index] = class
      none => @novel.push(u32(index))
    }
  }
}

inline fn resize<T: Plain + Owned>(edit items: List<T>, size: Size, filler: T) {
  items.truncate(size)
  items.grow_to(size, filler)
}

fn Explorer.number_novel(edit self, edit known: KeySet<n>) {
  for index, edge in @novel {
    if @novel.get(index + prefetch_distance) is some(later) {
      known.prefetch(@hashes[later])
      @sorted.prefetch(later)
    }

    @classes[edge] = known.add(@sorted[edge], @hashes[edge])
  }
}
