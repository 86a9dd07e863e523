// A table of each class's slides, so that they're worked out once for all of its positions.
//
// A position is then a class and an order, which says which twin has which place. A slide leads
// from a class to another, and reorders the twins in the same way whatever order they were in.
import parallel
import cpu/simd
import ./batch { Edge }
import ./classes { Classes, Explorer }
import ./group { Group }
import ./job { Job }
import ./key_set { KeySet }
import ./lanes { lane_count }
import ./packing { Key }
import ./rounds { Opening }
import ./scout { Slide }
import ./shuffles { Shuffle }
import ./twins { Twins }

const order_bits = 10
pub const max_orders = 1 << order_bits

// Classes that are numbered together are near each other, so in each order, a block of them shares
// a cache line of the set of positions that have been reached.
const block_bits = 9
const block_size = 1 << block_bits

// Links are read this many at a time.
pub const row_size = 8

// Rows that are a power of two apart would compete for the same few lines of the cache.
const row_stride = max_orders + 16

// An atlas gives up beyond these, and a KeySearch takes over.
const max_classes = 1 << (32 - order_bits)
const max_entry_words = 1 << 27
const max_moves = 1 << 16
const max_distance = 1 << 10

pub data Full {}

// Positions are numbered by their class's block, then by order, and then by class.
pub type Position = u32

// A move's rank sorts it among a position's slides as a Scout does: by axis, then by distance, and
// then by whether each piece moves, from the first piece to the last.
const piece_bits = 52

// The pieces of a move are looked up this many at a time.
const chunk_bits = 4

pub type Atlas {
  pub readonly start: Position,
  twins: Twins,
  orders: List<Shuffle>,  // Each takes a piece to the one that has its place in the class's key.

  // Row a has the orders that slides lead to from order a. A slide's column depends on the order
  // that it leads to from order 0. Those get columns as they're met, which keeps the common ones
  // together.
  reorderings: List<[u32; row_stride]>,
  columns: List<u16?>,
  column_count: Size = 0,

  // This has the pieces' bits in a rank, by order, by chunk and by which of its pieces move.
  ranks: List<u64>,
  chunk_count: Size,
  moves: List<Slide> = [],
  move_numbers: KeySet<1>,
  move_codes: List<u64> = [],  // These are ranks, but with the plain Group for their pieces.

  // These are by class. A class's entry has a link for each of its key's slides, and then the
  // numbers of their moves, two to a word. A link has the class that the slide leads to, above the
  // column of `reorderings` that it uses. After the last there's a row of padding.
  openings: List<Opening> = [],
  entry_starts: List<u32> = [0],
  entries: List<u32> = List.filled(row_size, 0),
}

inline fn entry_size(slide_count: Int) -> Int { slide_count + (slide_count + 1) / 2 }

// The twins mustn't have more than `max_orders` orders.
pub fn Atlas.new<n>(job: Job, twins: Twins) -> Atlas {
  orders = twins.orders()
  chunk_count = job.cluster.bit_width().ceil_div(chunk_bits)
  var start = [job.packing.pack<n>(job.offsets)], start_order = [u32(0)]
  twins.sort(job.packing, edit start, edit start_order)
  Atlas {
    start: start_order[0] << block_bits,
    twins,
    reorderings: List.filled(orders.size, [0; row_stride]),
    columns: List.filled(orders.size, none),
    ranks: orders.flat_map(order => piece_ranks(order, chunk_count)),
    chunk_count,
    move_numbers: KeySet.new<1>(),
    orders,
  }
}

fn piece_ranks(order: Shuffle, chunk_count: Size) -> List<u64> {
  var ranks = List.filled(chunk_count << chunk_bits, u64(0))
  for place, piece in order.undone().to.first_items(chunk_count * chunk_bits) {
    for moving, edit rank in ranks.chunk(place / chunk_bits, 1 << chunk_bits) {
      rank |= u64((moving >> (place % chunk_bits)) & 1) << (piece_bits - 1 - piece)
    }
  }

  ranks
}

// Returns a number that's above that of every position of this many classes.
pub fn Atlas.position_limit(self, class_count: Size) -> Int {
  class_count.round_up(block_size) * @orders.size
}

// Returns a position's class and order.
inline fn Atlas.locate(self, position: Position) -> (Size, Size) {
  (line, order_count) = (position >> block_bits, u32(@orders.size))
  (Int(line / order_count) * block_size + Int(position % block_size), Int(line % order_count))
}

pub inline fn Atlas.opening(self, position: Position) -> Opening { @openings[@locate(position).0] }

// Adds the classes that have been numbered since the last call, and numbers their neighbors.
pub fn Atlas.add_level<n>(edit self, job: Job, edit classes: Classes<n>) {
  from job

  (start, end) = (@openings.size, classes.keys.size())
  keys = copy classes.keys.range(start, end)
  while @openings.size < end {
    classes.explore(job, @twins, keys[@openings.size - start..], :slides)
    if classes.keys.size() > max_classes or @entries.size > max_entry_words { fail Full {} }
    @add_entries(classes.explored(), job.max_positions)
  }

  // Every slide can be undone, so none leads from the next level to one before this.
  classes.keys.forget_before(start)
}

inline fn code_of(slide: Slide) -> Key<1> {
  if slide.distance >= max_distance { fail Full {} }
  Key {
    words: [(u64(Int(slide.axis) * max_distance + slide.distance) << piece_bits) | slide.moving],
  }
}

fn Atlas.number_move(edit self, slide: Slide) {
  code = code_of(slide)
  if @move_numbers.add(code, key_set.key_hash(code)) < @moves.size { return }
  if @moves.size == max_moves { fail Full {} }
  @moves.push(slide)
  @move_codes.push(code.words[0])
}

fn Atlas.add_column(edit self, order: Size) {
  if @columns[order] is not none { return }
  for row, first in @orders {
    @reorderings[row][@column_count] = u32(@twins.order_after(first, @orders[order]))
  }

  @columns[order] = u16(@column_count)
  @column_count += 1
}

fn Atlas.add_entries<n>(edit self, explorers: [Explorer<n>], max_positions: Int) {
  var end = @entries.size - row_size, bounds: List<Int> = [end]
  for explorer in explorers {
    @openings.extend(explorer.batch.openings)
    for count in explorer.slide_counts[..explorer.batch.openings.size] {
      // A KeySearch deals with a position that has more slides than the limit.
      if count > max_positions { fail Full {} }
      end += entry_size(count)
      @entry_starts.push(u32(end))
    }

    bounds.push(end)
  }

  @entries.grow_to(end + row_size, 0)
  are_written = parallel.map_parts(edit @entries, bounds, (index, edit entries) => {
    write_entries(explorers[index], @move_numbers, @columns, edit entries)
  })

  for index, explorer in explorers {
    if are_written[index] { continue }
    for move in explorer.batch.moves { @number_move(move.slide) }
    for order in explorer.orders { @add_column(order) }
    edit entries = @entries[bounds[index]..bounds[index + 1]]
    entries.fill(0)
    if not write_entries(explorer, @move_numbers, @columns, edit entries) {
      panic("all that it needs has been numbered")
    }
  }
}

// The entries start as zeros. Returns false if some move has no number
// yet, or some order has no column.
simd fn write_entries<n>(
  explorer: Explorer<n>,
  move_numbers: KeySet<1>,
  columns: [u16?],
  edit entries: [u32],
) -> Bool {
  var numbers = List<u32>()
  for move in explorer.batch.moves {
    code = code_of(move.slide)
    number = move_numbers.find(code, key_set.key_hash(code)) else return false
    numbers.push(u32(number))
  }

  // For each lane, these are the next word for a link, and the next half word for a move.
  var link_at = [0; lane_count], move_at = [0; lane_count], start = 0
  for lane, count in explorer.slide_counts {
    (link_at[lane], move_at[lane]) = (start, 2 * (start + count))
    start += entry_size(count)
  }

  for index, edge in explorer.batch.edges() {
    Edge { lane, move } = edge
    column = columns[explorer.orders[index]] else return false
    entries[link_at[lane]] = (u32(explorer.classes[index]) << order_bits) | u32(column)
    entries[move_at[lane] >> 1] |= numbers[move] <<% (16 * (move_at[lane] & 1))
    link_at[lane] += 1
    move_at[lane] += 1
  }

  true
}

// Where a position's entry is, how many slides it has, and its order.
pub data Span { start: u32 = 0, size: u32 = 0, order: u32 = 0 }

pub inline fn Atlas.span(self, position: Position) -> Span {
  (class, order) = @locate(position)
  (start, end) = (@entry_starts[class], @entry_starts[class + 1])
  Span { start, size: 2 * (end - start) / 3, order: u32(order) }
}

// Starts loading what `neighbors` and `rank` will soon need.
pub inline fn Atlas.prefetch(self, span: Span) {
  end = span.start + entry_size(span.size)
  for at in span.start..end by 16 { @entries.prefetch(at) }
  @entries.prefetch(end)
  @reorderings.prefetch(span.order)
}

inline fn Atlas.move_number(self, span: Span, choice: Size) -> u16 {
  u16.wrap(@entries[span.start + span.size + choice / 2] >> (16 * (choice % 2)))
}

// Returns where a row of a position's slides lead, from the choice `first` on. Those past its last
// slide are meaningless, and may wrap.
pub inline fn Atlas.neighbors(self, span: Span, first: Size) -> [Position; row_size] {
  simd.enable_gathers()
  links = @entries[span.start + first..][..row_size]
  (order_count, reorderings) = (u32(@orders.size), @reorderings[span.order])
  var row = [u32(0); row_size]
  for k in 0..row_size { row[k] = reorderings[links[k] % max_orders] }
  for k in 0..row_size {
    class = links[k] >> order_bits
    line = (class >> block_bits) *% order_count +% row[k]
    row[k] = (line <<% block_bits) | (class % block_size)
  }

  row
}

pub inline fn Atlas.rank(self, span: Span, choice: Size) -> u64 {
  code = @move_codes[@move_number(span, choice)]
  var pieces = code & group.first(piece_bits), rank = code & ~group.first(piece_bits)
  first = span.order * @chunk_count
  for chunk in first..first + @chunk_count {
    rank |= @ranks[(chunk << chunk_bits) + Int(pieces % (1 << chunk_bits))]
    pieces >>= chunk_bits
  }

  rank
}

pub fn Atlas.slide(self, span: Span, choice: Size) -> Slide {
  slide = @moves[@move_number(span, choice)]
  var moving: Group = 0
  for piece, place in @orders[span.order].to {
    if slide.moving & group.only(place) != 0 { moving |= group.only(piece) }
  }

  Slide { ..slide, moving }
}
