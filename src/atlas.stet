// A table of each class's slides, so that they're worked out once for all of its positions.
//
// A position is then a class and an order, which says which twin has which place. A slide leads
// from a class to another, and reorders the twins in the same way whatever order they were in.
import parallel
import cpu/simd
import ./classes { Classes, Explorer }
import ./group { Group }
import ./job { Job }
import ./key_set { KeySet }
import ./packing { Key }
import ./rounds { Opening }
import ./scout { Slide }
import ./shuffles { Shuffle }
import ./twins { Twins }

const order_bits = 10
pub const max_orders = 1 << order_bits

// Classes that are numbered together are near each other, so in each order, a block of them shares
// a cache line of the set of positions that have been reached.
const block_bits = 9
const block_size = 1 << block_bits

// Links are read this many at a time.
pub const row_size = 8

// An atlas gives up beyond these, and a KeySearch takes over.
const max_classes = 1 << (32 - order_bits)
const max_links = 1 << 27
const max_moves = 1 << 16
const max_distance = 1 << 10

pub data Full {}

// Positions are numbered by their class's block, then by order, and then by class.
pub type Position = u32

// The class that a slide leads to, and below it, the column of `reorderings` that it uses.
type Link = u32

// A move's rank sorts it among a position's slides as a Scout does: by axis, then by distance, and
// then by whether each piece moves, from the first piece to the last.
const piece_bits = 52

// The pieces of a move are looked up this many at a time.
const chunk_bits = 4

pub type Atlas {
  pub readonly start: Position,
  twins: Twins,
  orders: List<Shuffle>,  // Each takes a piece to the one that has its place in the class's key.

  // Row a has the orders that slides lead to from order a. A slide's column depends on the order
  // that it leads to from order 0. Those get columns as they're met, which keeps the common ones
  // together.
  reorderings: List<u32>,
  columns: List<u16?>,
  column_count: Size = 0,

  // This has the pieces' bits in a rank, by order, by chunk and by which of its pieces move.
  ranks: List<u64>,
  chunk_count: Size,
  moves: List<Slide> = [],
  move_numbers: KeySet<1>,
  move_codes: List<u64> = [],  // These are ranks, but with the plain Group for their pieces.

  // These are by class. A class's links are in the order of its key's slides, which may not be the
  // order for its other positions. After the last there's a row of padding.
  openings: List<Opening> = [],
  link_starts: List<u32> = [0],
  links: List<Link> = List.filled(row_size, 0),
  link_moves: List<u16> = [],
}

// The twins mustn't have more than `max_orders` orders.
pub fn Atlas.new<n>(job: Job, twins: Twins) -> Atlas {
  orders = twins.orders()
  chunk_count = job.cluster.bit_width().ceil_div(chunk_bits)
  var start = [job.packing.pack<n>(job.offsets)], start_order = [u32(0)]
  twins.sort(job.packing, edit start, edit start_order)
  Atlas {
    start: start_order[0] << block_bits,
    twins,
    reorderings: List.filled(orders.size * orders.size, 0),
    columns: List.filled(orders.size, none),
    ranks: orders.flat_map(order => piece_ranks(order, chunk_count)),
    chunk_count,
    move_numbers: KeySet.new<1>(),
    orders,
  }
}

fn piece_ranks(order: Shuffle, chunk_count: Size) -> List<u64> {
  var ranks = List.filled(chunk_count << chunk_bits, u64(0))
  for place, piece in order.undone().to.first_items(chunk_count * chunk_bits) {
    for moving, edit rank in ranks.chunk(place / chunk_bits, 1 << chunk_bits) {
      rank |= u64((moving >> (place % chunk_bits)) & 1) << (piece_bits - 1 - piece)
    }
  }

  ranks
}

// Returns a number that's above that of every position of this many classes.
pub fn Atlas.position_limit(self, class_count: Size) -> Int {
  class_count.round_up(block_size) * @orders.size
}

// Returns a position's class and order.
inline fn Atlas.locate(self, position: Position) -> (Size, Size) {
  (line, order_count) = (position >> block_bits, u32(@orders.size))
  (Int(line / order_count) * block_size + Int(position % block_size), Int(line % order_count))
}

pub inline fn Atlas.opening(self, position: Position) -> Opening { @openings[@locate(position).0] }

// Adds the classes that have been numbered since the last call, and numbers their neighbors.
pub fn Atlas.add_level<n>(edit self, job: Job, edit classes: Classes<n>) {
  (start, end) = (@openings.size, classes.keys.size())
  keys = copy classes.keys.range(start, end)
  while @openings.size < end {
    classes.explore(job, @twins, keys[@openings.size - start..], :slides)
    if classes.keys.size() > max_classes or @links.size > max_links { fail Full {} }
    explored = classes.explored()
    var pages = parallel.map(explored, explorer => @page_for(explorer))
    for index, explorer in explored {
      if pages[index] is none {
        for move in explorer.batch.moves { @number_move(move.slide) }
        for order in explorer.orders { @add_column(order) }
        pages[index] = @page_for(explorer)
      }

      @add_page(pages[index].take() else panic("all that it needs is numbered"), job.max_positions)
      @openings.extend(explorer.batch.openings)
    }
  }

  // Every slide can be undone, so none leads from the next level to one before this.
  classes.keys.forget_before(start)
}

inline fn code_of(slide: Slide) -> Key<1> {
  if slide.distance >= max_distance { fail Full {} }
  Key {
    words: [(u64(Int(slide.axis) * max_distance + slide.distance) << piece_bits) | slide.moving],
  }
}

fn Atlas.number_move(edit self, slide: Slide) {
  code = code_of(slide)
  if @move_numbers.add(code, key_set.key_hash(code)) < @moves.size { return }
  if @moves.size == max_moves { fail Full {} }
  @moves.push(slide)
  @move_codes.push(code.words[0])
}

fn Atlas.add_column(edit self, order: Size) {
  if @columns[order] is not none { return }
  for row, first in @orders {
    @reorderings[row * @orders.size + @column_count] =
      u32(@twins.order_after(first, @orders[order]))
  }

  @columns[order] = u16(@column_count)
  @column_count += 1
}

// A batch's links, sorted by lane. `ends` says where each lane's links end.
type Page { ends: List<u32>, links: List<Link>, moves: List<u16> }

// Returns none if some move has no number yet, or some order has no column.
fn Atlas.page_for<n>(self, explorer: Explorer<n>) -> Page? {
  var numbers = List<u16>()
  for move in explorer.batch.moves {
    code = code_of(move.slide)
    numbers.push(u16(try @move_numbers.find(code, key_set.key_hash(code))))
  }

  edges = explorer.batch.edges()
  var ends = List.filled(explorer.batch.openings.size, u32(0)), total = u32(0)
  for edge in edges { ends[edge.lane] += 1 }
  for edit end in ends { (end, total) = (total, total + end) }
  var links = List.filled(edges.size, u32(0)), moves = List.filled(edges.size, u16(0))
  for index, edge in edges {
    at = ends[edge.lane]
    links[at] =
      (u32(explorer.classes[index]) << order_bits) | u32(try @columns[explorer.orders[index]])
    moves[at] = numbers[edge.move]
    ends[edge.lane] += 1
  }

  Page { ends, links, moves }
}

// A KeySearch deals with a position that has more slides than the limit.
fn Atlas.add_page(edit self, page: Page, max_positions: Int) {
  var start = u32(0)
  for end in page.ends {
    if end - start > max_positions { fail Full {} }
    @link_starts.push(u32(@link_moves.size) + end)
    start = end
  }

  @links.truncate(@link_moves.size)
  @links.extend(page.links)
  @links.grow_by(row_size, 0)
  @link_moves.extend(page.moves)
}

// Where a position's links are, and its order.
pub data Span { start: u32 = 0, size: u32 = 0, order: u32 = 0 }

// Also starts loading the links, for a `write_neighbors` that will follow soon.
pub inline fn Atlas.span(self, position: Position) -> Span {
  (class, order) = @locate(position)
  (start, end) = (@link_starts[class], @link_starts[class + 1])
  Span { start, size: end - start, order: u32(order) }
}

pub inline fn Atlas.prefetch_span(self, position: Position) {
  @link_starts.prefetch(@locate(position).0)
}

pub inline fn Atlas.prefetch_links(self, span: Span) {
  last = Int(span.start) + span.size
  for at in span.start..last by 16 { @links.prefetch(at) }
  @links.prefetch(last)
  @link_moves.prefetch(span.start)
  @link_moves.prefetch(last)
}

// Writes where a row of a position's slides lead, from the choice `first` on. Those past its last
// slide are meaningless, but are positions.
pub inline fn Atlas.neighbors(self, span: Span, first: Size) -> [Position; row_size] {
  simd.enable_gathers()
  links = @links[span.start + first..][..row_size]
  (order_count, reorderings) = (u32(@orders.size), @reorderings[span.order * @orders.size..])
  var row = [u32(0); row_size]
  for k in 0..row_size { row[k] = reorderings[links[k] % max_orders] }
  for k in 0..row_size {
    class = links[k] >> order_bits
    line = (class >> block_bits) *% order_count +% row[k]
    row[k] = (line <<% block_bits) | (class % block_size)
  }

  row
}

pub inline fn Atlas.rank(self, span: Span, choice: Size) -> u64 {
  code = @move_codes[@link_moves[span.start + choice]]
  var pieces = code & group.first(piece_bits), rank = code & ~group.first(piece_bits)
  first = span.order * @chunk_count
  for chunk in first..first + @chunk_count {
    rank |= @ranks[(chunk << chunk_bits) + Int(pieces % (1 << chunk_bits))]
    pieces >>= chunk_bits
  }

  rank
}

pub fn Atlas.slide(self, span: Span, choice: Size) -> Slide {
  slide = @moves[@link_moves[span.start + choice]]
  var moving: Group = 0
  for piece, place in @orders[span.order].to {
    if slide.moving & group.only(place) != 0 { moving |= group.only(piece) }
  }

  Slide { ..slide, moving }
}
