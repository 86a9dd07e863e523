// A table of each class's slides, so that they're worked out once for all of its positions.
//
// A position is then a class and an order, which says which twin has which place. A slide leads
// from a class to another, and reorders the twins in the same way whatever order they were in.
import parallel
import ./batch { Batch }
import ./classes { Classes, Explorer }
import ./group { Group }
import ./job { Job }
import ./rounds { Opening }
import ./scout { Slide }
import ./shuffles { Shuffle }
import ./twins { Twins }

const order_bits = 10
pub const max_orders = 1 << order_bits

// Classes that are numbered together are near each other, so in each order, a block of them shares
// a cache line of the set of positions that have been reached.
const block_bits = 9
const block_size = 1 << block_bits
const order_mask = u32(max_orders - 1) << block_bits

// An atlas gives up beyond these, and a KeySearch takes over.
const max_classes = 1 << (32 - order_bits)
const max_links = 1 << 27
const max_moves = 1 << 16
const max_distance = 1 << 10

pub data Full {}

// From the top, its bits are the class's block, the order, and the class's place in its block.
pub data Position { bits: u32 }

inline fn Position.new(class: Int, order: Int) -> Position {
  block = u32(class >> block_bits) << (order_bits + block_bits)
  Position { bits: block | (u32(order) << block_bits) | u32(class & (block_size - 1)) }
}

pub inline fn Position.class(self) -> Size {
  Int(@bits >> (order_bits + block_bits)) * block_size + Int(@bits % block_size)
}

pub inline fn Position.order(self) -> Size { Int((@bits & order_mask) >> block_bits) }

// A move's rank sorts it among a position's slides as a Scout does: by axis, then by distance, and
// then by whether each piece moves, from the first piece to the last.
const piece_bits = 52

// The pieces of a move are looked up this many at a time.
const chunk_bits = 6

pub type Atlas {
  pub readonly start: Position,
  pub readonly order_count: Size,
  orders: List<Shuffle>,  // Each takes a piece to the one that has its place in the class's key.

  // Row a and column b have the order that a link with order b leads to from order a, shifted to
  // its place in a Position.
  reorderings: List<u32>,

  // This has the pieces' bits in a rank, by order, by chunk and by which of its pieces move.
  ranks: List<u64>,
  chunk_count: Size,
  moves: List<Slide> = [],
  move_numbers: Map<Slide, u16> = Map(),
  move_codes: List<u64> = [],  // These are ranks, but with the plain Group for their pieces.

  // These are by class. A link is where a slide leads from the class's key, whose order is 0.
  pub readonly openings: List<Opening> = [],
  link_starts: List<u32> = [0],
  links: List<Position> = [],
  link_moves: List<u16> = [],
}

// The twins mustn't have more than `max_orders` orders.
pub fn Atlas.new<n>(job: Job, twins: Twins) -> Atlas {
  orders = twins.orders()
  chunk_count = job.cluster.bit_width().ceil_div(chunk_bits)
  var start = [job.packing.pack<n>(job.offsets)], start_order = [u32(0)]
  twins.sort(job.packing, edit start, edit start_order)
  Atlas {
    start: Position.new(0, start_order[0]),
    order_count: orders.size,
    reorderings: parallel
      .map(orders, first => {
        orders.map(second => u32(twins.order_after(first, second)) << block_bits)
      })
      .flatten(),
    ranks: orders.flat_map(order => piece_ranks(order, chunk_count)),
    chunk_count,
    orders,
  }
}

fn piece_ranks(order: Shuffle, chunk_count: Size) -> List<u64> {
  var ranks = List.filled(chunk_count << chunk_bits, u64(0))
  for place, piece in order.undone().to.first_items(chunk_count * chunk_bits) {
    for moving, edit rank in ranks.chunk(place / chunk_bits, 1 << chunk_bits) {
      rank |= u64((moving >> (place % chunk_bits)) & 1) << (piece_bits - 1 - piece)
    }
  }

  ranks
}

// Adds the classes that have been numbered since the last call, and numbers their neighbors.
pub fn Atlas.add_level<n>(edit self, job: Job, twins: Twins, edit classes: Classes<n>) {
  (start, end) = (@openings.size, classes.keys.size())
  keys = copy classes.keys.range(start, end)
  while @openings.size < end {
    classes.explore(job, twins, keys[@openings.size - start..], :slides)
    if classes.keys.size() > max_classes or @links.size > max_links { fail Full {} }
    explored = classes.explored()
    var pages = parallel.map(explored, explorer => @page_for(explorer))
    for index, explorer in explored {
      if pages[index] is none {
        @number_moves(explorer.batch)
        pages[index] = @page_for(explorer)
      }

      @add_page(pages[index].take() else panic("its moves have numbers"), job.max_positions)
      @openings.extend(explorer.batch.openings)
    }
  }

  // Every slide can be undone, so none leads from the next level to one before this.
  classes.keys.forget_before(start)
}

fn Atlas.number_moves<n>(edit self, batch: Batch<n>) {
  for move in batch.moves {
    Slide { moving, axis, distance } = move.slide
    if @move_numbers.has(move.slide) { continue }
    if @moves.size == max_moves or distance >= max_distance { fail Full {} }
    @move_numbers[move.slide] = u16(@moves.size)
    @moves.push(move.slide)
    @move_codes.push((u64(Int(axis) * max_distance + distance) << piece_bits) | moving)
  }
}

// A batch's links, sorted by lane. `ends` says where each lane's links end.
type Page { ends: List<u32>, links: List<Position>, moves: List<u16> }

// Returns none if some move has no number yet.
fn Atlas.page_for<n>(self, explorer: Explorer<n>) -> Page? {
  var numbers = List<u16>()
  for move in explorer.batch.moves { numbers.push(try @move_numbers.get(move.slide)) }
  edges = explorer.batch.edges()
  var ends = List.filled(explorer.batch.openings.size, u32(0)), total = u32(0)
  for edge in edges { ends[edge.lane] += 1 }
  for edit end in ends { (end, total) = (total, total + end) }
  var links = List.filled(edges.size, @start), moves = List.filled(edges.size, u16(0))
  for index, edge in edges {
    at = ends[edge.lane]
    links[at] = Position.new(explorer.classes[index], explorer.orders[index])
    moves[at] = numbers[edge.move]
    ends[edge.lane] += 1
  }

  Page { ends, links, moves }
}

// A KeySearch deals with a position that has more slides than the limit.
fn Atlas.add_page(edit self, page: Page, max_positions: Int) {
  var start = u32(0)
  for end in page.ends {
    if end - start > max_positions { fail Full {} }
    @link_starts.push(u32(@links.size) + end)
    start = end
  }

  @links.extend(page.links)
  @link_moves.extend(page.moves)
}

// Starts loading where a position's links are.
pub inline fn Atlas.prefetch_class(self, position: Position) {
  @link_starts.prefetch(position.class())
}

// Starts loading a position's links, some time after `prefetch_class`.
pub inline fn Atlas.prefetch_links(self, position: Position) {
  start = Int(@link_starts[position.class()])
  for line in 0..3 { @links.prefetch(start + 16 * line) }
  for line in 0..2 { @link_moves.prefetch(start + 32 * line) }
}

// One position's slides. They're in the order of the class's key, which may not be a Scout's.
pub type Outlook { links: [Position], moves: [u16], reorderings: [u32], ranks: [u64], codes: [u64] }

pub inline fn Atlas.outlook(self, position: Position) -> Outlook {
  (start, end) = (@link_starts[position.class()], @link_starts[position.class() + 1])
  Outlook {
    links: @links[start..end],
    moves: @link_moves[start..end],
    reorderings: @reorderings.chunk(position.order(), @order_count),
    ranks: @ranks.chunk(position.order(), @chunk_count << chunk_bits),
    codes: @move_codes,
  }
}

pub inline fn Outlook.size(self) -> Size { @links.size }

pub inline fn Outlook.neighbor(self, choice: Size) -> Position {
  link = @links[choice]
  Position { bits: (link.bits & ~order_mask) | @reorderings[link.order()] }
}

pub inline fn Outlook.rank(self, choice: Size) -> u64 {
  code = @codes[@moves[choice]]
  var pieces = code & group.first(piece_bits), rank = code & ~group.first(piece_bits)
  for chunk in 0..@ranks.size >> chunk_bits {
    rank |= @ranks[(chunk << chunk_bits) + Int(pieces % (1 << chunk_bits))]
    pieces >>= chunk_bits
  }

  rank
}

pub fn Atlas.slide(self, position: Position, choice: Size) -> Slide {
  slide = @moves[@outlook(position).moves[choice]]
  var moving: Group = 0
  for piece, place in @orders[position.order()].to {
    if slide.moving & group.only(place) != 0 { moving |= group.only(piece) }
  }

  Slide { ..slide, moving }
}

// A set of positions, with a bit for each. It leaves out the orders that a Position has room for
// and the twins don't have.
pub type PositionSet { words: List<u64>, order_count: Size }

pub fn PositionSet.new(atlas: Atlas) -> PositionSet {
  PositionSet { words: [], order_count: atlas.order_count }
}

pub fn PositionSet.make_room(edit self, class_count: Size) {
  @words.grow_to(class_count.round_up(block_size) * @order_count / 64, 0)
}

inline fn PositionSet.word_of(self, position: Position) -> Int {
  block = Int(position.bits >> (order_bits + block_bits))
  Int(position.bits / 64) - block * ((max_orders - @order_count) * (block_size / 64))
}

pub inline fn PositionSet.prefetch(self, position: Position) { @words.prefetch(@word_of(position)) }

pub inline fn PositionSet.has(self, position: Position) -> Bool {
  (@words[@word_of(position)] >> Int(position.bits % 64)) & 1 == 1
}

// Returns whether the position is new.
pub inline fn PositionSet.add(edit self, position: Position) -> Bool {
  edit word = @words[@word_of(position)]
  (before, bit) = (word, u64(1) << Int(position.bits % 64))
  word |= bit
  before & bit == 0
}
