// Lists the slides of a run of positions. A position's place in the run is its lane.
import ./geometry { Point }
import ./hits { TooLoose }
import ./job { Job }
import ./key_set
import ./lanes { Lanes, lane_count }
import ./motion { Position, is_forward }
import ./packing { Key }
import ./rounds { Opening }
import ./scout { Listing, Scout, Slide }
import ./wide_survey { WideSurvey }

// A batch takes no more positions once it has this many slides.
const ample_slides = 1 << 15

// A Scout is quicker for fewer positions than this.
const fewest_for_wide = 4

// A slide, and what it adds to a key and to the key's weight.
pub data Move<n> { slide: Slide, change: Key<n>, weight: u64 }

// The position in this lane can make this move.
pub data Edge { lane: u8, move: u32 }

// One Batch is used for run after run, so that it needn't allocate.
pub type Batch<n> {
  pub readonly job: Job,
  pub max_listed: Int,  // A position that has more may not have them all listed.
  wide: WideSurvey,
  scout: Scout,
  listed: List<Slide> = [],
  offsets: List<Point>,
  units: List<[Key<n>; 3]>,
  pub readonly openings: List<Opening> = [],
  pub readonly moves: List<Move<n>> = [],
  edge_room: List<Edge> = [],
  edge_count: Size = 0,
}
  claim @wide.is_for(@job.packing), @scout.cluster == @job.cluster, @job.packing.has_units(@units)
  claim @edge_count <= @edge_room.size
  claim every move in @moves { @job.packing.is_change(move.change, move.slide) }

pub fn Batch.new<n>(take job: Job) -> Batch<n> {
  claim result.job.packing == old job.packing

  Batch<n> {
    job,
    max_listed: min(job.slides_before_cutoff, job.pace.uncrowded(job.max_positions)),
    wide: WideSurvey.new(job.packing),
    scout: Scout.new(job.cluster),
    offsets: job.offsets,
    units: job.packing.units<n>(),
  }
}

// Each lane's slides are in the order that a Scout gives, but may be mixed with other lanes'.
pub inline fn Batch.edges(self) -> [Edge] { @edge_room[..@edge_count] }

// Returns how many positions the next run should have at most, going by the slides of the last.
pub fn Batch.capacity(self) -> Int {
  if @edge_count == 0 { return lane_count }
  (ample_slides / 2 * @openings.size / @edge_count).clamp(1, lane_count)
}

// If the lane is said to be shut, it is. Then all of its slides are listed, if they were asked for,
// unless it has more edges than `max_listed`.
pub spec fn Batch.is_right_about(self, lane: Int, key: Key<n>, listing: Listing) -> Bool {
  here = @job.packing.position_of(key)
  @openings.get(lane) != :shut
    or (here.is_shut()
      and (listing != :slides
        or edges_from(@edges(), lane) > @max_listed
        or lists_all(@edges(), @moves, lane, here)))
}

pub spec fn edges_from(edges: [Edge], lane: Int) -> Int { edges.count(edge => edge.lane == lane) }

pub spec fn lists_all<n>(edges: [Edge], moves: [Move<n>], lane: Int, here: Position) -> Bool {
  every slide: Slide {
    if is_forward(here, slide) { lists(edges, moves, lane, slide) }
  }
}

pub spec fn lists<n>(edges: [Edge], moves: [Move<n>], lane: Int, slide: Slide) -> Bool {
  any edge in edges {
    edge.lane == lane and edge.move < moves.size and moves[edge.move].slide == slide
  }
}

// Examines at least the first key, and lists an opening for each one that it does. Only positions
// that are shut get edges.
pub fn Batch.examine(edit self, keys: [Key<n>], listing: Listing) {
  require keys.size <= lane_count
  claim @openings.size <= keys.size, every lane, key in keys { @is_right_about(lane, key, listing) }

  if keys.size < fewest_for_wide or not @job.packing.has_places {
    return @examine_singly(keys, listing)
  }

  @examine_together(keys, listing) catch _ { @examine_singly(keys, listing) }
}

fn Batch.clear(edit self) {
  claim @openings.is_empty(), @moves.is_empty(), @edge_count == 0

  @openings.clear()
  @moves.clear()
  @edge_count = 0
}

simd fn Batch.examine_together(edit self, keys: [Key<n>], listing: Listing) {
  proved require @job.packing.has_places
  claim if succeeds {
    @openings.size == keys.size and every lane, key in keys { @is_right_about(lane, key, listing) }
  }

  @clear()
  @wide.examine(@job, keys, listing, ample_slides)
  @openings.grow_to(keys.size, :shut)
  if not @wide.frees_group.is_empty() {
    for lane in 0..keys.size {
      if @wide.frees_group.has(lane) {
        @openings[lane] = if @wide.frees_piece.has(lane) { :piece } else { :group }
      }
    }
  }

  for number, offer in @wide.offers {
    invariant @edge_count <= @edge_room.size, @moves.size == number
    invariant every i, move in @moves {
      move.slide == @wide.offers[i].slide and @job.packing.is_change(move.change, move.slide)
    }

    invariant every i in 0..number {
      has_edges(@edge_room[..@edge_count], @wide.offers[i].lanes, i)
    }

    if @edge_count > ample_slides { fail TooLoose {} }
    spec before = @edge_room[..@edge_count]
    @edge_room.grow_to(@edge_count + keys.size + 4, Edge { lane: 0, move: 0 })
    added = write_edges(offer.lanes, u32(number), edit @edge_room[@edge_count..])
    spec written = @edge_room[@edge_count..][..added]
    @edge_count += added
    prove @edge_room[..@edge_count] == before + written
    proof edges_stay(before, written)
    @moves.push(Move.new<n>(@job, @units, offer.slide))
  }

  prove every lane in 0..lane_count {
    every slide: Slide {
      if wide_survey.is_offered(@wide.offers, lane, slide) {
        lists(@edge_room[..@edge_count], @moves, lane, slide)
      }
    }
  }
}

spec fn has_edge(edges: [Edge], lane: Int, move: Int) -> Bool {
  any edge in edges { edge.lane == lane and edge.move == move }
}

spec fn has_edges(edges: [Edge], lanes: Lanes, move: Int) -> Bool {
  every lane in 0..lane_count {
    if lanes.holds(lane) { has_edge(edges, lane, move) }
  }
}

proof fn edges_stay(first: [Edge], second: [Edge]) {
  claim every lane: Int {
    every move: Int {
      if has_edge(first, lane, move) or has_edge(second, lane, move) {
        has_edge(first + second, lane, move)
      }
    }
  }
}

// Returns how many there are. It writes four at a time, since a loop that often has the same length
// is easier to predict, and so it may write up to four more, whose lanes are meaningless.
inline fn write_edges(lanes: Lanes, move: u32, edit edges: [Edge]) -> Size {
  claim result <= edges.size, has_edges(edges[..result], lanes, move)

  var count: Size = 0
  for index, word in lanes.words {
    invariant every lane in 0..64 * index {
      if lanes.holds(lane) { has_edge(edges[..count], lane, move) }
    }

    spec before = edges[..count]
    write_word(word, 64 * index, move, edit edges[count..])
    spec written = edges[count..][..word.count_ones()]
    count += word.count_ones()
    prove edges[..count] == before + written
    proof edges_stay(before, written)
  }

  count
}

inline fn write_word(word: u64, first_lane: Size, move: u32, edit edges: [Edge]) {
  proved require first_lane <= 192
  claim word.count_ones() <= edges.size
  claim every bit in 0..64 {
    if has_bit(word, bit) { has_edge(edges[..word.count_ones()], first_lane + bit, move) }
  }

  var left = word, at: Size = 0
  loop {
    invariant at <= edges.size, is_written(word, left, first_lane, move, edges, at)

    _ = edges[at..at + 4]
    for k in at..at + 4 {
      invariant is_written(word, left, first_lane, move, edges, k)

      spec before = edges
      edges[k] = Edge { lane: u8.wrap(first_lane + left.trailing_zeros()), move }
      proof one_more_is_written(word, left, first_lane, move, before, edges, k)
      left &= left -% 1
    }

    at += 4
    if left == 0 { break }
  }
}

// The first `count` edges have the word's bits, except for those that are left.
spec fn is_written(
  word: u64,
  left: u64,
  first_lane: Int,
  move: u32,
  edges: [Edge],
  count: Int,
) -> Bool {
  done = word.count_ones() - left.count_ones()
  0 <= done <= count <= edges.size and (left == 0 or done == count) and every bit in 0..64 {
    if has_bit(word, bit) and not has_bit(left, bit) {
      has_edge(edges[..done], first_lane + bit, move)
    }
  }
}

proof fn one_more_is_written(
  word: u64,
  left: u64,
  first_lane: Size,
  move: u32,
  before: [Edge],
  after: [Edge],
  at: Size,
) {
  require first_lane <= 192, is_written(word, left, first_lane, move, before, at), at < before.size
  require after
    == before.with_item_at(at, Edge { lane: u8.wrap(first_lane + left.trailing_zeros()), move })
  claim is_written(word, left & (left -% 1), first_lane, move, after, at + 1)

  done = word.count_ones() - left.count_ones()
  prove after[..done] == before[..done]
  if left != 0 {
    prove (left & (left -% 1)).count_ones() == left.count_ones() - 1
    prove after[..done + 1] == before[..done] + [after[at]]
    edges_stay(before[..done], [after[at]])
    prove has_edge([after[at]], first_lane + left.trailing_zeros(), move)
  }
}

fn Batch.examine_singly(edit self, keys: [Key<n>], listing: Listing) {
  claim @openings.size <= keys.size, every lane, key in keys { @is_right_about(lane, key, listing) }

  @clear()
  for lane, key in keys {
    invariant @openings.size == lane,
      every earlier in 0..lane { @is_right_about(earlier, keys[earlier], listing) }

    if @edge_count >= ample_slides { break }
    @examine_one(key, listing)
  }
}

// Gives the position the next lane.
fn Batch.examine_one(edit self, key: Key<n>, listing: Listing) {
  claim @openings.size == old @openings.size + 1, @is_right_about(old @openings.size, key, listing)
  claim every lane in 0..old @openings.size {
    every other: Key<n> {
      if (old self).is_right_about(lane, other, listing) { @is_right_about(lane, other, listing) }
    }
  }

  lane = u8(@openings.size)
  @job.packing.unpack(key, edit @offsets)
  if @scout.examine(@job.masks, @offsets) is some(exit) {
    return @openings.push(if exit.frees_one_piece { :piece } else { :group })
  }

  @openings.push(:shut)
  @scout.list(listing, @max_listed, edit @listed)
  @edge_room.truncate(@edge_count)
  for done, slide in @listed {
    invariant @edge_room.size == @edge_count + done,
      every move in @moves { @job.packing.is_change(move.change, move.slide) }
    invariant every other in 0..lane_count {
      edges_from(@edge_room, other) >= edges_from((old self).edges(), other)
        and every known: Slide {
          if lists((old self).edges(), old @moves, other, known) {
            lists(@edge_room, @moves, other, known)
          }
        }
    }

    invariant edges_from(@edge_room, lane) >= done
    invariant every earlier in @listed[..done] { lists(@edge_room, @moves, lane, earlier) }

    spec (edges, moves) = (@edge_room, @moves)
    @edge_room.push(Edge { lane, move: u32(@moves.size) })
    @moves.push(Move.new<n>(@job, @units, slide))
    prove every other in 0..lane_count {
      every known: Slide {
        if lists(edges, moves, other, known) { lists(@edge_room, @moves, other, known) }
      }
    }

    prove @edge_room[edges.size].lane == lane and lists(@edge_room, @moves, lane, slide)
  }

  @edge_count = @edge_room.size
  prove @edge_room[..@edge_count] == @edge_room
}

inline fn Move.new<n>(job: Job, units: [[Key<n>; 3]], slide: Slide) -> Move<n> {
  proved require job.packing.has_units(units)
  claim result.slide == slide, job.packing.is_change(result.change, slide)

  change = job.packing.change(units, slide)
  Move { slide, change, weight: key_set.weight(change) }
}
