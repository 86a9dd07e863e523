// Lists the slides of a run of positions. A position's place in the run is its lane.
import ./geometry { Point }
import ./hits { TooLoose }
import ./job { Job }
import ./key_set
import ./lanes { Lanes }
import ./packing { Key }
import ./rounds { Opening }
import ./scout { Listing, Scout, Slide }
import ./wide_survey { WideSurvey }

// A batch takes no more positions once it has this many slides.
const ample_slides = 1 << 15

// A Scout is quicker for fewer positions than this.
const fewest_for_wide = 4

// A slide, and what it adds to a key and to the key's weight.
pub data Move<n> { slide: Slide, change: Key<n>, weight: u64 }

// The position in this lane can make this move.
pub data Edge { lane: u8, move: u32 }

// One Batch is used for run after run, so that it needn't allocate.
pub type Batch<n> {
  pub readonly job: Job,
  wide: WideSurvey,
  scout: Scout,
  offsets: List<Point>,
  units: List<[Key<n>; 3]>,
  pub readonly openings: List<Opening> = [],
  pub readonly moves: List<Move<n>> = [],
  edge_room: List<Edge> = [],
  edge_count: Size = 0,
}
  claim @wide.is_for(@job.packing)

pub fn Batch.new<n>(job: Job) -> Batch<n> {
  Batch<n> {
    job,
    wide: WideSurvey.new(job.packing),
    scout: Scout.new(job.cluster),
    offsets: job.offsets,
    units: job.packing.units<n>(),
  }
}

// Each lane's slides are in the order that a Scout gives, but may be mixed with other lanes'.
pub inline fn Batch.edges(self) -> [Edge] { @edge_room[..@edge_count] }

// Returns how many positions the next run should have at most, going by the slides of the last.
pub fn Batch.capacity(self) -> Int {
  if @edge_count == 0 { return lanes.lane_count }
  (ample_slides / 2 * @openings.size / @edge_count).clamp(1, lanes.lane_count)
}

// Examines at least the first key, and lists an opening for each one that it does. Only positions
// that are shut get edges, and their slides may stop once they're longer than the job's limit.
pub fn Batch.examine(edit self, keys: [Key<n>], listing: Listing) {
  require keys.size <= lanes.lane_count

  if keys.size < fewest_for_wide or not @job.packing.has_places {
    return @examine_singly(keys, listing)
  }

  @examine_together(keys, listing) catch _ { @examine_singly(keys, listing) }
}

fn Batch.clear(edit self) {
  @openings.clear()
  @moves.clear()
  @edge_count = 0
}

simd fn Batch.examine_together(edit self, keys: [Key<n>], listing: Listing) {
  proved require @job.packing.has_places

  @clear()
  @wide.examine(@job, keys, listing, ample_slides)
  @openings.grow_to(keys.size, :shut)
  if not @wide.frees_group.is_empty() {
    for lane, edit opening in @openings {
      if @wide.frees_group.has(lane) { opening = :group }
      if @wide.frees_piece.has(lane) { opening = :piece }
    }
  }

  for offer in @wide.offers {
    if @edge_count > ample_slides { fail TooLoose {} }
    @edge_room.grow_to(@edge_count + keys.size + 4, Edge { lane: 0, move: 0 })
    @edge_count += write_edges(offer.lanes, u32(@moves.size), edit @edge_room[@edge_count..])
    @moves.push(Move.new<n>(@job, @units, offer.slide))
  }
}

// Returns how many there are. It writes four at a time, since a loop that often has the same length
// is easier to predict, and so it may write up to four more, whose lanes are meaningless.
inline fn write_edges(lanes: Lanes, move: u32, edit edges: [Edge]) -> Size {
  var count: Size = 0
  for index, word in lanes.words {
    var left = word, at = count
    count += word.count_ones()
    loop {
      for edit edge in edges[at..at + 4] {
        edge = Edge { lane: u8.wrap(64 * index + left.trailing_zeros()), move }
        left &= left -% 1
      }

      at += 4
      if left == 0 { break }
    }
  }

  count
}

fn Batch.examine_singly(edit self, keys: [Key<n>], listing: Listing) {
  @clear()
  for lane, key in keys {
    if @edge_count >= ample_slides { break }
    @job.packing.unpack(key, edit @offsets)
    if @scout.examine(@job.masks, @offsets) is some(exit) {
      @openings.push(if exit.frees_one_piece { :piece } else { :group })
    } else {
      @openings.push(:shut)
      @list(lane, listing) catch _ {}
    }
  }
}

type TooManySlides {}

fn Batch.list(edit self, lane: Size, listing: Listing) {
  start = @edge_count
  @edge_room.truncate(start)
  @scout.each_listed(listing, (moving, axis, distance) => {
    if @edge_count - start > @job.max_positions { fail TooManySlides {} }
    @edge_room.push(Edge { lane: u8(lane), move: u32(@moves.size) })
    @edge_count += 1
    @moves.push(Move.new<n>(@job, @units, Slide { moving, axis, distance }))
  })
}

inline fn Move.new<n>(job: Job, units: [[Key<n>; 3]], slide: Slide) -> Move<n> {
  change = job.packing.change(units, slide)
  Move { slide, change, weight: key_set.weight(change) }
}
