// Lists the slides of a run of positions. A position's place in the run is its lane.
import ./geometry { Point }
import ./job { Job }
import ./key_set
import ./packing { Key }
import ./rounds { Opening }
import ./scout { Scout, Slide }

pub const lane_count = 256

// A batch takes no more positions once it has this many slides.
const ample_slides = 1 << 14

// A slide, and what it adds to a key and to the key's weight.
pub data Move<n> { slide: Slide, change: Key<n>, weight: u64 }

// The position in this lane can make this move.
pub data Edge { lane: u32, move: u32 }

// One Batch is used for run after run, so that it needn't allocate. Each lane's edges are in the
// order that a Scout gives, but may be mixed with those of other lanes.
pub type Batch<n> {
  scout: Scout,
  offsets: List<Point>,
  pub readonly openings: List<Opening> = [],
  pub readonly moves: List<Move<n>> = [],
  pub readonly edges: List<Edge> = [],
}

type TooManySlides {}

pub fn Batch.new<n>(job: Job) -> Batch<n> {
  Batch<n> { scout: Scout.new(job.cluster), offsets: job.offsets }
}

// Examines at least the first key, and lists an opening for each one that it does. Only positions
// that are shut get edges, and their lists may stop once they're longer than the job's limit.
pub fn Batch.examine(edit self, job: Job, keys: [Key<n>], wants_slides: Bool) {
  @openings.clear()
  @moves.clear()
  @edges.clear()
  for lane, key in keys {
    if @edges.size >= ample_slides { break }
    job.packing.unpack(key, edit @offsets)
    if @scout.examine(job.masks, @offsets) is some(exit) {
      @openings.push(if exit.frees_one_piece { :piece } else { :group })
    } else {
      @openings.push(:shut)
      if wants_slides {
        @list_slides(job, lane) catch _ {}
      }
    }
  }
}

fn Batch.list_slides(edit self, job: Job, lane: Size) {
  start = @edges.size
  @scout.each_slide((moving, axis, distance) => {
    if @edges.size - start > job.max_positions { fail TooManySlides {} }
    @edges.push(Edge { lane: u32(lane), move: u32(@moves.size) })
    @moves.push(Move.new<n>(job, Slide { moving, axis, distance }))
  })
}

inline fn Move.new<n>(job: Job, slide: Slide) -> Move<n> {
  change = job.packing.change<n>(slide)
  Move { slide, change, weight: key_set.weight(change) }
}
