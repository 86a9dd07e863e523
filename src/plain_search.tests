// The search, written as plainly as its order of work allows. That order decides which of several
// shortest plans is found, and how many positions have been reached by then, so the fast search has
// to give exactly the same Finding.
import big
import ./geometry { Point }
import ./group { Group }
import ./masks { Masks }
import ./puzzle { Puzzle }
import ./rounds { Pace }
import ./scout { Exit, Scout, Slide }
import ./search { Finding, Outcome }

// The offsets are relative to the anchor's. `slides` lead here from the start.
type Position { offsets: List<Point>, slides: List<Slide> }
type Goal { slides: List<Slide>, exit: Exit }
type Share { next: Int, end: Int, waits_at: Int? = none }

type Plain {
  masks: read Masks,
  cluster: Group,
  anchor: Int,
  max_positions: Int,
  pace: Pace,
  reached: Set<List<Point>>,
  goal: Goal? = none,
  is_over_limit: Bool = false,
}

pub fn find_exit(
  puzzle: Puzzle,
  masks: Masks,
  cluster: Group,
  max_positions: Int,
  pace: Pace,
) -> Finding {
  start = Position { offsets: puzzle.pieces.map(_ => geometry.origin), slides: [] }
  anchor =
    group.members(cluster).max_by(piece => puzzle.pieces[piece].cells.size) else panic("no pieces")
  var plain = Plain {
    masks,
    cluster,
    anchor,
    max_positions,
    pace,
    reached: Set.of([start.offsets]),
  }

  var level: List<Position> = [start]
  while not level.is_empty() and plain.goal is none and not plain.is_over_limit {
    level = plain.next_level(level)
  }

  outcome: Outcome = if plain.goal is some(goal) {
    :opens(goal.slides, goal.exit)
  } else if plain.is_over_limit {
    :cut_short(:positions)
  } else {
    :locked
  }

  Finding { outcome, positions: big.Integer.from_int(plain.reached.size) }
}

fn Plain.has_ideal_goal(self) -> Bool { @goal?.exit.frees_one_piece else false }

fn Plain.next_level(edit self, level: [Position]) -> List<Position> {
  count = @pace.share_count
  var shares = List.filled_by(count, i => {
    Share { next: level.size * i / count, end: level.size * (i + 1) / count }
  })

  var next = List<Position>(), has_looked = false
  while not @has_ideal_goal() and shares.any(share => share.next < share.end) {
    wants_more = @goal is none and not @is_over_limit
    var finds = List<Position>()
    allowed = if has_looked {
      max(@pace.crowded_slides, @max_positions / count)
    } else {
      @pace.slides_before_look
    }

    turn = shares.find_where(share => share.waits_at is not none)
    for index, edit share in shares {
      if share.waits_at == allowed and turn != index and wants_more { continue }
      finds += @work(
        edit share,
        level,
        wants_more,
        if turn == index { @max_positions } else { allowed },
      )
    }

    for find in finds {
      if @reached.size == max(2 * i128(@max_positions), @pace.least_ceiling) { break }
      if @reached.add(find.offsets) { next.push(find) }
    }

    if @reached.size > @max_positions { @is_over_limit = true }
    if has_looked or @goal is not none or @is_over_limit { continue }
    is_growing = next.size > max(8 * level.size, count * @pace.finds_per_round)
    if is_growing or shares.any(share => share.waits_at is not none) {
      has_looked = true
      var scout = Scout.new(@cluster)
      for position in level { _ = @finds_exit(position, edit scout) }
      if @goal is not none { break }
    }
  }

  next
}

fn Plain.finds_exit(edit self, position: Position, edit scout: Scout) -> Bool {
  exit = scout.examine(@masks, position.offsets) else return false
  if @goal is none or (exit.frees_one_piece and not @has_ideal_goal()) {
    @goal = Goal { slides: position.slides, exit }
  }

  true
}

// Does one share's part of a round, and returns the neighbors that hadn't been reached before it.
fn Plain.work(
  edit self,
  edit share: Share,
  level: [Position],
  wants_more: Bool,
  allowed: Int,
) -> List<Position> {
  share.waits_at = none
  var scout = Scout.new(@cluster), is_sliding = wants_more
  var finds = List<Position>(), slide_count = 0, counted_finds = 0
  stop = min(share.next + @pace.positions_per_round, share.end)
  while share.next < stop and counted_finds < @pace.finds_per_round {
    position = level[share.next]
    share.next += 1
    if @finds_exit(position, edit scout) { is_sliding = false }
    if not is_sliding { continue }
    var slides = List<Slide>()
    scout.list(:slides, @max_positions, edit slides)
    if allowed < min(slides.size, @max_positions) {
      (share.next, share.waits_at) = (share.next - 1, allowed)
      break
    }

    if slides.size > @max_positions { (is_sliding, @is_over_limit) = (false, true) }
    for slide in slides.first_items(@max_positions).map(slide => @with_anchor_still(slide)) {
      var offsets = copy position.offsets
      for piece in group.members(slide.moving) {
        offsets[piece] = offsets[piece].moved(slide.axis, slide.distance)
      }

      if not @reached.has(offsets) {
        finds.push(Position { offsets, slides: position.slides + [slide] })
      }

      slide_count += 1
      if slide_count % @pace.slides_per_count == 0 { counted_finds = finds.size }
    }
  }

  finds
}

fn Plain.with_anchor_still(self, slide: Slide) -> Slide {
  if slide.moving & group.only(@anchor) == 0 { return slide }
  Slide { moving: @cluster & ~slide.moving, axis: slide.axis, distance: -slide.distance }
}
