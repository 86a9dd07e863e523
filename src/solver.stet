// Takes a whole puzzle apart, by freeing a group and then working on each side by itself.
//
// The first split that's found is as good as any. Every slide can be undone, and taking pieces away
// never blocks one, so a puzzle that could come apart still can after any split.
import ./geometry { Axis, Bounds, Point }
import ./group { Group }
import ./masks { Masks }
import ./motion { as_drawn }
import ./plan { Plan }
import ./puzzle { Puzzle }
import ./referee
import ./replay { Standing, is_as_drawn, is_loose }
import ./scout { Exit, Slide }
import ./search
import ./step { Placed, Step }

// The referee confirms any search of up to this many positions, which takes a few milliseconds as a
// rule.
pub const quick_to_judge = 1000

pub type Verdict = comes_apart | locked | undecided

// A cluster that wasn't split. Unless it's locked, its search was cut short.
pub data Stuck { cluster: Group, pieces: List<Placed>, is_locked: Bool, positions: Int }

// If anything is stuck, the plan has only the steps that lead to it. One cluster's count of
// positions can fill an Int, so the total may not fit in one.
pub data Solution { plan: Plan, stuck: List<Stuck>, positions: i128 }

pub fn Solution.verdict(self) -> Verdict {
  if @stuck.is_empty() { return :comes_apart }
  if @stuck.any(stuck => stuck.is_locked) { :locked } else { :undecided }
}

// Both limits are for each cluster's search. One that's no larger than `max_to_judge` is confirmed
// by the referee, and this panics if they disagree.
pub fn solve(
  puzzle: Puzzle,
  max_positions: Int,
  core_count: Size = 1,
  max_to_judge: Int = quick_to_judge,
) -> Solution {
  // The disassembly starts from the drawing. If the puzzle comes apart, it ends with loose pieces.
  claim is_as_drawn(result.plan.layouts[0], puzzle)
  claim if result.verdict() == :comes_apart { is_loose(result.plan.last_layout()) }

  // If it's called locked, no series of slides parts some two or more of its pieces.
  claim every left in result.stuck {
    if left.is_locked and left.positions <= max_to_judge { has_locked_part(puzzle, left.cluster) }
  }

  // Nothing can come free sooner than in the plan.
  claim if result.positions <= max_to_judge and result.plan.moves_to_split() is some(moves) {
    as_drawn(puzzle.pieces, group.first(puzzle.pieces.size)).holds_for(moves - 1)
  }

  masks = Masks.new(puzzle)
  var bench = Bench { pieces: step.as_drawn(puzzle), steps: [] }
  var waiting: List<Group> = [group.first(puzzle.pieces.size)]
  var stuck = List<Stuck>(), positions = i128(0), first_positions: Int? = none
  while waiting.pop() is some(cluster) {
    invariant (first_positions else 0) <= positions
    invariant every left in stuck {
      if left.is_locked and left.positions <= max_to_judge { has_locked_part(puzzle, left.cluster) }
    }

    if cluster.count_ones() == 1 { continue }
    offsets = bench.pieces.map(placed => placed.offset)
    finding = search.find_exit(puzzle, masks, cluster, offsets, max_positions, core_count)
    positions += finding.positions
    first_positions = first_positions else finding.positions
    if finding.outcome is :opens(slides, exit) {
      for slide in slides {
        bench.make(:shift, cluster, bench.lighter_way(cluster, slide))
      }

      removal = bench.lighter_way(cluster, bench.slide_out(cluster, exit))
      bench.make(:remove, cluster, removal)
      waiting += [cluster & ~removal.moving, removal.moving]
    } else {
      is_locked = finding.outcome is :locked
      if is_locked and finding.positions <= max_to_judge {
        confirm_locked(puzzle, masks, cluster, finding.positions)
      }

      stuck.push(Stuck {
        cluster,
        pieces: bench.select(cluster),
        is_locked,
        positions: finding.positions,
      })
    }
  }

  plan = checked_plan(puzzle, take bench.steps, stuck)
  if (first_positions else 0) <= max_to_judge and plan.moves_to_split() is some(moves) {
    confirm_fewest(puzzle, masks, moves)
  }

  Solution { plan, stuck, positions }
}

spec fn has_locked_part(puzzle: Puzzle, part: Group) -> Bool {
  part.count_ones() >= 2
    and part.bit_width() <= puzzle.pieces.size
    and as_drawn(puzzle.pieces, part).is_locked()
}

// The referee starts from the drawing, and so doesn't rely on the steps that led to the cluster.
fn confirm_locked(puzzle: Puzzle, masks: Masks, cluster: Group, positions: Int) {
  require cluster.count_ones() >= 2, cluster.bit_width() <= puzzle.pieces.size
  proved require masks.pieces == puzzle.pieces
  claim has_locked_part(puzzle, cluster)

  cage = puzzle.largest_of(cluster)
  if positions > quick_to_judge and referee.is_caged(puzzle, masks, cluster, cage) { return }
  if referee.judge(puzzle, masks, cluster) != :locked(positions) {
    panic("the referee doesn't agree that it's locked")
  }
}

fn confirm_fewest(puzzle: Puzzle, masks: Masks, moves: Int) {
  proved require masks.pieces == puzzle.pieces
  claim as_drawn(puzzle.pieces, group.first(puzzle.pieces.size)).holds_for(moves - 1)

  if referee.judge(puzzle, masks, group.first(puzzle.pieces.size)) != :opens(moves) {
    panic("the referee doesn't agree on the fewest moves")
  }
}

// The search isn't proved, so no step that it finds is trusted.
fn checked_plan(puzzle: Puzzle, take steps: List<Step>, stuck: [Stuck]) -> Plan {
  claim is_as_drawn(result.layouts[0], puzzle)
  claim if stuck.is_empty() { is_loose(result.last_layout()) }

  plan = Plan.checked(puzzle, steps) else panic("the steps collide, or don't follow on")
  if not leaves_just(plan.last_layout(), stuck) {
    panic("the steps don't free the pieces that they should")
  }

  plan
}

// Says whether the stuck clusters are in the layout, and all the other pieces are loose.
fn leaves_just(layout: [Standing], stuck: [Stuck]) -> Bool {
  claim if result and stuck.is_empty() { is_loose(layout) }

  for piece, standing in layout {
    invariant if stuck.is_empty() { is_loose(layout[..piece]) }

    together = stuck.first_where(left => left.cluster & group.only(piece) != 0)
    if standing.cluster != (together?.cluster else group.only(piece)) { return false }
    if together is some(left) and not left.pieces.has(standing.placed) { return false }
  }

  true
}

// Where every piece is now, and the steps that took it there.
type Bench { pieces: List<Placed>, steps: List<Step> }

fn Bench.select(self, pieces: Group) -> List<Placed> {
  group.members(pieces).map(piece => @pieces[piece])
}

// Either side of a slide can be the one that moves. This picks the one that's easier to hold.
fn Bench.lighter_way(self, cluster: Group, slide: Slide) -> Slide {
  rest = cluster & ~slide.moving
  if @weight(slide.moving) <= @weight(rest) { return slide }
  Slide { moving: rest, axis: slide.axis, distance: -slide.distance }
}

fn Bench.weight(self, side: Group) -> (Int, Int) {
  (side.count_ones(), @select(side).sum(placed => placed.piece.cells.size))
}

fn Bench.slide_out(self, cluster: Group, exit: Exit) -> Slide {
  leaving = step.bounds(@select(exit.moving))
  staying = step.bounds(@select(cluster & ~exit.moving))
  overlap = staying.high.minus(leaving.low).along(exit.axis) + 1
  Slide { moving: exit.moving, axis: exit.axis, distance: max(overlap, 1) }
}

fn Bench.make(edit self, kind: step.Kind, cluster: Group, slide: Slide) {
  Slide { moving, axis, distance } = slide
  still = @select(cluster & ~moving)
  @steps.push(Step { kind, moving: @select(moving), still, axis, distance })
  for piece in group.members(moving) {
    @pieces[piece].offset = @pieces[piece].offset.moved(axis, distance)
  }
}
