// Takes a whole puzzle apart, by freeing a group and then working on each side by itself.
//
// The first split that's found is as good as any. Every slide can be undone, and taking pieces away
// never blocks one, so a puzzle that could come apart still can after any split.
import ./geometry { Axis, Bounds, Point }
import ./group { Group }
import ./masks { Masks }
import ./puzzle { Puzzle }
import ./replay
import ./scout { Exit, Slide }
import ./search
import ./step { Placed, Plan, Step }

pub type Verdict = comes_apart | locked | undecided

// A cluster that wasn't split. Unless it's locked, its search was cut short.
pub data Stuck { pieces: List<Placed>, is_locked: Bool, positions: Int }

// If anything is stuck, the plan has only the steps that lead to it.
pub data Solution { plan: Plan, stuck: List<Stuck>, positions: Int }

pub fn Solution.verdict(self) -> Verdict {
  if @stuck.is_empty() { return :comes_apart }
  if @stuck.any(stuck => stuck.is_locked) { :locked } else { :undecided }
}

// The limit is for each cluster's search.
pub fn solve(puzzle: Puzzle, max_positions: Int, core_count: Size = 1) -> Solution {
  masks = Masks.new(puzzle)
  var bench = Bench { pieces: step.as_drawn(puzzle), steps: [] }
  var waiting: List<Group> = [group.first(puzzle.pieces.size)]
  var stuck = List<Stuck>(), positions = 0
  while waiting.pop() is some(cluster) {
    if cluster.count_ones() == 1 { continue }
    offsets = bench.pieces.map(placed => placed.offset)
    finding = search.find_exit(puzzle, masks, cluster, offsets, max_positions, core_count)
    positions += finding.positions
    if finding.outcome is :opens(slides, exit) {
      for slide in slides {
        bench.make(:shift, cluster, bench.lighter_way(cluster, slide))
      }

      removal = bench.lighter_way(cluster, bench.slide_out(cluster, exit))
      bench.make(:remove, cluster, removal)
      waiting += [cluster & ~removal.moving, removal.moving]
    } else {
      is_locked = finding.outcome is :locked
      stuck.push(Stuck { pieces: bench.select(cluster), is_locked, positions: finding.positions })
    }
  }

  Solution { plan: checked_plan(puzzle, take bench.steps, stuck), stuck, positions }
}

// The masks and the search aren't proved, so nothing that they find is trusted.
fn checked_plan(puzzle: Puzzle, take steps: List<Step>, stuck: [Stuck]) -> Plan {
  leftovers = replay.leftovers(puzzle, steps) else panic("the steps don't follow on")
  together = leftovers.filter(cluster => cluster.size > 1)
  if together.size != stuck.size or not stuck.all(cluster => together.has(cluster.pieces)) {
    panic("the steps don't free the pieces that they should")
  }

  Plan.checked(steps) else panic("a step passes one piece through another")
}

// Where every piece is now, and the steps that took it there.
type Bench { pieces: List<Placed>, steps: List<Step> }

fn Bench.select(self, pieces: Group) -> List<Placed> {
  group.members(pieces).map(piece => @pieces[piece])
}

// Either side of a slide can be the one that moves. This picks the one that's easier to hold.
fn Bench.lighter_way(self, cluster: Group, slide: Slide) -> Slide {
  rest = cluster & ~slide.moving
  if @weight(slide.moving) <= @weight(rest) { return slide }
  Slide { moving: rest, axis: slide.axis, distance: -slide.distance }
}

fn Bench.weight(self, side: Group) -> (Int, Int) {
  (side.count_ones(), @select(side).sum(placed => placed.piece.cells.size))
}

fn Bench.slide_out(self, cluster: Group, exit: Exit) -> Slide {
  leaving = step.bounds(@select(exit.moving))
  staying = step.bounds(@select(cluster & ~exit.moving))
  overlap = staying.high.minus(leaving.low).along(exit.axis) + 1
  Slide { moving: exit.moving, axis: exit.axis, distance: max(overlap, 1) }
}

fn Bench.make(edit self, kind: step.Kind, cluster: Group, slide: Slide) {
  Slide { moving, axis, distance } = slide
  still = @select(cluster & ~moving)
  @steps.push(Step { kind, moving: @select(moving), still, axis, distance })
  for piece in group.members(moving) {
    @pieces[piece].offset = @pieces[piece].offset.moved(axis, distance)
  }
}
