// Takes a whole puzzle apart, by freeing a group and then working on each side by itself.
//
// The first split that's found is as good as any. Every slide can be undone, and taking pieces away
// never blocks one, so a puzzle that could come apart still can after any split.
import big
import ./geometry { Axis, Bounds, Point }
import ./group { Group }
import ./limits { no_limit }
import ./masks { Masks }
import ./motion
import ./plan { Plan }
import ./puzzle { Puzzle }
import ./referee { Ending, Referee, Split, Terms, is_locked_part, names_truly }
import ./replay { Standing, is_as_drawn, is_loose }
import ./scout { Exit, Slide }
import ./search
import ./step { Placed, Step }

pub type Verdict = comes_apart | locked | undecided

// A cluster that wasn't split, with its pieces where the plan leaves them.
pub data Stuck { cluster: Group, pieces: List<Placed>, ending: Ending }

// If anything is stuck, the plan has only the steps that lead to it. `is_proved` is false if
// "locked" or the first count of moves came from a short cut, and wasn't confirmed.
pub data Solution { plan: Plan, stuck: List<Stuck>, positions: big.Integer, is_proved: Bool }

pub fn Solution.verdict(self) -> Verdict {
  if @stuck.is_empty() { return :comes_apart }
  if @stuck.any(stuck => stuck.ending.is_locked()) { :locked } else { :undecided }
}

// The limits are for each cluster's search.
pub fn solve(
  puzzle: Puzzle,
  max_positions: Int,
  core_count: Size = 1,
  max_to_confirm: Int = referee.quick_to_confirm,
  max_work_to_count: Int = referee.quick_to_count,
) -> Solution {
  spec drawn = motion.whole_drawing(puzzle.pieces)

  // The disassembly starts from the drawing. If the puzzle comes apart, it ends with loose pieces.
  claim is_as_drawn(result.plan.layouts[0], puzzle)
  claim if result.verdict() == :comes_apart { is_loose(result.plan.last_layout()) }

  // If it's called locked, no series of slides parts some two or more of its pieces.
  claim if result.is_proved and result.verdict() == :locked {
    any left in result.stuck { is_locked_part(puzzle, left.cluster) }
  }

  claim every left in result.stuck {
    if result.is_proved and left.ending is not :cut_short(_) {
      is_locked_part(puzzle, left.cluster)
    }
  }

  // A cage that's named does trap each of the others, and a pair that's named is locked by itself.
  // Either way, the cluster is locked.
  claim every left in result.stuck { names_truly(puzzle, left.cluster, left.ending) }

  // Nothing can come free sooner than in the plan.
  claim if result.is_proved and result.plan.moves_to_split() is some(moves) {
    drawn.holds_for(moves - 1)
  }

  // Only a short cut through more positions than this leaves either of those unproved.
  claim if result.positions.value() <= max_to_confirm or max_to_confirm == no_limit {
    result.is_proved
  }

  claim if not result.is_proved {
    any search.find_exit returned finding { finding.took_short_cut }
  }

  masks = Masks.new(puzzle)
  terms = Terms { max_positions, max_to_confirm, max_work_to_count }
  whole = group.first(puzzle.pieces.size)
  var referee = Referee.new(puzzle, masks, core_count, terms)
  var bench = Bench { pieces: step.as_drawn(puzzle) }, waiting: List<Group> = [whole]
  var stuck = List<Stuck>(), positions = big.Integer.from_int(0), is_proved = true, fewest_moves = 0
  while waiting.pop() is some(cluster) {
    // Each answer so far is proved, unless a short cut was too large to confirm.
    invariant positions.value() >= 0, is_proved or terms.is_too_many_to_confirm(positions)
    invariant is_proved or any search.find_exit returned finding { finding.took_short_cut }
    invariant every left in stuck {
      if is_proved and left.ending.is_locked() { is_locked_part(puzzle, left.cluster) }
    }

    invariant every left in stuck { names_truly(puzzle, left.cluster, left.ending) }

    // Only the first search sets `fewest_moves`, and the plan is compared with it below.
    invariant drawn.holds_for(fewest_moves - 1), bench.pieces.size == puzzle.pieces.size

    if cluster.count_ones() == 1 { continue }
    offsets = bench.pieces.map(placed => placed.offset)
    ruling = referee.rule(cluster, offsets, bench.slides)
    positions = positions.add(ruling.fate.searched())
    if not ruling.is_proved { is_proved = false }
    match ruling.fate {
      :splits(split) => {
        if ruling.is_proved and referee.is_drawing(cluster, offsets) {
          fewest_moves = split.slides.size + 1
        }

        freed = bench.split(cluster, split)
        waiting += [cluster & ~freed, freed]
      }
      :stuck(ending) => stuck.push(Stuck { cluster, pieces: bench.select(cluster), ending })
    }
  }

  plan = checked_plan(puzzle, take bench.steps, stuck)
  if is_proved and plan.moves_to_split() is some(moves) and moves != fewest_moves {
    panic("the plan begins with the first search's slides")
  }

  Solution { plan, stuck, positions, is_proved }
}

// The search isn't proved to find only real slides, so none of its steps is trusted.
fn checked_plan(puzzle: Puzzle, take steps: List<Step>, stuck: [Stuck]) -> Plan {
  claim is_as_drawn(result.layouts[0], puzzle)
  claim if stuck.is_empty() { is_loose(result.last_layout()) }

  plan = Plan.checked(puzzle, steps) else panic("the steps collide, or don't follow on")
  if not leaves_just(plan.last_layout(), stuck) {
    panic("the steps don't free the pieces that they should")
  }

  plan
}

// Says whether the stuck clusters are in the layout, and all the other pieces are loose.
fn leaves_just(layout: [Standing], stuck: [Stuck]) -> Bool {
  claim if result and stuck.is_empty() { is_loose(layout) }

  for piece, standing in layout {
    together = stuck.first_where(left => left.cluster & group.only(piece) != 0)
    if standing.cluster != (together?.cluster else group.only(piece)) { return false }
    if together is some(left) and not left.pieces.has(standing.placed) { return false }
  }

  true
}

// Where every piece is now, and the steps that took it there.
type Bench { pieces: List<Placed>, steps: List<Step> = [], slides: List<Slide> = [] }

// Makes the slides, and then takes the exit. Returns the side that's taken away.
fn Bench.split(edit self, cluster: Group, split: Split) -> Group {
  claim @pieces.size == old @pieces.size

  for slide in split.slides { @make(:shift, cluster, @lighter_way(cluster, slide)) }
  removal = @lighter_way(cluster, @slide_out(cluster, split.exit))
  @make(:remove, cluster, removal)
  removal.moving
}

fn Bench.select(self, pieces: Group) -> List<Placed> {
  group.members(pieces).map(piece => @pieces[piece])
}

// Either side of a slide can be the one that moves. This picks the one that's easier to hold.
fn Bench.lighter_way(self, cluster: Group, slide: Slide) -> Slide {
  rest = cluster & ~slide.moving
  if @weight(slide.moving) <= @weight(rest) { return slide }
  Slide { moving: rest, axis: slide.axis, distance: -slide.distance }
}

fn Bench.weight(self, side: Group) -> (Int, Int) {
  (side.count_ones(), @select(side).sum(placed => placed.piece.cells.size))
}

fn Bench.slide_out(self, cluster: Group, exit: Exit) -> Slide {
  leaving = step.bounds(@select(exit.moving))
  staying = step.bounds(@select(cluster & ~exit.moving))
  overlap = staying.high.minus(leaving.low).along(exit.axis) + 1
  Slide { moving: exit.moving, axis: exit.axis, distance: max(overlap, 1) }
}

fn Bench.make(edit self, kind: step.Kind, cluster: Group, slide: Slide) {
  Slide { moving, axis, distance } = slide
  still = @select(cluster & ~moving)
  @slides.push(slide)
  @steps.push(Step { kind, moving: @select(moving), still, axis, distance })
  for piece in group.members(moving) {
    @pieces[piece].offset = @pieces[piece].offset.moved(axis, distance)
  }
}
