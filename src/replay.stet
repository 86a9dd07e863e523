// Checks that a disassembly's steps follow on from one another, starting from the finished object.
import ./puzzle { Puzzle }
import ./step { Placed, Step }

// Returns the clusters that the steps leave, each in the order of its letters, including single
// pieces. Returns none if a step isn't about one whole cluster, placed as the steps before left it,
// or if a removal stops before its two sides are past each other.
pub fn leftovers(puzzle: Puzzle, steps: [Step]) -> List<List<Placed>>? {
  var clusters: List<List<Placed>> = [step.as_drawn(puzzle)]
  for taken in steps {
    if taken.moving.is_empty() or taken.still.is_empty() or taken.distance == 0 { return none }
    clusters.remove(try clusters.find(in_order(taken.moving + taken.still)))
    match taken.kind {
      :shift => clusters.push(in_order(taken.arrived() + taken.still))
      :remove if ends_past(taken) => clusters += [in_order(taken.arrived()), in_order(taken.still)]
      :remove | :insert => return none
    }
  }

  clusters
}

fn in_order(take pieces: List<Placed>) -> List<Placed> {
  pieces.sorted_by(placed => placed.piece.letter)
}

// With a plane between the two sides, either can be carried away without touching the other.
fn ends_past(removal: Step) -> Bool {
  (moved, still, axis) = (step.bounds(removal.arrived()), step.bounds(removal.still), removal.axis)
  if removal.distance > 0 {
    moved.low.along(axis) > still.high.along(axis)
  } else {
    moved.high.along(axis) < still.low.along(axis)
  }
}
