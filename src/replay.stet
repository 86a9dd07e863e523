// Checks that a disassembly's steps follow on from one another, starting from the finished object.
import ./geometry { Axis }
import ./group { Group }
import ./puzzle { Puzzle }
import ./step { Placed, Step, has_moved, undoes }

// Where a piece is between two steps, and the cluster that it's in, which includes itself.
pub data Standing { placed: Placed, cluster: Group }

// This is by piece.
pub type Layout = List<Standing>

// Every piece is where it was drawn, and all are in one cluster.
pub spec fn is_as_drawn(layout: [Standing], puzzle: Puzzle) -> Bool {
  layout.size == puzzle.pieces.size and every i, standing in layout {
    standing.placed.piece == puzzle.pieces[i]
      and standing.placed.offset == geometry.origin
      and every other in 0..layout.size { has_bit(standing.cluster, other) }
  }
}

// Every piece is by itself.
pub spec fn is_loose(layout: [Standing]) -> Bool {
  every i, standing in layout {
    every other in 0..64 { has_bit(standing.cluster, other) == (other == i) }
  }
}

// The step turns one layout into the other.
pub spec fn leads(before: [Standing], taken: Step, after: [Standing]) -> Bool {
  is_possible(taken, before)
    and after.size == before.size
    and every i, was in before { is_carried(taken, i, was, after[i]) }
}

// The step has two sides, which are placed as the layout says. A removal ends with a plane between
// them, so that either can be carried away, and an insertion starts with one.
pub spec fn is_possible(taken: Step, layout: [Standing]) -> Bool {
  not taken.moving.is_empty()
    and not taken.still.is_empty()
    and taken.distance != 0
    and are_placed(taken.moving, layout)
    and are_placed(taken.still, layout)
    and (every placed in taken.moving { not lists(taken.still, placed.index) })
    and match taken.kind {
      :shift => true
      :remove => is_past(taken, taken.distance, taken.distance > 0)
      :insert => is_past(taken, 0, taken.distance < 0)
    }
}

// The step moves this piece only if it says so. If it names the piece, it leaves none of that
// piece's cluster out, and parts or joins just its own two sides.
pub spec fn is_carried(taken: Step, piece: Int, before: Standing, after: Standing) -> Bool {
  travel = if lists(taken.moving, piece) { taken.distance } else { 0 }
  has_moved(before.placed, after.placed, taken.axis, travel)
    and if lists(taken.moving, piece) or lists(taken.still, piece) {
      is_cluster(before.cluster, taken, piece, taken.kind == :insert)
        and is_cluster(after.cluster, taken, piece, taken.kind == :remove)
    } else {
      after.cluster == before.cluster
    }
}

// The cluster is the piece's side of the step if the sides are apart, and otherwise both sides.
pub spec fn is_cluster(cluster: Group, taken: Step, piece: Int, are_apart: Bool) -> Bool {
  every other in 0..64 {
    has_bit(cluster, other)
      == ((lists(taken.moving, other) or lists(taken.still, other))
        and (not are_apart or lists(taken.moving, other) == lists(taken.moving, piece)))
  }
}

pub spec fn lists(side: [Placed], piece: Int) -> Bool {
  any placed in side { placed.index == piece }
}

pub spec fn are_placed(side: [Placed], layout: [Standing]) -> Bool {
  every placed in side {
    placed.index < layout.size and layout[placed.index].placed == placed
  }
}

// After this much travel, every moving cell is ahead of every still one, or behind it.
pub spec fn is_past(taken: Step, travel: Int, is_ahead: Bool) -> Bool {
  every mover in taken.moving { is_beyond(mover, taken.axis, travel, is_ahead, taken.still) }
}

pub spec fn is_beyond(
  mover: Placed,
  axis: Axis,
  travel: Int,
  is_ahead: Bool,
  others: [Placed],
) -> Bool {
  every own in mover.piece.cells {
    every other in others {
      every cell in other.piece.cells {
        lead = own.along(axis)
          + mover.offset.along(axis)
          + travel
          - cell.along(axis)
          - other.offset.along(axis)
        if is_ahead { lead > 0 } else { lead < 0 }
      }
    }
  }
}

// The steps go through these layouts, from the first to the last.
pub spec fn follow_on(steps: [Step], layouts: [Layout]) -> Bool {
  layouts.size == steps.size + 1
    and every i, taken in steps { leads(layouts[i], taken, layouts[i + 1]) }
}

// Returns the layout before each step and after the last, or none if the steps don't follow on.
pub fn layouts(puzzle: Puzzle, steps: [Step]) -> List<Layout>? {
  claim if result is some(passed) { follow_on(steps, passed) and is_as_drawn(passed[0], puzzle) }

  whole = group.first(puzzle.pieces.size)
  var passed: List<Layout> = [
    step.as_drawn(puzzle).map(placed => Standing { placed, cluster: whole }),
  ]
  for done, taken in steps {
    invariant follow_on(steps[..done], passed), is_as_drawn(passed[0], puzzle)

    passed.push(try layout_after(passed[done], taken))
  }

  passed
}

fn layout_after(before: [Standing], taken: Step) -> Layout? {
  claim if result is some(after) { leads(before, taken, after) }

  (moving, still) = (try side(taken.moving, before), try side(taken.still, before))
  if moving == 0 or still == 0 or moving & still != 0 or taken.distance == 0 { return none }
  if taken.kind == :insert or (taken.kind == :remove and not ends_past(taken)) { return none }
  var after = Layout()
  for piece, standing in before {
    invariant after.size == piece
    invariant every i in 0..piece { is_carried(taken, i, before[i], after[i]) }

    var now = standing
    if (moving | still) & group.only(piece) != 0 {
      if standing.cluster != moving | still { return none }
      is_moving = moving & group.only(piece) != 0
      if is_moving {
        now.placed.offset = now.placed.offset.moved(taken.axis, taken.distance)
      }

      if taken.kind == :remove {
        now.cluster = if is_moving { moving } else { still }
      }
    }

    after.push(now)
  }

  after
}

// Returns none if a piece is listed twice, or isn't where the layout has it.
fn side(pieces: [Placed], layout: [Standing]) -> Group? {
  claim if result is some(listed) {
    are_placed(pieces, layout)
      and (every placed in pieces { placed.index < 64 })
      and (listed == 0) == pieces.is_empty()
      and every piece in 0..64 { has_bit(listed, piece) == lists(pieces, piece) }
  }

  var listed: Group = 0
  for placed in pieces {
    standing = try layout.get(placed.index)
    if standing.placed != placed or listed & group.only(placed.index) != 0 { return none }
    listed |= group.only(placed.index)
  }

  listed
}

fn ends_past(removal: Step) -> Bool {
  claim if result { is_past(removal, removal.distance, removal.distance > 0) }

  (moving, still, axis) = (step.bounds(removal.moving), step.bounds(removal.still), removal.axis)
  if removal.distance > 0 {
    moving.low.along(axis) + removal.distance > still.high.along(axis)
  } else {
    moving.high.along(axis) + removal.distance < still.low.along(axis)
  }
}

// A step that's undone leads back to where it started.
pub proof fn undoing_leads_back(before: [Standing], taken: Step, after: [Standing], back: Step) {
  require leads(before, taken, after), undoes(back, taken)
  claim leads(after, back, before)

  prove every piece: Int { lists(back.moving, piece) == lists(taken.moving, piece) }
}
