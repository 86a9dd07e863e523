// A plain breadth-first search from the drawing, whose rulings are proved in terms of cells. It has
// no keys, batches or classes, and is much slower than the search that it's there to check.
import ./geometry { Axis, Point }
import ./group { Group, includes, splits }
import ./masks { Masks }
import ./motion { Position, are_alike, as_drawn, is_forward }
import ./puzzle { Piece, Puzzle }
import ./reach { is_searched }
import ./scout { Scout, Slide }

part proofs/referee

// The count of moves includes the one that frees something.
pub type Ruling = opens(moves: Int) | locked(positions: Int)

pub fn judge(puzzle: Puzzle, masks: Masks, cluster: Group) -> Ruling {
  proved require masks.pieces == puzzle.pieces

  // A cluster that's ruled locked can't be parted, and nothing comes free sooner than is ruled.
  claim match result {
    :opens(moves) => as_drawn(puzzle.pieces, cluster).holds_for(moves - 1)
    :locked(_) => as_drawn(puzzle.pieces, cluster).is_locked()
  }

  spec drawn = as_drawn(puzzle.pieces, cluster)
  start = List.filled(puzzle.pieces.size, geometry.origin)
  var reached = Set<List<Point>>(), level: List<List<Point>> = [start], moves = 1
  _ = reached.add(start)
  spec var earlier = List<List<Point>>()
  prove are_alike(all_placed(drawn, earlier + level)[0], drawn) by {
    unfold are_alike(placed(drawn, start), drawn)
  }

  proof reach.search_begins(drawn, all_placed(drawn, earlier + level))
  var scout = Scout.new(cluster)
  loop {
    invariant scout.cluster == cluster, moves >= 1
    invariant is_searched(drawn, moves - 1, all_placed(drawn, earlier + level), earlier.size)
    invariant every offsets in reached { (earlier + level).has(offsets) }

    proof reach.search_is_right(drawn, moves - 1, all_placed(drawn, earlier + level), earlier.size)
    if level.is_empty() { return :locked(reached.size) }
    for done, offsets in level {
      invariant scout.cluster == cluster
      invariant every passed in level[..done] { placed(drawn, passed).is_shut() }

      if scout.examine(masks, offsets) is not none { return :opens(moves) }
    }

    next = next_level(masks, cluster, level, edit reached, proof_only(earlier + level))
    proof level_is_expanded(drawn, moves - 1, earlier, level, next)
    spec earlier = earlier + level
    level = next
    moves += 1
  }
}

// Says whether each of the cluster's other pieces is locked with the cage, even when the two are
// alone. That settles a sealed tray in a few positions, however many its pieces have together.
pub fn is_caged(puzzle: Puzzle, masks: Masks, cluster: Group, cage: Int) -> Bool {
  proved require masks.pieces == puzzle.pieces
  claim if result { as_drawn(puzzle.pieces, cluster).is_locked() }

  if cluster & group.only(cage) == 0 { return false }
  members = group.members(cluster)
  for done, piece in members {
    invariant every earlier in members[..done] {
      as_drawn(puzzle.pieces, pair(cage, earlier)).is_locked()
    }

    if judge(puzzle, masks, group.only(cage) | group.only(piece)) is :opens(_) { return false }
  }

  proof caged_pieces_are_locked(puzzle.pieces, cluster, cage)
  true
}

// Other pieces can only get in the way. So with any others around a locked part, a group that comes
// free has all of that part or none of it.
pub proof fn locked_part_stays_together(
  pieces: [Piece],
  part: Group,
  whole: Group,
  slides: List<Slide>,
  moving: Group,
  axis: Axis,
) {
  require includes(whole, part), as_drawn(pieces, part).is_locked()
  claim if as_drawn(pieces, whole).after_all(slides) is some(end) and end.frees(moving, axis) {
    not splits(part, moving & part)
  }

  part_can_follow(as_drawn(pieces, whole), part, slides)
  if as_drawn(pieces, whole).after_all(slides) is some(end) {
    part_is_no_more_blocked(end, part, moving, axis)
    prove Position { ..end, cluster: part }.is_shut()
    prove not Position { ..end, cluster: part }.frees(moving & part, axis)
  }
}

// Adds the neighbors of a level's positions to those reached, and returns the ones that are new.
fn next_level(
  masks: Masks,
  cluster: Group,
  level: [List<Point>],
  edit reached: Set<List<Point>>,
  known: ProofOnly<List<List<Point>>>,
) -> List<List<Point>> {
  spec drawn = as_drawn(masks.pieces, cluster)
  proved require every offsets in reached { known.has(offsets) }
  claim every offsets in reached { (known + result).has(offsets) }
  claim are_expanded(drawn, level, known + result)

  var next = List<List<Point>>()
  for done, offsets in level {
    invariant every other in reached { (known + next).has(other) }
    invariant are_expanded(drawn, level[..done], known + next)

    spec before = known + next
    found = neighbors(masks, cluster, offsets)
    for count, neighbor in found {
      invariant every other in reached { (known + next).has(other) }
      invariant every other in before { (known + next).has(other) }
      invariant every other in found[..count] { (known + next).has(other) }

      if reached.add(neighbor) { next.push(neighbor) }
    }

    prove lead_to(drawn, placed(drawn, offsets), known + next)
  }

  next
}

fn neighbors(masks: Masks, cluster: Group, offsets: [Point]) -> List<List<Point>> {
  spec drawn = as_drawn(masks.pieces, cluster)
  spec here = placed(drawn, offsets)
  claim lead_to(drawn, here, result)

  var scout = Scout.new(cluster), listed = List<Slide>()
  if scout.examine(masks, offsets) is not none { panic("the level has no exit") }
  scout.list(:slides, Int.max_value(), edit listed)
  var found = List<List<Point>>()
  for done, slide in listed {
    invariant found.size == done
    invariant every i in 0..done { are_alike(placed(drawn, found[i]), here.after(listed[i])) }

    found.push(slid(offsets, slide, cluster))
    proof shifted_is_alike(drawn, offsets, slide, found[done])
  }

  prove every slide: Slide {
    if is_forward(here, slide) { listed.has(slide) }
  }

  found
}

// The cluster's first piece is held still, or the same position would be met at ever new places.
fn slid(offsets: [Point], slide: Slide, cluster: Group) -> List<Point> {
  claim is_shifted(offsets, slide, cluster, result)

  back = if slide.moving & group.only(cluster.trailing_zeros()) != 0 { slide.distance } else { 0 }
  List.filled_by(offsets.size, piece => {
    travel = if slide.moving & group.only(piece) != 0 { slide.distance } else { 0 }
    offsets[piece].moved(
      slide.axis,
      if cluster & group.only(piece) != 0 { travel - back } else { 0 },
    )
  })
}
