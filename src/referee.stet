// Turns what a search found into a fact about the drawing. The answer of a short cut, which isn't
// proved, is confirmed by a search that takes none.
import big
import ./counts { as_limit }
import ./geometry { Axis, Point }
import ./group { Group, includes, splits }
import ./masks { Masks }
import ./motion { Position, Route, as_drawn }
import ./puzzle { Piece, Puzzle }
import ./reach
import ./rounds { Pace }
import ./scout { Slide }
import ./search { Finding }

part proofs/referee

pub type Referee { pub readonly puzzle: read Puzzle, masks: read Masks, core_count: Size }
  claim @masks.pieces == @puzzle.pieces

pub fn Referee.new(puzzle: Puzzle, masks: Masks, core_count: Size) -> Referee {
  proved require masks.pieces == puzzle.pieces
  claim result.puzzle == puzzle

  Referee { puzzle, masks, core_count }
}

// No series of slides from the drawing parts these pieces, of which there are two or more.
pub spec fn is_locked_part(puzzle: Puzzle, part: Group) -> Bool {
  part.count_ones() >= 2
    and part.bit_width() <= puzzle.pieces.size
    and as_drawn(puzzle.pieces, part).is_locked()
}

// Other pieces can only get in the way. So with any others around a locked part, a group that comes
// free has all of that part or none of it.
pub proof fn locked_part_stays_together(
  pieces: [Piece],
  part: Group,
  whole: Group,
  slides: [Slide],
  moving: Group,
  axis: Axis,
) {
  require includes(whole, part), as_drawn(pieces, part).is_locked()
  claim if as_drawn(pieces, whole).after_all(slides) is some(end) and end.frees(moving, axis) {
    not splits(part, moving & part)
  }

  part_can_follow(as_drawn(pieces, whole), part, slides)
  if as_drawn(pieces, whole).after_all(slides) is some(end) {
    part_is_no_more_blocked(end, part, moving, axis)
    prove Position { ..end, cluster: part }.is_shut()
  }
}

// The finding is of a search from these offsets, which the `past` slides led to. This panics if
// it's wrong.
pub fn Referee.confirm_locked(
  self,
  cluster: Group,
  finding: Finding,
  offsets: [Point],
  past: [Slide],
) {
  require finding.outcome is :locked,
    cluster.count_ones() >= 2,
    cluster.bit_width() <= @puzzle.pieces.size
  proved require finding.took_short_cut
    or finding.is_true_of(motion.position(@puzzle.pieces, cluster, offsets))
  claim is_locked_part(@puzzle, cluster)

  if not finding.took_short_cut {
    if not @leads_back(cluster, offsets, past) { panic("the slides so far can be undone") }
  } else if not @is_caged(cluster, as_limit(finding.positions)) {
    if @search(cluster, as_limit(finding.positions)).outcome is not :locked {
      panic("a short cut called it locked")
    }
  }
}

// This panics if a short cut, which reached this many positions, was wrong about the fewest slides.
pub fn Referee.confirm_fewest(self, slide_count: Size, positions: big.Integer) {
  claim motion.whole_drawing(@puzzle.pieces).holds_for(slide_count)

  outcome = @search(group.first(@puzzle.pieces.size), as_limit(positions)).outcome
  if not (outcome is :opens(slides, _) and slides.size == slide_count) {
    panic("a short cut miscounted the moves")
  }
}

fn Referee.search(self, cluster: Group, max_positions: Int) -> Finding {
  claim result.is_true_of(as_drawn(@puzzle.pieces, cluster))

  offsets = List.filled(@puzzle.pieces.size, geometry.origin)
  search.find_exit(@puzzle, @masks, cluster, offsets, max_positions, @core_count, Pace {
    takes_short_cuts: false,
  })
}

// Says whether some one piece is a cage for the rest. That settles a sealed tray in a few
// positions, however many its pieces have together.
fn Referee.is_caged(self, cluster: Group, max_positions: Int) -> Bool {
  claim if result { as_drawn(@puzzle.pieces, cluster).is_locked() }

  for cage in group.members(cluster) {
    if @is_cage(cage, cluster, max_positions) { return true }
  }

  false
}

// Says whether each other piece is locked with this one, even when the two are alone.
fn Referee.is_cage(self, cage: Int, cluster: Group, max_positions: Int) -> Bool {
  proved require has_bit(cluster, cage)
  claim if result { as_drawn(@puzzle.pieces, cluster).is_locked() }

  others = group.members(cluster & ~group.only(cage))
  for done, piece in others {
    invariant every earlier in others[..done] {
      as_drawn(@puzzle.pieces, pair(cage, earlier)).is_locked()
    }

    if @search(group.only(cage) | group.only(piece), max_positions).outcome is not :locked {
      return false
    }
  }

  proof caged_pieces_are_locked(@puzzle.pieces, cluster, cage)
  true
}

// Says whether undoing the slides takes the cluster from these offsets to where it was drawn.
fn Referee.leads_back(self, cluster: Group, offsets: [Point], slides: [Slide]) -> Bool {
  spec was_locked = motion.position(@puzzle.pieces, cluster, offsets).is_locked()
  require offsets.size == @puzzle.pieces.size
  claim if result and was_locked { as_drawn(@puzzle.pieces, cluster).is_locked() }

  var now = copy offsets
  for slide in reverse slides {
    invariant now.size == offsets.size,
      if was_locked { motion.position(@puzzle.pieces, cluster, now).is_locked() }

    back = Slide { ..slide, distance: -slide.distance }
    if not @has_room(cluster, now, back) { return false }
    spec before = motion.position(@puzzle.pieces, cluster, now)
    proof slide_keeps_it_locked(before, back)
    back.apply(edit now)
    prove motion.position(@puzzle.pieces, cluster, now) == before.after(back)
  }

  if now.any(offset => offset != geometry.origin) { return false }
  prove motion.position(@puzzle.pieces, cluster, now) == as_drawn(@puzzle.pieces, cluster)
  true
}

fn Referee.has_room(self, cluster: Group, offsets: [Point], slide: Slide) -> Bool {
  spec here = motion.position(@puzzle.pieces, cluster, offsets)
  claim if result { here.can_slide(slide.moving, slide.axis, slide.distance) }

  for piece in 0..offsets.size {
    invariant every a in 0..piece {
      every b in 0..a { pass(here, slide, a, b) }
    }

    for earlier in 0..piece {
      invariant every b in 0..earlier { pass(here, slide, piece, b) }

      both = group.only(piece) | group.only(earlier)
      is_moving = slide.moving & group.only(piece) != 0
      if cluster & both != both or is_moving == (slide.moving & group.only(earlier) != 0) {
        continue
      }

      room = @masks.room(piece, earlier, offsets[piece].minus(offsets[earlier]), slide.axis)
      travel = if is_moving { slide.distance } else { -slide.distance }
      if not -room.behind <= travel <= room.ahead { return false }
      proof room_lets_them_pass(here, slide, piece, earlier, room)
    }
  }

  true
}
