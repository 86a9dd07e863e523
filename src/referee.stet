// Turns what a search found into a fact about the drawing. The answer of a short cut, which isn't
// proved, is confirmed by a search that takes none. A cluster that's too large to search is still
// locked if one of its pieces traps all the others, or if it's a knot (src/knots.stet).
import big
import ./counts { as_limit, is_within, no_limit }
import ./geometry { Axis, Point }
import ./group { Group, includes, splits }
import ./masks { Masks }
import ./motion { Position, Route, as_drawn }
import ./puzzle { Piece, Puzzle }
import ./reach
import ./rounds { Pace }
import ./scout { Scout, Slide }
import ./search { Finding }

part knots, proofs/referee

// A piece that traps every other in its cluster, and the sum of the positions that each has alone
// with it.
pub data Cage { piece: Int, positions: big.Integer } where positions.sign() >= 0

// Why a cluster wasn't split. Each case but the last means that it's locked.
pub type Ending =
  | counted(positions: big.Integer)  // It can reach just this many.
  | trapped(Cage)
  | knotted(Knot)
  | cut_short(searched: big.Integer)

pub fn Ending.is_locked(self) -> Bool { self is not :cut_short(_) }

// Returns what the cluster adds to the report's total of positions.
pub fn Ending.searched(self) -> big.Integer {
  match self {
    :counted(positions) | :cut_short(positions) => positions
    :trapped(cage) => cage.positions
    :knotted(knot) => knot.pair.positions
  }
}

// Returns about how many positions it took to find this out, under this limit. A census can count
// more than the limit, but never visits more.
pub fn Ending.visited(self, limit: Int) -> big.Integer {
  match self {
    :counted(positions) if not is_within(positions, limit) => big.Integer.from_int(limit)
    :knotted(knot) => knot.visited
    :counted(_) | :trapped(_) | :cut_short(_) => @searched()
  }
}

pub type Ruling = found(Finding) | stuck(Ending)

pub type Referee { pub readonly puzzle: read Puzzle, masks: read Masks, core_count: Size }
  claim @masks.pieces == @puzzle.pieces

pub fn Referee.new(puzzle: Puzzle, masks: Masks, core_count: Size) -> Referee {
  proved require masks.pieces == puzzle.pieces
  claim result.puzzle == puzzle

  Referee { puzzle, masks, core_count }
}

// No series of slides from the drawing parts these pieces, of which there are two or more.
pub spec fn is_locked_part(puzzle: Puzzle, part: Group) -> Bool {
  part.count_ones() >= 2
    and part.bit_width() <= puzzle.pieces.size
    and as_drawn(puzzle.pieces, part).is_locked()
}

// Each other piece of the cluster is locked with this one, even when the two are alone.
pub spec fn traps_the_rest(puzzle: Puzzle, cluster: Group, cage: Int) -> Bool {
  has_bit(cluster, cage) and every piece in 0..64 {
    if has_bit(cluster, piece) and piece != cage {
      as_drawn(puzzle.pieces, pair(cage, piece)).is_locked()
    }
  }
}

// A cage or a pair that the ending names is what it's said to be, and the cluster is then locked.
pub spec fn names_truly(puzzle: Puzzle, cluster: Group, ending: Ending) -> Bool {
  match ending {
    :trapped(cage) =>
      traps_the_rest(puzzle, cluster, cage.piece) and is_locked_part(puzzle, cluster)
    :knotted(knot) => is_knot(puzzle, cluster, knot.pair.pieces) and is_locked_part(puzzle, cluster)
    :counted(_) | :cut_short(_) => true
  }
}

// Other pieces can only get in the way. So with any others around a locked part, a group that comes
// free has all of that part or none of it.
pub proof fn locked_part_stays_together(
  pieces: [Piece],
  part: Group,
  whole: Group,
  slides: [Slide],
  moving: Group,
  axis: Axis,
) {
  require includes(whole, part), as_drawn(pieces, part).is_locked()
  claim if as_drawn(pieces, whole).after_all(slides) is some(end) and end.frees(moving, axis) {
    not splits(part, moving & part)
  }

  part_can_follow(as_drawn(pieces, whole), part, slides)
  if as_drawn(pieces, whole).after_all(slides) is some(end) {
    part_is_no_more_blocked(end, part, moving, axis)
    prove Position { ..end, cluster: part }.is_shut()
  }
}

// Searches the cluster from these offsets. If it has a cage or is a knot, the search can only count
// positions, so it's given up once it has done `max_work`.
pub fn Referee.examine(
  self,
  cluster: Group,
  offsets: [Point],
  max_positions: Int,
  max_work: Int,
) -> Ruling {
  require cluster.bit_width() <= @puzzle.pieces.size
  claim if result is :found(finding) {
    finding.took_short_cut or finding.is_true_of(motion.position(@puzzle.pieces, cluster, offsets))
  }

  claim if result is :found(finding) { search.find_exit returned finding }
  claim if result is :stuck(ending) {
    ending is :trapped(_) | :knotted(_) and names_truly(@puzzle, cluster, ending)
  }

  if cluster.count_ones() >= 3 and @may_be_knot(cluster, offsets, max_positions) {
    finding = @search_from(cluster, offsets, max_positions, Pace { max_work })
    if finding.outcome is not :cut_short { return :found(finding) }
    if @find_cage(cluster, max_positions) is some(cage) { return :stuck(:trapped(cage)) }
    if @find_knot(cluster, max_positions) is some(knot) { return :stuck(:knotted(knot)) }
  }

  :found(@search_from(cluster, offsets, max_positions, Pace {}))
}

// The finding is of a search from these offsets, which the `past` slides led to. This returns it,
// or panics if it's wrong. But a census can count more positions than the limit lets a search
// visit. Unless there's a cage or a knot, this then returns a search that was cut short.
pub fn Referee.confirm_locked(
  self,
  cluster: Group,
  take finding: Finding,
  offsets: [Point],
  past: [Slide],
  max_positions: Int,
) -> Finding {
  require finding.outcome is :locked,
    cluster.count_ones() >= 2,
    cluster.bit_width() <= @puzzle.pieces.size
  proved require finding.took_short_cut
    or finding.is_true_of(motion.position(@puzzle.pieces, cluster, offsets))
  claim result.outcome is :cut_short or (result == old finding and is_locked_part(@puzzle, cluster))
  claim if is_within(old finding.positions, max_positions) { result == old finding }

  if not finding.took_short_cut {
    if not @leads_back(cluster, offsets, past) { panic("the slides so far can be undone") }
    return finding
  }

  limit = min(as_limit(finding.positions), max_positions)
  if @find_cage(cluster, limit) is not none or @find_knot(cluster, limit) is not none {
    return finding
  }

  if is_within(finding.positions, max_positions) {
    if @search(cluster, limit).outcome is not :locked { panic("a short cut called it locked") }
    return finding
  }

  attempt = @search_from(cluster, offsets, limit, Pace { takes_short_cuts: false })
  if attempt.outcome is not :cut_short { panic("a short cut miscounted the positions") }
  attempt
}

// A short cut has found this many slides to an exit from the drawing. This panics if that isn't the
// fewest. If it takes more positions than the limit to tell, it returns the search that was cut
// short.
pub fn Referee.confirm_fewest(self, slide_count: Size, max_positions: Int) -> Finding? {
  claim if result is some(attempt) {
    attempt.outcome is :cut_short
  } else {
    motion.whole_drawing(@puzzle.pieces).holds_for(slide_count)
  }

  attempt = @search(group.first(@puzzle.pieces.size), max_positions)
  match attempt.outcome {
    :opens(slides, _) if slides.size == slide_count => none
    :cut_short => attempt
    else => panic("a short cut miscounted the moves")
  }
}

fn Referee.search(self, cluster: Group, max_positions: Int, max_work: Int = no_limit) -> Finding {
  claim result.is_true_of(as_drawn(@puzzle.pieces, cluster))

  offsets = List.filled(@puzzle.pieces.size, geometry.origin)
  @search_from(cluster, offsets, max_positions, Pace { takes_short_cuts: false, max_work })
}

fn Referee.search_from(
  self,
  cluster: Group,
  offsets: [Point],
  max_positions: Int,
  pace: Pace,
) -> Finding {
  search.find_exit(@puzzle, @masks, cluster, offsets, max_positions, @core_count, pace)
}

// Returns the cage with the most cells, or the first of those. That settles a sealed tray in a few
// positions, however many its pieces have together. Each search of two pieces has the whole limit.
fn Referee.find_cage(self, cluster: Group, max_positions: Int) -> Cage? {
  claim if result is some(cage) {
    traps_the_rest(@puzzle, cluster, cage.piece) and as_drawn(@puzzle.pieces, cluster).is_locked()
  }

  for piece in group.members(cluster).sorted_by(piece => -@puzzle.pieces[piece].cells.size) {
    if @try_cage(piece, cluster, max_positions) is some(cage) { return cage }
  }

  none
}

fn Referee.try_cage(self, cage: Int, cluster: Group, max_positions: Int) -> Cage? {
  proved require has_bit(cluster, cage)
  claim if result is some(found) {
    traps_the_rest(@puzzle, cluster, found.piece) and as_drawn(@puzzle.pieces, cluster).is_locked()
  }

  others = group.members(cluster & ~group.only(cage))
  var positions = big.Integer.from_int(0)
  for done, piece in others {
    invariant every earlier in others[..done] {
      as_drawn(@puzzle.pieces, pair(cage, earlier)).is_locked()
    }

    finding = @search(group.only(cage) | group.only(piece), max_positions)
    if finding.outcome is not :locked { return none }
    positions = positions.add(finding.positions)
  }

  proof caged_pieces_are_locked(@puzzle.pieces, cluster, cage)
  Cage { piece: cage, positions }
}

// Says whether undoing the slides takes the cluster from these offsets to where it was drawn.
fn Referee.leads_back(self, cluster: Group, offsets: [Point], slides: [Slide]) -> Bool {
  spec was_locked = motion.position(@puzzle.pieces, cluster, offsets).is_locked()
  require offsets.size == @puzzle.pieces.size
  claim if result and was_locked { as_drawn(@puzzle.pieces, cluster).is_locked() }

  var now = copy offsets
  for slide in reverse slides {
    invariant now.size == offsets.size,
      if was_locked { motion.position(@puzzle.pieces, cluster, now).is_locked() }

    back = Slide { ..slide, distance: -slide.distance }
    if not @has_room(cluster, now, back) { return false }
    spec before = motion.position(@puzzle.pieces, cluster, now)
    proof slide_keeps_it_locked(before, back)
    back.apply(edit now)
    prove motion.position(@puzzle.pieces, cluster, now) == before.after(back)
  }

  if now.any(offset => offset != geometry.origin) { return false }
  prove motion.position(@puzzle.pieces, cluster, now) == as_drawn(@puzzle.pieces, cluster)
  true
}

fn Referee.has_room(self, cluster: Group, offsets: [Point], slide: Slide) -> Bool {
  spec here = motion.position(@puzzle.pieces, cluster, offsets)
  claim if result { here.can_slide(slide.moving, slide.axis, slide.distance) }

  for piece in 0..offsets.size {
    invariant every a in 0..piece {
      every b in 0..a { pass(here, slide, a, b) }
    }

    for earlier in 0..piece {
      invariant every b in 0..earlier { pass(here, slide, piece, b) }

      both = group.only(piece) | group.only(earlier)
      is_moving = slide.moving & group.only(piece) != 0
      if cluster & both != both or is_moving == (slide.moving & group.only(earlier) != 0) {
        continue
      }

      room = @masks.room(piece, earlier, offsets[piece].minus(offsets[earlier]), slide.axis)
      travel = if is_moving { slide.distance } else { -slide.distance }
      if not -room.behind <= travel <= room.ahead { return false }
      proof room_lets_them_pass(here, slide, piece, earlier, room)
    }
  }

  true
}
