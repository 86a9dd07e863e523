// Rules on one cluster at a time, and turns what its search found into a fact about the drawing.
// The answer of a short cut, which isn't proved, is confirmed by a search that takes none. A
// cluster that's too large to search is still locked if one of its pieces traps all the others, or
// if it's a knot (src/knots.stet).
import big
import ./geometry { Axis, Point }
import ./group { Group, includes, splits }
import ./limits { Limits, as_limit, is_within, no_limit }
import ./masks { Masks }
import ./motion { Position, Route, as_drawn }
import ./puzzle { Piece, Puzzle }
import ./reach
import ./scout { Exit, Scout, Slide }
import ./search { Finding, Tactics, without_short_cuts }

part knots, proofs/referee

// A short cut's answer is confirmed if it's about no more positions than this, which takes up to a
// few hundredths of a second.
pub const quick_to_confirm = 100_000

// A cluster that has a cage or is a knot is counted if that takes no more work than this, which is
// a second or two. src/ration.stet has the rates.
pub const quick_to_count = 2_000_000_000

// What each cluster is allowed.
pub data Terms {
  max_positions: Int = no_limit,
  max_to_confirm: Int = quick_to_confirm,
  max_work_to_count: Int = quick_to_count,
}

// A piece that traps every other in its cluster, and the sum of the positions that each has alone
// with it.
pub data Cage { piece: Int, positions: big.Integer } where positions.sign() >= 0

// Why a cluster wasn't split. Each case but the last means that it's locked.
pub type Ending =
  | counted(positions: big.Integer)  // It can reach just this many.
  | trapped(Cage)
  | knotted(Knot)
  | cut_short(searched: big.Integer)

pub fn Ending.is_locked(self) -> Bool { self is not :cut_short(_) }

// Returns what the cluster adds to the report's total of positions.
pub fn Ending.searched(self) -> big.Integer {
  match self {
    :counted(positions) | :cut_short(positions) => positions
    :trapped(cage) => cage.positions
    :knotted(knot) => knot.pair.positions
  }
}

// Returns about how many positions it took to find this out, under this limit. A census can count
// more than the limit, but never visits more.
pub fn Ending.visited(self, limit: Int) -> big.Integer {
  match self {
    :counted(positions) if not is_within(positions, limit) => big.Integer.from_int(limit)
    :knotted(knot) => knot.visited
    :counted(_) | :trapped(_) | :cut_short(_) => @searched()
  }
}

// The slides lead to the exit.
pub data Split { slides: List<Slide>, exit: Exit, searched: big.Integer }

pub type Fate = splits(Split) | stuck(Ending)

pub fn Fate.searched(self) -> big.Integer {
  match self {
    :splits(split) => split.searched
    :stuck(ending) => ending.searched()
  }
}

// `is_proved` is false if "locked", or the drawing's count of moves, came from a short cut and
// wasn't confirmed.
pub data Ruling { fate: Fate, is_proved: Bool = true }

pub type Referee {
  pub readonly puzzle: read Puzzle,
  masks: read Masks,
  core_count: Size,
  pub readonly terms: Terms,

  // What a glance found for each pair or three. They start from the drawing, so they serve every
  // cluster that has those pieces.
  glances: Map<Group, Finding> = Map(),
}
  claim @masks.pieces == @puzzle.pieces
  claim every small, finding in @glances { finding.is_true_of(as_drawn(@puzzle.pieces, small)) }

pub fn Referee.new(puzzle: Puzzle, masks: Masks, core_count: Size, terms: Terms) -> Referee {
  proved require masks.pieces == puzzle.pieces
  claim result.puzzle == puzzle, result.terms == terms

  Referee { puzzle, masks, core_count, terms }
}

// No series of slides from the drawing parts these pieces, of which there are two or more.
pub spec fn is_locked_part(puzzle: Puzzle, part: Group) -> Bool {
  part.count_ones() >= 2
    and part.bit_width() <= puzzle.pieces.size
    and as_drawn(puzzle.pieces, part).is_locked()
}

// Each other piece of the cluster is locked with this one, even when the two are alone.
pub spec fn traps_the_rest(puzzle: Puzzle, cluster: Group, cage: Int) -> Bool {
  has_bit(cluster, cage) and every piece in 0..64 {
    if has_bit(cluster, piece) and piece != cage {
      as_drawn(puzzle.pieces, pair(cage, piece)).is_locked()
    }
  }
}

// A cage or a pair that the ending names is what it's said to be, and the cluster is then locked.
pub spec fn names_truly(puzzle: Puzzle, cluster: Group, ending: Ending) -> Bool {
  match ending {
    :trapped(cage) =>
      traps_the_rest(puzzle, cluster, cage.piece) and is_locked_part(puzzle, cluster)
    :knotted(knot) => is_knot(puzzle, cluster, knot.pair.pieces) and is_locked_part(puzzle, cluster)
    :counted(_) | :cut_short(_) => true
  }
}

// Other pieces can only get in the way. So with any others around a locked part, a group that comes
// free has all of that part or none of it.
pub proof fn locked_part_stays_together(
  pieces: [Piece],
  part: Group,
  whole: Group,
  slides: [Slide],
  moving: Group,
  axis: Axis,
) {
  require includes(whole, part), as_drawn(pieces, part).is_locked()
  claim if as_drawn(pieces, whole).after_all(slides) is some(end) and end.frees(moving, axis) {
    not splits(part, moving & part)
  }

  part_can_follow(as_drawn(pieces, whole), part, slides)
  if as_drawn(pieces, whole).after_all(slides) is some(end) {
    part_is_no_more_blocked(end, part, moving, axis)
    prove Position { ..end, cluster: part }.is_shut()
  }
}

// What a ruling promises about a cluster that starts at these offsets.
pub spec fn Referee.is_sound(self, ruling: Ruling, cluster: Group, offsets: [Point]) -> Bool {
  match ruling.fate {
    :splits(split) => if ruling.is_proved and @is_drawing(cluster, offsets) {
      motion.whole_drawing(@puzzle.pieces).holds_for(split.slides.size)
    } else {
      true
    }
    :stuck(ending) => names_truly(@puzzle, cluster, ending)
      and (not (ruling.is_proved and ending.is_locked()) or is_locked_part(@puzzle, cluster))
  }
}

pub spec fn Terms.is_too_many_to_confirm(self, positions: big.Integer) -> Bool {
  @max_to_confirm != no_limit and positions.value() > @max_to_confirm
}

// Says whether this is the whole puzzle, with every piece where it was drawn.
pub fn Referee.is_drawing(self, cluster: Group, offsets: [Point]) -> Bool {
  cluster == group.first(@puzzle.pieces.size) and offsets.all(offset => offset == geometry.origin)
}

// Searches the cluster from these offsets, which the `past` slides led to. If it has a cage or is a
// knot, the search can only count positions, so its work is rationed.
pub fn Referee.rule(edit self, cluster: Group, offsets: [Point], past: [Slide]) -> Ruling {
  require cluster.count_ones() >= 2,
    cluster.bit_width() <= @puzzle.pieces.size,
    offsets.size == @puzzle.pieces.size
  claim @is_sound(result, cluster, offsets), result.fate.searched().value() >= 0

  // Only a short cut through too many positions leaves it unproved.
  claim if not result.is_proved {
    @terms.is_too_many_to_confirm(result.fate.searched())
      and any search.find_exit returned finding { finding.took_short_cut }
  }

  (max_positions, max_work) = (@terms.max_positions, @terms.max_work_to_count)
  if cluster.count_ones() >= 3 and @may_have_cage_or_be_knot(cluster, offsets) {
    finding = @search_from(cluster, offsets, Limits { max_positions, max_work })
    if finding.outcome is not :cut_short(_) { return @rule_on(finding, cluster, offsets, past) }
    if @find_cage(cluster, max_positions) is some(cage) {
      return Ruling { fate: :stuck(:trapped(cage)) }
    }

    if @find_knot(cluster, max_positions) is some(knot) {
      return Ruling { fate: :stuck(:knotted(knot)) }
    }
  }

  @rule_on(@search_from(cluster, offsets, Limits { max_positions }), cluster, offsets, past)
}

// Confirms a finding that the cluster is locked, or of the drawing's count of moves, unless it came
// from a short cut through too many positions. A later cluster's count of moves isn't confirmed.
fn Referee.rule_on(
  self,
  take finding: Finding,
  cluster: Group,
  offsets: [Point],
  past: [Slide],
) -> Ruling {
  proved require cluster.count_ones() >= 2,
    cluster.bit_width() <= @puzzle.pieces.size,
    offsets.size == @puzzle.pieces.size
  proved require finding.took_short_cut
    or finding.is_true_of(motion.position(@puzzle.pieces, cluster, offsets))
  claim @is_sound(result, cluster, offsets), result.fate.searched().value() >= 0
  claim if not result.is_proved {
    old finding.took_short_cut and @terms.is_too_many_to_confirm(result.fate.searched())
  }

  is_first_split = finding.outcome is :opens(_, _) and @is_drawing(cluster, offsets)
  if not (is_first_split or finding.outcome is :locked) { return Ruling { fate: fate_of(finding) } }
  if finding.took_short_cut and not is_within(finding.positions, @terms.max_to_confirm) {
    return Ruling { fate: fate_of(finding), is_proved: false }
  }

  if is_first_split {
    prove motion.position(@puzzle.pieces, cluster, offsets) == motion.whole_drawing(@puzzle.pieces)
    return Ruling { fate: fate_of(@confirm_fewest(finding, @terms.max_positions)) }
  }

  // A small count is quick to confirm, so a low limit needn't lose it.
  is_small = is_within(finding.positions, quick_to_confirm)
  limit = if is_small { no_limit } else { @terms.max_positions }
  Ruling { fate: fate_of(@confirm_locked(finding, cluster, offsets, past, limit)) }
}

fn fate_of(finding: Finding) -> Fate {
  match finding.outcome {
    :opens(slides, exit) => :splits(Split { slides, exit, searched: finding.positions })
    :locked => :stuck(:counted(finding.positions))
    :cut_short(_) => :stuck(:cut_short(finding.positions))
  }
}

// This and `confirm_fewest` return the finding if it's right, and panic if it's wrong. If it takes
// more positions than the limit to tell, they return the search that was cut short. Here that's
// when a census has counted more than the limit, and there's no cage or knot.
fn Referee.confirm_locked(
  self,
  take finding: Finding,
  cluster: Group,
  offsets: [Point],
  past: [Slide],
  max_positions: Int,
) -> Finding {
  require finding.outcome is :locked,
    cluster.count_ones() >= 2,
    cluster.bit_width() <= @puzzle.pieces.size
  proved require finding.took_short_cut
    or finding.is_true_of(motion.position(@puzzle.pieces, cluster, offsets))
  claim result.outcome is :cut_short(_)
    or (result == old finding and is_locked_part(@puzzle, cluster))
  claim if is_within(old finding.positions, max_positions) { result == old finding }

  if not finding.took_short_cut {
    if not @leads_back(cluster, offsets, past) { panic("the slides so far can be undone") }
    return finding
  }

  limit = min(as_limit(finding.positions), max_positions)
  if @find_cage(cluster, limit) is not none or @find_knot(cluster, limit) is not none {
    return finding
  }

  if is_within(finding.positions, max_positions) {
    if @search(cluster, limit).outcome is not :locked { panic("a short cut called it locked") }
    return finding
  }

  attempt = @search_from(cluster, offsets, Limits { max_positions: limit }, without_short_cuts)
  if attempt.outcome is not :cut_short(_) { panic("a short cut miscounted the positions") }
  attempt
}

// The finding is of the whole drawing.
fn Referee.confirm_fewest(self, take finding: Finding, max_positions: Int) -> Finding {
  spec drawn = motion.whole_drawing(@puzzle.pieces)
  proved require finding.took_short_cut or finding.is_true_of(drawn)
  claim result.outcome is :cut_short(_) or (result == old finding and result.is_true_of(drawn))

  if not finding.took_short_cut { return finding }
  :opens(slides, _) = finding.outcome else panic("only an exit has a count of moves")
  attempt = @search(group.first(@puzzle.pieces.size), max_positions)
  match attempt.outcome {
    :opens(fewest, _) if fewest.size == slides.size => finding
    :cut_short(_) => attempt
    else => panic("a short cut miscounted the moves")
  }
}

fn Referee.search(self, cluster: Group, max_positions: Int, max_work: Int = no_limit) -> Finding {
  claim result.is_true_of(as_drawn(@puzzle.pieces, cluster))

  // With no ration, any search that has room for all of a locked part's positions finds the same.
  if max_work == no_limit
      and @glances.get(cluster) is some(known)
      and known.outcome is :locked
      and is_within(known.positions, max_positions) {
    return known
  }

  offsets = List.filled(@puzzle.pieces.size, geometry.origin)
  @search_from(cluster, offsets, Limits { max_positions, max_work }, without_short_cuts)
}

fn Referee.search_from(
  self,
  cluster: Group,
  offsets: [Point],
  limits: Limits,
  tactics: Tactics = Tactics {},
) -> Finding {
  search.find_exit(@puzzle, @masks, cluster, offsets, limits, @core_count, tactics)
}

// Returns the cage with the most cells, or the first of those. That settles a sealed tray in a few
// positions, however many its pieces have together. Each search of two pieces has the whole limit.
fn Referee.find_cage(self, cluster: Group, max_positions: Int) -> Cage? {
  claim if result is some(cage) {
    traps_the_rest(@puzzle, cluster, cage.piece) and as_drawn(@puzzle.pieces, cluster).is_locked()
  }

  for piece in group.members(cluster).sorted_by(piece => -@puzzle.pieces[piece].cells.size) {
    if @try_cage(piece, cluster, max_positions) is some(cage) { return cage }
  }

  none
}

fn Referee.try_cage(self, cage: Int, cluster: Group, max_positions: Int) -> Cage? {
  proved require has_bit(cluster, cage)
  claim if result is some(found) {
    traps_the_rest(@puzzle, cluster, found.piece) and as_drawn(@puzzle.pieces, cluster).is_locked()
  }

  others = group.members(cluster & ~group.only(cage))
  var positions = big.Integer.from_int(0)
  for done, piece in others {
    invariant every earlier in others[..done] {
      as_drawn(@puzzle.pieces, pair(cage, earlier)).is_locked()
    }

    finding = @search(group.only(cage) | group.only(piece), max_positions)
    if finding.outcome is not :locked { return none }
    positions = positions.add(finding.positions)
  }

  proof caged_pieces_are_locked(@puzzle.pieces, cluster, cage)
  Cage { piece: cage, positions }
}

// Says whether undoing the slides takes the cluster from these offsets to where it was drawn.
fn Referee.leads_back(self, cluster: Group, offsets: [Point], slides: [Slide]) -> Bool {
  spec was_locked = motion.position(@puzzle.pieces, cluster, offsets).is_locked()
  require offsets.size == @puzzle.pieces.size
  claim if result and was_locked { as_drawn(@puzzle.pieces, cluster).is_locked() }

  var now = copy offsets
  for slide in reverse slides {
    invariant now.size == offsets.size,
      if was_locked { motion.position(@puzzle.pieces, cluster, now).is_locked() }

    back = Slide { ..slide, distance: -slide.distance }
    if not @has_room(cluster, now, back) { return false }
    spec before = motion.position(@puzzle.pieces, cluster, now)
    proof slide_keeps_it_locked(before, back)
    back.apply(edit now)
    prove motion.position(@puzzle.pieces, cluster, now) == before.after(back)
  }

  if now.any(offset => offset != geometry.origin) { return false }
  prove motion.position(@puzzle.pieces, cluster, now) == as_drawn(@puzzle.pieces, cluster)
  true
}

fn Referee.has_room(self, cluster: Group, offsets: [Point], slide: Slide) -> Bool {
  spec here = motion.position(@puzzle.pieces, cluster, offsets)
  claim if result { here.can_slide(slide.moving, slide.axis, slide.distance) }

  for piece in 0..offsets.size {
    invariant every a in 0..piece {
      every b in 0..a { pass(here, slide, a, b) }
    }

    for earlier in 0..piece {
      invariant every b in 0..earlier { pass(here, slide, piece, b) }

      both = group.only(piece) | group.only(earlier)
      is_moving = slide.moving & group.only(piece) != 0
      if cluster & both != both or is_moving == (slide.moving & group.only(earlier) != 0) {
        continue
      }

      room = @masks.room(piece, earlier, offsets[piece].minus(offsets[earlier]), slide.axis)
      travel = if is_moving { slide.distance } else { -slide.distance }
      if not -room.behind <= travel <= room.ahead { return false }
      proof room_lets_them_pass(here, slide, piece, earlier, room)
    }
  }

  true
}
