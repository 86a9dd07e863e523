part of referee

// The drawing's cluster, with its pieces at these offsets.
spec fn placed(drawn: Position, offsets: [Point]) -> Position {
  motion.position(drawn.pieces, drawn.cluster, offsets)
}

spec fn is_among(drawn: Position, position: Position, reached: Set<List<Point>>) -> Bool {
  any offsets in reached { are_alike(placed(drawn, offsets), position) }
}

spec fn has_neighbors(drawn: Position, offsets: [Point], reached: Set<List<Point>>) -> Bool {
  opaque

  here = placed(drawn, offsets)
  every slide: Slide {
    if is_forward(here, slide) { is_among(drawn, here.after(slide), reached) }
  }
}

spec fn is_done(drawn: Position, offsets: [Point], reached: Set<List<Point>>) -> Bool {
  placed(drawn, offsets).is_shut() and has_neighbors(drawn, offsets, reached)
}

// Every series of up to this many slides ends at a position that has been reached.
spec fn has_all_within(drawn: Position, count: Int, reached: Set<List<Point>>) -> Bool {
  every slides: List<Slide> {
    if slides.size <= count and drawn.after_all(slides) is some(end) {
      is_among(drawn, end, reached)
    }
  }
}

// These are the offsets after the slide, with the whole cluster moved back if its first piece went.
spec fn is_shifted(offsets: [Point], slide: Slide, cluster: Group, after: [Point]) -> Bool {
  back = if has_bit(slide.moving, cluster.trailing_zeros()) { slide.distance } else { 0 }
  after.size == offsets.size and every piece, offset in offsets {
    travel = if has_bit(slide.moving, piece) { slide.distance } else { 0 }
    if has_bit(cluster, piece) {
      motion.vector(after[piece]) == motion.vector(offset).moved(slide.axis, travel - back)
    }
  }
}

proof fn shifted_is_alike(drawn: Position, offsets: [Point], slide: Slide, after: [Point]) {
  require is_shifted(offsets, slide, drawn.cluster, after)
  claim are_alike(placed(drawn, after), placed(drawn, offsets).after(slide))

  unfold are_alike(placed(drawn, after), placed(drawn, offsets).after(slide))
}

proof fn start_is_reached(drawn: Position, start: List<Point>, reached: Set<List<Point>>) {
  require drawn == as_drawn(drawn.pieces, drawn.cluster), reached.has(start)
  require start.size == drawn.pieces.size, every offset in start { offset == geometry.origin }
  claim has_all_within(drawn, 0, reached)

  prove are_alike(placed(drawn, start), drawn) by { unfold are_alike(placed(drawn, start), drawn) }
}

proof fn neighbors_stay(
  drawn: Position,
  offsets: [Point],
  before: Set<List<Point>>,
  after: Set<List<Point>>,
) {
  require every earlier in before { after.has(earlier) }
  claim if has_neighbors(drawn, offsets, before) { has_neighbors(drawn, offsets, after) }

  unfold has_neighbors(drawn, offsets, before)
  unfold has_neighbors(drawn, offsets, after)
}

proof fn alike_slide_alike(first: Position, second: Position, slide: Slide) {
  require are_alike(first, second)
  claim first.is_shut() == second.is_shut()
  claim first.can_slide(slide.moving, slide.axis, slide.distance)
    == second.can_slide(slide.moving, slide.axis, slide.distance)
  claim are_alike(first.after(slide), second.after(slide))

  unfold are_alike(first, second)
  unfold are_alike(first.after(slide), second.after(slide))
  prove every moving: Group {
    every axis: Axis {
      every travel: Int {
        first.blocks(moving, axis, travel) == second.blocks(moving, axis, travel)
      }
    }
  }
}

proof fn alike_is_transitive(first: Position, second: Position, third: Position) {
  claim if are_alike(first, second) and are_alike(second, third) { are_alike(first, third) }

  unfold are_alike(first, second)
  unfold are_alike(second, third)
  unfold are_alike(first, third)
}

// Returns the same slide as a survey would list it: in the positive direction, and with only the
// cluster's pieces. The least Int has no opposite, but no shut position has so long a slide.
spec fn forward(here: Position, slide: Slide) -> Slide {
  if slide.distance >= 0 {
    return Slide { ..slide, moving: here.cluster & slide.moving }
  }

  distance = min(-slide.distance, Int.max_value())
  Slide { moving: here.cluster & ~slide.moving, axis: slide.axis, distance }
}

proof fn collisions_are_mutual(here: Position, a: Int, b: Int, axis: Axis, travel: Int) {
  claim here.runs_into(a, b, axis, travel) == here.runs_into(b, a, axis, -travel)
}

proof fn blocks_either_way(here: Position, moving: Group, axis: Axis, travel: Int) {
  claim here.blocks(here.cluster & moving, axis, travel) == here.blocks(moving, axis, travel)
  claim here.blocks(here.cluster & ~moving, axis, travel) == here.blocks(moving, axis, -travel)

  prove every a in 0..64 {
    every b in 0..64 {
      here.runs_into(a, b, axis, travel) == here.runs_into(b, a, axis, -travel)
    }
  } by {
    collisions_are_mutual(here, a, b, axis, travel)
  }
}

// Any slide of a shut position either changes nothing within the cluster, or has the effect of one
// that a survey lists.
proof fn slide_is_listed(here: Position, slide: Slide) {
  spec listed = forward(here, slide)

  require here.is_shut(), here.can_slide(slide.moving, slide.axis, slide.distance)

  claim if is_forward(here, listed) {
    are_alike(here.after(listed), here.after(slide))
  } else {
    are_alike(here, here.after(slide))
  }

  prove every travel: Int {
    if 0 < travel <= listed.distance { not here.blocks(listed.moving, slide.axis, travel) }
  } by {
    blocks_either_way(here, slide.moving, slide.axis, travel)
  }

  prove not here.frees(listed.moving, slide.axis)
  if is_forward(here, listed) {
    prove listed.distance == slide.distance.abs()
    unfold are_alike(here.after(listed), here.after(slide))
  } else {
    prove slide.distance == 0 or listed.moving == 0 or listed.moving == here.cluster
    unfold are_alike(here, here.after(slide))
  }
}

// If the position before a slide has been reached, so has the one after it.
proof fn slide_stays_among(
  drawn: Position,
  from: Position,
  slide: Slide,
  before: Set<List<Point>>,
  after: Set<List<Point>>,
) {
  require every offsets in before { after.has(offsets) and is_done(drawn, offsets, after) }
  require is_among(drawn, from, before)
  claim from.is_shut()
  claim if from.can_slide(slide.moving, slide.axis, slide.distance) {
    is_among(drawn, from.after(slide), after)
  }

  prove every offsets in before {
    if are_alike(placed(drawn, offsets), from) {
      from.is_shut()
        and (not from.can_slide(slide.moving, slide.axis, slide.distance)
          or is_among(drawn, from.after(slide), after))
    }
  } by {
    here = placed(drawn, offsets)
    alike_slide_alike(here, from, slide)
    if from.can_slide(slide.moving, slide.axis, slide.distance) {
      slide_is_listed(here, slide)
      listed = forward(here, slide)
      unfold has_neighbors(drawn, offsets, after)
      if is_forward(here, listed) {
        prove is_among(drawn, here.after(listed), after)
        alike_is_transitive(here.after(listed), here.after(slide), from.after(slide))
        alike_is_among(drawn, here.after(listed), from.after(slide), after)
      } else {
        alike_is_transitive(here, here.after(slide), from.after(slide))
      }
    }
  }
}

proof fn alike_is_among(
  drawn: Position,
  first: Position,
  second: Position,
  reached: Set<List<Point>>,
) {
  require is_among(drawn, first, reached), are_alike(first, second)
  claim is_among(drawn, second, reached)

  prove every offsets in reached {
    if are_alike(placed(drawn, offsets), first) { are_alike(placed(drawn, offsets), second) }
  } by {
    alike_is_transitive(placed(drawn, offsets), first, second)
  }
}

proof fn level_is_done(
  drawn: Position,
  count: Int,
  before: Set<List<Point>>,
  after: Set<List<Point>>,
) {
  require count >= 0, has_all_within(drawn, count, before)
  require every offsets in before { after.has(offsets) and is_done(drawn, offsets, after) }
  claim drawn.holds_for(count + 1), has_all_within(drawn, count + 1, after)

  prove every slides: List<Slide> {
    if slides.size <= count and drawn.after_all(slides) is some(end) { end.is_shut() }
  } by {
    if drawn.after_all(slides) is some(end) {
      slide_stays_among(drawn, end, Slide { moving: 0, axis: :x, distance: 0 }, before, after)
    }
  }

  prove every slides: List<Slide> {
    if slides.size <= count + 1 and drawn.after_all(slides) is some(end) {
      is_among(drawn, end, after)
    }
  } by {
    if slides.last() is some(last) and drawn.after_all(slides[..slides.size - 1]) is some(from) {
      slide_stays_among(drawn, from, last, before, after)
    }
  }
}

proof fn closed_set_is_locked(drawn: Position, reached: Set<List<Point>>) {
  require has_all_within(drawn, 0, reached),
    every offsets in reached { is_done(drawn, offsets, reached) }
  claim drawn.is_locked()

  prove every slides: List<Slide> {
    if drawn.after_all(slides) is some(end) { end.is_shut() }
  } by {
    closed_set_holds(drawn, slides.size, reached)
  }
}

proof fn closed_set_holds(drawn: Position, count: Int, reached: Set<List<Point>>) {
  require count >= 0,
    has_all_within(drawn, 0, reached),
    every offsets in reached { is_done(drawn, offsets, reached) }
  claim has_all_within(drawn, count, reached), drawn.holds_for(count + 1)
  decreases count

  if count > 0 {
    closed_set_holds(drawn, count - 1, reached)
    level_is_done(drawn, count - 1, reached, reached)
  }

  level_is_done(drawn, count, reached, reached)
}

proof fn part_is_no_more_blocked(here: Position, part: Group, moving: Group, axis: Axis) {
  spec alone = Position { ..here, cluster: part }

  require includes(here.cluster, part)

  claim every travel: Int {
    if alone.blocks(moving, axis, travel) or alone.blocks(moving & part, axis, travel) {
      here.blocks(moving, axis, travel)
    }
  }
}

proof fn part_can_follow(start: Position, part: Group, slides: [Slide]) {
  require includes(start.cluster, part)
  claim if start.after_all(slides) is some(end) {
    end.cluster == start.cluster
      and Position { ..start, cluster: part }.after_all(slides) == Position { ..end, cluster: part }
  }

  if slides.last() is some(last) {
    part_can_follow(start, part, slides[..slides.size - 1])
    if start.after_all(slides[..slides.size - 1]) is some(before) {
      part_is_no_more_blocked(before, part, last.moving, last.axis)
      prove Position { ..before, cluster: part }.after(last)
        == Position { ..before.after(last), cluster: part }
    }
  }
}

spec fn pair(first: Int, second: Int) -> Group {
  if 0 <= first < 64 and 0 <= second < 64 { (u64(1) <<% first) | (u64(1) <<% second) } else { 0 }
}

proof fn caged_pieces_are_locked(pieces: [Piece], cluster: Group, cage: Int) {
  require has_bit(cluster, cage)
  require every piece in 0..64 {
    if has_bit(cluster, piece) { as_drawn(pieces, pair(cage, piece)).is_locked() }
  }

  claim as_drawn(pieces, cluster).is_locked()

  prove every slides: List<Slide> {
    every moving: Group {
      every axis: Axis {
        if as_drawn(pieces, cluster).after_all(slides) is some(end) { not end.frees(moving, axis) }
      }
    }
  } by {
    part_can_follow(as_drawn(pieces, cluster), cluster, slides)
    if splits(cluster, moving) {
      group.sides_have_pieces(cluster, moving)
      other = (if has_bit(moving, cage) { cluster & ~moving } else { moving }).trailing_zeros()
      prove has_bit(cluster, other) and has_bit(moving, other) != has_bit(moving, cage)
      prove splits(pair(cage, other), moving & pair(cage, other))
      locked_part_stays_together(pieces, pair(cage, other), cluster, slides, moving, axis)
    }
  }
}
