part of referee

// The drawing's cluster, with its pieces at these offsets.
spec fn placed(drawn: Position, offsets: [Point]) -> Position {
  motion.position(drawn.pieces, drawn.cluster, offsets)
}

// These are the offsets after the slide, with the whole cluster moved back if its first piece went.
spec fn is_shifted(offsets: [Point], slide: Slide, cluster: Group, after: [Point]) -> Bool {
  back = if has_bit(slide.moving, cluster.trailing_zeros()) { slide.distance } else { 0 }
  after.size == offsets.size and every piece, offset in offsets {
    travel = if has_bit(slide.moving, piece) { slide.distance } else { 0 }
    if has_bit(cluster, piece) {
      motion.vector(after[piece]) == motion.vector(offset).moved(slide.axis, travel - back)
    }
  }
}

proof fn shifted_is_alike(drawn: Position, offsets: [Point], slide: Slide, after: [Point]) {
  require is_shifted(offsets, slide, drawn.cluster, after)
  claim are_alike(placed(drawn, after), placed(drawn, offsets).after(slide))

  unfold are_alike(placed(drawn, after), placed(drawn, offsets).after(slide))
}

proof fn part_is_no_more_blocked(here: Position, part: Group, moving: Group, axis: Axis) {
  spec alone = Position { ..here, cluster: part }

  require includes(here.cluster, part)

  claim every travel: Int {
    if alone.blocks(moving, axis, travel) or alone.blocks(moving & part, axis, travel) {
      here.blocks(moving, axis, travel)
    }
  }
}

proof fn part_can_follow(start: Position, part: Group, slides: [Slide]) {
  require includes(start.cluster, part)
  claim if start.after_all(slides) is some(end) {
    end.cluster == start.cluster
      and Position { ..start, cluster: part }.after_all(slides) == Position { ..end, cluster: part }
  }

  if slides.last() is some(last) {
    part_can_follow(start, part, slides[..slides.size - 1])
    if start.after_all(slides[..slides.size - 1]) is some(before) {
      part_is_no_more_blocked(before, part, last.moving, last.axis)
      prove Position { ..before, cluster: part }.after(last)
        == Position { ..before.after(last), cluster: part }
    }
  }
}

spec fn pair(first: Int, second: Int) -> Group {
  if 0 <= first < 64 and 0 <= second < 64 { (u64(1) <<% first) | (u64(1) <<% second) } else { 0 }
}

proof fn caged_pieces_are_locked(pieces: [Piece], cluster: Group, cage: Int) {
  require has_bit(cluster, cage)
  require every piece in 0..64 {
    if has_bit(cluster, piece) { as_drawn(pieces, pair(cage, piece)).is_locked() }
  }

  claim as_drawn(pieces, cluster).is_locked()

  prove every slides: List<Slide> {
    every moving: Group {
      every axis: Axis {
        if as_drawn(pieces, cluster).after_all(slides) is some(end) { not end.frees(moving, axis) }
      }
    }
  } by {
    part_can_follow(as_drawn(pieces, cluster), cluster, slides)
    if splits(cluster, moving) {
      group.sides_have_pieces(cluster, moving)
      other = (if has_bit(moving, cage) { cluster & ~moving } else { moving }).trailing_zeros()
      prove has_bit(cluster, other) and has_bit(moving, other) != has_bit(moving, cage)
      prove splits(pair(cage, other), moving & pair(cage, other))
      locked_part_stays_together(pieces, pair(cage, other), cluster, slides, moving, axis)
    }
  }
}

spec fn lead_to(drawn: Position, here: Position, found: [List<Point>]) -> Bool {
  every slide: Slide {
    if is_forward(here, slide) {
      any to in found { are_alike(placed(drawn, to), here.after(slide)) }
    }
  }
}

spec fn all_placed(drawn: Position, level: [List<Point>]) -> [Position] {
  claim result.size == level.size, every i, offsets in level { result[i] == placed(drawn, offsets) }

  level.map(offsets => placed(drawn, offsets))
}

// Each of the level's slides leads to a position that has been reached.
spec fn are_expanded(drawn: Position, level: [List<Point>], reached: [List<Point>]) -> Bool {
  every offsets in level { lead_to(drawn, placed(drawn, offsets), reached) }
}

proof fn level_is_expanded(
  drawn: Position,
  depth: Int,
  earlier: [List<Point>],
  level: [List<Point>],
  next: [List<Point>],
) {
  spec before = earlier + level

  require depth >= 0, is_searched(drawn, depth, all_placed(drawn, before), earlier.size)
  require are_expanded(drawn, level, before + next),
    every offsets in level { placed(drawn, offsets).is_shut() }

  claim is_searched(drawn, depth + 1, all_placed(drawn, before + next), before.size)

  (known, more) = (all_placed(drawn, before), all_placed(drawn, before + next))
  prove every i, offsets in level { reach.is_done(known[earlier.size + i], more) } by {
    here = placed(drawn, offsets)
    prove every slide: Slide {
      if is_forward(here, slide) { reach.is_among(here.after(slide), more) }
    }

    unfold reach.is_done(here, more)
  }

  prove every i in earlier.size..known.size { reach.is_done(known[i], more) } by {
    prove level[i - earlier.size] == before[i]
  }

  reach.level_is_done(drawn, depth, known, earlier.size, more)
}
