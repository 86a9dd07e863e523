part of referee

proof fn part_is_no_more_blocked(here: Position, part: Group, moving: Group, axis: Axis) {
  spec alone = Position { ..here, cluster: part }

  require includes(here.cluster, part)

  claim every travel: Int {
    if alone.blocks(moving, axis, travel) or alone.blocks(moving & part, axis, travel) {
      here.blocks(moving, axis, travel)
    }
  }
}

proof fn part_can_follow(start: Position, part: Group, slides: [Slide]) {
  require includes(start.cluster, part)
  claim if start.after_all(slides) is some(end) {
    end.cluster == start.cluster
      and Position { ..start, cluster: part }.after_all(slides) == Position { ..end, cluster: part }
  }

  if slides.last() is some(last) {
    part_can_follow(start, part, slides[..slides.size - 1])
    if start.after_all(slides[..slides.size - 1]) is some(before) {
      part_is_no_more_blocked(before, part, last.moving, last.axis)
    }
  }
}

spec fn pair(first: Int, second: Int) -> Group {
  if 0 <= first < 64 and 0 <= second < 64 { (u64(1) <<% first) | (u64(1) <<% second) } else { 0 }
}

proof fn caged_pieces_are_locked(pieces: [Piece], cluster: Group, cage: Int) {
  require has_bit(cluster, cage)
  require every piece in 0..64 {
    if has_bit(cluster, piece) and piece != cage { as_drawn(pieces, pair(cage, piece)).is_locked() }
  }

  claim as_drawn(pieces, cluster).is_locked()

  prove every route: Route {
    every moving: Group {
      every axis: Axis {
        if as_drawn(pieces, cluster).after_all(route.slides) is some(end) {
          not end.frees(moving, axis)
        }
      }
    }
  } by {
    part_can_follow(as_drawn(pieces, cluster), cluster, route.slides)
    if splits(cluster, moving) {
      group.sides_have_pieces(cluster, moving)
      other = (if has_bit(moving, cage) { cluster & ~moving } else { moving }).trailing_zeros()
      locked_part_stays_together(pieces, pair(cage, other), cluster, route.slides, moving, axis)
    }
  }
}

// A group that came free would have all of each part or none of it, and so all of both or none.
proof fn overlapping_parts_are_locked(pieces: [Piece], first: Group, second: Group) {
  spec both = second | first

  require first & second != 0
  require as_drawn(pieces, first).is_locked(), as_drawn(pieces, second).is_locked()

  claim as_drawn(pieces, both).is_locked()

  prove every route: Route {
    every moving: Group {
      every axis: Axis {
        if as_drawn(pieces, both).after_all(route.slides) is some(end) {
          not end.frees(moving, axis)
        }
      }
    }
  } by {
    part_can_follow(as_drawn(pieces, both), both, route.slides)
    locked_part_stays_together(pieces, first, both, route.slides, moving, axis)
    locked_part_stays_together(pieces, second, both, route.slides, moving, axis)
    prove if splits(both, moving) {
      splits(first, moving & first) or splits(second, moving & second)
    } by bits
  }
}

proof fn route_after_slide(start: Position, first: Slide, slides: [Slide]) {
  require start.can_slide(first.moving, first.axis, first.distance)
  claim start.after(first).after_all(slides) == start.after_all([first] + slides)

  if slides.size > 0 { route_after_slide(start, first, slides[..slides.size - 1]) }
}

proof fn slide_keeps_it_locked(start: Position, slide: Slide) {
  require start.can_slide(slide.moving, slide.axis, slide.distance)
  claim if start.is_locked() { start.after(slide).is_locked() }

  prove every route: Route {
    if start.is_locked() and start.after(slide).after_all(route.slides) is some(end) {
      end.is_shut()
    }
  } by {
    route_after_slide(start, slide, route.slides)
  }
}

// Neither of the two pieces runs into the other during the slide.
spec fn pass(here: Position, slide: Slide, a: Int, b: Int) -> Bool {
  every travel: Int {
    if 0 < travel <= slide.distance or slide.distance <= travel < 0 {
      not (has_bit(slide.moving, a)
          and not has_bit(slide.moving, b)
          and here.runs_into(a, b, slide.axis, travel))
        and not (has_bit(slide.moving, b)
          and not has_bit(slide.moving, a)
          and here.runs_into(b, a, slide.axis, travel))
    }
  }
}

proof fn room_lets_them_pass(here: Position, slide: Slide, a: Int, b: Int, room: masks.Room) {
  spec offset = here.offsets[a].minus(here.offsets[b])

  require here.has(a), here.has(b)
  require masks.is_room(room.ahead, here.pieces[a], here.pieces[b], offset, slide.axis)
  require masks.is_room(room.behind, here.pieces[b], here.pieces[a], offset.opposite(), slide.axis)
  require -room.behind
    <= (if has_bit(slide.moving, a) { slide.distance } else { -slide.distance })
    <= room.ahead

  claim pass(here, slide, a, b)

  prove every travel: Int {
    if travel != 0 and -room.behind <= travel <= room.ahead {
      not here.runs_into(a, b, slide.axis, travel) and not here.runs_into(b, a, slide.axis, -travel)
    }
  } by {
    reach.collisions_are_mutual(here, a, b, slide.axis, travel)
  }
}
