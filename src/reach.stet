// Why a breadth-first search is right, whatever it keeps its positions as. This has only proofs.
import ./geometry { Axis }
import ./group { Group }
import ./motion { Position, Route, are_alike, is_forward }
import ./scout { Slide }

pub spec fn is_among(position: Position, known: [Position]) -> Bool {
  any other in known { are_alike(other, position) }
}

// The position has no exit, and each slide that a survey would list leads to one that's known.
pub spec fn is_done(here: Position, known: [Position]) -> Bool {
  opaque

  here.is_shut() and every slide: Slide {
    if is_forward(here, slide) { is_among(here.after(slide), known) }
  }
}

// A search has finished this many levels, which have the first `done` of the known positions.
pub spec fn is_searched(start: Position, depth: Int, known: [Position], done: Int) -> Bool {
  opaque

  0 <= done <= known.size
    and start.holds_for(depth)
    and has_all_within(start, depth, known)
    and every here in known[..done] { is_done(here, known) }
}

// Every series of up to this many slides ends at a position that's known.
spec fn has_all_within(start: Position, count: Int, known: [Position]) -> Bool {
  every route: Route {
    if route.slides.size <= count and start.after_all(route.slides) is some(end) {
      is_among(end, known)
    }
  }
}

pub proof fn search_begins(start: Position, known: [Position]) {
  require is_among(start, known)
  claim is_searched(start, 0, known, 0)
}

pub proof fn level_is_done(
  start: Position,
  depth: Int,
  known: [Position],
  done: Int,
  more: [Position],
) {
  require depth >= 0, is_searched(start, depth, known, done), known.is_prefix_of(more)
  require every i, here in known { i < done or is_done(here, more) }
  claim is_searched(start, depth + 1, more, known.size)

  unfold is_searched(start, depth, known, done)

  one_slide_further(start, depth, known, more)
}

// Nothing comes free within the levels that are finished, or ever, if there's no next level.
pub proof fn search_is_right(start: Position, depth: Int, known: [Position], done: Int) {
  require depth >= 0, is_searched(start, depth, known, done)
  claim start.holds_for(depth), if done == known.size { start.is_locked() }

  if done == known.size {
    prove every route: Route {
      if start.after_all(route.slides) is some(end) { end.is_shut() }
    } by {
      closed_set_holds(start, route.slides.size, known)
    }
  }
}

proof fn closed_set_holds(start: Position, count: Int, known: [Position]) {
  require count >= 0, has_all_within(start, 0, known), every here in known { is_done(here, known) }
  claim has_all_within(start, count, known), start.holds_for(count + 1)
  decreases count

  if count > 0 {
    closed_set_holds(start, count - 1, known)
    one_slide_further(start, count - 1, known, known)
  }

  one_slide_further(start, count, known, known)
}

proof fn one_slide_further(start: Position, count: Int, known: [Position], more: [Position]) {
  require count >= 0,
    has_all_within(start, count, known),
    every here in known { more.has(here) and is_done(here, more) }
  claim start.holds_for(count + 1), has_all_within(start, count + 1, more)

  prove every route: Route {
    if route.slides.size <= count and start.after_all(route.slides) is some(end) { end.is_shut() }
  } by {
    if start.after_all(route.slides) is some(end) {
      slide_stays_among(end, Slide { moving: 0, axis: :x, distance: 0 }, known, more)
    }
  }

  prove every route: Route {
    if route.slides.size <= count + 1 and start.after_all(route.slides) is some(end) {
      is_among(end, more)
    }
  } by {
    if route.slides.last() is some(last)
        and start.after_all(route.slides[..route.slides.size - 1]) is some(from) {
      slide_stays_among(from, last, known, more)
    }
  }
}

// If the position before a slide is known, so is the one after it.
proof fn slide_stays_among(from: Position, slide: Slide, known: [Position], more: [Position]) {
  spec is_possible = from.can_slide(slide.moving, slide.axis, slide.distance)

  require is_among(from, known), every here in known { more.has(here) and is_done(here, more) }

  claim from.is_shut(), if is_possible { is_among(from.after(slide), more) }

  prove every here in known {
    if are_alike(here, from) {
      from.is_shut() and (not is_possible or is_among(from.after(slide), more))
    }
  } by {
    alike_slide_alike(here, from, slide)
    if is_possible {
      slide_is_listed(here, slide)
      listed = forward(here, slide)
      if is_forward(here, listed) {
        prove is_among(here.after(listed), more)
        alike_is_transitive(here.after(listed), here.after(slide), from.after(slide))
      }
    }
  }
}

proof fn alike_slide_alike(first: Position, second: Position, slide: Slide) {
  require are_alike(first, second)
  claim first.is_shut() == second.is_shut()
  claim first.can_slide(slide.moving, slide.axis, slide.distance)
    == second.can_slide(slide.moving, slide.axis, slide.distance)
  claim are_alike(first.after(slide), second.after(slide))

  prove every moving: Group {
    every axis: Axis {
      every travel: Int {
        first.blocks(moving, axis, travel) == second.blocks(moving, axis, travel)
      }
    }
  }
}

proof fn alike_is_transitive(first: Position, second: Position, third: Position) {
  claim if are_alike(first, second) and are_alike(second, third) { are_alike(first, third) }
}

// Returns the same slide as a survey would list it: in the positive direction, and with only the
// cluster's pieces. The least Int has no opposite, but no shut position has so long a slide.
spec fn forward(here: Position, slide: Slide) -> Slide {
  if slide.distance >= 0 {
    return Slide { ..slide, moving: here.cluster & slide.moving }
  }

  distance = min(-slide.distance, Int.max_value())
  Slide { moving: here.cluster & ~slide.moving, axis: slide.axis, distance }
}

pub proof fn collisions_are_mutual(here: Position, a: Int, b: Int, axis: Axis, travel: Int) {
  claim here.runs_into(a, b, axis, travel) == here.runs_into(b, a, axis, -travel)
}

proof fn blocks_either_way(here: Position, moving: Group, axis: Axis, travel: Int) {
  claim here.blocks(here.cluster & moving, axis, travel) == here.blocks(moving, axis, travel)
  claim here.blocks(here.cluster & ~moving, axis, travel) == here.blocks(moving, axis, -travel)

  prove every a in 0..64 {
    every b in 0..64 {
      here.runs_into(a, b, axis, travel) == here.runs_into(b, a, axis, -travel)
    }
  } by {
    collisions_are_mutual(here, a, b, axis, travel)
  }
}

// Any slide of a shut position either changes nothing within the cluster, or has the effect of one
// that a survey lists.
proof fn slide_is_listed(here: Position, slide: Slide) {
  spec listed = forward(here, slide)

  require here.is_shut(), here.can_slide(slide.moving, slide.axis, slide.distance)

  claim if is_forward(here, listed) {
    are_alike(here.after(listed), here.after(slide))
  } else {
    are_alike(here, here.after(slide))
  }

  prove every travel: Int {
    if 0 < travel <= listed.distance { not here.blocks(listed.moving, slide.axis, travel) }
  } by {
    blocks_either_way(here, slide.moving, slide.axis, travel)
  }

  if is_forward(here, listed) {
    prove listed.distance == slide.distance.abs()
    unfold are_alike(here.after(listed), here.after(slide))
  } else {
    prove slide.distance == 0 or listed.moving == 0 or listed.moving == here.cluster
    unfold are_alike(here, here.after(slide))
  }
}
