part of packing

spec fn Slot.is_in_order(self) -> Bool {
  [x, y, z] = @fields
  x.width > 0 and y.width > 0 and z.width > 0 and x.end() <= y.start() and y.end() <= z.start()
}

spec fn Slot.is_empty(self) -> Bool {
  every kept in @fields { kept.width == 0 and kept.least == 0 }
}

spec fn Slot.is_before(self, at: Int) -> Bool {
  every kept in @fields { kept.width == 0 or kept.end() <= at }
}

spec fn Slot.is_apart_from(self, other: Slot) -> Bool {
  every own in @fields {
    every kept in other.fields { are_apart(own, kept) }
  }
}

spec fn Slot.has_place(self) -> Bool {
  @place.width <= place_bits
    and every kept in @fields { @place.contains(kept) and kept.width <= coordinate_bits }
}

spec fn Slot.is_clear_in<n>(self, key: Key<n>) -> Bool {
  every kept in @fields { kept.bits_in(word_of(kept, key)) == 0 }
}

spec fn Slot.can_hold(self, offset: Vector) -> Bool {
  @fields[0].can_hold(offset.x) and @fields[1].can_hold(offset.y) and @fields[2].can_hold(offset.z)
}

// No two fields share a bit, and only the pieces that are stored have any.
spec fn are_laid_out(slots: [Slot], stored: Group) -> Bool {
  (every piece, slot in slots {
    if has_bit(stored, piece) { slot.is_in_order() } else { slot.is_empty() }
  })
    and every a, first in slots {
      every b, second in slots { a == b or first.is_apart_from(second) }
    }
}

// The slot can hold any offset at which its piece and the anchor span no more than the slack.
spec fn Slot.holds_strays(self, anchor: Bounds, own: Bounds, slack: Point) -> Bool {
  least = vector(anchor.high).minus(vector(own.low)).minus(vector(slack))
  most = vector(anchor.low).minus(vector(own.high)).plus(vector(slack))
  every offset: Vector {
    if least.x <= offset.x <= most.x
        and least.y <= offset.y <= most.y
        and least.z <= offset.z <= most.z {
      @can_hold(offset)
    }
  }
}

spec fn is_of(here: Position, pieces: [Piece], cluster: Group) -> Bool {
  here.pieces == pieces and here.cluster == cluster and here.offsets.size == pieces.size
}

spec fn fits(slots: [Slot], anchor: Int, here: Position) -> Bool {
  every piece, slot in slots {
    if piece != anchor and here.has(piece) and here.has(anchor) {
      slot.can_hold(here.offsets[piece].minus(here.offsets[anchor]))
    }
  }
}

// Along the axis, some cell of the first piece is no further on than some cell of the second.
spec fn trails(here: Position, first: Int, second: Int, axis: Axis) -> Bool {
  here.has(first) and here.has(second) and any own in here.pieces[first].cells {
    any other in here.pieces[second].cells {
      own.along(axis) + here.offsets[first].along(axis)
        <= other.along(axis) + here.offsets[second].along(axis)
    }
  }
}

spec fn is_tied(here: Position, part: Group, axis: Axis) -> Bool {
  any first in 0..64 {
    any second in 0..64 {
      has_bit(part, first) and not has_bit(part, second) and trails(here, first, second, axis)
    }
  }
}

// No part of the cluster is wholly beyond the rest.
spec fn has_no_gap(here: Position) -> Bool {
  every part: Group {
    every axis: Axis {
      if group.splits(here.cluster, part) { is_tied(here, part, axis) }
    }
  }
}

proof fn slide_leaves_no_gap(here: Position, slide: Slide) {
  require here.is_shut(), is_forward(here, slide)
  claim has_no_gap(here.after(slide))

  prove every part: Group {
    every axis: Axis {
      if group.splits(here.cluster, part) { is_tied(here.after(slide), part, axis) }
    }
  } by {
    prove every a in 0..64 {
      every b in 0..64 {
        every travel: Int {
          if travel > 0 and here.runs_into(a, b, axis, travel) {
            trails(here.after(slide), a, b, axis)
          }
        }
      }
    } by {
      obstacle_stays_ahead(here, slide, a, b, axis, travel)
    }
  }
}

proof fn obstacle_stays_ahead(
  here: Position,
  slide: Slide,
  a: Int,
  b: Int,
  axis: Axis,
  travel: Int,
) {
  require is_forward(here, slide), 0 <= a < 64, 0 <= b < 64, travel <= Int.max_value()
  claim if travel > 0 and here.runs_into(a, b, axis, travel) {
    trails(here.after(slide), a, b, axis)
  }

  if travel > 0 and here.runs_into(a, b, axis, travel) {
    after = here.after(slide)
    prove after.offsets[a].minus(after.offsets[b]).along(axis)
      <= here.offsets[a].minus(here.offsets[b]).along(axis) + travel
  }
}

// This is for the pieces of the group that are before `end`.
spec fn chain_length(bounds: [Bounds], pieces: Group, axis: Axis, end: Int) -> Int {
  if not 0 < end <= bounds.size { return 0 }
  own = if has_bit(pieces, end - 1) { length_of(bounds[end - 1], axis) } else { 0 }
  chain_length(bounds, pieces, axis, end - 1) + own
}

spec fn length_of(box: Bounds, axis: Axis) -> Int { box.high.along(axis) - box.low.along(axis) }

spec fn are_bounds(bounds: [Bounds], here: Position) -> Bool {
  bounds.size == here.pieces.size
    and here.offsets.size == here.pieces.size
    and (every piece in 0..64 {
      if has_bit(here.cluster, piece) { piece < bounds.size }
    })
    and every piece, box in bounds {
      box.holds(vector(box.low))
        and every cell in here.pieces[piece].cells { box.holds(vector(cell)) }
    }
}

// Each piece of the chain ends within the chain's length of where the first one begins.
spec fn is_chain(here: Position, bounds: [Bounds], chain: Group, first: Int, axis: Axis) -> Bool {
  0 <= first < bounds.size and here.offsets.size == bounds.size and every piece, box in bounds {
    if has_bit(chain, piece) {
      box.high.along(axis) + here.offsets[piece].along(axis)
        <= bounds[first].low.along(axis)
          + here.offsets[first].along(axis)
          + chain_length(bounds, chain, axis, bounds.size)
    }
  }
}

proof fn chain_gains_a_piece(bounds: [Bounds], chain: Group, piece: Int, axis: Axis, end: Int) {
  require 0 <= piece < 64, piece < bounds.size, not has_bit(chain, piece), end <= bounds.size
  claim chain_length(bounds, chain | (u64(1) <<% piece), axis, end)
    == chain_length(bounds, chain, axis, end)
      + if piece < end { length_of(bounds[piece], axis) } else { 0 }

  if end > 0 { chain_gains_a_piece(bounds, chain, piece, axis, end - 1) }
}

// With no gap, some piece outside a chain always begins before one inside it ends, and so can join.
proof fn chain_grows_to_cluster(
  here: Position,
  bounds: [Bounds],
  chain: Group,
  first: Int,
  axis: Axis,
) {
  require has_no_gap(here),
    are_bounds(bounds, here),
    group.includes(here.cluster, chain),
    has_bit(chain, first)
  require is_chain(here, bounds, chain, first, axis)
  claim is_chain(here, bounds, here.cluster, first, axis)
  decreases u64.max_value() - chain

  if chain != here.cluster {
    rest = here.cluster & ~chain
    prove group.splits(here.cluster, rest)
    prove every piece in 0..64 {
      every link in 0..64 {
        if has_bit(rest, piece) and not has_bit(rest, link) and trails(here, piece, link, axis) {
          is_chain(here, bounds, here.cluster, first, axis)
        }
      }
    } by {
      longer = chain | (u64(1) <<% piece)
      chain_gains_a_piece(bounds, chain, piece, axis, bounds.size)
      prove bounds[piece].low.along(axis) + here.offsets[piece].along(axis)
        <= bounds[link].high.along(axis) + here.offsets[link].along(axis)
      prove length_of(bounds[piece], axis) >= 0
      chain_grows_to_cluster(here, bounds, longer, first, axis)
    }
  }
}

proof fn cluster_is_chain(here: Position, bounds: [Bounds], first: Int, axis: Axis) {
  require has_no_gap(here), are_bounds(bounds, here), has_bit(here.cluster, first)
  claim is_chain(here, bounds, here.cluster, first, axis)

  chain_gains_a_piece(bounds, 0, first, axis, bounds.size)
  chain_grows_to_cluster(here, bounds, u64(1) <<% first, first, axis)
}

proof fn gapless_position_fits(
  here: Position,
  bounds: [Bounds],
  slots: [Slot],
  anchor: Int,
  slack: Point,
) {
  require has_no_gap(here),
    are_bounds(bounds, here),
    has_bit(here.cluster, anchor),
    slots.size == bounds.size
  require every axis: Axis {
    slack.along(axis) == chain_length(bounds, here.cluster, axis, bounds.size)
  }

  require every piece, slot in slots {
    if has_bit(here.cluster, piece) and piece != anchor {
      slot.holds_strays(bounds[anchor], bounds[piece], slack)
    }
  }

  claim fits(slots, anchor, here)

  prove every piece, slot in slots {
    if piece != anchor and here.has(piece) {
      slot.can_hold(here.offsets[piece].minus(here.offsets[anchor]))
    }
  } by {
    prove every axis: Axis {
      is_chain(here, bounds, here.cluster, piece, axis)
        and is_chain(here, bounds, here.cluster, anchor, axis)
    } by {
      cluster_is_chain(here, bounds, piece, axis)
    }
  }
}

// Every piece of the group is stored, and would still fit its field after the slide.
spec fn has_room<n>(
  packing: Packing,
  key: Key<n>,
  moving: Group,
  axis: Axis,
  distance: Int,
) -> Bool {
  group.includes(packing.others, moving) and every piece, slot in packing.slots {
    kept = slot.fields[Int(axis)]
    if has_bit(moving, piece) { kept.can_hold(value_in(kept, key) + distance) }
  }
}

// Adding the sum `distance` times to a key with room moves the group's pieces, except for those
// left.
spec fn adds<n>(
  packing: Packing,
  sum: Key<n>,
  moving: Group,
  left: Group,
  axis: Axis,
  distance: Int,
) -> Bool {
  opaque

  every key: Key<n> {
    if has_room(packing, key, moving, axis, distance) {
      has_added(packing, key, sum, moving & ~left, axis, distance)
    }
  }
}

spec fn has_added<n>(
  packing: Packing,
  key: Key<n>,
  sum: Key<n>,
  moved: Group,
  axis: Axis,
  distance: Int,
) -> Bool {
  every piece, slot in packing.slots {
    every a, kept in slot.fields {
      kept.value_in(word_of(kept, key) +% word_of(kept, sum) *% u64.wrap(distance))
        == value_in(kept, key) + if has_bit(moved, piece) and a == Int(axis) { distance } else { 0 }
    }
  }
}

proof fn products_add(word: u64, sum: u64, unit: u64, factor: u64) {
  claim word +% (sum +% unit) *% factor == (word +% sum *% factor) +% unit *% factor
}

proof fn one_more_is_added<n>(
  packing: Packing,
  sum: Key<n>,
  moving: Group,
  left: Group,
  axis: Axis,
  distance: Int,
  unit: Key<n>,
) {
  spec next = left.trailing_zeros()

  require left != 0, group.includes(moving, left), next < packing.slots.size
  require adds(packing, sum, moving, left, axis, distance),
    is_unit(packing.slots[next].fields[Int(axis)], unit)

  claim adds(packing, sum.plus(unit), moving, left & (left -% 1), axis, distance)

  prove every key: Key<n> {
    if has_room(packing, key, moving, axis, distance) {
      has_added(packing, key, sum.plus(unit), moving & ~(left & (left -% 1)), axis, distance)
    }
  } by {
    prove has_added(packing, key, sum, moving & ~left, axis, distance)
    added = packing.slots[next].fields[Int(axis)]
    before = word_of(added, key) +% word_of(added, sum) *% u64.wrap(distance)
    prove has_bit(moving, next) and has_bit(left, next)
    prove added.value_in(before) == value_in(added, key)
    products_add(word_of(added, key), word_of(added, sum), added.unit(), u64.wrap(distance))
    prove every piece, slot in packing.slots {
      every a, kept in slot.fields {
        kept.value_in(word_of(kept, key) +% word_of(kept, sum.plus(unit)) *% u64.wrap(distance))
          == kept.value_in(word_of(kept, key) +% word_of(kept, sum) *% u64.wrap(distance))
            + if piece == next and a == Int(axis) { distance } else { 0 }
      }
    } by {
      field.adding_stays_inside(added, kept, before, distance)
      prove (piece == next and a == Int(axis)) or are_apart(added, kept)
    }
  }
}

proof fn sum_is_change<n>(packing: Packing, sum: Key<n>, slide: Slide, change: Key<n>) {
  spec is_flipped = has_bit(slide.moving, packing.anchor)
  spec moving = if is_flipped { packing.others & ~slide.moving } else { slide.moving }
  spec distance = if is_flipped { -slide.distance } else { slide.distance }

  require Int.min_value() <= distance <= Int.max_value(),
    adds(packing, sum, moving, 0, slide.axis, distance)
  require every i in 0..n { change.words[i] == sum.words[i] *% u64.wrap(distance) }

  claim packing.is_change(change, slide)

  unfold packing.is_change(change, slide)
  unfold adds(packing, sum, moving, 0, slide.axis, distance)
  prove every key: Key<n> {
    here = packing.position_of(key)
    if here.is_shut() and is_forward(here, slide) {
      are_alike(packing.position_of(key.plus(change)), here.after(slide))
    }
  } by {
    here = packing.position_of(key)
    after = here.after(slide)
    if here.is_shut() and is_forward(here, slide) {
      slide_leaves_no_gap(here, slide)
      prove fits(packing.slots, packing.anchor, after)
      prove packing.slots[packing.anchor].is_empty()
      prove every kept in packing.slots[packing.anchor].fields { value_in(kept, key) == 0 }
      prove here.offsets[packing.anchor] == Vector { x: 0, y: 0, z: 0 }
      prove every piece, slot in packing.slots {
        if has_bit(packing.cluster, piece) {
          after.offsets[piece].minus(after.offsets[packing.anchor]) == slot.offset_in(key)
            .moved(slide.axis, if has_bit(moving, piece) { distance } else { 0 })
        }
      }

      prove has_room(packing, key, moving, slide.axis, distance)
      prove has_added(packing, key, sum, moving & ~u64(0), slide.axis, distance)
      prove every slot in packing.slots {
        every kept in slot.fields {
          word_of(kept, key.plus(change))
            == word_of(kept, key) +% word_of(kept, sum) *% u64.wrap(distance)
        }
      }

      prove every piece, slot in packing.slots {
        slot.offset_in(key.plus(change)) == slot.offset_in(key)
          .moved(slide.axis, if has_bit(moving, piece) { distance } else { 0 })
      }

      unfold are_alike(packing.position_of(key.plus(change)), after)
    }
  }
}
