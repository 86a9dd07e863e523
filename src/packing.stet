// Packs a cluster's position, which is a list of offsets, into a few words.
//
// The piece with the most cells is the anchor, and the others' offsets are stored relative to it.
// So positions that differ only in where the whole cluster is get the same key.
//
// How far a piece can stray is known in advance. If the cluster had a gap all the way across an
// axis, the pieces beyond it would be free. And sliding along an axis changes neither which pieces
// are in line on it, nor in what order. So if the start has no free group, every position that's
// reached has overlapping extents on each axis, and is no longer than its pieces in a chain.
import ./field { Cursor, Field, are_apart }
import ./geometry { Axis, Bounds, Point }
import ./group { Group }
import ./motion { Position, Vector, are_alike, is_forward, vector }
import ./puzzle { Piece, Puzzle }
import ./scout { Slide }

part proofs/packing

pub data Key<n> { words: [u64; n] }

pub inline fn Key.plus(self, change: Key<n>) -> Key<n> {
  claim every i in 0..n { result.words[i] == @words[i] +% change.words[i] }

  var sum = self
  for i in 0..n { sum.words[i] = sum.words[i] +% change.words[i] }
  sum
}

// This is `==` without its branches.
pub inline fn Key.is_same(self, other: Key<n>) -> Bool {
  claim result == (self == other)

  var difference = u64(0)
  for i in 0..n { difference |= @words[i] ^ other.words[i] }
  difference == 0
}

// A piece's three fields are side by side, and if they're short, they can be read as one number,
// its place. Pieces of the same shape have the same place when they fill the same cells.
const place_bits = 32
pub const coordinate_bits = 15

pub type Packing {
  pub readonly pieces: ProofOnly<List<Piece>>,
  pub readonly cluster: Group,
  pub readonly anchor: Int,
  others: Group,
  slots: List<Slot>,  // These are by piece.
  pub readonly has_places: Bool,
  pub readonly word_count: Size,
}
  claim @slots.size == @pieces.size, has_bit(@cluster, @anchor), @anchor < @pieces.size
  claim every piece in 0..64 {
    has_bit(@others, piece) == (has_bit(@cluster, piece) and piece != @anchor)
  }
  claim every piece in 0..64 {
    if has_bit(@cluster, piece) { piece < @pieces.size }
  }
  claim are_laid_out(@slots, @others),
    if @has_places {
      every slot in @slots { slot.has_place() }
    }

  // No position that a search can reach is too spread out for the fields.
  claim every here: Position {
    if is_of(here, @pieces, @cluster) and has_no_gap(here) { fits(@slots, @anchor, here) }
  }

// Where one piece is kept. The fields are by axis.
data Slot { fields: [Field; 3], place: Field }

pub fn Packing.new(puzzle: Puzzle, cluster: Group) -> Packing {
  require cluster.bit_width() <= puzzle.pieces.size
  claim result.pieces == puzzle.pieces, result.cluster == cluster

  anchor = puzzle.largest_of(cluster)
  others = cluster & ~group.only(anchor)
  bounds = List.filled_by(puzzle.pieces.size, piece => Bounds.around(puzzle.pieces[piece].cells))
  slack = Point {
    x: slack_along(bounds, cluster, :x),
    y: slack_along(bounds, cluster, :y),
    z: slack_along(bounds, cluster, :z),
  }

  var slots = List<Slot>(), cursor = Cursor {}, has_places = true
  for piece, own in bounds {
    invariant slots.size == piece, are_laid_out(slots, others)
    invariant every slot in slots {
      slot.is_before(cursor.at()) and (slot.has_place() or not has_places)
    }

    invariant every earlier, slot in slots {
      if has_bit(others, earlier) { slot.holds_strays(bounds[anchor], bounds[earlier], slack) }
    }

    if others & group.only(piece) == 0 {
      slots.push(Slot { fields: [Field.empty(); 3], place: Field.empty() })
      continue
    }

    least = bounds[anchor].high.minus(own.low).minus(slack)
    most = bounds[anchor].low.minus(own.high).plus(slack)
    slot = Slot.new(least, most, edit cursor)
    if slot.place.width == 0 { has_places = false }
    slots.push(slot)
  }

  prove every here: Position {
    if is_of(here, puzzle.pieces, cluster) and has_no_gap(here) { fits(slots, anchor, here) }
  } by {
    if is_of(here, puzzle.pieces, cluster) and has_no_gap(here) {
      gapless_position_fits(here, bounds, slots, anchor, slack)
    }
  }

  Packing {
    pieces: proof_only(puzzle.pieces),
    cluster,
    anchor,
    others,
    slots,
    has_places,
    word_count: cursor.word + 1,
  }
}

// Returns how far the last cell is from the first, if the pieces overlap by one cell in a chain.
fn slack_along(bounds: [Bounds], cluster: Group, axis: Axis) -> Int {
  claim result == chain_length(bounds, cluster, axis, bounds.size)

  var slack = 0
  for piece, own in bounds {
    if cluster & group.only(piece) != 0 { slack += own.high.minus(own.low).along(axis) }
  }

  slack
}

// The place is empty if the fields are too long to have one.
fn Slot.new(least: Point, most: Point, edit cursor: Cursor) -> Slot {
  claim result.is_in_order(),
    result.fields[0].start() >= (old cursor).at(),
    result.fields[2].end() == cursor.at()
  claim result.place.width == 0 or result.has_place()
  claim every offset: Vector {
    if (Bounds { low: least, high: most }).holds(offset) { result.can_hold(offset) }
  }

  (x, y, z) = (
    field.width_for(least.x, most.x),
    field.width_for(least.y, most.y),
    field.width_for(least.z, most.z),
  )
  has_place = x + y + z <= place_bits and max(x, max(y, z)) <= coordinate_bits
  place = if has_place { cursor.peek(x + y + z, 0) } else { Field.empty() }
  Slot {
    fields: [cursor.place(x, least.x), cursor.place(y, least.y), cursor.place(z, least.z)],
    place,
  }
}

// Returns the position that a key stands for, with the anchor where it was drawn.
pub spec fn Packing.position_of<n>(self, key: Key<n>) -> Position {
  claim result.pieces == @pieces, result.cluster == @cluster, result.offsets.size == @slots.size
  claim every piece, slot in @slots { result.offsets[piece] == slot.offset_in(key) }

  Position { pieces: @pieces, cluster: @cluster, offsets: @slots.map(slot => slot.offset_in(key)) }
}

spec fn Slot.offset_in<n>(self, key: Key<n>) -> Vector {
  Vector {
    x: value_in(@fields[0], key),
    y: value_in(@fields[1], key),
    z: value_in(@fields[2], key),
  }
}

spec fn value_in<n>(kept: Field, key: Key<n>) -> Int { kept.value_in(word_of(kept, key)) }

spec fn word_of<n>(kept: Field, key: Key<n>) -> u64 {
  if kept.word < n { key.words[kept.word] } else { 0 }
}

// The position mustn't have a free group, and n must be at least the word count.
pub fn Packing.pack<n>(self, offsets: [Point]) -> Key<n> {
  require offsets.size == @slots.size

  // The key stands for the position, so two that differ never get the same one.
  claim are_alike(@position_of(result), motion.position(@pieces, @cluster, offsets))

  var key = Key<n> { words: [0; n] }
  for piece, slot in @slots {
    invariant every earlier in 0..piece {
      if has_bit(@others, earlier) {
        @slots[earlier].offset_in(key) == vector(offsets[earlier]).minus(vector(offsets[@anchor]))
      }
    }

    invariant every later in piece..@slots.size { @slots[later].is_clear_in(key) }

    if @others & group.only(piece) != 0 {
      slot.write(edit key, offsets[piece].minus(offsets[@anchor]))
    }
  }

  prove every piece in 0..64 {
    if has_bit(@cluster, piece) {
      @slots[piece].offset_in(key) == vector(offsets[piece]).minus(vector(offsets[@anchor]))
    }
  }

  key
}

fn Slot.write<n>(self, edit key: Key<n>, offset: Point) {
  proved require @is_in_order(), @is_clear_in(key)
  claim @offset_in(key) == vector(offset)
  claim every other: Slot {
    if @is_apart_from(other) {
      other.offset_in(key) == other.offset_in(old key)
        and other.is_clear_in(key) == other.is_clear_in(old key)
    }
  }

  write_field(@fields[0], edit key, offset.x)
  write_field(@fields[1], edit key, offset.y)
  write_field(@fields[2], edit key, offset.z)
}

fn write_field<n>(kept: Field, edit key: Key<n>, value: Int) {
  claim if kept.bits_in(word_of(kept, old key)) == 0 { value_in(kept, key) == value }
  claim every other: Field {
    if are_apart(kept, other) {
      other.bits_in(word_of(other, key)) == other.bits_in(word_of(other, old key))
    }
  }

  key.words[kept.word] = kept.written(key.words[kept.word], value)
}

// Sets every piece's offset, with the anchor where it was drawn.
pub inline fn Packing.unpack<n>(self, key: Key<n>, edit offsets: [Point]) {
  require offsets.size == @slots.size
  claim motion.position(@pieces, @cluster, offsets) == @position_of(key)

  for piece in 0..offsets.size {
    invariant every earlier in 0..piece {
      vector(offsets[earlier]) == @slots[earlier].offset_in(key)
    }

    offsets[piece] = @offset_of(key, piece)
  }
}

pub inline fn Packing.offset_of<n>(self, key: Key<n>, piece: Int) -> Point {
  claim 0 <= piece < @pieces.size, vector(result) == @position_of(key).offsets[piece]

  [x, y, z] = @slots[piece].fields
  Point { x: x.read(key.words[x.word]), y: y.read(key.words[y.word]), z: z.read(key.words[z.word]) }
}

pub spec fn Packing.least_of(self, piece: Int) -> Vector {
  slot = @slots.get(piece) else return Vector { x: 0, y: 0, z: 0 }
  Vector { x: slot.fields[0].least, y: slot.fields[1].least, z: slot.fields[2].least }
}

pub spec fn is_short(stored: Vector) -> Bool {
  limit = 1 << coordinate_bits
  0 <= stored.x < limit and 0 <= stored.y < limit and 0 <= stored.z < limit
}

// Returns the offset as it's stored, which is from the least that it can be.
pub inline fn Packing.stored_offset<n>(self, key: Key<n>, piece: Int) -> Point {
  claim vector(result) == @position_of(key).offsets[piece].minus(@least_of(piece))
  claim if @has_places { is_short(vector(result)) }

  [x, y, z] = @slots[piece].fields
  proof {
    field.bits_fit_width(x, word_of(x, key))
    field.bits_fit_width(z, word_of(z, key))
  }

  @offset_of(key, piece).minus(Point { x: x.least, y: y.least, z: z.least })
}

// The packing has to have places.
pub inline fn Packing.place_field(self, piece: Int) -> Field { @slots[piece].place }

pub inline fn Packing.place<n>(self, key: Key<n>, piece: Int) -> u32 {
  place = @slots[piece].place
  place.place_in_word(key.words[place.word])
}

pub proof fn place_decides_offset<n>(packing: Packing, first: Key<n>, second: Key<n>, piece: Int) {
  spec place = packing.place_field(piece)

  require packing.has_places, 0 <= piece < packing.pieces.size, place.word < n

  claim if place.place_in_word(first.words[place.word])
      == place.place_in_word(second.words[place.word]) {
    packing.position_of(first).offsets[piece] == packing.position_of(second).offsets[piece]
  }

  prove every kept in packing.slots[piece].fields {
    if place.place_in_word(first.words[place.word])
        == place.place_in_word(second.words[place.word]) {
      value_in(kept, first) == value_in(kept, second)
    }
  } by {
    field.place_decides_part(place, kept, first.words[place.word], second.words[place.word])
  }
}

// Returns the same slide, as a move of the side that doesn't have the anchor.
pub inline fn Packing.with_anchor_still(self, slide: Slide) -> Slide {
  if slide.moving & group.only(@anchor) == 0 { return slide }
  Slide { moving: @others & ~slide.moving, axis: slide.axis, distance: -slide.distance }
}

// Returns what each piece adds to a key, as it goes one cell along each axis.
pub fn Packing.units<n>(self) -> List<[Key<n>; 3]> {
  claim @has_units(result)

  List.filled_by(@slots.size, piece => {
    [x, y, z] = @slots[piece].fields
    [unit_of<n>(x), unit_of<n>(y), unit_of<n>(z)]
  })
}

fn unit_of<n>(kept: Field) -> Key<n> {
  claim is_unit(kept, result)

  var unit = Key<n> { words: [0; n] }
  unit.words[kept.word] = kept.unit()
  unit
}

spec fn is_unit<n>(kept: Field, unit: Key<n>) -> Bool {
  kept.word < n and every i in 0..n {
    unit.words[i] == if i == kept.word { kept.unit() } else { 0 }
  }
}

pub spec fn Packing.has_units<n>(self, units: [[Key<n>; 3]]) -> Bool {
  units.size == @slots.size and every piece, slot in @slots {
    every a in 0..3 { is_unit(slot.fields[a], units[piece][a]) }
  }
}

// From any shut position that can make the slide, adding the change to its key gives the key of the
// position that the slide leads to.
pub spec fn Packing.is_change<n>(self, change: Key<n>, slide: Slide) -> Bool {
  opaque

  every key: Key<n> {
    here = @position_of(key)
    if here.is_shut() and is_forward(here, slide) {
      are_alike(@position_of(key.plus(change)), here.after(slide))
    }
  }
}

// Returns what a slide adds to a key, given the `units`.
pub inline fn Packing.change<n>(self, units: [[Key<n>; 3]], slide: Slide) -> Key<n> {
  claim if @has_units(units) { @is_change(result, slide) }

  Slide { moving, axis, distance } = @with_anchor_still(slide)
  var sum = Key<n> { words: [0; n] }, left = moving
  while left != 0 {
    piece = left.trailing_zeros()
    unit = units[piece][Int(axis)]
    proof if @has_units(units) {
      one_more_is_added(self, sum, moving, left, axis, distance, unit)
    }

    sum = sum.plus(unit)
    left &= left - 1
  }

  change = sum.times(distance)
  proof if @has_units(units) { sum_is_change(self, sum, slide, change) }
  change
}

// Wrapping lets it add a negative distance.
inline fn Key.times(self, factor: Int) -> Key<n> {
  claim every i in 0..n { result.words[i] == @words[i] *% u64.wrap(factor) }

  var product = self
  for i in 0..n { product.words[i] = product.words[i] *% u64.wrap(factor) }
  product
}
