// Packs a cluster's position, which is a list of offsets, into a few words.
//
// The piece with the most cells is the anchor, and the others' offsets are stored relative to it.
// So positions that differ only in where the whole cluster is get the same key.
//
// How far a piece can stray is known in advance. If the cluster had a gap all the way across an
// axis, the pieces beyond it would be free. And sliding along an axis changes neither which pieces
// are in line on it, nor in what order. So if the start has no free group, every position that's
// reached has overlapping extents on each axis, and is no longer than its pieces in a chain.
import ./geometry { Axis, Bounds, Point }
import ./group { Group }
import ./puzzle { Puzzle }
import ./scout { Slide }

pub data Key<n> { words: [u64; n] }

pub inline fn Key.plus(self, change: Key<n>) -> Key<n> {
  var sum = self
  for i in 0..n { sum.words[i] = sum.words[i] +% change.words[i] }
  sum
}

// This is `==` without its branches.
pub inline fn Key.is_same(self, other: Key<n>) -> Bool {
  var difference = u64(0)
  for i in 0..n { difference |= @words[i] ^ other.words[i] }
  difference == 0
}

// Where one coordinate of one piece is kept. The bits hold how far it is above `least`.
pub type Field { pub readonly word: Size = 0, shift: Shift = 0, mask: u64 = 0, least: Int = 0 }
type Shift = Int where 0 <= it < 64

// A piece's three fields are side by side, and if they're short, they can be read as one number,
// its place. Pieces of the same shape have the same place when they fill the same cells.
const place_bits = 32
pub const coordinate_bits = 15

pub type Packing {
  pub readonly anchor: Int,
  others: Group,
  fields: List<[Field; 3]>,  // These are by piece, and then by axis.
  place_fields: List<Field>,
  pub readonly has_places: Bool,
  pub readonly word_count: Size,
}

pub fn Packing.new(puzzle: Puzzle, cluster: Group) -> Packing {
  members = group.members(cluster)
  anchor = puzzle.largest_of(cluster)
  others = cluster & ~group.only(anchor)
  bounds = puzzle.pieces.map(piece => Bounds.around(piece.cells))
  slack = Axis.all.map(axis => members.sum(piece => bounds[piece].size().along(axis) - 1))
  var fields = List.filled(puzzle.pieces.size, [Field {}; 3]), word = 0, shift = 0
  var place_fields = List.filled(puzzle.pieces.size, Field {}), has_places = true
  for piece in group.members(others) {
    var widths = [0; 3]
    for a, axis in Axis.all {
      least = bounds[anchor].high.minus(bounds[piece].low).along(axis) - slack[a]
      most = bounds[anchor].low.minus(bounds[piece].high).along(axis) + slack[a]
      widths[a] = max(u64(most - least).bit_width(), 1)
      fields[piece][a] = Field { mask: low_bits(widths[a]), least }
    }

    if widths.sum() <= place_bits and widths.all(width => width <= coordinate_bits) {
      if shift + widths.sum() > 64 { (word, shift) = (word + 1, 0) }
      place_fields[piece] = Field { word, shift, mask: low_bits(widths.sum()) }
    } else {
      has_places = false
    }

    for a, edit field in fields[piece] {
      if shift + widths[a] > 64 { (word, shift) = (word + 1, 0) }
      (field.word, field.shift) = (word, shift)
      shift += widths[a]
    }
  }

  Packing { anchor, others, fields, place_fields, has_places, word_count: word + 1 }
}

fn low_bits(count: Int) -> u64 { (u64(1) << count) - 1 }

// The position mustn't have a free group, and n must be at least the word count.
pub fn Packing.pack<n>(self, offsets: [Point]) -> Key<n> {
  var key = Key<n> { words: [0; n] }
  for piece in group.members(@others) {
    for axis in Axis.all {
      field = @fields[piece][Int(axis)]
      value = u64(offsets[piece].minus(offsets[@anchor]).along(axis) - field.least)
      if value > field.mask { panic("a position with no free group fits its fields") }
      key.words[field.word] |= value << field.shift
    }
  }

  key
}

// Sets the offsets of the cluster's pieces, with the anchor where it was drawn.
pub inline fn Packing.unpack<n>(self, key: Key<n>, edit offsets: [Point]) {
  offsets[@anchor] = geometry.origin
  group.each_member(@others, piece => { offsets[piece] = @offset_of(key, piece) })
}

pub inline fn Packing.offset_of<n>(self, key: Key<n>, piece: Int) -> Point {
  fields = @fields[piece]
  Point { x: fields[0].read(key), y: fields[1].read(key), z: fields[2].read(key) }
}

// Returns the offset as it's stored, which is from the least that it can be.
pub inline fn Packing.stored_offset<n>(self, key: Key<n>, piece: Int) -> Point {
  fields = @fields[piece]
  @offset_of(key, piece).minus(Point { x: fields[0].least, y: fields[1].least, z: fields[2].least })
}

// The packing has to have places.
pub inline fn Packing.place_field(self, piece: Int) -> Field { @place_fields[piece] }

pub inline fn Packing.place<n>(self, key: Key<n>, piece: Int) -> u32 {
  field = @place_fields[piece]
  field.place_in_word(key.words[field.word])
}

pub inline fn Field.place_in_word(self, word: u64) -> u32 { u32.wrap((word >> @shift) & @mask) }

pub inline fn Field.with_place(self, word: u64, place: u32) -> u64 {
  (word & ~(@mask <<% @shift)) | (u64(place) <<% @shift)
}

inline fn Field.read<n>(self, key: Key<n>) -> Int {
  Int((key.words[@word] >> @shift) & @mask) + @least
}

// Returns the same slide, as a move of the side that doesn't have the anchor.
pub inline fn Packing.with_anchor_still(self, slide: Slide) -> Slide {
  if slide.moving & group.only(@anchor) == 0 { return slide }
  Slide { moving: @others & ~slide.moving, axis: slide.axis, distance: -slide.distance }
}

// Returns what each piece adds to a key, as it goes one cell along each axis.
pub fn Packing.units<n>(self) -> List<[Key<n>; 3]> {
  var units = List.filled(@fields.size, [Key<n> { words: [0; n] }; 3])
  for piece in group.members(@others) {
    for a, field in @fields[piece] { units[piece][a].words[field.word] = u64(1) << field.shift }
  }

  units
}

// Returns what a slide adds to a key, given the `units`.
pub inline fn Packing.change<n>(self, units: [[Key<n>; 3]], slide: Slide) -> Key<n> {
  Slide { moving, axis, distance } = @with_anchor_still(slide)
  var change = Key<n> { words: [0; n] }
  group.each_member(moving, piece => { change = change.plus(units[piece][Int(axis)]) })

  // Wrapping lets it add a negative distance.
  for i in 0..n { change.words[i] = change.words[i] *% u64.wrap(distance) }
  change
}
