// Collision masks, which tabulate the relative offsets at which two pieces would overlap.
//
// A pair of pieces has a mask for each axis, in which the offsets that one slide passes through are
// neighboring bits. So counting zeros tells how far a piece can slide, however many cells it has.
// Everything here is in turned coordinates, where slides run along x.
import parallel
import ./geometry { Axis, Bounds, Point }
import ./motion { Vector, meets, overlaps, vector }
import ./puzzle { Piece, Puzzle }

part proofs/masks

// The room of a piece that would never hit the other.
pub const unlimited = Int.max_value()

// How many cells a piece can slide each way before it would hit the other.
pub data Room { ahead: Int, behind: Int }

// The mask covers a box of offsets, outside which nothing collides. It has a line of bits for each
// y and z in the box, and bit x of a line is set if that offset collides.
type Mask { low: Point, size: Point, words_per_line: Size, words: List<u64> }

// The mask says that this offset collides.
spec fn Mask.has(self, offset: Vector) -> Bool {
  at = offset.minus(vector(@low))
  @covers(offset) and has_bit_at(@words, 64 * line_of(@size.y, @words_per_line, at.y, at.z) + at.x)
}

spec fn Mask.covers(self, offset: Vector) -> Bool {
  at = offset.minus(vector(@low))
  0 <= at.x < 64 * @words_per_line and 0 <= at.y < @size.y and 0 <= at.z < @size.z
}

spec fn line_of(rows: Int, words_per_line: Int, y: Int, z: Int) -> Int {
  (z * rows + y) * words_per_line
}

spec fn has_bit_at(words: [u64], at: Int) -> Bool {
  0 <= at < 64 * words.size and is_set(words[at / 64], at % 64)
}

// Returns the room that the first piece has when it's at this offset from the second. They mustn't
// overlap there.
inline fn Mask.room(self, offset: Point) -> Room {
  claim every travel: Int {
    if travel > 0 and @has(vector(offset).moved(:x, travel)) { result.ahead < travel }
  }

  claim every travel: Int {
    if travel > 0 and @has(vector(offset).moved(:x, -travel)) { result.behind < travel }
  }

  claim result.ahead == unlimited
    or (result.ahead >= 0 and @has(vector(offset).moved(:x, result.ahead + 1)))
  claim result.behind == unlimited
    or (result.behind >= 0 and @has(vector(offset).moved(:x, -result.behind - 1)))

  at = offset.minus(@low)
  if not (0 <= at.y < @size.y and 0 <= at.z < @size.z) {
    return Room { ahead: unlimited, behind: unlimited }
  }

  start = @line_start(at.y, at.z)
  if @words_per_line == 1 and 0 <= at.x < 64 { return room_in_word(@words[start], at.x) }
  line = @words[start..start + @words_per_line]
  prove every cell: Vector {
    if cell.y == offset.y and cell.z == offset.z { @has(cell) == has_bit_at(line, cell.x - @low.x) }
  }

  room_in_line(line, at.x)
}

inline fn Mask.line_start(self, y: Int, z: Int) -> Int {
  claim result == line_of(@size.y, @words_per_line, y, z)

  (z * @size.y + y) * @words_per_line
}

inline fn room_in_word(word: u64, at: Int) -> Room {
  require 0 <= at < 64

  // The room ends just before the nearest bit that's set, and is unlimited only if there's none.
  claim every bit in 0..64 {
    if is_set(word, bit) and bit > at { result.ahead < bit - at }
  }

  claim every bit in 0..64 {
    if is_set(word, bit) and bit < at { result.behind < at - bit }
  }

  claim result.ahead == unlimited or (result.ahead >= 0 and is_set(word, at + result.ahead + 1))
  claim result.behind == unlimited or (result.behind >= 0 and is_set(word, at - result.behind - 1))

  above = (word >> at) >> 1
  below = (word <<% (63 - at)) <<% 1
  Room {
    ahead: if above == 0 { unlimited } else { above.trailing_zeros() },
    behind: if below == 0 { unlimited } else { below.leading_zeros() },
  }
}

spec fn is_set(word: u64, bit: Int) -> Bool { 0 <= bit < 64 and (word >> bit) & 1 == 1 }

// This is what `room_in_word` claims, for the bits of a line that are before `end`.
spec fn is_room_in_bits(line: [u64], end: Int, at: Int, ahead: Int, behind: Int) -> Bool {
  (every bit in 0..end {
    if has_bit_at(line, bit) {
      (bit <= at or ahead < bit - at) and (bit >= at or behind < at - bit)
    }
  })
    and (ahead == unlimited or (ahead >= 0 and has_bit_at(line, at + ahead + 1)))
    and (behind == unlimited or (behind >= 0 and has_bit_at(line, at - behind - 1)))
}

// Here `at` may be beyond either end of the line.
fn room_in_line(line: [u64], at: Int) -> Room {
  claim is_room_in_bits(line, 64 * line.size, at, result.ahead, result.behind)

  var ahead = unlimited, behind = unlimited
  for index, word in line {
    invariant is_room_in_bits(line, 64 * index, at, ahead, behind)

    if word == 0 { continue }
    bit = at - 64 * index
    room = if bit < 0 {
      Room { ahead: word.trailing_zeros() - bit - 1, behind: unlimited }
    } else if bit >= 64 {
      Room { ahead: unlimited, behind: word.leading_zeros() + bit - 64 }
    } else {
      room_in_word(word, bit)
    }

    ahead = min(ahead, room.ahead)
    behind = min(behind, room.behind)
  }

  Room { ahead, behind }
}

// A piece as solid blocks. Two blocks collide at a whole box of offsets, so a mask takes far less
// work to build from blocks than from cells.
type Shape { bounds: Bounds, blocks: List<Bounds>, piece: ProofOnly<Piece>, axis: Axis }
  claim are_solid(@blocks)
  claim every cell: Vector { fill(@blocks, cell) == has_turned(@piece, @axis, cell) }
  claim every cell: Vector {
    if fill(@blocks, cell) { @bounds.holds(cell) }
  }

spec fn has_turned(piece: Piece, axis: Axis, cell: Vector) -> Bool {
  any own in piece.cells { vector(own).turned(axis) == cell }
}

spec fn fill(blocks: [Bounds], cell: Vector) -> Bool {
  any block in blocks { block.holds(cell) }
}

spec fn are_solid(blocks: [Bounds]) -> Bool {
  every block in blocks { is_solid(block) }
}

spec fn is_solid(block: Bounds) -> Bool { block.holds(vector(block.low)) }

fn Shape.new(piece: Piece, axis: Axis) -> Shape {
  claim result.piece == piece, result.axis == axis

  cells = piece.cells.map(cell => cell.turned(axis))
  var blocks = cells.map(cell => Bounds { low: cell, high: cell })
  for way in Axis.all { blocks = merged(blocks, way) }

  Shape { bounds: Bounds.around(cells), blocks, piece: proof_only(piece), axis }
}

// Joins the blocks that lie end to end along the axis, and have the same cross section.
fn merged(blocks: [Bounds], axis: Axis) -> List<Bounds> {
  proved require are_solid(blocks)
  claim are_solid(result)
  claim every cell: Vector { fill(result, cell) == fill(blocks, cell) }

  var joined = List<Bounds>()
  sorted = blocks.sorted_by(block => (cross_section(block, axis), block.low.along(axis)))
  for done, block in sorted {
    invariant are_solid(joined)
    invariant every cell: Vector { fill(joined, cell) == fill(sorted[..done], cell) }

    spec before = joined
    if joined.last() is some(last)
        and cross_section(last, axis) == cross_section(block, axis)
        and last.high.along(axis) + 1 == block.low.along(axis) {
      joined[joined.size - 1].high = block.high
      prove every cell: Vector {
        joined[joined.size - 1].holds(cell)
          == (before[joined.size - 1].holds(cell) or block.holds(cell))
      }
    } else {
      joined.push(block)
    }
  }

  joined
}

fn cross_section(block: Bounds, axis: Axis) -> (Int, Int, Int, Int) {
  (low, high) = (block.low.turned(axis), block.high.turned(axis))
  (low.y, low.z, high.y, high.z)
}

// Returns the offsets of the first box at which it overlaps the second.
inline fn overlapping_offsets(first: Bounds, second: Bounds) -> Bounds {
  claim every offset: Vector { result.holds(offset) == touch(first, second, offset) }
  claim if is_solid(first) and is_solid(second) { is_solid(result) }

  Bounds { low: second.low.minus(first.high), high: second.high.minus(first.low) }
}

spec fn touch(first: Bounds, second: Bounds, offset: Vector) -> Bool {
  second.low.x - first.high.x <= offset.x <= second.high.x - first.low.x
    and second.low.y - first.high.y <= offset.y <= second.high.y - first.low.y
    and second.low.z - first.high.z <= offset.z <= second.high.z - first.low.z
}

spec fn any_touch(first: [Bounds], second: [Bounds], offset: Vector) -> Bool {
  any own in first {
    any other in second { touch(own, other, offset) }
  }
}

fn Mask.new(first: Shape, second: Shape) -> Mask {
  proved require first.axis == second.axis
  claim result.is_of(first.piece, second.piece, first.axis)

  proof blocks_stand_for_cells(first, second)
  covered = overlapping_offsets(first.bounds, second.bounds)
  size = covered.size()
  words_per_line = size.x.ceil_div(64)
  words = List.filled(size.y * size.z * words_per_line, u64(0))

  // With a short line in the middle of its word, most offsets beyond its ends are in the word too.
  low = covered.low.moved(:x, -((64 * words_per_line - size.x) / 2))
  var mask = Mask { low, size, words_per_line, words }
  for i, own in first.blocks {
    for j, other in second.blocks {
      invariant every offset: Vector {
        mask.has(offset)
          == (any_touch(first.blocks[..i], second.blocks, offset)
            or any earlier in second.blocks[..j] { touch(own, earlier, offset) })
      }

      offsets = overlapping_offsets(own, other)
      prove any_touch(first.blocks, second.blocks, vector(offsets.low))
      prove offsets.holds(vector(offsets.high))
      prove any_touch(first.blocks, second.blocks, vector(offsets.high))
      mask.mark(offsets)
    }
  }

  mask
}

inline fn Mask.mark(edit self, offsets: Bounds) {
  proved require is_solid(offsets), @covers(vector(offsets.low)), @covers(vector(offsets.high))
  claim every offset: Vector {
    @has(offset) == ((old self).has(offset) or offsets.holds(offset))
  }

  (low, high) = (offsets.low.minus(@low), offsets.high.minus(@low))
  for z in low.z..high.z + 1 {
    for y in low.y..high.y + 1 {
      invariant every offset: Vector {
        at = offset.minus(vector(@low))
        is_done = at.z < z or (at.z == z and at.y < y)
        @has(offset) == ((old self).has(offset) or (offsets.holds(offset) and is_done))
      }

      @mark_line(y, z, low.x, high.x)
    }
  }
}

inline fn Mask.mark_line(edit self, y: Int, z: Int, first: Int, last: Int) {
  proved require 0 <= y < @size.y, 0 <= z < @size.z, 0 <= first <= last < 64 * @words_per_line
  claim every offset: Vector {
    at = offset.minus(vector(@low))
    @has(offset) == ((old self).has(offset) or (at.y == y and at.z == z and first <= at.x <= last))
  }

  line = 64 * @line_start(y, z)
  set_bits(edit @words, line + first, line + last)
}

inline fn set_bits(edit words: [u64], first: Size, last: Size) {
  proved require first <= last
  claim every at in 0..64 * words.size {
    has_bit_at(words, at) == (has_bit_at(old words, at) or first <= at <= last)
  }

  claim last < 64 * words.size

  for index in first / 64..last / 64 + 1 {
    invariant index == first / 64 or index <= words.size

    words[index] |= bit_range(max(first - 64 * index, 0), min(last - 64 * index, 63))
  }
}

inline fn bit_range(first: Int, last: Int) -> u64 {
  require 0 <= first <= last < 64
  claim every bit in 0..64 { is_set(result, bit) == (first <= bit <= last) }

  (u64.max_value() <<% first) & (u64.max_value() >> (63 - last))
}

// The mask has just the offsets at which the first piece overlaps the second.
spec fn Mask.is_of(self, first: Piece, second: Piece, axis: Axis) -> Bool {
  opaque

  every offset: Vector { @has(offset.turned(axis)) == overlaps(first, second, offset) }
}

// rows[first][second] is there for each second piece that's before the first.
spec fn are_masks_of(rows: [List<Mask>], pieces: [Piece], axis: Axis) -> Bool {
  rows.size == pieces.size and every first, row in rows {
    row.size == first
      and every second, mask in row { mask.is_of(pieces[first], pieces[second], axis) }
  }
}

pub type Masks { by_axis: List<List<List<Mask>>>, pub readonly pieces: ProofOnly<List<Piece>> }
  claim @by_axis.size == 3
  claim every axis: Axis { are_masks_of(@by_axis[Int(axis)], @pieces, axis) }

pub fn Masks.new(puzzle: Puzzle) -> Masks {
  claim result.pieces == puzzle.pieces

  Masks {
    by_axis: parallel.map(Axis.all, axis => masks_along(puzzle, axis)),
    pieces: proof_only(puzzle.pieces),
  }
}

fn masks_along(puzzle: Puzzle, axis: Axis) -> List<List<Mask>> {
  claim are_masks_of(result, puzzle.pieces, axis)

  shapes = List.filled_by(puzzle.pieces.size, piece => Shape.new(puzzle.pieces[piece], axis))
  parallel.filled_by(shapes.size, first => masks_against(shapes[first], shapes[..first]))
}

fn masks_against(first: Shape, others: [Shape]) -> List<Mask> {
  proved require every other in others { other.axis == first.axis }
  claim result.size == others.size
  claim every i, mask in result { mask.is_of(first.piece, others[i].piece, first.axis) }

  var masks = List<Mask>()
  for other in others { masks.push(Mask.new(first, other)) }
  masks
}

// Returns the room that a piece has when it's at this offset from an earlier one.
pub inline fn Masks.room(self, piece: Int, earlier: Int, offset: Point, axis: Axis) -> Room {
  // The room ends just before the nearest collision of their cells, and is unlimited only if
  // there's none.
  claim 0 <= earlier < piece < @pieces.size
  claim is_room(result.ahead, @pieces[piece], @pieces[earlier], vector(offset), axis)
  claim is_room(result.behind, @pieces[earlier], @pieces[piece], vector(offset).opposite(), axis)

  mask = @by_axis[Int(axis)][piece][earlier]
  room = mask.room(offset.turned(axis))
  spec (first, second, at) = (@pieces[piece], @pieces[earlier], vector(offset))
  prove mask.is_of(first, second, axis)

  prove every travel: Int {
    meets(second, first, at.opposite(), axis, travel)
      == mask.has(at.turned(axis).moved(:x, -travel))
  } by {
    mask_has_meeting(mask, first, second, at, axis, -travel)
  }

  room
}

pub spec fn is_room(room: Int, first: Piece, second: Piece, offset: Vector, axis: Axis) -> Bool {
  room >= 0
    and (room == unlimited or meets(first, second, offset, axis, room + 1))
    and every travel: Int {
      if 0 < travel <= room { not meets(first, second, offset, axis, travel) }
    }
}
