// Collision masks, which tabulate the relative offsets at which two pieces would overlap.
//
// A pair of pieces has a mask for each axis, in which the offsets that one slide passes through are
// neighboring bits. So counting zeros tells how far a piece can slide, however many cells it has.
// Everything here is in turned coordinates, where slides run along x.
import parallel
import ./geometry { Axis, Bounds, Point }
import ./puzzle { Piece, Puzzle }

// The room of a piece that would never hit the other.
pub const unlimited = Int.max_value()

// How many cells a piece can slide each way before it would hit the other.
pub data Room { ahead: Int, behind: Int }

// The mask covers a box of offsets, outside which nothing collides. It has a line of bits for each
// y and z in the box, and bit x of a line is set if that offset collides.
pub type Mask { low: Point, size: Point, words_per_line: Size, words: List<u64> }

// Returns the room that the first piece has when it's at this offset from the second. They mustn't
// overlap there.
pub inline fn Mask.room(self, offset: Point) -> Room {
  at = offset.minus(@low)
  if not (0 <= at.y < @size.y and 0 <= at.z < @size.z) {
    return Room { ahead: unlimited, behind: unlimited }
  }

  start = @line_start(at.y, at.z)
  if @words_per_line == 1 and 0 <= at.x < 64 { return room_in_word(@words[start], at.x) }
  room_in_line(@words[start..start + @words_per_line], at.x)
}

inline fn Mask.line_start(self, y: Int, z: Int) -> Int { (z * @size.y + y) * @words_per_line }

inline fn room_in_word(word: u64, at: Int) -> Room {
  require 0 <= at < 64

  // The room ends just before the nearest bit that's set, and is unlimited only if there's none.
  claim every bit in 0..64 {
    if is_set(word, bit) and bit > at { result.ahead < bit - at }
  }

  claim every bit in 0..64 {
    if is_set(word, bit) and bit < at { result.behind < at - bit }
  }

  claim result.ahead == unlimited or (result.ahead >= 0 and is_set(word, at + result.ahead + 1))
  claim result.behind == unlimited or (result.behind >= 0 and is_set(word, at - result.behind - 1))

  above = (word >> at) >> 1
  below = (word <<% (63 - at)) <<% 1
  Room {
    ahead: if above == 0 { unlimited } else { above.trailing_zeros() },
    behind: if below == 0 { unlimited } else { below.leading_zeros() },
  }
}

spec fn is_set(word: u64, bit: Int) -> Bool { 0 <= bit < 64 and (word >> bit) & 1 == 1 }

// Here `at` may be beyond either end of the line.
fn room_in_line(line: [u64], at: Int) -> Room {
  var ahead = unlimited, behind = unlimited
  for index, word in line {
    if word == 0 { continue }
    bit = at - 64 * index
    room = if bit < 0 {
      Room { ahead: word.trailing_zeros() - bit - 1, behind: unlimited }
    } else if bit >= 64 {
      Room { ahead: unlimited, behind: word.leading_zeros() + bit - 64 }
    } else {
      room_in_word(word, bit)
    }

    ahead = min(ahead, room.ahead)
    behind = min(behind, room.behind)
  }

  Room { ahead, behind }
}

// A piece as solid blocks. Two blocks collide at a whole box of offsets, so a mask takes far less
// work to build from blocks than from cells.
type Shape { bounds: Bounds, blocks: List<Bounds> }

fn Shape.new(piece: Piece, axis: Axis) -> Shape {
  cells = piece.cells.map(cell => cell.turned(axis))
  var blocks = cells.map(cell => Bounds { low: cell, high: cell })
  for way in Axis.all { blocks = merged(blocks, way) }
  Shape { bounds: Bounds.around(cells), blocks }
}

// Joins the blocks that lie end to end along the axis, and have the same cross section.
fn merged(blocks: [Bounds], axis: Axis) -> List<Bounds> {
  var joined = List<Bounds>()
  for block in blocks.sorted_by(block => (cross_section(block, axis), block.low.along(axis))) {
    if joined.last() is some(last)
        and cross_section(last, axis) == cross_section(block, axis)
        and last.high.along(axis) + 1 == block.low.along(axis) {
      joined[joined.size - 1].high = block.high
    } else {
      joined.push(block)
    }
  }

  joined
}

fn cross_section(block: Bounds, axis: Axis) -> (Int, Int, Int, Int) {
  (low, high) = (block.low.turned(axis), block.high.turned(axis))
  (low.y, low.z, high.y, high.z)
}

// Returns the offsets of the first box at which it overlaps the second.
inline fn overlapping_offsets(first: Bounds, second: Bounds) -> Bounds {
  Bounds { low: second.low.minus(first.high), high: second.high.minus(first.low) }
}

fn Mask.new(first: Shape, second: Shape) -> Mask {
  covered = overlapping_offsets(first.bounds, second.bounds)
  size = covered.size()
  words_per_line = size.x.ceil_div(64)
  words = List.filled(size.y * size.z * words_per_line, u64(0))

  // With a short line in the middle of its word, most offsets beyond its ends are in the word too.
  low = covered.low.moved(:x, -((64 * words_per_line - size.x) / 2))
  var mask = Mask { low, size, words_per_line, words }
  for own in first.blocks {
    for other in second.blocks { mask.mark(overlapping_offsets(own, other)) }
  }

  mask
}

inline fn Mask.mark(edit self, offsets: Bounds) {
  (low, high) = (offsets.low.minus(@low), offsets.high.minus(@low))
  for z in low.z..=high.z {
    for y in low.y..=high.y {
      line = 64 * @line_start(y, z)
      set_bits(edit @words, line + low.x, line + high.x)
    }
  }
}

inline fn set_bits(edit words: [u64], first: Size, last: Size) {
  for index in first / 64..=last / 64 {
    words[index] |= bit_range(max(first - 64 * index, 0), min(last - 64 * index, 63))
  }
}

inline fn bit_range(first: Int, last: Int) -> u64 {
  require 0 <= first <= last < 64
  claim every bit in 0..64 { is_set(result, bit) == (first <= bit <= last) }

  (u64.max_value() <<% first) & (u64.max_value() >> (63 - last))
}

// by_axis[axis][first][second] is there for each second piece that's before the first.
pub type Masks { by_axis: List<List<List<Mask>>> }

pub fn Masks.new(puzzle: Puzzle) -> Masks {
  Masks { by_axis: parallel.map(Axis.all, axis => masks_along(puzzle, axis)) }
}

fn masks_along(puzzle: Puzzle, axis: Axis) -> List<List<Mask>> {
  shapes = puzzle.pieces.map(piece => Shape.new(piece, axis))
  parallel.filled_by(shapes.size, first => {
    shapes[..first].map(second => Mask.new(shapes[first], second))
  })
}

// Returns a piece's masks against each of the pieces before it.
pub inline fn Masks.of_piece(self, piece: Int, axis: Axis) -> [Mask] { @by_axis[Int(axis)][piece] }
