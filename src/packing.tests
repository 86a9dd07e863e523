import random
import ./puzzle { Piece }
import ./samples

// Each piece fills a cube of the given length, or at least reaches its corners.
fn cubes(lengths: [Int]) -> Puzzle {
  pieces = lengths.map(length => {
    far = length - 1
    Piece { letter: 'A', cells: [geometry.origin, Point { x: far, y: far, z: far }] }
  })

  Puzzle { pieces }
}

fn unpacked<n>(packing: Packing, key: Key<n>) -> List<Point> {
  var offsets = List.filled(packing.slots.size, geometry.origin)
  packing.unpack(key, edit offsets)
  offsets
}

fn relative_to(anchor: Int, offsets: [Point]) -> List<Point> {
  offsets.map(offset => offset.minus(offsets[anchor]))
}

test "pieces that are strung out as far as they can be, in any order, read back" (seed: u64) {
  var rng = random.new(seed)
  lengths = List.filled_by(2 + rng.below(12), _ => 1 + rng.below(20))
  var offsets = List.filled(lengths.size, geometry.origin)
  for axis in Axis.all {
    var order = group.members(group.first(lengths.size)), end = rng.below(99)
    rng.shuffle(edit order)
    for piece in order {
      offsets[piece] = offsets[piece].moved(axis, end)
      end += lengths[piece] - 1
    }
  }

  packing = Packing.new(cubes(lengths), group.first(lengths.size))
  expect unpacked(packing, packing.pack<8>(offsets)) == relative_to(packing.anchor, offsets)
}

test "sliding a key is the same as sliding the offsets" (seed: u64) {
  var rng = random.new(seed)
  packing = Packing.new(cubes(List.filled(9, 50)), group.first(9))
  var offsets = List.filled(9, geometry.origin), key = packing.pack<4>(offsets)
  for _ in 0..12 {
    (moving, axis, distance) = (u64(1 + rng.below(510)), Axis.all[rng.below(3)], 1 + rng.below(4))
    for piece in group.members(moving) { offsets[piece] = offsets[piece].moved(axis, distance) }
    key = key.plus(packing.change(packing.units<4>(), Slide { moving, axis, distance }))
    expect key == packing.pack<4>(offsets)
  }
}

test "seven small pieces in a box take one word" {
  puzzle = Puzzle.parse(samples.sealed(["ABC", "DEF", "G.."]))
  expect Packing.new(puzzle, group.first(8)).word_count == 1
}
