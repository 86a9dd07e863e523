// Twins are pieces of the same shape that face the same way. Swapping two changes nothing about
// what can slide, so positions that differ only in which twin is where form one class.
import big
import ./group { Group }
import ./key_set { KeySet }
import ./motion { vector }
import ./packing { Key, Packing }
import ./puzzle { Piece, Puzzle, max_pieces }
import ./shuffles { Shuffle }

// Keys are sorted this many at a time, side by side.
const row_size = 32

// Each set has two or more pieces, in rising order. The anchor is never in one.
pub data Twins { sets: List<List<Int>> }

pub fn Twins.new(puzzle: Puzzle, cluster: Group, packing: Packing) -> Twins {
  claim packing.has_places or result.sets.is_empty()
  claim every set in result.sets { are_twins(set, puzzle, packing.anchor) }

  var sets = List<List<Int>>()
  if not packing.has_places { return Twins { sets } }
  for piece in group.members(cluster & ~group.only(packing.anchor)) {
    invariant every set in sets { are_twins(set, puzzle, packing.anchor) }

    shape = puzzle.pieces[piece]
    match sets.find_where(set => is_same_shape(puzzle.pieces[set[0]], shape)) {
      some(index) => sets[index].push(piece)
      none => sets.push([piece])
    }
  }

  Twins { sets: sets.filter(set => set.size > 1) }
}

spec fn are_twins(set: [Int], puzzle: Puzzle, anchor: Int) -> Bool {
  (every piece in set { 0 <= piece < puzzle.pieces.size and piece != anchor })
    and every piece in set { is_shifted_copy(puzzle.pieces[set[0]], puzzle.pieces[piece]) }
}

// One shift takes each cell of the first piece to the same cell of the second.
spec fn is_shifted_copy(first: Piece, second: Piece) -> Bool {
  first.cells.size == second.cells.size and every i, cell in first.cells {
    vector(second.cells[i]).minus(vector(cell))
      == vector(second.cells[0]).minus(vector(first.cells[0]))
  }
}

// A drawing lists the cells of twins in the same order.
fn is_same_shape(first: Piece, second: Piece) -> Bool {
  claim result == is_shifted_copy(first, second)

  if first.cells.size != second.cells.size { return false }
  apart = second.cells[0].minus(first.cells[0])
  for index, cell in first.cells {
    if cell.plus(apart) != second.cells[index] { return false }
  }

  true
}

// Returns how many positions a class has.
pub fn Twins.class_size(self) -> big.Integer {
  var size = big.Integer.from_int(1)
  for set in @sets {
    for count in 2..=set.size { size = size.mul_int(count) }
  }

  size
}

// Says whether some piece is where its twin started. Many twins never change places, as in a burr,
// and then there's nothing to gain from classes.
pub fn have_mixed<n>(set: [Int], packing: Packing, start: Key<n>, keys: [Key<n>]) -> Bool {
  starts = set.map(piece => packing.place(start, piece))
  keys.any(key => set.any(piece => {
    packing.place(key, piece) != packing.place(start, piece)
      and starts.has(packing.place(key, piece))
  }))
}

pub fn Twins.count_classes<n>(self, packing: Packing, keys: [Key<n>]) -> Size {
  var sorted = copy keys, classes = KeySet.new<n>()
  @sort(packing, edit sorted)
  for key in sorted { _ = classes.add(key, key_set.key_hash(key)) }
  classes.size()
}

// The keys have to be of one class. Each piece goes to the twin that has its place in `to`.
pub fn Twins.shuffle_between<n>(self, packing: Packing, from: Key<n>, to: Key<n>) -> Shuffle {
  var shuffle = shuffles.unshuffled
  for set in @sets {
    for piece in set {
      twin = set.first_where(twin => packing.place(to, twin) == packing.place(from, piece))
      shuffle.to[piece] = u8(twin else panic("the keys are of one class"))
    }
  }

  shuffle
}

// Gives each set's places to its pieces in rising order, so that a class's keys all become the
// same.
pub simd fn Twins.sort<n>(self, packing: Packing, edit keys: [Key<n>]) {
  var words = [[u64(0); row_size]; n], places = [[u32(0); row_size]; max_pieces]
  for start in 0..keys.size by row_size {
    edit part = keys[start..min(start + row_size, keys.size)]
    for k, key in part {
      for i in 0..n { words[i][k] = key.words[i] }
    }

    for set in @sets {
      // This is an insertion sort with no branches.
      for count, piece in set {
        field = packing.place_field(piece)
        var carried = [u32(0); row_size]
        for k in 0..row_size { carried[k] = field.place_in_word(words[field.word][k]) }
        for edit row in places[..count] {
          for k in 0..row_size {
            (row[k], carried[k]) = (min(row[k], carried[k]), max(row[k], carried[k]))
          }
        }

        places[count] = carried
      }

      for index, piece in set {
        field = packing.place_field(piece)
        for k in 0..row_size {
          words[field.word][k] = field.with_place(words[field.word][k], places[index][k])
        }
      }
    }

    for k, edit key in part {
      for i in 0..n { key.words[i] = words[i][k] }
    }
  }
}
