// Shuffles of pieces among each other's places, and how many can be made by repeating some of them.
import big
import ./puzzle { max_pieces }

// Item i says where piece i goes.
pub data Shuffle { to: [u8; max_pieces] }

pub const unshuffled = identity()

fn identity() -> Shuffle {
  var to = [u8(0); max_pieces]
  for piece, edit place in to { place = u8(piece) }
  Shuffle { to }
}

pub fn Shuffle.then(self, next: Shuffle) -> Shuffle {
  var both = self
  for edit place in both.to { place = next.to[place] }
  both
}

pub fn Shuffle.undone(self) -> Shuffle {
  var back = self
  for piece, place in @to { back.to[place] = u8(piece) }
  back
}

// All that can be made from the shuffles that have been added. There can be trillions, so they're
// kept as a chain of stabilizers, by Knuth's form of the Schreier-Sims algorithm.
pub type Repertoire { stages: List<Stage> }

// Stage k is about the shuffles that leave every piece before k alone. `examples` has one that
// takes piece k to each place that any does, and `generators` can make them all.
type Stage { generators: List<Shuffle>, examples: Map<u8, Shuffle> }

pub fn Repertoire.new() -> Repertoire {
  stages = List.filled_by(unshuffled.to.size, piece => {
    Stage { generators: [], examples: Map.of_pairs([(u8(piece), unshuffled)]) }
  })

  Repertoire { stages }
}

pub fn Repertoire.size(self) -> big.Integer {
  var size = big.Integer.from_int(1)
  for stage in @stages { size = size.mul_int(stage.examples.size) }
  size
}

pub fn Repertoire.add(edit self, shuffle: Shuffle) { @add_from(0, shuffle) }

fn Repertoire.has_from(self, first: Size, shuffle: Shuffle) -> Bool {
  var left = shuffle
  for piece in first..@stages.size {
    if left.to[piece] == piece { continue }
    example = @stages[piece].examples.get(left.to[piece]) else return false
    left = left.then(example.undone())
  }

  true
}

fn Repertoire.add_from(edit self, piece: Size, shuffle: Shuffle) {
  if @has_from(piece, shuffle) { return }
  @stages[piece].generators.push(shuffle)
  var waiting = @stages[piece].examples.map((_, example) => example.then(shuffle))
  while waiting.pop() is some(made) {
    if @stages[piece].examples.get(made.to[piece]) is some(example) {
      @add_from(piece + 1, made.then(example.undone()))
    } else {
      @stages[piece].examples[made.to[piece]] = made
      waiting += @stages[piece].generators.map(generator => made.then(generator))
    }
  }
}
