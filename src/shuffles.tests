import random
import ./samples

fn plain_size(generators: [Shuffle]) -> Int {
  var made = Set.of([unshuffled]), waiting: List<Shuffle> = [unshuffled]
  while waiting.pop() is some(shuffle) {
    for generator in generators {
      if made.add(shuffle.then(generator)) { waiting.push(shuffle.then(generator)) }
    }
  }

  made.size
}

fn cycle(pieces: [Int]) -> Shuffle {
  var shuffle = unshuffled
  for i, piece in pieces { shuffle.to[piece] = u8(pieces[(i + 1) % pieces.size]) }
  shuffle
}

test "it counts what making every shuffle does" (seed: u64) {
  var rng = random.new(seed), repertoire = Repertoire.new(), generators = List<Shuffle>()
  var pieces = [0, 1, 7, 20, 50, 51]
  for _ in 0..3 {
    rng.shuffle(edit pieces)
    cut = rng.below(5)
    generators.push(cycle(pieces[..cut]).then(cycle(pieces[cut..cut + rng.below(3)])))
    repertoire.add(generators[generators.size - 1])
    expect repertoire.size().to_int() == plain_size(generators)
  }
}

test "cycles of three make half of all the shuffles" {
  var repertoire = Repertoire.new()
  for piece in 0..50 {
    repertoire.add(cycle([piece, piece + 1, piece + 2]))
    expect repertoire.size() == samples.factorial(piece + 3).shr(1)
  }
}
