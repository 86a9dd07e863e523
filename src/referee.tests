import ./model
import ./samples

fn ruling_on(puzzle: Puzzle) -> Ruling {
  judge(puzzle, Masks.new(puzzle), group.first(puzzle.pieces.size))
}

// The claims would allow a ruling that's too cautious, such as that everything opens on move 1.
test "its rulings are the model's" (seed: u64) {
  for puzzle in [samples.random_puzzle(seed), samples.tricky_puzzle(seed)] {
    start = model.position(puzzle, puzzle.pieces.map(_ => geometry.origin))
    expect ruling_on(puzzle) == match model.answer(start) {
      :opens(moves, _) => Ruling.opens(moves)
      :locked(positions) => Ruling.locked(positions)
    }
  }
}

const burr: Str = embed "../examples/burr.txt"

test "a burr opens on its seventh move, and sliding tiles reach half of their arrangements" {
  expect ruling_on(Puzzle.parse(burr)) == :opens(7)
  expect ruling_on(Puzzle.parse(samples.sealed(["ABC", "DE."]))) == :locked(720 / 2)
}

test "the pieces outside the cluster aren't in the way" {
  puzzle = Puzzle.parse(samples.sealed(["AB."]))
  masks = Masks.new(puzzle)
  expect judge(puzzle, masks, 0b101) == :locked(3)
  expect judge(puzzle, masks, 0b011) == :opens(1)
}

test "pieces are caged only if none could get out by itself" {
  tray = samples.sealed(["ABCD", "EFGH", "IJKL", "MNO."])
  (sealed, holed) = (Puzzle.parse(tray), Puzzle.parse(tray.replace("O.Z", "O..")))
  expect is_caged(sealed, Masks.new(sealed), group.first(16), cage: 15)
  expect not is_caged(sealed, Masks.new(sealed), group.first(16), cage: 0)
  expect not is_caged(sealed, Masks.new(sealed), group.first(15), cage: 15)
  expect not is_caged(holed, Masks.new(holed), group.first(16), cage: 15)
}
