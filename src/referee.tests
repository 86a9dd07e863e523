import ./model
import ./samples

fn with_referee(drawing: Str, scene: fn(Referee)) {
  puzzle = Puzzle.parse(drawing)
  masks = Masks.new(puzzle)
  scene(Referee.new(puzzle, masks, 1))
}

const tray = samples.sealed(["ABCD", "EFGH", "IJKL", "MNO."])

test "pieces are caged only if none could get out by itself" {
  with_referee(tray, referee => {
    expect referee.is_caged(group.first(16), 16)
    expect not referee.is_caged(group.first(16), 15)
    expect not referee.is_caged(group.first(15), 99)
  })

  with_referee(tray.replace("O.Z", "O.."), referee => {
    expect not referee.is_caged(group.first(16), 99)
  })
}

test "pieces are caged just when the model finds that some one of them traps each other" (
  seed: u64,
) {
  for puzzle in [samples.tricky_puzzle(seed), samples.pinned_blocks(seed)] {
    pieces = model.position(puzzle, puzzle.pieces.map(_ => geometry.origin))
    has_cage = pieces.any(cage => {
      pieces.all(other => other == cage or model.answer([cage, other]) is :locked(_))
    })

    masks = Masks.new(puzzle)
    expect Referee.new(puzzle, masks, 1).is_caged(group.first(pieces.size), 9999) == has_cage
  }
}

test "the pieces outside the cluster aren't in the way" {
  with_referee(samples.sealed(["AB."]), referee => {
    expect referee.search(0b101, 99) == samples.locked(3)
    expect referee.search(0b011, 99).outcome is :opens([], _)
  })
}

test "slides lead back only if they're clear, and end at the drawing" {
  with_referee(samples.sealed(["A.B."]), referee => {
    (origin, slide) = (geometry.origin, Slide { moving: 0b001, axis: :x, distance: 1 })
    expect referee.leads_back(0b111, [origin.moved(:x, 1), origin, origin], [slide])
    expect not referee.leads_back(0b111, [origin.moved(:x, 1), origin, origin], [])
    (past_b, jump) = ([origin.moved(:x, 3), origin, origin], Slide { ..slide, distance: 3 })
    expect not referee.leads_back(0b111, past_b, [jump])
    expect referee.leads_back(0b101, past_b, [jump])
  })
}

const latch: Str = embed "../examples/latch.txt"

// The claims would allow a referee that refused everything.
test "true answers from a short cut are confirmed" {
  with_referee(latch, referee => referee.confirm_fewest(1, big.Integer.from_int(2)))

  // Each cube could get out by itself, but the bar, A, is too wide to, and can't leave the hole.
  with_referee(samples.sealed(["AA", "BC"]).replace("ZZZZ\nZAAZ", "Z.ZZ\nZAAZ"), referee => {
    expect not referee.is_caged(0b1111, 99)
    finding = samples.locked(1, took_short_cut: true)
    referee.confirm_locked(0b1111, finding, [], [])
    expect referee.search(0b1111, 1).outcome == :locked
  })
}
