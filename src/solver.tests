import random
import ./fit_model
import ./model
import ./samples
import ./setup { Setup }

fn letters(pieces: [Placed]) -> Text { pieces.map(placed => "{placed.piece.letter}").join("") }

// Builds the object from loose pieces, and returns the clusters that there are at the end. A loose
// piece may be picked up anywhere, but after that it stays where the steps put it.
fn assemble(steps: [Step]) -> List<List<Placed>> {
  var built = List<List<Placed>>()
  for taken in steps {
    needed: List<List<Placed>> = match taken.kind {
      :insert => [taken.moving, taken.still]
      :shift => [taken.moving + taken.still]
      :remove => panic("an assembly removes nothing")
    }

    for part in needed.filter(part => part.size > 1) {
      built.remove(built.find(by_letter(part)) else panic("this part hasn't been built"))
    }

    built.push(by_letter(taken.arrived() + taken.still))
  }

  built
}

fn by_letter(pieces: [Placed]) -> List<Placed> { pieces.sorted_by(placed => placed.piece.letter) }

test "it takes apart just what the model can, and the assembly builds what was drawn" (seed: u64) {
  for puzzle in [samples.random_puzzle(seed), samples.tricky_puzzle(seed)] {
    solution = solve(puzzle, no_limit)
    start = model.as_drawn(puzzle)
    expect solution.verdict() == if model.comes_apart(start) { :comes_apart } else { :locked }
    if solution.verdict() == :comes_apart {
      expect assemble(solution.plan.assembly()) == [step.as_drawn(puzzle)]
    }

    expect solution.is_proved
    expect solution.plan.disassembly.all(taken => taken.moving.size <= taken.still.size)
    first_removal = solution.plan.disassembly.find_where(taken => taken.kind == :remove)
    expect first_removal.map(index => index + 1) == match model.answer(start) {
      :opens(moves, _) => some(moves)
      :locked(_) => none
    }
  }
}

test "a cluster goes uncounted only if the model finds a cage or a knot, and nothing else changes" (
  seed: u64,
) {
  var rng = random.new(seed)
  for puzzle in [
    samples.random_tray(seed),
    samples.twin_maze(seed),
    samples.tricky_puzzle(seed),
    samples.mixed_case(seed),
  ] {
    (limit, max_work) = (1 + rng.below([30, 3000][rng.below(2)]), rng.below(1 << rng.below(24)))
    (rationed, full) = (
      solve(puzzle, limit, max_work_to_count: max_work),
      solve(puzzle, limit, max_work_to_count: no_limit),
    )
    expect rationed.plan.disassembly == full.plan.disassembly
      and rationed.stuck.size == full.stuck.size
    for index, left in rationed.stuck {
      cage = model.cage(model_of(left), limit)
      unrationed = full.stuck[index]
      match left.ending {
        :trapped(named) => {
          (place, positions) = cage else panic("the model finds no cage")
          expect left.pieces.size >= 3
          expect (named.piece, named.positions.to_int()) == (left.pieces[place].index, positions)
        }
        :knotted(knot) => {
          (places, positions) =
            model.knot(model_of(left), limit) else panic("the model finds no knot")
          expect cage is none and knot.pair.positions.to_int() == positions
          expect group.members(knot.pair.pieces) == places.map(place => left.pieces[place].index)
        }
        :counted(positions) if unrationed.ending is not :counted(_) => {
          // With no ration, the search reached the limit before the census had its turn.
          expect left.pieces == unrationed.pieces and not limits.is_within(positions, limit)
          Setup { ..Setup(puzzle), cluster: left.cluster }.expect_true_count(positions)
        }
        :counted(_) => expect left == unrationed
        :cut_short(_) => {
          expect left == unrationed
          expect left.pieces.size == 2 or cage is none
        }
      }
    }
  }
}

fn counted(positions: Int) -> Ending { :counted(big.Integer.from_int(positions)) }

fn trapped(cage: Int, positions: Int) -> Ending {
  :trapped(referee.Cage { piece: cage, positions: big.Integer.from_int(positions) })
}

test "two pieces are counted however much work that takes, and three needn't be" {
  (row, ending) = each(("A...", counted(4)), ("AB..", trapped(2, 4 + 4)))
  solution = solve(Puzzle.parse(samples.sealed([row])), no_limit, max_work_to_count: 0)
  expect solution.stuck[0].ending == ending
}

test "a census has its turn when the search runs out of work, but not when it reaches the limit" {
  cubes = Puzzle.parse(samples.sealed(["AB..", "....", "....", "...."]))
  (max_work, ending) = each((60_000, counted(16 * 15)), (no_limit, trapped(2, 16 + 16)))
  expect solve(cubes, 200, max_work_to_count: max_work).stuck[0].ending == ending
}

test "a locked part is found after other pieces have come away" {
  solution = solve(Puzzle.parse(samples.sealed(["A."]) + "\nBB..\n....\n....\n"), no_limit)
  expect solution.verdict() == :locked
  expect solution.plan.disassembly.map(taken => letters(taken.moving)) == ["B"]
  expect solution.stuck.map(stuck => (letters(stuck.pieces), stuck.ending)) == [("AZ", counted(2))]
}

test "a limit leaves the verdict undecided, unless another part is locked" {
  roomy = samples.sealed(["A..."])
  tight = samples.sealed(["BBBB"]).replace("Z", "Y")
  expect solve(Puzzle.parse(roomy), 3).verdict() == :undecided
  expect solve(Puzzle.parse(roomy), 4).verdict() == :locked
  expect solve(Puzzle.parse("{roomy}\n{tight}"), 3).verdict() == :locked
}

test "all 52 letters can be pieces" {
  puzzle = Puzzle.parse("ABCDEFGHIJKLMNOPQRSTUVWXYZ\n\nabcdefghijklmnopqrstuvwxyz")
  expect assemble(solve(puzzle, no_limit).plan.assembly()) == [step.as_drawn(puzzle)]
}

test "pieces that are already apart still take a move" {
  expect solve(Puzzle.parse("A\n\n.\n\n.\n\nB"), no_limit).plan.disassembly.map(s => s.distance)
    == [1]
}

test "only a large search with pieces that change places is left unconfirmed" {
  cubes = Puzzle.parse(samples.sealed(["ABC..", ".....", ".....", ".....", "....."]))
  expect solve(cubes, no_limit, max_to_confirm: 25 * 24 * 23).is_proved
  expect not solve(cubes, no_limit, max_to_confirm: 25 * 24 * 23 - 1).is_proved
  expect solve(Puzzle.parse(samples.big_burr_4), no_limit, max_to_confirm: 0).is_proved
}

// These trays have at most 870 arrangements, though the tiles' orders are past counting.
test "like tiles take a search no further than their arrangements do" (seed: u64) {
  set_time_limit(120s)
  var rng = random.new(seed)
  (width, depth) = (4 + rng.below(3), 4 + rng.below(2))
  (slot, low, gap) = (rng.below(width), rng.below(width), width + rng.below(width * (depth - 1)))
  var cells = "ACDEFGHIJKLMNOPQRSTUVWXYabcd".char_list()[..width * depth - 2].map(tile => "{tile}")
  cells.insert(low, "B")
  cells.insert(gap, ".")
  rows = cells.chunks(width).map(row => row.join(""))
  front = ("Z".repeat(slot) + ".").pad_end(width, 'Z')
  puzzle = Puzzle.parse(samples.slotted_tray(rows.map(row => row[..]), front))
  solution = solve(puzzle, 500_000, max_work_to_count: 0)
  expect solution.verdict() == :locked
  expect solution.plan.moves_to_split()
    == model.moves_to_slot(width, depth, slot, (low, 0), (gap % width, gap / width))
}

fn model_of(left: Stuck) -> model.Position {
  part = Puzzle { pieces: left.pieces.map(placed => placed.piece) }
  model.position(part, left.pieces.map(placed => placed.offset))
}

test "a cluster is left undecided only if its locked pairs and threes don't join it" (seed: u64) {
  var rng = random.new(seed)
  for puzzle in [samples.mixed_case(seed), samples.mixed_case(~seed), samples.tricky_puzzle(seed)] {
    limit = 1 + rng.below(20)
    for left in solve(puzzle, limit).stuck {
      expect left.ending.is_locked() or model.knot(model_of(left), limit) is none
    }
  }
}

// A generator that drifted toward easy designs would leave the test above with nothing to find.
test "the mixed cases include joined ones with no cage, and locked ones that aren't joined" {
  var joined = 0, apart = 0
  for seed in 0..40 {
    pieces = fit_model.object(samples.mixed_case(u64(seed)))
    if model.answer(pieces) is not :locked(_) or model.cage(pieces, 99) is not none { continue }
    if model.knot(pieces, 99) is none { apart += 1 } else { joined += 1 }
  }

  expect joined >= 10 and apart >= 3
}
