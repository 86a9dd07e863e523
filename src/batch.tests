import random
import ./puzzle { Puzzle }
import ./samples
import ./setup { Setup }

fn slides_by_lane<n>(batch: Batch<n>) -> List<List<Slide>> {
  var slides = List.filled(batch.openings.size, List<Slide>())
  for edge in batch.edges() { slides[edge.lane].push(batch.moves[edge.move].slide) }
  slides
}

// Wanders from the drawing, and compares the two ways to examine the positions that it passes.
// Returns whether the fast way took them.
fn walk_and_compare(puzzle: Puzzle, seed: u64, length: Size) -> Bool {
  setup = Setup(puzzle)
  var scout = Scout.new(setup.cluster)
  if scout.examine(setup.masks, setup.offsets) is not none { return true }
  job = setup.job(1 << 20)
  var rng = random.new(seed), singly = Batch.new<6>(job), together = Batch.new<6>(job)
  var here = job.packing.pack<6>(job.offsets), keys: List<Key<6>> = [here]
  while keys.size < length {
    singly.examine_singly([here], :slides)
    here = if rng.choice(singly.moves) is some(move) { here.plus(move.change) } else { keys[0] }
    keys.push(here)
  }

  singly.examine_singly(keys, :slides)
  together.examine(keys, :slides)
  expect together.openings == singly.openings
  expect slides_by_lane(together) == slides_by_lane(singly)
  move_count = together.moves.size
  singly.examine_singly(keys, :steps)
  together.examine(keys, :steps)
  expect slides_by_lane(together).map(steps => Set.of(steps))
    == slides_by_lane(singly).map(steps => Set.of(steps))
  together.examine_together(keys, :slides) catch _ { return false }

  // Whatever the cluster, only a very few positions are left to the slow way.
  expect keys.size < 4 or move_count == together.moves.size
  true
}

test "positions that are examined together get the same slides, in the same order" (seed: u64) {
  for puzzle in [samples.random_tray(seed), samples.tricky_puzzle(seed)] {
    for longest in [16, lanes.lane_count] {
      expect walk_and_compare(puzzle, seed, 1 + Int(seed % u64(longest)))
    }
  }
}

// Positions that are examined together share their moves. Singly, each slide has its own.
test "a cube's positions along a passage are examined together" {
  job = Setup.parse(samples.sealed(["A" + ".".repeat(14)])).job(99)
  var batch = Batch.new<1>(job)
  start = job.packing.pack<1>(job.offsets)
  batch.examine([start], :slides)
  batch.examine(batch.moves.map(move => start.plus(move.change)), :slides)
  expect batch.edges().size == 14 * 14 and batch.moves.size < 2 * 15
}

test "a full batch of a burr's positions" {
  expect walk_and_compare(Puzzle.parse(samples.big_burr_1), 1, lanes.lane_count)
}

test "a group that's held together isn't taken for a single piece" {
  expect walk_and_compare(samples.cored_block(), 1, lanes.lane_count)
}

test "slides up to the horizon are listed together, and longer ones singly" {
  gap = each(31, 252, 253, 254, 255, 256, 300)
  puzzle = Puzzle.parse(samples.sealed(["A" + ".".repeat(gap)]))
  expect walk_and_compare(puzzle, 1, 9) == (gap <= 253)
}

test "a position with thousands of groups is listed singly" {
  rows = "ABCDEFGHIJKLM".char_list().map(letter => "{letter}.")
  walled = rows.flat_map(row => [row, "ZZ"])
  expect not walk_and_compare(Puzzle.parse(samples.sealed(walled.map(row => row[..]))), 1, 4)
}
