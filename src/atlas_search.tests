import random
import ./masks { Masks }
import ./plain_search
import ./puzzle { Puzzle }
import ./rounds { Pace }
import ./samples
import ./scout { Scout }
import ./geometry

// Compares an atlas's search with the plain one, however little it would pay. Returns false if the
// atlas gave up.
fn agrees_with_plain<n>(puzzle: Puzzle, max_positions: Int, pace: Pace, max_orders: Int) -> Bool {
  (masks, cluster) = (Masks.new(puzzle), group.first(puzzle.pieces.size))
  offsets = puzzle.pieces.map(_ => geometry.origin)
  var scout = Scout.new(cluster)
  if scout.examine(masks, offsets) is not none { return true }
  job = Job.new(puzzle, masks, cluster, offsets, max_positions, pace, crew_count: 2)
  packing = job.packing
  twins = Twins.new(puzzle, cluster, packing).limited(max_orders)
  walk = AtlasSearch.run<n>(job, twins, 1 << 20) catch _ { return false }
  expected = plain_search.find_exit(puzzle, masks, cluster, max_positions, pace)
  expect walk.progress.trail.size() == expected.positions.to_int()
  match expected.outcome {
    :opens(slides, _) => {
      goal = walk.progress.goal else panic("there's an exit")
      expect walk.slides_to(goal.position).map(slide => packing.with_anchor_still(slide)) == slides
    }
    :locked => expect walk.progress.goal is none
      and not walk.progress.is_over_limit
      and walk.progress.is_exhausted()
    :cut_short => expect walk.progress.goal is none
      and walk.progress.is_over_limit
      and not walk.progress.is_exhausted()
  }

  true
}

test "it reaches what the plain search does, whichever twins it treats as alike" (seed: u64) {
  var rng = random.new(seed)
  pace = samples.random_pace(edit rng)
  expect agrees_with_plain<2>(
    samples.random_tray(seed),
    500 + rng.below(1000),
    pace,
    1 + rng.below(150),
  )
}

test "it reaches what the plain search does in mazes, where twins have several cells" (seed: u64) {
  var rng = random.new(seed)
  pace = samples.random_pace(edit rng)
  expect agrees_with_plain<2>(samples.twin_maze(seed), 700, pace, 1 + rng.below(150))
}

test "it finds the plain search's plan, where twins have to get out of the way" {
  pace = Pace { positions_per_round: 3, finds_per_round: 5, slides_per_count: 4 }
  expect agrees_with_plain<2>(
    Puzzle.parse(samples.slotted),
    99_999,
    each(pace, Pace {}),
    each(6, 720),
  )
}

test "it reaches what the plain search does with the longest keys" {
  expect agrees_with_plain<12>(samples.sliding_tiles(7, 7, 1), 500, Pace {}, 720)
  expect agrees_with_plain<24>(samples.sliding_tiles(7, 7, 2), 500, Pace {}, 720)
  expect agrees_with_plain<153>(samples.sliding_tiles(13, 4, 2), 500, Pace {}, 720)
}

test "it gives up on a position that has more slides than the limit" {
  expect not agrees_with_plain<2>(Puzzle.parse(samples.sealed(["A.B.C."])), 5, Pace {}, 6)
}

test "it gives up on a slide that's too long for it to number" {
  puzzle = Puzzle.parse(samples.sealed(["A" + ".".repeat(1024)]))
  expect not agrees_with_plain<2>(puzzle, 9999, Pace {}, 6)
}

test "a cluster that can't move at all is searched whole" {
  expect agrees_with_plain<2>(Puzzle.parse(samples.sealed(["AB"])), 9, Pace {}, 6)
}

test "it finds an exit that frees only a group" {
  expect agrees_with_plain<2>(samples.cored_block(), 99_999, Pace {}, 6)
}
