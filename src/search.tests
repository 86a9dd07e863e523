import random
import ./limits { no_limit }
import ./model
import ./packing { Packing }
import ./plain_search
import ./samples
import ./setup { Setup, locked, small_count }

fn search_sealed(rows: [Str], max_positions: Int = no_limit) -> Finding {
  Setup.parse(samples.sealed(rows)).search(max_positions)
}

fn answer_of(finding: Finding) -> model.Answer {
  match finding.outcome {
    :opens(slides, exit) => :opens(slides.size + 1, exit.frees_one_piece)
    :locked => :locked(small_count(finding))
    :cut_short(_) => panic("the search had no limit")
  }
}

test "it agrees with the model on the fewest moves, or on how many positions are locked" (
  seed: u64,
) {
  for puzzle in [samples.random_puzzle(seed), samples.tricky_puzzle(seed)] {
    expect answer_of(Setup(puzzle).search()) == model.answer(model.as_drawn(puzzle))
  }
}

fn expect_plain_finding(puzzle: Puzzle, max_positions: Int, tactics: Tactics) {
  setup = Setup(puzzle)
  expected = plain_search.find_exit(puzzle, setup.masks, setup.cluster, max_positions, tactics.pace)
  for crew_count in [1, 3] {
    finding = setup.search(max_positions, crew_count, tactics)
    expect_same_or_counted(finding, expected, setup)
    if finding.outcome != :locked {
      expect small_count(finding) <= max(2 * max_positions, tactics.pace.least_ceiling)
    }
  }
}

// A census changes nothing, except that it can count more positions than the limit. A search by
// classes may find another plan that's as short, and has its own count.
fn expect_same_or_counted(finding: Finding, expected: Finding, setup: Setup) {
  if expected.outcome == :cut_short(:positions)
      and finding.outcome == :locked
      and finding.took_short_cut {
    setup.expect_true_count(finding.positions)
  } else if finding.outcome is :opens(_, _) and finding.took_short_cut {
    if expected.outcome is not :cut_short(_) { expect answer_of(finding) == answer_of(expected) }
  } else {
    expect (finding.outcome, finding.positions) == (expected.outcome, expected.positions)
  }
}

test "it finds just what the plain search does, at any pace and with any limit" (seed: u64) {
  var rng = random.new(seed)
  for puzzle in [samples.random_tray(seed), samples.tricky_puzzle(seed)] {
    expect_plain_finding(
      puzzle,
      1 + rng.below([12, 1500, 1500][rng.below(3)]),
      samples.random_tactics(edit rng),
    )
  }
}

test "it agrees with the plain search where positions are crowded, and a round finds too many" {
  puzzle = Puzzle.parse(each(samples.sealed(["A.B.", ".C.D", "E.F."]), samples.box_of_dice(3, 3)))
  pace = Pace { slides_before_look: 5, crowded_slides: 10, least_ceiling: 0 }
  expect_plain_finding(puzzle, each(20, 70, 150, 400, 900), Tactics { pace, short_cuts: none })
}

test "short cuts change no finding, even for part of a puzzle that has been moved" (seed: u64) {
  var rng = random.new(seed)
  var setup = Setup(samples.twin_maze(seed))
  setup.cluster &= ~group.only(rng.below(2 * setup.offsets.size))
  if setup.cluster.count_ones() < 2 { return }
  setup.offsets.fill(Point { x: 40, y: -7, z: 3 })
  var scout = Scout.new(setup.cluster), slides = List<Slide>()
  for _ in 0..rng.below(4) {
    if scout.examine(setup.masks, setup.offsets) is not none { break }
    scout.list(:slides, 999, edit slides)
    if rng.choice(slides) is some(slide) { slide.apply(edit setup.offsets) }
  }

  (tactics, limit) = (samples.random_tactics(edit rng), 1 + rng.below(3000))
  proved = setup.search(limit, 2, Tactics { ..tactics, short_cuts: none })
  expect_same_or_counted(setup.search(limit, 2, tactics), proved, setup)
}

test "it finds just what the plain search does in heavy designs" {
  set_time_limit(120s)
  expect_plain_finding(
    Puzzle.parse(each(samples.big_burr_4, samples.slotted_klotski, samples.five_cubes)),
    5000,
    Tactics { short_cuts: Timing { positions_before_classes: 0, is_eager_for_classes: true } },
  )
}

test "a sliding-tile puzzle reaches half of its arrangements" {
  expect search_sealed(["ABC", "DE."]) == locked(720 / 2)
}

test "loose cubes reach every arrangement" {
  expect search_sealed(["ABC..", ".....", ".....", ".....", "....."])
    == locked(25 * 24 * 23, took_short_cut: true)
}

test "a level of many rounds still knows the level before it, after older keys are dropped" {
  expect_plain_finding(Puzzle.parse(samples.big_burr_4), 2000, Tactics {
    pace: Pace { positions_per_round: 2 },
  })
}

test "twins are counted without visiting every position" {
  expect search_sealed(samples.fifteen_rows) == locked(20_922_789_888_000 / 2, took_short_cut: true)
}

// Returns how many ways there are to share out a gap this many cells long among these places.
fn ways_to_share(gap: Int, places: Int) -> Int {
  if gap == 0 { 1 } else { ways_to_share(gap - 1, places) * (gap + places - 1) / gap }
}

// Between them, these have keys of every size that the search is compiled for.
test "trays of up to 51 sliding tiles are counted, at several scales" {
  (width, depth) = each((3, 3), (4, 4), (5, 5), (7, 5), (7, 7), (13, 4))
  scale = each(1, 2, 3)
  finding = Setup(samples.sliding_tiles(width, depth, scale)).search()

  // The gap is shared out along one row or one column, and wherever it is, the tiles can be in half
  // of their orders. A gap that's whole is in both a row and a column.
  gaps = depth * ways_to_share(scale, width) + width * ways_to_share(scale, depth) - width * depth
  expect finding.outcome == :locked and finding.took_short_cut
  expect finding.positions == samples.factorial(width * depth - 1).shr(1).mul_int(gaps)
}

test "twins that can't pass each other, or only go around a ring, reach fewer arrangements" {
  (layer, positions, classes) = each(
    ("ABCD.........", 13 * 12 * 11 * 10 / 24, 13 * 12 * 11 * 10 / 24),
    ("ABCD .ZZ. .ZZ. ....", 12 * 11 * 10 * 9 / 6, 12 * 11 * 10 * 9 / 24),
    ("AB.ZCD. ...Z...", 30 * 30, 15 * 15),
  )

  rows = layer.words().list()
  expect search_sealed(rows) == locked(positions, took_short_cut: true)
  expect search_sealed(rows, max_positions: positions).outcome == :locked
  expect search_sealed(rows, max_positions: classes - 1).outcome == :cut_short(:positions)
}

test "a search that's cut short never says locked" {
  expect search_sealed(["ABC", "DE."], max_positions: 360).outcome == :locked
  expect search_sealed(["ABC", "DE."], max_positions: each(1, 2, 100, 359)).outcome
    == :cut_short(:positions)
}

test "at every limit, a design that opens is never called locked, and its count of moves is the same" {
  setup = Setup.parse(samples.small_slotted_tray)
  eager = Timing {
    positions_before_census: 0,
    census_head_start: 0,
    positions_before_classes: 0,
    is_eager_for_classes: true,
  }

  tactics = each(Tactics {}, Tactics { pace: Pace { finds_per_round: 3 }, short_cuts: eager })
  :opens(fewest, _) = setup.search().outcome else panic("the low block gets out")
  for limit in List.filled_by(40, i => 1 + i * i * i / 8) {
    match setup.search(limit, 2, tactics).outcome {
      :opens(slides, _) => expect slides.size == fewest.size
      outcome => expect outcome == :cut_short(:positions)
    }
  }
}

const without_head_start = Tactics { short_cuts: Timing { census_head_start: 0 } }

// Returns the least work with which the search counts the positions.
fn work_to_count(setup: Setup, crew_count: Size, tactics: Tactics) -> Int {
  var too_little = 0, enough = 1 << 28
  while enough - too_little > 1 {
    max_work = (too_little + enough) / 2
    finding = setup.search(no_limit, crew_count, tactics, max_work)
    if finding.outcome == :locked { enough = max_work } else { too_little = max_work }
  }

  enough
}

test "the work that a count takes is exactly the same on any number of cores" {
  setup = Setup.parse(samples.sealed(["ABC..", ".....", ".....", "....."]))
  tactics = each(Tactics {}, without_head_start, without_short_cuts)
  alone = work_to_count(setup, 1, tactics)
  expect 1 < alone < 1 << 28
  expect work_to_count(setup, each(2, 5), tactics) == alone
}

test "a search with a ration is cut short, or finds just what it does with none" (seed: u64) {
  var rng = random.new(seed)
  setup = Setup(samples.twin_maze(seed))
  (tactics, limit) = (samples.random_tactics(edit rng), 1 + rng.below(3000))
  full = setup.search(limit, 2, tactics)
  for bits in 10..24 {
    max_work = (1 << bits) + rng.below(1 << bits)
    finding = setup.search(limit, 2, tactics, max_work)
    if finding.outcome is :cut_short(cutoff) {
      expect cutoff == if small_count(finding) > limit { :positions } else { :work }
    } else {
      expect_same_or_counted(finding, full, setup)
    }
  }
}

test "twins are still counted if their first position has too many slides for the ration" {
  rows = "AB. ZZZ CD. ZZZ EF. ZZZ GH. ZZZ IJ. ZZZ KL.".words().list()
  expect Setup.parse(samples.sealed(rows)).search(max_work: 2_000_000)
    == locked(3.pow(6), took_short_cut: true)
}

test "the limit stops a position that has too many slides to list" {
  row = "ABCDEFGHIJKLMNOPQRSTUVWXYabcdefghijklmno".char_list().map(letter => "{letter}.").join("")
  expect search_sealed([row], max_positions: 1000).outcome == :cut_short(:positions)
}

// A row of cubes in a tube with one gap has a position for each place of the gap.
test "keys of several sizes" {
  (count, words) = each((3, 1), (9, 2), (20, 3), (30, 5), (40, 7), (51, 9))
  letters = "ABCDEFGHIJKLMNOPQRSTUVWXYabcdefghijklmnopqrstuvwxyz"[..count]
  puzzle = Puzzle.parse(samples.sealed(["{letters}."]))
  expect Packing.new(puzzle, group.first(count + 1)).word_count == words
  expect Setup(puzzle).search() == locked(count + 1)
}

// The box is given a far cell, which widens every field as a very large piece would.
test "keys of 13 to 24 words, and of the largest size" {
  (far, words) = each((1 << 12, 19), (1 << 40, 75))
  var setup = Setup.parse(samples.sealed(["ABCDEFGHIJKLMNOPQRSTUVWXY."]))
  setup.puzzle.pieces[25].cells.push(Point { x: far, y: far, z: far })
  expect Packing.new(setup.puzzle, setup.cluster).word_count == words
  expect setup.search(99) == locked(26)
}

test "a census that's resumed level after level gets the known count of Klotski" {
  set_time_limit(120s)
  expect Setup.parse(samples.sealed_klotski).search(1 << 30, 2, without_head_start)
    == locked(25_955 * 24 * 24, took_short_cut: true)
}

test "many positions with many slides don't take a search far past its limit" {
  set_time_limit(120s)
  scattered = samples.sealed(["A.B.C", ".D.E.", "F.G.H", ".I.J.", "K.L.M"])
  (drawing, limit) = each((samples.box_of_dice(6, 24), 100_000), (scattered, 20_000))
  expect small_count(Setup.parse(drawing).search(limit)) <= max(2 * limit, 100_000)
}

test "trying the pushes first changes no count of moves, nor whether a single piece comes free" (
  seed: u64,
) {
  var rng = random.new(seed)
  dice = samples.turned_somehow(Puzzle.parse(samples.box_of_dice(3, 1 + rng.below(8))), edit rng)
  for puzzle in [dice, samples.tricky_puzzle(seed), samples.twin_maze(seed)] {
    (setup, tactics) = (Setup(puzzle), Tactics { slides_before_pushes: 0 })
    expect answer_of(setup.search(tactics: tactics)) == answer_of(setup.search())
  }
}

test "a lid is found among hundreds of millions of slides" {
  finding = Setup.parse(samples.box_of_dice(10, 50)).search(max_positions: 1000)
  expect answer_of(finding) == :opens(2, true)
}

// Returns how many positions are up to this many slides from the drawing.
fn positions_within(setup: Setup, slide_count: Size) -> Size {
  packing = Packing.new(setup.puzzle, setup.cluster)
  var reached = Set.of([setup.offsets]), scout = Scout.new(setup.cluster), slides = List<Slide>()
  for _ in 0..slide_count {
    for position in reached.keys() {
      _ = scout.examine(setup.masks, position)
      scout.list(:slides, no_limit, edit slides)
      for slide in slides {
        var offsets = copy position
        packing.with_anchor_still(slide).apply(edit offsets)
        reached.add(offsets)
      }
    }
  }

  reached.size
}

test "a search goes little past the level that has the exit, however the design is turned" (
  seed: u64,
) {
  var rng = random.new(seed)
  dice = Puzzle.parse(samples.box_of_dice(5, 5 + rng.below(11)))
  for design in [dice, samples.twin_maze(seed)] {
    setup = Setup(samples.turned_somehow(design, edit rng))
    pace = samples.random_tactics(edit rng).pace
    finding = setup.search(50_000, 2, Tactics { pace, short_cuts: none })
    :opens(slides, _) = finding.outcome else continue
    round =
      pace.share_count * (pace.finds_per_round + pace.slides_per_count + pace.slides_before_look)
    expect small_count(finding) <= 9 * positions_within(setup, slides.size) + 2 * round
  }
}
