import ./model
import ./samples
import ./setup { Setup, locked }

fn Setup.referee(self, terms: Terms = Terms {}) -> Referee {
  Referee.new(@puzzle, @masks, 1, terms)
}

fn with_referee(drawing: Str, scene: fn(Referee)) {
  setup = Setup.parse(drawing)
  scene(setup.referee())
}

const tray = samples.sealed(samples.fifteen_rows)

test "pieces are caged only if none could get out by itself" {
  with_referee(tray, referee => {
    expect referee.find_cage(group.first(16), 16)
      == Cage { piece: 15, positions: big.Integer.from_int(15 * 16) }
    expect referee.find_cage(group.first(16), 15) is none
    expect referee.find_cage(group.first(15), 99) is none
  })

  with_referee(tray.replace("O.Z", "O.."), referee => {
    expect referee.find_cage(group.first(16), 99) is none
  })
}

test "pieces are caged just when the model finds that some one of them traps each other" (
  seed: u64,
) {
  for puzzle in [samples.tricky_puzzle(seed), samples.pinned_blocks(seed)] {
    (setup, pieces) = (Setup(puzzle), model.as_drawn(puzzle))
    cage = setup.referee().find_cage(setup.cluster, 9999)
    expect cage.map(found => (found.piece, small(found.positions))) == model.cage(pieces, 9999)
  }
}

fn small(count: big.Integer) -> Int { count.to_int() else panic("there are few positions") }

// Two cubes are in a hollow of this many cells, in a block that fills a case. With 24, the block
// and the case each have 488 cells.
fn nested_cases(inner: Str, outer: Str, hollow: Size) -> Text {
  wall = "#".repeat(10) + "\n"
  cells = ("AB" + ".".repeat(hollow - 2)).pad_end(36, '=')
  rows = List.filled_by(6, row => "#={cells[6 * row..][..6]}=#\n").join("")
  (slab, solid) = (wall.repeat(10), "#========#\n")
  plain = "{wall}{solid.repeat(8)}{wall}\n"
  "{slab}\n{plain}{wall}{solid}{rows}{solid}{wall}\n{plain.repeat(6)}{slab}"
    .replace("=", inner)
    .replace("#", outer)
}

test "of several cages it names the one with the most wood, and then the first, capitals first" {
  (inner, outer, hollow, limit, named) = each(
    ("y", "X", 23, 999, 'y'),
    ("X", "y", 25, 999, 'y'),
    ("X", "Y", 24, 999, 'X'),
    ("Y", "X", 24, 999, 'X'),
    ("a", "Z", 24, 999, 'Z'),
    ("Z", "a", 24, 999, 'Z'),
    ("X", "y", 25, 511, 'X'),  // A cube has 512 positions alone in the outer case.
  )

  with_referee(nested_cases(inner, outer, hollow), referee => {
    cage = referee.find_cage(0b1111, limit) else panic("both cases are cages")
    expect referee.puzzle.pieces[cage.piece].letter == named
    expect small(cage.positions) == 1 + 2 * (if "{named}" == inner { hollow } else { 512 })
  })
}

// The cube has to go all along a winding passage, which is too far to see at a glance.
test "a cluster that only looks caged is searched to the end, however little work was allowed" {
  (open, wall) = (".".repeat(40), "Z".repeat(39))
  bends = "{open} {wall}. {open} .{wall} ".repeat(15)
  rows = "AZB{wall[2..]} .{wall} {bends} {open} {wall}e"
  setup = Setup.parse(samples.sealed(rows.words().list()).replace("eZ", ".."))
  terms = Terms { max_positions: 99_999, max_work_to_count: each(0, 100_000, no_limit) }
  var referee = setup.referee(terms)
  expect referee.may_have_cage_or_be_knot(setup.cluster, setup.offsets)
  ruling = referee.rule(setup.cluster, setup.offsets, [])
  expect ruling.fate is :splits(_)
  expect ruling == Ruling { fate: fate_of(setup.proved_search(99_999)) }
}

test "pieces are a knot just when the model's locked pairs and threes join them" (
  seed: u64,
  limit: u8,
) {
  (setup, max_positions) = (Setup(samples.mixed_case(seed)), 1 + Int(limit))
  var referee = setup.referee(Terms { max_positions, max_work_to_count: each(0, quick_to_count) })
  knot = referee.find_knot(setup.cluster, max_positions)
  expect knot.map(found => (group.members(found.pair.pieces), small(found.pair.positions)))
    == model.knot(model.as_drawn(setup.puzzle), max_positions)
  expect knot is none or referee.may_have_cage_or_be_knot(setup.cluster, setup.offsets)
}

test "what a referee remembers of its glances changes no later answer, at any limit" (
  seed: u64,
  limit: u8,
) {
  for puzzle in [samples.mixed_case(seed), samples.random_tray(seed)] {
    (setup, max_positions) = (Setup(puzzle), 1 + Int(limit) % 32)
    (fresh, cluster) = (setup.referee(), setup.cluster)
    var used = setup.referee()
    first_answer = used.may_have_cage_or_be_knot(cluster, setup.offsets)
    expect used.may_have_cage_or_be_knot(cluster, setup.offsets) == first_answer
    expect used.find_cage(cluster, max_positions) == fresh.find_cage(cluster, max_positions)
    expect used.find_knot(cluster, max_positions) == fresh.find_knot(cluster, max_positions)
  }
}

// Returns what a new referee glances at, to tell whether the puzzle may have a cage or be a knot.
fn Setup.glances(self, terms: Terms) -> Map<Group, Finding> {
  var referee = @referee(terms)
  _ = referee.may_have_cage_or_be_knot(@cluster, @offsets)
  referee.glances
}

fn positions_in(glances: Map<Group, Finding>) -> Int {
  glances.values().sum(finding => small(finding.positions))
}

// One such piece rules out a cage and a knot, so each glance has that piece or an earlier one.
test "glances end with the first piece that none holds, and cost no more if nothing is counted" (
  seed: u64,
  limit: u8,
) {
  for puzzle in [samples.twin_maze(seed), samples.random_tray(seed), samples.mixed_case(seed)] {
    for max_positions in [1 + Int(limit), no_limit] {
      setup = Setup(puzzle)
      counting = setup.glances(Terms { max_positions })
      judging = setup.glances(Terms { max_positions, max_work_to_count: 0 })
      expect positions_in(judging) <= positions_in(counting)
      for glances in [counting, judging] {
        held = glances.filter((_, finding) => finding.outcome is not :opens(_, _)).keys()
        for piece in group.members(setup.cluster) {
          expect are_in_one(held, group.only(piece))
            or glances.all((glanced, _) => glanced.trailing_zeros() <= piece)
        }
      }
    }
  }
}

// A is locked with the case. B gets out through the slot, alone or with any one other block.
test "once a block is seen to get out, the blocks after it aren't searched alone with the case" {
  setup = Setup.parse(samples.fifteen_blocks)
  var referee = setup.referee(Terms { max_positions: 200, max_work_to_count: 0 })
  expect not referee.may_have_cage_or_be_knot(setup.cluster, setup.offsets)
  expect referee.glances.keys().filter(glanced => glanced.count_ones() == 2) == [pair_of(0, 15)]
}

test "two knots that lie side by side aren't one" {
  knot = samples.knotted(["ABC."])
  other = knot.replace("Z", "Y").replace("z", "y").replace("ABC", "DEF")
  with_referee("{knot}\n{other}", referee => {
    expect referee.find_knot(group.first(10), 99) is none
    expect referee.find_knot(0b10_1000_0111, 99)?.pair.pieces == 0b10_1000_0000
  })
}

test "the pieces outside the cluster aren't in the way" {
  with_referee(samples.sealed(["AB."]), referee => {
    expect referee.search(0b101, 99) == locked(3)
    expect referee.search(0b011, 99).outcome is :opens([], _)
  })
}

test "slides lead back only if they're clear, and end at the drawing" {
  with_referee(samples.sealed(["A.B."]), referee => {
    (origin, slide) = (geometry.origin, Slide { moving: 0b001, axis: :x, distance: 1 })
    expect referee.leads_back(0b111, [origin.moved(:x, 1), origin, origin], [slide])
    expect not referee.leads_back(0b111, [origin.moved(:x, 1), origin, origin], [])
    (past_b, jump) = ([origin.moved(:x, 3), origin, origin], Slide { ..slide, distance: 3 })
    expect not referee.leads_back(0b111, past_b, [jump])
    expect referee.leads_back(0b101, past_b, [jump])
  })
}

// The claims would allow a referee that refused everything.
test "true answers from a short cut are confirmed" {
  with_referee(samples.latch, referee => {
    finding = Finding { ..referee.search(0b11, 99), took_short_cut: true }
    expect finding.outcome is :opens([_], _) and referee.confirm_fewest(finding, 2) == finding
    expect referee.confirm_fewest(finding, 1).outcome == :cut_short(:positions)
  })

  // Each cube could get out by itself, but the bar, A, is too wide to, and can't leave the hole.
  with_referee(samples.sealed(["AA", "BC"]).replace("ZZZZ\nZAAZ", "Z.ZZ\nZAAZ"), referee => {
    expect referee.find_cage(0b1111, 99) is none
    finding = locked(1, took_short_cut: true)
    expect referee.confirm_locked(finding, 0b1111, [], [], 1) == finding
    expect referee.search(0b1111, 1).outcome == :locked
  })
}
