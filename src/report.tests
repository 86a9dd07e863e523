import ./model
import ./samples

fn report_on(drawing: Str, has_pictures: Bool = false, max_positions: Int = 9999) -> Text {
  puzzle = Puzzle.parse(drawing)
  var printed = List<u8>()
  write(puzzle, solver.solve(puzzle, max_positions), has_pictures, text => printed.extend(text))
  printed.utf8_lossy()
}

test "a puzzle that comes apart" {
  expect report_on(samples.latch, has_pictures: true) == """
    2 pieces, 4 wide, 3 deep and 3 high.
    It comes apart, so it can be assembled.
    The first piece, B, comes free on move 2. Nothing can come free sooner.
    This plan takes 2 moves in all (2).
    Searched 2 positions.

    Disassembly
       1. Slide B right 1.
       2. Slide B forward 2, to free it from A.

    Assembly
    Each drawing shows the step's result from above, with the back row first and layer 1 lowest.

       1. Slide B back 2, to join it to A.
          layer 1  layer 2  layer 3
          AAAA     AAAA     AAAA
          AAAA     A.BA     AAAA
          AAAA     AA.A     AAAA

       2. Slide B left 1.
          layer 1  layer 2  layer 3
          AAAA     AAAA     AAAA
          AAAA     AB.A     AAAA
          AAAA     AA.A     AAAA

    """
}

test "a locked puzzle has no assembly, and shows the part that's locked" {
  expect report_on(samples.sealed(["A."]) + "\nBB..\n....\n....", has_pictures: true) == """
    3 pieces, 4 wide, 3 deep and 4 high.
    It is locked against straight slides of one group at a time. Twisting isn't searched.
    The first piece, B, comes free on move 1. Nothing can come free sooner.
    Searched 3 positions.

    Disassembly, as far as it goes
       1. Slide B up 1, to free it from A+Z.

    A+Z can reach 2 positions, and none frees anything.
          layer 1  layer 2  layer 3
          ZZZZ     ZZZZ     ZZZZ
          ZZZZ     ZA.Z     ZZZZ
          ZZZZ     ZZZZ     ZZZZ

    """

  expect report_on(samples.sealed(["A"])).ends_with("\nNothing in A+Z can slide.\n")
}

test "a search that was cut short isn't called locked" {
  expect report_on(samples.sealed(["A.."]), max_positions: 2) == """
    2 pieces, 5 wide, 3 deep and 3 high.
    Undecided: the search reached its limit of positions.
    Searched 3 positions.

    The search of A+Z was cut short, with nothing free yet.

    """

  expect report_on(samples.sealed(["A."]), max_positions: 1)
    .ends_with("\nThe search of A+Z was cut short, with nothing free yet.\n")
}

test "a group that comes free first is told apart from a piece" {
  second_latch = samples.latch.cut('\n').1?.replace("A", "C").replace("B", "D") else ""
  expect report_on("{samples.latch}\n{second_latch}").lines()[2..5] == [
    "The first group, C+D, comes free on move 1. Nothing can come free sooner.",
    "In this plan the first piece, D, comes free on move 3.",
    "This plan takes 5 moves in all (1.2.2).",
  ]
}

test "the burr takes as many moves as the model says" {
  puzzle = Puzzle.parse(samples.level_seven_burr)
  start = model.as_drawn(puzzle)
  expect model.answer(start) == :opens(7, true)
  expect report_on(samples.level_seven_burr).contains("The first piece, A, comes free on move 7.")
}

test position_count {
  big.Integer.from_int(1)                            => "1 position"
  big.Integer.from_int(999)                          => "999 positions"
  big.Integer.from_int(1000)                         => "1,000 positions"
  big.Integer.from_int(Int.max_value())              => "9,223,372,036,854,775,807 positions"
  big.Integer.from_int(Int.max_value()).add_int(200) => "9,223,372,036,854,776,007 positions"
}

const ways = Map.of_pairs([
  ("right", (1, 0, 0)),
  ("left", (-1, 0, 0)),
  ("forward", (0, 1, 0)),
  ("back", (0, -1, 0)),
  ("up", (0, 0, 1)),
  ("down", (0, 0, -1)),
])

type Bench = Map<Text, List<model.Cell>>

fn drawn_cells(puzzle: Puzzle) -> Bench {
  Map.of(
    puzzle.pieces,
    piece => ("{piece.letter}", piece.cells.map(cell => (cell.x, cell.y, cell.z))),
  )
}

// Does as one line of a report says, a cell at a time, and expects nothing to be in the way.
// `clusters` has the letters of the pieces that are together.
fn follow(line: Str, edit cells: Bench, edit clusters: List<List<Text>>) {
  words = line.trim_chars(".").words().map(word => word.trim_chars(","))
  [_, "Slide", names, way, length, ..] = words else panic("this isn't a step")
  moving = names.split('+').map(name => "{name}")
  named = words[words.size - 1].split('+').map(name => "{name}")
  if line.contains("to join it to") { regroup([moving, named], [moving + named], edit clusters) }
  cluster = clusters.first_where(letters => letters.has(moving[0])) else panic("it's in no cluster")
  expect moving.all(name => cluster.has(name))
  still = Set.of(cluster.filter(name => not moving.has(name)).flat_map(name => cells[name]))
  (x, y, z) = ways[way]
  for _ in 0..(length.to_int() else panic("this isn't a distance")) {
    for name in moving {
      cells[name] = cells[name].map(cell => (cell.0 + x, cell.1 + y, cell.2 + z))
      expect not cells[name].any(cell => still.has(cell))
    }
  }

  if line.contains("to free it from") { regroup([moving + named], [moving, named], edit clusters) }
}

fn regroup(before: [List<Text>], after: [List<Text>], edit clusters: List<List<Text>>) {
  for letters in before {
    clusters.remove(clusters.find(letters.sorted()) else panic("they aren't a cluster"))
  }

  for letters in after { clusters.push(letters.sorted()) }
}

test "following the printed steps takes the drawing apart, and then builds it again" (seed: u64) {
  for puzzle in [
    samples.tricky_puzzle(seed),
    samples.twin_maze(seed),
    Puzzle.parse(samples.level_seven_burr),
  ] {
    solution = solver.solve(puzzle, 9999)
    if solution.verdict() != :comes_apart { continue }
    var printed = List<u8>()
    write(puzzle, solution, false, text => printed.extend(text))
    [_, disassembly, assembly] = printed.utf8_lossy().split_text("\n\n").map(part => "{part}")
      else panic("a report has three parts")

    letters = puzzle.pieces.map(piece => "{piece.letter}")
    drawn = drawn_cells(puzzle)
    var cells = copy drawn, clusters: List<List<Text>> = [letters]
    for line in disassembly.lines()[1..] {
      if line != carry_line { follow(line, edit cells, edit clusters) }
    }

    expect clusters.size == letters.size
    for line in assembly.lines()[1..] { follow(line, edit cells, edit clusters) }
    expect clusters == [letters] and cells == drawn
  }
}

const carry_line = "Carry each freed piece or group away before the next step."

// Unless the report says otherwise, a freed piece stays where its step left it, and is in the way.
test "a reader who does only what the disassembly says never hits a piece" (seed: u64) {
  for puzzle in [samples.random_puzzle(seed), samples.random_tray(seed), samples.twin_maze(seed)] {
    parts = report_on(picture.as_input(puzzle)).split_text("\n\n").map(part => "{part}")
    disassembly = parts.first_where(part => part.starts_with("Disassembly")) else continue
    is_told = disassembly.lines()[1] == carry_line
    steps = disassembly.lines()[1 + Int(is_told)..]
    var cells = drawn_cells(puzzle), clusters: List<List<Text>> = [cells.keys()]
    for line in steps {
      follow(line, edit cells, edit clusters)
      filled = cells.values().flat_map(piece => piece)
      expect is_told or Set.of(filled).size == filled.size
    }

    expect is_told == steps[..steps.size - 1].any(line => line.contains("to free it"))
  }
}

test "fits are listed by level, then locked and undecided, with commas in their counts" {
  others: List<Grade> = [:undecided, :level(10), :locked, :level(9)]
  tally = Tally { drawn: :level(10), others: others + List.filled(1200, Grade.level(11)) }
  expect on_fits(Puzzle.parse("AB"), tally, true) == """
    2 pieces, 2 wide, 1 deep and 1 high.
    Found 1,205 fits, and stopped.
    Level 9: 1
    Level 10: 2 (includes the drawn fit)
    Level 11: 1,200
    Locked against straight slides of one group at a time (twisting isn't searched): 1
    Undecided: 1
    Another fit is easier than the drawn one.

    """
}
