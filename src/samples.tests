// Puzzles that several modules' tests share.
import big
import random
import ./geometry { Axis, Bounds, Point }
import ./puzzle { Piece, Puzzle }
import ./rounds { Pace }
import ./search { Tactics }
import ./setup { Setup, small_count }
import ./short_cuts { Timing }

pub const latch: Str = embed "../examples/latch.txt"
pub const level_seven_burr: Str = embed "../examples/burr.txt"
pub const many_fits_burr: Str = embed "../examples/many-fits.txt"
pub const five_cubes: Str = embed "../examples/five-cubes.txt"
pub const sealed_klotski: Str = embed "../examples/sealed-klotski.txt"
pub const slotted_klotski: Str = embed "../slow/klotski.txt"

// These have 18 pieces each.
pub const big_burr_1: Str = embed "../slow/burrs/1.txt"
pub const big_burr_3: Str = embed "../slow/burrs/3.txt"
pub const big_burr_4: Str = embed "../slow/burrs/4.txt"

pub const soma = "VZT\nZZP\nZPP\n\nVTT\nVBB\nAAP\n\nLLT\nLAB\nLAB\n"

// The rows of the 15-puzzle, for `sealed`, `plugged` or `knotted`.
pub const fifteen_rows: [Str; 4] = ["ABCD", "EFGH", "IJKL", "MNO."]

// Scatters the cells of two to four pieces over a small box. The pieces needn't be connected, so
// they often interlock. The box's size and fullness vary, to give both loose and tight designs.
pub fn random_puzzle(seed: u64) -> Puzzle {
  var rng = random.new(seed)
  size = Point { x: 3 + rng.below(2), y: 3 + rng.below(2), z: 3 + rng.below(2) }
  var cells = List.filled_by(size.x * size.y * size.z, i => {
    Point { x: i % size.x, y: i / size.x % size.y, z: i / size.x / size.y }
  })

  rng.shuffle(edit cells)
  cells.truncate(cells.size * (40 + rng.below(35)) / 100)
  var pieces = List<Piece>()
  for letter in "ABCD".char_list()[..2 + rng.below(3)] {
    pieces.push(Piece { letter, cells: cells.split_off(cells.size - 1) })
  }

  for cell in cells { pieces[rng.below(pieces.size)].cells.push(cell) }
  Puzzle { pieces }
}

// Most random puzzles fall apart at once or can't move at all. This one is bred from such a puzzle,
// by changing one cell at a time and keeping the changes that don't make it easier.
pub fn tricky_puzzle(seed: u64) -> Puzzle {
  var rng = random.new(seed), best = random_puzzle(seed), best_score = 0
  taste = if rng.below(3) == 0 { roomy_and_locked } else { slow_or_roomy }
  for _ in 0..150 {
    var changed = copy best
    cell = Point { x: rng.below(4), y: rng.below(4), z: rng.below(4) }
    for edit piece in changed.pieces { piece.cells.retain(other => other != cell) }
    if rng.below(5) < 2 {
      changed.pieces[rng.below(changed.pieces.size)].cells.push(cell)
    }

    if changed.pieces.any(piece => piece.cells.is_empty()) { continue }
    score = difficulty(changed, 200, taste)
    if score >= best_score { (best, best_score) = (changed, score) }
  }

  best
}

// What a puzzle scores for each slide to its exit, and for each position if it opens or is locked.
data Taste { slide: Int = 0, open_position: Int = 0, locked_position: Int = 0 }

const roomy_and_locked = Taste { locked_position: 1 }
const slow_to_open = Taste { slide: 1 }
const slow_or_roomy = Taste { slide: 20, open_position: 1, locked_position: 1 }

fn difficulty(puzzle: Puzzle, max_positions: Int, taste: Taste) -> Int {
  finding = Setup(puzzle).proved_search(max_positions)
  match finding.outcome {
    :opens(slides, _) => taste.slide * slides.size + taste.open_position * small_count(finding)
    :locked => taste.locked_position * small_count(finding)
    :cut_short(_) => 0
  }
}

// A hollow that starts at the origin, and the walls around it, each in a drawing's order.
data Case { hollow: List<Point>, walls: List<Point> }

fn hollow_case(size: Point) -> Case {
  outer = Bounds { low: Point { x: -1, y: -1, z: -1 }, high: size }
  inner = Bounds { low: geometry.origin, high: size.plus(outer.low) }
  Case { hollow: inner.cells(), walls: outer.cells().filter(cell => not inner.has(cell)) }
}

// Drops cubes and dominoes, many of them alike, into a case. It may have a hole in its side.
pub fn random_tray(seed: u64) -> Puzzle {
  var rng = random.new(seed)
  size = Point { x: 2 + rng.below(3), y: 2 + rng.below(2), z: 1 + rng.below(3) / 2 }
  empty = hollow_case(size)
  var hollow = Set.of(empty.hollow), case = copy empty.walls

  // A ledge by the hole keeps pieces from starting in line with it.
  if rng.below(2) == 0 {
    case.retain(cell => cell != Point { x: -1, y: 0, z: 0 })
    for x in 0..size.x { hollow.swap_remove(Point { x, y: 0, z: 0 }) }
    case.push(Point { x: 1, y: 0, z: 0 })
    for x in 2..size.x { hollow.add(Point { x, y: 0, z: 0 }) }
  }

  var shapes: List<List<Point>> = [case]
  for _ in 0..2 + rng.below(7) {
    if hollow.is_empty() { break }
    first = hollow.keys()[rng.below(hollow.size)]
    var cells: List<Point> = [first]
    second = first.moved(Axis.all[rng.below(2)], 1)
    if rng.below(2) == 0 and hollow.has(second) { cells.push(second) }
    for cell in cells { hollow.swap_remove(cell) }
    shapes.push(cells)
  }

  rng.shuffle(edit shapes)
  lettered(shapes)
}

// The shapes that a maze is filled with. The last is in two parts, so that others can hook into it.
const maze_shapes: List<List<(Int, Int, Int)>> = [
  [(0, 0, 0)],
  [(0, 0, 0), (0, 0, 1)],
  [(0, 0, 0), (1, 0, 0)],
  [(0, 0, 0), (0, 1, 0)],
  [(0, 0, 0), (1, 0, 0), (0, 1, 0)],
  [(0, 0, 0), (2, 0, 0)],
]

// Puts several pieces of two shapes in a case with pillars, and opens a window in a wall. Whether
// any can reach the window, and fits through it, depends on the others.
fn random_maze(edit rng: random.Rng) -> Puzzle {
  size = Point { x: 3 + rng.below(2), y: 2 + rng.below(2), z: 1 + rng.below(2) }
  window = Point { x: rng.below(size.x), y: -1, z: 0 }
  empty = hollow_case(size)
  var hollow = Set<Point>(), case = empty.walls.filter(cell => cell != window)
  for cell in empty.hollow {
    if rng.below(8) != 0 { hollow.add(cell) } else { case.push(cell) }
  }

  kinds = [maze_shapes[rng.below(maze_shapes.size)], maze_shapes[rng.below(maze_shapes.size)]]
  var shapes: List<List<Point>> = [case]
  spare = 1 + rng.below(5)
  for _ in 0..30 {
    if hollow.size <= spare or shapes.size == 8 { break }
    corner = hollow.keys()[rng.below(hollow.size)]
    cells = kinds[rng.below(2)].map(((x, y, z)) => corner.plus(Point { x, y, z }))
    is_in_line = cells.size == 1 and corner.x == window.x and corner.z == window.z
    if is_in_line or not cells.all(cell => hollow.has(cell)) { continue }
    for cell in cells { hollow.swap_remove(cell) }
    shapes.push(cells)
  }

  if shapes.size == 1 { shapes.push([window]) }
  rng.shuffle(edit shapes)
  lettered(shapes)
}

// Most random mazes fall apart at once or can hardly move, so this is the hardest of several.
pub fn twin_maze(seed: u64) -> Puzzle {
  var rng = random.new(seed), best = random_maze(edit rng), best_score = 0
  taste = if rng.below(2) == 0 { roomy_and_locked } else { slow_to_open }
  for _ in 0..30 {
    maze = random_maze(edit rng)
    score = difficulty(maze, 600, taste)
    if score > best_score { (best, best_score) = (maze, score) }
  }

  best
}

// One piece has a pin against most faces of some blocks, which may be larger or smaller than it is.
pub fn pinned_blocks(seed: u64) -> Puzzle {
  var rng = random.new(seed), shapes = List<List<Point>>(), pins = List<Point>()
  for block in 0..1 + rng.below(3) {
    (corner, side) = (Point { x: 6 * block, y: 0, z: 0 }, 1 + rng.below(3))
    shapes.push(List.filled_by(side * side * side, i => {
      corner.plus(Point { x: i % side, y: i / side % side, z: i / side / side })
    }))

    for axis in Axis.all {
      pins.push(corner.moved(axis, -1))
      if rng.below(12) != 0 { pins.push(corner.moved(axis, side)) }
    }
  }

  shapes.push(pins)
  rng.shuffle(edit shapes)
  lettered(shapes)
}

fn lettered(shapes: [List<Point>]) -> Puzzle {
  Puzzle {
    pieces: List.filled_by(shapes.size, i => Piece { letter: Char(u8('A' + i)), cells: shapes[i] }),
  }
}

pub fn random_tactics(edit rng: random.Rng) -> Tactics {
  pace = Pace {
    share_count: 1 + rng.below(5),
    positions_per_round: 1 + rng.below(60),
    finds_per_round: 1 + rng.below(120),
    slides_per_count: 1 + rng.below(20),
    slides_before_look: rng.below(12),
    crowded_slides: 11 + rng.below(12),
    least_ceiling: rng.below(50),
  }

  timing = Timing {
    positions_before_census: rng.below(20),
    census_head_start: rng.below(3) * 100,
    positions_before_classes: rng.below(20),
    is_eager_for_classes: rng.below(4) != 0,
  }

  Tactics { pace, short_cuts: timing }
}

pub fn factorial(n: Int) -> big.Integer {
  if n == 0 { big.Integer.from_int(1) } else { factorial(n - 1).mul_int(n) }
}

// Puts a floor, a lid and four walls, all of piece Z, around one layer.
pub fn sealed(rows: [Str]) -> Text {
  wall = "Z".repeat(rows[0].size + 2) + "\n"
  slab = wall.repeat(rows.size + 2)
  "{slab}\n{wall}{rows.map(row => "Z{row}Z\n").join("")}{wall}\n{slab}"
}

// The case, Z, has a way out at each front corner, which any cube could take by itself. But plugs,
// y and z, are fixed in them, so the pieces move as in a sealed tray, and it takes three to trap
// one.
pub fn plugged(rows: [Str]) -> Text {
  between = "Z".repeat(rows[0].size - 4)
  drawing = sealed("{rows.join(" ")} zZ{between}Zy zz{between}yy".words().list())
  drawing.replace("yyZ\nZZZ{between}Z", "yyZ\nZZ.{between}.")
}

// With one plug made part of the case, each tile is locked with the case and the other plug.
pub fn knotted(rows: [Str]) -> Text { plugged(rows).replace("y", "Z") }

// A sealed tray that's eight cells each way inside. The rows that aren't given are empty.
pub fn tray_of_eight(rows: [Str]) -> Text {
  sealed(List.filled_by(8, row => rows.get(row) else "........"))
}

pub fn sliding_tiles(width: Size, depth: Size, scale: Size) -> Puzzle {
  tiles = "ABCDEFGHIJKLMNOPQRSTUVWXYabcdefghijklmnopqrstuvwxyz"[..width * depth - 1] + "."
  rows = List.filled_by(depth, row => tiles[row * width..][..width])
  Puzzle.parse(enlarged(sealed(rows), scale))
}

// The 15-puzzle, A to O, is sunk into a cube of this many cells a side, in a case that's one thick.
pub fn tiles_on_block(side: Size) -> Text {
  wall = "Z".repeat(side + 2) + "\n"
  plain_row = "Z{"z".repeat(side)}Z\n"
  tile_rows = fifteen_rows.map(row => "Z{row}{"z".repeat(side - 4)}Z\n")
  slab = wall.repeat(side + 2)
  plain_layer = "{wall}{plain_row.repeat(side)}{wall}\n"
  top_layer = "{wall}{tile_rows.join("")}{plain_row.repeat(side - 4)}{wall}\n"
  "{slab}\n{plain_layer.repeat(side - 1)}{top_layer}{slab}"
}

// Draws each cell as a cube of this many cells a side.
pub fn enlarged(drawing: Str, scale: Size) -> Text {
  var layers = List<Text>()
  for layer in drawing.split_text("\n\n") {
    rows = layer.lines().map(row => row.char_list().map(cell => "{cell}".repeat(scale)).join(""))
    layers.grow_by(scale, rows.map(row => "{row}\n".repeat(scale)).join(""))
  }

  layers.join("\n")
}

// A tray that's small enough to search at many limits.
pub const small_slotted_tray = slotted_tray(["BAC", "DEF", ".G."], "ZZ.")

// These are Klotski with some of its blocks cut in two, and have thousands of fits.
pub const cut_klotski = slotted_tray(["ABBC", "ABBC", "DEKF", "LGHM", "I..J"], "Z..Z")
pub const fifteen_blocks = slotted_tray(["ABBC", "NBBO", "DEKF", "LGHM", "I..J"], "Z..Z")

// The low block, X, has to get to the slot, and takes along a core that can never leave it. So a
// group comes free, but no single piece does. It's drawn three times the size, to make room.
pub fn cored_block() -> Puzzle {
  slab = "ZZZZ\n".repeat(4)
  small = Puzzle.parse("{slab}\nZZZZ\nZXAZ\nZB.Z\nZZ.Z\n\nZZZZ\nZ.AZ\nZB.Z\nZZZZ\n\n{slab}")
  var shapes = small.pieces.map(piece => piece.cells.flat_map(cell => {
    List.filled_by(27, i => Point {
      x: 3 * cell.x + i % 3,
      y: 3 * cell.y + i / 3 % 3,
      z: 3 * cell.z + i / 9,
    })
  }))

  core = shapes[2].remove(13)
  shapes.push([core])
  lettered(shapes)
}

// Cuts a small box into two to five pieces, which needn't be connected. Some cells may be left
// empty, and those in the middle are hidden. Many such boxes are symmetric, or have like pieces.
pub fn cut_box(seed: u64) -> Puzzle {
  var rng = random.new(seed), shapes = List<List<Point>>()
  is_cased = rng.below(2) == 0
  empty = hollow_case(Point { x: 2 + rng.below(3), y: 1 + rng.below(3), z: 1 + rng.below(2) })
  var hollow = copy empty.hollow
  if is_cased {
    shapes.push(empty.walls)

    // A piece that's taken from the wall may be like one that's hidden, and may be left out.
    if rng.below(2) == 0 {
      plug = shapes[0].remove(rng.below(shapes[0].size))
      if rng.below(3) != 0 { shapes.push([plug]) }
    }
  }

  (loose, size) = (shapes.size, if is_cased { 1 + rng.below(3) } else { 2 + rng.below(4) })
  rng.shuffle(edit hollow)
  while shapes.size < loose + size and hollow.pop() is some(cell) { shapes.push([cell]) }
  if rng.below(2) == 0 { hollow.truncate(rng.below(hollow.size + 1)) }
  for _ in 0..1 + rng.below(3) {
    for cell in hollow.take() {
      start = loose + rng.below(shapes.size - loose)
      if rng.below(8) == 0 or cell.neighbors().any(next => shapes[start].has(next)) {
        shapes[start].push(cell)
      } else {
        hollow.push(cell)
      }
    }
  }

  if not is_cased and rng.below(2) == 0 { shapes[0].extend(hollow) }
  lettered(shapes)
}

// Two cuts of a cube that's two cells a side, which stand side by side. The second is the first
// again, or its mirror image, so there are often left- and right-handed pieces of one shape.
pub fn twin_cubes(seed: u64) -> Puzzle {
  var rng = random.new(seed)
  var cells = Bounds { low: geometry.origin, high: Point { x: 1, y: 1, z: 1 } }.cells()
  rng.shuffle(edit cells)
  size = 4 + rng.below(2)
  var first: List<List<Point>> = [copy cells[..size]]
  if rng.below(4) != 0 { first.push(copy cells[size..8 - rng.below(4) / 3]) }

  (is_mirrored, is_rolled) = (rng.below(4) != 0, rng.below(3) == 0)
  second = first.map(shape => shape.map(cell => {
    x = if is_mirrored { 3 - cell.x } else { 2 + cell.x }
    if is_rolled { Point { x, y: cell.z, z: 1 - cell.y } } else { Point { ..cell, x } }
  }))

  var shapes = first + second
  rng.shuffle(edit shapes)
  lettered(shapes)
}

// Puts blocks that are two cells high in a case. B is only one high, and so fits through a slot in
// the front wall, which `front` draws.
pub fn slotted_tray(rows: [Str], front: Str) -> Text {
  [slab, walled, _] =
    sealed(rows).split_text("\n\n").map(layer => "{layer}") else panic("it has three layers")
  "{slab}\n\n{walled[..walled.size - front.size - 1]}{front}Z\n\n{walled.replace("B", ".")}\n\n{slab}\n"
}

// Dice fill the right of a square box, Z. Its lid, Y, has to slide forward before it lifts off.
pub fn box_of_dice(width: Size, count: Size) -> Text {
  dice = "abcdefghijklmnopqrstuvwxyzABCDEFGHIJKLMNOPQRSTUVWX"[..count].pad_end(width * width, '.')
  rows = List.filled_by(width, y => {
    "Z{List.filled_by(width, x => dice[(width - 1 - x) * width + y..][..1]).join("")}Z\n"
  })

  (wall, air) = ("Z".repeat(width + 2) + "\n", ".".repeat(width + 2) + "\n")
  lid = "Z{"Y".repeat(width)}Z\n".repeat(width) + "Z{".".repeat(width)}Z\n"
  layers = [
    wall.repeat(width + 3),
    "{wall}{rows.join("")}{wall}{wall}",
    "{wall}{lid}{wall}",
    "{wall}{wall}{air.repeat(width + 1)}",
  ]

  layers.join("\n")
}

// Returns the puzzle turned or reflected in one of the 48 ways.
pub fn turned_somehow(puzzle: Puzzle, edit rng: random.Rng) -> Puzzle {
  var axes = copy Axis.all
  rng.shuffle(edit axes)
  signs = List.filled_by(3, _ => 1 - 2 * rng.below(2))
  pieces = puzzle.pieces.map(piece => Piece {
    ..piece,
    cells: piece.cells.map(cell => Point {
      x: signs[0] * cell.along(axes[0]),
      y: signs[1] * cell.along(axes[1]),
      z: signs[2] * cell.along(axes[2]),
    }),
  })

  Puzzle { pieces }
}

// A few cubes are loose in a case that's made of two or three pieces, whose cells are mixed up. So
// it often takes several pieces to trap a cube. The case may have holes.
pub fn mixed_case(seed: u64) -> Puzzle {
  var rng = random.new(seed), walls = List.filled(2 + rng.below(3) / 2, List<Point>())
  empty = hollow_case(Point { x: 2 + rng.below(2), y: 2, z: 1 })
  var case = copy empty.walls, spots = copy empty.hollow
  rng.shuffle(edit case)
  case.truncate(case.size - rng.below(4) / 2)
  for index, cell in case { walls[index % walls.size].push(cell) }
  rng.shuffle(edit spots)
  var shapes = walls + spots[..2 + rng.below(2)].map(cell => List.filled(1, cell))
  rng.shuffle(edit shapes)
  lettered(shapes)
}
