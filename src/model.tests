// A slow and plain version of the rules, which moves cells one at a time and tries every subset of
// the pieces. It calls none of the program's code.
import ./geometry { Point }
import ./puzzle { Puzzle }

pub type Cell = (Int, Int, Int)

// The cells that each piece fills.
pub type Position = List<List<Cell>>

// Two clusters that are apart by this much can't meet again, in any puzzle that the tests model.
const far = 24

pub fn position(puzzle: Puzzle, offsets: [Point]) -> Position {
  List.filled_by(puzzle.pieces.size, i => {
    by = offsets[i]
    puzzle.pieces[i].cells.map(cell => (cell.x + by.x, cell.y + by.y, cell.z + by.z))
  })
}

pub fn as_drawn(puzzle: Puzzle) -> Position {
  puzzle.pieces.map(piece => piece.cells.map(cell => (cell.x, cell.y, cell.z)))
}

fn is_in(subset: u64, piece: Int) -> Bool { (subset >> piece) & 1 == 1 }

fn shifted(cell: Cell, way: Cell, times: Int) -> Cell {
  (cell.0 + way.0 * times, cell.1 + way.1 * times, cell.2 + way.2 * times)
}

// Returns how far a subset of the pieces can slide, or none if nothing ever stops it.
pub fn reach(pieces: Position, subset: u64, way: Cell) -> Int? {
  var moving = List<Cell>(), still = Set<Cell>()
  for piece, cells in pieces {
    if is_in(subset, piece) { moving.extend(cells) } else { still.extend(cells) }
  }

  for distance in 1..=far {
    if moving.any(cell => still.has(shifted(cell, way, distance))) { return distance - 1 }
  }

  none
}

const ways: List<Cell> = [(1, 0, 0), (-1, 0, 0), (0, 1, 0), (0, -1, 0), (0, 0, 1), (0, 0, -1)]

// The count of moves includes the one that frees something.
pub type Answer = opens(moves: Int, frees_one_piece: Bool) | locked(positions: Int)

// The first piece is held still, and any subset of the others may slide.
pub fn answer(start: Position) -> Answer {
  var seen = Set.of([start]), level: List<Position> = [start], moves = 1
  while not level.is_empty() {
    var next = List<Position>(), freed_counts = List<Int>()
    for pieces in level {
      for bits in 2..1 << start.size by 2 {
        subset = u64(bits)
        for way in ways {
          limit = reach(pieces, subset, way) else {
            freed_counts.push(subset.count_ones())
            continue
          }

          for distance in 1..=limit {
            after = List.filled_by(pieces.size, i => {
              pieces[i].map(cell => shifted(cell, way, if is_in(subset, i) { distance } else { 0 }))
            })

            if seen.add(after) { next.push(after) }
          }
        }
      }
    }

    if not freed_counts.is_empty() {
      return :opens(moves, freed_counts.has(1) or freed_counts.has(start.size - 1))
    }

    level = next
    moves += 1
  }

  :locked(seen.size)
}

// Says whether slides can part every piece from every other. It doesn't split anything off. It
// asks instead whether every subset of two or more pieces, as drawn, can free something, since a
// subset that can't keeps the whole together, and otherwise each split leaves parts that can.
pub fn comes_apart(start: Position) -> Bool {
  for bits in 1..1 << start.size {
    var subset = Position()
    for piece, cells in start {
      if is_in(u64(bits), piece) { subset.push(cells) }
    }

    if subset.size > 1 and answer(subset) is :locked(_) { return false }
  }

  true
}

// Returns the piece that's named as trapping all the others, and the sum of the positions that they
// have alone with it. A pair that has more positions than the limit shows nothing.
pub fn cage(pieces: Position, limit: Int) -> (Int, Int)? {
  var best: (Int, Int)? = none
  for index, cells in pieces {
    counts = pieces.filter_map(other => {
      if other != cells and answer([cells, other]) is :locked(count) and count <= limit {
        some(count)
      } else {
        none
      }
    })

    has_most_wood = best is not some((earlier, _)) or cells.size > pieces[earlier].size
    if counts.size == pieces.size - 1 and has_most_wood { best = (index, counts.sum()) }
  }

  best
}

// A tray is full of tiles but for one gap, and only the low one fits through a slot at the front.
// The others can stand for each other, so this follows just those two cells. Returns the move on
// which the low tile first comes free.
pub fn moves_to_slot(width: Int, depth: Int, slot: Int, low: (Int, Int), gap: (Int, Int)) -> Int {
  mouth = (slot, depth - 1)
  var level = Set.of([(low, gap)]), moves = 1
  while not level.any(
    ((tile, hole)) => tile == mouth or (tile == (slot, depth - 2) and hole == mouth)
  ) {
    var next = Set<((Int, Int), (Int, Int))>()
    for (start_tile, start_hole) in level {
      for (x, y, _) in ways[..4] {
        var tile = start_tile, hole = start_hole
        while 0 <= hole.0 + x < width and 0 <= hole.1 + y < depth {
          behind = (hole.0 + x, hole.1 + y)
          if tile == behind { tile = hole }
          hole = behind
          next.add((tile, hole))
        }
      }
    }

    level = next
    moves += 1
  }

  moves
}

// If the locked pairs, and the locked threes that have such a pair, join all the pieces, this
// returns the first locked pair and its positions. More positions than the limit show nothing.
pub fn knot(pieces: Position, limit: Int) -> (List<Int>, Int)? {
  var first: (List<Int>, Int)? = none, locked = Set<List<Int>>()
  for a in 0..pieces.size {
    for b in a + 1..pieces.size {
      :locked(count) = answer([pieces[a], pieces[b]]) else continue
      if count > limit { continue }
      if first is none { first = ([a, b], count) }
      locked.add([a, b])
      for c in 0..pieces.size {
        three = [a, b, c].sorted()
        if c == a or c == b or locked.has(three) { continue }
        if answer(three.map(piece => pieces[piece])) is :locked(more) and more <= limit {
          locked.add(three)
        }
      }
    }
  }

  var joined = Set.of([0])
  for _ in pieces {
    for part in locked {
      if part.any(piece => joined.has(piece)) { joined.extend(part) }
    }
  }

  if joined.size == pieces.size { first } else { none }
}
