fn at(x: Int, y: Int, z: Int) -> Point { Point { x, y, z } }

test "each letter's cells make a piece, in the order of the letters" {
  expect Puzzle.parse("b.A\nb..\n\n..A\nB..\n").pieces == [
    Piece { letter: 'A', cells: [at(2, 0, 0), at(2, 0, 1)] },
    Piece { letter: 'B', cells: [at(0, 1, 1)] },
    Piece { letter: 'b', cells: [at(0, 0, 0), at(0, 1, 0)] },
  ]
}

test "comments, extra blank lines and the ends of lines make no difference" {
  untidy = "\u{feff}// Two bars\r\n\r\nAB \r\nAB\t\r\n// below a layer\r\n \r\n\r\nA.\r\n.."
  expect Puzzle.parse(untidy) == Puzzle.parse("AB\nAB\n\nA.\n..\n")
}

test "a drawing that could be misread is refused" {
  expect Puzzle.parse("AB\n##") fails :unknown_symbol(2, 1)
  expect Puzzle.parse("A\n B") fails :unknown_symbol(2, 1)
  expect Puzzle.parse("// é\nABé") fails :unknown_symbol(2, 3)
  expect Puzzle.parse("AB\n\nABB") fails :uneven_row(3, 3, 2)
  expect Puzzle.parse("AB\nA") fails :uneven_row(2, 1, 2)
  expect Puzzle.parse("AB\nAB\n\nAB") fails :uneven_layer(4, 1, 2)
  expect Puzzle.parse("AB\n\nAB\nAB") fails :uneven_layer(3, 2, 1)
  expect Puzzle.parse("AB\r\n// within a layer\r\nAB") fails :comment_between_rows(2)
  expect Puzzle.parse(each("", "..", "AA")) fails :too_few_pieces
}

test "a damaged drawing is refused, or has a cell for each letter" (position: u8, symbol: u8) {
  var damaged = copy "AB.\nAAB\n\n.CC\nA.B\n".bytes
  damaged[Int(position) % damaged.size] = symbol
  puzzle = Puzzle.parse(damaged.utf8_lossy()) catch _ { return }
  expect puzzle.pieces.sum(piece => piece.cells.size) == damaged.count(byte => byte.is_letter())
}

test "cells that meet only at an edge aren't connected" {
  pieces = Puzzle.parse("AB\nBA\n\nAA\n.A").pieces
  expect pieces.map(piece => piece.is_connected()) == [true, false]
}

type Line = row | blank | comment

fn drawn(lines: [Line]) -> Text {
  lines
    .map(line => match line {
      :row => "AB\n"
      :blank => " \r\n"
      :comment => "// AB\n"
    })
    .join("")
}

// Returns how many rows each layer has, if comments are passed over.
fn layer_sizes(lines: [Line]) -> List<Int> {
  layers = lines.split_where(line => line == :blank)
  layers.map(layer => layer.count(line => line == :row)).filter(size => size > 0)
}

fn reading(lines: [Line]) -> Text {
  puzzle = Puzzle.parse(drawn(lines)) catch e { return e.message() }
  "{puzzle}"
}

test "a drawing is refused for a comment just when that could be taken to end a layer or not" {
  lines = List.filled_by(each(0..=7), _ => each(Line.all))
  for index, line in lines {
    var ended = copy lines
    ended[index] = :blank
    if line == :comment and layer_sizes(ended) != layer_sizes(lines) {
      expect reading(lines).starts_with("line {index + 1}: a comment")
      return
    }
  }

  expect reading(lines) == reading(lines.map(line => if line == :comment { :blank } else { line }))
}
