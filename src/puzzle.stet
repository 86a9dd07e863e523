// A puzzle, and the reading of one from its drawing.
import ./geometry { Bounds, Point }
import ./group { Group }

// The cells are where the piece sits in the finished object.
pub data Piece { letter: Char, cells: List<Point> }

// There's a piece for each letter at most, so a set of them fits in a word.
pub const max_pieces = 52

// The pieces are in the order of their letters, and other modules refer to them by position.
pub data Puzzle { pieces: List<Piece> }

pub fn Puzzle.from_letters(cells_by_letter: Map<Char, List<Point>>) -> Puzzle {
  pieces = cells_by_letter.map((letter, cells) => Piece { letter, cells })
  Puzzle { pieces: pieces.sorted_by(piece => piece.letter) }
}

// Lines and columns count from 1.
pub type DrawingError =
  | unknown_symbol(line: Int, column: Int)
  | uneven_row(line: Int, width: Int, expected: Int)
  | uneven_layer(line: Int, rows: Int, expected: Int)
  | comment_between_rows(line: Int)
  | too_few_pieces

pub fn DrawingError.message(self) -> Text {
  match self {
    :unknown_symbol(line, column) =>
      "line {line}, column {column}: expected a letter from A to Z or a to z, or a period"
    :uneven_row(line, width, expected) =>
      "line {line}: this row has {width.with_noun("cell")}, but the first has {expected}"
    :uneven_layer(line, rows, expected) =>
      "line {line}: this layer has {rows.with_noun("row")}, but the first has {expected}"
    :comment_between_rows(line) =>
      "line {line}: a comment can't be between two rows. Layers are parted by a blank line"
    :too_few_pieces => "a puzzle needs at least two pieces"
  }
}

type Row { line: Int, symbols: Str }

// Reads layers from the bottom up, with a blank line between them. A letter is a cell of that
// piece, a period is empty, and a line that starts with // is a comment.
pub fn Puzzle.parse(drawing: Str) -> Puzzle {
  layers = split_layers(drawing)
  var cells_by_letter = Map<Char, List<Point>>()
  for z, layer in layers {
    for y, row in layer {
      for x, symbol in row.symbols.bytes {
        if symbol == '.' { continue }
        if not symbol.is_letter() { fail DrawingError.unknown_symbol(row.line, x + 1) }
        cells_by_letter.get_or_insert(Char(symbol), []).push(Point { x, y, z })
      }

      width = layers[0][0].symbols.size
      if row.symbols.size != width {
        fail DrawingError.uneven_row(row.line, row.symbols.size, width)
      }
    }

    if layer.size != layers[0].size {
      fail DrawingError.uneven_layer(layer[0].line, layer.size, layers[0].size)
    }
  }

  if cells_by_letter.size < 2 { fail DrawingError.too_few_pieces }
  Puzzle.from_letters(cells_by_letter)
}

// A comment between two rows is refused, since it may or may not be meant to end a layer.
fn split_layers(drawing: Str) -> List<List<Row>> {
  var layers = List<List<Row>>(), layer = List<Row>()
  for index, line in drawing.lines() {
    if line.starts_with("//") { continue }
    if not line.is_blank() {
      // Only comments can have come since the layer's last row.
      if layer.last() is some(above) and above.line < index {
        fail DrawingError.comment_between_rows(above.line + 1)
      }

      layer.push(Row { line: index + 1, symbols: line.trim_end() })
    } else if not layer.is_empty() {
      layers.push(layer.take())
    }
  }

  if not layer.is_empty() { layers.push(layer) }
  layers
}

pub fn Puzzle.bounds(self) -> Bounds { Bounds.around(@pieces.flat_map(piece => piece.cells)) }

// Returns the piece with the most cells, or the first of those.
pub fn Puzzle.largest_of(self, cluster: Group) -> Int {
  claim has_bit(cluster, result)

  group.members(cluster).max_by(piece => @pieces[piece].cells.size) else panic("an empty cluster")
}

// Says whether the cells are all joined face to face, so that one block of wood could make them.
pub fn Piece.is_connected(self) -> Bool {
  var unreached = Set.of(@cells[1..]), reached: List<Point> = [@cells[0]]
  while reached.pop() is some(cell) {
    for neighbor in cell.neighbors() {
      if unreached.swap_remove(neighbor) { reached.push(neighbor) }
    }
  }

  unreached.is_empty()
}
