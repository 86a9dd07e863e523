// Draws a cluster as its layers, side by side from the bottom up.
import ./geometry { Bounds }
import ./puzzle { Puzzle }
import ./step { Placed }

const page_width = 80
const gutter = 2

// The layers go on as many bands as it takes to fit the page. Only the box around the pieces is
// drawn, so layer 1 is their lowest.
pub fn draw(pieces: [Placed], indent: Size) -> Text {
  bounds = step.bounds(pieces)
  size = bounds.size()
  symbols = symbols_in(bounds, pieces)
  column_width = max(size.x, heading(size.z - 1).size) + gutter
  layers_per_band = max((page_width - indent + gutter) / column_width, 1)
  var text = List<u8>()
  for first in 0..size.z by layers_per_band {
    if first > 0 { text.push('\n') }

    // Row -1 has the headings.
    for y in -1..size.y {
      start = text.size + indent
      for z in first..min(first + layers_per_band, size.z) {
        text.grow_to(start + (z - first) * column_width, ' ')
        if y < 0 {
          text.extend(heading(z))
        } else {
          text.extend(symbols.chunk(z * size.y + y, size.x))
        }
      }

      text.push('\n')
    }
  }

  text.into_text_lossy()
}

// Draws a puzzle in the form that it's read in, with no empty margin.
pub fn as_input(puzzle: Puzzle) -> Text {
  bounds = puzzle.bounds()
  size = bounds.size()
  var text = List<u8>()
  for index, row in symbols_in(bounds, step.as_drawn(puzzle)).chunks(size.x) {
    if index > 0 and index % size.y == 0 { text.push('\n') }
    text.extend(row)
    text.push('\n')
  }

  text.into_text_lossy()
}

fn heading(z: Int) -> Text { "layer {z + 1}" }

// Returns each cell's symbol, by layer, row and column.
fn symbols_in(bounds: Bounds, pieces: [Placed]) -> List<u8> {
  size = bounds.size()
  var symbols = List.filled(size.z * size.y * size.x, u8('.'))
  for placed in pieces {
    (shift, letter) = (placed.offset.minus(bounds.low), u8(Int(placed.piece.letter)))
    for cell in placed.piece.cells {
      at = cell.plus(shift)
      symbols[(at.z * size.y + at.y) * size.x + at.x] = letter
    }
  }

  symbols
}
