// Draws a cluster as its layers, side by side from the bottom up.
import ./step { Placed }

const page_width = 80
const gutter = 2

// The layers go on as many bands as it takes to fit the page. Only the box around the pieces is
// drawn, so layer 1 is their lowest.
pub fn draw(pieces: [Placed], indent: Size) -> Text {
  layers = layers_of(pieces)
  column_width = max(layers[0][0].size, heading(layers.size - 1).size) + gutter
  layers_per_band = max((page_width - indent + gutter) / column_width, 1)
  var bands = List<Text>()
  for first in 0..layers.size by layers_per_band {
    band = layers[first..min(first + layers_per_band, layers.size)]
    var text = line(List.filled_by(band.size, i => heading(first + i)), indent, column_width)
    for y in 0..layers[0].size {
      text.add(line(band.map(layer => layer[y].utf8_lossy()), indent, column_width))
    }

    bands.push(text)
  }

  bands.join("\n")
}

fn heading(z: Int) -> Text { "layer {z + 1}" }

fn line(columns: [Text], indent: Size, column_width: Size) -> Text {
  text = columns.map(column => column.pad_end(column_width)).join("")
  "{" ".repeat(indent)}{text.trim_end()}\n"
}

// Returns each cell's symbol, by layer, row and column.
fn layers_of(pieces: [Placed]) -> List<List<List<u8>>> {
  bounds = step.bounds(pieces)
  size = bounds.size()
  var layers = List.filled(size.z, List.filled(size.y, List.filled(size.x, u8('.'))))
  for placed in pieces {
    for cell in placed.cells() {
      at = cell.minus(bounds.low)
      layers[at.z][at.y][at.x] = u8(Int(placed.piece.letter))
    }
  }

  layers
}
