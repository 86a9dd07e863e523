// The words that the command prints.
import ./puzzle { Puzzle }

pub fn introduction(puzzle: Puzzle) -> Text {
  size = puzzle.bounds().size()
  var text = "{puzzle.pieces.size} pieces, {size.x} wide, {size.y} deep and {size.z} high.\n"
  for piece in puzzle.pieces {
    if not piece.is_connected() {
      text.add("Warning: {piece.letter} is drawn in unconnected parts, which are moved as one.\n")
    }
  }

  text
}
