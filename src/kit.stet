// The loose pieces, and the ways that each can lie in the object's box.
//
// The box's cells are numbered in a drawing's order, so a shift just adds to a cell's number.
import ./geometry { Axis, Bounds, Point }
import ./outline { Outline }
import ./puzzle { Piece, Puzzle }
import ./turn { Symmetry, mirrored, turns }

// Pieces are of one kind if one can be turned into the other. The letters are in rising order.
// `mirror` is the kind of their mirror image, if the kit has any such piece. It's often their own.
pub data Kind { letters: List<u8>, cell_count: Size, mirror: Size? = none }

// The cells from `start` up to `end`.
pub data Run { start: Int, end: Int }

// A kind of piece that faces one way. Its runs are for when it's in the box's first corner.
pub data Form { kind: Size, size: Point, runs: List<Run> }

// A form, and the cell that the first corner of its own box is on. Two placements never have the
// same cells.
pub data Placement { form: Size, corner: Int }

// A fit as a drawing has it, with a letter or a period for each cell of the box.
pub type Symbols = List<u8>

pub type Kit {
  pub readonly bounds: Bounds,
  pub readonly cells: List<Point>,
  pub readonly kinds: List<Kind> = [],
  pub readonly forms: List<Form> = [],
  forms_by_runs: Map<List<Run>, Size> = Map(),
  kinds_by_letter: [u8; 128] = [0; 128],
}

pub fn Kit.new(outline: Outline) -> Kit {
  var kit = Kit { bounds: outline.bounds, cells: outline.bounds.cells() }
  for piece in outline.puzzle.pieces { kit.add(piece) }
  kit
}

fn Kit.add(edit self, piece: Piece) {
  kind = @kind_of(piece.cells) else @add_kind(piece.cells)
  @kinds[kind].letters.push(u8(Int(piece.letter)))
  @kinds_by_letter[Int(piece.letter)] = u8(kind)
}

// The cells have to fit in the box, facing as they do.
fn Kit.kind_of(self, cells: [Point]) -> Size? {
  @forms_by_runs.get(@runs(cells)).map(form => @forms[form].kind)
}

fn Kit.add_kind(edit self, cells: [Point]) -> Size {
  (kind, room) = (@kinds.size, @bounds.size())
  @kinds.push(Kind { letters: [], cell_count: cells.size })
  for turn in turns {
    turned = cells.map(cell => turn.apply(cell))
    size = Bounds.around(turned).size()
    if size.x > room.x or size.y > room.y or size.z > room.z { continue }
    runs = @runs(turned)
    if @forms_by_runs.has(runs) { continue }
    @forms_by_runs[runs] = @forms.size
    @forms.push(Form { kind, size, runs })
  }

  if @kind_of(cells.map(cell => mirrored(cell))) is some(mirror) {
    @kinds[kind].mirror = mirror
    @kinds[mirror].mirror = kind
  }

  kind
}

// Says whether a mirror shows the same set of pieces. If not, no fit's mirror image is a fit, and
// no reflection may be used on this kit.
pub fn Kit.is_own_mirror_image(self) -> Bool {
  @kinds.all(kind => kind.mirror is some(other) and @kinds[other].letters.size == kind.letters.size)
}

// Returns what a shift adds to a cell's number.
pub fn Kit.stride(self, shift: Point) -> Int {
  size = @bounds.size()
  (shift.z * size.y + shift.y) * size.x + shift.x
}

fn Kit.number(self, cell: Point) -> Int { @stride(cell.minus(@bounds.low)) }

fn Kit.runs(self, cells: [Point]) -> List<Run> {
  corner = Bounds.around(cells).low
  var runs = List<Run>()
  for number in cells.map(cell => @stride(cell.minus(corner))).sorted() {
    if runs.last()?.end == number {
      runs[runs.size - 1].end += 1
    } else {
      runs.push(Run { start: number, end: number + 1 })
    }
  }

  runs
}

// The cells have to be those of a piece, somewhere in the box.
pub fn Kit.placement(self, cells: [Point]) -> Placement {
  Placement { form: @forms_by_runs[@runs(cells)], corner: @number(Bounds.around(cells).low) }
}

pub inline fn Kit.each_cell(self, placement: Placement, visit: fn(Int)) {
  for run in @forms[placement.form].runs {
    for number in placement.corner + run.start..placement.corner + run.end { visit(number) }
  }
}

pub fn Kit.moved(self, placement: Placement, symmetry: Symmetry) -> Placement {
  var cells = List<Point>()
  @each_cell(placement, number => cells.push(symmetry.apply(@cells[number])))
  @placement(cells)
}

// Of all the drawings of a fit, returns the one that sorts first. So two fits are the same just
// when they get the same answer.
pub fn Kit.first_drawing(self, placements: [Placement], symmetries: [Symmetry]) -> Symbols {
  var symbols = List.filled(@cells.size, u8('.')), used = List.filled(@kinds.size, 0)
  for placement in placements {
    letter = @next_letter(@forms[placement.form].kind, edit used)
    @each_cell(placement, number => { symbols[number] = letter })
  }

  symmetries.map(symmetry => @relettered(@turned(symbols, symmetry), symmetry.is_reflection)).min()
    else panic("doing nothing is a symmetry")
}

fn Kit.turned(self, symbols: [u8], symmetry: Symmetry) -> Symbols {
  (size, start) = (@bounds.size(), @number(symmetry.apply(@bounds.low)))
  strides = Axis.all.map(axis => @number(symmetry.apply(@bounds.low.moved(axis, 1))) - start)
  (right, front, up) = (strides[0], strides[1], strides[2])
  var turned = Symbols()
  for z in 0..size.z {
    for y in 0..size.y {
      for x in 0..size.x { turned.push(symbols[start + x * right + y * front + z * up]) }
    }
  }

  turned
}

// Gives each kind's letters to its pieces in the order that they first appear. A piece that has
// been reflected is of its mirror image's kind.
fn Kit.relettered(self, take symbols: Symbols, is_reflected: Bool) -> Symbols {
  var new_letters = [u8(0); 128], used = List.filled(@kinds.size, 0)
  new_letters['.'] = '.'
  for edit symbol in symbols {
    if new_letters[symbol] == 0 {
      var kind: Size = @kinds_by_letter[symbol]
      if is_reflected {
        kind = @kinds[kind].mirror else panic("the kit is its own mirror image")
      }

      new_letters[symbol] = @next_letter(kind, edit used)
    }

    symbol = new_letters[symbol]
  }

  symbols
}

fn Kit.next_letter(self, kind: Size, edit used: [Int]) -> u8 {
  used[kind] += 1
  @kinds[kind].letters[used[kind] - 1]
}

// Returns the puzzle that reading this drawing would give, but where the object was drawn.
pub fn Kit.puzzle(self, symbols: [u8]) -> Puzzle {
  var cells_by_letter = Map<Char, List<Point>>()
  for number, symbol in symbols {
    if symbol != '.' {
      cells_by_letter.get_or_insert(Char(symbol), []).push(@cells[number])
    }
  }

  Puzzle.from_letters(cells_by_letter)
}
