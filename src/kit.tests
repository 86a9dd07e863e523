import ./samples

fn with_kit(drawing: Str, scene: fn(Kit, Outline)) {
  puzzle = Puzzle.parse(drawing)
  outline = Outline.new(puzzle)
  scene(Kit.new(outline), outline)
}

fn first_drawing_of(drawing: Str, with_reflections: Bool = false) -> Text {
  var first = ""
  with_kit(drawing, (kit, outline) => {
    placements = outline.puzzle.pieces.map(piece => kit.placement(piece.cells))
    first = kit.first_drawing(placements, outline.symmetries(with_reflections)).utf8_lossy()
  })

  first
}

test "pieces are of one kind if they can be turned into each other, but not if only mirrored" {
  // A and B are screws of one hand, and C is one of the other.
  with_kit("AA.BCC\n.ABBC.\n\n......\n.AB.C.", (kit, _) => {
    expect kit.kinds.map(kind => kind.letters.utf8_lossy()) == ["AB", "C"]
  })
}

test "a kit is its own mirror image if it has as many of each hand" {
  (drawing, expected) = each(
    ("AAB\nA.B", true),
    ("AA\nBA\n\n..\n.A", false),
    ("AA\nBA\n\nBB\nBA", false),
    ("AA.BB\n.A.B.\n\n.....\n.A.B.", true),
    ("AA.BCC\n.ABBC.\n\n......\n.AB.C.", false),
    ("AA.BB.CC.DD\n.A.B...C.D.\n\n...........\n.A.B...C.D.", true),
    ("AA.BB.CC.DD\n.A.B...C..D\n\n...........\n.A.B...C..D", false),
  )

  with_kit(drawing, (kit, _) => { expect kit.is_own_mirror_image() == expected })
}

test "a kind has a form for each way that it can face within the box" {
  (drawing, counts) = each(("AAB", [1, 1]), ("AA\nAB", [4, 1]), ("AA\nAB\n\n..\n.B", [12, 3]))
  with_kit(drawing, (kit, _) => {
    expect [0, 1].all(kind => kit.forms.count(form => form.kind == kind) == counts[kind])
  })
}

test first_drawing_of {
  "BBA"      => "ABB"
  "aZ\naZ"   => "ZZaa"
  "...\n.BA" => "AB"
  "CCB\nAAB" => "AABCCB"
  "BBB\nBA." => "BBBBA."  // The shape lies as it was drawn.
}

expect first_drawing_of(samples.sealed(["A.."])).trim_chars("Z") == "..A"

test "a reflection may sort first, and pieces of opposite hands then change letters" {
  // A and B are screws of opposite hands, and the shape's only symmetry is a reflection.
  drawing = "AABB\n.AB.\nDDDC\n\n....\n.AB.\n...."
  expect first_drawing_of(drawing) == "AABB.AB.DDDC.....AB....."
  expect first_drawing_of(drawing, with_reflections: true) == "AABB.AB.CDDD.....AB....."
}

test "placing the pieces as they're drawn gives the puzzle back" (seed: u64) {
  puzzle = samples.random_puzzle(seed)
  kit = Kit.new(Outline.new(puzzle))
  var symbols = List.filled(kit.cells.size, u8('.'))
  for piece in puzzle.pieces {
    kit.each_cell(kit.placement(piece.cells), number => { symbols[number] = u8(Int(piece.letter)) })
  }

  expect kit.puzzle(symbols).pieces == puzzle.pieces.map(piece => {
    Piece { ..piece, cells: piece.cells.sorted_by(cell => (cell.z, cell.y, cell.x)) }
  })
}
