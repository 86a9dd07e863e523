import ./samples

// Draws the middle layer, with # for the skin, a period for outside and ? for a hidden cell.
fn seen(drawing: Str) -> Text {
  puzzle = Puzzle.parse(drawing)
  outline = Outline.new(puzzle)
  middle = outline.bounds.cells().filter(cell => cell.z == 1).map(cell => {
    if outline.skin.has(cell) { "#" } else if outline.is_outside(cell) { "." } else { "?" }
  })

  middle.chunks(outline.bounds.size().x).map(row => row.join("")).join(" ")
}

test "a sealed hollow is hidden, whether it's filled or not" {
  expect seen(samples.sealed(["A.B"])) == "##### #???# #####"
}

test "outside reaches in face to face, and not across an edge" {
  tray = samples.sealed(["..A.", "B.C.", "DE.F"])
  expect seen(tray.replace("Z..A", "...A")) == "###### ...#?# ##.#?# #?#??# ######"
}

test "an object's symmetries go by its outside alone, and don't include mirrors" {
  (drawing, count) = each(
    (samples.level_seven_burr[..], 12),
    ("AB\nCC\n\nDD\nDD", 24),
    ("...\n.AB", 8),
    ("AB\nB.", 2),
    ("AAB\n..B\n\n...\n..B", 1),
  )

  puzzle = Puzzle.parse(drawing)
  expect Outline.new(puzzle).symmetries().size == count
}

test "an object has as many reflections as turns, unless it's left- or right-handed" {
  (drawing, count) = each(
    (samples.level_seven_burr[..], 12),
    ("AB\nCC\n\nDD\nDD", 24),
    ("AB\nB.", 2),
    ("AAB\n..B", 1),
    ("AAB\n..B\n\n...\n..B", 0),
    ("AB\n.B\n\n..\n.B", 0),
  )

  puzzle = Puzzle.parse(drawing)
  symmetries = Outline.new(puzzle).symmetries(with_reflections: true)
  expect symmetries.count(symmetry => symmetry.is_reflection) == count
}
