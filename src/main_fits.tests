// What the real main says with --fits.
import server/scenarios { run_command }
import ./main { expect_report, layers, locked_fits, with_tool }
import ./samples

fn expect_fits(options: Str, drawing: Str, exit_code: Int, stdout: Str) {
  expect_report("--fits {options}", drawing, exit_code, stdout)
}

const two_handed_burr = layers([
  "...... ..AA.. ..AA.. ..BB.. ..BB.. ......",
  "...... ..AA.. EE..EE EEEEEE ..BB.. ......",
  ".DDCC. .DAAC. ED.EEE EEDCEE .DBCC. .DDCC.",
  ".DDCC. .DA.C. FDAACF FDDBCF .DB.C. .DDCC.",
  "...... ..AA.. FFFFFF FF.BFF ..BB.. ......",
  "...... ..AA.. ..AA.. ..BB.. ..BB.. ......",
])

const three_blocks = layers(["ABB ACC", "AAB ACC"])

// Finding and judging fits

test "a burr that goes together in only the drawn way" with scenarios {
  expect_fits("", samples.level_seven_burr, 0, """
    6 pieces, 6 wide, 6 deep and 6 high.
    Found 23 fits, and there are no more.
    Level 7: 1 (includes the drawn fit)
    {locked_fits}: 22
    Only the drawn fit can be assembled.

    """)
}

test "a burr that's spoiled by an easier fit, which is shown" with scenarios {
  drawing = layers([
    "...... ..EE.. ..EE.. ..FF.. ..FF.. ......",
    "...... ..EE.. AAEAAA AAAAAA ..FF.. ......",
    ".CCDD. .CCDD. AAEE.A A..A.A .C.FD. .CCDD.",
    ".CCDD. .C.ED. BC.EDB BCFFDB .C.FD. .CCDD.",
    "...... ..EE.. BBB.BB BBBBBB ..FF.. ......",
    "...... ..EE.. ..EE.. ..FF.. ..FF.. ......",
  ])
  easier = layers([
    "...... ..AA.. ..AA.. ..CC.. ..CC.. ......",
    "...... ..AA.. BBBBBB BBBCBB ..CC.. ......",
    ".FFEE. .FAAE. BFA..B BFFE.B .FCEE. .FFEE.",
    ".FFEE. .FA.E. DD.EED D.FE.D .FC.E. .FFEE.",
    "...... ..AA.. DD.ADD DDDDDD ..CC.. ......",
    "...... ..AA.. ..AA.. ..CC.. ..CC.. ......",
  ])
  expect_fits("", drawing, 0, """
    6 pieces, 6 wide, 6 deep and 6 high.
    Found 25 fits, and there are no more.
    Level 2: 2
    Level 7: 2 (includes the drawn fit)
    {locked_fits}: 21
    Another fit is easier than the drawn one.

    // Level 2
    {easier}
    """)
}

test "a design that's locked as drawn can go together another way" with scenarios {
  drawing = layers([
    "...... ..EE.. ..EE.. ..FF.. ..FF.. ......",
    "...... ..EE.. AAAAAA AAAFAA ..FF.. ......",
    ".CCDD. .C.ED. AC..DA A.ADDA .C.FD. .CCDD.",
    ".CCDD. .CCED. BCEEDB BCC.BB .C.FD. .CCDD.",
    "...... ..EE.. BBEEBB BBBBBB ..FF.. ......",
    "...... ..EE.. ..EE.. ..FF.. ..FF.. ......",
  ])
  expect_fits("--brief", drawing, 0, """
    6 pieces, 6 wide, 6 deep and 6 high.
    Found 6 fits, and there are no more.
    Level 1: 1
    {locked_fits}: 5 (includes the drawn fit)
    Another fit is easier than the drawn one.

    """)
}

test "mirror images of the Soma cube are other fits" with scenarios {
  expect_fits("--brief", samples.soma, 0, """
    7 pieces, 3 wide, 3 deep and 3 high.
    Found 480 fits, and there are no more.
    Level 1: 480 (includes the drawn fit)
    Other fits can be assembled, but none is easier.

    """)
}

test "a hidden piece in another place is another fit" with scenarios {
  drawing = layers(["ZZZZZ ZZZZZ ZZZZZ", "ZZZZZ Z.A.Z ZZZZZ", "ZZZZZ ZZZZZ ZZZZZ"])
  expect_fits("", drawing, 1, """
    2 pieces, 5 wide, 3 deep and 3 high.
    Found 2 fits, and there are no more.
    {locked_fits}: 2 (includes the drawn fit)
    No fit can be assembled.

    """)
}

test "a tray whose blocks stick as drawn has a few fits that come apart" with scenarios {
  expect_fits("--brief", samples.slotted_tray(["BAC", "DEF", "G.."], "ZZ."), 0, """
    8 pieces, 5 wide, 5 deep and 4 high.
    Found 564 fits, and there are no more.
    Level 1: 4
    {locked_fits}: 560 (includes the drawn fit)
    Another fit is easier than the drawn one.

    """)
}

test "one fit is written as such, after any warning" with scenarios {
  expect_fits(each("", "--max-fits 1", "--verify"), "ABA", 0, """
    2 pieces, 3 wide, 1 deep and 1 high.
    Warning: A is drawn in unconnected parts, which are moved as one.
    Found 1 fit, and there are no more.
    Level 1: 1 (includes the drawn fit)
    Only the drawn fit can be assembled.

    """)
}

// Options that apply to fits

test "with just as many fits as --max-fits, the report is complete" with scenarios {
  drawing = layers([".... .DD. .CC.", ".... .BB. .AA."])
  expect_fits("--max-fits 2", drawing, 0, """
    4 pieces, 2 wide, 2 deep and 2 high.
    Found 2 fits, and there are no more.
    Level 1: 2 (includes the drawn fit)
    Other fits can be assembled, but none is easier.

    // Level 1
    AA
    BB

    CD
    CD

    """)
}

test "with more fits than --max-fits, the search for fits stops" with scenarios {
  drawing = layers(["AAB CCB", "DDE FFE"])
  expect_fits("--brief --max-fits 3", drawing, 3, """
    6 pieces, 3 wide, 2 deep and 2 high.
    Found 3 fits, and stopped.
    Level 1: 3 (includes the drawn fit)
    Undecided: not every fit was found and judged.

    """)
}

test "--max-positions applies to each fit" with scenarios {
  drawing = layers([
    "ZZZZZZZZ ZZZZZZZZ ZZZZZZZZ",
    "ZZZZZZZZ ZA.....Z ZZZZZZZZ",
    "ZZZZZZZZ ZZZZZZZZ ZZZZZZZZ",
  ])
  expect_fits("--max-positions 2", drawing, 3, """
    2 pieces, 8 wide, 3 deep and 3 high.
    Found 3 fits, and there are no more.
    Undecided: 3 (includes the drawn fit)
    Undecided: not every fit was found and judged.

    """)
}

test "a low limit leaves every fit of a tray of like blocks undecided" with scenarios {
  (drawing, pieces, limit) = each(
    (samples.fifteen_blocks, 16, 20),
    (samples.cut_klotski, 14, 50),
    (samples.fifteen_blocks, 16, 200),
  )

  expect_fits("--brief --max-positions {limit} --max-fits 2000", drawing, 3, """
    {pieces} pieces, 6 wide, 7 deep and 4 high.
    Found 2,000 fits, and stopped.
    Undecided: 2,000 (includes the drawn fit)
    Undecided: not every fit was found and judged.

    """)
}

test "--verify applies to each fit" with scenarios {
  with_tool(() => {
    plugged_tiles = samples.plugged(samples.fifteen_rows)
    options = "--fits --brief --max-fits 3 --max-positions 1000"
    expect run_command(options, input: plugged_tiles).stdout.contains("{locked_fits}: 3 (includes")
    expect run_command("{options} --verify", input: plugged_tiles).stdout
      .contains("Undecided: 3 (includes")
  })
}

// Mirror images

test "with --merge-mirrors, the Soma cube has the books' count" with scenarios {
  expect_fits("--merge-mirrors --brief", samples.soma, 0, """
    7 pieces, 3 wide, 3 deep and 3 high.
    Mirror images are counted as one.
    Found 240 fits, and there are no more.
    Level 1: 240 (includes the drawn fit)
    Other fits can be assembled, but none is easier.

    """)
}

test "with --merge-mirrors, the Soma cube's shown fit is the first of its turns and reflections"
    with scenarios {
  expect_fits("--merge-mirrors", samples.soma, 0, """
    7 pieces, 3 wide, 3 deep and 3 high.
    Mirror images are counted as one.
    Found 240 fits, and there are no more.
    Level 1: 240 (includes the drawn fit)
    Other fits can be assembled, but none is easier.

    // Level 1
    AAB
    ABB
    LLL

    PAB
    PPT
    LZZ

    VVT
    PVT
    ZZT

    """)
}

test "with --merge-mirrors, a burr that goes together left- or right-handed is unique"
    with scenarios {
  expect_fits("--merge-mirrors", two_handed_burr, 0, """
    6 pieces, 6 wide, 6 deep and 6 high.
    Mirror images are counted as one.
    Found 1 fit, and there are no more.
    Level 3: 1 (includes the drawn fit)
    Only the drawn fit can be assembled.

    """)
}

test "without --merge-mirrors, a two-handed burr's mirror image is shown as another fit"
    with scenarios {
  image = layers([
    "...... ..AA.. ..AA.. ..BB.. ..BB.. ......",
    "...... ..AA.. CCCCCC CCB.CC ..BB.. ......",
    ".EEFF. .EEAF. CEAA.C CEBCCC .EEBF. .EEFF.",
    ".EEFF. .EAAF. D..DFD D.EDFD .EEBF. .EEFF.",
    "...... ..AA.. DDDDDD DDD.DD ..BB.. ......",
    "...... ..AA.. ..AA.. ..BB.. ..BB.. ......",
  ])
  expect_fits("", two_handed_burr, 0, """
    6 pieces, 6 wide, 6 deep and 6 high.
    Found 2 fits, and there are no more.
    Level 3: 2 (includes the drawn fit)
    Other fits can be assembled, but none is easier.

    // Level 3
    {image}
    """)
}

test "with --merge-mirrors, eight fits are five, and the drawn one's image isn't shown"
    with scenarios {
  expect_fits("--merge-mirrors", three_blocks, 0, """
    3 pieces, 3 wide, 2 deep and 2 high.
    Mirror images are counted as one.
    Found 5 fits, and there are no more.
    Level 1: 5 (includes the drawn fit)
    Other fits can be assembled, but none is easier.

    // Level 1
    AAC
    AAC

    ABC
    BBC

    """)
}

test "a shape that's left- or right-handed has nothing to merge" with scenarios {
  drawing = layers(["..B AAC", "..B .AC"])
  expect_fits("--merge-mirrors", drawing, 0, """
    3 pieces, 3 wide, 2 deep and 2 high.
    Mirror images are counted as one.
    Found 5 fits, and there are no more.
    Level 1: 5 (includes the drawn fit)
    Other fits can be assembled, but none is easier.

    // Level 1
    ..A
    BBA

    ..A
    .CC

    """)
}

test "a piece with no partner of the other hand is never shown mirrored" with scenarios {
  with_tool(() => {
    // A and C are screws of the same hand. The second drawing is the first in a mirror.
    drawing = each(layers(["AAB CAB", "CCB CAD"]), layers(["BAA BAC", "BCC DAC"]))
    plain = run_command("--fits", input: drawing).stdout
    expect plain.contains("// Level")
    expect run_command("--fits --merge-mirrors", input: drawing).stdout
      == plain.replace("Found", "Mirror images are counted as one.\nFound")
  })
}

test "with --merge-mirrors, nothing is merged if a handed piece has no partner" with scenarios {
  drawing = "// B is handed, and has no partner.\n" + layers(["..C BAA", "BBC BA."])
  expect_fits("--merge-mirrors", drawing, 0, """
    3 pieces, 3 wide, 2 deep and 2 high.
    Mirror images are counted as one.
    Found 8 fits, and there are no more.
    Level 1: 8 (includes the drawn fit)
    Other fits can be assembled, but none is easier.

    // Level 1
    ..A
    BBA

    CBA
    CB.

    """)
}

test "with just as many merged fits as --max-fits, the report is complete" with scenarios {
  expect_fits("--merge-mirrors --brief --max-fits 5", three_blocks, 0, """
    3 pieces, 3 wide, 2 deep and 2 high.
    Mirror images are counted as one.
    Found 5 fits, and there are no more.
    Level 1: 5 (includes the drawn fit)
    Other fits can be assembled, but none is easier.

    """)
}

test "with more merged fits than --max-fits, the search for fits stops" with scenarios {
  expect_fits("--merge-mirrors --brief --max-fits 4", three_blocks, 3, """
    3 pieces, 3 wide, 2 deep and 2 high.
    Mirror images are counted as one.
    Found 4 fits, and stopped.
    Level 1: 4 (includes the drawn fit)
    Undecided: not every fit was found and judged.

    """)
}

test "the line on mirror images comes after any warning" with scenarios {
  expect_fits("--merge-mirrors", "ABA", 0, """
    2 pieces, 3 wide, 1 deep and 1 high.
    Warning: A is drawn in unconnected parts, which are moved as one.
    Mirror images are counted as one.
    Found 1 fit, and there are no more.
    Level 1: 1 (includes the drawn fit)
    Only the drawn fit can be assembled.

    """)
}
