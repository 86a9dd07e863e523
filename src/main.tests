// These tests run the real main on a simulated machine.
import server/scenarios { CommandResult, run_command, start_command }
import ./samples

fn with_tool(scene: fn()) {
  scenarios.run(main, autostart: false, files: [("pair", "AB\n")], scene)
}

fn refusal(message: Str) -> CommandResult {
  CommandResult { exit_code: 2, stderr: "apart: {message}\n" }
}

test "it reads a file or standard input" with scenarios {
  with_tool(() => {
    expect run_command("pair").stdout.starts_with("2 pieces, 2 wide, 1 deep and 1 high.\n")
    expect run_command("", input: "AB\n") == run_command("pair")
    expect run_command("--help").stdout.contains("usage")
  })
}

test "each verdict has its own exit code" with scenarios {
  with_tool(() => {
    sealed = samples.sealed(["A.."])
    expect run_command("pair").exit_code == 0
    expect run_command("", input: sealed).exit_code == 1
    expect run_command("--max-positions 2", input: sealed).exit_code == 3
    expect run_command("--max-positions 0", input: sealed).exit_code == 2
  })
}

test "--brief leaves out the drawings" with scenarios {
  with_tool(() => {
    expect run_command("pair").stdout.contains("layer 1")
    expect run_command("--brief pair").stdout
      .ends_with("\nAssembly\n   1. Slide A down 1, to join it to B.\n")
  })
}

test "--verify changes no report" with scenarios {
  with_tool(() => {
    tray = samples.sealed(samples.fifteen_rows)
    expect run_command("--verify", input: tray) == run_command("", input: tray)
    expect run_command("--verify pair") == run_command("pair")
  })
}

test "--verify settles a sealed tray whose case isn't its largest piece" with scenarios {
  with_tool(() => {
    tray = samples.tiles_on_block(12)
    expect run_command("--verify --brief", input: tray).exit_code == 1
  })
}

// Twenty sliding tiles reach half of their 21! arrangements.
test "a tray is found to be locked though it has more positions than fit in an Int" with scenarios {
  with_tool(() => {
    ran = run_command("--brief", input: samples.sealed(["ABCDEFG", "HIJKLMN", "OPQRST."]))
    expect ran.exit_code == 1
    expect ran.stdout.contains("Searched 25,545,471,085,854,720,000 positions.")
    expect ran.stdout.contains("can reach 25,545,471,085,854,720,000 positions, and none frees")
  })
}

// Each cell is drawn as five by five by five, which makes the keys eight words long.
test "the 15-puzzle is found to be locked though it's drawn finely" with scenarios {
  with_tool(() => {
    tray = samples.enlarged(samples.sealed(samples.fifteen_rows), 5)
    expect run_command("--brief", input: tray).exit_code == 1
  })
}

const locked_line =
  "It is locked against straight slides of one group at a time. Twisting isn't searched."

const twenty_cubes = samples.tray_of_eight(["ABCDEFGH", "IJKLMNOP", "QRST...."])

// Each cube has 64 positions alone with the case.
const twenty_cubes_report = """
  21 pieces, 10 wide, 10 deep and 3 high.
  {locked_line}
  Searched 1,280 positions.

  Each of A+B+C+D+E+F+G+H+I+J+K+L+M+N+O+P+Q+R+S+T is trapped by Z alone. Their positions weren't counted.

  """

const eight_unlike =
  samples.tray_of_eight(["ABBCCC..", "DD.EE.FF", "D..EE.F.", "......F.", "GGGG.H..", "....HHH."])

test "loose cubes in a sealed tray are called locked without a count" with scenarios {
  set_time_limit(120s)
  with_tool(() => {
    expect run_command("--brief", input: twenty_cubes)
      == CommandResult { exit_code: 1, stdout: twenty_cubes_report }
  })
}

test "so are unlike pieces, with --verify and their drawing" with scenarios {
  set_time_limit(120s)
  with_tool(() => {
    expect run_command("--verify", input: eight_unlike) == CommandResult {
      exit_code: 1,
      stdout: """
        9 pieces, 10 wide, 10 deep and 3 high.
        {locked_line}
        Searched 390 positions.

        Each of A+B+C+D+E+F+G+H is trapped by Z alone. Their positions weren't counted.
              layer 1     layer 2     layer 3
              ZZZZZZZZZZ  ZZZZZZZZZZ  ZZZZZZZZZZ
              ZZZZZZZZZZ  ZABBCCC..Z  ZZZZZZZZZZ
              ZZZZZZZZZZ  ZDD.EE.FFZ  ZZZZZZZZZZ
              ZZZZZZZZZZ  ZD..EE.F.Z  ZZZZZZZZZZ
              ZZZZZZZZZZ  Z......F.Z  ZZZZZZZZZZ
              ZZZZZZZZZZ  ZGGGG.H..Z  ZZZZZZZZZZ
              ZZZZZZZZZZ  Z....HHH.Z  ZZZZZZZZZZ
              ZZZZZZZZZZ  Z........Z  ZZZZZZZZZZ
              ZZZZZZZZZZ  Z........Z  ZZZZZZZZZZ
              ZZZZZZZZZZ  ZZZZZZZZZZ  ZZZZZZZZZZ

        """,
    }
  })
}

test "so are those that are left after one has come out through the lid" with scenarios {
  set_time_limit(120s)
  with_tool(() => {
    holed = eight_unlike.replace("\n\nZZZZZZZZZZ\nZZ", "\n\nZZZZZZZZZZ\nZ.")
    expect run_command("--brief", input: holed) == CommandResult {
      exit_code: 1,
      stdout: """
        9 pieces, 10 wide, 10 deep and 3 high.
        {locked_line}
        The first piece, A, comes free on move 1. Nothing can come free sooner.
        Searched 327 positions.

        Disassembly, as far as it goes
           1. Slide A up 2, to free it from B+C+D+E+F+G+H+Z.

        Each of B+C+D+E+F+G+H is trapped by Z alone. Their positions weren't counted.

        """,
    }
  })
}

test "a generous limit doesn't stop the 15-puzzle from being counted" with scenarios {
  with_tool(() => {
    tray = samples.sealed(samples.fifteen_rows)
    expect run_command("--brief --max-positions 1000000000", input: tray) == CommandResult {
      exit_code: 1,
      stdout: """
        16 pieces, 6 wide, 6 deep and 3 high.
        {locked_line}
        Searched 10,461,394,944,000 positions.

        A+B+C+D+E+F+G+H+I+J+K+L+M+N+O+Z can reach 10,461,394,944,000 positions, and none frees anything.

        """,
    }
  })
}

test "a cluster that reaches the limit is still locked, if one piece traps the rest"
    with scenarios {
  with_tool(() => {
    expect run_command("--brief --max-positions {each(64, 1000)}", input: twenty_cubes)
      == CommandResult { exit_code: 1, stdout: twenty_cubes_report }
    expect run_command("--max-positions 63", input: twenty_cubes).exit_code == 3
  })
}

const plugged_tiles = samples.plugged(samples.fifteen_rows)

test "with no cage or knot, a limit leaves it undecided only if that many positions are visited"
    with scenarios {
  with_tool(() => {
    counted = run_command("", input: plugged_tiles)
    expect counted.exit_code == 1 and counted.stdout.contains("reach 10,461,394,944,000 positions")
    expect run_command("--max-positions 1000", input: plugged_tiles) == counted
    expect run_command("--max-positions 100", input: plugged_tiles).exit_code == 3
  })
}

test "--verify keeps to the limit, and says undecided if it can't confirm a count" with scenarios {
  with_tool(() => {
    ran = run_command("--verify --max-positions 1000", input: plugged_tiles)
    expect ran.exit_code == 3 and ran.stdout.contains("Searched 2,184 positions.")

    // One has a cage, and the other is small enough that it's always confirmed.
    for tray in [samples.sealed(samples.fifteen_rows), samples.plugged(["ABCD", "EFG."])] {
      counted = run_command("", input: tray)
      expect counted.exit_code == 1
      expect run_command("--verify --max-positions 1000", input: tray) == counted
    }
  })
}

test "a knot is counted if that's quick, and --verify confirms the count within the limit"
    with scenarios {
  with_tool(() => {
    knot = samples.knotted(samples.fifteen_rows)
    counted = run_command("", input: knot)
    expect counted.exit_code == 1 and counted.stdout.contains("reach 10,461,394,944,000 positions")
    expect run_command("--verify --max-positions 1000", input: knot) == counted
    expect run_command("--max-positions 100", input: knot).stdout.contains(
      "Z+z are locked even by themselves. Their positions weren't counted.\n      layer 1"
    )
    expect run_command("--fits --max-fits 3 --verify --max-positions 100", input: knot).stdout
      .contains("{locked_fits}: 3 (includes")
  })
}

test "it warns of a piece that can't be cut from one block" with scenarios {
  with_tool(() => {
    expect run_command("", input: "ABA").stdout.lines()[1]
      == "Warning: A is drawn in unconnected parts, which are moved as one."
  })
}

test "bad input is refused, with its line" with scenarios {
  with_tool(() => {
    expect run_command("x") == refusal(`"x": no such file or folder`)
    expect run_command("", input: ['A', 'B', '\n', 'A', 0xff])
      == refusal("line 2, column 2: expected a letter from A to Z or a to z, or a period")
    expect run_command("", input: "AB\nA#\n")
      == refusal("line 2, column 2: expected a letter from A to Z or a to z, or a period")
    expect run_command("", input: "AB\nA")
      == refusal("line 2: this row has 1 cell, but the first has 2")
    expect run_command("", input: "A\n\nB\nB")
      == refusal("line 3: this layer has 2 rows, but the first has 1")
    expect run_command("") == refusal("a puzzle needs at least two pieces")
  })
}

test "layers that are parted only by comments are refused" with scenarios {
  with_tool(() => {
    run_together =
      "// layer 1\nAAA\nAAA\nAAA\n// layer 2\nAAA\nABA\nAAA\n// layer 3\nAAA\nAAA\nAAA\n"
    expect run_command("--brief", input: run_together)
      == refusal("line 5: a comment can't be between two rows. Layers are parted by a blank line")

    parted = "// layer 1\nAAA\nAAA\nAAA\n// the floor\n\n"
      + "// layer 2\n// with the bead\nAAA\nABA\nAAA\n\n"
      + "// layer 3\nAAA\nAAA\nAAA\n// the lid\n"
    expect run_command("--brief", input: parted) == CommandResult {
      exit_code: 1,
      stdout: """
        2 pieces, 3 wide, 3 deep and 3 high.
        It is locked against straight slides of one group at a time. Twisting isn't searched.
        Searched 1 position.

        Nothing in A+B can slide.

        """,
    }
  })
}

test "a reader that goes away ends the tool with 141" with scenarios {
  with_tool(() => {
    process = start_command("pair")
    process.close_output()
    expect process.wait_for_exit(1m) == 141
  })
}

const locked_fits =
  "Locked against straight slides of one group at a time (twisting isn't searched)"

// Each layer has its rows on one line.
fn layers(lines: [Str]) -> Text { lines.map(line => line.replace(" ", "\n") + "\n").join("\n") }

fn expect_fits(options: Str, drawing: Str, exit_code: Int, stdout: Str) {
  with_tool(() => {
    expect run_command("--fits {options}", input: drawing) == CommandResult { exit_code, stdout }
  })
}

test "a burr that goes together in only the drawn way" with scenarios {
  expect_fits("", samples.level_seven_burr, 0, """
    6 pieces, 6 wide, 6 deep and 6 high.
    Found 23 fits, and there are no more.
    Level 7: 1 (includes the drawn fit)
    {locked_fits}: 22
    Only the drawn fit can be assembled.

    """)
}

test "a burr that's spoiled by an easier fit, which is shown" with scenarios {
  drawing = layers([
    "...... ..EE.. ..EE.. ..FF.. ..FF.. ......",
    "...... ..EE.. AAEAAA AAAAAA ..FF.. ......",
    ".CCDD. .CCDD. AAEE.A A..A.A .C.FD. .CCDD.",
    ".CCDD. .C.ED. BC.EDB BCFFDB .C.FD. .CCDD.",
    "...... ..EE.. BBB.BB BBBBBB ..FF.. ......",
    "...... ..EE.. ..EE.. ..FF.. ..FF.. ......",
  ])
  easier = layers([
    "...... ..AA.. ..AA.. ..CC.. ..CC.. ......",
    "...... ..AA.. BBBBBB BBBCBB ..CC.. ......",
    ".FFEE. .FAAE. BFA..B BFFE.B .FCEE. .FFEE.",
    ".FFEE. .FA.E. DD.EED D.FE.D .FC.E. .FFEE.",
    "...... ..AA.. DD.ADD DDDDDD ..CC.. ......",
    "...... ..AA.. ..AA.. ..CC.. ..CC.. ......",
  ])
  expect_fits("", drawing, 0, """
    6 pieces, 6 wide, 6 deep and 6 high.
    Found 25 fits, and there are no more.
    Level 2: 2
    Level 7: 2 (includes the drawn fit)
    {locked_fits}: 21
    Another fit is easier than the drawn one.

    // Level 2
    {easier}
    """)
}

test "a design that's locked as drawn can go together another way" with scenarios {
  drawing = layers([
    "...... ..EE.. ..EE.. ..FF.. ..FF.. ......",
    "...... ..EE.. AAAAAA AAAFAA ..FF.. ......",
    ".CCDD. .C.ED. AC..DA A.ADDA .C.FD. .CCDD.",
    ".CCDD. .CCED. BCEEDB BCC.BB .C.FD. .CCDD.",
    "...... ..EE.. BBEEBB BBBBBB ..FF.. ......",
    "...... ..EE.. ..EE.. ..FF.. ..FF.. ......",
  ])
  expect_fits("--brief", drawing, 0, """
    6 pieces, 6 wide, 6 deep and 6 high.
    Found 6 fits, and there are no more.
    Level 1: 1
    {locked_fits}: 5 (includes the drawn fit)
    Another fit is easier than the drawn one.

    """)
}

test "mirror images of the Soma cube are other fits" with scenarios {
  expect_fits("--brief", samples.soma, 0, """
    7 pieces, 3 wide, 3 deep and 3 high.
    Found 480 fits, and there are no more.
    Level 1: 480 (includes the drawn fit)
    Other fits can be assembled, but none is easier.

    """)
}

test "a hidden piece in another place is another fit" with scenarios {
  drawing = layers(["ZZZZZ ZZZZZ ZZZZZ", "ZZZZZ Z.A.Z ZZZZZ", "ZZZZZ ZZZZZ ZZZZZ"])
  expect_fits("", drawing, 1, """
    2 pieces, 5 wide, 3 deep and 3 high.
    Found 2 fits, and there are no more.
    {locked_fits}: 2 (includes the drawn fit)
    No fit can be assembled.

    """)
}

test "with just as many fits as --max-fits, the report is complete" with scenarios {
  drawing = layers([".... .DD. .CC.", ".... .BB. .AA."])
  expect_fits("--max-fits 2", drawing, 0, """
    4 pieces, 2 wide, 2 deep and 2 high.
    Found 2 fits, and there are no more.
    Level 1: 2 (includes the drawn fit)
    Other fits can be assembled, but none is easier.

    // Level 1
    AA
    BB

    CD
    CD

    """)
}

test "with more fits than --max-fits, it stops" with scenarios {
  drawing = layers(["AAB CCB", "DDE FFE"])
  expect_fits("--brief --max-fits 3", drawing, 3, """
    6 pieces, 3 wide, 2 deep and 2 high.
    Found 3 fits, and stopped.
    Level 1: 3 (includes the drawn fit)
    Undecided: not every fit was found and judged.

    """)
}

test "--max-positions applies to each fit" with scenarios {
  drawing = layers([
    "ZZZZZZZZ ZZZZZZZZ ZZZZZZZZ",
    "ZZZZZZZZ ZA.....Z ZZZZZZZZ",
    "ZZZZZZZZ ZZZZZZZZ ZZZZZZZZ",
  ])
  expect_fits("--max-positions 2", drawing, 3, """
    2 pieces, 8 wide, 3 deep and 3 high.
    Found 3 fits, and there are no more.
    Undecided: 3 (includes the drawn fit)
    Undecided: not every fit was found and judged.

    """)
}

test "one fit is written as such, after any warning" with scenarios {
  expect_fits(each("", "--max-fits 1", "--verify"), "ABA", 0, """
    2 pieces, 3 wide, 1 deep and 1 high.
    Warning: A is drawn in unconnected parts, which are moved as one.
    Found 1 fit, and there are no more.
    Level 1: 1 (includes the drawn fit)
    Only the drawn fit can be assembled.

    """)
}

test "--max-fits needs --fits, and a count of at least 1" with scenarios {
  with_tool(() => {
    ran = run_command(
      each("--max-fits 1 pair", "--fits --max-fits 0 pair", "--fits --max-fits -1 pair")
    )
    expect ran.exit_code == 2 and ran.stdout == "" and ran.stderr.contains("--max-fits")
  })
}

test "--verify applies to each fit" with scenarios {
  with_tool(() => {
    options = "--fits --brief --max-fits 3 --max-positions 1000"
    expect run_command(options, input: plugged_tiles).stdout.contains("{locked_fits}: 3 (includes")
    expect run_command("{options} --verify", input: plugged_tiles).stdout
      .contains("Undecided: 3 (includes")
  })
}

test "with --merge-mirrors, the Soma cube has the books' count" with scenarios {
  expect_fits("--merge-mirrors --brief", samples.soma, 0, """
    7 pieces, 3 wide, 3 deep and 3 high.
    Mirror images are counted as one.
    Found 240 fits, and there are no more.
    Level 1: 240 (includes the drawn fit)
    Other fits can be assembled, but none is easier.

    """)
}

const two_handed_burr = layers([
  "...... ..AA.. ..AA.. ..BB.. ..BB.. ......",
  "...... ..AA.. EE..EE EEEEEE ..BB.. ......",
  ".DDCC. .DAAC. ED.EEE EEDCEE .DBCC. .DDCC.",
  ".DDCC. .DA.C. FDAACF FDDBCF .DB.C. .DDCC.",
  "...... ..AA.. FFFFFF FF.BFF ..BB.. ......",
  "...... ..AA.. ..AA.. ..BB.. ..BB.. ......",
])

test "with --merge-mirrors, a burr that goes together left- or right-handed is unique"
    with scenarios {
  expect_fits("--merge-mirrors", two_handed_burr, 0, """
    6 pieces, 6 wide, 6 deep and 6 high.
    Mirror images are counted as one.
    Found 1 fit, and there are no more.
    Level 3: 1 (includes the drawn fit)
    Only the drawn fit can be assembled.

    """)
}

test "without it, that burr's mirror image is shown as another fit" with scenarios {
  image = layers([
    "...... ..AA.. ..AA.. ..BB.. ..BB.. ......",
    "...... ..AA.. CCCCCC CCB.CC ..BB.. ......",
    ".EEFF. .EEAF. CEAA.C CEBCCC .EEBF. .EEFF.",
    ".EEFF. .EAAF. D..DFD D.EDFD .EEBF. .EEFF.",
    "...... ..AA.. DDDDDD DDD.DD ..BB.. ......",
    "...... ..AA.. ..AA.. ..BB.. ..BB.. ......",
  ])
  expect_fits("", two_handed_burr, 0, """
    6 pieces, 6 wide, 6 deep and 6 high.
    Found 2 fits, and there are no more.
    Level 3: 2 (includes the drawn fit)
    Other fits can be assembled, but none is easier.

    // Level 3
    {image}
    """)
}

const three_blocks = layers(["ABB ACC", "AAB ACC"])

test "with --merge-mirrors, eight fits are five, and the drawn one's image isn't shown"
    with scenarios {
  expect_fits("--merge-mirrors", three_blocks, 0, """
    3 pieces, 3 wide, 2 deep and 2 high.
    Mirror images are counted as one.
    Found 5 fits, and there are no more.
    Level 1: 5 (includes the drawn fit)
    Other fits can be assembled, but none is easier.

    // Level 1
    AAC
    AAC

    ABC
    BBC

    """)
}

test "a shape that's left- or right-handed has nothing to merge" with scenarios {
  drawing = layers(["..B AAC", "..B .AC"])
  expect_fits("--merge-mirrors", drawing, 0, """
    3 pieces, 3 wide, 2 deep and 2 high.
    Mirror images are counted as one.
    Found 5 fits, and there are no more.
    Level 1: 5 (includes the drawn fit)
    Other fits can be assembled, but none is easier.

    // Level 1
    ..A
    BBA

    ..A
    .CC

    """)
}

test "with just as many merged fits as --max-fits, the report is complete" with scenarios {
  expect_fits("--merge-mirrors --brief --max-fits 5", three_blocks, 0, """
    3 pieces, 3 wide, 2 deep and 2 high.
    Mirror images are counted as one.
    Found 5 fits, and there are no more.
    Level 1: 5 (includes the drawn fit)
    Other fits can be assembled, but none is easier.

    """)
}

test "with more merged fits than --max-fits, it stops" with scenarios {
  expect_fits("--merge-mirrors --brief --max-fits 4", three_blocks, 3, """
    3 pieces, 3 wide, 2 deep and 2 high.
    Mirror images are counted as one.
    Found 4 fits, and stopped.
    Level 1: 4 (includes the drawn fit)
    Undecided: not every fit was found and judged.

    """)
}

test "--merge-mirrors needs --fits, and is in the help" with scenarios {
  with_tool(() => {
    ran = run_command("--merge-mirrors", input: three_blocks)
    expect ran.exit_code == 2 and ran.stdout == "" and ran.stderr.contains("--fits")
    expect run_command("--help").stdout.contains("--merge-mirrors")
  })
}

test "the line on mirror images comes after any warning" with scenarios {
  expect_fits("--merge-mirrors", "ABA", 0, """
    2 pieces, 3 wide, 1 deep and 1 high.
    Warning: A is drawn in unconnected parts, which are moved as one.
    Mirror images are counted as one.
    Found 1 fit, and there are no more.
    Level 1: 1 (includes the drawn fit)
    Only the drawn fit can be assembled.

    """)
}

test "a piece with no partner of the other hand is never shown mirrored" with scenarios {
  with_tool(() => {
    // A and C are screws of the same hand. The second drawing is the first in a mirror.
    drawing = each(layers(["AAB CAB", "CCB CAD"]), layers(["BAA BAC", "BCC DAC"]))
    plain = run_command("--fits", input: drawing).stdout
    expect plain.contains("// Level")
    expect run_command("--fits --merge-mirrors", input: drawing).stdout
      == plain.replace("Found", "Mirror images are counted as one.\nFound")
  })
}

// Step 1 leaves C at the mouth of the slot, where step 3 would slide B into it.
test "the steps say to carry a freed piece away" with scenarios {
  with_tool(() => {
    drawing = layers(["AAAA AAAA AAAA", "AAAA ABCA AACA", "AAAA AAAA AAAA"])
    expect run_command("--brief", input: drawing) == CommandResult {
      exit_code: 0,
      stdout: """
        3 pieces, 4 wide, 3 deep and 3 high.
        It comes apart, so it can be assembled.
        The first piece, C, comes free on move 1. Nothing can come free sooner.
        This plan takes 3 moves in all (1.2).
        Searched 3 positions.

        Disassembly
        Carry each freed piece or group away before the next step.
           1. Slide C forward 2, to free it from A+B.
           2. Slide B right 1.
           3. Slide B forward 2, to free it from A.

        Assembly
           1. Slide B back 2, to join it to A.
           2. Slide B left 1.
           3. Slide C back 2, to join it to A+B.

        """,
    }
  })
}

const cut_klotski = samples.slotted_tray(["ABBC", "ABBC", "DEKF", "LGHM", "I..J"], "Z..Z")
const nineteen_tiles = samples.slotted_tray(["BACDE", "FGHIJ", "KLMNO", "PQRS."], "ZZZZ.")

// test/large.sh runs these with no limit.
test "a block gets out from among many like ones, and the rest are locked in" with scenarios {
  set_time_limit(120s)
  with_tool(() => {
    ran = run_command("--brief --max-positions 1000000", input: each(cut_klotski, nineteen_tiles))
    expect ran.exit_code == 1
    expect ran.stdout.contains("The first piece, B, comes free on move 21. Nothing can come free")
    expect ran.stdout.contains("\n  21. Slide B forward ")
  })
}

const fifteen_tiles = samples.slotted_tray(["BACD", "EFGH", "IJKL", "MNO."], "ZZZ.")

test "--verify says undecided if it can't confirm a count of moves within the limit"
    with scenarios {
  set_time_limit(120s)
  with_tool(() => {
    expect run_command("--brief --max-positions 300000", input: fifteen_tiles).exit_code == 1
    ran = run_command("--brief --max-positions 300000 --verify", input: fifteen_tiles)
    expect ran.exit_code == 3 and not ran.stdout.contains("comes free on move")
  })
}

// test/large.sh has larger boxes, turned every way.
test "a box of dice is opened in two moves, with few positions searched" with scenarios {
  set_time_limit(120s)
  with_tool(() => {
    ran = run_command("--brief --max-positions 1000000", input: samples.box_of_dice(6, 24))
    expect ran.exit_code == 0 and ran.stdout.contains("The first piece, Y, comes free on move 2.")
    searched = ran.stdout.lines()[4].replace(",", "").words().get(1)?.to_int()
    expect searched is some(count) and count < 1_000_000
  })
}

// A lid, Y, is caught under the lip of its box, over seven small pieces. `front` is another row for
// each layer, if it isn't empty.
fn caught_lid(front: [Str] = ["", "", "", ""]) -> Text {
  wall = "ZZZZZZZZZ"
  layers([
    "{wall} ".repeat(8) + "{wall}{front[0]}",
    "{wall} ZABB.CCCZ Z.......Z ZDD.EE..Z ZD..EE.FZ Z......FZ ZGGGG.FFZ Z.......Z {wall}{front[1]}",
    "{wall} {"ZYYYYYYYZ ".repeat(7)}{wall}{front[2]}",
    "{wall} {wall} {"ZZ.....ZZ ".repeat(5)}{wall} {wall}{front[3]}",
  ])
}

// test/large.sh runs this and the chain with no limit.
test "a box with a caught lid is called locked without a count" with scenarios {
  with_tool(() => {
    expect run_command("--brief --max-positions 1000", input: caught_lid()) == CommandResult {
      exit_code: 1,
      stdout: """
        9 pieces, 9 wide, 9 deep and 4 high.
        {locked_line}
        Searched 2 positions.

        Nothing in A+B+C+D+E+F+G+Y+Z can come free, and Y+Z are locked even by themselves. Their positions weren't counted.

        """,
    }
  })
}

test "so it is after a peg has come out" with scenarios {
  with_tool(() => {
    pegged = caught_lid([" ZZZZZZZZZ", " ZZZZPZZZZ", " ZZZZZZZZZ", " ZZZZZZZZZ"])
    expect run_command("--brief --max-positions 1000", input: pegged) == CommandResult {
      exit_code: 1,
      stdout: """
        10 pieces, 9 wide, 10 deep and 4 high.
        {locked_line}
        The first piece, P, comes free on move 1. Nothing can come free sooner.
        Searched 3 positions.

        Disassembly, as far as it goes
           1. Slide P forward 1, to free it from A+B+C+D+E+F+G+Y+Z.

        Nothing in A+B+C+D+E+F+G+Y+Z can come free, and Y+Z are locked even by themselves. Their positions weren't counted.

        """,
    }
  })
}

const chain_bars = "....BBBBBBB.DDDDDDD.FFFFFFF...."
const chain_ends = "....B.....B.D.....D.F.....F...."

fn on_edge(row: Str) -> Text {
  air = ".".repeat(row.size)
  "{air} {air} {row} {air} {air}"
}

const chain = layers([
  on_edge(chain_bars),
  on_edge(chain_ends),
  "AAAAAAA.CCCCCCC.EEEEEEE.GGGGGGG A.....A.C.....C.E.....E.G.....G A...B.A.C.B.D.C.E.D.F.E.G.F...G "
    + "A.....A.C.....C.E.....E.G.....G AAAAAAA.CCCCCCC.EEEEEEE.GGGGGGG",
  on_edge(chain_ends),
  on_edge(chain_bars),
])

test "so is a chain, if the limit is enough for two links" with scenarios {
  with_tool(() => {
    expect run_command("--brief --verify --max-positions {each(45, 1000)}", input: chain)
      == CommandResult {
        exit_code: 1,
        stdout: """
          7 pieces, 31 wide, 5 deep and 5 high.
          {locked_line}
          Searched 45 positions.

          Nothing in A+B+C+D+E+F+G can come free, and A+B are locked even by themselves. Their positions weren't counted.

          """,
      }

    expect run_command("--max-positions 44", input: chain).exit_code == 3
  })
}

test "a group comes free first, and each side is then taken apart and drawn by itself"
    with scenarios {
  with_tool(() => {
    solid = "AAAACCCC AAAACCCC AAAACCCC"
    two_latches = layers([solid, "AAAACCCC AB.ACD.C AA.ACC.C", solid])
    expect run_command("", input: two_latches) == CommandResult {
      exit_code: 0,
      stdout: """
        4 pieces, 8 wide, 3 deep and 3 high.
        It comes apart, so it can be assembled.
        The first group, A+B, comes free on move 1. Nothing can come free sooner.
        In this plan the first piece, B, comes free on move 3.
        This plan takes 5 moves in all (1.2.2).
        Searched 5 positions.

        Disassembly
        Carry each freed piece or group away before the next step.
           1. Slide A+B up 3, to free it from C+D.
           2. Slide B right 1.
           3. Slide B forward 2, to free it from A.
           4. Slide D right 1.
           5. Slide D forward 2, to free it from C.

        Assembly
        Each drawing shows the step's result from above, with the back row first and layer 1 lowest.

           1. Slide D back 2, to join it to C.
              layer 1  layer 2  layer 3
              CCCC     CCCC     CCCC
              CCCC     C.DC     CCCC
              CCCC     CC.C     CCCC

           2. Slide D left 1.
              layer 1  layer 2  layer 3
              CCCC     CCCC     CCCC
              CCCC     CD.C     CCCC
              CCCC     CC.C     CCCC

           3. Slide B back 2, to join it to A.
              layer 1  layer 2  layer 3
              AAAA     AAAA     AAAA
              AAAA     A.BA     AAAA
              AAAA     AA.A     AAAA

           4. Slide B left 1.
              layer 1  layer 2  layer 3
              AAAA     AAAA     AAAA
              AAAA     AB.A     AAAA
              AAAA     AA.A     AAAA

           5. Slide A+B down 3, to join it to C+D.
              layer 1   layer 2   layer 3
              AAAACCCC  AAAACCCC  AAAACCCC
              AAAACCCC  AB.ACD.C  AAAACCCC
              AAAACCCC  AA.ACC.C  AAAACCCC

        """,
    }
  })
}

// The lid, Y, is locked in the box, Z, but it takes both to trap the cube, A.
const cube_under_lid = layers([
  "ZZZZZ ZZZZZ ZZZZZ ZZZZZ",
  "ZZZZZ ZA..Z Z...Z ZZZZZ",
  "ZZZZZ ZYYYZ ZYYYZ ZZZZZ",
  "ZZZZZ Z..ZZ Z...Z ZZZZZ",
])

test "three pieces that are joined only by being locked together get their count" with scenarios {
  with_tool(() => {
    expect run_command("--brief", input: cube_under_lid) == CommandResult {
      exit_code: 1,
      stdout: """
        3 pieces, 5 wide, 4 deep and 4 high.
        {locked_line}
        Searched 6 positions.

        A+Y+Z can reach 6 positions, and none frees anything.

        """,
    }
  })
}

test "three pieces that are joined only by being locked together are undecided at the limit"
    with scenarios {
  with_tool(() => {
    expect run_command("--brief --max-positions 2", input: cube_under_lid) == CommandResult {
      exit_code: 3,
      stdout: """
        3 pieces, 5 wide, 4 deep and 4 high.
        Undecided: the search reached its limit of positions.
        Searched 3 positions.

        The search of A+Y+Z was cut short, with nothing free yet.

        """,
    }
  })
}

test "a design is locked if one cluster is, though another's search was cut short" with scenarios {
  with_tool(() => {
    solid = "YYYZZZZZZ YYYZZZZZZ YYYZZZZZZ"
    two_cases = layers([solid, "YYYZZZZZZ YBYZA...Z YYYZZZZZZ", solid])
    expect run_command("--brief --max-positions 3", input: two_cases) == CommandResult {
      exit_code: 1,
      stdout: """
        4 pieces, 9 wide, 3 deep and 3 high.
        {locked_line}
        The first group, B+Y, comes free on move 1. Nothing can come free sooner.
        Searched 6 positions.

        Disassembly, as far as it goes
           1. Slide B+Y down 3, to free it from A+Z.

        Nothing in B+Y can slide.

        The search of A+Z was cut short, with nothing free yet.

        """,
    }
  })
}

test "with --merge-mirrors, nothing is merged if a handed piece has no partner" with scenarios {
  drawing = "// B is handed, and has no partner.\n" + layers(["..C BAA", "BBC BA."])
  expect_fits("--merge-mirrors", drawing, 0, """
    3 pieces, 3 wide, 2 deep and 2 high.
    Mirror images are counted as one.
    Found 8 fits, and there are no more.
    Level 1: 8 (includes the drawn fit)
    Other fits can be assembled, but none is easier.

    // Level 1
    ..A
    BBA

    CBA
    CB.

    """)
}

test "with --merge-mirrors, the Soma cube's shown fit is the first of its turns and reflections"
    with scenarios {
  expect_fits("--merge-mirrors", samples.soma, 0, """
    7 pieces, 3 wide, 3 deep and 3 high.
    Mirror images are counted as one.
    Found 240 fits, and there are no more.
    Level 1: 240 (includes the drawn fit)
    Other fits can be assembled, but none is easier.

    // Level 1
    AAB
    ABB
    LLL

    PAB
    PPT
    LZZ

    VVT
    PVT
    ZZT

    """)
}
