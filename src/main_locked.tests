// What the real main says of locked designs.
import server/scenarios { CommandResult, run_command }
import ./main { expect_report, layers, locked_fits, locked_line, with_tool }
import ./samples

const plugged_tiles = samples.plugged(samples.fifteen_rows)

const twenty_cubes = samples.tray_of_eight(["ABCDEFGH", "IJKLMNOP", "QRST...."])

// Each cube has 64 positions alone with the case.
const twenty_cubes_report = """
  21 pieces, 10 wide, 10 deep and 3 high.
  {locked_line}
  Searched 1,280 positions.

  Each of A+B+C+D+E+F+G+H+I+J+K+L+M+N+O+P+Q+R+S+T is trapped by Z alone. Their positions weren't counted.

  """

const eight_unlike =
  samples.tray_of_eight(["ABBCCC..", "DD.EE.FF", "D..EE.F.", "......F.", "GGGG.H..", "....HHH."])

// The lid, Y, is locked in the box, Z, but it takes both to trap the cube, A.
const cube_under_lid = layers([
  "ZZZZZ ZZZZZ ZZZZZ ZZZZZ",
  "ZZZZZ ZA..Z Z...Z ZZZZZ",
  "ZZZZZ ZYYYZ ZYYYZ ZZZZZ",
  "ZZZZZ Z..ZZ Z...Z ZZZZZ",
])

// A lid, Y, is caught under the lip of its box, over seven small pieces. `front` is another row for
// each layer, if it isn't empty.
fn caught_lid(front: [Str] = ["", "", "", ""]) -> Text {
  wall = "ZZZZZZZZZ"
  layers([
    "{wall} ".repeat(8) + "{wall}{front[0]}",
    "{wall} ZABB.CCCZ Z.......Z ZDD.EE..Z ZD..EE.FZ Z......FZ ZGGGG.FFZ Z.......Z {wall}{front[1]}",
    "{wall} {"ZYYYYYYYZ ".repeat(7)}{wall}{front[2]}",
    "{wall} {wall} {"ZZ.....ZZ ".repeat(5)}{wall} {wall}{front[3]}",
  ])
}

const chain_bars = "....BBBBBBB.DDDDDDD.FFFFFFF...."

const chain_ends = "....B.....B.D.....D.F.....F...."

fn on_edge(row: Str) -> Text {
  air = ".".repeat(row.size)
  "{air} {air} {row} {air} {air}"
}

const chain = layers([
  on_edge(chain_bars),
  on_edge(chain_ends),
  "AAAAAAA.CCCCCCC.EEEEEEE.GGGGGGG A.....A.C.....C.E.....E.G.....G A...B.A.C.B.D.C.E.D.F.E.G.F...G "
    + "A.....A.C.....C.E.....E.G.....G AAAAAAA.CCCCCCC.EEEEEEE.GGGGGGG",
  on_edge(chain_ends),
  on_edge(chain_bars),
])

// Clusters whose positions are counted

// Twenty sliding tiles reach half of their 21! arrangements.
test "a tray is found to be locked though it has more positions than fit in an Int" with scenarios {
  with_tool(() => {
    ran = run_command("--brief", input: samples.sealed(["ABCDEFG", "HIJKLMN", "OPQRST."]))
    expect ran.exit_code == 1
    expect ran.stdout.contains("Searched 25,545,471,085,854,720,000 positions.")
    expect ran.stdout.contains("can reach 25,545,471,085,854,720,000 positions, and none frees")
  })
}

// Each cell is drawn as five by five by five, which makes the keys eight words long.
test "the 15-puzzle is found to be locked though it's drawn finely" with scenarios {
  with_tool(() => {
    tray = samples.enlarged(samples.sealed(samples.fifteen_rows), 5)
    expect run_command("--brief", input: tray).exit_code == 1
  })
}

test "a generous limit doesn't stop the 15-puzzle from being counted" with scenarios {
  tray = samples.sealed(samples.fifteen_rows)
  expect_report("--brief --max-positions 1000000000", tray, 1, """
    16 pieces, 6 wide, 6 deep and 3 high.
    {locked_line}
    Searched 10,461,394,944,000 positions.

    A+B+C+D+E+F+G+H+I+J+K+L+M+N+O+Z can reach 10,461,394,944,000 positions, and none frees anything.

    """)
}

test "with no cage or knot, a limit leaves it undecided only if that many positions are visited"
    with scenarios {
  with_tool(() => {
    counted = run_command("", input: plugged_tiles)
    expect counted.exit_code == 1 and counted.stdout.contains("reach 10,461,394,944,000 positions")
    expect run_command("--max-positions 1000", input: plugged_tiles) == counted
    expect run_command("--max-positions 100", input: plugged_tiles).exit_code == 3
  })
}

test "--verify keeps to the limit, and says undecided if it can't confirm a count" with scenarios {
  with_tool(() => {
    ran = run_command("--verify --max-positions 1000", input: plugged_tiles)
    expect ran.exit_code == 3 and ran.stdout.contains("Searched 2,184 positions.")

    // One has a cage, and the other is small enough that it's always confirmed.
    for tray in [samples.sealed(samples.fifteen_rows), samples.plugged(["ABCD", "EFG."])] {
      counted = run_command("", input: tray)
      expect counted.exit_code == 1
      expect run_command("--verify --max-positions 1000", input: tray) == counted
    }
  })
}

test "a design is locked if one cluster is, though another's search was cut short" with scenarios {
  solid = "YYYZZZZZZ YYYZZZZZZ YYYZZZZZZ"
  two_cases = layers([solid, "YYYZZZZZZ YBYZA...Z YYYZZZZZZ", solid])
  expect_report("--brief --max-positions 3", two_cases, 1, """
    4 pieces, 9 wide, 3 deep and 3 high.
    {locked_line}
    The first group, B+Y, comes free on move 1. Nothing can come free sooner.
    Searched 6 positions.

    Disassembly, as far as it goes
       1. Slide B+Y down 3, to free it from A+Z.

    Nothing in B+Y can slide.

    The search of A+Z was cut short, with nothing free yet.

    """)
}

// Clusters that one piece traps

test "loose cubes in a sealed tray are called locked without a count" with scenarios {
  set_time_limit(120s)
  with_tool(() => {
    expect run_command("--brief", input: twenty_cubes)
      == CommandResult { exit_code: 1, stdout: twenty_cubes_report }
  })
}

test "unlike pieces in a sealed tray are called trapped and are drawn, even with --verify"
    with scenarios {
  set_time_limit(120s)
  expect_report("--verify", eight_unlike, 1, """
    9 pieces, 10 wide, 10 deep and 3 high.
    {locked_line}
    Searched 390 positions.

    Each of A+B+C+D+E+F+G+H is trapped by Z alone. Their positions weren't counted.
          layer 1     layer 2     layer 3
          ZZZZZZZZZZ  ZZZZZZZZZZ  ZZZZZZZZZZ
          ZZZZZZZZZZ  ZABBCCC..Z  ZZZZZZZZZZ
          ZZZZZZZZZZ  ZDD.EE.FFZ  ZZZZZZZZZZ
          ZZZZZZZZZZ  ZD..EE.F.Z  ZZZZZZZZZZ
          ZZZZZZZZZZ  Z......F.Z  ZZZZZZZZZZ
          ZZZZZZZZZZ  ZGGGG.H..Z  ZZZZZZZZZZ
          ZZZZZZZZZZ  Z....HHH.Z  ZZZZZZZZZZ
          ZZZZZZZZZZ  Z........Z  ZZZZZZZZZZ
          ZZZZZZZZZZ  Z........Z  ZZZZZZZZZZ
          ZZZZZZZZZZ  ZZZZZZZZZZ  ZZZZZZZZZZ

    """)
}

test "the pieces that are left after one has come out through the lid are called trapped"
    with scenarios {
  set_time_limit(120s)
  holed = eight_unlike.replace("\n\nZZZZZZZZZZ\nZZ", "\n\nZZZZZZZZZZ\nZ.")
  expect_report("--brief", holed, 1, """
    9 pieces, 10 wide, 10 deep and 3 high.
    {locked_line}
    The first piece, A, comes free on move 1. Nothing can come free sooner.
    Searched 327 positions.

    Disassembly, as far as it goes
       1. Slide A up 2, to free it from B+C+D+E+F+G+H+Z.

    Each of B+C+D+E+F+G+H is trapped by Z alone. Their positions weren't counted.

    """)
}

test "a cluster that reaches the limit is still locked, if one piece traps the rest"
    with scenarios {
  with_tool(() => {
    expect run_command("--brief --max-positions {each(64, 1000)}", input: twenty_cubes)
      == CommandResult { exit_code: 1, stdout: twenty_cubes_report }
    expect run_command("--max-positions 63", input: twenty_cubes).exit_code == 3
  })
}

test "--verify settles a sealed tray whose case isn't its largest piece" with scenarios {
  with_tool(() => {
    tray = samples.tiles_on_block(12)
    expect run_command("--verify --brief", input: tray).exit_code == 1
  })
}

// Knots

test "a knot is counted if that's quick, and --verify confirms the count within the limit"
    with scenarios {
  with_tool(() => {
    knot = samples.knotted(samples.fifteen_rows)
    counted = run_command("", input: knot)
    expect counted.exit_code == 1 and counted.stdout.contains("reach 10,461,394,944,000 positions")
    expect run_command("--verify --max-positions 1000", input: knot) == counted
    expect run_command("--max-positions 100", input: knot).stdout.contains(
      "Z+z are locked even by themselves. Their positions weren't counted.\n      layer 1"
    )
    expect run_command("--fits --max-fits 3 --verify --max-positions 100", input: knot).stdout
      .contains("{locked_fits}: 3 (includes")
  })
}

// test/knots.sh runs this and the chain with no limit.
test "a box with a caught lid is called locked without a count" with scenarios {
  expect_report("--brief --max-positions 1000", caught_lid(), 1, """
    9 pieces, 9 wide, 9 deep and 4 high.
    {locked_line}
    Searched 2 positions.

    Nothing in A+B+C+D+E+F+G+Y+Z can come free, and Y+Z are locked even by themselves. Their positions weren't counted.

    """)
}

test "a box with a caught lid is called locked after a peg has come out" with scenarios {
  pegged = caught_lid([" ZZZZZZZZZ", " ZZZZPZZZZ", " ZZZZZZZZZ", " ZZZZZZZZZ"])
  expect_report("--brief --max-positions 1000", pegged, 1, """
    10 pieces, 9 wide, 10 deep and 4 high.
    {locked_line}
    The first piece, P, comes free on move 1. Nothing can come free sooner.
    Searched 3 positions.

    Disassembly, as far as it goes
       1. Slide P forward 1, to free it from A+B+C+D+E+F+G+Y+Z.

    Nothing in A+B+C+D+E+F+G+Y+Z can come free, and Y+Z are locked even by themselves. Their positions weren't counted.

    """)
}

test "a chain is called locked without a count, if the limit is enough for two links"
    with scenarios {
  with_tool(() => {
    expect run_command("--brief --verify --max-positions {each(45, 1000)}", input: chain)
      == CommandResult {
        exit_code: 1,
        stdout: """
          7 pieces, 31 wide, 5 deep and 5 high.
          {locked_line}
          Searched 45 positions.

          Nothing in A+B+C+D+E+F+G can come free, and A+B are locked even by themselves. Their positions weren't counted.

          """,
      }

    expect run_command("--max-positions 44", input: chain).exit_code == 3
  })
}

test "three pieces that are joined only by being locked together get their count" with scenarios {
  expect_report("--brief", cube_under_lid, 1, """
    3 pieces, 5 wide, 4 deep and 4 high.
    {locked_line}
    Searched 6 positions.

    A+Y+Z can reach 6 positions, and none frees anything.

    """)
}

test "three pieces that are joined only by being locked together are undecided at the limit"
    with scenarios {
  expect_report("--brief --max-positions 2", cube_under_lid, 3, """
    3 pieces, 5 wide, 4 deep and 4 high.
    Undecided: the search reached its limit of positions.
    Searched 3 positions.

    The search of A+Y+Z was cut short, with nothing free yet.

    """)
}
