// These tests run the real main on a simulated machine. Those of locked designs are in
// main_locked.tests, and those of --fits are in main_fits.tests.
import server/scenarios { CommandResult, run_command, start_command }
import ./samples

pub fn with_tool(scene: fn()) {
  scenarios.run(main, autostart: false, files: [("pair", "AB\n")], scene)
}

pub fn expect_report(options: Str, drawing: Str, exit_code: Int, stdout: Str) {
  with_tool(() => {
    expect run_command(options, input: drawing) == CommandResult { exit_code, stdout }
  })
}

fn refusal(message: Str) -> CommandResult {
  CommandResult { exit_code: 2, stderr: "apart: {message}\n" }
}

// Each layer has its rows on one line.
pub fn layers(lines: [Str]) -> Text { lines.map(line => line.replace(" ", "\n") + "\n").join("\n") }

pub const locked_line =
  "It is locked against straight slides of one group at a time. Twisting isn't searched."

pub const locked_fits =
  "Locked against straight slides of one group at a time (twisting isn't searched)"

const nineteen_tiles = samples.slotted_tray(["BACDE", "FGHIJ", "KLMNO", "PQRS."], "ZZZZ.")

const fifteen_tiles = samples.slotted_tray(["BACD", "EFGH", "IJKL", "MNO."], "ZZZ.")

// Reading a drawing

test "the command reads a file or standard input" with scenarios {
  with_tool(() => {
    expect run_command("pair").stdout.starts_with("2 pieces, 2 wide, 1 deep and 1 high.\n")
    expect run_command("", input: "AB\n") == run_command("pair")
    expect run_command("--help").stdout.contains("usage")
  })
}

test "the command warns of a piece that can't be cut from one block" with scenarios {
  with_tool(() => {
    expect run_command("", input: "ABA").stdout.lines()[1]
      == "Warning: A is drawn in unconnected parts, which are moved as one."
  })
}

test "bad input is refused, with its line" with scenarios {
  with_tool(() => {
    expect run_command("x") == refusal(`"x": no such file or folder`)
    expect run_command("", input: ['A', 'B', '\n', 'A', 0xff])
      == refusal("line 2, column 2: expected a letter from A to Z or a to z, or a period")
    expect run_command("", input: "AB\nA#\n")
      == refusal("line 2, column 2: expected a letter from A to Z or a to z, or a period")
    expect run_command("", input: "AB\nA")
      == refusal("line 2: this row has 1 cell, but the first has 2")
    expect run_command("", input: "A\n\nB\nB")
      == refusal("line 3: this layer has 2 rows, but the first has 1")
    expect run_command("") == refusal("a puzzle needs at least two pieces")
  })
}

test "layers that are parted only by comments are refused" with scenarios {
  with_tool(() => {
    run_together =
      "// layer 1\nAAA\nAAA\nAAA\n// layer 2\nAAA\nABA\nAAA\n// layer 3\nAAA\nAAA\nAAA\n"
    expect run_command("--brief", input: run_together)
      == refusal("line 5: a comment can't be between two rows. Layers are parted by a blank line")

    parted = "// layer 1\nAAA\nAAA\nAAA\n// the floor\n\n"
      + "// layer 2\n// with the bead\nAAA\nABA\nAAA\n\n"
      + "// layer 3\nAAA\nAAA\nAAA\n// the lid\n"
    expect run_command("--brief", input: parted) == CommandResult {
      exit_code: 1,
      stdout: """
        2 pieces, 3 wide, 3 deep and 3 high.
        It is locked against straight slides of one group at a time. Twisting isn't searched.
        Searched 1 position.

        Nothing in A+B can slide.

        """,
    }
  })
}

// Options and exit codes

test "each verdict has its own exit code" with scenarios {
  with_tool(() => {
    sealed = samples.sealed(["A.."])
    expect run_command("pair").exit_code == 0
    expect run_command("", input: sealed).exit_code == 1
    expect run_command("--max-positions 2", input: sealed).exit_code == 3
    expect run_command("--max-positions 0", input: sealed).exit_code == 2
  })
}

test "--brief leaves out the drawings" with scenarios {
  with_tool(() => {
    expect run_command("pair").stdout.contains("layer 1")
    expect run_command("--brief pair").stdout
      .ends_with("\nAssembly\n   1. Slide A down 1, to join it to B.\n")
  })
}

test "--verify changes no report" with scenarios {
  with_tool(() => {
    tray = samples.sealed(samples.fifteen_rows)
    expect run_command("--verify", input: tray) == run_command("", input: tray)
    expect run_command("--verify pair") == run_command("pair")
  })
}

test "the refusal names the first option that needs --fits" with scenarios {
  with_tool(() => {
    (options, named) = each(
      ("--max-fits 1", "--max-fits"),
      ("--merge-mirrors", "--merge-mirrors"),
      ("--merge-mirrors --max-fits 1", "--max-fits"),
    )

    expect run_command("{options} pair") == refusal("{named} needs --fits (see --help)")
  })
}

test "--max-fits needs --fits, and a count of at least 1" with scenarios {
  with_tool(() => {
    ran = run_command(
      each("--max-fits 1 pair", "--fits --max-fits 0 pair", "--fits --max-fits -1 pair")
    )
    expect ran.exit_code == 2 and ran.stdout == "" and ran.stderr.contains("--max-fits")
  })
}

test "--merge-mirrors needs --fits, and is in the help" with scenarios {
  with_tool(() => {
    ran = run_command("--merge-mirrors pair")
    expect ran.exit_code == 2 and ran.stdout == "" and ran.stderr.contains("--fits")
    expect run_command("--help").stdout.contains("--merge-mirrors")
  })
}

test "a reader that goes away ends the tool with 141" with scenarios {
  with_tool(() => {
    process = start_command("pair")
    process.close_output()
    expect process.wait_for_exit(1m) == 141
  })
}

// Designs from which something comes free

// Step 1 leaves C at the mouth of the slot, where step 3 would slide B into it.
test "the steps say to carry a freed piece away" with scenarios {
  drawing = layers(["AAAA AAAA AAAA", "AAAA ABCA AACA", "AAAA AAAA AAAA"])
  expect_report("--brief", drawing, 0, """
    3 pieces, 4 wide, 3 deep and 3 high.
    It comes apart, so it can be assembled.
    The first piece, C, comes free on move 1. Nothing can come free sooner.
    This plan takes 3 moves in all (1.2).
    Searched 3 positions.

    Disassembly
    Carry each freed piece or group away before the next step.
       1. Slide C forward 2, to free it from A+B.
       2. Slide B right 1.
       3. Slide B forward 2, to free it from A.

    Assembly
       1. Slide B back 2, to join it to A.
       2. Slide B left 1.
       3. Slide C back 2, to join it to A+B.

    """)
}

test "a group comes free first, and each side is then taken apart and drawn by itself"
    with scenarios {
  solid = "AAAACCCC AAAACCCC AAAACCCC"
  two_latches = layers([solid, "AAAACCCC AB.ACD.C AA.ACC.C", solid])
  expect_report("", two_latches, 0, """
    4 pieces, 8 wide, 3 deep and 3 high.
    It comes apart, so it can be assembled.
    The first group, A+B, comes free on move 1. Nothing can come free sooner.
    In this plan the first piece, B, comes free on move 3.
    This plan takes 5 moves in all (1.2.2).
    Searched 5 positions.

    Disassembly
    Carry each freed piece or group away before the next step.
       1. Slide A+B up 3, to free it from C+D.
       2. Slide B right 1.
       3. Slide B forward 2, to free it from A.
       4. Slide D right 1.
       5. Slide D forward 2, to free it from C.

    Assembly
    Each drawing shows the step's result from above, with the back row first and layer 1 lowest.

       1. Slide D back 2, to join it to C.
          layer 1  layer 2  layer 3
          CCCC     CCCC     CCCC
          CCCC     C.DC     CCCC
          CCCC     CC.C     CCCC

       2. Slide D left 1.
          layer 1  layer 2  layer 3
          CCCC     CCCC     CCCC
          CCCC     CD.C     CCCC
          CCCC     CC.C     CCCC

       3. Slide B back 2, to join it to A.
          layer 1  layer 2  layer 3
          AAAA     AAAA     AAAA
          AAAA     A.BA     AAAA
          AAAA     AA.A     AAAA

       4. Slide B left 1.
          layer 1  layer 2  layer 3
          AAAA     AAAA     AAAA
          AAAA     AB.A     AAAA
          AAAA     AA.A     AAAA

       5. Slide A+B down 3, to join it to C+D.
          layer 1   layer 2   layer 3
          AAAACCCC  AAAACCCC  AAAACCCC
          AAAACCCC  AB.ACD.C  AAAACCCC
          AAAACCCC  AA.ACC.C  AAAACCCC

    """)
}

// test/dice.sh has larger boxes, turned every way.
test "a box of dice is opened in two moves, with few positions searched" with scenarios {
  set_time_limit(120s)
  with_tool(() => {
    ran = run_command("--brief --max-positions 1000000", input: samples.box_of_dice(6, 24))
    expect ran.exit_code == 0 and ran.stdout.contains("The first piece, Y, comes free on move 2.")
    searched = ran.stdout.lines()[4].replace(",", "").words().get(1)?.to_int()
    expect searched is some(count) and count < 1_000_000
  })
}

// test/like_blocks.sh runs these with no limit.
test "a block gets out from among many like ones, and the rest are locked in" with scenarios {
  set_time_limit(120s)
  with_tool(() => {
    drawing = each(samples.cut_klotski, nineteen_tiles)
    ran = run_command("--brief --max-positions 1000000", input: drawing)
    expect ran.exit_code == 1
    expect ran.stdout.contains("The first piece, B, comes free on move 21. Nothing can come free")
    expect ran.stdout.contains("\n  21. Slide B forward ")
  })
}

test "--verify says undecided if it can't confirm a count of moves within the limit"
    with scenarios {
  set_time_limit(120s)
  with_tool(() => {
    expect run_command("--brief --max-positions 300000", input: fifteen_tiles).exit_code == 1
    ran = run_command("--brief --max-positions 300000 --verify", input: fifteen_tiles)
    expect ran.exit_code == 3 and not ran.stdout.contains("comes free on move")
  })
}
