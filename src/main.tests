// These tests run the real main on a simulated machine.
import server/scenarios { CommandResult, run_command, write_file }
import ./samples { b_moved_to, bore, fine_bar, sheet_of, sheet_with }

fn with_tool(scene: fn()) { scenarios.run(main, autostart: false, scene) }

test "each verdict has its exit code" with scenarios {
  with_tool(() => {
    expect run_command("", input: sheet_with([])).exit_code == 0
    expect run_command("", input: sheet_with(b_moved_to("0.05"))).exit_code == 1
    expect run_command("", input: sheet_with([(5, "diameter 10 0 101")])).exit_code == 3
  })
}

test "a sheet comes from a file or from standard input" with scenarios {
  with_tool(() => {
    write_file("sheet", sheet_with([]))
    expect run_command("sheet").stdout.starts_with("PASS: 4 passed")
    expect run_command("-", input: sheet_with([])) == run_command("sheet")
  })
}

test "a sheet that can't be read gets no report" with scenarios {
  with_tool(() => {
    expect run_command("missing")
      == CommandResult { exit_code: 2, stderr: "bores: \"missing\": no such file or folder\n" }
    expect run_command("", input: sheet_with([(9, "center 10")]))
      == CommandResult { exit_code: 2, stderr: "bores: line 9: expected: center DEPTH X Y\n" }

    latin: List<u8> = [0xb0]
    write_file("latin", latin)
    expect run_command("latin")
      == CommandResult { exit_code: 2, stderr: "bores: the sheet isn't UTF-8 text\n" }
  })
}

test "a bar and a bush don't change the report" with scenarios {
  with_tool(() => {
    sheet = sheet_with(b_moved_to("0.05") + [(32, "diameter 10 0 101"), (33, "diameter 10 90 101")])
    extra = "\nbush min=102 max=102.054\nbar front=-100 back=1700 skim=0.02"
    expect run_command("", input: sheet + extra) == run_command("", input: sheet)
  })
}

test "each answer to --plan has its exit code" with scenarios {
  with_tool(() => {
    write_file("sheet", sheet_of([bore("A", 0), bore("B", 600)]))
    expect run_command("--plan sheet") == CommandResult { stdout: "PLAN: nothing to cut\n" }

    rough = sheet_of([bore("A", 0), bore("B", 600, "129.5")])
    planned = run_command("--plan", input: rough)
    expect planned.exit_code == 1 and planned.stdout.starts_with("PLAN: 1 to leave, 1 to cut")

    unfinished = run_command("--plan", input: rough.trim_suffix("center 80 0 0\n"))
    expect unfinished.exit_code == 3 and unfinished.stdout.starts_with("NO PLAN: measure first")
  })
}

test "--plan refuses a sheet with no bar, even if it passes" with scenarios {
  with_tool(() => {
    stderr = "bores: the sheet has no bar line, which --plan needs\n"
    sheet = sheet_with(each(b_moved_to("0"), b_moved_to("0.05")))
    expect run_command("--plan", input: sheet) == CommandResult { exit_code: 2, stderr }
  })
}

test "--plan takes twelve holes, and refuses thirteen" with scenarios {
  with_tool(() => {
    holes = List.filled_by(13, hole => bore("H{hole}", 100 * hole))
    expect run_command("--plan", input: sheet_of(holes[..12])).exit_code == 0
    expect run_command("", input: sheet_of(holes)).exit_code == 0

    stderr = "bores: --plan takes at most 12 holes, but there are 13\n"
    expect run_command("--plan", input: sheet_of(holes)) == CommandResult { exit_code: 2, stderr }
  })
}

test "a sheet with a mistyped diameter never exits as if it had passed" with scenarios {
  with_tool(() => {
    sheet = sheet_of([bore("A", 0), bore("B", 600)]) + "diameter 10 0 13.003\n"
    answer = run_command(each("", "--plan"), input: sheet)
    expect answer.exit_code == 3
    expect answer.stdout.ends_with(
      "\n\nLeft out as mistyped\n  B: 13.003 at depth 10, 0° (line 22)\n"
    )
  })
}

test "a size that can't be read is refused, and not left out as mistyped" with scenarios {
  with_tool(() => {
    size = each("0", "-130.030", "1000000.001", "5.1193001", "130,030")
    answer = run_command(each("", "--plan"), input: sheet_of([bore("A", 0, size)]))
    expect answer.exit_code == 2 and answer.stdout == ""
    expect answer.stderr.starts_with("bores: line 6: the size")
  })
}

fn expect_answer(arguments: Str, sheet: Str, answer: CommandResult) {
  with_tool(() => { expect run_command(arguments, input: sheet) == answer })
}

test "a row whose rounded sizes are on their limits passes" with scenarios {
  a = bore("A", 0, "130.043")
    .replace("10 0 130.043", "10 0 130.0634")
    .replace("80 0 130.043", "80 0 130.0375")
  b = bore("B", 600, "130.075", "0.010 0").replace("part=20", "part=35")
  stdout = """
    PASS: 2 passed, 0 failed, 0 to recheck

    Hole  Verdict  Smallest  Largest  Taper  Ovality  Off axis
    A     PASS      130.038  130.063  0.025    0.020     0.001
    B     PASS      130.052  130.052  0.000    0.000     0.001

    Sizes are in mm at 20 °C. The common axis runs from x=-0.001 y=0.000 at 10 to x=0.011 y=0.000 at 680.

    """

  expect_answer("", sheet_of([a, b]), CommandResult { stdout })
}

test "tapered and oval holes are recut, and an oversize one isn't" with scenarios {
  a = bore("A", 0, "130.010 130.012 130.045 130.047")
  b = bore("B", 420, "130.010 130.040 130.012 130.041")
  c = bore("C", 900, "130.055 130.063 130.064 130.070")
  stdout = """
    FAIL: 0 passed, 3 failed, 0 to recheck

    Hole  Verdict  Smallest  Largest  Taper  Ovality  Off axis
    A     FAIL      130.010  130.047  0.035    0.002     0.000
    B     FAIL      130.010  130.041  0.002    0.030     0.000
    C     FAIL      130.055  130.070  0.009    0.008     0.000

    Sizes are in mm at 20 °C. The common axis runs from x=0.000 y=0.000 at 10 to x=0.000 y=0.000 at 980.

    Out of tolerance
      A: taper of 0.035, limit 0.025: 130.045 at depth 80, 0° (line 8) against 130.010 at depth 10, 0° (line 6)
      B: ovality of 0.030, limit 0.020: 130.040 at depth 10, 90° (line 16) against 130.010 at depth 10, 0° (line 15)
      C: oversize, max 130.063: 130.070 at depth 80, 90° (line 27)

    Too much metal gone
      C: 130.064 at depth 80, 0° (line 26) is 0.001 over the max
      C: 130.070 at depth 80, 90° (line 27) is 0.007 over the max

    Can be recut
      A: to between 130.047 and 130.063, on its present center
      B: to between 130.041 and 130.063, on its present center

    """

  expect_answer("", sheet_of([a, b, c]), CommandResult { exit_code: 1, stdout })
}

test "one hole waits for the axis, and another for a center that a recut needs" with scenarios {
  b = bore("B", 420, "129.820", "0.120 0").replace("center 80", "center 60")
  holes = [bore("A", 0), b, bore("C", 900), bore("D", 1320, "129.900"), bore("E", 1700)]
  stdout = """
    FAIL: 2 passed, 2 failed, 1 to recheck

    Hole  Verdict  Smallest  Largest  Taper  Ovality  Off axis
    A     RECHECK   130.030  130.030  0.000    0.000     0.050
    B     FAIL      129.820  129.820  0.000    0.000     0.083
    C     PASS      130.030  130.030  0.000    0.000     0.024
    D     FAIL      129.900  129.900  0.000    0.000     0.012
    E     PASS      130.030  130.030  0.000    0.000     0.001

    Sizes are in mm at 20 °C. The common axis runs from x=0.050 y=0.000 at 10 to x=-0.001 y=0.000 at 1780.

    Out of tolerance
      B: undersize, min 130.000: 129.820 at depth 10, 0° (line 15)
      B: out of line, limit 0.030: the center at depth 10 (line 19) is 0.120 (x=0.120 y=0.000) from the axis of A, C, D and E
      B: out of line, limit 0.030: the center at depth 45 (line 20) is 0.120 (x=0.120 y=0.000) from the axis of A, C, D and E
      B: out of line, limit 0.030: the center at depth 60 (line 21) is 0.120 (x=0.120 y=0.000) from the axis of A, C, D and E
      D: undersize, min 130.000: 129.900 at depth 10, 0° (line 33)

    Not measured yet
      B: a center at depth 80, to see if a recut would clean up there

    Waiting on other holes
      A: off the common axis, which may have been pulled away by B
      D: no advice on cutting it while there's a doubt about B

    """

  expect_answer("", sheet_of(holes), CommandResult { exit_code: 1, stdout })
}

test "of two holes that are displaced together, only the one with metal to spare is recut"
    with scenarios {
  sound = [bore("A", 0), bore("B", 500), bore("C", 1000), bore("D", 1500)]
  displaced = [bore("E", 2000, center: "0.200 0"), bore("F", 2500, "129.000", "0.200 0")]
  stdout = """
    FAIL: 1 passed, 2 failed, 3 to recheck

    Hole  Verdict  Smallest  Largest  Taper  Ovality  Off axis
    A     RECHECK   130.030  130.030  0.000    0.000     0.051
    B     PASS      130.030  130.030  0.000    0.000     0.005
    C     RECHECK   130.030  130.030  0.000    0.000     0.047
    D     RECHECK   130.030  130.030  0.000    0.000     0.093
    E     FAIL      130.030  130.030  0.000    0.000     0.068
    F     FAIL      129.000  129.000  0.000    0.000     0.022

    Sizes are in mm at 20 °C. The common axis runs from x=-0.051 y=0.000 at 10 to x=0.184 y=0.000 at 2580.

    Out of tolerance
      E: out of line, limit 0.030: the center at depth 10 (line 46) is 0.200 (x=0.200 y=0.000) from the axis of A, B, C and D
      E: out of line, limit 0.030: the center at depth 45 (line 47) is 0.200 (x=0.200 y=0.000) from the axis of A, B, C and D
      E: out of line, limit 0.030: the center at depth 80 (line 48) is 0.200 (x=0.200 y=0.000) from the axis of A, B, C and D
      F: undersize, min 130.000: 129.000 at depth 10, 0° (line 51)
      F: out of line, limit 0.030: the center at depth 10 (line 55) is 0.200 (x=0.200 y=0.000) from the axis of A, B, C and D
      F: out of line, limit 0.030: the center at depth 45 (line 56) is 0.200 (x=0.200 y=0.000) from the axis of A, B, C and D
      F: out of line, limit 0.030: the center at depth 80 (line 57) is 0.200 (x=0.200 y=0.000) from the axis of A, B, C and D

    Too much metal gone
      E: boring it on the axis takes it to 130.430, and the max is 130.063

    Can be recut
      F: to between 130.000 and 130.063, on the axis of A, B, C and D, from x=0.000 y=0.000 at 2500 to x=0.000 y=0.000 at 2590

    Waiting on other holes
      A: off the common axis, which may have been pulled away by E and F
      C: off the common axis, which may have been pulled away by E and F
      D: off the common axis, which may have been pulled away by E and F

    """

  expect_answer("", sheet_of(sound[..] + displaced), CommandResult { exit_code: 1, stdout })
}

test "a hole that has hardly been measured is told what's missing" with scenarios {
  a = bore("A", 0).cut_text("diameter 10 90").0 + "diameter 10 170 130.031\ncenter 10 0 0\n"
  stdout = """
    RECHECK: 0 passed, 0 failed, 1 to recheck

    Hole  Verdict  Smallest  Largest  Taper  Ovality  Off axis
    A     RECHECK   130.030  130.031      -    0.001     0.000

    Sizes are in mm at 20 °C. There are too few centers to fit an axis.

    Not measured yet
      A: diameters in the back third
      A: a center in the back third
      A: diameters in two directions at least 45° apart

    """

  expect_answer("", sheet_of([a]), CommandResult { exit_code: 3, stdout })
}

test "there's no plan for a row that only a mistyped diameter keeps from passing" with scenarios {
  holes = [bore("A", 0) + "diameter 10 90 13.034\n", bore("B", 600)]
  stdout = """
    NO PLAN: measure first

    Left out as mistyped
      A: 13.034 at depth 10, 90° (line 13)

    """

  expect_answer("--plan", sheet_of(holes, fine_bar), CommandResult { exit_code: 3, stdout })
}

test "there's no plan to weld a hole that isn't oversize while a diameter is in doubt"
    with scenarios {
  a = bore("A", 0, "129.500 129.500 129.600 129.500")
  d = bore("D", 900, "129.500 129.500 130.100 129.500")
  stdout = """
    NO PLAN: measure first

      A: 129.600 at depth 80, 0° (line 8): without it, there'd be no taper or ovality
      D: 130.100 at depth 80, 0° (line 35): without it, there'd be no oversize, taper or ovality

    """

  expect_answer(
    "--plan",
    sheet_of([a, bore("B", 300), bore("C", 600), d], fine_bar),
    CommandResult { exit_code: 3, stdout },
  )
}

test "a misspelled line refuses the sheet" with scenarios {
  a = bore("A", 0).replace("diameter 80 0", "diamter 80 0")
  stderr = "bores: line 8: \"diamter\" isn't alignment, expansion, bar, hole, bush, temperature,"
    + " diameter or center\n"
  expect_answer("", sheet_of([a, bore("B", 600)]), CommandResult { exit_code: 2, stderr })
}
