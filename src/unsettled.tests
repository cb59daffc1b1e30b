// Whole reports and plans for rows in which a reading is still in doubt, or missing.
import ./samples { bore, fine_bar, job_of, plan_for, report_on }

// Its last center, on line 12, has 1.200 for 0.
fn worn_with_slip() -> Text {
  bore("A", 0, "130.500").replace("center 80 0 0", "center 80 1.2 0")
}

test "the bar isn't set by a doubted center, even in a worn hole" {
  expect plan_for(job_of([worn_with_slip(), bore("B", 600, "130.500")], fine_bar)) == """
    NO PLAN: measure first

      A: the center at depth 80 (line 12) is 1.200 (x=1.200 y=0.000) from the axis of the other centers

    """
}

test "a repeat that agrees lets the plan go ahead" {
  holes = [worn_with_slip() + "center 80 1.2 0\n", bore("B", 600, "130.500")]
  expect plan_for(job_of(holes, fine_bar)) == """
    PLAN: 0 to leave, 0 to cut, 0 to bush, 2 to weld

    Set the bar to x=0.755 y=0.000 at -150 and x=-0.642 y=0.000 at 1400.
      A: weld on 0.908 or more, then cut to between 130.000 and 130.063
      B: weld on 0.325 or more, then cut to between 130.000 and 130.063

    """
}

test "a rough hole's open centers join the first list in the report's order, but not its diameters" {
  a = bore("A", 0).replace("part=20", "part=72")
  b = bore("B", 400, "129.5")
    .replace("80 0 129.5", "80 0 129.6")
    .replace("center 45 0 0", "center 45 0.9 0")
  c = bore("C", 800).replace("part=20", "part=72").replace("center 80 0 0\n", "")
  expect plan_for(job_of([a, b, c], fine_bar)) == """
    NO PLAN: measure first

      A: the part and gauge temperatures (line 5) are 52 °C apart
      B: the center at depth 45 (line 20) is 0.900 (x=0.900 y=0.000) from the axis of the other centers
      C: the part and gauge temperatures (line 23) are 52 °C apart
      C: a center in the back third

    """
}

test "a hole isn't recut before the other holes have their centers" {
  a = bore("A", 0, "129.950", "0.100 0")
  holes = [a, bore("B", 420, centers: []), bore("C", 900), bore("D", 1320)]
  expect report_on(job_of(holes)) == """
    FAIL: 2 passed, 1 failed, 1 to recheck

    Hole  Verdict  Smallest  Largest  Taper  Ovality  Off axis
    A     FAIL      129.950  129.950  0.000    0.000     0.009
    B     RECHECK   130.030  130.030  0.000    0.000         -
    C     PASS      130.030  130.030  0.000    0.000     0.023
    D     PASS      130.030  130.030  0.000    0.000     0.017

    Sizes are in mm at 20 °C. The common axis runs from x=0.096 y=0.000 at 10 to x=-0.017 y=0.000 at 1400.

    Out of tolerance
      A: undersize, min 130.000: 129.950 at depth 10, 0° (line 6)

    Not measured yet
      B: a center in the front third
      B: a center in the back third

    Waiting on other holes
      A: no advice on cutting it while there's a doubt about B

    """
}

// Its middle center, on line 11, has -0.800 for 0.400.
fn rough_with_slip() -> Text {
  bore("A", 0, "129.500", "0.400 0").replace("center 45 0.400", "center 45 -0.800")
}

test "a hole isn't recut while another's metal rests on one center" {
  expect report_on(job_of([rough_with_slip(), bore("B", 120, "129.950")])) == """
    FAIL: 0 passed, 2 failed, 0 to recheck

    Hole  Verdict  Smallest  Largest  Taper  Ovality  Off axis
    A     FAIL      129.500  129.500  0.000    0.000     0.800
    B     FAIL      129.950  129.950  0.000    0.000     0.000

    Sizes are in mm at 20 °C. The common axis runs from x=0.000 y=0.000 at 10 to x=0.000 y=0.000 at 200.

    Out of tolerance
      A: undersize, min 130.000: 129.500 at depth 10, 0° (line 6)
      A: out of line, limit 0.030: the center at depth 10 (line 10) is 0.400 (x=0.400 y=0.000) from the axis of A and B
      A: out of line, limit 0.030: the center at depth 45 (line 11) is 0.800 (x=-0.800 y=0.000) from the axis of A and B
      A: out of line, limit 0.030: the center at depth 80 (line 12) is 0.400 (x=0.400 y=0.000) from the axis of A and B
      B: undersize, min 130.000: 129.950 at depth 10, 0° (line 15)

    Measure again
      A: line 11: without it, there'd be enough metal to recut
      Add each new reading as another line. If it bears out a fault, the hole fails. If it shows
      that the old reading was a slip, take that line out yourself, as the checker never will.

    Waiting on other holes
      B: no advice on cutting it while there's a doubt about A

    """
}

test "a hole isn't called too far off before the other holes have their centers" {
  b = bore("B", 420, center: "0.150 0")
  printed = report_on(job_of([bore("A", 0), b, bore("C", 900), bore("D", 1320, centers: [])]))
  expect printed.contains("  B: no advice on cutting it while there's a doubt about D\n")
  expect not printed.contains("Too much metal gone")
}

test "a hole isn't recut while another needs a center at its outermost diameter" {
  b = bore("B", 420, "129.820", "0.120 0").replace("center 80", "center 60")
  holes = [bore("A", 0), b, bore("C", 900), bore("D", 1320, "129.9"), bore("E", 1700)]
  printed = report_on(job_of(holes))
  expect printed.contains("  B: a center at depth 80, to see if a recut would clean up there\n")
  expect printed.ends_with("  D: no advice on cutting it while there's a doubt about B\n")
}

test "a hole that already waits names them all, in the sheet's order" {
  holes = [
    bore("A", 0).replace("center 80 0 0\n", ""),
    bore("B", 300, "129.900"),
    bore("C", 600).replace("center 45 0 0", "center 45 0.06 0"),
    bore("D", 900, centers: []),
  ]

  expect report_on(job_of(holes))
    .ends_with("  B: no advice on cutting it while there's a doubt about A, C and D\n")
}

test "a missing center doesn't hold back the advice on its own hole, or on one that's oversize" {
  b = bore("B", 420, center: "0.150 0").replace("center 80", "center 50")
  printed = report_on(job_of([bore("A", 0, "130.1"), b, bore("C", 900), bore("D", 1320)]))
  expect printed.contains("  B: a center in the back third\n")
  expect printed.contains("  B: boring it on the axis takes it to 130.330")
  expect printed.contains("  A: 130.100 at depth 10, 0° (line 6) is 0.037 over the max\n")
}

test "another hole's doubtful or missing diameter doesn't hold back a recut" {
  b = bore("B", 420, "129.820", "0.100 0").replace("80 0 129.820", "80 0 129.900")
  c = bore("C", 900).replace("diameter 80 90 130.030\n", "")
  printed = report_on(job_of([bore("A", 0), b, c, bore("D", 1320, "129.9"), bore("E", 1700)]))
  expect printed.contains("  B: line 17: without it, there'd be enough metal to recut\n")
  expect printed.contains("  D: to between 130.000 and 130.063, on its present center\n")
}

test "a plan doesn't leave a hole that has a depth with only mistyped diameters" {
  a = bore("A", 0, center: "0.1 0", more_diameters: ["45 0 13.030", "45 90 13.031"])
  holes = [a, bore("B", 400, "129.800", "0.1 0"), bore("C", 800, center: "0.1 0")]
  expect plan_for(job_of(holes, fine_bar)) == """
    NO PLAN: measure first

      A: the diameter at depth 45, 0°
      A: the diameter at depth 45, 90°

    Left out as mistyped
      A: 13.030 at depth 45, 0° (line 10)
      A: 13.031 at depth 45, 90° (line 11)

    """
}

test "a hole isn't recut while it has a depth with only mistyped diameters" {
  a = bore("A", 0, "129.900", more_diameters: ["45 0 1302.500", "45 90 1302.600"])
  expect report_on(job_of([a, bore("B", 600)])) == """
    FAIL: 1 passed, 1 failed, 0 to recheck

    Hole  Verdict  Smallest  Largest  Taper  Ovality  Off axis
    A     FAIL      129.900  129.900  0.000    0.000     0.000
    B     PASS      130.030  130.030  0.000    0.000     0.000

    Sizes are in mm at 20 °C. The common axis runs from x=0.000 y=0.000 at 10 to x=0.000 y=0.000 at 680.

    Out of tolerance
      A: undersize, min 130.000: 129.900 at depth 10, 0° (line 6)

    Not measured yet
      A: the diameter at depth 45, 0°
      A: the diameter at depth 45, 90°

    Left out as mistyped
      A: 1302.500 at depth 45, 0° (line 10)
      A: 1302.600 at depth 45, 90° (line 11)

    """
}

test "a mistyped diameter's depth and angle are each needed throughout, in the sheet's order" {
  a = bore("A", 0).replace("diameter 10 0", "diameter 45 30 13.030\ndiameter 10 0")
  expect plan_for(job_of([a, bore("B", 600, "129.9")], fine_bar)) == """
    NO PLAN: measure first

      A: the diameter at depth 45, 30°
      A: the diameter at depth 45, 0°
      A: the diameter at depth 45, 90°
      A: the diameter at depth 10, 30°
      A: the diameter at depth 80, 30°

    Left out as mistyped
      A: 13.030 at depth 45, 30° (line 6)

    """
}

test "a center's mistyped depth is measured again" {
  // The row only just passes with B's middle center at depth 45.
  holes = [
    bore("A", 0, centers: ["10 0.010 0", "45 0.013 0", "80 0.052 0"]),
    bore("B", 120, centers: ["10 0.153 0", "4.5 0.188 0", "80 0.167 0"]),
  ]

  expect report_on(job_of(holes)) == """
    RECHECK: 1 passed, 0 failed, 1 to recheck

    Hole  Verdict  Smallest  Largest  Taper  Ovality  Off axis
    A     PASS      130.030  130.030  0.000    0.000     0.028
    B     RECHECK   130.030  130.030  0.000    0.000     0.063

    Sizes are in mm at 20 °C. The common axis runs from x=0.004 y=0.000 at 10 to x=0.204 y=0.000 at 200.

    Measure again
      B: the center at depth 4.5 of B (line 20): if it was misread, the row may be in line
      Add each new reading as another line. If it bears out a fault, the hole fails. If it shows
      that the old reading was a slip, take that line out yourself, as the checker never will.

    """

  expect plan_for(job_of(holes, fine_bar)).starts_with("NO PLAN")
}

test "a center that's typed at the wrong end of its hole is measured again" {
  a = bore("A", 0, centers: ["10 -0.018 0", "45 0.074 0", "80 0.107 0"])
  b = bore("B", 120, centers: ["10 0.127 0", "45 0.149 0", "8 0.228 0"])
  expect report_on(job_of([a, b]))
    .contains("the center at depth 8 of B (line 21): if it was misread")
}

test "a center is tried at the depth of any diameter, and at no depth that the sheet lacks" {
  // The row passes with B's middle center at depth 46 or 48.
  a = bore("A", 0, centers: ["10 0.010 0", "44 0.013 0", "80 0.052 0"])
  b = bore("B", 120, centers: ["10 0.153 0", "2 0.188 0", "80 0.167 0"])
  expect report_on(job_of([a, b])).starts_with("FAIL")

  size = each("130.030", "13.003")
  c = bore("C", 600, centers: []) + "diameter 46 0 {size}\ndiameter 48 0 {size}\n"
  printed = report_on(job_of([a, b, c]))
  expect printed.starts_with("RECHECK")
  expect printed.lines().count(line => line.contains("of B (line 20): if it was misread")) == 1
}

// B is displaced, and C's middle center, on line 29, has 0.040 for 0.
fn displaced_with_slip() -> List<Text> {
  c = bore("C", 900).replace("center 45 0 0", "center 45 0.040 0")
  [bore("A", 0), bore("B", 420, center: "0.060 0"), c, bore("D", 1320)]
}

test "a slip in a hole that isn't suspected doesn't get a sound hole welded" {
  expect report_on(job_of(displaced_with_slip())) == """
    RECHECK: 2 passed, 0 failed, 2 to recheck

    Hole  Verdict  Smallest  Largest  Taper  Ovality  Off axis
    A     RECHECK   130.030  130.030  0.000    0.000     0.026
    B     RECHECK   130.030  130.030  0.000    0.000     0.039
    C     PASS      130.030  130.030  0.000    0.000     0.024
    D     PASS      130.030  130.030  0.000    0.000     0.011

    Sizes are in mm at 20 °C. The common axis runs from x=0.026 y=0.000 at 10 to x=0.010 y=0.000 at 1400.

    Measure again
      A: the center at depth 45 of C (line 29): without it, A wouldn't be out of line
      Add each new reading as another line. If it bears out a fault, the hole fails. If it shows
      that the old reading was a slip, take that line out yourself, as the checker never will.

    Waiting on other holes
      B: off the common axis, which may have been pulled away by A

    """

  expect plan_for(job_of(displaced_with_slip(), fine_bar)).starts_with("NO PLAN")
}
