// Whole reports on rows in which leaving out a suspected hole's center clears a hole.
import ./samples { bore, job_without_bar, report_on }

// A and B are sound, C has these centers, and D is displaced.
fn beside_displaced(centers: [Str]) -> List<Text> {
  [
    bore("A", 0),
    bore("B", 260),
    bore("C", 900, centers: centers),
    bore("D", 1160, center: "0 0.150"),
  ]
}

test "a slip beside a displaced hole is measured again" {
  holes = beside_displaced(["10 0 0", "45 0.300 0", "80 0 0"])
  expect report_on(job_without_bar(holes)) == """
    RECHECK: 2 passed, 0 failed, 2 to recheck

    Hole  Verdict  Smallest  Largest  Taper  Ovality  Off axis
    A     PASS      130.030  130.030  0.000    0.000     0.023
    B     PASS      130.030  130.030  0.000    0.000     0.017
    C     RECHECK   130.030  130.030  0.000    0.000     0.272
    D     RECHECK   130.030  130.030  0.000    0.000     0.074

    Sizes are in mm at 20 °C. The common axis runs from x=0.003 y=-0.023 at 10 to x=0.047 y=0.098 at 1240.

    Measure again
      C: the center at depth 45 of C (line 28): without it, C wouldn't be out of line
      Add each new reading as another line. If it bears out a fault, the hole fails. If it shows
      that the old reading was a slip, take that line out yourself, as the checker never will.

    Waiting on other holes
      D: off the common axis, which may have been pulled away by C

    """
}

test "with the slip taken out, the displaced hole fails" {
  holes = beside_displaced(["10 0 0", "80 0 0"])
  expect report_on(job_without_bar(holes)) == """
    FAIL: 2 passed, 1 failed, 1 to recheck

    Hole  Verdict  Smallest  Largest  Taper  Ovality  Off axis
    A     PASS      130.030  130.030  0.000    0.000     0.023
    B     PASS      130.030  130.030  0.000    0.000     0.013
    C     RECHECK   130.030  130.030  0.000    0.000     0.083
    D     FAIL      130.030  130.030  0.000    0.000     0.047

    Sizes are in mm at 20 °C. The common axis runs from x=0.000 y=-0.023 at 10 to x=0.000 y=0.111 at 1240.

    Out of tolerance
      D: out of line, limit 0.030: the center at depth 10 (line 35) is 0.150 (x=0.000 y=0.150) from the axis of A, B and C
      D: out of line, limit 0.030: the center at depth 45 (line 36) is 0.150 (x=0.000 y=0.150) from the axis of A, B and C
      D: out of line, limit 0.030: the center at depth 80 (line 37) is 0.150 (x=0.000 y=0.150) from the axis of A, B and C

    Too much metal gone
      D: boring it on the axis takes it to 130.330, and the max is 130.063

    Waiting on other holes
      C: off the common axis, which may have been pulled away by D

    """
}

test "a repeat that disagrees leaves the doubt standing" {
  holes = beside_displaced(["10 0 0", "45 0.300 0", "45 0 0", "80 0 0"])
  expect report_on(job_without_bar(holes)) == """
    RECHECK: 2 passed, 0 failed, 2 to recheck

    Hole  Verdict  Smallest  Largest  Taper  Ovality  Off axis
    A     PASS      130.030  130.030  0.000    0.000     0.024
    B     PASS      130.030  130.030  0.000    0.000     0.015
    C     RECHECK   130.030  130.030  0.000    0.000     0.274
    D     RECHECK   130.030  130.030  0.000    0.000     0.079

    Sizes are in mm at 20 °C. The common axis runs from x=0.002 y=-0.024 at 10 to x=0.042 y=0.089 at 1240.

    Measure again
      C: the center at depth 45 of C (line 28): without it, C wouldn't be out of line
      Add each new reading as another line. If it bears out a fault, the hole fails. If it shows
      that the old reading was a slip, take that line out yourself, as the checker never will.

    Waiting on other holes
      D: off the common axis, which may have been pulled away by C

    """
}

test "a repeat that agrees settles the doubt" {
  holes = beside_displaced(["10 0 0", "45 0.300 0", "45 0.302 0", "80 0 0"])
  expect report_on(job_without_bar(holes)) == """
    FAIL: 2 passed, 1 failed, 1 to recheck

    Hole  Verdict  Smallest  Largest  Taper  Ovality  Off axis
    A     PASS      130.030  130.030  0.000    0.000     0.024
    B     PASS      130.030  130.030  0.000    0.000     0.027
    C     FAIL      130.030  130.030  0.000    0.000     0.244
    D     RECHECK   130.030  130.030  0.000    0.000     0.105

    Sizes are in mm at 20 °C. The common axis runs from x=0.005 y=-0.024 at 10 to x=0.085 y=0.089 at 1240.

    Out of tolerance
      C: out of line, limit 0.030: the center at depth 10 (line 27) is 0.104 (x=0.000 y=-0.104) from the axis of A, B and D
      C: out of line, limit 0.030: the center at depth 45 (line 28) is 0.319 (x=0.300 y=-0.109) from the axis of A, B and D
      C: out of line, limit 0.030: the center at depth 45 (line 29) is 0.321 (x=0.302 y=-0.109) from the axis of A, B and D
      C: out of line, limit 0.030: the center at depth 80 (line 30) is 0.114 (x=0.000 y=-0.114) from the axis of A, B and D

    Too much metal gone
      C: boring it on the axis takes it to 130.672, and the max is 130.063

    Waiting on other holes
      D: off the common axis, which may have been pulled away by C

    """
}

test "two sound holes with a slip each are both measured again" {
  holes = [
    bore("A", 0, centers: ["10 0.300 0", "45 0 0", "80 0 0"]),
    bore("B", 600, centers: ["10 0 0", "45 0 0", "80 0 0.300"]),
  ]

  expect report_on(job_without_bar(holes)) == """
    RECHECK: 0 passed, 0 failed, 2 to recheck

    Hole  Verdict  Smallest  Largest  Taper  Ovality  Off axis
    A     RECHECK   130.030  130.030  0.000    0.000     0.189
    B     RECHECK   130.030  130.030  0.000    0.000     0.189

    Sizes are in mm at 20 °C. The common axis runs from x=0.112 y=-0.012 at 10 to x=-0.012 y=0.112 at 680.

    Measure again
      A: the center at depth 10 of A (line 9): without it, A wouldn't be out of line
      B: the center at depth 80 of B (line 20): without it, B wouldn't be out of line
      Add each new reading as another line. If it bears out a fault, the hole fails. If it shows
      that the old reading was a slip, take that line out yourself, as the checker never will.

    """
}

test "a hole can be cleared by the centers of other holes" {
  holes = [
    bore("A", 0, centers: ["10 3 0", "45 0 0", "80 0 0"]),
    bore("B", 500),
    bore("C", 1000, centers: ["10 0 2", "45 0 0", "80 0 0"]),
  ]

  expect report_on(job_without_bar(holes)) == """
    RECHECK: 0 passed, 0 failed, 3 to recheck

    Hole  Verdict  Smallest  Largest  Taper  Ovality  Off axis
    A     RECHECK   130.030  130.030  0.000    0.000     2.100
    B     RECHECK   130.030  130.030  0.000    0.000     0.421
    C     RECHECK   130.030  130.030  0.000    0.000     1.500

    Sizes are in mm at 20 °C. The common axis runs from x=0.903 y=-0.108 at 10 to x=-0.236 y=0.552 at 1080.

    Measure again
      A: the center at depth 10 of A (line 9): without it, A wouldn't be out of line
      B: the center at depth 10 of A (line 9): without it, B wouldn't be out of line
      B: the center at depth 10 of C (line 27): without it, B wouldn't be out of line
      C: the center at depth 10 of C (line 27): without it, C wouldn't be out of line
      Add each new reading as another line. If it bears out a fault, the hole fails. If it shows
      that the old reading was a slip, take that line out yourself, as the checker never will.

    """
}

test "a cleared hole still fails on its diameters, and isn't recut yet" {
  holes = [
    bore("A", 0, "129.000", centers: ["10 0.300 0", "45 0 0", "80 0 0"]),
    bore("B", 500, center: "0 0.150"),
    bore("C", 1000),
  ]

  expect report_on(job_without_bar(holes)) == """
    FAIL: 0 passed, 1 failed, 2 to recheck

    Hole  Verdict  Smallest  Largest  Taper  Ovality  Off axis
    A     FAIL      129.000  129.000  0.000    0.000     0.216
    B     RECHECK   130.030  130.030  0.000    0.000     0.107
    C     RECHECK   130.030  130.030  0.000    0.000     0.055

    Sizes are in mm at 20 °C. The common axis runs from x=0.090 y=0.050 at 10 to x=-0.024 y=0.050 at 1080.

    Out of tolerance
      A: undersize, min 130.000: 129.000 at depth 10, 0° (line 5)

    Measure again
      A: the center at depth 10 of A (line 9): without it, A wouldn't be out of line
      Add each new reading as another line. If it bears out a fault, the hole fails. If it shows
      that the old reading was a slip, take that line out yourself, as the checker never will.

    Waiting on other holes
      B: off the common axis, which may have been pulled away by A
      C: off the common axis, which may have been pulled away by A

    """
}

test "a displaced hole fails once the center that would clear it is borne out" {
  holes = [
    bore("A", 0, centers: ["10 -0.003 0", "45 -0.003 0", "80 0 0"]),
    bore("B", 500, centers: ["10 0.150 0", "10 0.158 0", "45 0.153 0", "80 0.144 0"]),
    bore("C", 1000, centers: ["10 0.006 0", "45 -0.006 0", "80 -0.006 0"]),
  ]

  expect report_on(job_without_bar(holes)) == """
    FAIL: 0 passed, 1 failed, 2 to recheck

    Hole  Verdict  Smallest  Largest  Taper  Ovality  Off axis
    A     RECHECK   130.030  130.030  0.000    0.000     0.064
    B     FAIL      130.030  130.030  0.000    0.000     0.099
    C     RECHECK   130.030  130.030  0.000    0.000     0.064

    Sizes are in mm at 20 °C. The common axis runs from x=0.061 y=0.000 at 10 to x=0.058 y=0.000 at 1080.

    Out of tolerance
      B: out of line, limit 0.030: the center at depth 10 (line 18) is 0.152 (x=0.152 y=0.000) from the axis of A and C
      B: out of line, limit 0.030: the center at depth 10 (line 19) is 0.160 (x=0.160 y=0.000) from the axis of A and C
      B: out of line, limit 0.030: the center at depth 45 (line 20) is 0.155 (x=0.155 y=0.000) from the axis of A and C
      B: out of line, limit 0.030: the center at depth 80 (line 21) is 0.146 (x=0.146 y=0.000) from the axis of A and C

    Too much metal gone
      B: boring it on the axis takes it to 130.350, and the max is 130.063

    Waiting on other holes
      A: off the common axis, which may have been pulled away by B
      C: off the common axis, which may have been pulled away by B

    """
}
