// Whole reports on rows that another x and y, or another depth, for one center would put in line.
import ./samples { bore, fine_bar, job_of, job_without_bar, plan_for, report_on }

test "a slip in a row that only lines up with that center is measured again" {
  holes = [
    bore("A", 0, centers: ["10 0.015 0", "45 0.020 0", "80 0.020 0"]),
    bore("B", 260, centers: ["10 0.020 0", "45 0.300 0", "80 -0.020 0"]),
    bore("C", 900, centers: ["10 0.005 0", "45 0.020 0", "80 0.000 0"]),
    bore("D", 1160, centers: ["10 0.015 0", "45 -0.005 0", "80 -0.020 0"]),
  ]

  expect report_on(job_without_bar(holes)) == """
    RECHECK: 2 passed, 0 failed, 2 to recheck

    Hole  Verdict  Smallest  Largest  Taper  Ovality  Off axis
    A     RECHECK   130.030  130.030  0.000    0.000     0.046
    B     RECHECK   130.030  130.030  0.000    0.000     0.254
    C     PASS      130.030  130.030  0.000    0.000     0.014
    D     PASS      130.030  130.030  0.000    0.000     0.021

    Sizes are in mm at 20 °C. The common axis runs from x=0.061 y=0.000 at 10 to x=0.001 y=0.000 at 1240.

    Measure again
      B: the center at depth 45 of B (line 19): if it was misread, the row may be in line
      Add each new reading as another line. If it bears out a fault, the hole fails. If it shows
      that the old reading was a slip, take that line out yourself, as the checker never will.

    Waiting on other holes
      A: off the common axis, which may have been pulled away by B

    """
}

test "each center that may have been misread is named, unless it's borne out" {
  holes = [
    bore("A", 0, centers: ["10 0.005 0", "45 -0.005 0", "80 0.000 0"]),
    bore("B", 260, centers: ["10 0.015 0", "45 0.005 0", "80 0.010 0"]),
    bore("C", 900, centers: ["10 0.000 0", "45 0.010 0", "80 -0.005 0"]),
    bore("D", 1160, centers: ["10 0.055 0", "45 0.055 0", "80 0.055 0", "80 0.055 0"]),
  ]

  expect report_on(job_without_bar(holes)) == """
    RECHECK: 3 passed, 0 failed, 1 to recheck

    Hole  Verdict  Smallest  Largest  Taper  Ovality  Off axis
    A     PASS      130.030  130.030  0.000    0.000     0.010
    B     PASS      130.030  130.030  0.000    0.000     0.010
    C     RECHECK   130.030  130.030  0.000    0.000     0.036
    D     PASS      130.030  130.030  0.000    0.000     0.017

    Sizes are in mm at 20 °C. The common axis runs from x=-0.005 y=0.000 at 10 to x=0.040 y=0.000 at 1240.

    Measure again
      C: the center at depth 80 of C (line 29): if it was misread, the row may be in line
      C: the center at depth 10 of D (line 36): if it was misread, the row may be in line
      C: the center at depth 45 of D (line 37): if it was misread, the row may be in line
      Add each new reading as another line. If it bears out a fault, the hole fails. If it shows
      that the old reading was a slip, take that line out yourself, as the checker never will.

    """
}

test "a center's mistyped depth is measured again" {
  // The row only just passes with B's middle center at depth 45.
  holes = [
    bore("A", 0, centers: ["10 0.010 0", "45 0.013 0", "80 0.052 0"]),
    bore("B", 120, centers: ["10 0.153 0", "4.5 0.188 0", "80 0.167 0"]),
  ]

  expect report_on(job_of(holes)) == """
    RECHECK: 1 passed, 0 failed, 1 to recheck

    Hole  Verdict  Smallest  Largest  Taper  Ovality  Off axis
    A     PASS      130.030  130.030  0.000    0.000     0.028
    B     RECHECK   130.030  130.030  0.000    0.000     0.063

    Sizes are in mm at 20 °C. The common axis runs from x=0.004 y=0.000 at 10 to x=0.204 y=0.000 at 200.

    Measure again
      B: the center at depth 4.5 of B (line 20): if it was misread, the row may be in line
      Add each new reading as another line. If it bears out a fault, the hole fails. If it shows
      that the old reading was a slip, take that line out yourself, as the checker never will.

    """

  expect plan_for(job_of(holes, fine_bar)).starts_with("NO PLAN")
}

test "a center that's typed at the wrong end of its hole is measured again" {
  a = bore("A", 0, centers: ["10 -0.018 0", "45 0.074 0", "80 0.107 0"])
  b = bore("B", 120, centers: ["10 0.127 0", "45 0.149 0", "8 0.228 0"])
  expect report_on(job_of([a, b]))
    .contains("the center at depth 8 of B (line 21): if it was misread")
}

test "a center is tried at the depth of any diameter, and at no depth that the sheet lacks" {
  // The row passes with B's middle center at depth 46 or 48.
  a = bore("A", 0, centers: ["10 0.010 0", "44 0.013 0", "80 0.052 0"])
  b = bore("B", 120, centers: ["10 0.153 0", "2 0.188 0", "80 0.167 0"])
  expect report_on(job_of([a, b])).starts_with("FAIL")

  size = each("130.030", "13.003")
  c = bore("C", 600, centers: []) + "diameter 46 0 {size}\ndiameter 48 0 {size}\n"
  printed = report_on(job_of([a, b, c]))
  expect printed.starts_with("RECHECK")
  expect printed.lines().count(line => line.contains("of B (line 20): if it was misread")) == 1
}
