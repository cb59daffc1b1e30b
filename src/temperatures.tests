// Whole reports on rows in which a part and its gauge are far apart in temperature.
import ./samples { bore, job_without_bar, report_on }

test "a mistyped temperature neither condemns a good hole nor passes a bad one" {
  holes = [
    bore("A", 0, "130.039", heat: "part=72 gauge=21"),
    bore("B", 500, "130.120", heat: "part=72 gauge=21"),
    bore("C", 1000, heat: "part=27.5 gauge=72"),
  ]

  expect report_on(job_without_bar(holes)) == """
    RECHECK: 0 passed, 0 failed, 3 to recheck

    Hole  Verdict  Smallest  Largest  Taper  Ovality  Off axis
    A     RECHECK   129.961  129.961  0.000    0.000     0.000
    B     RECHECK   130.042  130.042  0.000    0.000     0.000
    C     RECHECK   130.096  130.096  0.000    0.000     0.000

    Sizes are in mm at 20 °C. The common axis runs from x=0.000 y=0.000 at 10 to x=0.000 y=0.000 at 1080.

    Measure again
      A: the part and gauge temperatures (line 4) are 51 °C apart
      B: the part and gauge temperatures (line 13) are 51 °C apart
      C: the part and gauge temperatures (line 22) are 44.5 °C apart
      Add each new reading as another line. If it bears out a fault, the hole fails. If it shows
      that the old reading was a slip, take that line out yourself, as the checker never will.

    """
}

test "temperatures that are far apart are believed if another line of the hole agrees" {
  holes = [
    bore("A", 0, "130.060", heat: "part=40 gauge=20"),
    bore("B", 260, "130.080", heat: "part=55 gauge=21\ntemperature part=52 gauge=20"),
    bore("C", 900, "130.080", heat: "part=55.5 gauge=21\ntemperature part=52 gauge=20"),
    bore("D", 1160, "129.700", center: "0.150 0", heat: "part=72 gauge=21"),
  ]

  expect report_on(job_without_bar(holes)) == """
    FAIL: 2 passed, 1 failed, 1 to recheck

    Hole  Verdict  Smallest  Largest  Taper  Ovality  Off axis
    A     PASS      130.030  130.030  0.000    0.000     0.023
    B     PASS      130.031  130.031  0.000    0.000     0.009
    C     RECHECK   130.031  130.031  0.000    0.000     0.073
    D     FAIL      129.623  129.623  0.000    0.000     0.059

    Sizes are in mm at 20 °C. The common axis runs from x=-0.023 y=0.000 at 10 to x=0.098 y=0.000 at 1240.

    Out of tolerance
      D: out of line, limit 0.030: the center at depth 10 (line 38) is 0.150 (x=0.150 y=0.000) from the axis of A, B and C
      D: out of line, limit 0.030: the center at depth 45 (line 39) is 0.150 (x=0.150 y=0.000) from the axis of A, B and C
      D: out of line, limit 0.030: the center at depth 80 (line 40) is 0.150 (x=0.150 y=0.000) from the axis of A, B and C

    Measure again
      C: the part and gauge temperatures (line 23) are 34.5 °C apart
      C: the part and gauge temperatures (line 24) are 32 °C apart
      D: the part and gauge temperatures (line 33) are 51 °C apart
      Add each new reading as another line. If it bears out a fault, the hole fails. If it shows
      that the old reading was a slip, take that line out yourself, as the checker never will.

    Waiting on other holes
      C: off the common axis, which may have been pulled away by D

    """
}
