// Whole reports and plans for sheets that have mistyped diameters.
import ./samples { bore, fine_bar, job_of, job_without_bar, plan_for, report_on }

const sound = "130.030 130.034 130.028 130.031"
const rough = "129.840 129.846 129.838 129.843"
const short_bar = "front=-150 back=850 skim=0.020"

test "a misplaced decimal point doesn't hide the hole's real figures" {
  holes = [bore("A", 0, "130.030 13.034 130.028 130.031"), bore("B", 600, sound)]
  expect report_on(job_without_bar(holes)) == """
    RECHECK: 1 passed, 0 failed, 1 to recheck

    Hole  Verdict  Smallest  Largest  Taper  Ovality  Off axis
    A     RECHECK   130.028  130.031  0.002    0.003     0.000
    B     PASS      130.028  130.034  0.003    0.004     0.000

    Sizes are in mm at 20 °C. The common axis runs from x=0.000 y=0.000 at 10 to x=0.000 y=0.000 at 680.

    Not measured yet
      A: the diameter at depth 10, 90°

    Left out as mistyped
      A: 13.034 at depth 10, 90° (line 6)

    """
}

test "two mistyped diameters don't fail a hole" {
  holes = [bore("A", 0, sound), bore("B", 600, "1300.30 130.034 130.028 1300.31")]
  expect report_on(job_without_bar(holes)) == """
    RECHECK: 1 passed, 0 failed, 1 to recheck

    Hole  Verdict  Smallest  Largest  Taper  Ovality  Off axis
    A     PASS      130.028  130.034  0.003    0.004     0.000
    B     RECHECK   130.028  130.034      -        -     0.000

    Sizes are in mm at 20 °C. The common axis runs from x=0.000 y=0.000 at 10 to x=0.000 y=0.000 at 680.

    Not measured yet
      B: the diameter at depth 10, 0°
      B: the diameter at depth 80, 90°

    Left out as mistyped
      B: 1300.300 at depth 10, 0° (line 14)
      B: 1300.310 at depth 80, 90° (line 17)

    """
}

test "a hole in inches isn't recut, and a doubtful temperature hides no mistyped diameter" {
  holes = [
    bore("A", 0, "5.1193 5.1194 5.1192 5.1193"),
    bore("B", 600, "130.030 130.034 1300.28 130.031", heat: "part=48 gauge=20"),
  ]

  expect report_on(job_without_bar(holes)) == """
    RECHECK: 0 passed, 0 failed, 2 to recheck

    Hole  Verdict  Smallest  Largest  Taper  Ovality  Off axis
    A     RECHECK         -        -      -        -     0.000
    B     RECHECK   129.987  129.991  0.003    0.004     0.000

    Sizes are in mm at 20 °C. The common axis runs from x=0.000 y=0.000 at 10 to x=0.000 y=0.000 at 680.

    Measure again
      B: the part and gauge temperatures (line 13) are 28 °C apart
      Add each new reading as another line. If it bears out a fault, the hole fails. If it shows
      that the old reading was a slip, take that line out yourself, as the checker never will.

    Not measured yet
      A: diameters in the front third
      A: diameters in the back third
      A: diameters in two directions at least 45° apart
      A: the diameter at depth 10, 0°
      A: the diameter at depth 10, 90°
      A: the diameter at depth 80, 0°
      A: the diameter at depth 80, 90°
      B: the diameter at depth 80, 0°

    Left out as mistyped
      A: 5.119 at depth 10, 0° (line 5)
      A: 5.119 at depth 10, 90° (line 6)
      A: 5.119 at depth 80, 0° (line 7)
      A: 5.119 at depth 80, 90° (line 8)
      B: 1299.854 at depth 80, 0° (line 16)

    """
}

test "a hole fails, and is recut, on its other diameters" {
  holes = [
    bore("A", 0, "129.840 129.846 1298.38 129.843", more_diameters: ["80 0 129.838"]),
    bore("B", 600, sound),
  ]
  expect report_on(job_without_bar(holes)) == """
    FAIL: 1 passed, 1 failed, 0 to recheck

    Hole  Verdict  Smallest  Largest  Taper  Ovality  Off axis
    A     FAIL      129.838  129.846  0.003    0.006     0.000
    B     PASS      130.028  130.034  0.003    0.004     0.000

    Sizes are in mm at 20 °C. The common axis runs from x=0.000 y=0.000 at 10 to x=0.000 y=0.000 at 680.

    Out of tolerance
      A: undersize, min 130.000: 129.838 at depth 80, 0° (line 9)

    Can be recut
      A: to between 130.000 and 130.063, on its present center

    Left out as mistyped
      A: 1298.380 at depth 80, 0° (line 7)

    """
}

test "a size on a bound is still taken for a reading" {
  holes = [
    bore("A", 0, "26.000 130.034 130.028 130.031"),
    bore("B", 200, "26.001 130.049 130.043 130.046", heat: "part=26 gauge=20"),
    bore("C", 400, "130.030 130.034 130.028 650.315"),
    bore("D", 600, "130.030 130.034 130.028 650.316"),
  ]

  expect report_on(job_without_bar(holes)) == """
    RECHECK: 0 passed, 0 failed, 4 to recheck

    Hole  Verdict  Smallest  Largest    Taper  Ovality  Off axis
    A     RECHECK    26.000  130.034  104.028  104.034     0.000
    B     RECHECK   130.034  130.040    0.003    0.003     0.000
    C     RECHECK   130.028  650.315  520.281  520.287     0.000
    D     RECHECK   130.028  130.034    0.002    0.004     0.000

    Sizes are in mm at 20 °C. The common axis runs from x=0.000 y=0.000 at 10 to x=0.000 y=0.000 at 680.

    Measure again
      A: 26.000 at depth 10, 0° (line 5): without it, there'd be no undersize, taper or ovality
      C: 650.315 at depth 80, 90° (line 26): without it, there'd be no oversize, taper or ovality
      Add each new reading as another line. If it bears out a fault, the hole fails. If it shows
      that the old reading was a slip, take that line out yourself, as the checker never will.

    Not measured yet
      B: the diameter at depth 10, 0°
      D: the diameter at depth 80, 90°

    Left out as mistyped
      B: 25.999 at depth 10, 0° (line 14)
      D: 650.316 at depth 80, 90° (line 35)

    """
}

test "a plan asks for the places that have only a mistyped diameter" {
  holes = [bore("A", 0, rough), bore("B", 600, "1298.40 129.846 129.838 1298.43")]
  expect plan_for(job_of(holes, short_bar)) == """
    NO PLAN: measure first

      B: the diameter at depth 10, 0°
      B: the diameter at depth 80, 90°

    Left out as mistyped
      B: 1298.400 at depth 10, 0° (line 15)
      B: 1298.430 at depth 80, 90° (line 18)

    """
}

test "a plan works from the other diameters" {
  repeats: List<Str> = ["10 0 129.840", "80 90 129.843"]
  b = bore("B", 600, "1298.40 129.846 129.838 1298.43", more_diameters: repeats)
  expect plan_for(job_of([bore("A", 0, rough), b], short_bar)) == """
    PLAN: 0 to leave, 2 to cut, 0 to bush, 0 to weld

    Set the bar to x=0.000 y=0.000 at -150 and x=0.000 y=0.000 at 850.
      A: cut to between 130.000 and 130.063
      B: cut to between 130.000 and 130.063

    Left out as mistyped
      B: 1298.400 at depth 10, 0° (line 15)
      B: 1298.430 at depth 80, 90° (line 18)

    """
}

test "leaving a diameter out doesn't make a hole pass" {
  holes = [bore("A", 0, sound, more_diameters: ["10 90 13.034"]), bore("B", 600, sound)]
  expect report_on(job_without_bar(holes)) == """
    RECHECK: 1 passed, 0 failed, 1 to recheck

    Hole  Verdict  Smallest  Largest  Taper  Ovality  Off axis
    A     RECHECK   130.028  130.034  0.003    0.004     0.000
    B     PASS      130.028  130.034  0.003    0.004     0.000

    Sizes are in mm at 20 °C. The common axis runs from x=0.000 y=0.000 at 10 to x=0.000 y=0.000 at 680.

    Left out as mistyped
      A: 13.034 at depth 10, 90° (line 9)

    """
}

test "a depth that has only mistyped diameters is asked for, and the hole doesn't pass" {
  a = bore("A", 0, sound, more_diameters: ["45 0 5.1193", "45 90 5.1194"])
  printed = report_on(job_without_bar([a]))
  expect printed.starts_with("RECHECK")
  expect printed.contains("""
    Not measured yet
      A: the diameter at depth 45, 0°
      A: the diameter at depth 45, 90°

    """)
}

test "a row that only a mistyped diameter keeps from passing is neither passed nor cut" {
  holes = [bore("A", 0, sound, more_diameters: ["10 90 13.034"]), bore("B", 600, sound)]
  expect plan_for(job_of(holes, short_bar)) == """
    NO PLAN: measure first

    Left out as mistyped
      A: 13.034 at depth 10, 90° (line 10)

    """
}

test "a plan leaves a hole whose other diameters are good" {
  holes = [bore("A", 0, sound, more_diameters: ["10 90 13.034"]), bore("B", 600, rough)]
  expect plan_for(job_of(holes, short_bar)) == """
    PLAN: 1 to leave, 1 to cut, 0 to bush, 0 to weld

    Set the bar to x=0.000 y=0.000 at -150 and x=0.000 y=0.000 at 850.
      A: leave
      B: cut to between 130.000 and 130.063

    Left out as mistyped
      A: 13.034 at depth 10, 90° (line 10)

    """
}

test "a plan doesn't leave a hole that has a depth with only mistyped diameters" {
  a = bore("A", 0, center: "0.1 0", more_diameters: ["45 0 13.030", "45 90 13.031"])
  holes = [a, bore("B", 400, "129.800", "0.1 0"), bore("C", 800, center: "0.1 0")]
  expect plan_for(job_of(holes, fine_bar)) == """
    NO PLAN: measure first

      A: the diameter at depth 45, 0°
      A: the diameter at depth 45, 90°

    Left out as mistyped
      A: 13.030 at depth 45, 0° (line 10)
      A: 13.031 at depth 45, 90° (line 11)

    """
}

test "a hole isn't recut while it has a depth with only mistyped diameters" {
  a = bore("A", 0, "129.900", more_diameters: ["45 0 1302.500", "45 90 1302.600"])
  expect report_on(job_of([a, bore("B", 600)])) == """
    FAIL: 1 passed, 1 failed, 0 to recheck

    Hole  Verdict  Smallest  Largest  Taper  Ovality  Off axis
    A     FAIL      129.900  129.900  0.000    0.000     0.000
    B     PASS      130.030  130.030  0.000    0.000     0.000

    Sizes are in mm at 20 °C. The common axis runs from x=0.000 y=0.000 at 10 to x=0.000 y=0.000 at 680.

    Out of tolerance
      A: undersize, min 130.000: 129.900 at depth 10, 0° (line 6)

    Not measured yet
      A: the diameter at depth 45, 0°
      A: the diameter at depth 45, 90°

    Left out as mistyped
      A: 1302.500 at depth 45, 0° (line 10)
      A: 1302.600 at depth 45, 90° (line 11)

    """
}

test "a mistyped diameter's depth and angle are each needed throughout, in the sheet's order" {
  a = bore("A", 0).replace("diameter 10 0", "diameter 45 30 13.030\ndiameter 10 0")
  expect plan_for(job_of([a, bore("B", 600, "129.9")], fine_bar)) == """
    NO PLAN: measure first

      A: the diameter at depth 45, 30°
      A: the diameter at depth 45, 0°
      A: the diameter at depth 45, 90°
      A: the diameter at depth 10, 30°
      A: the diameter at depth 80, 30°

    Left out as mistyped
      A: 13.030 at depth 45, 30° (line 6)

    """
}
