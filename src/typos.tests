// Whole reports and plans for sheets that have mistyped diameters.
import ./inspection
import ./proposal
import ./reader
import ./report
import ./samples { job_of }

// The sizes are at depths 10 and 80, each at 0° and 90°. `repeats` are any further diameters.
fn hole(name: Str, at: Int, sizes: Str, repeats: [Str] = [], part: Int = 20) -> Text {
  var text = "hole {name} at={at} length=90 min=130.000 max=130.063 taper=0.025 ovality=0.020\n"
  text.add("temperature part={part} gauge=20\n")
  for index, size in sizes.words().list() {
    text.add("diameter {10 + index / 2 * 70} {index % 2 * 90} {size}\n")
  }

  for repeat in repeats { text.add("diameter {repeat}\n") }
  for depth in [10, 45, 80] { text.add("center {depth} 0.000 0.000\n") }
  text
}

const sound = "130.030 130.034 130.028 130.031"
const rough = "129.840 129.846 129.838 129.843"

fn report_on(holes: [Text]) -> Text {
  job = reader.read("alignment 0.030\nexpansion part=11.7 gauge=11.5\n" + holes.join(""))
  report.write(inspection.inspect(job)).trim_suffix("\n")
}

fn plan_for(holes: [Text]) -> Text {
  job = reader.read(job_of(holes, "front=-150 back=850 skim=0.020"))
  bar = job.bar else panic("every job has a bar")
  inspected = inspection.inspect(job)
  proposal.propose(inspected, bar).write(inspected, bar).trim_suffix("\n")
}

test "a misplaced decimal point doesn't hide the hole's real figures" {
  holes = [hole("A", 0, "130.030 13.034 130.028 130.031"), hole("B", 600, sound)]
  expect report_on(holes) == """
    RECHECK: 1 passed, 0 failed, 1 to recheck

    Hole  Verdict  Smallest  Largest  Taper  Ovality  Off axis
    A     RECHECK   130.028  130.031  0.002    0.003     0.000
    B     PASS      130.028  130.034  0.003    0.004     0.000

    Sizes are in mm at 20 °C. The common axis runs from x=0.000 y=0.000 at 10 to x=0.000 y=0.000 at 680.

    Not measured yet
      A: the diameter at depth 10, 90°

    Left out as mistyped
      A: 13.034 at depth 10, 90° (line 6)
    """
}

test "two mistyped diameters don't fail a hole" {
  holes = [hole("A", 0, sound), hole("B", 600, "1300.30 130.034 130.028 1300.31")]
  expect report_on(holes) == """
    RECHECK: 1 passed, 0 failed, 1 to recheck

    Hole  Verdict  Smallest  Largest  Taper  Ovality  Off axis
    A     PASS      130.028  130.034  0.003    0.004     0.000
    B     RECHECK   130.028  130.034      -        -     0.000

    Sizes are in mm at 20 °C. The common axis runs from x=0.000 y=0.000 at 10 to x=0.000 y=0.000 at 680.

    Not measured yet
      B: the diameter at depth 10, 0°
      B: the diameter at depth 80, 90°

    Left out as mistyped
      B: 1300.300 at depth 10, 0° (line 14)
      B: 1300.310 at depth 80, 90° (line 17)
    """
}

test "a hole in inches isn't recut, and a doubtful temperature hides no mistyped diameter" {
  holes = [
    hole("A", 0, "5.1193 5.1194 5.1192 5.1193"),
    hole("B", 600, "130.030 130.034 1300.28 130.031", part: 48),
  ]

  expect report_on(holes) == """
    RECHECK: 0 passed, 0 failed, 2 to recheck

    Hole  Verdict  Smallest  Largest  Taper  Ovality  Off axis
    A     RECHECK         -        -      -        -     0.000
    B     RECHECK   129.987  129.991  0.003    0.004     0.000

    Sizes are in mm at 20 °C. The common axis runs from x=0.000 y=0.000 at 10 to x=0.000 y=0.000 at 680.

    Measure again
      B: the part and gauge temperatures (line 13) are 28 °C apart
      Add each new reading as another line. If it bears out a fault, the hole fails. If it shows
      that the old reading was a slip, take that line out yourself, as the checker never will.

    Not measured yet
      A: diameters in the front third
      A: diameters in the back third
      A: diameters in two directions at least 45° apart
      A: the diameter at depth 10, 0°
      A: the diameter at depth 10, 90°
      A: the diameter at depth 80, 0°
      A: the diameter at depth 80, 90°
      B: the diameter at depth 80, 0°

    Left out as mistyped
      A: 5.119 at depth 10, 0° (line 5)
      A: 5.119 at depth 10, 90° (line 6)
      A: 5.119 at depth 80, 0° (line 7)
      A: 5.119 at depth 80, 90° (line 8)
      B: 1299.854 at depth 80, 0° (line 16)
    """
}

test "a hole fails, and is recut, on its other diameters" {
  holes = [hole("A", 0, "129.840 129.846 1298.38 129.843", ["80 0 129.838"]), hole("B", 600, sound)]
  expect report_on(holes) == """
    FAIL: 1 passed, 1 failed, 0 to recheck

    Hole  Verdict  Smallest  Largest  Taper  Ovality  Off axis
    A     FAIL      129.838  129.846  0.003    0.006     0.000
    B     PASS      130.028  130.034  0.003    0.004     0.000

    Sizes are in mm at 20 °C. The common axis runs from x=0.000 y=0.000 at 10 to x=0.000 y=0.000 at 680.

    Out of tolerance
      A: undersize, min 130.000: 129.838 at depth 80, 0° (line 9)

    Can be recut
      A: to between 130.000 and 130.063, on its present center

    Left out as mistyped
      A: 1298.380 at depth 80, 0° (line 7)
    """
}

test "a size on a bound is still taken for a reading" {
  holes = [
    hole("A", 0, "26.000 130.034 130.028 130.031"),
    hole("B", 200, "26.001 130.049 130.043 130.046", part: 26),
    hole("C", 400, "130.030 130.034 130.028 650.315"),
    hole("D", 600, "130.030 130.034 130.028 650.316"),
  ]

  expect report_on(holes) == """
    RECHECK: 0 passed, 0 failed, 4 to recheck

    Hole  Verdict  Smallest  Largest    Taper  Ovality  Off axis
    A     RECHECK    26.000  130.034  104.028  104.034     0.000
    B     RECHECK   130.034  130.040    0.003    0.003     0.000
    C     RECHECK   130.028  650.315  520.281  520.287     0.000
    D     RECHECK   130.028  130.034    0.002    0.004     0.000

    Sizes are in mm at 20 °C. The common axis runs from x=0.000 y=0.000 at 10 to x=0.000 y=0.000 at 680.

    Measure again
      A: 26.000 at depth 10, 0° (line 5): without it, there'd be no undersize, taper or ovality
      C: 650.315 at depth 80, 90° (line 26): without it, there'd be no oversize, taper or ovality
      Add each new reading as another line. If it bears out a fault, the hole fails. If it shows
      that the old reading was a slip, take that line out yourself, as the checker never will.

    Not measured yet
      B: the diameter at depth 10, 0°
      D: the diameter at depth 80, 90°

    Left out as mistyped
      B: 25.999 at depth 10, 0° (line 14)
      D: 650.316 at depth 80, 90° (line 35)
    """
}

test "a plan asks for the places that have only a mistyped diameter" {
  holes = [hole("A", 0, rough), hole("B", 600, "1298.40 129.846 129.838 1298.43")]
  expect plan_for(holes) == """
    NO PLAN: measure first

      B: the diameter at depth 10, 0°
      B: the diameter at depth 80, 90°

    Left out as mistyped
      B: 1298.400 at depth 10, 0° (line 15)
      B: 1298.430 at depth 80, 90° (line 18)
    """
}

test "a plan works from the other diameters" {
  b = hole("B", 600, "1298.40 129.846 129.838 1298.43", ["10 0 129.840", "80 90 129.843"])
  expect plan_for([hole("A", 0, rough), b]) == """
    PLAN: 0 to leave, 2 to cut, 0 to bush, 0 to weld

    Set the bar to x=0.000 y=0.000 at -150 and x=0.000 y=0.000 at 850.
      A: cut to between 130.000 and 130.063
      B: cut to between 130.000 and 130.063

    Left out as mistyped
      B: 1298.400 at depth 10, 0° (line 15)
      B: 1298.430 at depth 80, 90° (line 18)
    """
}

test "leaving a diameter out doesn't make a hole pass" {
  holes = [hole("A", 0, sound, ["10 90 13.034"]), hole("B", 600, sound)]
  expect report_on(holes) == """
    RECHECK: 1 passed, 0 failed, 1 to recheck

    Hole  Verdict  Smallest  Largest  Taper  Ovality  Off axis
    A     RECHECK   130.028  130.034  0.003    0.004     0.000
    B     PASS      130.028  130.034  0.003    0.004     0.000

    Sizes are in mm at 20 °C. The common axis runs from x=0.000 y=0.000 at 10 to x=0.000 y=0.000 at 680.

    Left out as mistyped
      A: 13.034 at depth 10, 90° (line 9)
    """
}

test "a depth that has only mistyped diameters is asked for, and the hole doesn't pass" {
  printed = report_on([hole("A", 0, sound, ["45 0 5.1193", "45 90 5.1194"])])
  expect printed.starts_with("RECHECK")
  expect printed.contains("""
    Not measured yet
      A: the diameter at depth 45, 0°
      A: the diameter at depth 45, 90°

    """)
}

test "a row that only a mistyped diameter keeps from passing is neither passed nor cut" {
  expect plan_for([hole("A", 0, sound, ["10 90 13.034"]), hole("B", 600, sound)]) == """
    NO PLAN: measure first

    Left out as mistyped
      A: 13.034 at depth 10, 90° (line 10)
    """
}

test "a plan leaves a hole whose other diameters are good" {
  expect plan_for([hole("A", 0, sound, ["10 90 13.034"]), hole("B", 600, rough)]) == """
    PLAN: 1 to leave, 1 to cut, 0 to bush, 0 to weld

    Set the bar to x=0.000 y=0.000 at -150 and x=0.000 y=0.000 at 850.
      A: leave
      B: cut to between 130.000 and 130.063

    Left out as mistyped
      A: 13.034 at depth 10, 90° (line 10)
    """
}
