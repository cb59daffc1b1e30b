import ./samples { b_moved_to, bore, inspect_with, job_without_bar, report_on, sized, sound_holes }

// Returns the lines of one section, without their indent.
fn lines_under(title: Str, changes: [(Int, Text)]) -> List<Text> {
  report = write(inspect_with(changes))
  rest = report.cut_text("\n{title}\n").1 else return []
  rest.cut_text("\n\n").0.lines().map(line => Text(line.trim()))
}

test "a sound row has nothing but the overview" {
  expect write(inspect_with([])) == overview.write(inspect_with([]))
}

test "a confirmed fault names its limit and its worst readings" {
  changes: List<(Int, Text)> = [
    (5, "diameter 10 0 99.999"),
    (6, "diameter 10 90 99.997"),
    (14, "diameter 10 0 100.036"),
    (16, "diameter 90 0 100.037"),
  ]

  expect lines_under("Out of tolerance", changes) == [
    "A: undersize, min 100.000: 99.997 at depth 10, 90° (line 6)",
    "A: taper of 0.023, limit 0.020: 100.020 at depth 90, 90° (line 8) against 99.997 at depth 10, 90° (line 6)",
    "B: ovality of 0.017, limit 0.015: 100.037 at depth 90, 0° (line 16) against 100.020 at depth 90, 90° (line 17)",
  ]
  expect lines_under("Measure again", changes).is_empty()
}

test "a hole that's out of line is measured from the sound ones" {
  expect lines_under("Out of tolerance", b_moved_to("-0.07"))[0]
    == "B: out of line, limit 0.025: the center at depth 10 (line 18) is 0.070 (x=-0.070 y=0.000) from the axis of A, C and D"
  expect lines_under("Waiting on other holes", b_moved_to("-0.07"))
    == ["A: off the common axis, which may have been pulled away by B"]
}

test "doubtful readings are to be measured again, and aren't out of tolerance" {
  changes: List<(Int, Text)> = [(7, "diameter 90 0 100.200"), (28, "center 50 0.03 -0.04")]
  expect lines_under("Measure again", changes)
    == [
      "A: 100.200 at depth 90, 0° (line 7): without it, there'd be no oversize, taper or ovality",
      "C: the center at depth 50 (line 28) is 0.050 (x=0.030 y=-0.040) from the axis of the other centers",
    ] + how_to_repeat.lines().map(line => Text(line))
  expect lines_under("Out of tolerance", changes).is_empty()
}

test "missing readings are listed" {
  expect lines_under("Not measured yet", [
    (5, ""),
    (11, ""),
    (14, ""),
    (16, ""),
    (23, ""),
    (24, ""),
  ])
    == [
      "A: a center in the back third",
      "A: the diameter at depth 10, 0°",
      "B: diameters in two directions at least 45° apart",
      "C: diameters in the front third",
    ]
}

test "every place that's oversize is listed" {
  changes: List<(Int, Text)> = [(7, "diameter 90 0 100.060"), (8, "diameter 90 90 100.055")]
  expect lines_under("Too much metal gone", changes) == [
    "A: 100.060 at depth 90, 0° (line 7) is 0.006 over the max",
    "A: 100.055 at depth 90, 90° (line 8) is 0.001 over the max",
  ]
  expect lines_under("Can be recut", changes).is_empty()
}

test "a hole within its limits can still be too far off to save" {
  expect lines_under("Too much metal gone", b_moved_to("0.07"))
    == ["B: boring it on the axis takes it to 100.160, and the max is 100.054"]
}

test "a recut gives its sizes and its center" {
  small = sized("B", "99.905")
  expect lines_under("Can be recut", small)
    == ["B: to between 100.000 and 100.054, on its present center"]
  expect lines_under("Can be recut", small + b_moved_to("0.07")) == [
    "B: to between 100.045 and 100.054, on the axis of A, C and D, from x=0.000 y=0.000 at 500 to x=0.000 y=0.000 at 600",
  ]
  expect lines_under("Measure again", small + b_moved_to("0.07") + [(19, "center 50 0.7 0")])[0]
    == "B: line 19: without it, there'd be enough metal to recut"
}

test "a recut that may not clean up waits for a center at the outermost diameter" {
  changes = sized("B", "99.905") + [(20, "center 70 0.07 0")]
  expect lines_under("Not measured yet", b_moved_to("0.07") + changes)
    == ["B: a center at depth 90, to see if a recut would clean up there"]
  expect lines_under("Can be recut", b_moved_to("0.07") + changes).is_empty()
}

test "with two slips, each is measured from the holes that have none" {
  expect lines_under("Measure again", [(19, "center 50 0.4 0"), (37, "center 50 0 0.4")])[0]
    == "B: the center at depth 50 (line 19) is 0.400 (x=0.400 y=0.000) from the axis of A and C"
}

test "a cut waits for every hole that has a center in doubt, but an oversize hole doesn't" {
  slips: List<(Int, Text)> = [(19, "center 50 0.06 0"), (37, "center 50 0 0.06")]
  undersize: List<(Int, Text)> = [(5, "diameter 10 0 99.99"), (7, "diameter 90 0 99.99")]
  oversize: List<(Int, Text)> = [(5, "diameter 10 0 100.06"), (7, "diameter 90 0 100.06")]
  expect lines_under("Waiting on other holes", slips + undersize)[0]
    == "A: no advice on cutting it while there's a doubt about B and D"
  expect lines_under("Can be recut", slips + undersize).is_empty()
  expect lines_under("Too much metal gone", slips + oversize).size == 2
}

// A has a slip, and D has no centers. With B displaced as well, the slip makes A look out of line.
const slip_in_a: List<(Int, Text)> = [(9, "center 10 0.3 0"), (36, ""), (37, ""), (38, "")]

fn about_a(title: Str, changes: [(Int, Text)]) -> List<Text> {
  lines_under(title, slip_in_a + b_moved_to("-0.15") + changes)
    .filter(line => line.starts_with("A:"))
}

test "a cleared hole's centers come after its doubtful diameters" {
  expect about_a("Measure again", [(7, "diameter 90 0 100.200")]) == [
    "A: 100.200 at depth 90, 0° (line 7): without it, there'd be no oversize, taper or ovality",
    "A: the center at depth 10 of A (line 9): without it, A wouldn't be out of line",
  ]
}

test "a cleared hole that's oversize has still lost too much metal" {
  changes: List<(Int, Text)> = [(7, "diameter 90 0 100.060"), (8, "diameter 90 90 100.055")]
  expect about_a("Too much metal gone", changes) == [
    "A: 100.060 at depth 90, 0° (line 7) is 0.006 over the max",
    "A: 100.055 at depth 90, 90° (line 8) is 0.001 over the max",
  ]
}

test "a cleared hole gets no line about having enough metal to recut" {
  // At 98.905, A is so small that only the slip would take it over its max.
  expect about_a("Measure again", sized("A", "98.905"))
    == ["A: the center at depth 10 of A (line 9): without it, A wouldn't be out of line"]
}

test "an oversize hole names its largest diameter, and none that's just on the max" {
  changes: List<(Int, Text)> = [
    (5, "diameter 10 0 100.054"),
    (6, "diameter 10 90 100.054"),
    (7, "diameter 90 0 100.055"),
    (8, "diameter 90 90 100.060"),
  ]

  expect lines_under("Out of tolerance", changes)
    == ["A: oversize, max 100.054: 100.060 at depth 90, 90° (line 8)"]
  expect lines_under("Too much metal gone", changes) == [
    "A: 100.055 at depth 90, 0° (line 7) is 0.001 over the max",
    "A: 100.060 at depth 90, 90° (line 8) is 0.006 over the max",
  ]
}

test "a hole that waits on a doubtful center names its hole" {
  expect lines_under("Waiting on other holes", [(19, "center 50 0.9 0")])[0]
    == "A: off the common axis, which may have been pulled away by B"
}

const doubtful_temperature: List<(Int, Text)> = [(4, "temperature part=72 gauge=22")]

test "a doubtful temperature comes before a hole's centers, and in place of its diameters" {
  expect about_a("Measure again", doubtful_temperature + [(7, "diameter 90 0 100.200")]) == [
    "A: the part and gauge temperatures (line 4) are 50 °C apart",
    "A: the center at depth 10 of A (line 9): without it, A wouldn't be out of line",
  ]
}

test "a hole with a doubtful temperature is told what's missing, and nothing about its metal" {
  // With a sound temperature, these ask for a center for a recut, a diameter, and welding.
  hole = each(
    sized("B", "99.905") + [(20, "center 70 0.07 0")],
    sized("B", "99.905") + [(15, "diameter 10 90 100.2")],
    sized("B", "100.2"),
  )
  changes = b_moved_to("0.07") + hole + [(13, "temperature part=20 gauge=40.01")]
  expect lines_under("Out of tolerance", changes).all(line => line.starts_with("B: out of line"))
  expect lines_under("Measure again", changes).filter(line => line.starts_with("B:"))
    == ["B: the part and gauge temperatures (line 13) are 20.01 °C apart"]
  expect lines_under(each("Too much metal gone", "Can be recut", "Not measured yet"), changes)
    .is_empty()
  expect lines_under("Not measured yet", changes + [(16, "")])
    == ["B: the diameter at depth 90, 0°"]
}

test "a recut on other holes' axis gives that axis at the hole's faces" {
  holes = [
    bore("A", 0, centers: ["10 0.1010 -0.052", "45 0.1045 -0.059", "80 0.1080 -0.066"]),
    bore("B", 260, centers: ["10 0.1270 -0.104", "45 0.1305 -0.111", "80 0.1340 -0.118"]),
    bore("C", 900, "129.300", centers: ["10 0.1910 0.068", "45 0.1945 0.061", "80 0.1980 0.054"]),
    bore("D", 1160, centers: ["10 0.2170 -0.284", "45 0.2205 -0.291", "80 0.2240 -0.298"]),
  ]

  expect report_on(job_without_bar(holes)) == """
    FAIL: 1 passed, 1 failed, 2 to recheck

    Hole  Verdict  Smallest  Largest  Taper  Ovality  Off axis
    A     PASS      130.030  130.030  0.000    0.000     0.016
    B     RECHECK   130.030  130.030  0.000    0.000     0.044
    C     FAIL      129.300  129.300  0.000    0.000     0.194
    D     RECHECK   130.030  130.030  0.000    0.000     0.142

    Sizes are in mm at 20 °C. The common axis runs from x=0.101 y=-0.044 at 10 to x=0.224 y=-0.156 at 1240.

    Out of tolerance
      C: undersize, min 130.000: 129.300 at depth 10, 0° (line 23)
      C: out of line, limit 0.030: the center at depth 10 (line 27) is 0.300 (x=0.000 y=0.300) from the axis of A, B and D
      C: out of line, limit 0.030: the center at depth 45 (line 28) is 0.300 (x=0.000 y=0.300) from the axis of A, B and D
      C: out of line, limit 0.030: the center at depth 80 (line 29) is 0.300 (x=0.000 y=0.300) from the axis of A, B and D

    Can be recut
      C: to between 130.000 and 130.063, on the axis of A, B and D, from x=0.190 y=-0.230 at 900 to x=0.199 y=-0.248 at 990

    Waiting on other holes
      B: off the common axis, which may have been pulled away by C
      D: off the common axis, which may have been pulled away by C

    """
}

type Shift = Int where -900_000 <= it <= 900_000
type Tilt = Int where -9 <= it <= 9
type Displacement = Int where 200 <= it.abs() <= 400

// The sound holes are exactly on one line, which is shifted, and tilted in micrometers for each
// millimeter. A recut has to put the displaced hole on it.
test "the axis that's given for a recut is the one that the sound holes are on" (
  shift: (Shift, Shift),
  tilt: (Tilt, Tilt),
  displacement: Displacement,
) {
  set_time_limit(120s)
  displaced = each(0..4)
  var changes = sized(sound_holes[displaced], "99")
  for at in 0..12 {
    (hole, depth) = (at / 3, 10 + at % 3 * 40)
    x = shift.0 + tilt.0 * (500 * hole + depth) + if hole == displaced { displacement } else { 0 }
    y = shift.1 + tilt.1 * (500 * hole + depth)
    changes.push((9 + 9 * hole + at % 3, "center {depth} {millimeters(x)} {millimeters(y)}"))
  }

  faces = [500 * displaced, 500 * displaced + 100].map(z => {
    "x={millimeters(shift.0 + tilt.0 * z)} y={millimeters(shift.1 + tilt.1 * z)} at {z}"
  })

  expect lines_under("Can be recut", changes) is [line]
    and line.ends_with(", from {faces[0]} to {faces[1]}")
}

test "a recut on an axis that the hole itself is part of gives that axis too" {
  askew: List<(Int, Text)> = [(18, "center 10 -0.06 0"), (20, "center 90 0.06 0")]
  no_other_holes = List.filled_by(18, at => (21 + at, Text("")))
  expect lines_under("Can be recut", sized("B", "99.9") + askew + no_other_holes) == [
    "B: to between 100.026 and 100.054, on the axis of A and B, from x=0.003 y=0.000 at 500 to x=0.004 y=0.000 at 600",
  ]
}
