import ./samples { b_moved_to, inspect_with }

// Returns the lines of one section, without their indent.
fn lines_under(title: Str, changes: [(Int, Text)]) -> List<Text> {
  report = write(inspect_with(changes))
  rest = report.cut_text("\n{title}\n").1 else return []
  rest.cut_text("\n\n").0.lines().map(line => Text(line.trim()))
}

test "a sound row has nothing but the overview" {
  expect write(inspect_with([])) == overview.write(inspect_with([]))
}

test "a confirmed fault names its limit and its worst readings" {
  changes: List<(Int, Text)> = [
    (5, "diameter 10 0 99.999"),
    (6, "diameter 10 90 99.997"),
    (14, "diameter 10 0 100.036"),
    (16, "diameter 90 0 100.037"),
  ]

  expect lines_under("Out of tolerance", changes) == [
    "A: undersize, min 100.000: 99.997 at depth 10, 90° (line 6)",
    "A: taper of 0.023, limit 0.020: 100.020 at depth 90, 90° (line 8) against 99.997 at depth 10, 90° (line 6)",
    "B: ovality of 0.017, limit 0.015: 100.037 at depth 90, 0° (line 16) against 100.020 at depth 90, 90° (line 17)",
  ]
  expect lines_under("Measure again", changes).is_empty()
}

test "a hole that's out of line is measured from the sound ones" {
  expect lines_under("Out of tolerance", b_moved_to("-0.07"))[0]
    == "B: out of line, limit 0.025: the center at depth 10 (line 18) is 0.070 (x=-0.070 y=0.000) from the axis of A, C and D"
  expect lines_under("Waiting on other holes", b_moved_to("-0.07"))
    == ["A: off the common axis, which may have been pulled away by B"]
}

test "doubtful readings are to be measured again, and aren't out of tolerance" {
  changes: List<(Int, Text)> = [(7, "diameter 90 0 100.200"), (28, "center 50 0.03 -0.04")]
  expect lines_under("Measure again", changes)
    == [
      "A: 100.200 at depth 90, 0° (line 7): without it, there'd be no oversize, taper or ovality",
      "C: the center at depth 50 (line 28) is 0.050 (x=0.030 y=-0.040) from the axis of the others",
    ] + how_to_repeat.lines().map(line => Text(line))
  expect lines_under("Out of tolerance", changes).is_empty()
}

test "missing readings are listed" {
  expect lines_under("Not measured yet", [
    (5, ""),
    (11, ""),
    (14, ""),
    (16, ""),
    (23, ""),
    (24, ""),
  ])
    == [
      "A: a center in the back third",
      "A: the diameter at depth 10, 0°",
      "B: diameters in two directions at least 45° apart",
      "C: diameters in the front third",
    ]
}
