import ./inspection
import ./reader
import ./samples { inspect_with }

test "the table gives each hole's extremes, and the axis is in the crew's coordinates" {
  changes: List<(Int, Text)> = [
    (5, "diameter 10 0 100.025"),
    (7, "diameter 90 0 100.012"),
    (19, "center 50 0.012 0"),
    (28, "center 50 0.012 0"),
  ]

  expect write(inspect_with(changes)) == """
    PASS: 4 passed, 0 failed, 0 to recheck

    Hole  Verdict  Smallest  Largest  Taper  Ovality  Off axis
    A     PASS      100.012  100.025  0.013    0.008     0.002
    B     PASS      100.020  100.020  0.000    0.000     0.010
    C     PASS      100.020  100.020  0.000    0.000     0.010
    D     PASS      100.020  100.020  0.000    0.000     0.002

    Sizes are in mm at 20 °C. The common axis runs from x=0.002 y=0.000 at 10 to x=0.002 y=0.000 at 1590.

    """
}

test "what wasn't measured isn't shown as 0" {
  job = reader.read("alignment 1\nhole A at=0 length=9 min=1 max=2 taper=1 ovality=1")
  expect write(inspection.inspect(job)) == """
    RECHECK: 0 passed, 0 failed, 1 to recheck

    Hole  Verdict  Smallest  Largest  Taper  Ovality  Off axis
    A     RECHECK         -        -      -        -         -

    Sizes are in mm at 20 °C. There are too few centers to fit an axis.

    """
}

fn overview_of(lines: [Str]) -> List<Text> {
  start =
    "alignment 1\nexpansion part=1 gauge=1\nhole A at=0 length=9 min=1 max=2 taper=1 ovality=1"
  write(inspection.inspect(reader.read("{start}\n{lines.join("\n")}")))
    .lines()
    .map(line => Text(line))
}

test "one diameter shows no taper or ovality, and one depth no axis" {
  lines = overview_of([
    "temperature part=20 gauge=20",
    "diameter 1 0 1.5",
    "center 1 0 0",
    "center 1 0 0",
  ])
  expect lines[3] == "A     RECHECK     1.500    1.500      -        -     0.000"
  expect lines[5] == "Sizes are in mm at 20 °C. There are too few centers to fit an axis."
}

test "the axis runs from end to end, in whatever order the centers were written" {
  expect overview_of(["center 5 0.5 0", "center 9 0.9 0", "center 1 0.1 0"])[5]
    .ends_with("runs from x=0.100 y=0.000 at 1 to x=0.900 y=0.000 at 9.")
}
