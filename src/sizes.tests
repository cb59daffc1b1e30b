const limits = Limits { min: 100, max: 100.054, taper: 0.02, ovality: 0.015 }

// Each row is a depth and each column is an angle. The values are micrometers above 100 mm, and the
// lines are numbered from 1.
fn grid(rows: [List<Int>]) -> List<Reading> {
  var readings = List<Reading>()
  for depth, row in rows {
    for angle, extra in row {
      size = Rounded.units(100_000 + extra)
      readings.push(reading(readings.size + 1, depth, angle, size))
    }
  }

  readings
}

fn reading(line: Int, depth: Int, angle: Int, size: CorrectedSize) -> Reading {
  Reading { line, depth: Coordinate(depth), angle: Angle(angle), size }
}

// A doubtful fault has a question mark, and the lines to measure again come last.
fn summary(readings: [Reading]) -> Text {
  faults = find_faults(limits, readings)
  names = faults.map(fault => "{fault.check.name}{if fault.is_confirmed() { "" } else { "?" }}")
  (names + doubtful_readings(faults).map(suspect => "{suspect.line}")).join(" ")
}

test "a value that's exactly on its limit passes" {
  expect summary(grid([[0, 15], [20, 35]])) == ""
  expect summary(grid([[54, 54], [54, 54]])) == ""
}

test "a fault that two readings show is confirmed" {
  expect summary(grid([[55, 55], [54, 54]])) == "oversize"
  expect summary(grid([[-1, 0], [-1, 0]])) == "undersize"
  expect summary(grid([[10, 10], [31, 31]])) == "taper"
  expect summary(grid([[10, 26], [10, 26]])) == "ovality"
}

test "a barrel shape counts as taper" {
  expect summary(grid([[10, 10], [31, 31], [10, 10]])) == "taper"
}

test "a wild reading is the only one to take again" {
  expect summary(grid([[20, 20], [20, 920]])) == "oversize? taper? ovality? 4"
  expect summary(grid([[20, 50], [20, 20]])) == "taper? ovality? 2"
}

test "if either of two readings could be wrong, both are taken again" {
  expect summary(grid([[10, 26], [18, 18]])) == "ovality? 1 2"
}

test "two unrelated slips are both taken again" {
  expect summary(grid([[55, 42], [40, 28], [40, 28]]) + [reading(7, 9, 9, 99.999)])
    == "oversize? undersize? 1 7"
}

test "a doubtful reading doesn't hide a real fault" {
  expect summary(grid([[10, 30], [10, 30], [10, 900]])) == "oversize? taper? ovality 6"
}

test "a repeat that agrees confirms a fault, and one that disagrees doesn't clear it" {
  first = grid([[50, 50], [50, 56]])
  expect summary(first) == "oversize? 4"
  expect summary(first + [reading(5, 1, 1, 100.056)]) == "oversize"
  expect summary(first + [reading(5, 1, 1, 100.050)]) == "oversize? 4"
}

type Few = Int where 0 <= it <= 2
type Extra = Int where -5 <= it <= 60

// The check in the shop's words: the largest less the smallest, in each direction or at each depth.
fn model_meets(check: Check, readings: [Reading]) -> Bool {
  readings.all(one => match check {
    :oversize => one.size <= 100.054
    :undersize => one.size >= 100
    :taper => range(readings.filter(other => other.angle == one.angle)) <= 20
    :ovality => range(readings.filter(other => other.depth == one.depth)) <= 15
  })
}

fn range(readings: [Reading]) -> Int {
  sorted = readings.map(one => one.size.units).sorted()
  sorted[sorted.size - 1] - sorted[0]
}

test "the suspects are those found by leaving out every reading in turn" (
  check: Check,
  places: List<(Few, Few, Extra)>,
) {
  var readings = List<Reading>()
  for line, (depth, angle, extra) in places {
    readings.push(reading(line, depth, angle, Rounded.units(100_000 + extra)))
  }

  fault = find_fault(check, limits, readings)
  expect (fault is none) == model_meets(check, readings)
  if fault is some(found) {
    expected = readings.filter(one => model_meets(check, readings.filter(other => other != one)))
    expect found.suspects.sorted_by(suspect => suspect.line) == expected
  }
}
