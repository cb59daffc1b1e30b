fn point(position: Span, x: Span, y: Span) -> Point { Point { hole: 0, line: 0, position, x, y } }

fn distances(points: [Point]) -> List<i128> {
  axis = fit(points)
  points.map(one => axis.offset(one).distance)
}

test "centers on a tilted line are all on the axis" {
  points = [point(0, 1, -2), point(100, 1.5, -2.1), point(1000, 6, -3)]
  expect distances(points) == [0, 0, 0]
  expect fit(points).at(200) == (2000, -2200)
}

test "a center's distance is measured across both x and y" {
  points = [point(0, 0, 0), point(500, 0.045, -0.06), point(1000, 0, 0)]
  expect fit(points).offset(points[1]) == Offset { hole: 0, line: 0, x: 30, y: -40, distance: 50 }
  expect distances(points) == [25, 50, 25]
}

test "a distance is rounded once, and a half goes up" {
  axis = fit([point(0, 0, 0), point(700, 0, 0)])
  expect axis.offset(point(3, 0.0153, 0.0204)).distance == 26
  expect axis.offset(point(3, 0.0153, 0.020399)).distance == 25
  expect axis.offset(point(3, 0.0004, 0.0004)).distance == 1
}

test "centers at one position give a level axis" {
  expect distances([point(5, 0.01, 0), point(5, 0.05, 0)]) == [20, 20]
  expect fit([]).at(5) == (0, 0)
}

test "the steepest axis can be followed to the far end" {
  axis = fit([point(-2_000_000, -2_000_000, 0), point(-1_999_999.999999, 2_000_000, 0)])

  // It rises 4 × 10⁹ µm in each of 4 × 10¹² nm.
  expect axis.at(2_000_000).0 == i128(4_000_000_000) * 4_000_000_000_000 - 2_000_000_000
}

type Step = Int where -1000 <= it <= 1000

// Positions are in millimeters, and offsets in micrometers.
fn points_of(steps: [(Step, Step, Step)]) -> List<Point> {
  steps.map(((z, x, y)) => point(Span(z), Millimeters.units(x * 1000), Millimeters.units(y * 1000)))
}

// The textbook regression about the means.
fn model_residual(pairs: [(F64, F64)], at: Int) -> F64 {
  var mean_z = 0.0, mean_v = 0.0, covariance = 0.0, variance = 0.0
  for (z, v) in pairs {
    mean_z += z / F64(pairs.size)
    mean_v += v / F64(pairs.size)
  }

  for (z, v) in pairs {
    covariance += (z - mean_z) * (v - mean_v)
    variance += (z - mean_z) * (z - mean_z)
  }

  slope = if variance < 1e-6 { 0.0 } else { covariance / variance }
  pairs[at].1 - mean_v - slope * (pairs[at].0 - mean_z)
}

test "matches a regression in floating point" (steps: List<(Step, Step, Step)>) {
  for at, distance in distances(points_of(steps)) {
    x = model_residual(steps.map(step => (F64(step.0), F64(step.1))), at)
    y = model_residual(steps.map(step => (F64(step.0), F64(step.2))), at)
    expect (F64(Int(distance)) - (x * x + y * y).sqrt()).abs() < 0.500_001
  }
}

test "moving or tilting the reference line changes no distance" (
  steps: List<(Step, Step, Step)>,
  shift: Step,
  tilt: Step,
) {
  points = points_of(steps)
  moved = points.map(one => {
    rise = Millimeters.units(one.position.units / 1_000_000 * tilt)
    point(one.position, one.x + Millimeters(shift) + rise, one.y - rise)
  })

  expect distances(moved) == distances(points)
}

test "a distance too large for an Int is still exact" {
  // Both x and y are 0 at 0, and the axis moves 5 × 10⁸ µm sideways in each nanometer.
  axis = fit([point(0, 0, 0), point(0.000001, 300_000, 400_000)])
  expect axis.offset(point(2_000_000, 0, 0)).distance == i128(500_000_000) * 2_000_000_000_000
}

test "a square root is exact beside a square" (base: u64) {
  root = Integer.from_i128(i128(base) + 1).shl(each(0, 40))
  expect square_root(root.mul(root)) == root
  expect square_root(root.mul(root).sub_int(1)) == root.sub_int(1)
}

test "a row can need a center to be off the axis of the others" {
  // Without the first, the third is 0.040 off. With the first at x=0.060, none is over 0.036 off.
  points = [point(0, 9, 9), point(100, 0, 0), point(200, 0.06, 0), point(300, 0, 0)]
  expect could_line_up(points, 0, 36)
  expect not could_line_up(points, 0, 34)
}

test "no value helps a center that the axis always runs through" {
  points = [point(0, 0, 0), point(0, 0.06, 0.08), point(500, 7, 7)]
  expect could_line_up(points, 2, 50)
  expect not could_line_up(points, 2, 48)
}

test "a row could line up as closely as it did before any one center was changed" (
  steps: [(Step, Step, Step); 5],
  x: Span,
  y: Span,
) {
  var points = points_of(steps)
  furthest = distances(points).max() else 0
  at = each(0..5)
  points[at] = point(points[at].position, x, y)
  expect could_line_up(points, at, Int(furthest))
}

// One center for each hole, 500 mm apart.
fn row_of(xs: [Span]) -> List<Point> {
  List.filled_by(xs.size, hole => Point { ..point(Span(500 * hole), xs[hole], 0), hole })
}

test "holes that are each near an axis can be out of line once the rest are moved onto it" {
  level = fit([point(0, 0, 0), point(1000, 0, 0)])
  row = row_of([-0.02, 0.02, 5])
  expect level.would_line_up(row, [1], 14) and not level.would_line_up(row, [1], 12)
  expect level.would_line_up(row, [0, 1], 20) and not level.would_line_up(row, [0, 1], 19)
  expect level.would_line_up(row, [], 0)
}

test "a center is moved exactly onto the axis, even between two nanometers" {
  // This axis is a third of a nanometer from 0 at the middle hole, which makes all the difference.
  nudged = fit([point(0, 0, 0), point(1500, 0.000001, 0)])
  level = fit([point(0, 0, 0), point(1500, 0, 0)])
  row = row_of([0.03825, 9, 0.03825])
  expect nudged.would_line_up(row, [0, 2], 25)
  expect not level.would_line_up(row, [0, 2], 25)
}
