import ./placing { Extent }
import ./units { Coordinate, Millimeters }

const limit: Limit = 0.025

// Each list is a hole, and the holes are 500 mm apart. Its values are the x offsets of centers that
// are 40 mm apart, in micrometers. The lines are numbered from 1.
fn row(holes: [List<Int>]) -> List<Point> {
  var points = List<Point>()
  for hole, offsets in holes {
    for step, offset in offsets {
      position = Span(500 * hole + 40 * step)
      x = Millimeters.units(offset * 1000)
      points.push(Point { hole, line: points.size + 1, position, x, y: 0 })
    }
  }

  points
}

fn judged(points: [Point]) -> Alignment {
  count = 1 + (points.map(point => point.hole).max() else 0)
  extents = List.filled_by(count, hole => Extent { position: Millimeters(500 * hole), length: 80 })
  depths = points.map(point => Coordinate(point.position - Millimeters(500 * point.hole)))
  judge(points, limit, Layout { extents, depths: Set.of(depths).keys() })
}

// Has a word for each hole. A doubtful hole gives the lines to measure again.
fn summary(points: [Point]) -> Text {
  alignment = judged(points)
  words = holes_of(points).map(hole => match alignment.standing(hole) {
    :in_line => "ok"
    :pulled_off_axis => "pulled"
    :out_of_line(_) => "out"
    :doubtful(suspects) => suspects.map(suspect => "{suspect.line}?").join("")
    :cleared(:misread_center, centers) => centers.map(center => "[{center.line}?]").join("")
    :cleared(_, centers) => centers.map(center => "({center.line}?)").join("")
  })

  words.join(" ")
}

fn repeated(points: [Point], line: Int, x: Span) -> List<Point> {
  points + [Point { ..points[line - 1], line: points.size + 1, x }]
}

test "holes on one tilted axis are in line" {
  expect summary(row([[0, 40, 80], [500, 540, 580], [1000, 1040, 1080]])) == "ok ok ok"
}

test "a center that's exactly on the limit is in line" {
  expect summary(row([[0, 0, 0], [0, 28, 0], [0, 0, 0]])) == "ok ok ok"  // 24.9 µm off
  expect summary(row([[0, 0, 0], [0, 29, 0], [0, 0, 0]])) == "ok 5? ok"  // 25.8 µm off
}

test "a wild center is measured again, and no hole passes by leaving it out" {
  expect summary(row([[0, 0, 0], [0, 900, 0], [0, 0, 0]])) == "pulled 5? pulled"
}

test "a repeat that agrees confirms a center, and one that disagrees doesn't clear it" {
  first = row([[0, 0, 0], [0, 60, 0], [0, 0, 0]])
  expect summary(first) == "ok 5? ok"
  expect summary(repeated(first, 5, 0.06)) == "ok out ok"
  expect summary(repeated(first, 5, 0)) == "ok 5? ok"
}

test "a hole whose centers agree that it's displaced is out of line" {
  expect summary(row([[0, 0, 0], [60, 60, 60], [0, 0, 0]])) == "ok out ok"
}

test "a hole that's askew is out of line" {
  expect summary(row([[0, 0, 0], [-50, 0, 50], [0, 0, 0]])) == "ok out ok"
}

test "a displaced end hole is blamed, though its neighbor is further from the common axis" {
  points = row([[0, 0, 0], [0, 0, 0], [0, 0, 0], [200, 200, 200]])
  expect summary(points) == "pulled ok pulled out"
  expect judged(points).diagnosis is :misaligned(blamed)
    and blamed.reference == [0, 1, 2]
    and blamed.strays.map(stray => stray.x) == [200, 200, 200]
}

test "of three holes, the one that leaves the others straightest is blamed" {
  expect summary(row([[300, 300, 300], [0, 0, 0], [0, 0, 0]])) == "out pulled pulled"
  expect summary(row([[0, 0, 0], [300, 300, 300], [0, 0, 0]])) == "pulled out pulled"
}

test "two displaced holes are both found" {
  expect summary(row([[0, 0], [90, 90], [0, 0], [0, 0], [-80, -80], [0, 0]]))
    == "pulled out ok ok out pulled"
}

test "two neighbors that are displaced together are blamed, and not the four that line up" {
  sound: List<Int> = [0, 0, 0]
  moved = List.filled(3, each(200, 400))
  points = row([sound, sound, sound, sound, moved, moved])
  expect judged(points).diagnosis is :misaligned(blamed) and blamed.reference == [0, 1, 2, 3]
  expect summary(points).ends_with("out out")
}

test "a wild center and a displaced hole are told apart" {
  expect summary(row([[0, 0, 0], [0, 5000, 0], [0, 0, 0], [90, 90, 90], [0, 0, 0]]))
    == "pulled 5? pulled out pulled"
}

test "two wild centers in different holes are both measured again" {
  expect summary(row([[0, 0, 0], [0, 400, 0], [0, 0, 0], [0, -400, 0]])) == "pulled 5? pulled 11?"
}

test "two holes are measured from the axis that they share" {
  expect summary(row([[-100, 0, 100], [100, 0, -100]])) == "out out"

  // These are out by so little that either end of a hole clears it.
  expect summary(row([[-50, 0, 50], [50, 0, -50]])) == "(1?)(3?) (4?)(6?)"
}

type Scatter = Int where -45 <= it <= 45

// The time to judge a row that's out everywhere grows with the fourth power of its length.
type ScatteredRow = List<(Scatter, Scatter)> where it.size <= 40

test "a row that's out always gives the crew something to do" (holes: ScatteredRow) {
  set_time_limit(120s)
  words = summary(row(holes.map(((front, back)) => [front, back])))
  if words.contains("pulled") { expect words.contains("out") or words.contains("?") }
}

type Shift = Millimeters where -900_000 <= it <= 900_000

test "adding the same offset to every center changes nothing" (
  holes: ScatteredRow,
  dx: Shift,
  dy: Shift,
) {
  set_time_limit(120s)
  points = row(holes.map(((front, back)) => [front, back]))
  moved = points.map(point => Point { ..point, x: point.x + dx, y: point.y + dy })
  expect judged(moved) == judged(points)
}

test "repeats that agree settle a doubt within a few rounds" (holes: List<(Scatter, Scatter)>) {
  var points = row(holes.first_items(6).map(((front, back)) => [front, back])), rounds = 0
  while judged(points).diagnosis is :doubtful(suspects) {
    rounds += 1
    expect rounds <= 10
    for suspect in suspects {
      points = repeated(points, suspect.line, points[suspect.line - 1].x)
    }
  }
}

// What can be wrong with a hole that has three centers.
type Trouble = sound | displaced(Error) | askew(Error) | slipped(Place, Error)
type Error = Int where -400 <= it <= 400
type Place = Int where 0 <= it < 3

// A row of two to five holes.
fn troubled_row(first: Trouble, second: Trouble, rest: [Trouble]) -> List<Point> {
  troubles: List<Trouble> = [first, second]
  row((troubles + rest.first_items(3)).map(trouble => match trouble {
    :sound => [0, 0, 0]
    :displaced(error) => [error, error, error]
    :askew(error) => [-error, 0, error]
    :slipped(place, error) => List.filled_by(3, at => if at == place { error } else { 0 })
  }))
}

fn is_suspected(standing: Standing) -> Bool { standing is not :in_line | :pulled_off_axis }

test "a hole that's out of line is still suspected without any one suspected center" (
  first: Trouble,
  second: Trouble,
  rest: List<Trouble>,
) {
  set_time_limit(120s)
  points = troubled_row(first, second, rest)
  whole = judged(points)
  failed = holes_of(points).filter(hole => whole.standing(hole) is :out_of_line(_))
  if failed.is_empty() { return }

  for left_out in points.filter(point => is_suspected(whole.standing(point.hole))) {
    without = judged(points.filter(point => point != left_out))
    for hole in failed { expect is_suspected(without.standing(hole)) }
  }
}

// Leaves each center out and judges the row anew. The rows' centers differ only in x, by whole
// micrometers. These are the suspected holes' centers, or else the others, which clear a hole only
// if another is then out of line.
fn model_clearing(points: [Point], hole: Int, of_suspected_holes: Bool) -> List<Point> {
  whole = judged(points)
  points.filter(point => {
    others = points.filter(other => other != point)
    repeats = others.filter(other => other.hole == point.hole and other.position == point.position)
    if is_suspected(whole.standing(point.hole)) != of_suspected_holes { return false }
    if repeats.any(repeat => (repeat.x.units - point.x.units).abs() <= 25_000) { return false }

    again = judged(others)
    is_another_out =
      holes_of(points).any(other => again.standing(other) is :out_of_line(_) | :cleared(_, _))
    not is_suspected(again.standing(hole)) and (of_suspected_holes or is_another_out)
  })
}

fn expect_model_clearing(points: [Point]) {
  whole = judged(points)
  for hole in holes_of(points) {
    standing = whole.standing(hole)
    if standing is :in_line | :doubtful(_) | :pulled_off_axis { continue }

    var way = Way.suspected_center
    var expected = model_clearing(points, hole, of_suspected_holes: true)
    if expected.is_empty() {
      if standing is :cleared(:misread_center, _) { continue }
      way = :remaining_center
      expected = model_clearing(points, hole, of_suspected_holes: false)
    }

    centers: List<Point> = if standing is :cleared(found, clearing) and found == way {
      clearing
    } else {
      []
    }

    expect centers.map(center => center.line) == expected.map(center => center.line)
    expect (standing is :out_of_line(_)) == expected.is_empty()
  }
}

test "the centers that clear a hole are those of a plain model, in the sheet's order" (
  first: Trouble,
  second: Trouble,
  third: Trouble,
  repeat: (Place, Place, Scatter),
) {
  set_time_limit(120s)
  once = troubled_row(first, second, [third])
  original = once[3 * repeat.0 + repeat.1]
  points = repeated(once, original.line, original.x + Millimeters.units(repeat.2 * 1000))
  expect_model_clearing(points)
}

test "so are those of a longer row with one hole displaced and a small slip" (
  displaced: (Spot, Scatter),
  slip: (Spot, Place, Scatter),
) {
  set_time_limit(120s)
  size = each(4, 5)
  var holes = List.filled(size, List.filled(3, 0))
  holes[displaced.0 % size] = List.filled(3, 80 + displaced.1)
  holes[slip.0 % size][slip.1] += slip.2
  points = row(holes)
  expect_model_clearing(points)

  original = points[3 * (slip.0 % size) + slip.1]
  expect_model_clearing(repeated(points, original.line, original.x))
}

type Displacement = Int where 60 <= it.abs() <= 2000
type Spot = Int where 0 <= it < 8

// Holes are displaced in runs, as when the bar has shifted or a bracket is bent. A row can happen
// to line up without fewer holes than were displaced, and the readings then point to those.
test "if most holes are sound, they're blamed only where that leaves fewer holes to mend" (
  runs: [(Spot, Displacement); 2],
) {
  set_time_limit(120s)
  size = each(5..=8)
  length = each(1..=3)
  var offsets = List.filled(size, 0)
  for (start, displacement) in runs {
    for hole in start..min(start + length, size) { offsets[hole] = displacement }
  }

  displaced = offsets.count(offset => offset != 0)
  if 2 * displaced >= size { return }

  points = row(offsets.map(offset => List.filled(3, offset)))
  whole = judged(points)
  blamed = holes_of(points).filter(hole => whole.standing(hole) is :out_of_line(_) | :cleared(_, _))
  expect blamed.all(hole => offsets[hole] != 0) or blamed.size < displaced
}

// These slips are too small to be suspected themselves, but can tip the blame onto a neighbor.
test "with one hole displaced, a slip in another doesn't fail a sound hole in its place" {
  displaced = each(0..4)
  slipped = each(0..4)
  if slipped == displaced { return }

  var holes = List.filled(4, List.filled(3, 0))
  holes[displaced] = List.filled(3, each(50, 60, 80))
  holes[slipped][each(0..3)] = each(-45, -35, 35, 45)
  whole = judged(row(holes))
  for hole in 0..4 {
    expect hole == displaced or whole.standing(hole) is not :out_of_line(_)
  }
}

type Slip = Int where 200 <= it.abs() <= 5000

test "slips in two holes of a sound row fail no hole" (a: Place, b: Place, by: (Slip, Slip)) {
  set_time_limit(120s)
  pair = each((0, 1), (0, 2), (1, 2))
  var holes: List<List<Int>> = [[0, 0, 0], [0, 0, 0], [0, 0, 0]]
  holes[pair.0][a] = by.0
  holes[pair.1][b] = by.1
  expect not summary(row(holes)).contains("out")
}

test "repeats that agree leave no hole cleared" (first: Trouble, second: Trouble, third: Trouble) {
  set_time_limit(120s)
  once = troubled_row(first, second, [third])
  twice = once + once.map(point => Point { ..point, line: point.line + once.size })
  whole = judged(twice)
  for hole in 0..3 { expect whole.standing(hole) is not :cleared(_, _) }
}

test "a repeat bears a center out if their distance rounds to the limit" {
  center = Point { hole: 1, line: 5, position: 90, x: 1, y: 1 }
  repeat = Point { ..center, line: 6, x: 0.9847, y: 1.020399 }
  expect bears_out(repeat, center, limit)                             // Just under 25.5 µm away.
  expect not bears_out(Point { ..repeat, y: 1.0204 }, center, limit)  // Exactly 25.5 µm.

  expect bears_out(Point { ..center, line: 6 }, center, 0)
  expect not bears_out(center, center, limit)
  expect not bears_out(Point { ..repeat, position: 90.000001 }, center, limit)
  expect not bears_out(Point { ..repeat, hole: 2 }, center, limit)  // Its face touches this one's.
}

test "centers that each explain the row are named in the sheet's order" {
  expect summary(row([[0, 200, 0]])) == "1?2?3?"
}

test "of two holes that are equally to blame, the first is set aside" {
  points = row([[100, 0], [0, 0], [0, 100]])  // The same from either end.
  expect judged(points).diagnosis is :misaligned(blamed) and blamed.reference == [1, 2]
}
