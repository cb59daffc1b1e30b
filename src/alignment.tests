import ./axis { Span }
import ./units { Millimeters }

const limit: Limit = 0.025

// Each list is a hole, and the holes are 500 mm apart. Its values are the x offsets of centers that
// are 40 mm apart, in micrometers. The lines are numbered from 1.
fn row(holes: [List<Int>]) -> List<Point> {
  var points = List<Point>()
  for hole, offsets in holes {
    for step, offset in offsets {
      position = Span(500 * hole + 40 * step)
      x = Millimeters.units(offset * 1000)
      points.push(Point { hole, line: points.size + 1, position, x, y: 0 })
    }
  }

  points
}

// Has a word for each hole. A doubtful hole gives the lines to measure again.
fn summary(points: [Point]) -> Text {
  alignment = judge(points, limit)
  words = holes_of(points).map(hole => match alignment.standing(hole) {
    :in_line => "ok"
    :unsettled => "unsettled"
    :out_of_line(_) => "out"
    :doubtful(suspects) => suspects.map(suspect => "{suspect.line}?").join("")
  })

  words.join(" ")
}

fn repeated(points: [Point], line: Int, x: Span) -> List<Point> {
  points + [Point { ..points[line - 1], line: points.size + 1, x }]
}

test "holes on one tilted axis are in line" {
  expect summary(row([[0, 40, 80], [500, 540, 580], [1000, 1040, 1080]])) == "ok ok ok"
}

test "a center that's exactly on the limit is in line" {
  expect summary(row([[0, 0, 0], [0, 28, 0], [0, 0, 0]])) == "ok ok ok"  // 24.9 µm off
  expect summary(row([[0, 0, 0], [0, 29, 0], [0, 0, 0]])) == "ok 5? ok"  // 25.8 µm off
}

test "a wild center is measured again, and no hole passes by leaving it out" {
  expect summary(row([[0, 0, 0], [0, 900, 0], [0, 0, 0]])) == "unsettled 5? unsettled"
}

test "a repeat that agrees confirms a center, and one that disagrees doesn't clear it" {
  first = row([[0, 0, 0], [0, 60, 0], [0, 0, 0]])
  expect summary(first) == "ok 5? ok"
  expect summary(repeated(first, 5, 0.06)) == "ok out ok"
  expect summary(repeated(first, 5, 0)) == "ok 5? ok"
}

test "a hole whose centers agree that it's displaced is out of line" {
  expect summary(row([[0, 0, 0], [60, 60, 60], [0, 0, 0]])) == "ok out ok"
}

test "a hole that's askew is out of line" {
  expect summary(row([[0, 0, 0], [-50, 0, 50], [0, 0, 0]])) == "ok out ok"
}
