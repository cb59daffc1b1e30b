// Finds the holes to blame for a row that no one center explains.
part of alignment

// `strays` are the centers that are too far from the axis of the `reference` holes.
pub data Blame { reference: List<Int>, strays: List<Offset> }

// A displaced hole drags the common axis toward it, so that a sound neighbor can look worse than it
// does. This finds holes that line up, and measures from those.
fn blame(points: [Point], limit: Limit) -> Blame {
  claim is_blamed(result, points, limit)

  kept = regroup(points, narrow_down(points, limit), limit)
  strays = strays_from(axis.fit(kept), points, limit)
  if not strays.is_empty() { return Blame { reference: holes_of(kept), strays } }

  // The row is only just out, and only the common axis shows where.
  Blame { reference: holes_of(points), strays: strays_from(axis.fit(points), points, limit) }
}

// Sets holes aside until the rest line up. It keeps at least two, since any one hole lines up with
// itself.
fn narrow_down(points: [Point], limit: Limit) -> List<Point> {
  claim narrows_to(points, result, limit)

  var kept = copy points
  while holes_of(kept).size > 2 and not lines_up(kept, limit) {
    invariant every last: List<Point> {
      if narrows_to(kept, last, limit) { narrows_to(points, last, limit) }
    }

    worst = worst_hole(kept, limit)
    kept.retain(point => point.hole != worst)
  }

  kept
}

fn worst_hole(points: [Point], limit: Limit) -> Int {
  claim is_worst(result, points, limit)

  holes_of(points).min_by(hole => disorder_without(hole, points, limit))
    else panic("more than two holes are left")
}

// Ranks a hole for setting aside, lowest first: by whether the rest are still out of line, then by
// how scattered they are, and then by how far this hole would have to move to join them.
fn disorder_without(hole: Int, points: [Point], limit: Limit) -> (Bool, i128, i128) {
  claim result.0 == not is_straight(without_hole(points, hole), limit)
  claim result.1
    == scatter_of(without_hole(points, hole), axis.best_line(without_hole(points, hole)))
  claim result.2 == furthest_of(hole, points, axis.best_line(without_hole(points, hole)))

  rest = axis.fit(points.filter(point => point.hole != hole))
  var is_out = false, scatter: i128 = 0, move: i128 = 0
  for at, point in points {
    invariant is_out == any done in points[..at] {
      done.hole != hole and rest.line().distance(done) > limit.units
    }

    invariant scatter == scatter_of(without_hole(points[..at], hole), rest.line())
    invariant move == furthest_of(hole, points[..at], rest.line())

    offset = rest.offset(point)
    if point.hole == hole {
      move = max(move, offset.distance)
    } else {
      is_out = is_out or is_beyond(offset, limit)
      scatter += offset.distance * offset.distance
    }
  }

  (is_out, scatter, move)
}

fn holes_of(points: [Point]) -> List<Int> {
  claim lists_holes(result, points) and result.size == hole_count(points)
  claim (result.size > 2) == has_three_holes(points)

  holes = Set.of(points.map(point => point.hole)).keys()
  prove if holes.size > 2 {
    holes[0] != holes[1] and holes[0] != holes[2] and holes[1] != holes[2]
  }

  holes
}

fn strays_from(reference: Axis, points: [Point], limit: Limit) -> List<Offset> {
  claim are_strays(result, reference.line(), points, limit)

  points.map(point => reference.offset(point)).filter(offset => is_beyond(offset, limit))
}

// The strays are measured from the holes that are left once the worst are set aside, or a group in
// their place, or from the whole row if that shows none.
spec fn is_blamed(blamed: Blame, points: [Point], limit: Limit) -> Bool {
  opaque
  any narrowed: List<Point> {
    narrows_to(points, narrowed, limit) and any kept: List<Point> {
      is_regrouped(kept, points, narrowed, limit) and is_blamed_from(kept, blamed, points, limit)
    }
  }
}

spec fn is_blamed_from(kept: [Point], blamed: Blame, points: [Point], limit: Limit) -> Bool {
  shows_none = every point in points { axis.best_line(kept).distance(point) <= limit.units }
  reference = if shows_none { points } else { kept }
  lists_holes(blamed.reference, reference)
    and are_strays(blamed.strays, axis.best_line(reference), points, limit)
}

// `kept` is what's left after setting aside the worst hole, until the rest line up or two are left.
spec fn narrows_to(points: [Point], kept: [Point], limit: Limit) -> Bool {
  decreases points.size

  if is_straight(points, limit) or not has_three_holes(points) { return kept == points }
  any point in points {
    is_worst(point.hole, points, limit)
      and narrows_to(without_hole(points, point.hole), kept, limit)
  }
}

spec fn is_worst(hole: Int, points: [Point], limit: Limit) -> Bool {
  opaque
  (any point in points { point.hole == hole })
    and every point in points { not is_worse(point.hole, hole, points, limit) }
}

// The rest would be straighter without hole `a` than without `b`, or as straight with less to move.
spec fn is_worse(a: Int, b: Int, points: [Point], limit: Limit) -> Bool {
  rest_a = without_hole(points, a)
  rest_b = without_hole(points, b)
  if is_straight(rest_a, limit) != is_straight(rest_b, limit) { return is_straight(rest_a, limit) }

  line_a = axis.best_line(rest_a)
  line_b = axis.best_line(rest_b)
  if scatter_of(rest_a, line_a) != scatter_of(rest_b, line_b) {
    return scatter_of(rest_a, line_a) < scatter_of(rest_b, line_b)
  }

  furthest_of(a, points, line_a) < furthest_of(b, points, line_b)
}

pub spec fn without_hole(points: [Point], hole: Int) -> [Point] {
  points.filter(point => point.hole != hole)
}

pub spec fn scatter_of(points: [Point], line: Line) -> Int {
  points.sum(point => axis.square(line.distance(point)))
}

pub spec fn furthest_of(hole: Int, points: [Point], line: Line) -> Int {
  claim every point in points {
    if point.hole == hole { line.distance(point) <= result }
  }

  last = points.last() else return 0
  max(
    furthest_of(hole, points[..points.size - 1], line),
    if last.hole == hole { line.distance(last) } else { 0 },
  )
}

spec fn has_three_holes(points: [Point]) -> Bool {
  any a in points {
    any b in points {
      any c in points { a.hole != b.hole and a.hole != c.hole and b.hole != c.hole }
    }
  }
}

spec fn lists_holes(holes: [Int], points: [Point]) -> Bool {
  (every hole in holes {
    any point in points { point.hole == hole }
  }) and every point in points { holes.has(point.hole) }
}

// They're the offsets of exactly the centers that are beyond the limit of this line, in their
// order.
spec fn are_strays(strays: [Offset], line: Line, points: [Point], limit: Limit) -> Bool {
  beyond = points.filter(point => line.distance(point) > limit.units)
  strays.size == beyond.size and every at, point in beyond { line.measures(point, strays[at]) }
}

// The others line up without this hole, and it's off their axis. No other hole explains the row.
pub spec fn is_lone_culprit(hole: Int, points: [Point], limit: Limit) -> Bool {
  opaque
  rest = without_hole(points, hole)
  has_three_holes(points)
    and not is_straight(points, limit)
    and is_straight(rest, limit)
    and (any point in points {
      point.hole == hole and axis.best_line(rest).distance(point) > limit.units
    })
    and every point in points {
      point.hole == hole or not is_straight(without_hole(points, point.hole), limit)
    }
}
