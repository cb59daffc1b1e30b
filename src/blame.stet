// Finds the holes to blame for a row that no one center explains.
part of alignment

// `strays` are the centers that are too far from the axis of the `reference` holes.
pub data Blame { reference: List<Int>, strays: List<Offset> }

// A displaced hole drags the common axis toward it, so that a sound neighbor can look worse than it
// does. This sets holes aside until the rest line up, and measures from those. It keeps at least
// two, since any one hole lines up with itself.
fn blame(points: [Point], limit: Limit) -> Blame {
  var kept = copy points
  while holes_of(kept).size > 2 and not lines_up(kept, limit) {
    worst = holes_of(kept).min_by(hole => disorder_without(hole, kept, limit))
      else panic("more than two holes are left")
    kept.retain(point => point.hole != worst)
  }

  strays = strays_from(axis.fit(kept), points, limit)
  if not strays.is_empty() { return Blame { reference: holes_of(kept), strays } }

  // The row is only just out, and only the common axis shows where.
  Blame { reference: holes_of(points), strays: strays_from(axis.fit(points), points, limit) }
}

// Ranks a hole for setting aside, lowest first: by whether the rest are still out of line, then by
// how scattered they are, and then by how far this hole would have to move to join them.
fn disorder_without(hole: Int, points: [Point], limit: Limit) -> (Bool, i128, i128) {
  rest = axis.fit(points.filter(point => point.hole != hole))
  var is_out = false, scatter: i128 = 0, move: i128 = 0
  for point in points {
    offset = rest.offset(point)
    if point.hole == hole {
      move = max(move, offset.distance)
    } else {
      is_out = is_out or is_beyond(offset, limit)
      scatter += offset.distance * offset.distance
    }
  }

  (is_out, scatter, move)
}

fn holes_of(points: [Point]) -> List<Int> { Set.of(points.map(point => point.hole)).keys() }

fn strays_from(reference: Axis, points: [Point], limit: Limit) -> List<Offset> {
  points.map(point => reference.offset(point)).filter(offset => is_beyond(offset, limit))
}
