// Tells a center that a repeat bears out from one that stands alone, and so may be a slip.
part of alignment

// It's the line of a center that no repeat bears out. Once it's listed under "Measure again", such
// a center is open.
pub fn is_lone_center(line: Int, points: [Point], limit: Limit) -> Bool {
  claim result
    == any at, point in points { point.line == line and not is_borne_out(points, limit, at) }

  points.any(point => point.line == line and not has_agreeing_repeat(point, points, limit))
}

pub fn has_agreeing_repeat(point: Point, points: [Point], limit: Limit) -> Bool {
  points.any(other => bears_out(other, point, limit))
}

// Compares squares, which is exact. Half a micrometer over the limit is the first distance that
// rounds to more than it.
fn bears_out(other: Point, point: Point, limit: Limit) -> Bool {
  if other.line == point.line or other.hole != point.hole or other.position != point.position {
    return false
  }

  dx: i128 = other.x.units - point.x.units
  dy: i128 = other.y.units - point.y.units
  too_far: i128 = 1000 * limit.units + 500
  dx * dx + dy * dy < too_far * too_far
}

// The hole has another center at the same depth, at a distance that rounds to the limit or less.
pub spec fn is_borne_out(points: [Point], limit: Limit, at: Int) -> Bool {
  require 0 <= at < points.size

  point = points[at]
  rounds_over = 1000 * limit.units + 500  // In nanometers.
  any other in points {
    dx = other.x.units - point.x.units
    dy = other.y.units - point.y.units
    other.line != point.line
      and other.hole == point.hole
      and other.position == point.position
      and dx * dx + dy * dy < rounds_over * rounds_over
  }
}
