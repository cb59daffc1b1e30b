// Checks that a hole isn't called out of line on the word of one center, its own or another's.
part of alignment

// The center at `at` is one to try, and without it none of this hole's centers would be named.
pub spec fn clears(points: [Point], limit: Limit, at: Int, hole: Int) -> Bool {
  require 0 <= at < points.size

  is_named(diagnose(points, limit), points[at].hole)
    and not is_borne_out(points, limit, at)
    and not is_named(diagnose(points.without(at), limit), hole)
}

// One of the hole's centers is called out of line, or is to be measured again.
spec fn is_named(diagnosis: Diagnosis, hole: Int) -> Bool {
  match diagnosis {
    :aligned => false
    :doubtful(suspects) => any suspect in suspects { suspect.hole == hole }
    :misaligned(blamed) => any stray in blamed.strays { stray.hole == hole }
  }
}

// The hole has another center at the same depth, at a distance that rounds to the limit or less.
spec fn is_borne_out(points: [Point], limit: Limit, at: Int) -> Bool {
  require 0 <= at < points.size

  point = points[at]
  rounds_over = 1000 * limit.units + 500  // In nanometers.
  any other in points {
    dx = other.x.units - point.x.units
    dy = other.y.units - point.y.units
    other.line != point.line
      and other.hole == point.hole
      and other.position == point.position
      and dx * dx + dy * dy < rounds_over * rounds_over
  }
}
