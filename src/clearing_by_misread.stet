// A row that's only just in line can need every one of its centers. If one of those is misread,
// leaving it out clears nothing, so this tries other values for it.
part of alignment

// A center that would put the whole row in line clears every hole.
fn clear_by_misread(holes: [Int], points: [Point], limit: Limit, layout: Layout) -> List<Clearing> {
  claim are_clearings_by(:misread_center, result, holes, points, limit, layout)

  if holes.is_empty() { return [] }
  centers = find_misread(points, limit, layout)
  if centers.is_empty() { return [] }
  holes.map(hole => Clearing { hole, way: :misread_center, centers })
}

// Returns the centers that would put the whole row in line if they had some other x and y, or
// another of the sheet's depths, in the sheet's order.
fn find_misread(points: [Point], limit: Limit, layout: Layout) -> List<Point> {
  claim are_misread(result, points, limit, layout, points.size)

  furthest = find_furthest(points) else return []
  var misread = List<Point>()
  for at, point in points {
    invariant are_misread(misread, points, limit, layout, at)

    if not has_agreeing_repeat(point, points, limit)
        and (axis.could_line_up(points, at, limit.units)
          or lines_up_at_another_depth(points, limit, layout, at, furthest)) {
      misread.push(point)
    }
  }

  misread
}

fn lines_up_at_another_depth(
  points: [Point],
  limit: Limit,
  layout: Layout,
  at: Int,
  furthest: Int,
) -> Bool {
  require 0 <= at < points.size, 0 <= furthest < points.size
  claim result == may_be_misplaced(points, limit, layout, at)

  layout.positions_in(points[at].hole)
    .any(position => lines_up_with(points, limit, at, position, furthest))
}

fn lines_up_with(points: [Point], limit: Limit, at: Int, position: Span, furthest: Int) -> Bool {
  require 0 <= at < points.size, 0 <= furthest < points.size
  claim result == is_straight(with_position(points, at, position), limit)

  var moved = copy points
  moved[at] = Point { ..points[at], position }

  // The furthest center is nearly always still out, which saves measuring the others.
  not is_beyond(axis.fit(moved).offset(moved[furthest]), limit) and lines_up(moved, limit)
}

// Of the centers before `end` that aren't borne out, they're all that can put the row in line, and
// none whose best value misses the limit by more than a micrometer.
spec fn are_misread(
  misread: [Point],
  points: [Point],
  limit: Limit,
  layout: Layout,
  end: Int,
) -> Bool {
  require end <= points.size

  (every at in 0..end {
    if may_be_misread(points, limit, layout, at) { misread.has(points[at]) }
  })
    and every center in misread {
      any at in 0..end {
        points[at] == center
          and (may_be_misread(points, limit, layout, at)
            or may_nearly_be_misread(points, limit, at))
      }
    }
}

spec fn may_be_misread(points: [Point], limit: Limit, layout: Layout, at: Int) -> Bool {
  require 0 <= at < points.size

  not is_borne_out(points, limit, at)
    and (axis.can_line_up(points, at, limit.units) or may_be_misplaced(points, limit, layout, at))
}

spec fn may_nearly_be_misread(points: [Point], limit: Limit, at: Int) -> Bool {
  require 0 <= at < points.size

  not is_borne_out(points, limit, at) and axis.can_line_up(points, at, limit.units + 1)
}

// With its own x and y at one of the sheet's depths, the center would put the row in line.
pub spec fn may_be_misplaced(points: [Point], limit: Limit, layout: Layout, at: Int) -> Bool {
  opaque

  require 0 <= at < points.size

  any position: Span {
    layout.allows(points[at].hole, position)
      and is_straight(with_position(points, at, position), limit)
  }
}

spec fn with_position(points: [Point], at: Int, position: Span) -> [Point] {
  require 0 <= at < points.size

  points.with_item_at(at, Point { ..points[at], position })
}
