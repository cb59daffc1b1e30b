// Proves that alignment doesn't depend on where the crew's reference line was.
part of alignment

// Adding the same offset to every center changes nothing about their alignment.
pub proof fn shift_changes_nothing(a: [Hole], b: [Hole], dx: Int, dy: Int, limit: Limit) {
  require is_shifted_row(a, b, dx, dy)
  require every at, hole in a { b[at] == Hole { ..hole, centers: b[at].centers } }
  claim if points_of(a) returns before and points_of(b) returns after {
    if judge(before, limit, placing.layout_of(a)) returns first
        and judge(after, limit, placing.layout_of(b)) returns second {
      first == second
    }
  }

  placing.only_depths_matter(a, b)
  points_shift_too(a, b, dx, dy)
}

pub spec fn is_shifted_row(a: [Hole], b: [Hole], dx: Int, dy: Int) -> Bool {
  a.size == b.size and every h in 0..a.size { is_shifted_hole(a[h], b[h], dx, dy) }
}

spec fn is_shifted_hole(a: Hole, b: Hole, dx: Int, dy: Int) -> Bool {
  a.position == b.position and a.centers.size == b.centers.size and every i in 0..a.centers.size {
    from = a.centers[i]
    to = b.centers[i]
    to.line == from.line
      and to.depth == from.depth
      and to.x.units == from.x.units + dx
      and to.y.units == from.y.units + dy
  }
}

spec fn are_shifted_points(a: [Point], b: [Point], dx: Int, dy: Int) -> Bool {
  a.size == b.size and every i in 0..a.size {
    b[i].hole == a[i].hole
      and b[i].line == a[i].line
      and b[i].position == a[i].position
      and b[i].x.units == a[i].x.units + dx
      and b[i].y.units == a[i].y.units + dy
  }
}

pub proof fn points_shift_too(a: [Hole], b: [Hole], dx: Int, dy: Int) {
  require is_shifted_row(a, b, dx, dy)
  claim are_shifted_points(every_center(a), every_center(b), dx, dy)

  if a.size > 0 { points_shift_too(a[..a.size - 1], b[..b.size - 1], dx, dy) }
}

spec fn shifted_line(line: Line, dx: Int, dy: Int) -> Line {
  Line { ..line, x: line.x + dx * line.divisor, y: line.y + dy * line.divisor }
}

// An axis that's fitted from the first center is also that of the centers as the crew wrote them.
proof fn axis_shifts_too(line: Line, a: [Point], b: [Point], dx: Int, dy: Int, judged: Alignment) {
  require are_shifted_points(a, b, dx, dy), is_common_axis(line, a, judged)
  claim is_common_axis(shifted_line(line, dx, dy), b, judged)

  shifted = shifted_line(line, dx, dy)
  errors_stay(line, a, b, dx, dy)
  prove every i in 0..a.size { shifted.distance(b[i]) == line.distance(a[i]) }
  prove every other: Line { shifted.is_as_close_as(other, b) } by {
    back = shifted_line(other, -dx, -dy)
    errors_stay(back, a, b, dx, dy)
    prove shifted_line(back, dx, dy) == other
    prove line.is_as_close_as(back, a)
  }
}

proof fn errors_stay(line: Line, a: [Point], b: [Point], dx: Int, dy: Int) {
  require are_shifted_points(a, b, dx, dy)
  claim every i in 0..a.size {
    shifted_line(line, dx, dy).x_error(b[i]) == line.x_error(a[i])
      and shifted_line(line, dx, dy).y_error(b[i]) == line.y_error(a[i])
  }

  claim b.sum(point => shifted_line(line, dx, dy).squared_error(point))
    == a.sum(point => line.squared_error(point))

  if a.size > 0 { errors_stay(line, a[..a.size - 1], b[..b.size - 1], dx, dy) }
}
