// Proves that the formulas in `fit` give the line of least squares. Here z is a center's position.
part of axis

spec fn sum_x(points: [Point]) -> Int { points.sum(point => point.x.units) }
spec fn sum_y(points: [Point]) -> Int { points.sum(point => point.y.units) }
spec fn sum_z(points: [Point]) -> Int { points.sum(point => point.position.units) }
spec fn sum_zx(points: [Point]) -> Int { points.sum(point => point.position.units * point.x.units) }
spec fn sum_zy(points: [Point]) -> Int { points.sum(point => point.position.units * point.y.units) }

spec fn sum_zz(points: [Point]) -> Int {
  points.sum(point => point.position.units * point.position.units)
}

spec fn spread(points: [Point]) -> Int { points.size * sum_zz(points) - square(sum_z(points)) }

// The normal equations: the errors add up to 0, and still do when each is weighted by its position.
spec fn Line.is_solution(self, points: [Point]) -> Bool {
  @divisor * sum_x(points) == @x * points.size + @x_slope * sum_z(points)
    and @divisor * sum_y(points) == @y * points.size + @y_slope * sum_z(points)
    and @divisor * sum_zx(points) == @x * sum_z(points) + @x_slope * sum_zz(points)
    and @divisor * sum_zy(points) == @y * sum_z(points) + @y_slope * sum_zz(points)
}

spec data Totals { x: Int, y: Int, x_moment: Int, y_moment: Int }

spec fn Sums.totals(self) -> Totals {
  Totals { x: @x.value(), y: @y.value(), x_moment: @x_moment.value(), y_moment: @y_moment.value() }
}

spec fn totals_of(points: [Point]) -> Totals {
  Totals { x: sum_x(points), y: sum_y(points), x_moment: sum_zx(points), y_moment: sum_zy(points) }
}

// The formulas, for centers that have these points' positions and these totals.
spec fn solution(points: [Point], totals: Totals) -> Line {
  if spread(points) == 0 {
    return Line { x: totals.x, x_slope: 0, y: totals.y, y_slope: 0, divisor: max(points.size, 1) }
  }

  Line {
    x: totals.x * sum_zz(points) - sum_z(points) * totals.x_moment,
    x_slope: points.size * totals.x_moment - sum_z(points) * totals.x,
    y: totals.y * sum_zz(points) - sum_z(points) * totals.y_moment,
    y_slope: points.size * totals.y_moment - sum_z(points) * totals.y,
    divisor: spread(points),
  }
}

proof fn formulas_are_best(points: [Point]) {
  claim spread(points) >= 0 and (spread(points) == 0) == is_at_one_position(points)
  claim solution(points, totals_of(points)).is_least_squares(points)

  spread_is_zero_at_one_position(points)
  if spread(points) == 0 and points.size > 0 {
    sums_at_one_position(points, points[0].position.units)
  }

  solution_is_best(solution(points, totals_of(points)), points)
}

proof fn sums_at_one_position(points: [Point], z: Int) {
  require every point in points { point.position.units == z }
  claim sum_z(points) == z * points.size and sum_zz(points) == z * z * points.size
  claim sum_zx(points) == z * sum_x(points) and sum_zy(points) == z * sum_y(points)
}

proof fn squares_about(points: [Point], z: Int) {
  claim points.sum(point => square(point.position.units - z))
    == sum_zz(points) - 2 * z * sum_z(points) + points.size * z * z
}

proof fn squares_are_zero(points: [Point], z: Int) {
  claim points.sum(point => square(point.position.units - z)) >= 0
  claim (points.sum(point => square(point.position.units - z)) == 0)
    == every point in points { point.position.units == z }
}

// Each center adds to the spread its squared distances from the ones before it.
proof fn spread_is_zero_at_one_position(points: [Point]) {
  claim spread(points) >= 0 and (spread(points) == 0) == is_at_one_position(points)

  last = points.last() else return
  rest = points[..points.size - 1]
  z = last.position.units
  spread_is_zero_at_one_position(rest)
  squares_about(rest, z)
  squares_are_zero(rest, z)

  // What the last center adds.
  prove spread(points) == spread(rest) + rest.sum(point => square(point.position.units - z))
}

proof fn solution_is_best(line: Line, points: [Point]) {
  require line.divisor > 0, line.is_solution(points)
  claim line.is_least_squares(points)

  prove every other: Line { line.is_as_close_as(other, points) } by {
    solution_is_as_close(line, other, points)
  }
}

// The difference of two lines, over the product of their divisors.
spec fn Line.minus(self, other: Line) -> Line {
  Line {
    x: @x * other.divisor - other.x * @divisor,
    x_slope: @x_slope * other.divisor - other.x_slope * @divisor,
    y: @y * other.divisor - other.y * @divisor,
    y_slope: @y_slope * other.divisor - other.y_slope * @divisor,
    divisor: @divisor * other.divisor,
  }
}

spec fn Line.cross_term(self, gap: Line, point: Point) -> Int {
  z = point.position.units
  @x_error(point) * (gap.x + gap.x_slope * z) + @y_error(point) * (gap.y + gap.y_slope * z)
}

// Another line's error is this one's plus the gap between them. When that's squared and added up,
// the cross terms cancel, and the gap's square can only add to it.
proof fn solution_is_as_close(a: Line, b: Line, points: [Point]) {
  require a.is_solution(points)
  claim a.is_as_close_as(b, points)

  gap = a.minus(b)
  cross_terms(a, gap, points)
  prove points.sum(point => a.cross_term(gap, point)) == 0  // By the normal equations.
  prove every point in points {
    square(a.divisor) * b.squared_error(point)
      >= square(b.divisor) * a.squared_error(point) + 2 * b.divisor * a.cross_term(gap, point)
  } by {
    one_square(a, b, point)
  }

  weighted_sums(
    points,
    square(a.divisor),
    point => b.squared_error(point),
    square(b.divisor),
    point => a.squared_error(point),
    2 * b.divisor,
    point => a.cross_term(gap, point),
  )
}

proof fn weighted_sums(
  points: [Point],
  a: Int,
  f: fn(Point) -> Int,
  b: Int,
  g: fn(Point) -> Int,
  c: Int,
  h: fn(Point) -> Int,
) {
  require every point in points { a * f(point) >= b * g(point) + c * h(point) }
  claim a * points.sum(f) >= b * points.sum(g) + c * points.sum(h)
}

proof fn one_square(a: Line, b: Line, point: Point) {
  claim square(a.divisor) * b.squared_error(point)
    >= square(b.divisor) * a.squared_error(point) + 2 * b.divisor * a.cross_term(a.minus(b), point)

  gap = a.minus(b)
  z = point.position.units
  square_of_sum(a.divisor, b.x_error(point), b.divisor, a.x_error(point), gap.x + gap.x_slope * z)
  square_of_sum(a.divisor, b.y_error(point), b.divisor, a.y_error(point), gap.y + gap.y_slope * z)
}

proof fn square_of_sum(d: Int, f: Int, c: Int, e: Int, gap: Int) {
  require d * f == c * e + gap
  claim square(d) * square(f) >= square(c) * square(e) + 2 * c * e * gap

  prove square(d * f) == square(c * e + gap)
}

proof fn cross_terms(a: Line, gap: Line, points: [Point]) {
  claim points.sum(point => a.cross_term(gap, point))
    == gap.x * (a.divisor * sum_x(points) - a.x * points.size - a.x_slope * sum_z(points))
      + gap.y * (a.divisor * sum_y(points) - a.y * points.size - a.y_slope * sum_z(points))
      + gap.x_slope * (
        a.divisor * sum_zx(points) - a.x * sum_z(points) - a.x_slope * sum_zz(points)
      )
      + gap.y_slope * (
        a.divisor * sum_zy(points) - a.y * sum_z(points) - a.y_slope * sum_zz(points)
      )
}

proof fn halves_round(line: Line, squared: Int, quotient: Int, halves: Int) {
  require line.divisor > 0, halves >= 0, square(halves) <= quotient < square(halves + 1)
  require quotient * square(500 * line.divisor)
    <= squared
    < (quotient + 1) * square(500 * line.divisor)
  claim line.rounds_root(squared, (halves + 1) / 2)

  half = 500 * line.divisor
  prove square(halves * half) <= squared < square((halves + 1) * half)
}

proof fn square_grows(a: Int, b: Int) {
  require 0 <= a <= b
  claim square(a) <= square(b)
}

// Comparing a rounded distance with a limit decides whether the exact one is within it.
pub proof fn rounding_decides(line: Line, point: Point, limit: Int) {
  require line.divisor > 0, limit >= 0

  claim (line.distance(point) <= limit) == line.is_within(point, limit)

  // The distances that round to this one are all on one side of the edge.
  edge = (1000 * limit + 500) * line.divisor
  if line.distance(point) <= limit {
    square_grows((1000 * line.distance(point) + 500) * line.divisor, edge)
  } else {
    square_grows(edge, (1000 * line.distance(point) - 500) * line.divisor)
  }
}

spec fn root(n: Int) -> Int {
  claim result >= 0 and if n >= 0 { square(result) <= n < square(result + 1) }

  if n <= 0 { return 0 }
  below = root(n - 1)
  if square(below + 1) <= n { below + 1 } else { below }
}

proof fn root_rounds_one_way(line: Line, squared: Int, a: Int, b: Int) {
  require line.divisor > 0, line.rounds_root(squared, a), line.rounds_root(squared, b)
  claim a == b

  if a != b {
    square_grows((1000 * min(a, b) + 500) * line.divisor, (1000 * max(a, b) - 500) * line.divisor)
  }
}
