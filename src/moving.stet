// Tests whether a row would be in line once some of its holes have been bored on an axis. The new
// centers needn't be at whole nanometers, so here every x and y is multiplied by that axis's
// divisor.
part of axis

// The centers of the holes that are `left` stay, and the rest move. `limit` is in micrometers.
pub fn Axis.would_line_up(self, points: [Point], left: [Int], limit: Int) -> Bool {
  claim result == @line().lines_up(points, left, limit)

  zero = Integer.from_int(0)
  var sums = Sums { x: zero, y: zero, x_moment: zero, y_moment: zero }
  for at, point in points {
    invariant sums.totals() == @line().totals_after(points[..at], left)

    (x, y) = @center_after(point, left)
    sums = Sums {
      x: sums.x.add(x),
      y: sums.y.add(y),
      x_moment: sums.x_moment.add(x.mul_int(point.position.units)),
      y_moment: sums.y_moment.add(y.mul_int(point.position.units)),
    }
  }

  common = solve(points, sums)
  too_far = common.divisor.mul(@divisor).mul_int(1000 * limit + 500)
  bound = too_far.mul(too_far)
  prove common.line() == solution(points, @line().totals_after(points, left))
  prove bound.value() == square(common.line().divisor * @line().divisor * (1000 * limit + 500))
  points.all(point => @squared_error_after(point, left, common).compare(bound) < 0)
}

fn Axis.squared_error_after(self, point: Point, left: [Int], common: Axis) -> Integer {
  claim result.value() == @line().squared_error_after(point, left, common.line())

  (x, y) = @center_after(point, left)
  common.squared_error_at(point.position, x, y)
}

fn Axis.squared_error_at(self, position: Span, x: Integer, y: Integer) -> Integer {
  claim result.value() == @line().squared_error_at(position.units, x.value(), y.value())

  x_error = @divisor.mul(x).sub(@x.at(position))
  y_error = @divisor.mul(y).sub(@y.at(position))
  x_error.mul(x_error).add(y_error.mul(y_error))
}

fn Axis.center_after(self, point: Point, left: [Int]) -> (Integer, Integer) {
  claim result.0.value() == @line().x_after(point, left)
  claim result.1.value() == @line().y_after(point, left)

  if left.has(point.hole) {
    (@divisor.mul_int(point.x.units), @divisor.mul_int(point.y.units))
  } else {
    (@x.at(point.position), @y.at(point.position))
  }
}

// After the move, each center's distance from the new common axis rounds to the limit or less.
pub spec fn Line.lines_up(self, points: [Point], left: [Int], limit: Int) -> Bool {
  opaque
  common = solution(points, @totals_after(points, left))
  too_far = common.divisor * @divisor * (1000 * limit + 500)
  every point in points { @squared_error_after(point, left, common) < square(too_far) }
}

spec fn Line.squared_error_after(self, point: Point, left: [Int], common: Line) -> Int {
  common.squared_error_at(point.position.units, @x_after(point, left), @y_after(point, left))
}

spec fn Line.squared_error_at(self, z: Int, x: Int, y: Int) -> Int {
  opaque
  square(@divisor * x - @x - @x_slope * z) + square(@divisor * y - @y - @y_slope * z)
}

spec fn Line.x_after(self, point: Point, left: [Int]) -> Int {
  if left.has(point.hole) { @divisor * point.x.units } else { @x + @x_slope * point.position.units }
}

spec fn Line.y_after(self, point: Point, left: [Int]) -> Int {
  if left.has(point.hole) { @divisor * point.y.units } else { @y + @y_slope * point.position.units }
}

spec fn Line.totals_after(self, points: [Point], left: [Int]) -> Totals {
  Totals {
    x: points.sum(point => @x_after(point, left)),
    y: points.sum(point => @y_after(point, left)),
    x_moment: points.sum(point => point.position.units * @x_after(point, left)),
    y_moment: points.sum(point => point.position.units * @y_after(point, left)),
  }
}
