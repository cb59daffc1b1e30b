// Proves that a Response says where its center is, whatever value the one center is given.
part of axis

spec fn Response.squared_error(self, x: Int, y: Int) -> Int {
  square(@x.value() + @pull.value() * x) + square(@y.value() + @pull.value() * y)
}

// With this value for the one center, every center's squared distance is below the bound.
spec fn fits(responses: [Response], bound: Int, x: Int, y: Int) -> Bool {
  every response in responses { response.squared_error(x, y) < bound }
}

spec fn Side.has(self, value: Int) -> Bool { @low.units <= value <= @high.units }

// They're taken from the row with the one center at 0, and at 1 nm.
spec fn are_responses(responses: [Response], points: [Point], at: Int) -> Bool {
  require 0 <= at < points.size

  at_zero = with_value(points, at, 0, 0)
  at_one = with_value(points, at, 0.000001, 0)
  responses.size == points.size and every index, response in responses {
    response.x.value() == best_line(at_zero).x_error(at_zero[index])
      and response.y.value() == best_line(at_zero).y_error(at_zero[index])
      and response.pull.value() == best_line(at_one).x_error(at_one[index]) - response.x.value()
  }
}

// The square of the least distance that rounds to more than the limit, in a Response's units.
spec fn edge_of(points: [Point], at: Int, limit: Int) -> Int {
  require 0 <= at < points.size

  square((1000 * limit + 500) * best_line(with_value(points, at, 0, 0)).divisor)
}

proof fn fitting_is_lining_up(responses: [Response], points: [Point], at: Int, limit: Int) {
  require 0 <= at < points.size, limit >= 0, are_responses(responses, points, at)
  claim can_line_up(points, at, limit) == any x: Span {
    any y: Span {
      fits(responses, edge_of(points, at, limit), x.units, y.units)
    }
  }

  prove every x: Span {
    every y: Span {
      fits(responses, edge_of(points, at, limit), x.units, y.units)
        == is_near_own_axis(with_value(points, at, x, y), limit)
    }
  } by {
    value_fits(responses, points, at, limit, x, y)
  }
}

proof fn value_fits(responses: [Response], points: [Point], at: Int, limit: Int, x: Span, y: Span) {
  require 0 <= at < points.size, limit >= 0, are_responses(responses, points, at)
  claim fits(responses, edge_of(points, at, limit), x.units, y.units)
    == is_near_own_axis(with_value(points, at, x, y), limit)

  row = with_value(points, at, x, y)
  prove every index in 0..points.size {
    (responses[index].squared_error(x.units, y.units) < edge_of(points, at, limit))
      == (best_line(row).distance(row[index]) <= limit)
  } by {
    errors_are_linear(points, at, index, x, y)
    rounding_decides(best_line(row), row[index], limit)

    // The two sides compare the same square with the same edge.
    prove responses[index].squared_error(x.units, y.units)
      == best_line(row).squared_error(row[index])
    prove edge_of(points, at, limit) == square((1000 * limit + 500) * best_line(row).divisor)
  }
}

proof fn errors_are_linear(points: [Point], at: Int, index: Int, x: Span, y: Span) {
  require 0 <= at < points.size, 0 <= index < points.size

  spec at_zero = with_value(points, at, 0, 0)
  spec at_one = with_value(points, at, 0.000001, 0)
  spec row = with_value(points, at, x, y)
  spec zero = best_line(at_zero)
  spec pull = best_line(at_one).x_error(at_one[index]) - zero.x_error(at_zero[index])
  claim best_line(row).divisor == zero.divisor
  claim best_line(row).x_error(row[index]) == zero.x_error(at_zero[index]) + pull * x.units
  claim best_line(row).y_error(row[index]) == zero.y_error(at_zero[index]) + pull * y.units

  error_with_value(points, at, index, 0, 0)
  error_with_value(points, at, index, 0.000001, 0)
  error_with_value(points, at, index, x, y)
}

// How far the line moves at position `z`, times its divisor, for each nanometer that a center at
// `from` does.
spec fn leverage(points: [Point], from: Int, z: Int) -> Int {
  if spread(points) == 0 { return 1 }
  sum_zz(points) - sum_z(points) * (from + z) + points.size * from * z
}

proof fn error_with_value(points: [Point], at: Int, index: Int, x: Span, y: Span) {
  require 0 <= at < points.size, 0 <= index < points.size

  spec row = with_value(points, at, x, y)
  spec line = best_line(points)
  spec pull = (if index == at { line.divisor } else { 0 })
    - leverage(points, points[at].position.units, points[index].position.units)
  claim best_line(row).divisor == line.divisor
  claim best_line(row).x_error(row[index])
    == line.x_error(points[index]) + pull * (x.units - points[at].x.units)
  claim best_line(row).y_error(row[index])
    == line.y_error(points[index]) + pull * (y.units - points[at].y.units)

  z = points[at].position.units
  prove sum_z(row) == sum_z(points) and sum_zz(row) == sum_zz(points)
  prove sum_x(row) == sum_x(points) + x.units - points[at].x.units
  prove sum_y(row) == sum_y(points) + y.units - points[at].y.units
  prove sum_zx(row) == sum_zx(points) + z * (x.units - points[at].x.units)
  prove sum_zy(row) == sum_zy(points) + z * (y.units - points[at].y.units)
  prove spread(row) == spread(points)
}
