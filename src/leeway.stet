// Looks for an x and y for one center that would put every center near the common axis. Moving that
// center moves the axis in proportion, so each center is near it for a disc of such values. The
// search for a value that's in all the discs halves a box until it can be ruled out.
part of axis

// With the one center moved to X and Y, some center is x + pull × X and y + pull × Y from the axis,
// in nanometers times the divisor.
data Response { x: Integer, y: Integer, pull: Integer }

// One side of a box, with both of its ends.
data Side { low: Span, high: Span }

// The squares of two distances, in a Response's units.
data Bounds { too_far: Integer, near_enough: Integer }

const any_value = Side { low: -2_000_000, high: 2_000_000 }

// `limit` is in micrometers. If the best value misses it by just one, the answer may be either.
// That slack keeps the search short where two discs barely touch.
pub fn could_line_up(points: [Point], at: Int, limit: Int) -> Bool {
  require 0 <= at < points.size, limit >= 0
  claim if can_line_up(points, at, limit) { result }
  claim if result { can_line_up(points, at, limit + 1) }

  at_zero = moved(points, at, 0, 0)
  at_one = moved(points, at, 0.000001, 0)
  zero = fit(at_zero)
  one = fit(at_one)
  responses = List.filled_by(points.size, index => {
    x = zero.x_error(at_zero[index])
    Response { x, y: zero.y_error(at_zero[index]), pull: one.x_error(at_one[index]).sub(x) }
  })

  reach = zero.divisor.mul_int(1000 * limit + 500)
  slack = zero.divisor.mul_int(1000 * (limit + 1) + 500)
  bounds = Bounds { too_far: reach.mul(reach), near_enough: slack.mul(slack) }
  prove bounds.near_enough.value() == edge_of(points, at, limit + 1)
  proof fitting_is_lining_up(responses, points, at, limit)
  proof fitting_is_lining_up(responses, points, at, limit + 1)

  own = responses[at]
  xs = side_within(reach, own.x, own.pull)
  ys = side_within(reach, own.y, own.pull)
  prove every x: Span {
    every y: Span {
      if fits(responses, bounds.too_far.value(), x.units, y.units) {
        xs.has(x.units) and ys.has(y.units)
      }
    }
  } by {
    prove own.squared_error(x.units, y.units) < square(reach.value())
  }

  has_room(responses, bounds, xs, ys)
}

// With some x and y for the center at `at`, no center is more than `limit` from the common axis.
pub spec fn can_line_up(points: [Point], at: Int, limit: Int) -> Bool {
  opaque

  require 0 <= at < points.size

  any x: Span {
    any y: Span { is_near_own_axis(with_value(points, at, x, y), limit) }
  }
}

spec fn is_near_own_axis(row: [Point], limit: Int) -> Bool {
  every point in row { best_line(row).distance(point) <= limit }
}

pub spec fn with_value(points: [Point], at: Int, x: Span, y: Span) -> [Point] {
  require 0 <= at < points.size

  points.with_item_at(at, Point { ..points[at], x, y })
}

fn moved(points: [Point], at: Int, x: Span, y: Span) -> List<Point> {
  require 0 <= at < points.size
  claim result == with_value(points, at, x, y)

  var row = copy points
  row[at] = Point { ..points[at], x, y }
  row
}

// Covers every value that keeps start + pull × value within `reach` of 0.
fn side_within(reach: Integer, start: Integer, pull: Integer) -> Side {
  proved require reach.value() >= 0
  claim every value: Span {
    if square(start.value() + pull.value() * value.units) < square(reach.value()) {
      result.has(value.units)
    }
  }

  // The axis always runs through a center if all the others are at one position.
  if pull.sign() <= 0 { return any_value }
  Side { low: value_at(reach.neg(), start, pull), high: value_at(reach, start, pull) }
}

// Solves start + pull × value = target, rounding down. No center can be beyond the ends of a Span.
fn value_at(target: Integer, start: Integer, pull: Integer) -> Span {
  proved require pull.value() > 0
  claim every value: Span {
    reached = start.value() + pull.value() * value.units
    (if reached > target.value() { result <= value })
      and if reached < target.value() { value <= result }
  }

  division = target.sub(start).div_rem_floor(pull) else panic("the pull is above 0")
  units = division.quotient.to_int()
    else return if division.quotient.sign() < 0 { any_value.low } else { any_value.high }
  Millimeters.units(units.clamp(any_value.low.units, any_value.high.units))
}

fn has_room(responses: [Response], bounds: Bounds, xs: Side, ys: Side) -> Bool {
  claim result or every x: Span {
    every y: Span {
      not (xs.has(x.units)
        and ys.has(y.units)
        and fits(responses, bounds.too_far.value(), x.units, y.units))
    }
  }

  claim if result {
    any x: Span {
      any y: Span {
        fits(responses, bounds.near_enough.value(), x.units, y.units)
      }
    }
  }

  if not are_below(bounds.too_far, responses, xs, ys) { return false }
  if are_below(bounds.near_enough, responses, xs.middle(), ys.middle()) { return true }

  // A box of one value was settled above, so there's something to halve.
  if xs.width() >= ys.width() {
    (left, right) = xs.halves()
    has_room(responses, bounds, left, ys) or has_room(responses, bounds, right, ys)
  } else {
    (lower, upper) = ys.halves()
    has_room(responses, bounds, xs, lower) or has_room(responses, bounds, xs, upper)
  }
}

// Each center's squared distance is below the bound somewhere in the box.
fn are_below(bound: Integer, responses: [Response], xs: Side, ys: Side) -> Bool {
  claim result or every x: Span {
    every y: Span {
      not (xs.has(x.units) and ys.has(y.units) and fits(responses, bound.value(), x.units, y.units))
    }
  }

  claim if result and xs.low == xs.high and ys.low == ys.high {
    fits(responses, bound.value(), xs.low.units, ys.low.units)
  }

  responses.all(response => response.least_square(xs, ys).compare(bound) < 0)
}

fn Response.least_square(self, xs: Side, ys: Side) -> Integer {
  claim every x: Span {
    every y: Span {
      if xs.has(x.units) and ys.has(y.units) { result.value() <= @squared_error(x.units, y.units) }
    }
  }

  claim if xs.low == xs.high and ys.low == ys.high {
    result.value() == @squared_error(xs.low.units, ys.low.units)
  }

  xs.least_square(@x, @pull).add(ys.least_square(@y, @pull))
}

// The least square of start + pull × value along this side.
fn Side.least_square(self, start: Integer, pull: Integer) -> Integer {
  claim every value: Span {
    if @has(value.units) {
      result.value() <= square(start.value() + pull.value() * value.units)
    }
  }

  claim if @low == @high {
    result.value() == square(start.value() + pull.value() * @low.units)
  }

  first = start.add(pull.mul_int(@low.units))
  last = start.add(pull.mul_int(@high.units))
  if first.sign() != last.sign() { return Integer.from_int(0) }
  nearest = if first.abs().compare(last.abs()) < 0 { first } else { last }
  prove every value: Span {
    if @has(value.units) {
      square(nearest.value()) <= square(start.value() + pull.value() * value.units)
    }
  } by {
    reached = start.value() + pull.value() * value.units
    prove first.value() <= reached <= last.value() or last.value() <= reached <= first.value()
    square_grows(nearest.value().abs(), reached.abs())
  }

  nearest.mul(nearest)
}

fn Side.width(self) -> Int { @high.units - @low.units }

fn Side.middle(self) -> Side {
  value = Millimeters.units(@low.units + @width() / 2)
  Side { low: value, high: value }
}

fn Side.halves(self) -> (Side, Side) {
  split = @middle().low
  (Side { low: @low, high: split }, Side { low: split + 0.000001, high: @high })
}
