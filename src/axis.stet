// Fits a straight line through centers by least squares. The arithmetic is exact, so a center on
// the very limit gets the same answer wherever the row is, and however it's tilted.
part fit_proof, leeway, leeway_proof, moving

import big { Integer }
import ./units { Millimeters }

// There's room for the sum or the difference of two coordinates.
pub type Span = Millimeters where -2_000_000 <= it <= 2_000_000

// A center, with its position along the whole row. `hole` counts from 0, in the sheet's order.
pub data Point { hole: Int, line: Int, position: Span, x: Span, y: Span }

// How far a center is from an axis, in whole micrometers. Each of the three is rounded once. An
// axis through two close centers can be so steep that these don't fit in an Int.
pub data Offset { hole: Int, line: Int, x: i128, y: i128, distance: i128 }

// The axis seen from one side. In nanometers, it's at (start + slope × position) ÷ divisor.
data Trace { start: Integer, slope: Integer }

pub type Axis { x: Trace, y: Trace, divisor: Integer }
  claim @divisor.value() > 0

// Any straight line along the row. In nanometers, its x is (x + x_slope × position) ÷ divisor.
pub spec data Line { x: Int, x_slope: Int, y: Int, y_slope: Int, divisor: Int }

pub spec fn Axis.line(self) -> Line {
  Line {
    x: @x.start.value(),
    x_slope: @x.slope.value(),
    y: @y.start.value(),
    y_slope: @y.slope.value(),
    divisor: @divisor.value(),
  }
}

// These two are how far a center is from the line, in nanometers times the divisor.
pub spec fn Line.x_error(self, point: Point) -> Int {
  @divisor * point.x.units - @x - @x_slope * point.position.units
}

pub spec fn Line.y_error(self, point: Point) -> Int {
  @divisor * point.y.units - @y - @y_slope * point.position.units
}

pub spec fn square(n: Int) -> Int { n * n }

pub spec fn Line.squared_error(self, point: Point) -> Int {
  square(@x_error(point)) + square(@y_error(point))
}

// No other line has a smaller sum of squared distances to these centers.
pub spec fn Line.is_least_squares(self, points: [Point]) -> Bool {
  opaque
  @divisor > 0 and every other: Line { @is_as_close_as(other, points) }
}

// Each side is multiplied by the other's divisor squared, so that nothing has to be divided.
pub spec fn Line.is_as_close_as(self, other: Line, points: [Point]) -> Bool {
  square(other.divisor) * points.sum(point => @squared_error(point))
    <= square(@divisor) * points.sum(point => other.squared_error(point))
}

// The offset is this center's, and gives its exact distances from the line, each rounded once.
pub spec fn Line.measures(self, point: Point, offset: Offset) -> Bool {
  offset.hole == point.hole
    and offset.line == point.line
    and @rounds(@x_error(point), offset.x)
    and @rounds(@y_error(point), offset.y)
    and offset.distance == @distance(point)
}

// It's the whole micrometer nearest to `error`, and a half goes away from 0.
pub spec fn Line.rounds(self, error: Int, micrometers: Int) -> Bool {
  opaque
  low = (1000 * micrometers - 500) * @divisor
  high = (1000 * micrometers + 500) * @divisor
  if error >= 0 { low <= error < high } else { low < error <= high }
}

// It's the whole micrometer nearest to the root of `squared`, and a half goes up.
pub spec fn Line.rounds_root(self, squared: Int, micrometers: Int) -> Bool {
  opaque
  low = max(1000 * micrometers - 500, 0) * @divisor
  high = (1000 * micrometers + 500) * @divisor
  micrometers >= 0 and square(low) <= squared < square(high)
}

// The center's exact distance rounds to no more than this many micrometers.
pub spec fn Line.is_within(self, point: Point, micrometers: Int) -> Bool {
  opaque
  @squared_error(point) < square((1000 * micrometers + 500) * @divisor)
}

pub spec fn is_at_one_position(points: [Point]) -> Bool {
  every point in points { point.position == points[0].position }
}

// If the points don't have two positions between them, it's level through their mean.
pub spec fn best_line(points: [Point]) -> Line {
  opaque

  claim result.divisor > 0 and result.is_least_squares(points)
  claim if is_at_one_position(points) { result.x_slope == 0 and result.y_slope == 0 }

  proof formulas_are_best(points)

  solution(points, totals_of(points))
}

// A center's distance from the line, in whole micrometers.
pub spec fn Line.distance(self, point: Point) -> Int {
  opaque

  claim result >= 0
  claim if @divisor > 0 { @rounds_root(@squared_error(point), result) }

  if @divisor <= 0 { return 0 }
  quotient = @squared_error(point) / square(500 * @divisor)
  proof halves_round(self, @squared_error(point), quotient, root(quotient))
  (root(quotient) + 1) / 2
}

// The totals of some centers' x and y, and of each of those times its position.
data Sums { x: Integer, y: Integer, x_moment: Integer, y_moment: Integer }

pub fn fit(points: [Point]) -> Axis {
  claim result.line() == best_line(points)

  sums = Sums {
    x: total(points, point => point.x.units),
    y: total(points, point => point.y.units),
    x_moment: total(points, point => i128(point.position.units) * point.x.units),
    y_moment: total(points, point => i128(point.position.units) * point.y.units),
  }

  solve(points, sums)
}

// Fits an axis to centers that have these points' positions, and these sums.
fn solve(points: [Point], sums: Sums) -> Axis {
  claim result.line() == solution(points, sums.totals())

  proof formulas_are_best(points)
  count = Integer.from_int(points.size)
  positions = total(points, point => point.position.units)
  squares = total(points, point => i128(point.position.units) * point.position.units)
  divisor = count.mul(squares).sub(positions.mul(positions))
  prove divisor.value() == spread(points)  // So it's never negative.

  if divisor.is_zero() {
    level = Integer.from_int(0)
    return Axis {
      x: Trace { start: sums.x, slope: level },
      y: Trace { start: sums.y, slope: level },
      divisor: Integer.from_int(max(points.size, 1)),
    }
  }

  Axis {
    x: Trace {
      start: sums.x.mul(squares).sub(positions.mul(sums.x_moment)),
      slope: count.mul(sums.x_moment).sub(positions.mul(sums.x)),
    },
    y: Trace {
      start: sums.y.mul(squares).sub(positions.mul(sums.y_moment)),
      slope: count.mul(sums.y_moment).sub(positions.mul(sums.y)),
    },
    divisor,
  }
}

fn total(points: [Point], term: fn(Point) -> i128) -> Integer {
  claim result.value() == points.sum(point => Int(term(point)))

  var sum: i128 = 0
  for point in points { sum += term(point) }
  Integer.from_i128(sum)
}

fn Trace.at(self, position: Span) -> Integer { @start.add(@slope.mul_int(position.units)) }

// Returns the axis's x and y at a position, in whole micrometers.
pub fn Axis.at(self, position: Span) -> (i128, i128) {
  claim {
    line = @line()
    line.rounds(line.x + line.x_slope * position.units, result.0)
      and line.rounds(line.y + line.y_slope * position.units, result.1)
  }

  (@micrometers(@x.at(position)), @micrometers(@y.at(position)))
}

pub fn Axis.offset(self, point: Point) -> Offset {
  claim @line().measures(point, result)

  x = @x_error(point)
  y = @y_error(point)
  distance = @distance(x.mul(x).add(y.mul(y)))
  proof root_rounds_one_way(
    @line(),
    @line().squared_error(point),
    distance,
    @line().distance(point),
  )
  Offset { hole: point.hole, line: point.line, x: @micrometers(x), y: @micrometers(y), distance }
}

fn Axis.x_error(self, point: Point) -> Integer {
  @divisor.mul_int(point.x.units).sub(@x.at(point.position))
}

fn Axis.y_error(self, point: Point) -> Integer {
  @divisor.mul_int(point.y.units).sub(@y.at(point.position))
}

// Takes nanometers that have been multiplied by the divisor.
fn Axis.micrometers(self, scaled: Integer) -> i128 {
  claim @line().rounds(scaled.value(), result)

  rounded = scaled.div_rounded(@divisor.mul_int(1000), :half_up)
    else panic("fit never makes a divisor of 0")
  narrow(rounded)
}

// Takes the square of such a number. Counting the whole half micrometers in its root loses nothing,
// since those are all that decide how it rounds.
fn Axis.distance(self, squared: Integer) -> i128 {
  proved require squared.value() >= 0
  claim @line().rounds_root(squared.value(), result)

  half = @divisor.mul_int(500)
  division = squared.div_rem_floor(half.mul(half)) else panic("fit never makes a divisor of 0")
  halves = narrow(square_root(division.quotient))
  proof halves_round(@line(), squared.value(), division.quotient.value(), halves)
  (halves + 1) / 2
}

// Rounds down. big has a square root too, but it isn't proved.
fn square_root(n: Integer) -> Integer {
  proved require n.value() >= 0
  claim result.value() >= 0 and square(result.value()) <= n.value() < square(result.value() + 1)

  if n.to_int() is some(small) { return Integer.from_int(small.isqrt()) }

  even = square_root(n.shr(2)).mul_int(2)
  odd = even.add_int(1)
  if odd.mul(odd).compare(n) <= 0 { odd } else { even }
}

fn narrow(number: Integer) -> i128 {
  number.to_i128() else panic("the steepest axis stays within 2^80 µm of the row")
}
