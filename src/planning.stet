// Works out what boring a whole row on one axis would take, and picks the axis that takes least.
part plan_proof

import big { Integer }
import ./alignment
import ./axis { Axis, Line, Point }
import ./inspection { Inspection }
import ./units { Limit }
import ./work { Step, Stock }

// Each hole doubles the number of axes to try.
pub const max_holes = 12

// The points are measured from the first, so no plan depends on the crew's reference line.
pub data Row { alignment: Limit, skim: Limit, stocks: List<Stock>, points: List<Point> }

// The bar is set on the axis of the `reference` holes. `scatter` is the sum of every center's
// squared distance from it, which is too large for an i128 if the axis is steep.
pub data Plan { reference: List<Int>, steps: List<Step>, scatter: Integer }

pub fn row_of(inspected: Inspection, skim: Limit) -> Row {
  claim result.alignment == inspected.alignment.limit and result.skim == skim
  claim result.points == alignment.from_first(inspected.points())
  claim result.stocks.size == inspected.holes.size
  claim every hole, findings in inspected.holes {
    work.is_stock(result.stocks[hole], findings.hole, findings.readings)
  }

  Row {
    alignment: inspected.alignment.limit,
    skim,
    stocks: inspected.holes.map(findings => work.stock_of(findings.hole, findings.readings)),
    points: alignment.from_first(inspected.points()),
  }
}

pub fn Row.best_plan(self) -> Plan {
  claim is_set(result.reference, 0, @stocks.size) and @is_plan(result) and not welds_by_one(result)

  // No set of holes that may be tried has an axis that takes less.
  claim every reference: List<Int> {
    if is_set(reference, 0, @stocks.size) and @plan_on(reference) returns other {
      welds_by_one(other) or not takes_less(other, result)
    }
  }

  var best: Plan? = none
  sets = sets_of(0, @stocks.size)
  for at, reference in sets {
    invariant if best is some(chosen) {
      is_set(chosen.reference, 0, @stocks.size) and @is_plan(chosen) and not welds_by_one(chosen)
    }

    invariant every done in sets[..at] {
      if @plan_on(done) returns other {
        welds_by_one(other) or (best is some(chosen) and not takes_less(other, chosen))
      }
    }

    plan = @plan_on(reference)
    if plan.is_allowed() and (best.map(other => plan.is_better_than(other)) else true) {
      best = plan
    }
  }

  best else panic("the axis of all the holes is always allowed")
}

// Returns every set of the holes in `first..end` but the empty one. Of any two sets, the earlier
// has the first hole that the other lacks, which is how ties are broken.
fn sets_of(first: Int, end: Int) -> List<List<Int>> {
  claim every set: List<Int> { result.has(set) == is_set(set, first, end) }

  if first >= end { return [] }
  later = sets_of(first + 1, end)
  alone: List<Int> = [first]
  later.map(set => alone + set) + [alone] + later
}

// A lone hole's axis is too short a base to have another hole welded by.
fn Plan.is_allowed(self) -> Bool {
  claim result == not welds_by_one(self)

  [lone] = @reference else return true
  for hole, step in @steps {
    if hole != lone and step is :weld(_) { return false }
  }

  true
}

fn Plan.is_better_than(self, other: Plan) -> Bool {
  claim result == takes_less(self, other)

  if @tally() != other.tally() { return @tally() < other.tally() }
  @scatter.compare(other.scatter) < 0
}

pub fn Plan.reference_points(self, points: [Point]) -> List<Point> {
  points.filter(point => @reference.has(point.hole))
}

// Counts the welds, the bushes and the cuts.
pub fn Plan.tally(self) -> (Int, Int, Int) {
  (
    @steps.count(step => step is :weld(_)),
    @steps.count(step => step is :bush(_, _)),
    @steps.count(step => step is :cut(_)),
  )
}

fn Row.plan_on(self, reference: [Int]) -> Plan {
  claim result.reference == reference and @is_plan(result)

  fitted = axis.fit(@points.filter(point => reference.has(point.hole)))
  (moves, scatter) = @distances_from(fitted)
  var steps = @steps_for(moves)

  // Holes that are each near the bar's axis can still be out of line with one another.
  left = holes_left(steps)
  prove left == @holes_within_limits(fitted.line())
  if not left.is_empty() and not fitted.would_line_up(@points, left, @alignment.units) {
    steps = List.filled_by(steps.size, hole => @stocks[hole].rework(moves[hole], @skim))
  }

  Plan { reference, steps, scatter }
}

// Each hole's step, if every hole that's within its limits may be left.
pub fn Row.steps_on(self, fitted: Axis) -> List<Step> { @steps_for(@distances_from(fitted).0) }

fn Row.steps_for(self, moves: [i128]) -> List<Step> {
  List.filled_by(@stocks.size, hole => @stocks[hole].step(moves[hole], @skim, @alignment))
}

// Returns the distance of each hole's furthest center, and the scatter of all the centers.
fn Row.distances_from(self, fitted: Axis) -> (List<i128>, Integer) {
  claim result.0.size == @stocks.size
  claim every hole, move in result.0 { move == alignment.furthest_of(hole, @points, fitted.line()) }
  claim result.1.value() == alignment.scatter_of(@points, fitted.line())

  var moves = List.filled(@stocks.size, i128(0)), scatter = Integer.from_int(0)
  for at, point in @points {
    invariant every hole, move in moves {
      move == alignment.furthest_of(hole, @points[..at], fitted.line())
    }

    invariant scatter.value() == alignment.scatter_of(@points[..at], fitted.line())

    distance = fitted.offset(point).distance
    moves[point.hole] = max(moves[point.hole], distance)
    scatter = scatter.add(Integer.from_i128(distance).mul(Integer.from_i128(distance)))
  }

  (moves, scatter)
}

fn holes_left(steps: [Step]) -> List<Int> {
  claim result == range_list(0, steps.size).filter(hole => steps.get(hole) is some(:leave))

  var left = List<Int>()
  for hole, step in steps {
    if step is :leave { left.push(hole) }
  }

  left
}
