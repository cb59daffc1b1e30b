// Works out what boring a whole row on one axis would take, and picks the axis that takes least.
import big { Integer }
import ./alignment
import ./axis { Axis, Offset, Point }
import ./inspection { Inspection }
import ./units { Limit }
import ./work { Step, Stock }

// Each hole doubles the number of axes to try.
pub const max_holes = 12

// The points are measured from the first, so no plan depends on the crew's reference line.
pub data Row { alignment: Limit, skim: Limit, stocks: List<Stock>, points: List<Point> }

// The bar is set on the axis of the `reference` holes. `scatter` is the sum of every center's
// squared distance from it, which is too large for an i128 if the axis is steep.
pub data Plan { reference: List<Int>, steps: List<Step>, scatter: Integer }

pub fn row_of(inspected: Inspection, skim: Limit) -> Row {
  Row {
    alignment: inspected.alignment.limit,
    skim,
    stocks: inspected.holes.map(findings => work.stock_of(findings.hole, findings.readings)),
    points: alignment.from_first(inspected.points()),
  }
}

pub fn Row.best_plan(self) -> Plan {
  var best: Plan? = none
  for reference in sets_of(0, @stocks.size) {
    plan = @plan_on(reference)
    if plan.is_allowed() and (best.map(other => plan.is_better_than(other)) else true) {
      best = plan
    }
  }

  best else panic("the axis of all the holes is always allowed")
}

// Returns every set of the holes in `first..end` but the empty one. Of any two sets, the earlier
// has the first hole that the other lacks, which is how ties are broken.
fn sets_of(first: Int, end: Int) -> List<List<Int>> {
  if first >= end { return [] }
  later = sets_of(first + 1, end)
  alone: List<Int> = [first]
  later.map(set => alone + set) + [alone] + later
}

// A lone hole's axis is too short a base to have another hole welded by.
fn Plan.is_allowed(self) -> Bool {
  [lone] = @reference else return true
  for hole, step in @steps {
    if hole != lone and step is :weld(_) { return false }
  }

  true
}

fn Plan.is_better_than(self, other: Plan) -> Bool {
  if @tally() != other.tally() { return @tally() < other.tally() }
  @scatter.compare(other.scatter) < 0
}

pub fn Plan.reference_points(self, points: [Point]) -> List<Point> {
  points.filter(point => @reference.has(point.hole))
}

// Counts the welds, the bushes and the cuts.
pub fn Plan.tally(self) -> (Int, Int, Int) {
  (
    @steps.count(step => step is :weld(_)),
    @steps.count(step => step is :bush(_, _)),
    @steps.count(step => step is :cut(_)),
  )
}

fn Row.plan_on(self, reference: [Int]) -> Plan {
  fitted = axis.fit(@points.filter(point => reference.has(point.hole)))
  offsets = @points.map(point => fitted.offset(point))
  var steps = @steps_for(offsets)

  // Holes that are each near the bar's axis can still be out of line with one another.
  left = holes_left(steps)
  if not left.is_empty() and not fitted.would_line_up(@points, left, @alignment.units) {
    steps = List.filled_by(steps.size, hole => @stocks[hole].rework(move_of(hole, offsets), @skim))
  }

  Plan { reference, steps, scatter: scatter_of(offsets) }
}

// Each hole's step, if every hole that's within its limits may be left.
pub fn Row.steps_on(self, fitted: Axis) -> List<Step> {
  @steps_for(@points.map(point => fitted.offset(point)))
}

fn Row.steps_for(self, offsets: [Offset]) -> List<Step> {
  List.filled_by(
    @stocks.size,
    hole => @stocks[hole].step(move_of(hole, offsets), @skim, @alignment),
  )
}

fn move_of(hole: Int, offsets: [Offset]) -> i128 {
  var move: i128 = 0
  for offset in offsets {
    if offset.hole == hole { move = max(move, offset.distance) }
  }

  move
}

fn holes_left(steps: [Step]) -> List<Int> {
  var left = List<Int>()
  for hole, step in steps {
    if step is :leave { left.push(hole) }
  }

  left
}

fn scatter_of(offsets: [Offset]) -> Integer {
  var scatter = Integer.from_int(0)
  for offset in offsets {
    distance = Integer.from_i128(offset.distance)
    scatter = scatter.add(distance.mul(distance))
  }

  scatter
}
