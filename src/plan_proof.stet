// Says what a plan is, and proves what that means for the row.
part of planning

pub spec fn Row.axis_of(self, plan: Plan) -> Line {
  axis.best_line(@points.filter(point => plan.reference.has(point.hole)))
}

// Each hole takes the first step that applies, and none is left unless the row is then in line.
pub spec fn Row.is_plan(self, plan: Plan) -> Bool {
  opaque
  line = @axis_of(plan)
  within = @holes_within_limits(line)
  plan.scatter.value() == alignment.scatter_of(@points, line)
    and plan.steps.size == @stocks.size
    and every hole, step in plan.steps {
      if @is_within_limits(hole, line) and line.lines_up(@points, within, @alignment.units) {
        step is :leave
      } else {
        @stocks[hole].is_rework(step, alignment.furthest_of(hole, @points, line), @skim)
      }
    }
}

// If any hole is left, the row is in line once the others' centers are on the bar's axis. If none
// is, they're all on that one straight line.
pub proof fn the_row_ends_in_line(row: Row, plan: Plan) {
  require row.is_plan(plan)

  spec left = range_list(0, plan.steps.size).filter(hole => plan.steps.get(hole) is some(:leave))
  claim left.size == 0 or row.axis_of(plan).lines_up(row.points, left, row.alignment.units)

  if left.size > 0 {
    prove plan.steps.get(left[0]) is some(:leave)
    prove left == row.holes_within_limits(row.axis_of(plan))
  }
}

spec fn Row.holes_within_limits(self, line: Line) -> [Int] {
  range_list(0, @stocks.size).filter(hole => @is_within_limits(hole, line))
}

spec fn Row.is_within_limits(self, hole: Int, line: Line) -> Bool {
  0 <= hole < @stocks.size
    and @stocks[hole].may_leave(alignment.furthest_of(hole, @points, line), @alignment)
}

// It's some of the holes in `first..end`, in order.
spec fn is_set(holes: [Int], first: Int, end: Int) -> Bool {
  decreases holes.size

  holes.size > 0
    and first <= holes[0] < end
    and (holes.size == 1 or is_set(holes[1..], holes[0] + 1, end))
}

// It welds a hole on the axis of just one other.
spec fn welds_by_one(plan: Plan) -> Bool {
  plan.reference.size == 1
    and any hole, step in plan.steps { hole != plan.reference[0] and step is :weld(_) }
}

spec fn takes_less(a: Plan, b: Plan) -> Bool {
  welds = a.steps.count(step => step is :weld(_)) - b.steps.count(step => step is :weld(_))
  bushes = a.steps.count(step => step is :bush(_, _)) - b.steps.count(step => step is :bush(_, _))
  cuts = a.steps.count(step => step is :cut(_)) - b.steps.count(step => step is :cut(_))
  if welds != 0 { return welds < 0 }
  if bushes != 0 { return bushes < 0 }
  if cuts != 0 { return cuts < 0 }
  a.scatter.value() < b.scatter.value()
}
