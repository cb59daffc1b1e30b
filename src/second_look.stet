// Finds the readings that a plan's work rests on, and the centers that it still needs.
import ./alignment
import ./axis { Point }
import ./inspection { Findings }
import ./overhang
import ./planning { Plan, Row }
import ./units { Coordinate }
import ./work { Step, Stock }

// Returns this hole's lines without which some hole would take less work, in the sheet's order.
// Both sides of that comparison leave every hole that's within its limits.
pub fn costly_lines(hole: Int, findings: Findings, row: Row, plan: Plan) -> List<Int> {
  reference = plan.reference_points(row.points)
  fitted = axis.fit(reference)
  steps = row.steps_on(fitted)
  var lines = List<Int>()
  for reading in findings.readings {
    var trial = copy row
    trial.stocks[hole] = stock_without(reading.line, findings, row.stocks[hole])
    if saves_work(trial.steps_on(fitted), steps) { lines.push(reading.line) }
  }

  for point in row.points {
    if point.hole != hole or alignment.has_agreeing_repeat(point, row.points, row.alignment) {
      continue
    }

    var trial = copy row
    trial.points.retain(other => other.line != point.line)
    rest = plan.reference_points(trial.points)
    refitted = if has_two_depths(rest) { axis.fit(rest) } else { axis.fit(reference) }
    if saves_work(trial.steps_on(refitted), steps) { lines.push(point.line) }
  }

  lines.sorted()
}

// Each fault already knows which diameters it rests on, so the hole needn't be checked again.
fn stock_without(line: Int, findings: Findings, stock: Stock) -> Stock {
  Stock {
    ..stock,
    widest: work.widest_of(findings.readings.filter(reading => reading.line != line)),
    is_sound: findings.faults.all(fault => fault.suspects.any(suspect => suspect.line == line)),
  }
}

// It takes two to give an axis a direction.
fn has_two_depths(points: [Point]) -> Bool {
  points.any(point => point.position != points[0].position)
}

fn saves_work(without: [Step], steps: [Step]) -> Bool {
  for hole, step in steps {
    if without[hole].rank() < step.rank() { return true }
  }

  false
}

// A cut is only sure to clean up between the hole's centers. Returns the depths that need one.
pub fn centers_needed(findings: Findings, step: Step) -> List<Coordinate> {
  claim if step is :cut(_) | :bush(_, _) and result.is_empty() { has_centers_around(findings) }

  if step is :leave | :weld(_) { return [] }
  stretch = overhang.stretch_of(findings.hole)
    else panic("a hole that's fully measured has a center near each face")
  stretch.depths_beyond(findings.readings)
}

pub spec fn has_centers_around(findings: Findings) -> Bool {
  opaque
  every reading in findings.readings {
    (any center in findings.hole.centers { center.depth <= reading.depth })
      and any center in findings.hole.centers { center.depth >= reading.depth }
  }
}
