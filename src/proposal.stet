// Answers --plan: there's nothing to cut, or something to measure first, or a plan for the row.
part proposal_proof

import ./alignment
import ./axis { Point }
import ./inspection { Findings, Inspection }
import ./mistyping
import ./planning { Plan, Row }
import ./remedy { Remedy }
import ./report
import ./requests
import ./second_look
import ./sheet { Bar, Diameter, Hole, Sheet }
import ./sizes
import ./units { Limit, Rounded }
import ./wording { coordinates, millimeters }
import ./work { Step }

pub type Proposal = nothing_to_cut | measure_first(requests: List<Text>) | cut(Plan)

pub fn propose(inspected: Inspection, bar: Bar) -> Proposal {
  claim (result is :nothing_to_cut) == (inspected.verdict() is :passed)
  claim if result is :cut(plan) and planning.row_of(inspected, bar.skim) returns row {
    row.best_plan() == plan and row.is_plan(plan)
  }

  // If there's no plan, there's a reading to take or a mistyped diameter to put right.
  claim if result is :measure_first([]) {
    any findings in inspected.holes { not findings.mistyped.is_empty() }
  }

  // A mistyped diameter is never the reason for a cut.
  claim if result is :cut(_) {
    any findings in inspected.holes { not findings.is_otherwise_good() }
  }

  // Nothing is cut while a reading is missing, or is in doubt in a hole that may be sound.
  claim if result is :cut(_) {
    every findings in inspected.holes { is_settled(findings) }
  }

  // Nor while any center is open, whichever hole it's listed under.
  claim if result is :cut(_)
      and inspected.points() returns points
      and remedy.advise_row(inspected) returns remedies {
    every hole, findings in inspected.holes {
      every doubt in requests.doubts(findings, remedies[hole]) {
        not alignment.is_lone_center(doubt.line(), points, inspected.alignment.limit)
      }
    }
  }

  // Nor is a hole cut where there's no center on each side to show that it will clean up.
  claim if result is :cut(plan) {
    every hole, findings in inspected.holes {
      if plan.steps.get(hole) is some(:cut(_) | :bush(_, _)) {
        second_look.has_centers_around(findings)
      }
    }
  }

  if inspected.verdict() is :passed { return :nothing_to_cut }

  // Only mistyped diameters keep the row from passing, and every answer ends by listing those.
  if inspected.holes.all(findings => findings.is_otherwise_good()) { return :measure_first([]) }

  advice = remedy.advise_row(inspected)
  before_planning = pressing_doubts(inspected, advice) + missing(inspected, advice)
  if not before_planning.is_empty() { return :measure_first(before_planning) }

  row = planning.row_of(inspected, bar.skim)
  plan = row.best_plan()
  if welds_a_hole_with_metal(plan, inspected) {
    before_welding = all_doubts(inspected, advice)
    if not before_welding.is_empty() { return :measure_first(before_welding) }
  }

  before_cutting = own_requests(inspected, row, plan)
  if before_cutting.is_empty() { :cut(plan) } else { :measure_first(before_cutting) }
}

// The report's lines under "Measure again" that stop any plan.
fn pressing_doubts(inspected: Inspection, advice: [Remedy?]) -> List<Text> {
  require advice.size == inspected.holes.size
  claim if result.is_empty() {
    every findings in inspected.holes { is_rough(findings) or requests.has_no_doubts(findings) }
  }

  claim if result.is_empty() and inspected.points() returns centers {
    every hole, findings in inspected.holes {
      every doubt in requests.doubts(findings, advice[hole]) {
        not alignment.is_lone_center(doubt.line(), centers, inspected.alignment.limit)
      }
    }
  }

  points = inspected.points()
  report.by_hole(inspected, (at, findings) => {
    pressing_doubts_about(findings, advice[at], inspected, points)
  })
}

// A hole that fails on its sizes is to be cut anyway, so its doubts seldom matter. Its open centers
// do, since the bar is set by them.
fn pressing_doubts_about(
  findings: Findings,
  advice: Remedy?,
  inspected: Inspection,
  points: [Point],
) -> List<Text> {
  claim if result.is_empty() { is_rough(findings) or requests.has_no_doubts(findings) }

  var doubts = requests.doubts(findings, advice)
  if is_rough(findings) {
    doubts.retain(
      doubt => alignment.is_lone_center(doubt.line(), points, inspected.alignment.limit)
    )
  }

  doubts.map(doubt => report.describe_doubt(doubt, findings.hole, inspected))
}

// The report's lines under "Measure again".
fn all_doubts(inspected: Inspection, advice: [Remedy?]) -> List<Text> {
  claim if result.is_empty() {
    every findings in inspected.holes { requests.has_no_doubts(findings) }
  }

  report.by_hole(inspected, (at, findings) => {
    requests.doubts(findings, advice[at])
      .map(doubt => report.describe_doubt(doubt, findings.hole, inspected))
  })
}

// The report's lines under "Not measured yet".
fn missing(inspected: Inspection, advice: [Remedy?]) -> List<Text> {
  claim if result.is_empty() {
    every findings in inspected.holes { findings.gaps.is_empty() }
  }

  report.by_hole(
    inspected,
    (at, findings) => requests.missing(findings, advice[at])
      .map(one => report.describe_missing(one)),
  )
}

// It fails on size, taper or ovality.
fn is_rough(findings: Findings) -> Bool { findings.faults.any(fault => fault.is_confirmed()) }

fn welds_a_hole_with_metal(plan: Plan, inspected: Inspection) -> Bool {
  for hole, step in plan.steps {
    if step is :weld(_) and not inspected.holes[hole].is_oversize() { return true }
  }

  false
}

fn own_requests(inspected: Inspection, row: Row, plan: Plan) -> List<Text> {
  claim if result.is_empty() {
    every hole, findings in inspected.holes {
      if plan.steps.get(hole) is some(:cut(_) | :bush(_, _)) {
        second_look.has_centers_around(findings)
      }
    }
  }

  var lines = List<Text>()
  for hole, findings in inspected.holes {
    for line in second_look.costly_lines(hole, findings, row, plan) {
      lines.push(report.entry(findings, "line {line}: without it, there'd be less work"))
    }

    for depth in second_look.centers_needed(findings, plan.steps[hole]) {
      lines.push(report.entry(findings, report.describe_missing(:center_at(depth))))
    }
  }

  lines
}

pub fn Proposal.write(self, inspected: Inspection, bar: Bar) -> Text {
  answer: Text = match self {
    :nothing_to_cut => "PLAN: nothing to cut\n"
    :measure_first([]) => "NO PLAN: measure first\n"
    :measure_first(lines) => "NO PLAN: measure first\n\n{lines.join("")}"
    :cut(plan) => write_plan(plan, inspected, bar)
  }

  answer + report.left_out(inspected)
}

fn write_plan(plan: Plan, inspected: Inspection, bar: Bar) -> Text {
  (welds, bushes, cuts) = plan.tally()
  left = plan.steps.count(step => step is :leave)
  var text = "PLAN: {left} to leave, {cuts} to cut, {bushes} to bush, {welds} to weld\n\n"

  // This is in the crew's own coordinates.
  fitted = axis.fit(plan.reference_points(inspected.points()))
  text.add("Set the bar to {coordinates(fitted, bar.front)} and {coordinates(fitted, bar.back)}.\n")
  for hole, findings in inspected.holes {
    text.add(report.entry(findings, describe_step(plan.steps[hole], findings.hole)))
  }

  text
}

fn describe_step(step: Step, hole: Hole) -> Text {
  match step {
    :leave => "leave"
    :cut(from) => "cut to between {from} and {hole.limits.max}"
    :bush(index, from) => "cut for a bush to between {from} and {hole.bushes[index].max}"
    :weld(thickness) => "weld on {millimeters(thickness)} or more,"
      + " then cut to between {hole.limits.min} and {hole.limits.max}"
  }
}
