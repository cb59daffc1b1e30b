// Answers --plan: there's nothing to cut, or something to measure first, or a plan for the row.
part proposal_proof

import ./alignment
import ./axis { Point }
import ./inspection { Findings, Inspection }
import ./mistyping
import ./planning { Plan, Row }
import ./remedy { Remedy }
import ./requests { Doubt, Missing }
import ./second_look
import ./sheet { Bar, Diameter, Hole, Sheet }
import ./sizes
import ./units { Limit, Rounded }
import ./work { Step }

pub type Proposal =
  | nothing_to_cut
  // Nothing but its mistyped diameters keeps the row from passing, so those are to be put right.
  | only_mistyped
  | measure_first(List<Request>)
  | cut(Plan)

// A reading that's needed before there can be a plan, and the hole that it's listed under.
pub data Request { hole: Int, need: Need }

pub type Need = doubt(Doubt) | missing(Missing) | less_work_without(line: Int)

pub fn propose(inspected: Inspection, bar: Bar) -> Proposal {
  claim (result is :nothing_to_cut) == (inspected.verdict() is :passed)
  claim if result is :cut(plan) and planning.row_of(inspected, bar.skim) returns row {
    row.best_plan() == plan and row.is_plan(plan)
  }

  // If there's no plan, there's a reading to take or a mistyped diameter to put right.
  claim if result is :measure_first(requested) { requested.size > 0 }
  claim if result is :only_mistyped {
    any findings in inspected.holes { not findings.mistyped.is_empty() }
  }

  // A mistyped diameter is never the reason for a cut.
  claim if result is :cut(_) {
    any findings in inspected.holes { not findings.is_otherwise_good() }
  }

  // Nothing is cut while a reading is missing, or is in doubt in a hole that may be sound.
  claim if result is :cut(_) {
    every findings in inspected.holes { is_ready_to_plan(findings) }
  }

  // Nor while any center is open, whichever hole it's listed under.
  claim if result is :cut(_)
      and inspected.points() returns points
      and remedy.advise_row(inspected) returns remedies {
    every hole, findings in inspected.holes {
      every doubt in requests.doubts(findings, remedies[hole]) {
        not alignment.is_lone_center(doubt.line(), points, inspected.alignment.limit)
      }
    }
  }

  // Nor is a hole cut where there's no center on each side to show that it will clean up.
  claim if result is :cut(plan) {
    every hole, findings in inspected.holes {
      if plan.steps.get(hole) is some(:cut(_) | :bush(_, _)) {
        second_look.has_centers_around(findings)
      }
    }
  }

  if inspected.verdict() is :passed { return :nothing_to_cut }
  if inspected.holes.all(findings => findings.is_otherwise_good()) { return :only_mistyped }

  advice = remedy.advise_row(inspected)
  before_planning = pressing_doubts(inspected, advice) + all_missing(inspected, advice)
  if not before_planning.is_empty() { return :measure_first(before_planning) }

  row = planning.row_of(inspected, bar.skim)
  plan = row.best_plan()
  if welds_a_hole_with_metal(plan, inspected) {
    before_welding = all_doubts(inspected, advice)
    if not before_welding.is_empty() { return :measure_first(before_welding) }
  }

  before_cutting = own_requests(inspected, row, plan)
  if before_cutting.is_empty() { :cut(plan) } else { :measure_first(before_cutting) }
}

// The doubts that stop any plan.
fn pressing_doubts(inspected: Inspection, advice: [Remedy?]) -> List<Request> {
  require advice.size == inspected.holes.size
  claim if result.is_empty() {
    every findings in inspected.holes { is_rough(findings) or requests.has_no_doubts(findings) }
  }

  claim if result.is_empty() and inspected.points() returns centers {
    every hole, findings in inspected.holes {
      every doubt in requests.doubts(findings, advice[hole]) {
        not alignment.is_lone_center(doubt.line(), centers, inspected.alignment.limit)
      }
    }
  }

  points = inspected.points()
  by_hole(inspected, (at, findings) => {
    pressing_doubts_about(findings, advice[at], points, inspected.alignment.limit)
  })
}

// A hole that fails on its sizes is to be cut anyway, so its doubts seldom matter. Its open centers
// do, since the bar is set by them.
fn pressing_doubts_about(
  findings: Findings,
  advice: Remedy?,
  points: [Point],
  limit: Limit,
) -> List<Need> {
  claim if result.is_empty() { is_rough(findings) or requests.has_no_doubts(findings) }

  var doubts = requests.doubts(findings, advice)
  if is_rough(findings) {
    doubts.retain(doubt => alignment.is_lone_center(doubt.line(), points, limit))
  }

  doubts.map(doubt => Need.doubt(doubt))
}

fn all_doubts(inspected: Inspection, advice: [Remedy?]) -> List<Request> {
  claim if result.is_empty() {
    every findings in inspected.holes { requests.has_no_doubts(findings) }
  }

  by_hole(inspected, (at, findings) => {
    requests.doubts(findings, advice[at]).map(doubt => Need.doubt(doubt))
  })
}

fn all_missing(inspected: Inspection, advice: [Remedy?]) -> List<Request> {
  claim if result.is_empty() {
    every findings in inspected.holes { findings.gaps.is_empty() }
  }

  by_hole(inspected, (at, findings) => {
    requests.missing(findings, advice[at]).map(missing => Need.missing(missing))
  })
}

fn by_hole(inspected: Inspection, needs: fn(Int, Findings) -> List<Need>) -> List<Request> {
  claim if result.is_empty() {
    every hole, findings in inspected.holes { needs(hole, findings).is_empty() }
  }

  var requested = List<Request>()
  for hole, findings in inspected.holes {
    for need in needs(hole, findings) { requested.push(Request { hole, need }) }
  }

  requested
}

// It fails on size, taper or ovality.
fn is_rough(findings: Findings) -> Bool { findings.faults.any(fault => fault.is_confirmed()) }

fn welds_a_hole_with_metal(plan: Plan, inspected: Inspection) -> Bool {
  for hole, step in plan.steps {
    if step is :weld(_) and not inspected.holes[hole].is_oversize() { return true }
  }

  false
}

fn own_requests(inspected: Inspection, row: Row, plan: Plan) -> List<Request> {
  claim if result.is_empty() {
    every hole, findings in inspected.holes {
      if plan.steps.get(hole) is some(:cut(_) | :bush(_, _)) {
        second_look.has_centers_around(findings)
      }
    }
  }

  by_hole(inspected, (hole, findings) => {
    lines = second_look.costly_lines(hole, findings, row, plan)
    depths = second_look.centers_needed(findings, plan.steps[hole])
    lines.map(line => Need.less_work_without(line))
      + depths.map(depth => Need.missing(:center_at(depth)))
  })
}
