// Writes the answer to --plan.
import ./axis
import ./inspection { Inspection }
import ./planning { Plan }
import ./proposal { Proposal, Request }
import ./report
import ./sheet { Bar, Hole }
import ./wording { coordinates, millimeters }
import ./work { Step }

pub fn write(proposed: Proposal, inspected: Inspection, bar: Bar) -> Text {
  answer: Text = match proposed {
    :nothing_to_cut => "PLAN: nothing to cut\n"
    :only_mistyped => "NO PLAN: measure first\n"
    :measure_first(requests) => {
      lines = requests.map(request => write_request(request, inspected))
      "NO PLAN: measure first\n\n{lines.join("")}"
    }
    :cut(plan) => write_plan(plan, inspected, bar)
  }

  answer + report.left_out(inspected)
}

fn write_request(request: Request, inspected: Inspection) -> Text {
  findings = inspected.holes[request.hole]
  item: Text = match request.need {
    :doubt(doubt) => report.describe_doubt(doubt, findings.hole, inspected)
    :missing(missing) => report.describe_missing(missing)
    :less_work_without(line) => "line {line}: without it, there'd be less work"
  }

  report.entry(findings, item)
}

fn write_plan(plan: Plan, inspected: Inspection, bar: Bar) -> Text {
  (welds, bushes, cuts) = plan.tally()
  left = plan.steps.count(step => step is :leave)
  var text = "PLAN: {left} to leave, {cuts} to cut, {bushes} to bush, {welds} to weld\n\n"

  // This is in the crew's own coordinates.
  fitted = axis.fit(plan.reference_points(inspected.points()))
  text.add("Set the bar to {coordinates(fitted, bar.front)} and {coordinates(fitted, bar.back)}.\n")
  for hole, findings in inspected.holes {
    text.add(report.entry(findings, describe_step(plan.steps[hole], findings.hole)))
  }

  text
}

fn describe_step(step: Step, hole: Hole) -> Text {
  match step {
    :leave => "leave"
    :cut(from) => "cut to between {from} and {hole.limits.max}"
    :bush(index, from) => "cut for a bush to between {from} and {hole.bushes[index].max}"
    :weld(thickness) => "weld on {millimeters(thickness)} or more,"
      + " then cut to between {hole.limits.min} and {hole.limits.max}"
  }
}
