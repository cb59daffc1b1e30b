// Puts the checks together, and gives each hole and the whole row a verdict.
part inspection_proof, mistyping_proof

import ./alignment { Alignment, Refit, Standing }
import ./axis { Line, Point, Span }
import ./coverage { Gap }
import ./heat { Temperatures }
import ./mistyping
import ./placing
import ./sheet { Diameter, Hole, Sheet }
import ./sizes { Check, Fault, Reading }
import ./units { Coordinate, Length }

pub table Verdict | label: Str {
  passed          | "PASS"
  recheck         | "RECHECK"
  failed          | "FAIL"
}

pub data Inspection { alignment: Alignment, holes: List<Findings> }

// All that's known about one hole.
pub data Findings {
  hole: Hole,  // Without its mistyped diameters.
  mistyped: List<Reading>,
  doubtful_temperatures: List<Temperatures>,
  readings: List<Reading>,
  faults: List<Fault>,  // There are none while a temperature is in doubt, since every size is too.
  gaps: List<Gap>,
  standing: Standing,
  own_refits: List<Refit>,    // These leave out one of its own centers.
  other_refits: List<Refit>,  // These leave out a center of another hole.
}

pub fn inspect(job: Sheet) -> Inspection {
  spec points = relative_points(job)
  claim result.alignment.limit == job.alignment
  claim alignment.is_judged(result.alignment, points)
  claim placing.is_layout(result.alignment.layout, job.holes)
  claim result.holes.size == job.holes.size
  claim every index, findings in result.holes {
    is_examined(findings) and result.alignment.supports(findings.standing, index)
  }

  claim every index, findings in result.holes {
    mistyping.is_rest(findings.hole, job.holes[index])
      and mistyping.are_mistyped(findings.mistyped, job.holes[index])
  }

  claim every index, findings in result.holes {
    result.alignment.are_own_refits(findings.own_refits, points, index, findings.standing)
      and result.alignment.are_other_refits(findings.other_refits, points, index, findings.standing)
  }

  // A hole is never called out of line while a center clears it, by being left out or by having
  // another value, and is spared only by the centers that do.
  claim every index, findings in result.holes {
    alignment.is_checked(findings.standing, points, job.alignment, result.alignment.layout, index)
  } by {
    alignment.standing_is_checked(result.alignment, points, findings.standing, index)
  }

  // The offsets are from the least-squares line of the sheet's centers, and a hole doesn't pass
  // unless each of its own is within the limit of that line.
  spec centers = alignment.every_center(job.holes)
  claim any line: Line { alignment.is_common_axis(line, centers, result.alignment) }
  claim every line: Line {
    every index, findings in result.holes {
      if alignment.is_common_axis(line, centers, result.alignment)
          and findings.verdict() is :passed {
        alignment.is_on_axis(line, job.holes[index], index, job.alignment)
      }
    }
  } by {
    alignment.in_line_is_on_axis(line, job.holes, index, result.alignment)
  }

  aligned =
    alignment.judge(alignment.points_of(job.holes), job.alignment, placing.layout_of(job.holes))
  relative = relative_points(job)
  var holes = List<Findings>()
  for index, hole in job.holes {
    invariant holes.size == index

    standing = aligned.standing(index)
    own = aligned.own_refits(relative, index, standing)
    others = aligned.other_refits(relative, index, standing)
    mistyped = mistyping.find_mistyped(hole)
    holes.push(examine(mistyping.without_mistyped(hole), mistyped, standing, own, others))
  }

  Inspection { alignment: aligned, holes }
}

// The sheet's centers as they're judged, which is from the first one.
fn relative_points(job: Sheet) -> List<Point> {
  claim if alignment.points_of(job.holes) returns centers {
    result == alignment.from_first(centers)
  }

  alignment.from_first(alignment.points_of(job.holes))
}

// Every diameter is corrected. The hole passes exactly when it's fully measured, in line and within
// all its limits, with none mistyped, and fails exactly when it has a fault that doesn't rest on
// one reading. Its sizes count toward neither while a temperature is in doubt.
pub spec fn is_examined(findings: Findings) -> Bool {
  hole = findings.hole
  readings = findings.readings
  are_sizes_known = findings.doubtful_temperatures.is_empty()
  findings.doubtful_temperatures
      == hole.temperatures.filter(taken => heat.is_doubtful(taken, hole.temperatures))
    and sizes.are_corrected(readings, hole.diameters)
    and (if are_sizes_known {
      sizes.are_faults(findings.faults, hole.limits, readings)
    } else {
      findings.faults.is_empty()
    })
    and findings.gaps.is_empty() == coverage.is_fully_measured(hole, findings.mistyped)
    and findings.is_otherwise_good()
      == (coverage.is_fully_measured(hole, findings.mistyped)
        and findings.standing is :in_line
        and are_sizes_known
        and sizes.meets_all(hole.limits, readings))
    and (findings.verdict() is :passed)
      == (findings.is_otherwise_good() and findings.mistyped.is_empty())
    and (findings.verdict() is :failed)
      == (findings.standing is :out_of_line(_)
        or (are_sizes_known and sizes.fails_for_sure(hole.limits, readings)))
}

fn examine(
  hole: Hole,
  mistyped: [Reading],
  standing: Standing,
  own_refits: [Refit],
  other_refits: [Refit],
) -> Findings {
  claim is_examined(result) and result.hole == hole and result.mistyped == mistyped
  claim result.standing == standing
  claim result.own_refits == own_refits and result.other_refits == other_refits

  readings = hole.diameters.map(diameter => sizes.corrected(diameter))
  doubtful_temperatures = heat.find_doubtful(hole.temperatures)
  faults: List<Fault> = if doubtful_temperatures.is_empty() {
    sizes.find_faults(hole.limits, readings)
  } else {
    []
  }

  Findings {
    hole,
    mistyped,
    doubtful_temperatures,
    readings,
    faults,
    gaps: coverage.find_gaps(hole, mistyped),
    standing,
    own_refits,
    other_refits,
  }
}

pub fn Findings.verdict(self) -> Verdict {
  if @standing is :out_of_line(_) or @faults.any(fault => fault.is_confirmed()) { return :failed }

  // No reading is dropped to make a hole pass, not even a mistyped one.
  if @is_otherwise_good() and @mistyped.is_empty() { :passed } else { :recheck }
}

// Nothing but a mistyped diameter could keep it from passing.
pub fn Findings.is_otherwise_good(self) -> Bool {
  is_complete = @gaps.is_empty() and @doubtful_temperatures.is_empty()
  is_complete and @standing is :in_line and @faults.is_empty()
}

pub fn Findings.is_oversize(self) -> Bool {
  @faults.any(fault => fault.check is :oversize and fault.is_confirmed())
}

// These are in the crew's own coordinates.
pub fn Inspection.points(self) -> List<Point> {
  claim result == alignment.every_center(@holes.map(findings => findings.hole))

  alignment.points_of(@holes.map(findings => findings.hole))
}

pub fn Inspection.verdict(self) -> Verdict {
  claim (result is :passed) == every findings in @holes { findings.verdict() is :passed }
  claim (result is :failed) == any findings in @holes { findings.verdict() is :failed }

  if @holes.any(findings => findings.verdict() is :failed) { return :failed }
  if @holes.all(findings => findings.verdict() is :passed) { :passed } else { :recheck }
}
