// Puts the checks together, and gives each hole and the whole row a verdict.
part mistyping_proof

import ./alignment { Alignment, Refit, Standing }
import ./axis { Line, Point, Span }
import ./coverage { Gap }
import ./heat { Temperatures }
import ./mistyping
import ./placing
import ./sheet { Diameter, Hole, Sheet }
import ./sizes { Check, Fault, Reading }
import ./units { Coordinate, Length }

pub table Verdict | label: Str {
  passed          | "PASS"
  recheck         | "RECHECK"
  failed          | "FAIL"
}

pub data Inspection { alignment: Alignment, holes: List<Findings> }

// All that's known about one hole.
pub data Findings {
  hole: Hole,  // Without its mistyped diameters.
  mistyped: List<Reading>,
  doubtful_temperatures: List<Temperatures>,
  readings: List<Reading>,
  faults: List<Fault>,  // There are none while a temperature is in doubt, since every size is too.
  gaps: List<Gap>,
  standing: Standing,
  own_refits: List<Refit>,    // These leave out one of its own centers.
  other_refits: List<Refit>,  // These leave out a center of another hole.
}

pub fn inspect(job: Sheet) -> Inspection {
  claim result.alignment.limit == job.alignment
  claim placing.is_layout(result.alignment.layout, job.holes)
  claim alignment.is_judged(result.alignment, alignment.from_first(alignment.points_of(job.holes)))
  claim result.holes.size == job.holes.size
  claim every index, findings in result.holes {
    is_examined(findings) and result.alignment.supports(findings.standing, index)
  }

  claim every index, findings in result.holes {
    mistyping.is_rest(findings.hole, job.holes[index])
      and mistyping.are_mistyped(findings.mistyped, job.holes[index])
  }

  spec points = alignment.from_first(alignment.points_of(job.holes))
  claim every index, findings in result.holes {
    result.alignment.are_own_refits(findings.own_refits, points, index, findings.standing)
      and result.alignment.are_other_refits(findings.other_refits, points, index, findings.standing)
  }

  // A hole is never called out of line while a center clears it, by being left out or by having
  // another value, and is spared only by the centers that do.
  claim every index, findings in result.holes {
    alignment.is_checked(findings.standing, points, job.alignment, result.alignment.layout, index)
  } by {
    alignment.standing_is_checked(result.alignment, points, findings.standing, index)
  }

  // The offsets are from the least-squares line of the sheet's centers, and a hole doesn't pass
  // unless each of its own is within the limit of that line.
  spec centers = alignment.every_center(job.holes)
  claim any line: Line { alignment.is_common_axis(line, centers, result.alignment) }
  claim every line: Line {
    every index, findings in result.holes {
      if alignment.is_common_axis(line, centers, result.alignment)
          and findings.verdict() is :passed {
        alignment.is_on_axis(line, job.holes[index], index, job.alignment)
      }
    }
  } by {
    alignment.in_line_is_on_axis(line, job.holes, index, result.alignment)
  }

  aligned =
    alignment.judge(alignment.points_of(job.holes), job.alignment, placing.layout_of(job.holes))
  relative = alignment.from_first(alignment.points_of(job.holes))
  var holes = List<Findings>()
  for index, hole in job.holes {
    invariant holes.size == index

    standing = aligned.standing(index)
    own = aligned.own_refits(relative, index, standing)
    others = aligned.other_refits(relative, index, standing)
    mistyped = mistyping.find_mistyped(hole)
    holes.push(examine(mistyping.without_mistyped(hole), mistyped, standing, own, others))
  }

  Inspection { alignment: aligned, holes }
}

// A row that's out always has a hole that's out of line, or a center to measure again.
pub proof fn there_is_something_to_do(job: Sheet) {
  claim if inspect(job) returns inspected
      and alignment.from_first(alignment.points_of(job.holes)) returns points {
    alignment.is_straight(points, job.alignment) or any findings in inspected.holes {
      findings.standing is :doubtful(_) | :out_of_line(_) | :cleared(_, _)
    }
  }

  if inspect(job) returns inspected
      and alignment.from_first(alignment.points_of(job.holes)) returns points {
    alignment.a_hole_is_suspected(inspected.alignment, points, job.holes.size)
  }
}

// If just one hole explains a row that's out, no other is called out of line.
pub proof fn no_other_hole_is_blamed(job: Sheet, culprit: Int, index: Int) {
  require 0 <= index < job.holes.size, index != culprit
  claim if inspect(job) returns inspected
      and alignment.from_first(alignment.points_of(job.holes)) returns points {
    if alignment.is_lone_culprit(culprit, points, job.alignment) {
      inspected.holes[index].standing is not :out_of_line(_)
    }
  }

  if inspect(job) returns inspected
      and alignment.from_first(alignment.points_of(job.holes)) returns points {
    alignment.only_the_culprit_is_out(
      inspected.alignment,
      points,
      culprit,
      index,
      inspected.holes[index].standing,
    )
  }
}

// A hole isn't called out of line if, without any one center that isn't borne out, the readings
// would point to another hole and not to it.
pub proof fn no_one_center_tips_the_blame(job: Sheet, index: Int, at: Int) {
  require 0 <= index < job.holes.size
  claim if inspect(job) returns inspected
      and alignment.from_first(alignment.points_of(job.holes)) returns points {
    if 0 <= at < points.size and alignment.tips_blame(points, job.alignment, at, index) {
      inspected.holes[index].standing is not :out_of_line(_)
    }
  }

  if inspect(job) returns inspected
      and alignment.from_first(alignment.points_of(job.holes)) returns points {
    alignment.nothing_tips_the_blame(
      inspected.holes[index].standing,
      points,
      job.alignment,
      inspected.alignment.layout,
      index,
    )
  }
}

// If the other centers line up without it, one center can't put any hole out of line.
pub proof fn one_wrong_center_fails_nothing(job: Sheet, at: Int) {
  claim if inspect(job) returns inspected
      and alignment.from_first(alignment.points_of(job.holes)) returns points {
    if 0 <= at < points.size and alignment.is_straight(points.without(at), job.alignment) {
      every findings in inspected.holes { findings.standing is not :out_of_line(_) }
    }
  }
}

// If the row would be in line with the true value of one center, misreading that center can't put
// any hole out of line, unless a repeat bears it out.
pub proof fn one_misread_center_fails_nothing(job: Sheet, at: Int, true_x: Span, true_y: Span) {
  claim if inspect(job) returns inspected
      and alignment.from_first(alignment.points_of(job.holes)) returns points {
    if 0 <= at < points.size
        and alignment.is_straight(axis.with_value(points, at, true_x, true_y), job.alignment)
        and not alignment.is_borne_out(points, job.alignment, at) {
      every findings in inspected.holes { findings.standing is not :out_of_line(_) }
    }
  }
}

// Nor can mistyping its depth, so long as some line of the sheet gives the true one.
pub proof fn one_mistyped_depth_fails_nothing(job: Sheet, at: Int, true_depth: Coordinate) {
  require placing.gives_depth(job.holes, true_depth)
  claim if inspect(job) returns inspected
      and alignment.from_first(alignment.points_of(job.holes)) returns points {
    if points.get(at) is some(typed) and job.holes.get(typed.hole) is some(hole) {
      meant = Point { ..typed, position: hole.position + true_depth }
      if true_depth <= hole.length
          and alignment.is_straight(points.with_item_at(at, meant), job.alignment)
          and not alignment.is_borne_out(points, job.alignment, at) {
        every findings in inspected.holes { findings.standing is not :out_of_line(_) }
      }
    }
  }

  if inspect(job) returns inspected
      and alignment.from_first(alignment.points_of(job.holes)) returns points {
    if points.get(at) is some(typed) and job.holes.get(typed.hole) is some(hole) {
      layout = inspected.alignment.layout
      meant = Point { ..typed, position: hole.position + true_depth }
      if true_depth <= hole.length
          and alignment.is_straight(points.with_item_at(at, meant), job.alignment) {
        prove layout.allows(typed.hole, meant.position)
        prove alignment.may_be_misplaced(points, job.alignment, layout, at)
      }
    }
  }
}

// A hole with a doubtful temperature never passes, and fails only for being out of line.
pub proof fn a_doubtful_temperature_decides_nothing(job: Sheet, index: Int, taken: Temperatures) {
  require 0 <= index < job.holes.size
  require job.holes[index].temperatures.has(taken)
  require heat.is_doubtful(taken, job.holes[index].temperatures)
  claim if inspect(job) returns inspected {
    findings = inspected.holes[index]
    findings.verdict() == if findings.standing is :out_of_line(_) { :failed } else { :recheck }
  }
}

// Every diameter is corrected. The hole passes exactly when it's fully measured, in line and within
// all its limits, with none mistyped, and fails exactly when it has a fault that doesn't rest on
// one reading. Its sizes count toward neither while a temperature is in doubt.
pub spec fn is_examined(findings: Findings) -> Bool {
  hole = findings.hole
  readings = findings.readings
  are_sizes_known = findings.doubtful_temperatures.is_empty()
  findings.doubtful_temperatures
      == hole.temperatures.filter(taken => heat.is_doubtful(taken, hole.temperatures))
    and sizes.are_corrected(readings, hole.diameters)
    and (if are_sizes_known {
      sizes.are_faults(findings.faults, hole.limits, readings)
    } else {
      findings.faults.is_empty()
    })
    and findings.gaps.is_empty() == coverage.is_fully_measured(hole, findings.mistyped)
    and findings.is_otherwise_good()
      == (coverage.is_fully_measured(hole, findings.mistyped)
        and findings.standing is :in_line
        and are_sizes_known
        and sizes.meets_all(hole.limits, readings))
    and (findings.verdict() is :passed)
      == (findings.is_otherwise_good() and findings.mistyped.is_empty())
    and (findings.verdict() is :failed)
      == (findings.standing is :out_of_line(_)
        or (are_sizes_known and sizes.fails_for_sure(hole.limits, readings)))
}

fn examine(
  hole: Hole,
  mistyped: [Reading],
  standing: Standing,
  own_refits: [Refit],
  other_refits: [Refit],
) -> Findings {
  claim is_examined(result) and result.hole == hole and result.mistyped == mistyped
  claim result.standing == standing
  claim result.own_refits == own_refits and result.other_refits == other_refits

  readings = hole.diameters.map(diameter => sizes.corrected(diameter))
  doubtful_temperatures = heat.find_doubtful(hole.temperatures)
  faults: List<Fault> = if doubtful_temperatures.is_empty() {
    sizes.find_faults(hole.limits, readings)
  } else {
    []
  }

  Findings {
    hole,
    mistyped,
    doubtful_temperatures,
    readings,
    faults,
    gaps: coverage.find_gaps(hole, mistyped),
    standing,
    own_refits,
    other_refits,
  }
}

pub fn Findings.verdict(self) -> Verdict {
  if @standing is :out_of_line(_) or @faults.any(fault => fault.is_confirmed()) { return :failed }

  // No reading is dropped to make a hole pass, not even a mistyped one.
  if @is_otherwise_good() and @mistyped.is_empty() { :passed } else { :recheck }
}

// Nothing but a mistyped diameter could keep it from passing.
pub fn Findings.is_otherwise_good(self) -> Bool {
  is_complete = @gaps.is_empty() and @doubtful_temperatures.is_empty()
  is_complete and @standing is :in_line and @faults.is_empty()
}

pub fn Findings.is_oversize(self) -> Bool {
  @faults.any(fault => fault.check is :oversize and fault.is_confirmed())
}

// These are in the crew's own coordinates.
pub fn Inspection.points(self) -> List<Point> {
  claim result == alignment.every_center(@holes.map(findings => findings.hole))

  alignment.points_of(@holes.map(findings => findings.hole))
}

pub fn Inspection.verdict(self) -> Verdict {
  claim (result is :passed) == every findings in @holes { findings.verdict() is :passed }
  claim (result is :failed) == any findings in @holes { findings.verdict() is :failed }

  if @holes.any(findings => findings.verdict() is :failed) { return :failed }
  if @holes.all(findings => findings.verdict() is :passed) { :passed } else { :recheck }
}
