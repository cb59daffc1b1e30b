// Proves what one wrong center or temperature can't do to a hole's verdict, and who gets the blame
// for a row that's out, for any sheet.
part of inspection

// A row that's out always has a hole that's out of line, or a center to measure again.
pub proof fn there_is_something_to_do(job: Sheet) {
  claim if inspect(job) returns inspected and relative_points(job) returns points {
    alignment.is_straight(points, job.alignment) or any findings in inspected.holes {
      findings.standing is :doubtful(_) | :out_of_line(_) | :cleared(_, _)
    }
  }

  if inspect(job) returns inspected and relative_points(job) returns points {
    alignment.a_hole_is_suspected(inspected.alignment, points, job.holes.size)
  }
}

// If just one hole explains a row that's out, no other is called out of line.
pub proof fn no_other_hole_is_blamed(job: Sheet, culprit: Int, index: Int) {
  require 0 <= index < job.holes.size, index != culprit
  claim if inspect(job) returns inspected and relative_points(job) returns points {
    if alignment.is_lone_culprit(culprit, points, job.alignment) {
      inspected.holes[index].standing is not :out_of_line(_)
    }
  }

  if inspect(job) returns inspected and relative_points(job) returns points {
    alignment.only_the_culprit_is_out(
      inspected.alignment,
      points,
      culprit,
      index,
      inspected.holes[index].standing,
    )
  }
}

// A hole isn't called out of line if, without any one center that isn't borne out, the readings
// would point to another hole and not to it.
pub proof fn no_one_center_tips_the_blame(job: Sheet, index: Int, at: Int) {
  require 0 <= index < job.holes.size
  claim if inspect(job) returns inspected and relative_points(job) returns points {
    if 0 <= at < points.size and alignment.tips_blame(points, job.alignment, at, index) {
      inspected.holes[index].standing is not :out_of_line(_)
    }
  }

  if inspect(job) returns inspected and relative_points(job) returns points {
    alignment.nothing_tips_the_blame(
      inspected.holes[index].standing,
      points,
      job.alignment,
      inspected.alignment.layout,
      index,
    )
  }
}

// If the other centers line up without it, one center can't put any hole out of line.
pub proof fn one_wrong_center_fails_nothing(job: Sheet, at: Int) {
  claim if inspect(job) returns inspected and relative_points(job) returns points {
    if 0 <= at < points.size and alignment.is_straight(points.without(at), job.alignment) {
      every findings in inspected.holes { findings.standing is not :out_of_line(_) }
    }
  }
}

// If the row would be in line with the true value of one center, misreading that center can't put
// any hole out of line, unless a repeat bears it out.
pub proof fn one_misread_center_fails_nothing(job: Sheet, at: Int, true_x: Span, true_y: Span) {
  claim if inspect(job) returns inspected and relative_points(job) returns points {
    if 0 <= at < points.size
        and alignment.is_straight(axis.with_value(points, at, true_x, true_y), job.alignment)
        and not alignment.is_borne_out(points, job.alignment, at) {
      every findings in inspected.holes { findings.standing is not :out_of_line(_) }
    }
  }

  if relative_points(job) returns points {
    if 0 <= at < points.size
        and alignment.is_straight(axis.with_value(points, at, true_x, true_y), job.alignment) {
      // Without this step, the proof takes a long search.
      prove axis.can_line_up(points, at, job.alignment.units)
    }
  }
}

// Nor can mistyping its depth, so long as some line of the sheet gives the true one.
pub proof fn one_mistyped_depth_fails_nothing(job: Sheet, at: Int, true_depth: Coordinate) {
  require placing.gives_depth(job.holes, true_depth)
  claim if inspect(job) returns inspected and relative_points(job) returns points {
    if points.get(at) is some(typed) and job.holes.get(typed.hole) is some(hole) {
      meant = Point { ..typed, position: hole.position + true_depth }
      if true_depth <= hole.length
          and alignment.is_straight(points.with_item_at(at, meant), job.alignment)
          and not alignment.is_borne_out(points, job.alignment, at) {
        every findings in inspected.holes { findings.standing is not :out_of_line(_) }
      }
    }
  }

  if inspect(job) returns inspected and relative_points(job) returns points {
    if points.get(at) is some(typed) and job.holes.get(typed.hole) is some(hole) {
      layout = inspected.alignment.layout
      meant = Point { ..typed, position: hole.position + true_depth }
      if true_depth <= hole.length
          and alignment.is_straight(points.with_item_at(at, meant), job.alignment) {
        prove layout.allows(typed.hole, meant.position)
        prove alignment.may_be_misplaced(points, job.alignment, layout, at)
      }
    }
  }
}

// A hole with a doubtful temperature never passes, and fails only for being out of line.
pub proof fn a_doubtful_temperature_decides_nothing(job: Sheet, index: Int, taken: Temperatures) {
  require 0 <= index < job.holes.size
  require job.holes[index].temperatures.has(taken)
  require heat.is_doubtful(taken, job.holes[index].temperatures)
  claim if inspect(job) returns inspected {
    findings = inspected.holes[index]
    findings.verdict() == if findings.standing is :out_of_line(_) { :failed } else { :recheck }
  }
}
