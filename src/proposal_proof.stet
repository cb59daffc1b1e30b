// Proves the rules that every plan must keep, for any sheet.
part of proposal

spec fn is_ready_to_plan(findings: Findings) -> Bool {
  findings.gaps.is_empty() and (is_rough(findings) or requests.has_no_doubts(findings))
}

// A row is only cut if it fails, which one wrong reading can't make it do.
pub proof fn only_a_failed_row_is_cut(job: Sheet, bar: Bar) {
  claim if inspection.inspect(job) returns inspected and propose(inspected, bar) returns proposed {
    if proposed is :cut(_) { inspected.verdict() is :failed }
  }

  inspection.there_is_something_to_do(job)
  if inspection.inspect(job) returns inspected and propose(inspected, bar) returns :cut(_) {
    if inspected.verdict() is not :failed {
      prove every findings in inspected.holes { not is_rough(findings) }
      prove every findings in inspected.holes { requests.has_no_doubts(findings) }
      prove every findings in inspected.holes { findings.standing is not :out_of_line(_) }
      prove every findings in inspected.holes { findings.standing is :in_line | :pulled_off_axis }
      prove inspected.alignment.diagnosis is :aligned
      prove every findings in inspected.holes { findings.standing is :in_line }
      prove every findings in inspected.holes { findings.faults.is_empty() } by {
        if findings.faults.size > 0 { prove findings.faults[0].is_confirmed() }
      }

      prove every findings in inspected.holes { findings.is_otherwise_good() }
    }
  }
}

// No hole is left or cut, by a plan or by the report, until it has a real reading wherever the
// sheet gives it a diameter.
pub proof fn no_place_is_forgotten(job: Sheet, bar: Bar, index: Int, d: Diameter) {
  require 0 <= index < job.holes.size, job.holes[index].diameters.has(d)
  claim if inspection.inspect(job) returns inspected
      and propose(inspected, bar) returns proposed
      and remedy.advise_row(inspected) returns advice {
    if proposed is :cut(_) or advice[index] is some(:recut(_)) {
      hole = job.holes[index]
      any other in hole.diameters {
        other.depth == d.depth
          and other.angle == d.angle
          and not mistyping.is_beyond_bounds(other, hole.limits)
      }
    }
  }

  inspection.no_gap_hides_a_place(job, index, d)
}

// Each hole is left within its limits, or else is cut clean within the limits that it's given.
pub proof fn every_hole_cleans_up(job: Sheet, bar: Bar, index: Int) {
  require 0 <= index < job.holes.size
  claim if inspection.inspect(job) returns inspected
      and propose(inspected, bar) returns :cut(plan)
      and planning.row_of(inspected, bar.skim) returns row {
    hole = job.holes[index]
    readings = inspected.holes[index].readings
    line = row.axis_of(plan)
    plan.steps.size == job.holes.size and every point in row.points {
      if point.hole == index {
        if plan.steps[index] is :leave {
          sizes.meets_all(hole.limits, readings) and line.distance(point) <= job.alignment.units
        } else {
          every reading in readings {
            wall = reading.size.units + 2 * line.distance(point)
            cuts_clean(plan.steps[index], hole, wall + 2 * bar.skim.units)
          }
        }
      }
    }
  }
}

// Every size that the step allows is within its limits, and takes in a circle of this diameter.
spec fn cuts_clean(step: Step, hole: Hole, size: Int) -> Bool {
  match step {
    :leave => false
    :cut(from) => size <= from.units and is_between(from, hole.limits.min, hole.limits.max)
    :bush(index, from) => size <= from.units
      and hole.bushes.get(index) is some(bush)
      and is_between(from, bush.min, bush.max)
    :weld(thickness) => size - 2 * thickness <= hole.limits.min.units
  }
}

// A sheet is refused if a min is above its max.
spec fn is_between(size: Rounded, min_size: Rounded, max_size: Rounded) -> Bool {
  min_size > max_size or min_size <= size <= max_size
}

proof fn centers_are_kept(job: Sheet) {
  claim if inspection.inspect(job) returns inspected {
    inspected.points() == alignment.every_center(job.holes)
  }

  if inspection.inspect(job) returns inspected {
    alignment.points_ignore_diameters(inspected.holes.map(findings => findings.hole), job.holes)
  }
}

// Adding the same offset to every center doesn't change the row that a plan is chosen for.
pub proof fn shift_changes_no_plan(a: Sheet, b: Sheet, dx: Int, dy: Int, skim: Limit) {
  require a.alignment == b.alignment, alignment.is_shifted_row(a.holes, b.holes, dx, dy)
  require every index, hole in a.holes {
    b.holes[index] == Hole { ..hole, centers: b.holes[index].centers }
  }

  claim if inspection.inspect(a) returns first and inspection.inspect(b) returns second {
    if planning.row_of(first, skim) returns before and planning.row_of(second, skim) returns after {
      before == after
    }
  }

  centers_are_kept(a)
  centers_are_kept(b)
  alignment.points_shift_too(a.holes, b.holes, dx, dy)
  if inspection.inspect(a) returns first and inspection.inspect(b) returns second {
    if planning.row_of(first, skim) returns before and planning.row_of(second, skim) returns after {
      prove every index in 0..a.holes.size { before.stocks[index] == after.stocks[index] } by {
        prove first.holes[index].readings == second.holes[index].readings
      }
    }
  }
}
