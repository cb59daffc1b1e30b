// A row that's only just in line can need every one of its centers. If one of those is misread,
// leaving it out clears nothing, so this tries other values for it.
part of alignment

// Returns the centers that would put the whole row in line if they had some other x and y, in the
// sheet's order. They're only looked for if the trials leave a hole out of line.
fn find_misread(
  points: [Point],
  limit: Limit,
  diagnosis: Diagnosis,
  trials: [Trial],
) -> List<Point> {
  claim are_sought(result, points, limit, diagnosis, trials)

  :misaligned(blamed) = diagnosis else return []
  if not blamed.strays.any(stray => is_left_out_of_line(stray.hole, diagnosis, trials)) {
    return []
  }

  var misread = List<Point>()
  for at, point in points {
    invariant are_misread(misread, points, limit, at)

    if not has_agreeing_repeat(point, points, limit)
        and axis.could_line_up(points, at, limit.units) {
      misread.push(point)
    }
  }

  misread
}

fn is_left_out_of_line(hole: Int, diagnosis: Diagnosis, trials: [Trial]) -> Bool {
  diagnosis.accuses(hole) and trials.all(trial => trial.diagnosis.names(hole))
}

spec fn are_sought(
  misread: [Point],
  points: [Point],
  limit: Limit,
  diagnosis: Diagnosis,
  trials: [Trial],
) -> Bool {
  if any hole: Int { is_left_out_of_line(hole, diagnosis, trials) } {
    are_misread(misread, points, limit, points.size)
  }
}

// Of the centers before `end` that aren't borne out, they're all that can put the row in line, and
// none whose best value misses the limit by more than a micrometer.
spec fn are_misread(misread: [Point], points: [Point], limit: Limit, end: Int) -> Bool {
  require end <= points.size

  (every at in 0..end {
    if may_be_misread(points, limit, at) { misread.has(points[at]) }
  })
    and every center in misread {
      any at in 0..end {
        points[at] == center
          and not is_borne_out(points, limit, at)
          and axis.can_line_up(points, at, limit.units + 1)
      }
    }
}

spec fn may_be_misread(points: [Point], limit: Limit, at: Int) -> Bool {
  require 0 <= at < points.size

  not is_borne_out(points, limit, at) and axis.can_line_up(points, at, limit.units)
}
