// A slip can make its own hole look out of line, or drag the axis away from another, so this leaves
// out each center of the holes that are suspected.
part of alignment

// The trials have all that it needs. The row is passed so that the claim can speak of it.
fn clear_by_suspected(
  holes: [Int],
  points: [Point],
  limit: Limit,
  diagnosis: Diagnosis,
  trials: [Trial],
) -> List<Clearing> {
  proved require diagnosis == diagnose(points, limit)
    and are_trials(trials, points, limit, diagnosis)
  proved require every hole in holes { diagnosis.accuses(hole) }
  claim every layout: Layout {
    are_clearings_by(:suspected_center, result, holes, points, limit, layout)
  }

  var clearings = List<Clearing>()
  for at, hole in holes {
    invariant every layout: Layout {
      are_clearings_by(:suspected_center, clearings, holes[..at], points, limit, layout)
    }

    centers = trials.filter(trial => not trial.diagnosis.names(hole)).map(trial => trial.left_out)
    prove every layout: Layout {
      are_clearing(centers, :suspected_center, points, limit, layout, hole)
    }

    if not centers.is_empty() {
      clearings.push(Clearing { hole, way: :suspected_center, centers })
    }
  }

  clearings
}

// Returns the trials in the sheet's order. Each costs as much as judging the row, so there are none
// unless a hole looks out of line.
fn try_suspected(points: [Point], limit: Limit, diagnosis: Diagnosis) -> List<Trial> {
  claim are_trials(result, points, limit, diagnosis)

  :misaligned(blamed) = diagnosis else return []
  if not blamed.strays.any(stray => diagnosis.accuses(stray.hole)) { return [] }

  var trials = List<Trial>()
  for at, point in points {
    invariant every done in 0..at {
      if is_to_try(points, limit, diagnosis, done) {
        any trial in trials { is_trial(trial, points, limit, done) }
      }
    }

    if diagnosis.names(point.hole) and not has_agreeing_repeat(point, points, limit) {
      var others = copy points
      _ = others.remove(at)
      trials.push(Trial { left_out: point, diagnosis: diagnose(others, limit) })
    }
  }

  trials
}

spec fn is_to_try(points: [Point], limit: Limit, whole: Diagnosis, at: Int) -> Bool {
  require 0 <= at < points.size

  is_named(whole, points[at].hole) and not is_borne_out(points, limit, at)
}

// Every trial is of a center to try, and if a hole is accused, every such center has one.
spec fn are_trials(trials: [Trial], points: [Point], limit: Limit, whole: Diagnosis) -> Bool {
  (every trial in trials {
    any at in 0..points.size {
      is_to_try(points, limit, whole, at) and is_trial(trial, points, limit, at)
    }
  })
    and if any hole: Int { whole.accuses(hole) } {
      every at in 0..points.size {
        if is_to_try(points, limit, whole, at) {
          any trial in trials { is_trial(trial, points, limit, at) }
        }
      }
    }
}
