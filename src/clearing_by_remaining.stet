// A slip that's too small to be suspected can still tip the blame from one hole onto another, so
// this tries the centers of the holes that aren't suspected.
part of alignment

fn clear_by_remaining(
  holes: [Int],
  points: [Point],
  limit: Limit,
  diagnosis: Diagnosis,
) -> List<Clearing> {
  proved require diagnosis == diagnose(points, limit)
  claim every layout: Layout {
    are_clearings_by(:remaining_center, result, holes, points, limit, layout)
  }

  if holes.is_empty() { return [] }
  trials = try_remaining(holes, points, limit, diagnosis)
  var clearings = List<Clearing>()
  for at, hole in holes {
    invariant every layout: Layout {
      are_clearings_by(:remaining_center, clearings, holes[..at], points, limit, layout)
    }

    centers =
      trials.filter(trial => trial.diagnosis.blames_another(hole)).map(trial => trial.left_out)
    prove every layout: Layout {
      are_clearing(centers, :remaining_center, points, limit, layout, hole)
    }

    if not centers.is_empty() {
      clearings.push(Clearing { hole, way: :remaining_center, centers })
    }
  }

  clearings
}

// Returns the trials in the sheet's order, but may skip one that can't clear any of these holes.
fn try_remaining(holes: [Int], points: [Point], limit: Limit, diagnosis: Diagnosis) -> List<Trial> {
  claim are_remaining_tried(points.size, result, holes, points, limit, diagnosis)

  var trials = List<Trial>()
  for at, point in points {
    invariant are_remaining_tried(at, trials, holes, points, limit, diagnosis)

    if diagnosis.names(point.hole) or has_agreeing_repeat(point, points, limit) { continue }
    var others = copy points
    _ = others.remove(at)

    // This is the usual case, and in a long row it's far quicker than judging the row again.
    if holes is [lone] and explains_alone(lone, others, limit) {
      proof culprit_keeps_the_blame(lone, diagnose(others, limit), others, limit)
      continue
    }

    trials.push(Trial { left_out: point, diagnosis: diagnose(others, limit) })
  }

  trials
}

// Setting this hole aside puts the row in line, and setting any other aside leaves this one out.
fn explains_alone(hole: Int, points: [Point], limit: Limit) -> Bool {
  claim if result { is_lone_culprit(hole, points, limit) }

  holes = holes_of(points)
  own = points.filter(point => point.hole == hole)
  if holes.size < 3 or not any_beyond(own, points, limit) { return false }
  prove not is_straight(points, limit)

  for at, other in holes {
    invariant every done in holes[..at] {
      done == hole or not is_straight(without_hole(points, done), limit)
    }

    if not any_beyond(own, points.filter(point => point.hole != other), limit) { return false }
  }

  rest = points.filter(point => point.hole != hole)
  any_beyond(own, rest, limit) and lines_up(rest, limit)
}

// One of the centers is beyond the limit of the axis that's fitted to `reference`.
fn any_beyond(centers: [Point], reference: [Point], limit: Limit) -> Bool {
  claim result == any center in centers { axis.best_line(reference).distance(center) > limit.units }

  fitted = axis.fit(reference)
  centers.any(center => is_beyond(fitted.offset(center), limit))
}

// None of this hole's centers is named, and another hole is out of line.
fn Diagnosis.blames_another(self, hole: Int) -> Bool {
  claim result == (not is_named(self, hole) and any other: Int { @accuses(other) })

  self is :misaligned(blamed)
    and not @names(hole)
    and blamed.strays.any(stray => @accuses(stray.hole))
}

// Every trial is of a remaining center, and none before `end` is missed that clears one of the
// holes.
spec fn are_remaining_tried(
  end: Int,
  trials: [Trial],
  holes: [Int],
  points: [Point],
  limit: Limit,
  whole: Diagnosis,
) -> Bool {
  require end <= points.size

  (every trial in trials {
    any at in 0..points.size {
      is_remaining(points, limit, whole, at) and is_trial(trial, points, limit, at)
    }
  })
    and every hole in holes {
      every at in 0..end {
        if is_remaining(points, limit, whole, at) and tips_blame(points, limit, at, hole) {
          any trial in trials { is_trial(trial, points, limit, at) }
        }
      }
    }
}

// The center at `at` isn't borne out, and without it another hole is out of line and none of this
// hole's centers is named.
pub spec fn tips_blame(points: [Point], limit: Limit, at: Int, hole: Int) -> Bool {
  require 0 <= at < points.size

  again = diagnose(points.without(at), limit)
  not is_borne_out(points, limit, at)
    and not is_named(again, hole)
    and any other: Int { again.accuses(other) }
}

spec fn is_remaining(points: [Point], limit: Limit, whole: Diagnosis, at: Int) -> Bool {
  require 0 <= at < points.size

  not is_named(whole, points[at].hole) and not is_borne_out(points, limit, at)
}
