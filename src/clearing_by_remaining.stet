// A slip that's too small to be suspected can still tip the blame from one hole onto another, so
// this tries the centers of the holes that aren't suspected.
part of alignment

// Returns the retrials in the sheet's order. There are none unless the other clearing leaves a hole
// out of line.
fn try_remaining(
  points: [Point],
  limit: Limit,
  diagnosis: Diagnosis,
  trials: [Trial],
  misread: [Point],
) -> List<Trial> {
  claim are_retrials(result, points, limit, diagnosis, trials, misread)

  :misaligned(blamed) = diagnosis else return []
  if not misread.is_empty() { return [] }
  out = blamed.strays.filter(stray => is_left_out_of_line(stray.hole, diagnosis, trials))
  first = out.first() else return []
  is_alone = out.all(stray => stray.hole == first.hole)

  var retrials = List<Trial>()
  for at, point in points {
    invariant every hole: Int {
      if is_left_out_of_line(hole, diagnosis, trials) {
        are_retried_before(at, retrials, points, limit, diagnosis, hole)
      }
    }

    if diagnosis.names(point.hole) or has_agreeing_repeat(point, points, limit) { continue }
    var others = copy points
    _ = others.remove(at)

    // This is the usual case, and in a long row it's far quicker than judging the row again.
    if is_alone and explains_alone(first.hole, others, limit) {
      proof culprit_keeps_the_blame(first.hole, diagnose(others, limit), others, limit)
      continue
    }

    retrials.push(Trial { left_out: point, diagnosis: diagnose(others, limit) })
  }

  retrials
}

// Setting this hole aside puts the row in line, and setting any other aside leaves this one out.
fn explains_alone(hole: Int, points: [Point], limit: Limit) -> Bool {
  claim if result { is_lone_culprit(hole, points, limit) }

  holes = holes_of(points)
  own = points.filter(point => point.hole == hole)
  if holes.size < 3 or not any_beyond(own, points, limit) { return false }
  prove not is_straight(points, limit)

  for at, other in holes {
    invariant every done in holes[..at] {
      done == hole or not is_straight(without_hole(points, done), limit)
    }

    if not any_beyond(own, points.filter(point => point.hole != other), limit) { return false }
  }

  rest = points.filter(point => point.hole != hole)
  any_beyond(own, rest, limit) and lines_up(rest, limit)
}

// One of the centers is beyond the limit of the axis that's fitted to `reference`.
fn any_beyond(centers: [Point], reference: [Point], limit: Limit) -> Bool {
  claim result == any center in centers { axis.best_line(reference).distance(center) > limit.units }

  fitted = axis.fit(reference)
  centers.any(center => is_beyond(fitted.offset(center), limit))
}

// None of this hole's centers is named, and another hole is out of line.
fn Diagnosis.blames_another(self, hole: Int) -> Bool {
  claim result == (not is_named(self, hole) and any other: Int { @accuses(other) })

  self is :misaligned(blamed)
    and not @names(hole)
    and blamed.strays.any(stray => @accuses(stray.hole))
}

// Every retrial is of a remaining center, and none is missed that clears a hole that's still out.
spec fn are_retrials(
  retrials: [Trial],
  points: [Point],
  limit: Limit,
  whole: Diagnosis,
  trials: [Trial],
  misread: [Point],
) -> Bool {
  (every retrial in retrials {
    any at in 0..points.size {
      is_remaining(points, limit, whole, at) and is_trial(retrial, points, limit, at)
    }
  })
    and every hole: Int {
      if misread.is_empty() and is_left_out_of_line(hole, whole, trials) {
        are_retried_before(points.size, retrials, points, limit, whole, hole)
      }
    }
}

// There's a retrial for each remaining center before `end` that shifts the blame from this hole.
spec fn are_retried_before(
  end: Int,
  retrials: [Trial],
  points: [Point],
  limit: Limit,
  whole: Diagnosis,
  hole: Int,
) -> Bool {
  require end <= points.size

  every at in 0..end {
    if is_remaining(points, limit, whole, at) and tips_blame(points, limit, at, hole) {
      any retrial in retrials { is_trial(retrial, points, limit, at) }
    }
  }
}

spec fn is_remaining(points: [Point], limit: Limit, whole: Diagnosis, at: Int) -> Bool {
  require 0 <= at < points.size

  not is_named(whole, points[at].hole) and not is_borne_out(points, limit, at)
}
