// A slip that's too small to be suspected can still tip the blame from one hole onto another, so
// this tries the centers of the holes that aren't suspected.
part of alignment

// What the row looks like without one of those centers.
pub data Retrial { left_out: Point, diagnosis: Diagnosis }

// Returns the retrials in the sheet's order. There are none unless the other clearing leaves a hole
// out of line.
fn try_remaining(
  points: [Point],
  limit: Limit,
  diagnosis: Diagnosis,
  trials: [Trial],
  misread: [Point],
) -> List<Retrial> {
  claim are_retrials(result, points, limit, diagnosis, trials, misread)

  :misaligned(blamed) = diagnosis else return []
  if not misread.is_empty() { return [] }
  if not blamed.strays.any(stray => is_left_out_of_line(stray.hole, diagnosis, trials)) {
    return []
  }

  var retrials = List<Retrial>()
  for at, point in points {
    invariant every done in 0..at {
      if is_remaining(points, limit, diagnosis, done) {
        any retrial in retrials { is_retrial(retrial, points, limit, done) }
      }
    }

    if diagnosis.names(point.hole) or has_agreeing_repeat(point, points, limit) { continue }
    var others = copy points
    _ = others.remove(at)
    retrials.push(Retrial { left_out: point, diagnosis: diagnose(others, limit) })
  }

  retrials
}

// None of this hole's centers is named, and another hole is out of line.
fn Diagnosis.blames_another(self, hole: Int) -> Bool {
  claim result == (not is_named(self, hole) and any other: Int { @accuses(other) })

  self is :misaligned(blamed)
    and not @names(hole)
    and blamed.strays.any(stray => @accuses(stray.hole))
}

// Every retrial is of a remaining center, and if a hole is still out of line, each of those has
// one.
spec fn are_retrials(
  retrials: [Retrial],
  points: [Point],
  limit: Limit,
  whole: Diagnosis,
  trials: [Trial],
  misread: [Point],
) -> Bool {
  (every retrial in retrials {
    any at in 0..points.size {
      is_remaining(points, limit, whole, at) and is_retrial(retrial, points, limit, at)
    }
  })
    and if misread.is_empty() and any hole: Int { is_left_out_of_line(hole, whole, trials) } {
      every at in 0..points.size {
        if is_remaining(points, limit, whole, at) {
          any retrial in retrials { is_retrial(retrial, points, limit, at) }
        }
      }
    }
}

spec fn is_remaining(points: [Point], limit: Limit, whole: Diagnosis, at: Int) -> Bool {
  require 0 <= at < points.size

  not is_named(whole, points[at].hole) and not is_borne_out(points, limit, at)
}

spec fn is_retrial(retrial: Retrial, points: [Point], limit: Limit, at: Int) -> Bool {
  require 0 <= at < points.size

  retrial.left_out == points[at] and retrial.diagnosis == diagnose(points.without(at), limit)
}
