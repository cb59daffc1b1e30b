// Checks that a hole isn't called out of line on the word of one center, its own or another's.
part of alignment

// What the row looks like without one of its centers.
pub data Trial { left_out: Point, diagnosis: Diagnosis }

// Returns the trials in the sheet's order. Each costs as much as judging the row, so there are none
// unless a hole looks out of line.
fn try_centers(points: [Point], limit: Limit, diagnosis: Diagnosis) -> List<Trial> {
  claim are_trials(result, points, limit, diagnosis)

  :misaligned(blamed) = diagnosis else return []
  if not blamed.strays.any(stray => diagnosis.accuses(stray.hole)) { return [] }

  var trials = List<Trial>()
  for at, point in points {
    invariant every done in 0..at {
      if is_to_try(points, limit, diagnosis, done) {
        any trial in trials { is_trial(trial, points, limit, done) }
      }
    }

    if diagnosis.names(point.hole) and not has_agreeing_repeat(point, points, limit) {
      var others = copy points
      _ = others.remove(at)
      trials.push(Trial { left_out: point, diagnosis: diagnose(others, limit) })
    }
  }

  trials
}

// The hole is out of line, unless a center clears it.
fn Diagnosis.accuses(self, hole: Int) -> Bool {
  self is :misaligned(blamed) and blamed.strays.filter(stray => stray.hole == hole).size > 1
}

// One of the hole's centers is out of line, or is to be measured again.
fn Diagnosis.names(self, hole: Int) -> Bool {
  match self {
    :aligned => false
    :doubtful(suspects) => suspects.any(suspect => suspect.hole == hole)
    :misaligned(blamed) => blamed.strays.any(stray => stray.hole == hole)
  }
}

// It's the line of a center that no repeat bears out. Once it's listed under "Measure again", such
// a center is open.
pub fn is_lone_center(line: Int, points: [Point], limit: Limit) -> Bool {
  claim result
    == any at, point in points { point.line == line and not is_borne_out(points, limit, at) }

  points.any(point => point.line == line and not has_agreeing_repeat(point, points, limit))
}

pub fn has_agreeing_repeat(point: Point, points: [Point], limit: Limit) -> Bool {
  points.any(other => bears_out(other, point, limit))
}

// Compares squares, which is exact. Half a micrometer over the limit is the first distance that
// rounds to more than it.
fn bears_out(other: Point, point: Point, limit: Limit) -> Bool {
  if other.line == point.line or other.hole != point.hole or other.position != point.position {
    return false
  }

  dx: i128 = other.x.units - point.x.units
  dy: i128 = other.y.units - point.y.units
  too_far: i128 = 1000 * limit.units + 500
  dx * dx + dy * dy < too_far * too_far
}

// No center clears a hole that's out of line, and a cleared hole is given exactly those that do.
// Other values for a center count only if leaving out a suspected one doesn't clear the hole, and
// the remaining centers only if neither does.
pub spec fn is_checked(
  standing: Standing,
  points: [Point],
  limit: Limit,
  layout: Layout,
  hole: Int,
) -> Bool {
  match standing {
    :out_of_line(_) => every at in 0..points.size {
      not clears(points, limit, at, hole)
        and not may_be_misread(points, limit, layout, at)
        and not shifts_blame(points, limit, at, hole)
    }
    :cleared_if_misread(centers) => centers.size > 0
      and are_misread(centers, points, limit, layout, points.size)
      and every at in 0..points.size { not clears(points, limit, at, hole) }
    :cleared_by(centers) => centers.size > 0
      and if any at in 0..points.size { clears(points, limit, at, hole) } {
        (every at, point in points {
          if clears(points, limit, at, hole) { centers.has(point) }
        })
          and every center in centers {
            any at, point in points { point == center and clears(points, limit, at, hole) }
          }
      } else {
        (every at, point in points {
          not may_be_misread(points, limit, layout, at)
            and if shifts_blame(points, limit, at, hole) { centers.has(point) }
        })
          and every center in centers {
            any at, point in points { point == center and shifts_blame(points, limit, at, hole) }
          }
      }
    :in_line | :doubtful(_) | :unsettled => true
  }
}

// The center at `at` is one to try, and without it none of this hole's centers would be named.
spec fn clears(points: [Point], limit: Limit, at: Int, hole: Int) -> Bool {
  require 0 <= at < points.size

  is_to_try(points, limit, diagnose(points, limit), at)
    and not is_named(diagnose(points.without(at), limit), hole)
}

// The center at `at` isn't borne out, and without it another hole is out of line and none of this
// hole's centers is named.
pub spec fn shifts_blame(points: [Point], limit: Limit, at: Int, hole: Int) -> Bool {
  require 0 <= at < points.size

  again = diagnose(points.without(at), limit)
  not is_borne_out(points, limit, at)
    and not is_named(again, hole)
    and any other: Int { again.accuses(other) }
}

spec fn is_to_try(points: [Point], limit: Limit, whole: Diagnosis, at: Int) -> Bool {
  require 0 <= at < points.size

  is_named(whole, points[at].hole) and not is_borne_out(points, limit, at)
}

spec fn is_named(diagnosis: Diagnosis, hole: Int) -> Bool {
  match diagnosis {
    :aligned => false
    :doubtful(suspects) => any suspect in suspects { suspect.hole == hole }
    :misaligned(blamed) => any stray in blamed.strays { stray.hole == hole }
  }
}

// The hole has another center at the same depth, at a distance that rounds to the limit or less.
pub spec fn is_borne_out(points: [Point], limit: Limit, at: Int) -> Bool {
  require 0 <= at < points.size

  point = points[at]
  rounds_over = 1000 * limit.units + 500  // In nanometers.
  any other in points {
    dx = other.x.units - point.x.units
    dy = other.y.units - point.y.units
    other.line != point.line
      and other.hole == point.hole
      and other.position == point.position
      and dx * dx + dy * dy < rounds_over * rounds_over
  }
}

// Every trial is of a center to try, and if a hole is accused, every such center has one.
spec fn are_trials(trials: [Trial], points: [Point], limit: Limit, whole: Diagnosis) -> Bool {
  (every trial in trials {
    any at in 0..points.size {
      is_to_try(points, limit, whole, at) and is_trial(trial, points, limit, at)
    }
  })
    and if any hole: Int { whole.accuses(hole) } {
      every at in 0..points.size {
        if is_to_try(points, limit, whole, at) {
          any trial in trials { is_trial(trial, points, limit, at) }
        }
      }
    }
}

spec fn is_trial(trial: Trial, points: [Point], limit: Limit, at: Int) -> Bool {
  require 0 <= at < points.size

  trial.left_out == points[at] and trial.diagnosis == diagnose(points.without(at), limit)
}
