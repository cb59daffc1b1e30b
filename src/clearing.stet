// Checks that a hole isn't called out of line on the word of one center, its own or another's.
part of alignment

// What the row looks like without one of its centers.
pub data Trial { left_out: Point, diagnosis: Diagnosis }

// The hole is out of line, unless a center clears it.
fn Diagnosis.accuses(self, hole: Int) -> Bool {
  self is :misaligned(blamed) and blamed.strays.filter(stray => stray.hole == hole).size > 1
}

// One of the hole's centers is out of line, or is to be measured again.
fn Diagnosis.names(self, hole: Int) -> Bool {
  match self {
    :aligned => false
    :doubtful(suspects) => suspects.any(suspect => suspect.hole == hole)
    :misaligned(blamed) => blamed.strays.any(stray => stray.hole == hole)
  }
}

// No center clears a hole that's out of line, and a cleared hole is given exactly those that do.
// Other values for a center count only if leaving out a suspected one doesn't clear the hole, and
// the remaining centers only if neither does.
pub spec fn is_checked(
  standing: Standing,
  points: [Point],
  limit: Limit,
  layout: Layout,
  hole: Int,
) -> Bool {
  match standing {
    :out_of_line(_) => every at in 0..points.size {
      not clears(points, limit, at, hole)
        and not may_be_misread(points, limit, layout, at)
        and not tips_blame(points, limit, at, hole)
    }
    :cleared_if_misread(centers) => centers.size > 0
      and are_misread(centers, points, limit, layout, points.size)
      and every at in 0..points.size { not clears(points, limit, at, hole) }
    :cleared_by(centers) => centers.size > 0
      and if any at in 0..points.size { clears(points, limit, at, hole) } {
        (every at, point in points {
          if clears(points, limit, at, hole) { centers.has(point) }
        })
          and every center in centers {
            any at, point in points { point == center and clears(points, limit, at, hole) }
          }
      } else {
        (every at, point in points {
          not may_be_misread(points, limit, layout, at)
            and if tips_blame(points, limit, at, hole) { centers.has(point) }
        })
          and every center in centers {
            any at, point in points { point == center and tips_blame(points, limit, at, hole) }
          }
      }
    :in_line | :doubtful(_) | :unsettled => true
  }
}

// The center at `at` is one to try, and without it none of this hole's centers would be named.
spec fn clears(points: [Point], limit: Limit, at: Int, hole: Int) -> Bool {
  require 0 <= at < points.size

  is_to_try(points, limit, diagnose(points, limit), at)
    and not is_named(diagnose(points.without(at), limit), hole)
}

// The center at `at` isn't borne out, and without it another hole is out of line and none of this
// hole's centers is named.
pub spec fn tips_blame(points: [Point], limit: Limit, at: Int, hole: Int) -> Bool {
  require 0 <= at < points.size

  again = diagnose(points.without(at), limit)
  not is_borne_out(points, limit, at)
    and not is_named(again, hole)
    and any other: Int { again.accuses(other) }
}

spec fn is_named(diagnosis: Diagnosis, hole: Int) -> Bool {
  match diagnosis {
    :aligned => false
    :doubtful(suspects) => any suspect in suspects { suspect.hole == hole }
    :misaligned(blamed) => any stray in blamed.strays { stray.hole == hole }
  }
}

spec fn is_trial(trial: Trial, points: [Point], limit: Limit, at: Int) -> Bool {
  require 0 <= at < points.size

  trial.left_out == points[at] and trial.diagnosis == diagnose(points.without(at), limit)
}
