// Checks that a hole isn't called out of line on the word of one center, its own or another's.
part of alignment

// The ways in which one center can clear a hole, in the order that they're tried. A center that's
// borne out clears nothing.
pub type Way =
  // It's in a suspected hole, and without it none of this hole's centers would be suspected.
  | suspected_center
  // With some other x and y, or at another of the sheet's depths, it would put the row in line.
  | misread_center
  // It's in any other hole, and without it another hole would be blamed in place of this one.
  | remaining_center

// Each of the centers clears the hole by itself. They're in the sheet's order.
pub data Clearing { hole: Int, way: Way, centers: List<Point> }

// What the row looks like without one of its centers.
pub data Trial { left_out: Point, diagnosis: Diagnosis }

// Each way is only tried for the holes that the ways before it have left out of line.
fn clear_holes(
  points: [Point],
  limit: Limit,
  layout: Layout,
  diagnosis: Diagnosis,
  trials: [Trial],
) -> List<Clearing> {
  proved require diagnosis == diagnose(points, limit)
    and are_trials(trials, points, limit, diagnosis)
  claim are_first_clearings(result, points, limit, layout, diagnosis)

  accused = diagnosis.accused_holes()
  first = clear_by_suspected(accused, points, limit, diagnosis, trials)

  out_after_first = still_out(accused, first)
  second = clear_by_misread(out_after_first, points, limit, layout)

  out_after_second = still_out(out_after_first, second)
  third = clear_by_remaining(out_after_second, points, limit, diagnosis)
  first + second + third
}

fn still_out(holes: [Int], clearings: [Clearing]) -> List<Int> {
  claim every hole: Int {
    result.has(hole) == (holes.has(hole) and not is_cleared(hole, clearings))
  }

  holes.filter(hole => not clearings.any(clearing => clearing.hole == hole))
}

fn Diagnosis.accused_holes(self) -> List<Int> {
  claim every hole: Int { result.has(hole) == @accuses(hole) }

  :misaligned(blamed) = self else return []
  Set.of(blamed.strays.map(stray => stray.hole)).keys().filter(hole => @accuses(hole))
}

// The hole is out of line, unless a center clears it.
fn Diagnosis.accuses(self, hole: Int) -> Bool {
  self is :misaligned(blamed) and blamed.strays.filter(stray => stray.hole == hole).size > 1
}

// One of the hole's centers is out of line, or is to be measured again.
fn Diagnosis.names(self, hole: Int) -> Bool {
  match self {
    :aligned => false
    :doubtful(suspects) => suspects.any(suspect => suspect.hole == hole)
    :misaligned(blamed) => blamed.strays.any(stray => stray.hole == hole)
  }
}

// No center clears a hole that's out of line. A cleared hole is given the first way that clears it,
// and the centers that do.
pub spec fn is_checked(
  standing: Standing,
  points: [Point],
  limit: Limit,
  layout: Layout,
  hole: Int,
) -> Bool {
  match standing {
    :out_of_line(_) => every way: Way { not can_clear(way, points, limit, layout, hole) }
    :cleared(way, centers) => centers.size > 0
      and are_clearing(centers, way, points, limit, layout, hole)
      and is_first_to_clear(way, points, limit, layout, hole)
    :in_line | :doubtful(_) | :pulled_off_axis => true
  }
}

// The same, for every hole that's accused.
spec fn are_first_clearings(
  clearings: [Clearing],
  points: [Point],
  limit: Limit,
  layout: Layout,
  diagnosis: Diagnosis,
) -> Bool {
  (every one in clearings {
    one.centers.size > 0
      and are_clearing(one.centers, one.way, points, limit, layout, one.hole)
      and is_first_to_clear(one.way, points, limit, layout, one.hole)
  })
    and every hole: Int {
      if diagnosis.accuses(hole) and not is_cleared(hole, clearings) {
        every way: Way { not can_clear(way, points, limit, layout, hole) }
      }
    }
}

// They're for just those of the holes that this way clears.
spec fn are_clearings_by(
  way: Way,
  clearings: [Clearing],
  holes: [Int],
  points: [Point],
  limit: Limit,
  layout: Layout,
) -> Bool {
  (every one in clearings {
    one.way == way
      and holes.has(one.hole)
      and one.centers.size > 0
      and are_clearing(one.centers, way, points, limit, layout, one.hole)
  })
    and every hole in holes {
      is_cleared(hole, clearings) or not can_clear(way, points, limit, layout, hole)
    }
}

spec fn is_cleared(hole: Int, clearings: [Clearing]) -> Bool {
  any clearing in clearings { clearing.hole == hole }
}

spec fn is_first_to_clear(
  way: Way,
  points: [Point],
  limit: Limit,
  layout: Layout,
  hole: Int,
) -> Bool {
  every other: Way {
    Int(other) >= Int(way) or not can_clear(other, points, limit, layout, hole)
  }
}

spec fn can_clear(way: Way, points: [Point], limit: Limit, layout: Layout, hole: Int) -> Bool {
  opaque
  any at in 0..points.size { clears(way, points, limit, layout, at, hole) }
}

// They're exactly the centers that clear the hole in this way. The only slack is that a misread
// center may count if its best value misses the limit by a micrometer.
spec fn are_clearing(
  centers: [Point],
  way: Way,
  points: [Point],
  limit: Limit,
  layout: Layout,
  hole: Int,
) -> Bool {
  opaque
  (every at, point in points {
    if clears(way, points, limit, layout, at, hole) { centers.has(point) }
  })
    and every center in centers {
      any at, point in points {
        point == center
          and (clears(way, points, limit, layout, at, hole)
            or (way is :misread_center and may_nearly_be_misread(points, limit, at)))
      }
    }
}

spec fn clears(
  way: Way,
  points: [Point],
  limit: Limit,
  layout: Layout,
  at: Int,
  hole: Int,
) -> Bool {
  require 0 <= at < points.size

  whole = diagnose(points, limit)
  match way {
    :suspected_center => is_to_try(points, limit, whole, at)
      and not is_named(diagnose(points.without(at), limit), hole)
    :misread_center => may_be_misread(points, limit, layout, at)
    :remaining_center =>
      is_remaining(points, limit, whole, at) and tips_blame(points, limit, at, hole)
  }
}

spec fn is_named(diagnosis: Diagnosis, hole: Int) -> Bool {
  match diagnosis {
    :aligned => false
    :doubtful(suspects) => any suspect in suspects { suspect.hole == hole }
    :misaligned(blamed) => any stray in blamed.strays { stray.hole == hole }
  }
}

spec fn is_trial(trial: Trial, points: [Point], limit: Limit, at: Int) -> Bool {
  require 0 <= at < points.size

  trial.left_out == points[at] and trial.diagnosis == diagnose(points.without(at), limit)
}
