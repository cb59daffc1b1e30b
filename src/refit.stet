// Shows how much a hole's distance from the axis rests on any one center, its own or another's.
part of alignment

// `strays` are the hole's centers that are too far from the axis once this line is left out of it.
pub data Refit { line: Int, strays: List<Offset> }

// Leaves out each of the hole's own centers that isn't borne out, in the sheet's order. There are
// none unless the hole is out of line.
pub fn Alignment.own_refits(self, points: [Point], hole: Int, standing: Standing) -> List<Refit> {
  claim @are_own_refits(result, points, hole, standing)

  :misaligned(blamed) = @diagnosis else return []
  if standing is not :out_of_line(_) { return [] }

  @trials
    .filter(trial => trial.left_out.hole == hole)
    .map(trial => own_refit(points, @limit, blamed, trial))
}

// The center may have been dragging the axis, or have decided which holes it's fitted to.
fn own_refit(points: [Point], limit: Limit, blamed: Blame, trial: Trial) -> Refit {
  claim is_own_refit(result, points, limit, blamed, trial)

  // A row that's no longer misaligned has no reference holes of its own.
  reference = if trial.diagnosis is :misaligned(again) { again.reference } else { blamed.reference }
  others = points.filter(point => point != trial.left_out)
  fitted = axis.fit(others.filter(point => reference.has(point.hole)))
  strays = strays_from(fitted, others.filter(point => point.hole == trial.left_out.hole), limit)
  Refit { line: trial.left_out.line, strays }
}

// Does the same for each center of the other holes that it's measured from.
pub fn Alignment.other_refits(self, points: [Point], hole: Int, standing: Standing) -> List<Refit> {
  claim @are_other_refits(result, points, hole, standing)

  :misaligned(blamed) = @diagnosis else return []
  if standing is not :out_of_line(_) { return [] }

  var refits = List<Refit>()
  for at, point in points {
    invariant are_refits_before(at, refits, points, @limit, blamed, hole)

    if point.hole != hole
        and blamed.reference.has(point.hole)
        and not has_agreeing_repeat(point, points, @limit) {
      refits.push(other_refit(points, @limit, blamed, hole, at))
    }
  }

  refits
}

fn other_refit(points: [Point], limit: Limit, blamed: Blame, hole: Int, at: Int) -> Refit {
  require 0 <= at < points.size
  claim is_other_refit(result, points, limit, blamed, hole, at)

  var others = copy points
  left_out = others.remove(at)
  fitted = axis.fit(others.filter(point => blamed.reference.has(point.hole)))
  strays = strays_from(fitted, points.filter(point => point.hole == hole), limit)
  Refit { line: left_out.line, strays }
}

// There's one for each trial that leaves out one of the hole's centers.
pub spec fn Alignment.are_own_refits(
  self,
  refits: [Refit],
  points: [Point],
  hole: Int,
  standing: Standing,
) -> Bool {
  opaque
  if @diagnosis is :misaligned(blamed) and standing is :out_of_line(_) {
    own = @trials.filter(trial => trial.left_out.hole == hole)
    refits.size == own.size
      and every at, trial in own { is_own_refit(refits[at], points, @limit, blamed, trial) }
  } else {
    refits.size == 0
  }
}

spec fn is_own_refit(
  one: Refit,
  points: [Point],
  limit: Limit,
  blamed: Blame,
  trial: Trial,
) -> Bool {
  opaque
  others = points.filter(point => point != trial.left_out)
  reference = if trial.diagnosis is :misaligned(again) { again.reference } else { blamed.reference }
  line = axis.best_line(others.filter(point => reference.has(point.hole)))
  one.line == trial.left_out.line
    and are_strays(
      one.strays,
      line,
      others.filter(point => point.hole == trial.left_out.hole),
      limit,
    )
}

pub spec fn Alignment.are_other_refits(
  self,
  refits: [Refit],
  points: [Point],
  hole: Int,
  standing: Standing,
) -> Bool {
  opaque
  if @diagnosis is :misaligned(blamed) and standing is :out_of_line(_) {
    are_refits_before(points.size, refits, points, @limit, blamed, hole)
  } else {
    refits.size == 0
  }
}

// There's one for each center before `end` that the hole is measured from, and no others.
spec fn are_refits_before(
  end: Int,
  refits: [Refit],
  points: [Point],
  limit: Limit,
  blamed: Blame,
  hole: Int,
) -> Bool {
  require end <= points.size

  (every one in refits {
    any at in 0..end {
      is_relied_on(points, limit, blamed, hole, at)
        and is_other_refit(one, points, limit, blamed, hole, at)
    }
  })
    and every at in 0..end {
      if is_relied_on(points, limit, blamed, hole, at) {
        any one in refits { is_other_refit(one, points, limit, blamed, hole, at) }
      }
    }
}

// It's another hole's center, it's in the axis that this hole is measured from, and it stands
// alone.
spec fn is_relied_on(points: [Point], limit: Limit, blamed: Blame, hole: Int, at: Int) -> Bool {
  require 0 <= at < points.size

  points[at].hole != hole
    and blamed.reference.has(points[at].hole)
    and not is_borne_out(points, limit, at)
}

spec fn is_other_refit(
  one: Refit,
  points: [Point],
  limit: Limit,
  blamed: Blame,
  hole: Int,
  at: Int,
) -> Bool {
  opaque

  require 0 <= at < points.size

  line = axis.best_line(points.without(at).filter(point => blamed.reference.has(point.hole)))
  one.line == points[at].line
    and are_strays(one.strays, line, points.filter(point => point.hole == hole), limit)
}
