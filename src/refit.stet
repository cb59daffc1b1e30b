// Shows how much a hole's distance from the reference holes' axis rests on each of their centers.
part of alignment

// `strays` are the hole's centers that are too far from the axis once this line is left out of it.
pub data Refit { line: Int, strays: List<Offset> }

// Returns them in the sheet's order. There are none unless the hole is out of line.
pub fn Alignment.refits(self, points: [Point], hole: Int, standing: Standing) -> List<Refit> {
  claim @are_refits(result, points, hole, standing)

  :misaligned(blamed) = @diagnosis else return []
  if standing is not :out_of_line(_) { return [] }

  var refits = List<Refit>()
  for at, point in points {
    invariant are_refits_before(at, refits, points, @limit, blamed, hole)

    if point.hole != hole
        and blamed.reference.has(point.hole)
        and not has_agreeing_repeat(point, points, @limit) {
      refits.push(refit(points, @limit, blamed, hole, at))
    }
  }

  refits
}

fn refit(points: [Point], limit: Limit, blamed: Blame, hole: Int, at: Int) -> Refit {
  require 0 <= at < points.size
  claim is_refit(result, points, limit, blamed, hole, at)

  var others = copy points
  left_out = others.remove(at)
  fitted = axis.fit(others.filter(point => blamed.reference.has(point.hole)))
  strays = strays_from(fitted, points.filter(point => point.hole == hole), limit)
  Refit { line: left_out.line, strays }
}

pub spec fn Alignment.are_refits(
  self,
  refits: [Refit],
  points: [Point],
  hole: Int,
  standing: Standing,
) -> Bool {
  opaque
  if @diagnosis is :misaligned(blamed) and standing is :out_of_line(_) {
    are_refits_before(points.size, refits, points, @limit, blamed, hole)
  } else {
    refits.size == 0
  }
}

// There's one for each center before `end` that the hole is measured from, and no others.
spec fn are_refits_before(
  end: Int,
  refits: [Refit],
  points: [Point],
  limit: Limit,
  blamed: Blame,
  hole: Int,
) -> Bool {
  require end <= points.size

  (every one in refits {
    any at in 0..end {
      is_relied_on(points, limit, blamed, hole, at)
        and is_refit(one, points, limit, blamed, hole, at)
    }
  })
    and every at in 0..end {
      if is_relied_on(points, limit, blamed, hole, at) {
        any one in refits { is_refit(one, points, limit, blamed, hole, at) }
      }
    }
}

// It's another hole's center, it's in the axis that this hole is measured from, and it stands
// alone.
spec fn is_relied_on(points: [Point], limit: Limit, blamed: Blame, hole: Int, at: Int) -> Bool {
  require 0 <= at < points.size

  points[at].hole != hole
    and blamed.reference.has(points[at].hole)
    and not is_borne_out(points, limit, at)
}

spec fn is_refit(
  one: Refit,
  points: [Point],
  limit: Limit,
  blamed: Blame,
  hole: Int,
  at: Int,
) -> Bool {
  opaque

  require 0 <= at < points.size

  line = axis.best_line(points.without(at).filter(point => blamed.reference.has(point.hole)))
  one.line == points[at].line
    and are_strays(one.strays, line, points.filter(point => point.hole == hole), limit)
}
