// Proves what a hole's standing means for the crew, from the claims on how a row is judged.
part of alignment

pub proof fn in_line_is_on_axis(line: Line, holes: [Hole], index: Int, judged: Alignment) {
  require 0 <= index < holes.size
  require is_common_axis(line, every_center(holes), judged), judged.supports(:in_line, index)
  claim is_on_axis(line, holes[index], index, judged.limit)

  prove every point in every_center(holes) {
    if point.hole == index { line.is_within(point, judged.limit.units) }
  } by {
    axis.rounding_decides(line, point, judged.limit.units)
  }
}

pub proof fn standing_is_checked(
  judged: Alignment,
  points: [Point],
  standing: Standing,
  hole: Int,
) {
  require is_judged(judged, points), judged.supports(standing, hole)
  claim is_checked(standing, points, judged.limit, judged.layout, hole)
}

// A center that tips the blame clears the hole, whether or not its own hole is suspected.
pub proof fn nothing_tips_the_blame(
  standing: Standing,
  points: [Point],
  limit: Limit,
  layout: Layout,
  hole: Int,
) {
  require is_checked(standing, points, limit, layout, hole)
  claim every at in 0..points.size {
    if standing is :out_of_line(_) { not tips_blame(points, limit, at, hole) }
  }
}

pub proof fn a_hole_is_suspected(judged: Alignment, points: [Point], count: Int) {
  require is_judged(judged, points), every point in points { 0 <= point.hole < count }
  claim is_straight(points, judged.limit)
    or any index in 0..count { is_named(judged.diagnosis, index) }

  if judged.diagnosis is :misaligned(blamed) {
    someone_is_blamed(blamed, points, judged.limit)
    prove 0 <= blamed.strays[0].hole < count and is_named(judged.diagnosis, blamed.strays[0].hole)
  }

  if judged.diagnosis is :doubtful(suspects) {
    prove 0 <= suspects[0].hole < count and is_named(judged.diagnosis, suspects[0].hole)
  }
}

pub proof fn only_the_culprit_is_out(
  judged: Alignment,
  points: [Point],
  culprit: Int,
  hole: Int,
  standing: Standing,
) {
  require is_judged(judged, points), judged.supports(standing, hole)
  claim if is_lone_culprit(culprit, points, judged.limit) and standing is :out_of_line(_) {
    hole == culprit
  }

  if is_lone_culprit(culprit, points, judged.limit) and judged.diagnosis is :misaligned(blamed) {
    culprit_is_blamed_alone(culprit, blamed, points, judged.limit)
  }
}

proof fn culprit_keeps_the_blame(hole: Int, diagnosis: Diagnosis, points: [Point], limit: Limit) {
  require is_diagnosed(diagnosis, points, limit), is_lone_culprit(hole, points, limit)
  claim not diagnosis.blames_another(hole)

  if diagnosis is :misaligned(blamed) { culprit_is_blamed_alone(hole, blamed, points, limit) }
}

proof fn culprit_is_blamed_alone(hole: Int, blamed: Blame, points: [Point], limit: Limit) {
  require is_blamed(blamed, points, limit), is_lone_culprit(hole, points, limit)
  claim every stray in blamed.strays { stray.hole == hole }

  rest = without_hole(points, hole)

  // It's the first to be set aside, and then the rest line up.
  prove every point in points {
    if is_worst(point.hole, points, limit) { point.hole == hole }
  }

  prove every kept: List<Point> {
    if narrows_to(points, kept, limit) { kept == rest }
  }

  prove every kept: List<Point> {
    if is_regrouped(kept, points, rest, limit) { kept == rest }
  }

  prove are_strays(blamed.strays, axis.best_line(rest), points, limit)
}

proof fn someone_is_blamed(blamed: Blame, points: [Point], limit: Limit) {
  require is_blamed(blamed, points, limit), not is_straight(points, limit)
  claim blamed.strays.size > 0
  claim every stray in blamed.strays {
    any point in points { point.hole == stray.hole }
  }
}
