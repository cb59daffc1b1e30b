// Decides whether the centers share one axis, and if they don't, what's to blame.
part blame, regroup, repeats, refit
part clearing, clearing_by_suspected, clearing_by_misread, clearing_by_remaining
part shift_proof, standing_proof

import ./axis { Axis, Line, Offset, Point, Span }
import ./placing { Layout }
import ./sheet { Center, Hole }
import ./units { Limit }

// `offsets` are from the common axis, which is fitted to every center. Only these let a hole pass.
// The other fits, which leave something out, serve to explain why one didn't.
pub data Alignment {
  limit: Limit,
  layout: Layout,
  offsets: List<Offset>,
  diagnosis: Diagnosis,
  trials: List<Trial>,  // These leave out the centers of the suspected holes.
  clearings: List<Clearing>,
}

pub type Diagnosis =
  | aligned
  // The rest would line up without any one of these centers. Each is measured from the rest's axis.
  | doubtful(suspects: List<Offset>)
  | misaligned(Blame)

pub fn points_of(holes: [Hole]) -> List<Point> {
  claim result == every_center(holes)

  var points = List<Point>()
  for index, hole in holes {
    points.append(hole.centers.map(center => point_of(index, hole, center)))
  }

  points
}

pub spec fn every_center(holes: [Hole]) -> [Point] {
  claim every index, hole in holes {
    every center in hole.centers { result.has(point_of(index, hole, center)) }
  }

  claim every point in result { 0 <= point.hole < holes.size }

  last = holes.last() else return []
  index = holes.size - 1
  every_center(holes[..index]) + last.centers.map(center => point_of(index, last, center))
}

pub proof fn points_ignore_diameters(a: [Hole], b: [Hole]) {
  require a.size == b.size
  require every index, hole in a { b[index] == Hole { ..hole, diameters: b[index].diameters } }
  claim every_center(a) == every_center(b)

  if a.size > 0 { points_ignore_diameters(a[..a.size - 1], b[..b.size - 1]) }
}

pub fn point_of(index: Int, hole: Hole, center: Center) -> Point {
  claim result.hole == index and result.line == center.line
  claim result.position.units == hole.position.units + center.depth.units
  claim result.x == center.x and result.y == center.y

  position = hole.position + center.depth
  Point { hole: index, line: center.line, position, x: center.x, y: center.y }
}

// The exact fit doesn't need this. It's here so that nothing after it, however it's changed, can
// depend on where the crew's reference line was.
pub fn from_first(points: [Point]) -> List<Point> {
  claim if points.first() is some(origin) {
    are_shifted_points(result, points, origin.x.units, origin.y.units)
  } else {
    result.is_empty()
  }

  first = points.first() else return []
  points.map(point => Point { ..point, x: point.x - first.x, y: point.y - first.y })
}

pub fn judge(points: [Point], limit: Limit, layout: Layout) -> Alignment {
  claim result.limit == limit and result.layout == layout and is_judged(result, from_first(points))
  claim any line: Line { is_common_axis(line, points, result) }

  relative = from_first(points)
  judged = judge_relative(relative, limit, layout)
  spec dx = points.first()?.x.units else 0
  spec dy = points.first()?.y.units else 0
  proof axis_shifts_too(axis.best_line(relative), relative, points, dx, dy, judged)
  judged
}

// It's the line of least squares through these centers, and the offsets are measured from it.
pub spec fn is_common_axis(line: Line, points: [Point], alignment: Alignment) -> Bool {
  line.divisor > 0
    and line.is_least_squares(points)
    and alignment.offsets.size == points.size
    and every at, point in points { line.measures(point, alignment.offsets[at]) }
}

pub spec fn is_on_axis(line: Line, hole: Hole, index: Int, limit: Limit) -> Bool {
  every center in hole.centers { line.is_within(point_of(index, hole, center), limit.units) }
}

pub spec fn is_judged(alignment: Alignment, points: [Point]) -> Bool {
  is_common_axis(axis.best_line(points), points, alignment)
    and is_diagnosed(alignment.diagnosis, points, alignment.limit)
    and alignment.diagnosis == diagnose(points, alignment.limit)
    and are_trials(alignment.trials, points, alignment.limit, alignment.diagnosis)
    and are_first_clearings(
      alignment.clearings, points, alignment.limit, alignment.layout, alignment.diagnosis,
    )
}

// A row is called misaligned only if it's still out whichever one center is left out.
spec fn is_diagnosed(diagnosis: Diagnosis, points: [Point], limit: Limit) -> Bool {
  match diagnosis {
    :aligned => is_straight(points, limit)
    :doubtful(suspects) =>
      not is_straight(points, limit) and suspects.size > 0 and are_suspects(suspects, points, limit)
    :misaligned(blamed) => not is_straight(points, limit)
      and is_blamed(blamed, points, limit)
      and every at in 0..points.size { not is_straight(points.without(at), limit) }
  }
}

// They're the centers without which the row lines up. If some of those stand apart from the rest,
// they're just those.
spec fn are_suspects(suspects: [Offset], points: [Point], limit: Limit) -> Bool {
  opaque
  (every suspect in suspects {
    any at in 0..points.size {
      is_suspect(points, limit, at) and is_from_rest(suspect, points, at)
    }
  })
    and every at in 0..points.size {
      if is_suspect(points, limit, at) {
        any suspect in suspects { is_from_rest(suspect, points, at) }
      }
    }
}

spec fn is_suspect(points: [Point], limit: Limit, at: Int) -> Bool {
  require 0 <= at < points.size

  is_straight(points.without(at), limit)
    and (stands_apart(points, limit, at) or every other in 0..points.size {
      not (is_straight(points.without(other), limit) and stands_apart(points, limit, other))
    })
}

spec fn stands_apart(points: [Point], limit: Limit, at: Int) -> Bool {
  require 0 <= at < points.size

  axis.best_line(points.without(at)).distance(points[at]) > limit.units
}

// It's the offset of the center at `at` from the axis of all the others.
spec fn is_from_rest(offset: Offset, points: [Point], at: Int) -> Bool {
  require 0 <= at < points.size

  axis.best_line(points.without(at)).measures(points[at], offset)
}

pub spec fn is_straight(points: [Point], limit: Limit) -> Bool {
  every point in points { axis.best_line(points).distance(point) <= limit.units }
}

fn judge_relative(points: [Point], limit: Limit, layout: Layout) -> Alignment {
  claim result.limit == limit and result.layout == layout and is_judged(result, points)

  common = axis.fit(points)
  diagnosis = diagnose(points, limit)
  trials = try_suspected(points, limit, diagnosis)
  Alignment {
    limit,
    layout,
    offsets: points.map(point => common.offset(point)),
    diagnosis,
    trials,
    clearings: clear_holes(points, limit, layout, diagnosis, trials),
  }
}

fn diagnose(points: [Point], limit: Limit) -> Diagnosis {
  claim is_diagnosed(result, points, limit)

  if lines_up(points, limit) { return :aligned }

  suspects = find_suspects(points, limit)
  if suspects.is_empty() { return :misaligned(blame(points, limit)) }

  // When the row is only just out, leaving out a sound center can tip the fit too. Such a center is
  // worth measuring again only if none stands apart from the rest.
  apart = suspects.filter(suspect => is_beyond(suspect, limit))
  prove every at in 0..points.size {
    every suspect in suspects {
      if is_from_rest(suspect, points, at) { apart.has(suspect) == stands_apart(points, limit, at) }
    }
  }

  :doubtful(if apart.is_empty() { suspects } else { apart })
}

pub fn is_beyond(offset: Offset, limit: Limit) -> Bool { offset.distance > limit.units }

fn lines_up(points: [Point], limit: Limit) -> Bool {
  claim result == is_straight(points, limit)

  fitted = axis.fit(points)
  points.all(point => not is_beyond(fitted.offset(point), limit))
}

// Returns the place of the center that's furthest from the common axis.
fn find_furthest(points: [Point]) -> Int? {
  claim if result is some(at) { 0 <= at < points.size } else { points.is_empty() }

  common = axis.fit(points)
  points.find_max_by(point => common.offset(point).distance)
}

fn find_suspects(points: [Point], limit: Limit) -> List<Offset> {
  claim are_found(result, points, limit, points.size)

  furthest = find_furthest(points) else return []

  var suspects = List<Offset>()
  for at, point in points {
    invariant are_found(suspects, points, limit, at)

    var others = copy points
    _ = others.remove(at)
    rest = axis.fit(others)

    // The furthest center is nearly always still out, which saves measuring the others.
    if at != furthest and is_beyond(rest.offset(points[furthest]), limit) { continue }
    if lines_up(others, limit) { suspects.push(rest.offset(point)) }
  }

  suspects
}

// Of the centers before `end`, they're exactly those without which the row lines up.
spec fn are_found(suspects: [Offset], points: [Point], limit: Limit, end: Int) -> Bool {
  require end <= points.size

  (every suspect in suspects {
    any at in 0..end {
      is_straight(points.without(at), limit) and is_from_rest(suspect, points, at)
    }
  })
    and every at in 0..end {
      if is_straight(points.without(at), limit) {
        any suspect in suspects { is_from_rest(suspect, points, at) }
      }
    }
}

pub type Standing =
  | in_line
  | doubtful(List<Offset>)
  | out_of_line(List<Offset>)
  // It looks out of line, but any one of these centers clears it. They may be other holes'.
  | cleared(way: Way, centers: List<Point>)
  // It's too far from the common axis, but it's another hole's centers that pull the axis away.
  | pulled_off_axis

// The report lists a center under this hole, to be measured again.
pub fn Standing.has_center_in_doubt(self) -> Bool {
  claim result == (self is not :in_line | :out_of_line(_) | :pulled_off_axis)

  self is :doubtful(_) | :cleared(_, _)
}

pub fn Alignment.standing(self, hole: Int) -> Standing {
  claim @supports(result, hole)

  match @diagnosis {
    :aligned => {}
    :doubtful(suspects) => {
      own = suspects.filter(suspect => suspect.hole == hole)
      if not own.is_empty() { return :doubtful(own) }
    }
    :misaligned(blamed) => {
      own = blamed.strays.filter(stray => stray.hole == hole)
      if own.size == 1 { return :doubtful(own) }
      if own.size > 1 {
        clearing = @clearings.first_where(one => one.hole == hole) else return :out_of_line(own)
        return :cleared(clearing.way, clearing.centers)
      }
    }
  }

  is_off = @offsets.any(offset => offset.hole == hole and is_beyond(offset, @limit))
  if is_off { :pulled_off_axis } else { :in_line }
}

// A hole is in line exactly when all its centers are near the common axis and none is named, so no
// clearing can make or stop a pass. It's out of line only in a misaligned row, on the word of at
// least two centers, and if nothing clears it.
pub spec fn Alignment.supports(self, standing: Standing, hole: Int) -> Bool {
  is_near = every offset in @offsets {
    if offset.hole == hole { offset.distance <= @limit.units }
  }

  (standing is :in_line) == (is_near and not is_named(@diagnosis, hole))
    and (standing is :out_of_line(_) | :cleared(_, _))
      == (@diagnosis is :misaligned(_) and named_centers(@diagnosis, hole).size >= 2)
    and match standing {
      :in_line => true
      :out_of_line(strays) => @diagnosis is :misaligned(_)
        and strays == named_centers(@diagnosis, hole)
        and strays.size >= 2
        and not is_cleared(hole, @clearings)
      :cleared(way, centers) => any one in @clearings {
        one.hole == hole and one.way == way and one.centers == centers
      }
      :doubtful(suspects) =>
        is_named(@diagnosis, hole) and suspects == named_centers(@diagnosis, hole)
      :pulled_off_axis => not is_near and not is_named(@diagnosis, hole)
    }
}

spec fn named_centers(diagnosis: Diagnosis, hole: Int) -> [Offset] {
  match diagnosis {
    :aligned => []
    :doubtful(suspects) => suspects.filter(suspect => suspect.hole == hole)
    :misaligned(blamed) => blamed.strays.filter(stray => stray.hole == hole)
  }
}
