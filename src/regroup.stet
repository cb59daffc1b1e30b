// Looks for more holes that line up than were left by setting one aside at a time. Neighbors that
// are displaced together hold the axis between them, so sound holes can be the first to go.
part of alignment

// Returns the centers of the largest group that's found, and the least scattered of its size. It's
// `narrowed` unless another is better. Trying every group would take too long, so each hole that
// was set aside is paired with each other hole, and gathers those that are on the axis of the two.
fn regroup(points: [Point], narrowed: [Point], limit: Limit) -> List<Point> {
  claim is_regrouped(result, points, narrowed, limit)

  var best = copy narrowed
  set_aside = holes_of(points.filter(point => not narrowed.has(point)))

  // Every hole was tried as the first to go, so if one was enough, it's the best.
  if set_aside.size < 2 { return best }

  for hole in set_aside {
    for partner in holes_of(points) {
      if partner == hole { continue }
      group = gathered_by(hole, partner, points, limit)
      if is_better_group(group, best, limit) { best = group }
    }
  }

  best
}

// Returns the centers of every hole that's wholly within the limit of these two holes' axis.
fn gathered_by(a: Int, b: Int, points: [Point], limit: Limit) -> List<Point> {
  claim are_whole_holes(result, points)

  pair = axis.fit(points.filter(point => point.hole == a or point.hole == b))
  var off = Set<Int>()
  for point in points {
    if not off.has(point.hole) and is_beyond(pair.offset(point), limit) { off.add(point.hole) }
  }

  points.filter(point => not off.has(point.hole))
}

// Any two holes nearly line up, so it takes three to make a group.
fn is_better_group(group: [Point], best: [Point], limit: Limit) -> Bool {
  claim if result {
    is_straight(group, limit) and hole_count(group) >= max(3, hole_count(best))
  }

  size = holes_of(group).size
  size_to_beat = holes_of(best).size
  size >= max(3, size_to_beat)
    and lines_up(group, limit)
    and (size > size_to_beat or scatter(group) < scatter(best))
}

fn scatter(points: [Point]) -> i128 {
  fitted = axis.fit(points)
  points.map(point => fitted.offset(point).distance).sum(distance => distance * distance)
}

// Other holes take the place of those that were left only if more than one was set aside, they line
// up, and there are at least as many.
spec fn is_regrouped(kept: [Point], points: [Point], narrowed: [Point], limit: Limit) -> Bool {
  opaque
  kept == narrowed
    or (lacks_two_holes(narrowed, points)
      and are_whole_holes(kept, points)
      and is_straight(kept, limit)
      and hole_count(kept) >= max(3, hole_count(narrowed)))
}

spec fn lacks_two_holes(kept: [Point], points: [Point]) -> Bool {
  any a in points {
    any b in points { a.hole != b.hole and not kept.has(a) and not kept.has(b) }
  }
}

// They're centers of the row, and none of their holes has had one left out.
spec fn are_whole_holes(kept: [Point], points: [Point]) -> Bool {
  opaque
  every member in kept {
    points.has(member) and every point in points {
      if point.hole == member.hole { kept.has(point) }
    }
  }
}

spec fn hole_count(points: [Point]) -> Int { SpecSet.of(points.map(point => point.hole)).size() }
