// Holds back the advice on cutting a hole until the other holes' centers are settled.
part of remedy

// Returns the advice that's printed for each hole, or none if it doesn't fail.
pub fn advise_row(inspected: Inspection) -> List<Remedy?> {
  spec row = inspected.holes
  spec limit = inspected.alignment.limit
  claim result.size == row.size

  // Nothing is said of a hole's metal while one of its temperatures is in doubt.
  claim every hole, advice in result {
    are_sizes_known(row[hole]) or advice is none | some(:measure_first)
  }

  // An oversize hole never waits.
  claim every hole, advice in result {
    (advice is some(:oversize)) == (are_sizes_known(row[hole]) and is_oversize(row[hole]))
  }

  // A hole isn't recut while one of its readings is missing or in doubt.
  claim every hole, advice in result {
    if advice is some(:recut(_)) { is_ready_to_recut(row[hole]) }
  }

  // No metal is cut, or welded for being off the axis, while any hole has a center in doubt. Nor
  // does that rest on any one center of another hole.
  claim every hole, advice in result {
    if advice is some(remedy) and remedy is :recut(_) | :too_far_off(_) {
      (every other in row {
        other.standing is :in_line | :out_of_line(_) | :pulled_off_axis
      }) and is_unreversed(remedy, row[hole])
    }
  }

  // No metal is cut while any hole asks for a center, or welded for being off the axis while
  // another does.
  claim if inspected.points() returns points {
    every hole, advice in result {
      every other, findings in row {
        if advice is some(:recut(_)) or (advice is some(:too_far_off(_)) and other != hole) {
          not is_awaited(findings, result[other], points, limit)
        }
      }
    }
  }

  // Each hole that fails has its draft, unless that's about a cut and another hole is awaited.
  claim if inspected.points() returns points {
    every hole, findings in row {
      if findings.verdict() is not :failed {
        result[hole] is none
      } else if draft_advice(findings, row) returns draft {
        others = awaited_holes(row, result, points, limit).filter(other => other != hole)
        if draft.is_about_a_cut() and others.size > 0 {
          result[hole] is some(:wait_for(names))
            and names == others.map(other => row[other].hole.name)
        } else {
          result[hole] == draft
        }
      }
    }
  }

  holes = inspected.holes
  drafts = holes.map(findings => draft_if_failed(findings, holes))
  centers = inspected.points()
  var awaited = List<Int>()
  for hole, findings in holes {
    invariant awaited == awaited_holes(holes[..hole], drafts, centers, limit)

    if asks_for_center(findings, drafts[hole], centers, inspected.alignment.limit) {
      awaited.push(hole)
    }
  }

  held = List.filled_by(holes.size, hole => held_back(drafts[hole], hole, awaited, holes))
  proof same_holes_are_awaited(holes, drafts, held, centers, limit)
  held
}

fn draft_if_failed(findings: Findings, row: [Findings]) -> Remedy? {
  if findings.verdict() is :failed { draft_advice(findings, row) } else { none }
}

// Advice about a cut asks for no reading, so holding it back doesn't change which holes are
// awaited.
fn held_back(draft: Remedy?, hole: Int, awaited: [Int], row: [Findings]) -> Remedy? {
  remedy = try draft
  others = awaited.filter(other => other != hole)
  if others.is_empty() or not remedy.is_about_a_cut() { return remedy }
  Remedy.wait_for(others.map(other => row[other].hole.name))
}

fn asks_for_center(findings: Findings, advice: Remedy?, points: [Point], limit: Limit) -> Bool {
  claim result == is_awaited(findings, advice, points, limit)

  findings.standing.has_center_in_doubt()
    or findings.gaps.any(gap => gap is :center_near(_))
    or match advice {
      some(:needs_centers(_)) => true
      some(:enough_metal_without(lines) | :too_little_metal_without(lines)) =>
        lines.any(line => alignment.is_lone_center(line, points, limit))
      else => false
    }
}

// What the advice means for a hole that has been examined, in terms of its readings alone.
pub proof fn advice_follows_the_readings(inspected: Inspection, hole: Int) {
  require 0 <= hole < inspected.holes.size, inspection.is_examined(inspected.holes[hole])

  spec findings = inspected.holes[hole]
  spec limits = findings.hole.limits
  spec readings = findings.readings

  // It's called oversize exactly when two of its diameters are over the max, and no temperature is
  // in doubt.
  claim if advise_row(inspected) returns advice {
    (advice[hole] is some(:oversize))
      == (are_sizes_known(findings) and any i, a in readings {
        any j, b in readings { i != j and a.size > limits.max and b.size > limits.max }
      })
  }

  // It isn't recut until it's fully measured, and no fault rests on one diameter.
  claim if advise_row(inspected) returns advice {
    if advice[hole] is some(:recut(_)) {
      coverage.is_fully_measured(findings.hole, findings.mistyped) and every check: Check {
        sizes.meets(check, limits, readings) or sizes.is_confirmed(check, limits, readings)
      }
    }
  }

  sizes.oversize_takes_two(limits, readings)
}

spec fn awaited_holes(row: [Findings], advice: [Remedy?], points: [Point], limit: Limit) -> [Int] {
  require row.size <= advice.size
  claim every hole: Int {
    result.has(hole)
      == (0 <= hole < row.size and is_awaited(row[hole], advice[hole], points, limit))
  }

  last = row.last() else return []
  hole = row.size - 1
  before = awaited_holes(row[..hole], advice, points, limit)
  if is_awaited(last, advice[hole], points, limit) { before + [hole] } else { before }
}

proof fn same_holes_are_awaited(
  row: [Findings],
  a: [Remedy?],
  b: [Remedy?],
  points: [Point],
  limit: Limit,
) {
  require row.size <= a.size, row.size <= b.size
  require every hole, findings in row {
    is_awaited(findings, a[hole], points, limit) == is_awaited(findings, b[hole], points, limit)
  }

  claim awaited_holes(row, a, points, limit) == awaited_holes(row, b, points, limit)

  if row.size > 0 {
    same_holes_are_awaited(row[..row.size - 1], a, b, points, limit)
  }
}

// The hole has a center in doubt or missing, or its metal rests on one that isn't borne out.
spec fn is_awaited(findings: Findings, advice: Remedy?, points: [Point], limit: Limit) -> Bool {
  findings.standing is not :in_line | :out_of_line(_) | :pulled_off_axis
    or (any gap in findings.gaps { gap is :center_near(_) })
    or advice is some(:needs_centers(_))
    or (advice is some(:enough_metal_without(lines) | :too_little_metal_without(lines))
      and any at, point in points {
        lines.has(point.line) and not alignment.is_borne_out(points, limit, at)
      })
}
