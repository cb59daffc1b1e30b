// Holds back the advice on cutting a hole until the other holes' centers are settled.
part of remedy

// Returns the advice for each hole, or none if it doesn't fail.
pub fn advise_row(inspected: Inspection) -> List<Remedy?> {
  spec row = inspected.holes
  spec limit = inspected.alignment.limit
  claim result.size == row.size

  // A hole isn't recut while it lacks a reading.
  claim every hole, advice in result {
    if advice is some(:recut(_)) { row[hole].gaps.is_empty() }
  }

  // No metal is cut while any hole asks for a center, or welded for being off the axis while
  // another does.
  claim if inspected.points() returns points {
    every hole, advice in result {
      every other, findings in row {
        if advice is some(:recut(_)) or (advice is some(:too_far_off(_)) and other != hole) {
          not is_awaited(findings, result[other], points, limit)
        }
      }
    }
  }

  // Each hole that fails has its own advice, unless that's about a cut and another hole is awaited.
  claim if inspected.points() returns points {
    every hole, findings in row {
      if findings.verdict() is not :failed {
        result[hole] is none
      } else if advise(findings, row) returns own {
        awaited = awaited_holes(row, result, points, limit).filter(other => other != hole)
        if own.is_about_a_cut() and awaited.size > 0 {
          result[hole] is some(:wait_for(names))
            and names == awaited.map(other => row[other].hole.name)
        } else {
          result[hole] == own
        }
      }
    }
  }

  holes = inspected.holes
  remedies = holes.map(findings => advise_if_failed(findings, holes))
  centers = inspected.points()
  var asking = List<Int>()
  for hole, findings in holes {
    invariant asking == awaited_holes(holes[..hole], remedies, centers, limit)

    if asks_for_center(findings, remedies[hole], centers, inspected.alignment.limit) {
      asking.push(hole)
    }
  }

  held = List.filled_by(holes.size, hole => held_back(remedies[hole], hole, asking, holes))
  proof same_holes_are_awaited(holes, remedies, held, centers, limit)
  held
}

fn advise_if_failed(findings: Findings, row: [Findings]) -> Remedy? {
  if findings.verdict() is :failed { advise(findings, row) } else { none }
}

fn held_back(advice: Remedy?, hole: Int, asking: [Int], row: [Findings]) -> Remedy? {
  remedy = try advice
  awaited = asking.filter(other => other != hole)
  if awaited.is_empty() or not remedy.is_about_a_cut() { return remedy }
  Remedy.wait_for(awaited.map(other => row[other].hole.name))
}

// None of these asks for a reading, so holding one back doesn't change which holes are awaited.
fn Remedy.is_about_a_cut(self) -> Bool { self is :recut(_) | :too_far_off(_) | :wait_for(_) }

fn asks_for_center(findings: Findings, advice: Remedy?, points: [Point], limit: Limit) -> Bool {
  claim result == is_awaited(findings, advice, points, limit)

  findings.standing.has_center_in_doubt()
    or findings.gaps.any(gap => gap is :center_near(_))
    or match advice {
      some(:needs_centers(_)) => true
      some(:check_stock(lines) | :check_spare(lines)) =>
        lines.any(line => alignment.is_lone_center(line, points, limit))
      else => false
    }
}

spec fn awaited_holes(row: [Findings], advice: [Remedy?], points: [Point], limit: Limit) -> [Int] {
  require row.size <= advice.size
  claim every hole: Int {
    result.has(hole)
      == (0 <= hole < row.size and is_awaited(row[hole], advice[hole], points, limit))
  }

  last = row.last() else return []
  hole = row.size - 1
  before = awaited_holes(row[..hole], advice, points, limit)
  if is_awaited(last, advice[hole], points, limit) { before + [hole] } else { before }
}

proof fn same_holes_are_awaited(
  row: [Findings],
  a: [Remedy?],
  b: [Remedy?],
  points: [Point],
  limit: Limit,
) {
  require row.size <= a.size, row.size <= b.size
  require every hole, findings in row {
    is_awaited(findings, a[hole], points, limit) == is_awaited(findings, b[hole], points, limit)
  }

  claim awaited_holes(row, a, points, limit) == awaited_holes(row, b, points, limit)

  if row.size > 0 {
    same_holes_are_awaited(row[..row.size - 1], a, b, points, limit)
  }
}

// The hole has a center in doubt or missing, or its metal rests on one that isn't borne out.
spec fn is_awaited(findings: Findings, advice: Remedy?, points: [Point], limit: Limit) -> Bool {
  findings.standing is not :in_line | :out_of_line(_) | :unsettled
    or (any gap in findings.gaps { gap is :center_near(_) })
    or advice is some(:needs_centers(_))
    or (advice is some(:check_stock(lines) | :check_spare(lines)) and any at, point in points {
      lines.has(point.line) and not alignment.is_borne_out(points, limit, at)
    })
}
