// Decides whether a failed hole has enough metal left to be cut again. The advice that's printed is
// that of `advise_row`, in waiting.stet, which starts from the drafts here.
part waiting

import ./alignment
import ./axis { Offset, Point }
import ./coverage
import ./inspection { Findings, Inspection }
import ./overhang
import ./sizes { Check, Reading }
import ./units { Coordinate, Limit, Rounded }

pub type Remedy =
  | recut(size: Rounded)  // It cleans up at this size, which is within its limits.
  | oversize
  // It's within its limits, but moving it to the axis would take it to this many micrometers.
  | too_far_off(size: i128)
  // It looks too far off, but wouldn't without any one of these lines.
  | enough_metal_without(lines: List<Int>)
  // It looks as if it can be recut, but would be too far off without any one of these lines.
  | too_little_metal_without(lines: List<Int>)
  // There's enough metal at its centers, but it takes one at each of these depths to be sure of it.
  | needs_centers(depths: List<Coordinate>)
  // These other holes have a center in doubt or missing, which may move the axis.
  | wait_for(holes: List<Text>)
  | measure_first

fn Remedy.is_about_a_cut(self) -> Bool {
  claim result == (self is :recut(_) | :too_far_off(_))

  self is :recut(_) | :too_far_off(_)
}

// The hole's own remedy, unless that's a cut or a weld which one center of another hole would
// reverse. It's only a draft, since `advise_row` may hold it back.
fn draft_advice(findings: Findings, row: [Findings]) -> Remedy {
  claim result is not :wait_for(_)
  claim if own_remedy(findings) returns own {
    if not own.is_about_a_cut() or any other in row { other.standing.has_center_in_doubt() } {
      result == own
    } else {
      match result {
        :enough_metal_without(lines) =>
          own is :too_far_off(_) and are_reversals(lines, findings, true)
        :too_little_metal_without(lines) =>
          own is :recut(_) and are_reversals(lines, findings, false)
        else => result == own and is_unreversed(result, findings)
      }
    }
  }

  remedy = own_remedy(findings)
  if not remedy.is_about_a_cut() { return remedy }

  // The cut will wait for any center that's already in doubt, so there's no need to ask for more.
  if row.any(other => other.standing.has_center_in_doubt()) { return remedy }

  is_too_far_off = remedy is :too_far_off(_)
  lines = findings.other_refits
    .filter(
      refit => lacks_metal(findings.readings, refit.strays, findings.hole.limits.max)
        != is_too_far_off
    )
    .map(refit => refit.line)
  if lines.is_empty() { return remedy }
  if is_too_far_off { :enough_metal_without(lines) } else { :too_little_metal_without(lines) }
}

// The advice if no other hole's center was misread.
fn own_remedy(findings: Findings) -> Remedy {
  // A recut stays within the hole's limits, and reaches its wall at every reading, even on the side
  // that's furthest from the axis.
  claim if result is :recut(size) {
    findings.hole.limits.min <= size <= findings.hole.limits.max
      and findings.gaps.is_empty()
      and every reading in findings.readings {
        match findings.standing {
          :in_line => reading.size <= size
          :out_of_line(strays) => every stray in strays {
            reading.size.units + 2 * stray.distance <= size.units
          }
          :doubtful(_) | :cleared(_, _) | :pulled_off_axis => false
        }
      }
  }

  claim are_sizes_known(findings) or result is :measure_first
  claim (result is :oversize) == (are_sizes_known(findings) and is_oversize(findings))

  // Otherwise, a hole that's short of metal is too far off exactly when no one line is the cause.
  spec moves = moves_of(findings)
  spec max_size = findings.hole.limits.max
  claim (result is :too_far_off(_) | :enough_metal_without(_))
    == (are_sizes_known(findings)
      and not is_oversize(findings)
      and moves.size > 0
      and is_short(findings.readings, moves, max_size))
  claim if result is :too_far_off(size) {
    is_cleanup_size(size, findings.readings, moves)
      and every line: Int { not causes_shortage(line, findings, moves) }
  }

  claim if result is :enough_metal_without(lines) {
    lines.size > 0 and every line: Int { lines.has(line) == causes_shortage(line, findings, moves) }
  }

  // A recut is advised whenever nothing's in doubt and there's sure to be enough metal, from the
  // least size that's sure to do.
  claim (result is :recut(_) | :needs_centers(_))
    == (is_ready_to_recut(findings)
      and not is_oversize(findings)
      and findings.hole.limits.min <= max_size
      and not is_short(findings.readings, moves, max_size))
  claim if result is :needs_centers(_) { not is_sure(max_size.units, findings, moves) }
  claim if result is :recut(size) {
    is_sure(size.units, findings, moves)
      and (size == findings.hole.limits.min
        or is_cleanup_size(size.units, findings.readings, moves)
        or not is_sure(size.units - 1, findings, moves))
  }

  if not findings.doubtful_temperatures.is_empty() { return :measure_first }
  if findings.is_oversize() { return :oversize }

  limits = findings.hole.limits
  strays: List<Offset> = match findings.standing {
    :in_line => []
    :out_of_line(own) => own
    :doubtful(_) | :cleared(_, _) | :pulled_off_axis => return :measure_first
  }

  needed = cleanup_size(findings.readings, strays) else return :measure_first
  if needed > limits.max.units and not strays.is_empty() {
    lines = lines_behind_shortage(findings, strays)
    return if lines.is_empty() { :too_far_off(needed) } else { :enough_metal_without(lines) }
  }

  size = max(needed, limits.min.units)
  is_ready = findings.gaps.is_empty() and findings.faults.all(fault => fault.is_confirmed())
  if not is_ready or size > limits.max.units { return :measure_first }

  move = strays.map(stray => stray.distance).max() else return :recut(Rounded.units(Int(size)))
  stretch = overhang.stretch_of(findings.hole)
    else panic("a hole that's fully measured has a center near each face")
  sure = stretch.sure_size(findings.readings, move)
  if sure > limits.max.units {
    return :needs_centers(stretch.depths_beyond(findings.readings))
  }

  :recut(Rounded.units(Int(max(size, sure))))
}

// To move a hole's center, the cutter has to take twice the move off the near wall before it
// touches the far one. Returns micrometers, or none if there's no diameter to go by.
fn cleanup_size(readings: [Reading], strays: [Offset]) -> i128? {
  claim (result is none) == readings.is_empty()
  claim if result is some(size) { is_cleanup_size(size, readings, strays) }

  widest = try readings.map(reading => reading.size.units).max()
  move = if strays.map(stray => stray.distance).max() is some(furthest) { furthest } else { 0 }
  widest + 2 * move
}

// Welding up a hole is costly, so that verdict mustn't rest on one reading either.
fn lines_behind_shortage(findings: Findings, strays: [Offset]) -> List<Int> {
  proved require is_short(findings.readings, strays, findings.hole.limits.max)
  claim every line: Int { result.has(line) == causes_shortage(line, findings, strays) }

  tried = findings.own_refits.map(refit => refit.line)
  centers = tried + strays.map(stray => stray.line).filter(line => not tried.has(line))
  lines = findings.readings.map(reading => reading.line) + centers.sorted()
  prove every line: Int {
    if causes_shortage(line, findings, strays) { lines.has(line) }
  }

  lines.filter(line => is_enough_without(line, findings, strays))
}

fn is_enough_without(line: Int, findings: Findings, strays: [Offset]) -> Bool {
  claim result == causes_shortage(line, findings, strays)

  // A center that has no refit is borne out by a repeat, so the axis doesn't rest on it.
  moves: List<Offset> = match findings.own_refits.first_where(refit => refit.line == line) {
    some(refit) => refit.strays
    none => strays.filter(stray => stray.line != line)
  }

  readings = findings.readings.filter(reading => reading.line != line)
  not lacks_metal(readings, moves, findings.hole.limits.max)
}

fn lacks_metal(readings: [Reading], strays: [Offset], max_size: Rounded) -> Bool {
  claim result == is_short(readings, strays, max_size)

  cleanup_size(readings, strays) is some(size) and size > max_size.units
}

spec fn are_sizes_known(findings: Findings) -> Bool { findings.doubtful_temperatures.size == 0 }

spec fn is_oversize(findings: Findings) -> Bool {
  any fault in findings.faults { fault.check is :oversize and fault.is_confirmed() }
}

// No reading is missing or in doubt, and the hole isn't waiting on another.
spec fn is_ready_to_recut(findings: Findings) -> Bool {
  findings.standing is :in_line | :out_of_line(_)
    and are_sizes_known(findings)
    and findings.readings.size > 0
    and findings.gaps.is_empty()
    and every fault in findings.faults { fault.is_confirmed() }
}

spec fn moves_of(findings: Findings) -> [Offset] {
  if findings.standing is :out_of_line(strays) { strays } else { [] }
}

// A cut of this many micrometers on the axis would miss the wall at one of the readings.
spec fn misses_wall(size: Int, readings: [Reading], moves: [Offset]) -> Bool {
  any reading in readings {
    if moves.size == 0 {
      reading.size.units > size
    } else {
      any move in moves { reading.size.units + 2 * move.distance > size }
    }
  }
}

spec fn is_cleanup_size(size: Int, readings: [Reading], moves: [Offset]) -> Bool {
  not misses_wall(size, readings, moves) and misses_wall(size - 1, readings, moves)
}

// A cut of this many micrometers reaches the wall even at readings that are beyond the centers.
spec fn is_sure(size: Int, findings: Findings, moves: [Offset]) -> Bool {
  move = moves.map(one => one.distance).max() else return true
  overhang.stretch_of(findings.hole) is some(stretch)
    and stretch.is_sure(size, findings.readings, move)
}

spec fn is_short(readings: [Reading], moves: [Offset], max_size: Rounded) -> Bool {
  misses_wall(max_size.units, readings, moves)
}

// There'd be enough metal without the reading on this line. If it's a center that has a refit, the
// others are measured from an axis that's fitted without it.
spec fn causes_shortage(line: Int, findings: Findings, moves: [Offset]) -> Bool {
  readings = findings.readings.filter(reading => reading.line != line)
  max_size = findings.hole.limits.max
  match findings.own_refits.first_where(refit => refit.line == line) {
    some(refit) => not is_short(readings, refit.strays, max_size)
    none => not is_short(readings, moves.filter(move => move.line != line), max_size)
  }
}

// No one center of another hole would turn a recut into a weld, or a weld into a recut.
spec fn is_unreversed(advice: Remedy, findings: Findings) -> Bool {
  every refit in findings.other_refits {
    is_short_without = is_short(findings.readings, refit.strays, findings.hole.limits.max)
    (if advice is :recut(_) { not is_short_without })
      and if advice is :too_far_off(_) { is_short_without }
  }
}

// There are some, and they're exactly the other holes' lines without which the answer is reversed.
spec fn are_reversals(lines: [Int], findings: Findings, was_short: Bool) -> Bool {
  lines.size > 0 and every line: Int {
    lines.has(line) == any refit in findings.other_refits {
      refit.line == line
        and is_short(findings.readings, refit.strays, findings.hole.limits.max) != was_short
    }
  }
}
