// Decides whether a failed hole has enough metal left to be cut again.
import ./axis { Offset }
import ./inspection { Findings }
import ./sizes { Reading }
import ./units { Rounded }

pub type Remedy =
  | recut(size: Rounded)  // It cleans up at this size, which is within its limits.
  | oversize
  // It's within its limits, but moving it to the axis would take it to this many micrometers.
  | too_far_off(size: i128)
  // It looks too far off, but wouldn't without any one of these lines.
  | check_stock(lines: List<Int>)
  | measure_first

pub fn advise(findings: Findings) -> Remedy {
  // A recut stays within the hole's limits, and reaches its wall at every reading, even on the side
  // that's furthest from the axis.
  claim if result is :recut(size) {
    findings.hole.limits.min <= size <= findings.hole.limits.max
      and findings.gaps.is_empty()
      and every reading in findings.readings {
        match findings.standing {
          :in_line => reading.size <= size
          :out_of_line(strays) => every stray in strays {
            reading.size.units + 2 * stray.distance <= size.units
          }
          :doubtful(_) | :cleared_by(_) | :unsettled => false
        }
      }
  }

  claim (result is :oversize)
    == any fault in findings.faults { fault.check is :oversize and fault.is_confirmed() }

  if findings.faults.any(fault => fault.check is :oversize and fault.is_confirmed()) {
    return :oversize
  }

  limits = findings.hole.limits
  strays: List<Offset> = match findings.standing {
    :in_line => []
    :out_of_line(own) => own
    :doubtful(_) | :cleared_by(_) | :unsettled => return :measure_first
  }

  needed = cleanup_size(findings.readings, strays) else return :measure_first
  if needed > limits.max.units and not strays.is_empty() {
    lines = lines_behind_shortage(findings.readings, strays, limits.max)
    return if lines.is_empty() { :too_far_off(needed) } else { :check_stock(lines) }
  }

  size = max(needed, limits.min.units)
  is_settled = findings.gaps.is_empty() and findings.faults.all(fault => fault.is_confirmed())
  if is_settled and size <= limits.max.units {
    :recut(Rounded.units(Int(size)))
  } else {
    :measure_first
  }
}

// To move a hole's center, the cutter has to take twice the move off the near wall before it
// touches the far one. Returns micrometers, or none if there's no diameter to go by.
fn cleanup_size(readings: [Reading], strays: [Offset]) -> i128? {
  widest = try readings.map(reading => reading.size.units).max()
  move = if strays.map(stray => stray.distance).max() is some(furthest) { furthest } else { 0 }
  widest + 2 * move
}

// Welding up a hole is costly, so that verdict mustn't rest on one reading either.
fn lines_behind_shortage(readings: [Reading], strays: [Offset], max_size: Rounded) -> List<Int> {
  lines = readings.map(reading => reading.line) + strays.map(stray => stray.line)
  lines.filter(line => {
    needed = cleanup_size(
      readings.filter(reading => reading.line != line),
      strays.filter(stray => stray.line != line),
    )
    not (needed is some(size) and size > max_size.units)
  })
}
