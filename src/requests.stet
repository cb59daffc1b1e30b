// Collects the readings that a hole still needs: those to take again, and those that are missing.
// The report lists them, and a plan waits for them.
import ./alignment { Standing, Way }
import ./axis { Offset, Point }
import ./coverage { Gap }
import ./heat { Temperatures }
import ./inspection { Findings }
import ./remedy { Remedy }
import ./sizes { Check, Reading }
import ./units { Coordinate }

// A reading to measure again.
pub type Doubt =
  | temperatures(Temperatures)
  | diameter(reading: Reading, checks: List<Check>)  // Without it, the hole would meet these.
  | suspected_center(Offset)
  | clearing_center(way: Way, center: Point)  // It may be another hole's, and so may the next two.
  | enough_metal_without(line: Int)
  | too_little_metal_without(line: Int)

// The line of the sheet that it asks about.
pub fn Doubt.line(self) -> Int {
  match self {
    :temperatures(taken) => taken.line
    :diameter(reading, _) => reading.line
    :suspected_center(offset) => offset.line
    :clearing_center(_, center) => center.line
    :enough_metal_without(line) | :too_little_metal_without(line) => line
  }
}

// A reading that hasn't been taken yet.
pub type Missing =
  | gap(Gap)
  | center_at(depth: Coordinate)  // It would show whether a cut cleans up there.

// Returns them in the order that they're listed.
pub fn doubts(findings: Findings, advice: Remedy?) -> List<Doubt> {
  claim if result.is_empty() { has_no_doubts(findings) }

  var found = findings.doubtful_temperatures.map(taken => Doubt.temperatures(taken))
  for reading in sizes.doubtful_readings(findings.faults) {
    faults = findings.faults.filter(fault => fault.suspects.has(reading))
    found.push(:diameter(reading, faults.map(fault => fault.check)))
  }

  found + center_doubts(findings.standing) + metal_doubts(advice)
}

fn center_doubts(standing: Standing) -> List<Doubt> {
  match standing {
    :doubtful(suspects) => suspects.map(suspect => Doubt.suspected_center(suspect))
    :cleared(way, centers) => centers.map(center => Doubt.clearing_center(way, center))
    :in_line | :out_of_line(_) | :pulled_off_axis => []
  }
}

fn metal_doubts(advice: Remedy?) -> List<Doubt> {
  match advice {
    some(:enough_metal_without(lines)) => lines.map(line => Doubt.enough_metal_without(line))
    some(:too_little_metal_without(lines)) =>
      lines.map(line => Doubt.too_little_metal_without(line))
    else => []
  }
}

pub fn missing(findings: Findings, advice: Remedy?) -> List<Missing> {
  claim if result.is_empty() { findings.gaps.is_empty() }

  var found = findings.gaps.map(gap => Missing.gap(gap))
  if advice is some(:needs_centers(depths)) {
    for depth in depths { found.push(:center_at(depth)) }
  }

  found
}

pub spec fn has_no_doubts(findings: Findings) -> Bool {
  findings.doubtful_temperatures.is_empty()
    and (every fault in findings.faults { fault.is_confirmed() })
    and match findings.standing {
      :doubtful(suspects) => suspects.is_empty()
      :cleared(_, centers) => centers.is_empty()
      :in_line | :out_of_line(_) | :pulled_off_axis => true
    }
}
