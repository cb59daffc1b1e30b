// Proves that leaving out mistyped diameters does no harm, for any sheet.
part of inspection

// A hole only passes if every diameter on the sheet is within its limits, however odd it looks.
pub proof fn nothing_is_dropped_to_pass(job: Sheet, index: Int) {
  require 0 <= index < job.holes.size
  claim if inspect(job) returns inspected and inspected.holes[index].verdict() is :passed {
    hole = job.holes[index]
    inspected.holes[index].hole == hole and every d in hole.diameters {
      hole.limits.min <= heat.corrected(d.measured, d.part, d.gauge) <= hole.limits.max
    }
  }

  a_hole_with_none_is_kept_whole(job, index)
}

// Every diameter is either judged or named as mistyped, with its line.
pub proof fn no_diameter_is_lost(job: Sheet, index: Int, d: Diameter) {
  require 0 <= index < job.holes.size, job.holes[index].diameters.has(d)
  claim if inspect(job) returns inspected {
    findings = inspected.holes[index]
    (any reading in findings.readings { reading.line == d.line })
      or any reading in findings.mistyped { reading.line == d.line }
  }
}

pub proof fn a_hole_with_none_is_kept_whole(job: Sheet, index: Int) {
  require 0 <= index < job.holes.size
  claim if inspect(job) returns inspected and inspected.holes[index].mistyped.is_empty() {
    inspected.holes[index].hole == job.holes[index]
  }
}

// Changing one mistyped size to another doesn't change the hole that's judged.
pub proof fn a_mistyped_size_is_ignored(hole: Hole, at: Int, measured: Length) {
  require 0 <= at < hole.diameters.size

  spec retyped = Diameter { ..hole.diameters[at], measured }
  spec changed = Hole { ..hole, diameters: hole.diameters.with_item_at(at, retyped) }
  claim if mistyping.is_beyond_bounds(hole.diameters[at], hole.limits)
      and mistyping.is_beyond_bounds(retyped, hole.limits) {
    mistyping.without_mistyped(changed) == mistyping.without_mistyped(hole)
  }
}

// Unless a reading is listed as missing, the hole has a real one at each diameter's place.
pub proof fn no_gap_hides_a_place(job: Sheet, index: Int, d: Diameter) {
  require 0 <= index < job.holes.size, job.holes[index].diameters.has(d)
  claim if inspect(job) returns inspected and inspected.holes[index].gaps.is_empty() {
    any other in inspected.holes[index].hole.diameters {
      other.depth == d.depth and other.angle == d.angle
    }
  }

  if inspect(job) returns inspected and inspected.holes[index].gaps.is_empty() {
    findings = inspected.holes[index]
    prove coverage.is_fully_measured(findings.hole, findings.mistyped)
    prove findings.hole.diameters.has(d)
      or any typo in findings.mistyped { typo.depth == d.depth and typo.angle == d.angle }
  }
}
