// Puts the checks together, and gives each hole and the whole row a verdict.
import ./alignment { Alignment, Standing }
import ./coverage { Gap }
import ./sheet { Hole, Sheet }
import ./sizes { Check, Fault, Reading }

pub table Verdict | label: Str {
  passed          | "PASS"
  recheck         | "RECHECK"
  failed          | "FAIL"
}

pub data Inspection { alignment: Alignment, holes: List<Findings> }

// All that's known about one hole.
pub data Findings {
  hole: Hole,
  readings: List<Reading>,
  faults: List<Fault>,
  gaps: List<Gap>,
  standing: Standing,
}

pub fn inspect(job: Sheet) -> Inspection {
  aligned = alignment.judge(alignment.points_of(job.holes), job.alignment)
  var holes = List<Findings>()
  for index, hole in job.holes { holes.push(examine(hole, aligned.standing(index))) }
  Inspection { alignment: aligned, holes }
}

fn examine(hole: Hole, standing: Standing) -> Findings {
  readings = hole.diameters.map(diameter => sizes.corrected(diameter))
  faults = sizes.find_faults(hole.limits, readings)
  Findings { hole, readings, faults, gaps: coverage.find_gaps(hole), standing }
}

pub fn Findings.verdict(self) -> Verdict {
  if @standing is :out_of_line(_) or @faults.any(fault => fault.is_confirmed()) { return :failed }
  if @standing is :in_line and @faults.is_empty() and @gaps.is_empty() { :passed } else { :recheck }
}

pub fn Inspection.verdict(self) -> Verdict {
  if @holes.any(findings => findings.verdict() is :failed) { return :failed }
  if @holes.all(findings => findings.verdict() is :passed) { :passed } else { :recheck }
}
