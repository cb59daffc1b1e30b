// The top of a report: the verdict, a table of the holes, and the common axis.
import unicode
import ./axis
import ./inspection { Findings, Inspection, Verdict }
import ./sizes { Reading }
import ./wording { course, millimeters }

pub fn write(inspected: Inspection) -> Text {
  "{headline(inspected)}\n\n{hole_table(inspected)}\n{axis_line(inspected)}\n"
}

fn headline(inspected: Inspection) -> Text {
  passed = count(inspected, :passed)
  failed = count(inspected, :failed)
  recheck = count(inspected, :recheck)
  "{inspected.verdict().label}: {passed} passed, {failed} failed, {recheck} to recheck"
}

fn count(inspected: Inspection, verdict: Verdict) -> Int {
  inspected.holes.count(findings => findings.verdict() == verdict)
}

fn hole_table(inspected: Inspection) -> Text {
  var rows: List<List<Text>> = [
    ["Hole", "Verdict", "Smallest", "Largest", "Taper", "Ovality", "Off axis"],
  ]
  for index, findings in inspected.holes {
    offsets = inspected.alignment.offsets.filter(offset => offset.hole == index)
    rows.push(hole_row(findings, offsets.map(offset => offset.distance).max()))
  }

  unicode.format_table(rows, [:left, :left, :right, :right, :right, :right, :right])
}

fn hole_row(findings: Findings, off_axis: i128?) -> List<Text> {
  readings = findings.readings
  diameters = readings.map(reading => i128(reading.size.units))
  [
    findings.hole.name,
    findings.verdict().label,
    cell(diameters.min()),
    cell(diameters.max()),
    cell(widest_spread(readings, reading => reading.angle.units)),
    cell(widest_spread(readings, reading => reading.depth.units)),
    cell(off_axis),
  ]
}

fn cell(micrometers: i128?) -> Text { micrometers.map(value => millimeters(value)) else "-" }

// Returns the greatest difference between readings with the same key, or none if no two share one.
fn widest_spread(readings: [Reading], key: fn(Reading) -> Int) -> i128? {
  var spreads = List<i128>()
  for _, group in readings.group_by(key) {
    sorted = group.map(reading => reading.size.units).sorted()
    if sorted.size > 1 { spreads.push(sorted[sorted.size - 1] - sorted[0]) }
  }

  spreads.max()
}

// This is in the crew's own coordinates. It isn't the axis for a recut, which is given with it.
fn axis_line(inspected: Inspection) -> Text {
  points = inspected.points()
  positions = points.map(point => point.position).sorted()
  if positions.first() == positions.last() {
    return "Sizes are in mm at 20 °C. There are too few centers to fit an axis."
  }

  common = course(axis.fit(points), positions[0], positions[positions.size - 1])
  "Sizes are in mm at 20 °C. The common axis runs {common}."
}
