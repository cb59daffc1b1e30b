// Writes the report: an overview, and then what the crew has to act on.
import ./axis { Offset, Point }
import ./coverage { Gap }
import ./heat { Temperatures }
import ./inspection { Findings, Inspection }
import ./overview
import ./remedy { Remedy }
import ./requests { Doubt, Missing }
import ./sheet { Hole, Limits }
import ./sizes { Fault }
import ./wording { course, listed, located, millimeters, place, plain }

const how_to_repeat = """
  Add each new reading as another line. If it bears out a fault, the hole fails. If it shows
  that the old reading was a slip, take that line out yourself, as the checker never will.
  """

pub fn write(inspected: Inspection) -> Text {
  advice = remedy.advise_row(inspected)
  overview.write(inspected)
    + section("Out of tolerance", inspected, (_, findings) => out_of_tolerance(findings, inspected))
    + section("Too much metal gone", inspected, (at, findings) => metal_gone(findings, advice[at]))
    + section("Can be recut", inspected, (at, findings) => recut(findings, advice[at], inspected))
    + section(
      "Measure again",
      inspected,
      (at, findings) => measure_again(findings, advice[at], inspected),
      footer: how_to_repeat,
    )
    + section("Not measured yet", inspected, (at, findings) => not_measured(findings, advice[at]))
    + section(
      "Waiting on other holes",
      inspected,
      (at, findings) => waiting(findings, advice[at], inspected),
    )
    + left_out(inspected)
}

// Every report ends with this, and so does every answer to --plan.
pub fn left_out(inspected: Inspection) -> Text {
  section(
    "Left out as mistyped",
    inspected,
    (_, findings) => findings.mistyped.map(reading => located(reading)),
  )
}

// A section with nothing in it is left out.
fn section(
  title: Str,
  inspected: Inspection,
  items: fn(Int, Findings) -> List<Text>,
  footer: Str = "",
) -> Text {
  var body = ""
  for at, findings in inspected.holes {
    for item in items(at, findings) { body.add(entry(findings, item)) }
  }

  if body.is_empty() { return "" }
  for line in footer.lines() { body.add("  {line}\n") }
  "\n{title}\n{body}"
}

pub fn entry(findings: Findings, item: Str) -> Text { "  {findings.hole.name}: {item}\n" }

fn out_of_tolerance(findings: Findings, inspected: Inspection) -> List<Text> {
  confirmed = findings.faults.filter(fault => fault.is_confirmed())
  var items = confirmed.map(fault => describe_fault(fault, findings.hole.limits))
  if findings.standing is :out_of_line(strays) {
    for stray in strays {
      center = describe_center(stray, findings.hole)
      limit = inspected.alignment.limit
      items.push("out of line, limit {limit}: {center} from the axis of {reference(inspected)}")
    }
  }

  items
}

fn describe_fault(fault: Fault, limits: Limits) -> Text {
  difference = fault.larger.size - fault.smaller.size
  pair = "{located(fault.larger)} against {located(fault.smaller)}"
  match fault.check {
    :oversize => "oversize, max {limits.max}: {located(fault.larger)}"
    :undersize => "undersize, min {limits.min}: {located(fault.smaller)}"
    :taper => "taper of {difference}, limit {limits.taper}: {pair}"
    :ovality => "ovality of {difference}, limit {limits.ovality}: {pair}"
  }
}

fn describe_center(offset: Offset, hole: Hole) -> Text {
  "the center at depth {depth_of(hole, offset.line)} (line {offset.line})"
    + " is {millimeters(offset.distance)} (x={millimeters(offset.x)} y={millimeters(offset.y)})"
}

fn depth_of(hole: Hole, line: Int) -> Text {
  center = hole.centers.first_where(one => one.line == line)
    else panic("a hole's points and offsets come from its own centers")
  plain(center.depth)
}

// Names what the axis was fitted to, for the centers that are blamed or doubted.
fn reference(inspected: Inspection) -> Text {
  :misaligned(blamed) = inspected.alignment.diagnosis else return "the other centers"
  listed(blamed.reference.map(hole => inspected.holes[hole].hole.name), "and")
}

fn metal_gone(findings: Findings, advice: Remedy?) -> List<Text> {
  max_size = findings.hole.limits.max
  match advice {
    some(:oversize) => findings.readings.filter(reading => reading.size > max_size).map(reading => {
      "{located(reading)} is {reading.size - max_size} over the max"
    })
    some(:too_far_off(size)) => [
      "boring it on the axis takes it to {millimeters(size)}, and the max is {max_size}",
    ]
    else => []
  }
}

fn recut(findings: Findings, advice: Remedy?, inspected: Inspection) -> List<Text> {
  some(:recut(size)) = advice else return []
  center = if findings.standing is :in_line {
    "its present center"
  } else {
    "the axis of {reference(inspected)}, {reference_at_faces(findings.hole, inspected)}"
  }

  ["to between {size} and {findings.hole.limits.max}, on {center}"]
}

// This is in the crew's own coordinates, so that they can set the bar by it.
fn reference_at_faces(hole: Hole, inspected: Inspection) -> Text {
  :misaligned(blamed) =
    inspected.alignment.diagnosis else panic("a hole is only out of line in a misaligned row")
  fitted = axis.fit(inspected.points().filter(point => blamed.reference.has(point.hole)))
  course(fitted, hole.position, hole.position + hole.length)
}

fn measure_again(findings: Findings, advice: Remedy?, inspected: Inspection) -> List<Text> {
  requests.doubts(findings, advice).map(doubt => describe_doubt(doubt, findings.hole, inspected))
}

// `hole` is the one that it's listed under.
pub fn describe_doubt(doubt: Doubt, hole: Hole, inspected: Inspection) -> Text {
  match doubt {
    :temperatures(taken) => describe_temperatures(taken)
    :diameter(reading, checks) => {
      names = checks.map(check => Text(check.name))
      "{located(reading)}: without it, there'd be no {listed(names, "or")}"
    }
    :suspected_center(offset) =>
      "{describe_center(offset, hole)} from the axis of {reference(inspected)}"
    :clearing_center(:suspected_center | :remaining_center, center) =>
      "{name_center(center, inspected)}: without it, {hole.name} wouldn't be out of line"
    :clearing_center(:misread_center, center) =>
      "{name_center(center, inspected)}: if it was misread, the row may be in line"
    :enough_metal_without(line) => "line {line}: without it, there'd be enough metal to recut"
    :too_little_metal_without(line) =>
      "line {line}: without it, there'd be too little metal to recut"
  }
}

fn describe_temperatures(taken: Temperatures) -> Text {
  apart = taken.apart().text().without_trailing_zeros()
  "the part and gauge temperatures (line {taken.line}) are {apart} °C apart"
}

fn name_center(center: Point, inspected: Inspection) -> Text {
  owner = inspected.holes[center.hole].hole
  "the center at depth {depth_of(owner, center.line)} of {owner.name} (line {center.line})"
}

fn not_measured(findings: Findings, advice: Remedy?) -> List<Text> {
  requests.missing(findings, advice).map(missing => describe_missing(missing))
}

pub fn describe_missing(missing: Missing) -> Text {
  match missing {
    :gap(gap) => describe_gap(gap)
    :center_at(depth) => "a center at depth {plain(depth)}, to see if a recut would clean up there"
  }
}

fn describe_gap(gap: Gap) -> Text {
  match gap {
    :diameters_near(end) => "diameters in the {end.name} third"
    :center_near(end) => "a center in the {end.name} third"
    :second_direction => "diameters in two directions at least 45° apart"
    :diameter_at(depth, angle) => "the diameter at {place(depth, angle)}"
  }
}

fn waiting(findings: Findings, advice: Remedy?, inspected: Inspection) -> List<Text> {
  if advice is some(:wait_for(doubted)) {
    return ["no advice on cutting it while there's a doubt about {listed(doubted, "and")}"]
  }

  if findings.standing is not :pulled_off_axis { return [] }
  suspects = inspected.holes.filter(
    other => other.standing is :out_of_line(_) or other.standing.has_center_in_doubt()
  )
  names = listed(suspects.map(other => other.hole.name), "and")
  ["off the common axis, which may have been pulled away by {names}"]
}
