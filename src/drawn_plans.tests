// Plans for drawn rows, against a model and against the rules that must always hold.
import random
import ./alignment
import ./drawn_rows { drawn_row }
import ./inspection
import ./plan_model { expected_plan }
import ./samples { bar_of, plan_for }
import ./sheet { Center, Limits }
import ./units { Millimeters, Rounded }

test "a plan is what the model says" (seed: u64) {
  job = drawn_row(seed)
  expect plan_for(job) == expected_plan(job, bar_of(job))
}

test "the drawn rows get every kind of answer" {
  plans = List.filled_by(150, seed => plan_for(drawn_row(u64(seed)))).join("")
  for words in [
    "nothing to cut", ": leave", ": cut to", "for a bush", "weld on", "less work", "clean up there",
  ] {
    expect plans.contains(words)
  }
}

// The numbers in a line of a plan, in mm.
fn numbers_in(line: Str) -> List<F64> {
  line.words()
    .filter_map(word => word.trim_prefix("x=").trim_prefix("y=").trim_suffix(".").to_float())
}

fn mm<D: Decimal>(length: D) -> F64 { F64(length.units) / F64(10.pow(D.places)) }

fn length_of(value: F64) -> Millimeters {
  Millimeters.units((value * 1e6).round().to_int() else panic("it's finite"))
}

// This goes by the printed plan alone, as a crew would. The bar's settings are rounded, which can
// move it by 0.00071 between its bearings, and a center's distance is rounded by up to 0.0005.
test "worked as printed, every hole cleans up and the row passes" (seed: u64) {
  var job = drawn_row(seed)
  printed = plan_for(job)
  if not printed.contains("Set the bar") { return }
  [x0, y0, front, x1, y1, back] = numbers_in(printed.lines()[2]) else panic("it has two settings")
  skim = mm(bar_of(job).skim)

  for index, step in printed.lines()[3..] {
    if step.ends_with("leave") { continue }
    numbers = numbers_in(step)
    weld = if step.contains("weld") { numbers[0] } else { 0.0 }
    (from, to) = (numbers[numbers.size - 2], numbers[numbers.size - 1])
    expect from <= to

    edit hole = job.holes[index]
    widest = hole.diameters.map(diameter => mm(diameter.measured)).max() else panic("it has some")
    for edit center in hole.centers {
      share = (mm(hole.position + center.depth) - front) / (back - front)
      (x, y) = (x0 + share * (x1 - x0), y0 + share * (y1 - y0))
      off = ((mm(center.x) - x).powi(2) + (mm(center.y) - y).powi(2)).sqrt()
      expect from / 2.0 - (widest / 2.0 - weld + off) >= skim - 0.00121
      center.x = length_of(x)
      center.y = length_of(y)
    }

    for edit diameter in hole.diameters { diameter.measured = length_of(from) }
    if step.contains("bush") {
      bush = hole.bushes.first_where(one => mm(one.max) == to) else panic("it's one of the hole's")
      hole.limits = Limits { ..hole.limits, min: bush.min, max: bush.max }
    }
  }

  job.alignment += 0.001  // For the rounding of the bar's settings.
  expect plan_for(job) == "PLAN: nothing to cut\n"
}

type Slip = Millimeters where -0.3 <= it <= 0.3

test "one wrong reading never gets a row cut that would pass" (seed: u64, dx: Slip, dy: Slip) {
  // The row is finished, and only just passes.
  var job = drawn_row(seed)
  for edit hole in job.holes {
    for edit diameter in hole.diameters { diameter.measured = 130.03 }
  }

  furthest = inspection.inspect(job).alignment.offsets.map(offset => offset.distance).max()
  job.alignment = Rounded.units(Int(furthest else panic("it has centers")))
  expect plan_for(job) == "PLAN: nothing to cut\n"

  var rng = random.new(seed)
  edit hole = job.holes[rng.below(job.holes.size)]
  if each(true, false) {
    hole.diameters[rng.below(4)].measured += dx
  } else {
    at = rng.below(hole.centers.size)
    wrong = Center { ..hole.centers[at], x: hole.centers[at].x + dx, y: hole.centers[at].y + dy }
    hole.centers[at] = wrong
    points = alignment.points_of(job.holes)
    point = points.first_where(one => one.line == wrong.line) else panic("it's in the row")
    if alignment.has_agreeing_repeat(point, points, job.alignment) { return }
  }

  expect not plan_for(job).contains("Set the bar")
}

type Shift = Millimeters where -900_000 <= it <= 900_000

test "the same offset on every center changes only the bar's settings" (
  seed: u64,
  dx: Shift,
  dy: Shift,
) {
  var job = drawn_row(seed)
  before = plan_for(job)
  for edit hole in job.holes {
    for edit center in hole.centers {
      center.x += dx
      center.y += dy
    }
  }

  after = plan_for(job)
  expect after.lines().filter(line => not line.starts_with("Set the bar"))
    == before.lines().filter(line => not line.starts_with("Set the bar"))
}
