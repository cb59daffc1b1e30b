// Plans for drawn rows, against a model and against the rules that must always hold.
import random { Rng }
import ./alignment
import ./inspection
import ./plan_model { expected_plan, lines_under, missing_places, open_centers, split_mistyped }
import ./samples { bar_of, bore, job_of, parsed, plan_for, report_on }
import ./sheet { Center, Diameter, Limits, Sheet }
import ./units { Millimeters, Rounded }
import ./wording { listed, millimeters, plain }

fn pick(edit rng: Rng, choices: [Int]) -> Int { choices[rng.below(choices.size)] }

fn around(edit rng: Rng, reach: Int) -> Int { rng.below(2 * reach + 1) - reach }

// Up to five holes: finished, rough or worn, and now and then displaced, askew or misread.
fn drawn_row(seed: u64) -> Sheet {
  var rng = random.new(seed)
  var text = "alignment 0.030\nexpansion part=11.7 gauge=11.5\n"
  text.add("bar front=-50 back=600 skim={millimeters(pick(edit rng, [0, 5, 20]))}\n")
  noise = pick(edit rng, [0, 0, 2, 8])
  for index, name in ["A", "B", "C", "D", "E"][..1 + rng.below(5)] {
    text.add(
      "hole {name} at={100 * index} length=90 min=130 max=130.063 taper=0.025 ovality=0.02\n"
    )
    for bush in 0..rng.below(3) {
      text.add("bush min=130.{2 * bush + 2} max=130.{2 * bush + 3}\n")
    }

    x = around(edit rng, pick(edit rng, [0, 0, 30, 45, 150]))
    y = around(edit rng, pick(edit rng, [0, 0, 0, 30]))
    tilt = around(edit rng, pick(edit rng, [0, 0, 0, 20]))
    depths: List<Int> = match rng.below(6) {
      0 => [10, 80]
      1 => [10, 10, 80, 80]
      else => [10, 45, 80]
    }

    for depth in depths {
      off = x
        + tilt * (depth - 45) / 35
        + around(edit rng, if rng.below(25) == 0 { 120 } else { noise })
      text.add("center {depth} {millimeters(off)} {millimeters(y + around(edit rng, noise))}\n")
    }

    text.add("temperature part=20 gauge=20\n")
    size = pick(edit rng, [130_010, 130_030, 130_030, 129_700, 129_900, 129_960, 130_200])
    for depth in [if rng.below(15) == 0 { 5 } else { 10 }, 80] {
      for angle in [0, 90] {
        slip = around(edit rng, if rng.below(40) == 0 { 200 } else { noise })
        text.add("diameter {depth} {angle} {millimeters(size + slip)}\n")
      }
    }
  }

  parsed(text)
}

test "a plan is what the model says" (seed: u64) {
  job = drawn_row(seed)
  expect plan_for(job) == expected_plan(job, bar_of(job))
}

test "the drawn rows get every kind of answer" {
  plans = List.filled_by(150, seed => plan_for(drawn_row(u64(seed)))).join("")
  for words in [
    "nothing to cut", ": leave", ": cut to", "for a bush", "weld on", "less work", "clean up there",
  ] {
    expect plans.contains(words)
  }
}

fn mistyped_size(edit rng: Rng) -> Millimeters {
  Millimeters.units(
    1000 * pick(edit rng, [1, 5_119, 13_003, 25_999, 650_316, 1_300_300, 1_000_000_000])
  )
}

// A drawn row with up to three mistyped diameters. Each is in place of a reading, or beside one, or
// at a depth of its own.
fn mistyped_row(seed: u64) -> Sheet {
  var job = drawn_row(seed), rng = random.new(~seed)
  for typo in 0..1 + rng.below(3) {
    edit diameters = job.holes[rng.below(job.holes.size)].diameters
    at = rng.below(diameters.size)
    wrong = Diameter { ..diameters[at], line: 1000 + typo, measured: mistyped_size(edit rng) }
    match rng.below(4) {
      0 => diameters[at].measured = wrong.measured
      1 => diameters.push(Diameter { ..wrong, depth: Millimeters(pick(edit rng, [0, 45, 90])) })
      else => diameters.push(wrong)
    }
  }

  job
}

test "a plan for a row with mistyped diameters is what the model says" (seed: u64) {
  job = mistyped_row(seed)
  expect plan_for(job) == expected_plan(job, bar_of(job))
}

test "the rows with mistyped diameters get every kind of answer but a pass" {
  plans = List.filled_by(150, seed => plan_for(mistyped_row(u64(seed)))).join("")
  expect not plans.contains("nothing to cut")
  for words in [
    "first\n\nLeft out", "the diameter at", ": leave", ": cut to", "for a bush", "weld on",
  ] {
    expect plans.contains(words)
  }
}

// A report's table and its lines about holes, except those that a missing diameter can change.
fn apart_from_cuts(printed: Str) -> List<Text> {
  words = ["the diameter at", ": to between", "boring it", "no advice", "recut"]
  (overview, rest) = printed.cut_text("°C. ")
  items = (rest else "").lines().filter(line => line.size > 3 and line[3] == ':')
  [Text(overview)]
    + items.filter(line => not words.any(one => line.contains(one))).map(line => Text(line))
}

test "a report is that of the other diameters and a list, but passes no hole in it" (seed: u64) {
  job = mistyped_row(seed)
  (others, list) = split_mistyped(job)
  var expected = report_on(others) + list
  for hole in job.holes {
    if list.contains("  {hole.name}: ") {
      expected = expected.replace("\n{hole.name}     PASS   ", "\n{hole.name}     RECHECK")
    }
  }

  verdicts = expected.lines()[3..3 + job.holes.size].map(row => Text(row[6..13].trim()))
  (passed, failed) = (verdicts.count(one => one == "PASS"), verdicts.count(one => one == "FAIL"))
  headline = "{if failed > 0 { "FAIL" } else { "RECHECK" }}: {passed} passed, {failed} failed,"
    + " {verdicts.size - passed - failed} to recheck"
  expected = headline + expected[expected.lines()[0].size..]
  printed = report_on(job)
  if missing_places(job) == missing_places(others) {
    expect printed == expected
  } else if not printed.contains("was misread") {  // A center is tried at a mistyped one's depth.
    expect apart_from_cuts(printed) == apart_from_cuts(expected)
  }
}

test "each place that lacks a real diameter is asked for, and its hole isn't cut or left" (
  seed: u64,
) {
  job = mistyped_row(seed)
  printed = report_on(job)
  missing = missing_places(job)
  expect lines_under("Not measured yet", printed).filter(line => line.contains("the diameter at"))
    == missing
  for line in missing {
    expect not lines_under("Can be recut", printed).any(recut => recut[2] == line[2])
    expect plan_for(job).starts_with("NO PLAN") and plan_for(job).contains(line)
  }
}

test "another mistyped size changes only its own line in the list" (seed: u64) {
  var job = mistyped_row(seed), rng = random.new(seed)
  before = [report_on(job), plan_for(job)]

  edit hole = job.holes.first_where(one => one.diameters.any(d => not (26 <= d.measured <= 650)))
    else panic("the row has a mistyped diameter")
  edit typo =
    hole.diameters.first_where(d => not (26 <= d.measured <= 650)) else panic("it has one")
  was = typo.measured
  typo.measured = mistyped_size(edit rng)
  place = "at depth {plain(typo.depth)}, {typo.angle.units / 100}° (line {typo.line})\n"
  from = "  {hole.name}: {millimeters(was.units / 1000)} {place}"
  to = "  {hole.name}: {millimeters(typo.measured.units / 1000)} {place}"

  for at, after in [report_on(job), plan_for(job)] {
    (answer, some(list)) = before[at].cut_text("Left out as mistyped\n") else panic("it's listed")
    expect list.contains(from)
    expect after == "{answer}Left out as mistyped\n{list.replace(from, to)}"
  }
}

// Two to five holes, mostly rough. One is displaced, with about the metal that it takes to move it,
// and one center has a slip. That center may have a repeat, which may agree with it.
fn slipped_row(seed: u64) -> Sheet {
  var rng = random.new(seed), holes = List<Text>()
  (count, apart) = (2 + rng.below(4), pick(edit rng, [120, 400]))
  (displaced, move) = (rng.below(count), rng.below(200))
  for index, name in ["A", "B", "C", "D", "E"][..count] {
    (size, x) = if index == displaced {
      (130_063 - 2 * move + around(edit rng, pick(edit rng, [10, 200])), move)
    } else {
      (pick(edit rng, [130_030, 129_500, 129_950, 130_500]), 0)
    }

    holes.push(bore(name, apart * index, millimeters(size), "{millimeters(x)} 0"))
  }

  var job = job_of(holes)
  edit centers = job.holes[rng.below(job.holes.size)].centers
  at = rng.below(centers.size)
  sound = copy centers[at]
  centers[at].x += Millimeters.units(1000 * around(edit rng, pick(edit rng, [60, 300, 1500])))
  match rng.below(6) {
    0 => centers.push(Center { ..sound, line: 1000 })
    1 => centers.push(Center { ..centers[at], line: 1000 })
    else => {}
  }

  job
}

test "there's no plan while a center is open, and the answer asks for each one" (seed: u64) {
  job = slipped_row(seed)
  answer = plan_for(job)
  for line in open_centers(job, report_on(job)) {
    expect answer.starts_with("NO PLAN") and answer.contains(line)
  }
}

test "a plan for a row with a slip is what the model says" (seed: u64) {
  job = slipped_row(seed)
  expect plan_for(job) == expected_plan(job, bar_of(job))
}

test "the rows with a slip have open centers in every wording" {
  lines = List
    .filled_by(400, seed => slipped_row(u64(seed)))
    .flat_map(job => open_centers(job, report_on(job)))
    .join("")
  for words in [
    "from the axis of",
    "wouldn't be out of line",
    "was misread",
    "enough metal",
    "too little metal",
  ] {
    expect lines.contains(words)
  }
}

// A row with a slip, in which one hole may lack some centers, or have them short of its diameters.
fn unfinished_row(seed: u64) -> Sheet {
  var job = slipped_row(seed), rng = random.new(seed ^ 1)
  edit centers = job.holes[rng.below(job.holes.size)].centers
  match rng.below(4) {
    0 => centers.truncate(rng.below(3))
    1 => centers[2].depth = 60
    else => {}
  }

  job
}

test "no cut is advised while another hole lists an open or a missing center" (seed: u64) {
  job = unfinished_row(seed)
  printed = report_on(job)
  pending = open_centers(job, printed)
    + lines_under("Not measured yet", printed).filter(line => line.contains("a center"))
  if not pending.is_empty() {
    expect not printed.contains("Can be recut") and plan_for(job).starts_with("NO PLAN")
  }

  // A doubted center holds a cut back even if it's borne out, and nothing else does.
  asked = pending + lines_under("Measure again", printed).filter(line => line.contains("center at"))
  for hole in job.holes {
    others = job.holes
      .map(other => other.name)
      .filter(name => name != hole.name and asked.any(line => line.starts_with("  {name}:")))
    if printed.contains("  {hole.name}: boring it") { expect others.is_empty() }

    wait = "  {hole.name}: no advice on cutting it while there's a doubt about "
    if printed.contains(wait) { expect printed.contains("{wait}{listed(others, "and")}\n") }
  }
}

test "the unfinished rows get every kind of advice, and lack centers in both ways" {
  reports = List.filled_by(400, seed => report_on(unfinished_row(u64(seed)))).join("")
  for words in ["Can be recut", "boring it", "no advice", "a center in the", "clean up there"] {
    expect reports.contains(words)
  }
}

// The numbers in a line of a plan, in mm.
fn numbers_in(line: Str) -> List<F64> {
  line.words()
    .filter_map(word => word.trim_prefix("x=").trim_prefix("y=").trim_suffix(".").to_float())
}

fn mm<D: Decimal>(length: D) -> F64 { F64(length.units) / F64(10.pow(D.places)) }

fn length_of(value: F64) -> Millimeters {
  Millimeters.units((value * 1e6).round().to_int() else panic("it's finite"))
}

// This goes by the printed plan alone, as a crew would. The bar's settings are rounded, which can
// move it by 0.00071 between its bearings, and a center's distance is rounded by up to 0.0005.
test "worked as printed, every hole cleans up and the row passes" (seed: u64) {
  var job = drawn_row(seed)
  printed = plan_for(job)
  if not printed.contains("Set the bar") { return }
  [x0, y0, front, x1, y1, back] = numbers_in(printed.lines()[2]) else panic("it has two settings")
  skim = mm(bar_of(job).skim)

  for index, step in printed.lines()[3..] {
    if step.ends_with("leave") { continue }
    numbers = numbers_in(step)
    weld = if step.contains("weld") { numbers[0] } else { 0.0 }
    (from, to) = (numbers[numbers.size - 2], numbers[numbers.size - 1])
    expect from <= to

    edit hole = job.holes[index]
    widest = hole.diameters.map(diameter => mm(diameter.measured)).max() else panic("it has some")
    for edit center in hole.centers {
      share = (mm(hole.position + center.depth) - front) / (back - front)
      (x, y) = (x0 + share * (x1 - x0), y0 + share * (y1 - y0))
      off = ((mm(center.x) - x).powi(2) + (mm(center.y) - y).powi(2)).sqrt()
      expect from / 2.0 - (widest / 2.0 - weld + off) >= skim - 0.00121
      center.x = length_of(x)
      center.y = length_of(y)
    }

    for edit diameter in hole.diameters { diameter.measured = length_of(from) }
    if step.contains("bush") {
      bush = hole.bushes.first_where(one => mm(one.max) == to) else panic("it's one of the hole's")
      hole.limits = Limits { ..hole.limits, min: bush.min, max: bush.max }
    }
  }

  job.alignment += 0.001  // For the rounding of the bar's settings.
  expect plan_for(job) == "PLAN: nothing to cut\n"
}

type Slip = Millimeters where -0.3 <= it <= 0.3

test "one wrong reading never gets a row cut that would pass" (seed: u64, dx: Slip, dy: Slip) {
  // The row is finished, and only just passes.
  var job = drawn_row(seed)
  for edit hole in job.holes {
    for edit diameter in hole.diameters { diameter.measured = 130.03 }
  }

  furthest = inspection.inspect(job).alignment.offsets.map(offset => offset.distance).max()
  job.alignment = Rounded.units(Int(furthest else panic("it has centers")))
  expect plan_for(job) == "PLAN: nothing to cut\n"

  var rng = random.new(seed)
  edit hole = job.holes[rng.below(job.holes.size)]
  if each(true, false) {
    hole.diameters[rng.below(4)].measured += dx
  } else {
    at = rng.below(hole.centers.size)
    wrong = Center { ..hole.centers[at], x: hole.centers[at].x + dx, y: hole.centers[at].y + dy }
    hole.centers[at] = wrong
    points = alignment.points_of(job.holes)
    point = points.first_where(one => one.line == wrong.line) else panic("it's in the row")
    if alignment.has_agreeing_repeat(point, points, job.alignment) { return }
  }

  expect not plan_for(job).contains("Set the bar")
}

type Shift = Millimeters where -900_000 <= it <= 900_000

test "the same offset on every center changes only the bar's settings" (
  seed: u64,
  dx: Shift,
  dy: Shift,
) {
  var job = drawn_row(seed)
  before = plan_for(job)
  for edit hole in job.holes {
    for edit center in hole.centers {
      center.x += dx
      center.y += dy
    }
  }

  after = plan_for(job)
  expect after.lines().filter(line => not line.starts_with("Set the bar"))
    == before.lines().filter(line => not line.starts_with("Set the bar"))
}
