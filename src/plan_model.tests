// A slow model of --plan, from the rules in README.md and NOTES.md. It shares no arithmetic with
// the program, and takes only the report's text from it. It's for sheets at 20 °C whose sizes and
// offsets are whole micrometers, and whose positions are multiples of 5 mm, which is its unit along
// the row.
import ./inspection
import ./report
import ./sheet { Bar, Center, Hole, Sheet }
import ./units { Millimeters }
import ./wording { millimeters, plain }

data Spot { hole: Int, z: i128, x: i128, y: i128 }
data Fit { x: i128, x_slope: i128, y: i128, y_slope: i128, divisor: i128 }

// `number` is 1 to leave a hole, 2 to cut it, 3 to bush it and 4 to weld it.
data Work { number: Int, bush: Int = 0, words: Text }

fn spots_of(job: Sheet) -> List<Spot> {
  var spots = List<Spot>()
  for hole, bore in job.holes {
    for center in bore.centers {
      z = along(bore.position + center.depth)
      spots.push(Spot { hole, z, x: center.x.units / 1000, y: center.y.units / 1000 })
    }
  }

  spots
}

fn along(position: Millimeters) -> i128 { position.units / 5_000_000 }

// Returns none unless there are two depths.
fn fit(spots: [Spot]) -> Fit? {
  n: i128 = spots.size
  z = spots.sum(spot => spot.z)
  spread = spots.sum(spot => (n * spot.z - z) * spot.z)
  if spread == 0 { return none }
  x_slope = spots.sum(spot => (n * spot.z - z) * spot.x)
  y_slope = spots.sum(spot => (n * spot.z - z) * spot.y)
  Fit {
    x: spots.sum(spot => spot.x) * spread - x_slope * z,
    x_slope: n * x_slope,
    y: spots.sum(spot => spot.y) * spread - y_slope * z,
    y_slope: n * y_slope,
    divisor: n * spread,
  }
}

// The spot's x and y are `scale` times too large.
fn Fit.distance(self, spot: Spot, scale: i128 = 1) -> i128 {
  dx = @divisor * spot.x - @x - @x_slope * spot.z
  dy = @divisor * spot.y - @y - @y_slope * spot.z
  unit = @divisor * scale
  (Int(4 * (dx * dx + dy * dy) / (unit * unit)).isqrt() + 1) / 2
}

fn Fit.setting(self, position: Millimeters) -> Text {
  [x, y] = [@x + @x_slope * along(position), @y + @y_slope * along(position)].map(scaled => {
    size = (2 * scaled.abs() + @divisor) / (2 * @divisor)
    millimeters(if scaled < 0 { -size } else { size })
  }) else panic("there are two")

  "x={x} y={y} at {plain(position)}"
}

// Sets are bits, and the first hole's is the highest.
fn is_in(set: Int, hole: Int, job: Sheet) -> Bool { (set >> (job.holes.size - 1 - hole)) % 2 == 1 }

fn fit_of(set: Int, job: Sheet) -> Fit? {
  fit(spots_of(job).filter(spot => is_in(set, spot.hole, job)))
}

fn is_sound(bore: Hole) -> Bool {
  bore.diameters.all(a => bore.diameters.all(b => {
    size = a.measured.units / 1000
    difference = size - b.measured.units / 1000
    bore.limits.min.units <= size <= bore.limits.max.units
      and (a.angle != b.angle or difference <= bore.limits.taper.units)
      and (a.depth != b.depth or difference <= bore.limits.ovality.units)
  }))
}

fn work_on(job: Sheet, bar: Bar, line: Fit, may_leave: Bool) -> List<Work> {
  spots = spots_of(job)
  List.filled_by(job.holes.size, hole => {
    bore = job.holes[hole]
    far = spots.filter(spot => spot.hole == hole).map(spot => line.distance(spot)).max() else 0
    if may_leave and is_sound(bore) and far <= job.alignment.units {
      return Work { number: 1, words: "leave" }
    }

    largest = bore.diameters.map(one => one.measured.units / 1000).max() else 0
    size = largest + 2 * bar.skim.units + 2 * far
    if size <= bore.limits.max.units {
      from = millimeters(max(size, bore.limits.min.units))
      return Work { number: 2, words: "cut to between {from} and {bore.limits.max}" }
    }

    for bush, limits in bore.bushes {
      if size <= limits.max.units {
        from = millimeters(max(size, limits.min.units))
        return Work { number: 3, bush, words: "cut for a bush to between {from} and {limits.max}" }
      }
    }

    weld = millimeters((size - bore.limits.min.units + 1) / 2)
    then = "cut to between {bore.limits.min} and {bore.limits.max}"
    Work { number: 4, words: "weld on {weld} or more, then {then}" }
  })
}

fn planned_work(job: Sheet, bar: Bar, line: Fit) -> List<Work> {
  work = work_on(job, bar, line, true)
  after = spots_of(job).map(spot => if work[spot.hole].number == 1 {
    Spot { ..spot, x: spot.x * line.divisor, y: spot.y * line.divisor }
  } else {
    Spot { ..spot, x: line.x + line.x_slope * spot.z, y: line.y + line.y_slope * spot.z }
  })

  common = fit(after) else panic("the row is fully measured")
  is_in_line = after.all(spot => common.distance(spot, line.divisor) <= job.alignment.units)
  work_on(job, bar, line, is_in_line)
}

fn tally(work: [Work], number: Int) -> Int { work.count(one => one.number == number) }

fn best_set(job: Sheet, bar: Bar) -> Int {
  var costs = List<(Int, Int, Int, i128, Int)>()
  for set in 1..(1 << job.holes.size) {
    line = fit_of(set, job) else panic("the row is fully measured")
    work = planned_work(job, bar, line)
    is_lone = (set & (set - 1)) == 0
    var welds_another = false
    for hole, one in work {
      if one.number == 4 and not is_in(set, hole, job) { welds_another = true }
    }

    if is_lone and welds_another { continue }
    squares = spots_of(job).sum(spot => line.distance(spot) * line.distance(spot))
    costs.push((tally(work, 4), tally(work, 3), tally(work, 2), squares, -set))
  }

  -costs.sorted()[0].4
}

// The centers that no repeat bears out.
fn lone_centers(bore: Hole, job: Sheet) -> List<Center> {
  bore.centers.filter(a => not bore.centers.any(b => {
    (dx, dy) = ((a.x - b.x).units, (a.y - b.y).units)
    a.line != b.line
      and a.depth == b.depth
      and (dx * dx + dy * dy).isqrt() < 1000 * job.alignment.units + 500
  }))
}

fn own_lines(job: Sheet, bar: Bar, set: Int, line: Fit) -> Text {
  before = work_on(job, bar, line, true)
  var text = ""
  for hole, bore in job.holes {
    alone = lone_centers(bore, job)
    for number in (bore.diameters.map(one => one.line) + alone.map(one => one.line)).sorted() {
      var trial = copy job
      trial.holes[hole].diameters.retain(one => one.line != number)
      trial.holes[hole].centers.retain(one => one.line != number)
      var is_less = false
      for at, one in work_on(trial, bar, fit_of(set, trial) else line, true) {
        if (one.number, one.bush) < (before[at].number, before[at].bush) { is_less = true }
      }

      if is_less {
        text.add("  {bore.name}: line {number}: without it, there'd be less work\n")
      }
    }

    if planned_work(job, bar, line)[hole].number is not 2 | 3 { continue }
    depths = bore.diameters.map(one => one.depth).sorted()
    for depth in [depths[0], depths[depths.size - 1]] {
      if bore.centers.all(one => one.depth > depth) or bore.centers.all(one => one.depth < depth) {
        text.add("  {bore.name}: a center at depth {plain(depth)},")
        text.add(" to see if a recut would clean up there\n")
      }
    }
  }

  text
}

// The lines under one of a report's headings that are about a hole. Holes have one-letter names.
pub fn lines_under(title: Str, printed: Str) -> List<Text> {
  body = printed.cut_text("\n{title}\n").1 else return []
  body.cut_text("\n\n").0.lines().filter(line => line[3] == ':').map(line => "{line}\n")
}

// The lines under "Measure again" that name a center which isn't borne out, in whatever words.
pub fn open_centers(job: Sheet, printed: Str) -> List<Text> {
  lone = job.holes.flat_map(bore => lone_centers(bore, job))
  lines_under("Measure again", printed).filter(line => {
    lone.any(center => line.contains("line {center.line})") or line.contains("line {center.line}:"))
  })
}

// Returns the sheet without its mistyped diameters, and the list of them that ends an answer.
pub fn split_mistyped(job: Sheet) -> (Sheet, Text) {
  var others = copy job, list = ""
  for hole, bore in job.holes {
    for one in bore.diameters {
      if 200 * bore.limits.min.units <= one.measured.units <= 5000 * bore.limits.max.units {
        continue
      }

      others.holes[hole].diameters.retain(other => other.line != one.line)
      list.add(
        "  {bore.name}: {millimeters(one.measured.units / 1000)} at depth {plain(one.depth)},"
      )
      list.add(" {one.angle.units / 100}° (line {one.line})\n")
    }
  }

  (others, if list.is_empty() { "" } else { "\nLeft out as mistyped\n{list}" })
}

// The report's lines that ask for a diameter at one place.
pub fn missing_places(job: Sheet) -> List<Text> {
  (others, _) = split_mistyped(job)
  var lines = List<Text>()
  for hole, bore in job.holes {
    for a in bore.diameters {
      for b in bore.diameters {
        if not others.holes[hole].diameters.any(
          one => one.depth == a.depth and one.angle == b.angle
        ) {
          place = "depth {plain(a.depth)}, {b.angle.units / 100}°"
          lines.push_unique("  {bore.name}: the diameter at {place}\n")
        }
      }
    }
  }

  lines
}

pub fn expected_plan(job: Sheet, bar: Bar) -> Text {
  (others, list) = split_mistyped(job)
  plan_from(others, bar, report.write(inspection.inspect(job))) + list
}

// `printed` is the report on the whole sheet, and `job` has none of its mistyped diameters.
fn plan_from(job: Sheet, bar: Bar, printed: Str) -> Text {
  if printed.starts_with("PASS") { return "PLAN: nothing to cut\n" }

  no_plan = "NO PLAN: measure first\n\n"
  faults = lines_under("Out of tolerance", printed).filter(line => not line.contains("out of line"))
  doubts = lines_under("Measure again", printed)
  open = open_centers(job, printed)
  excepted = doubts.filter(line => faults.any(fault => fault[2] == line[2]) and not open.has(line))
  first = doubts.filter(line => not excepted.has(line)) + lines_under("Not measured yet", printed)
  if not first.is_empty() { return no_plan + first.join("") }

  would_pass_by_dropping = report.write(inspection.inspect(job)).starts_with("PASS")
  if would_pass_by_dropping { return "NO PLAN: measure first\n" }

  set = best_set(job, bar)
  line = fit_of(set, job) else panic("the row is fully measured")
  work = planned_work(job, bar, line)
  var steps = ""
  for hole, bore in job.holes {
    is_oversize = faults.any(fault => fault.starts_with("  {bore.name}: oversize"))
    if work[hole].number == 4 and not is_oversize and not excepted.is_empty() {
      return no_plan + excepted.join("")
    }

    steps.add("  {bore.name}: {work[hole].words}\n")
  }

  own = own_lines(job, bar, set, line)
  if not own.is_empty() { return no_plan + own }

  "PLAN: {tally(work, 1)} to leave, {tally(work, 2)} to cut, {tally(work, 3)} to bush,"
    + " {tally(work, 4)} to weld\n\n"
    + "Set the bar to {line.setting(bar.front)} and {line.setting(bar.back)}.\n{steps}"
}
