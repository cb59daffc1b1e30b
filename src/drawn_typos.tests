// Reports and plans for drawn rows that have mistyped diameters.
import random
import ./drawn_rows { mistyped_row, mistyped_size }
import ./plan_model { expected_plan, lines_under, missing_places, split_mistyped }
import ./samples { bar_of, plan_for, report_on }
import ./wording { millimeters, plain }

test "a plan for a row with mistyped diameters is what the model says" (seed: u64) {
  job = mistyped_row(seed)
  expect plan_for(job) == expected_plan(job, bar_of(job))
}

test "the rows with mistyped diameters get every kind of answer but a pass" {
  plans = List.filled_by(150, seed => plan_for(mistyped_row(u64(seed)))).join("")
  expect not plans.contains("nothing to cut")
  for words in [
    "first\n\nLeft out", "the diameter at", ": leave", ": cut to", "for a bush", "weld on",
  ] {
    expect plans.contains(words)
  }
}

// A report's table and its lines about holes, except those that a missing diameter can change.
fn apart_from_cuts(printed: Str) -> List<Text> {
  words = ["the diameter at", ": to between", "boring it", "no advice", "recut"]
  (overview, rest) = printed.cut_text("°C. ")
  items = (rest else "").lines().filter(line => line.size > 3 and line[3] == ':')
  [Text(overview)]
    + items.filter(line => not words.any(one => line.contains(one))).map(line => Text(line))
}

test "a report is that of the other diameters and a list, but passes no hole in it" (seed: u64) {
  job = mistyped_row(seed)
  (others, list) = split_mistyped(job)
  var expected = report_on(others) + list
  for hole in job.holes {
    if list.contains("  {hole.name}: ") {
      expected = expected.replace("\n{hole.name}     PASS   ", "\n{hole.name}     RECHECK")
    }
  }

  verdicts = expected.lines()[3..3 + job.holes.size].map(row => Text(row[6..13].trim()))
  (passed, failed) = (verdicts.count(one => one == "PASS"), verdicts.count(one => one == "FAIL"))
  headline = "{if failed > 0 { "FAIL" } else { "RECHECK" }}: {passed} passed, {failed} failed,"
    + " {verdicts.size - passed - failed} to recheck"
  expected = headline + expected[expected.lines()[0].size..]
  printed = report_on(job)
  if missing_places(job) == missing_places(others) {
    expect printed == expected
  } else if not printed.contains("was misread") {  // A center is tried at a mistyped one's depth.
    expect apart_from_cuts(printed) == apart_from_cuts(expected)
  }
}

test "each place that lacks a real diameter is asked for, and its hole isn't cut or left" (
  seed: u64,
) {
  job = mistyped_row(seed)
  printed = report_on(job)
  missing = missing_places(job)
  expect lines_under("Not measured yet", printed).filter(line => line.contains("the diameter at"))
    == missing
  for line in missing {
    expect not lines_under("Can be recut", printed).any(recut => recut[2] == line[2])
    expect plan_for(job).starts_with("NO PLAN") and plan_for(job).contains(line)
  }
}

test "another mistyped size changes only its own line in the list" (seed: u64) {
  var job = mistyped_row(seed), rng = random.new(seed)
  before = [report_on(job), plan_for(job)]

  edit hole = job.holes.first_where(one => one.diameters.any(d => not (26 <= d.measured <= 650)))
    else panic("the row has a mistyped diameter")
  edit typo =
    hole.diameters.first_where(d => not (26 <= d.measured <= 650)) else panic("it has one")
  was = typo.measured
  typo.measured = mistyped_size(edit rng)
  place = "at depth {plain(typo.depth)}, {typo.angle.units / 100}° (line {typo.line})\n"
  from = "  {hole.name}: {millimeters(was.units / 1000)} {place}"
  to = "  {hole.name}: {millimeters(typo.measured.units / 1000)} {place}"

  for at, after in [report_on(job), plan_for(job)] {
    (answer, some(list)) = before[at].cut_text("Left out as mistyped\n") else panic("it's listed")
    expect list.contains(from)
    expect after == "{answer}Left out as mistyped\n{list.replace(from, to)}"
  }
}
