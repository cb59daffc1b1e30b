// Sheets that show README.md's limits, whose answers follow the rules but could mislead a crew. If
// one of these answers improves, change README.md too.
import ./plan_model { lines_under }
import ./samples { bore, fine_bar, job_of, plan_for, report_on }
import ./sheet { Sheet }

// Four sound holes, after replacing some of them.
fn row_with(changes: [(Int, Text)]) -> Sheet {
  var holes = [bore("A", 0), bore("B", 420), bore("C", 900), bore("D", 1320)]
  for (index, hole) in changes { holes[index] = hole }
  job_of(holes, fine_bar)
}

// The holes that the report says have too much metal gone.
fn condemned(job: Sheet) -> List<Text> {
  lines_under("Too much metal gone", report_on(job)).map(line => Text(line[2..3]))
}

test "a repeat that agrees with a doubted center can pass the row" {
  a = bore("A", 0).replace("center 45 0 0", "center 45 0.050 0")
  expect report_on(job_of([a, bore("B", 600)])).contains("  A: the center at depth 45 (line 11)")
  expect report_on(job_of([a + "center 45 0.050 0\n", bore("B", 600)])).starts_with("PASS")
}

test "a sheet that's cut short after a whole hole can pass" {
  holes = [bore("A", 0), bore("B", 600, "130.500")]
  expect report_on(job_of(holes)).starts_with("FAIL")
  expect report_on(job_of(holes[..1])).starts_with("PASS")
}

test "the report and the plan can weld different holes" {
  job = row_with([(0, bore("A", 0, center: "0.100 0"))])
  expect condemned(job) == ["A"]
  expect plan_for(job).contains("  A: leave\n  B: weld on")
}

test "the report's recut ignores the skim" {
  job = row_with([(1, bore("B", 420, "130.030 130.030 130.062 130.062"))])
  expect report_on(job).contains("  B: to between 130.062 and 130.063")
  expect plan_for(job).contains("  B: weld on")
}

test "a hole that's bored for its bush fails until it's given the bush's limits" {
  bored = row_with([(1, bore("B", 420, "131.055", bushes: 1))])
  expect report_on(bored).starts_with("FAIL") and plan_for(bored).contains("  B: weld on")

  b = bore("B", 420, "131.055").replace("min=130.000 max=130.063", "min=131.000 max=131.063")
  expect report_on(row_with([(1, b)])).starts_with("PASS")
}

test "a slip in a displaced hole can cost a weld" {
  (c, d) = (bore("C", 900, "129.700"), bore("D", 1320, center: "0.100 0"))
  expect plan_for(row_with([(2, c), (3, d)])).contains("1 to cut, 0 to bush, 0 to weld")

  slipped = d.replace("center 45 0.100", "center 45 1.000")
  expect plan_for(row_with([(2, c), (3, slipped)])).contains("  D: weld on 1.020 or more")
}

test "a slip beside a slightly displaced hole can fail a sound one" {
  a = bore("A", 0, center: "0.075 0")
  expect report_on(row_with([(0, a)])).starts_with("RECHECK")

  slipped = bore("C", 900).replace("center 45 0 0", "center 45 0.045 0")
  expect report_on(row_with([(0, a), (2, slipped)])).contains("\nB     FAIL")
}

test "of four holes in two pairs, the wrong one can be blamed" {
  holes = [
    bore("A", 0, center: "0.100 0"),
    bore("B", 120),
    bore("C", 1200, center: "0.010 0"),
    bore("D", 1320, center: "-0.010 0"),
  ]

  expect condemned(job_of(holes)) == ["B"]
}

test "of two close holes, both can be welded where one would do" {
  holes = [bore("A", 0), bore("B", 120, center: "0.500 0")]
  expect plan_for(job_of(holes, fine_bar)).contains("0 to bush, 2 to weld")
}
