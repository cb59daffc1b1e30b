// There's no plan while any center is open, whichever hole it's listed under.
import ./drawn_rows { slipped_row }
import ./plan_model { expected_plan, open_centers }
import ./samples { bar_of, bore, fine_bar, job_of, plan_for, report_on }

// Its last center, on line 12, has 1.200 for 0.
fn worn_with_slip() -> Text {
  bore("A", 0, "130.500").replace("center 80 0 0", "center 80 1.2 0")
}

test "the bar isn't set by a doubted center, even in a worn hole" {
  expect plan_for(job_of([worn_with_slip(), bore("B", 600, "130.500")], fine_bar)) == """
    NO PLAN: measure first

      A: the center at depth 80 (line 12) is 1.200 (x=1.200 y=0.000) from the axis of the other centers

    """
}

test "a repeat that agrees lets the plan go ahead" {
  holes = [worn_with_slip() + "center 80 1.2 0\n", bore("B", 600, "130.500")]
  expect plan_for(job_of(holes, fine_bar)) == """
    PLAN: 0 to leave, 0 to cut, 0 to bush, 2 to weld

    Set the bar to x=0.755 y=0.000 at -150 and x=-0.642 y=0.000 at 1400.
      A: weld on 0.908 or more, then cut to between 130.000 and 130.063
      B: weld on 0.325 or more, then cut to between 130.000 and 130.063

    """
}

test "a rough hole's open centers join the first list in the report's order, but not its diameters" {
  a = bore("A", 0).replace("part=20", "part=72")
  b = bore("B", 400, "129.5")
    .replace("80 0 129.5", "80 0 129.6")
    .replace("center 45 0 0", "center 45 0.9 0")
  c = bore("C", 800).replace("part=20", "part=72").replace("center 80 0 0\n", "")
  expect plan_for(job_of([a, b, c], fine_bar)) == """
    NO PLAN: measure first

      A: the part and gauge temperatures (line 5) are 52 °C apart
      B: the center at depth 45 (line 20) is 0.900 (x=0.900 y=0.000) from the axis of the other centers
      C: the part and gauge temperatures (line 23) are 52 °C apart
      C: a center in the back third

    """
}

test "there's no plan while a center is open, and the answer asks for each one" (seed: u64) {
  job = slipped_row(seed)
  answer = plan_for(job)
  for line in open_centers(job, report_on(job)) {
    expect answer.starts_with("NO PLAN") and answer.contains(line)
  }
}

test "a plan for a row with a slip is what the model says" (seed: u64) {
  job = slipped_row(seed)
  expect plan_for(job) == expected_plan(job, bar_of(job))
}

test "the rows with a slip have open centers in every wording" {
  lines = List
    .filled_by(400, seed => slipped_row(u64(seed)))
    .flat_map(job => open_centers(job, report_on(job)))
    .join("")
  for words in [
    "from the axis of",
    "wouldn't be out of line",
    "was misread",
    "enough metal",
    "too little metal",
  ] {
    expect lines.contains(words)
  }
}
