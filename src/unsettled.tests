// Whole reports and plans for rows in which a reading is still in doubt, or missing.
import ./inspection
import ./proposal
import ./reader
import ./samples { bore, job_of }

fn plan_for(holes: [Text]) -> Text {
  job = reader.read(job_of(holes, "front=-150 back=1400 skim=0.005"))
  bar = job.bar else panic("every job has a bar")
  inspected = inspection.inspect(job)
  proposal.propose(inspected, bar).write(inspected, bar).trim_suffix("\n")
}

// Its last center, on line 12, has 1.200 for 0.
fn worn_with_slip() -> Text {
  bore("A", 0, "130.500").replace("center 80 0 0", "center 80 1.2 0")
}

test "the bar isn't set by a doubted center, even in a worn hole" {
  expect plan_for([worn_with_slip(), bore("B", 600, "130.500")]) == """
    NO PLAN: measure first

      A: the center at depth 80 (line 12) is 1.200 (x=1.200 y=0.000) from the axis of the other centers
    """
}

test "a repeat that agrees lets the plan go ahead" {
  expect plan_for([worn_with_slip() + "center 80 1.2 0\n", bore("B", 600, "130.500")]) == """
    PLAN: 0 to leave, 0 to cut, 0 to bush, 2 to weld

    Set the bar to x=0.755 y=0.000 at -150 and x=-0.642 y=0.000 at 1400.
      A: weld on 0.908 or more, then cut to between 130.000 and 130.063
      B: weld on 0.325 or more, then cut to between 130.000 and 130.063
    """
}

test "a rough hole's open centers join the first list in the report's order, but not its diameters" {
  a = bore("A", 0).replace("part=20", "part=72")
  b = bore("B", 400, "129.5")
    .replace("80 0 129.5", "80 0 129.6")
    .replace("center 45 0 0", "center 45 0.9 0")
  c = bore("C", 800).replace("part=20", "part=72").replace("center 80 0 0\n", "")
  expect plan_for([a, b, c]) == """
    NO PLAN: measure first

      A: the part and gauge temperatures (line 5) are 52 °C apart
      B: the center at depth 45 (line 20) is 0.900 (x=0.900 y=0.000) from the axis of the other centers
      C: the part and gauge temperatures (line 23) are 52 °C apart
      C: a center in the back third
    """
}
