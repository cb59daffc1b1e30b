import ./samples { bore, job_of }

// Returns the costly lines of each hole, for the plan that's best.
fn lines_in(holes: [Text]) -> Text {
  inspected = inspection.inspect(job_of(holes))
  row = planning.row_of(inspected, 0.02)
  plan = row.best_plan()
  "{List.filled_by(holes.size, hole => costly_lines(hole, inspected.holes[hole], row, plan))}"
}

// B starts on line 13, between two sound holes.
fn around(b: Text) -> List<Text> { [bore("A", 0), b, bore("C", 1000)] }

test "a diameter is listed if a smaller bush would do without it" {
  worn = bore("B", 500, "130.600", bushes: 2)
  expect lines_in(around(worn.replace("80 0 130.600", "80 0 131.024"))) == "[[], [19], []]"
  expect lines_in(around(worn.replace("80 0 130.600", "80 0 131.023"))) == "[[], [], []]"
}

test "a diameter is listed if the hole would be left without it, even if it isn't the largest" {
  expect lines_in(around(bore("B", 500).replace("10 90 130.030", "10 90 129.9")))
    == "[[], [16], []]"
}

test "a center is listed unless a repeat bears it out" {
  slipped = bore("B", 500, "129.9", bushes: 1).replace("center 45 0 0", "center 45 0.3 0")
  expect lines_in(around(slipped)) == "[[], [21], []]"
  expect lines_in(around(slipped + "center 45 0.31 0\n")) == "[[], [], []]"
}

test "diameters and centers are listed together, in the sheet's order" {
  // It takes both its widest diameter and its furthest center to put B over its max.
  b = bore("B", 500, "129.9").replace("center 45 0 0", "center 45 0.03 0") + "diameter 80 0 130\n"
  expect lines_in(around(b)) == "[[], [20, 22], []]"
}

test "a center is listed under its own hole if it moves the axis away from another" {
  tilted = bore("A", 0, "128").replace("center 10 0 0", "center 10 0.1 0")
  inspected = inspection.inspect(job_of([tilted, bore("B", 500, bushes: 2)]))
  row = planning.row_of(inspected, 0.02)
  plan = Plan { ..row.best_plan(), reference: [0] }
  expect costly_lines(0, inspected.holes[0], row, plan) == [10]
  expect costly_lines(1, inspected.holes[1], row, plan) == []
}

test "the axis stays as it is if only one depth is left" {
  // A level axis through either of A's centers would let B be left.
  tilted = bore("A", 0, "128").replace("center 45 0 0\n", "").replace("80 0 0", "80 0.02 0")
  inspected = inspection.inspect(job_of([tilted, bore("B", 500, bushes: 2)]))
  row = planning.row_of(inspected, 0.02)
  expect costly_lines(0, inspected.holes[0], row, Plan { ..row.best_plan(), reference: [0] }) == []
}

test "a cut or a bush needs centers at the outermost diameters" {
  hole = bore("A", 0).replace("diameter 10", "diameter 5").replace("diameter 80", "diameter 85")
  findings = inspection.inspect(job_of([hole])).holes[0]
  expect centers_needed(findings, each(Step.cut(130), Step.bush(0, 131))) == [5, 85]
  expect centers_needed(findings, each(Step.leave, Step.weld(1))) == []
}
