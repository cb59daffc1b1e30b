import ./samples { bore, job_of }

fn row_with(holes: [Text]) -> Row { row_of(inspection.inspect(job_of(holes)), 0.02) }

test "of two sets, the one with the first hole that the other lacks is tried first" {
  expect "{sets_of(0, 3)}" == "[[0, 1, 2], [0, 1], [0, 2], [0], [1, 2], [1], [2]]"
  expect sets_of(0, max_holes).size == 4095
}

test "an axis that cuts every hole is better than one that welds one" {
  rough = "129.840"
  row = row_with([
    bore("A", 0, rough),
    bore("B", 260, rough),
    bore("C", 900, rough, "0 0.12"),
    bore("D", 1160, rough),
  ])
  expect row.plan_on([0, 1, 3]).steps[2] == :weld(60)
  expect row.best_plan().steps == [:cut(130), :cut(130), :cut(130.036), :cut(130)]
}

test "a lone hole's axis is taken if it welds no other hole" {
  askew = bore("A", 0).replace("center 45 0 0", "center 45 0.002 0").replace("80 0 0", "80 0.004 0")
  plan = row_with([askew, bore("B", 600, "127", "1 0.6")]).best_plan()
  expect plan.reference == [0] and plan.steps == [:leave, :cut(130)]

  // On A's axis, only B would be welded.
  row = row_with([askew, bore("B", 600, "129.9", "1 0.6")])
  expect row.plan_on([0]).tally() == (1, 0, 0)
  expect row.best_plan().reference == [0, 1] and row.best_plan().tally() == (2, 0, 0)
}

test "of two axes that take the same work, the one with the earlier hole on the sheet is taken" {
  front = bore("A", 0, bushes: 1)
  back = bore("B", 500, center: "0 0.48", bushes: 1)
  holes: List<Text> = if each(true, false) { [front, back] } else { [back, front] }
  expect row_with(holes).best_plan().steps == [:leave, :bush(0, 131.03)]
}

test "a lone hole may be welded on its own axis" {
  expect row_with([bore("A", 0, "130.1")]).best_plan().steps == [:weld(70)]
}

test "no hole is left if the row would then be out of line" {
  rough = [bore("C", 900, "129.5"), bore("D", 1160, "129.5")]
  on_one_side = row_with([bore("A", 0, center: "0.03 0"), bore("B", 260, center: "0.03 0")] + rough)
  expect on_one_side.plan_on([2, 3]).steps == [:leave, :leave, :cut(130), :cut(130)]

  opposed = row_with([bore("A", 0, center: "-0.03 0"), bore("B", 260, center: "0.03 0")] + rough)
  expect opposed.plan_on([2, 3]).steps == [:weld(65), :weld(65), :cut(130), :cut(130)]
}

test "the steepest axis doesn't overflow" {
  // A and B are 3 nm long and side by side, and C is a kilometer away.
  tiny = bore("A", 0)
    .replace("length=90", "length=0.000003")
    .replace("center 45 0 0\n", "")
    .replace("center 10 0 0", "center 0 -1000000 0")
    .replace("center 80 0 0", "center 0.000003 1000000 0")
    .replace("diameter 10", "diameter 0")
    .replace("diameter 80", "diameter 0.000003")
  row = row_with([tiny, tiny.replace("A at=0", "B at=0.000003"), bore("C", 1_000_000)])
  expect row.plan_on([0, 1]).scatter.to_i128() is none
  expect row.best_plan().tally() == (2, 0, 0)
}
