import ./samples { bore, job_of }

test "a hole has a position for each depth on the sheet that's within it" {
  short = bore("A", 100).replace("length=90", "length=80")
  long = bore("B", 500) + "diameter 80.000001 0 130.03\ncenter 0 0 0\n"
  layout = layout_of(job_of([short, long]).holes)
  expect layout.positions_in(0).sorted() == [100, 110, 145, 180]
  expect layout.positions_in(1).sorted() == [500, 510, 545, 580, 580.000001]
}
