// A whole report on a row in which a small slip tips the blame onto a sound hole.
import ./samples { bore, fine_bar, job_of, plan_for, report_on }

// B is displaced, and C's middle center, on line 29, has 0.040 for 0.
fn displaced_with_slip() -> List<Text> {
  c = bore("C", 900).replace("center 45 0 0", "center 45 0.040 0")
  [bore("A", 0), bore("B", 420, center: "0.060 0"), c, bore("D", 1320)]
}

test "a slip in a hole that isn't suspected doesn't get a sound hole welded" {
  expect report_on(job_of(displaced_with_slip())) == """
    RECHECK: 2 passed, 0 failed, 2 to recheck

    Hole  Verdict  Smallest  Largest  Taper  Ovality  Off axis
    A     RECHECK   130.030  130.030  0.000    0.000     0.026
    B     RECHECK   130.030  130.030  0.000    0.000     0.039
    C     PASS      130.030  130.030  0.000    0.000     0.024
    D     PASS      130.030  130.030  0.000    0.000     0.011

    Sizes are in mm at 20 °C. The common axis runs from x=0.026 y=0.000 at 10 to x=0.010 y=0.000 at 1400.

    Measure again
      A: the center at depth 45 of C (line 29): without it, A wouldn't be out of line
      Add each new reading as another line. If it bears out a fault, the hole fails. If it shows
      that the old reading was a slip, take that line out yourself, as the checker never will.

    Waiting on other holes
      B: off the common axis, which may have been pulled away by A

    """

  expect plan_for(job_of(displaced_with_slip(), fine_bar)).starts_with("NO PLAN")
}
