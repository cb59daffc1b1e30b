// Whole reports on rows in which the advice on cutting one hole rests on other holes' centers.
import ./drawn_rows { unfinished_row }
import ./plan_model { lines_under, open_centers }
import ./samples { bore, job_of, job_without_bar, plan_for, report_on }
import ./wording { listed }

test "a hole isn't recut on its present center while another hole has a center in doubt" {
  holes = [
    bore("A", 0, centers: ["10 0 0", "45 -0.300 0", "80 0 0"]),
    bore("B", 500),
    bore("C", 1000, "129.600", center: "0.150 0"),
  ]

  expect report_on(job_without_bar(holes)) == """
    FAIL: 1 passed, 1 failed, 1 to recheck

    Hole  Verdict  Smallest  Largest  Taper  Ovality  Off axis
    A     RECHECK   130.030  130.030  0.000    0.000     0.192
    B     PASS      130.030  130.030  0.000    0.000     0.025
    C     FAIL      129.600  129.600  0.000    0.000     0.018

    Sizes are in mm at 20 °C. The common axis runs from x=-0.116 y=0.000 at 10 to x=0.150 y=0.000 at 1080.

    Out of tolerance
      C: undersize, min 130.000: 129.600 at depth 10, 0° (line 23)

    Measure again
      A: the center at depth 45 of A (line 10): without it, A wouldn't be out of line
      Add each new reading as another line. If it bears out a fault, the hole fails. If it shows
      that the old reading was a slip, take that line out yourself, as the checker never will.

    Waiting on other holes
      C: no advice on cutting it while there's a doubt about A

    """
}

test "another hole's center doesn't turn a recut into welding" {
  holes = [
    bore("A", 0),
    bore("B", 260),
    bore("C", 900, centers: ["10 0 0", "45 0 0", "80 -0.035 0"]),
    bore("D", 1160, "129.750", center: "0.150 0"),
  ]

  expect report_on(job_without_bar(holes)) == """
    FAIL: 2 passed, 1 failed, 1 to recheck

    Hole  Verdict  Smallest  Largest  Taper  Ovality  Off axis
    A     PASS      130.030  130.030  0.000    0.000     0.023
    B     PASS      130.030  130.030  0.000    0.000     0.008
    C     RECHECK   130.030  130.030  0.000    0.000     0.103
    D     FAIL      129.750  129.750  0.000    0.000     0.064

    Sizes are in mm at 20 °C. The common axis runs from x=-0.023 y=0.000 at 10 to x=0.092 y=0.000 at 1240.

    Out of tolerance
      D: undersize, min 130.000: 129.750 at depth 10, 0° (line 32)
      D: out of line, limit 0.030: the center at depth 10 (line 36) is 0.165 (x=0.165 y=0.000) from the axis of A, B and C
      D: out of line, limit 0.030: the center at depth 45 (line 37) is 0.165 (x=0.165 y=0.000) from the axis of A, B and C
      D: out of line, limit 0.030: the center at depth 80 (line 38) is 0.166 (x=0.166 y=0.000) from the axis of A, B and C

    Measure again
      D: line 29: without it, there'd be enough metal to recut
      Add each new reading as another line. If it bears out a fault, the hole fails. If it shows
      that the old reading was a slip, take that line out yourself, as the checker never will.

    Waiting on other holes
      C: off the common axis, which may have been pulled away by D

    """
}

test "another hole's center doesn't turn welding into a recut" {
  holes = [
    bore("A", 0),
    bore("B", 260),
    bore("C", 900, centers: ["10 0 0", "45 0 0", "80 0.035 0"]),
    bore("D", 1160, "129.780", center: "0.150 0"),
  ]

  expect report_on(job_without_bar(holes)) == """
    FAIL: 2 passed, 1 failed, 1 to recheck

    Hole  Verdict  Smallest  Largest  Taper  Ovality  Off axis
    A     PASS      130.030  130.030  0.000    0.000     0.023
    B     PASS      130.030  130.030  0.000    0.000     0.011
    C     RECHECK   130.030  130.030  0.000    0.000     0.074
    D     FAIL      129.780  129.780  0.000    0.000     0.053

    Sizes are in mm at 20 °C. The common axis runs from x=-0.023 y=0.000 at 10 to x=0.104 y=0.000 at 1240.

    Out of tolerance
      D: undersize, min 130.000: 129.780 at depth 10, 0° (line 32)
      D: out of line, limit 0.030: the center at depth 10 (line 36) is 0.135 (x=0.135 y=0.000) from the axis of A, B and C
      D: out of line, limit 0.030: the center at depth 45 (line 37) is 0.135 (x=0.135 y=0.000) from the axis of A, B and C
      D: out of line, limit 0.030: the center at depth 80 (line 38) is 0.134 (x=0.134 y=0.000) from the axis of A, B and C

    Measure again
      D: line 29: without it, there'd be too little metal to recut
      Add each new reading as another line. If it bears out a fault, the hole fails. If it shows
      that the old reading was a slip, take that line out yourself, as the checker never will.

    Waiting on other holes
      C: off the common axis, which may have been pulled away by D

    """
}

test "a hole isn't recut before the other holes have their centers" {
  a = bore("A", 0, "129.950", "0.100 0")
  holes = [a, bore("B", 420, centers: []), bore("C", 900), bore("D", 1320)]
  expect report_on(job_of(holes)) == """
    FAIL: 2 passed, 1 failed, 1 to recheck

    Hole  Verdict  Smallest  Largest  Taper  Ovality  Off axis
    A     FAIL      129.950  129.950  0.000    0.000     0.009
    B     RECHECK   130.030  130.030  0.000    0.000         -
    C     PASS      130.030  130.030  0.000    0.000     0.023
    D     PASS      130.030  130.030  0.000    0.000     0.017

    Sizes are in mm at 20 °C. The common axis runs from x=0.096 y=0.000 at 10 to x=-0.017 y=0.000 at 1400.

    Out of tolerance
      A: undersize, min 130.000: 129.950 at depth 10, 0° (line 6)

    Not measured yet
      B: a center in the front third
      B: a center in the back third

    Waiting on other holes
      A: no advice on cutting it while there's a doubt about B

    """
}

// Its middle center, on line 11, has -0.800 for 0.400.
fn rough_with_slip() -> Text {
  bore("A", 0, "129.500", "0.400 0").replace("center 45 0.400", "center 45 -0.800")
}

test "a hole isn't recut while another's metal rests on one center" {
  expect report_on(job_of([rough_with_slip(), bore("B", 120, "129.950")])) == """
    FAIL: 0 passed, 2 failed, 0 to recheck

    Hole  Verdict  Smallest  Largest  Taper  Ovality  Off axis
    A     FAIL      129.500  129.500  0.000    0.000     0.800
    B     FAIL      129.950  129.950  0.000    0.000     0.000

    Sizes are in mm at 20 °C. The common axis runs from x=0.000 y=0.000 at 10 to x=0.000 y=0.000 at 200.

    Out of tolerance
      A: undersize, min 130.000: 129.500 at depth 10, 0° (line 6)
      A: out of line, limit 0.030: the center at depth 10 (line 10) is 0.400 (x=0.400 y=0.000) from the axis of A and B
      A: out of line, limit 0.030: the center at depth 45 (line 11) is 0.800 (x=-0.800 y=0.000) from the axis of A and B
      A: out of line, limit 0.030: the center at depth 80 (line 12) is 0.400 (x=0.400 y=0.000) from the axis of A and B
      B: undersize, min 130.000: 129.950 at depth 10, 0° (line 15)

    Measure again
      A: line 11: without it, there'd be enough metal to recut
      Add each new reading as another line. If it bears out a fault, the hole fails. If it shows
      that the old reading was a slip, take that line out yourself, as the checker never will.

    Waiting on other holes
      B: no advice on cutting it while there's a doubt about A

    """
}

test "a hole isn't called too far off before the other holes have their centers" {
  b = bore("B", 420, center: "0.150 0")
  printed = report_on(job_of([bore("A", 0), b, bore("C", 900), bore("D", 1320, centers: [])]))
  expect printed.contains("  B: no advice on cutting it while there's a doubt about D\n")
  expect not printed.contains("Too much metal gone")
}

test "a hole isn't recut while another needs a center at its outermost diameter" {
  b = bore("B", 420, "129.820", "0.120 0").replace("center 80", "center 60")
  holes = [bore("A", 0), b, bore("C", 900), bore("D", 1320, "129.9"), bore("E", 1700)]
  printed = report_on(job_of(holes))
  expect printed.contains("  B: a center at depth 80, to see if a recut would clean up there\n")
  expect printed.ends_with("  D: no advice on cutting it while there's a doubt about B\n")
}

test "a hole that already waits names them all, in the sheet's order" {
  holes = [
    bore("A", 0).replace("center 80 0 0\n", ""),
    bore("B", 300, "129.900"),
    bore("C", 600).replace("center 45 0 0", "center 45 0.06 0"),
    bore("D", 900, centers: []),
  ]

  expect report_on(job_of(holes))
    .ends_with("  B: no advice on cutting it while there's a doubt about A, C and D\n")
}

test "a missing center doesn't hold back the advice on its own hole, or on one that's oversize" {
  b = bore("B", 420, center: "0.150 0").replace("center 80", "center 50")
  printed = report_on(job_of([bore("A", 0, "130.1"), b, bore("C", 900), bore("D", 1320)]))
  expect printed.contains("  B: a center in the back third\n")
  expect printed.contains("  B: boring it on the axis takes it to 130.330")
  expect printed.contains("  A: 130.100 at depth 10, 0° (line 6) is 0.037 over the max\n")
}

test "another hole's doubtful or missing diameter doesn't hold back a recut" {
  b = bore("B", 420, "129.820", "0.100 0").replace("80 0 129.820", "80 0 129.900")
  c = bore("C", 900).replace("diameter 80 90 130.030\n", "")
  printed = report_on(job_of([bore("A", 0), b, c, bore("D", 1320, "129.9"), bore("E", 1700)]))
  expect printed.contains("  B: line 17: without it, there'd be enough metal to recut\n")
  expect printed.contains("  D: to between 130.000 and 130.063, on its present center\n")
}

test "no cut is advised while another hole lists an open or a missing center" (seed: u64) {
  job = unfinished_row(seed)
  printed = report_on(job)
  pending = open_centers(job, printed)
    + lines_under("Not measured yet", printed).filter(line => line.contains("a center"))
  if not pending.is_empty() {
    expect not printed.contains("Can be recut") and plan_for(job).starts_with("NO PLAN")
  }

  // A doubted center holds a cut back even if it's borne out, and nothing else does.
  asked = pending + lines_under("Measure again", printed).filter(line => line.contains("center at"))
  for hole in job.holes {
    others = job.holes
      .map(other => other.name)
      .filter(name => name != hole.name and asked.any(line => line.starts_with("  {name}:")))
    if printed.contains("  {hole.name}: boring it") { expect others.is_empty() }

    wait = "  {hole.name}: no advice on cutting it while there's a doubt about "
    if printed.contains(wait) { expect printed.contains("{wait}{listed(others, "and")}\n") }
  }
}

test "the unfinished rows get every kind of advice, and lack centers in both ways" {
  reports = List.filled_by(400, seed => report_on(unfinished_row(u64(seed)))).join("")
  for words in ["Can be recut", "boring it", "no advice", "a center in the", "clean up there"] {
    expect reports.contains(words)
  }
}
