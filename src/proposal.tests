import ./samples { bore, job_of, plan_for }

test "another axis saves a hole that the report would weld" {
  rough = "129.840"
  holes = [
    bore("A", 0, rough),
    bore("B", 260, rough),
    bore("C", 900, rough, "0 0.120"),
    bore("D", 1160, rough),
  ]

  expect plan_for(job_of(holes)) == """
    PLAN: 0 to leave, 4 to cut, 0 to bush, 0 to weld

    Set the bar to x=0.000 y=-0.004 at -150 and x=0.000 y=0.064 at 1400.
      A: cut to between 130.000 and 130.063
      B: cut to between 130.000 and 130.063
      C: cut to between 130.036 and 130.063
      D: cut to between 130.000 and 130.063

    """
}

test "each hole takes the first step that applies" {
  holes = [
    bore("A", 0, "130.030", "0.100 -0.050"),
    bore("B", 260, "129.500", "0.100 0.150"),
    bore("C", 500, "130.623", "0.300 -0.050", bushes: 2),
    bore("D", 700, "130.900", "0.100 -0.350", bushes: 2),
    bore("E", 900, "131.001", "-0.500 -0.050", bushes: 2),
    bore("F", 1160, "130.030", "0.100 -0.050"),
  ]

  expect plan_for(job_of(holes)) == """
    PLAN: 2 to leave, 1 to cut, 2 to bush, 1 to weld

    Set the bar to x=0.100 y=-0.050 at -150 and x=0.100 y=-0.050 at 1400.
      A: leave
      B: cut to between 130.000 and 130.063
      C: cut for a bush to between 131.063 and 131.063
      D: cut for a bush to between 132.000 and 132.063
      E: weld on 1.121 or more, then cut to between 130.000 and 130.063
      F: leave

    """
}

test "a rough hole is cut on the axis of one finished hole" {
  a = bore("A", 0, center: "0.012 0")
    .replace("10 0.012", "10 0.010")
    .replace("80 0.012", "80 0.014")
  b = bore("B", 600, "127.100", "1.000 0.600")
    .replace("80 0 127.100", "80 0 126.900")
    .replace("80 90 127.100", "80 90 126.900")
  expect plan_for(job_of([a, b], "front=-100 back=800 skim=0.050")) == """
    PLAN: 1 to leave, 1 to cut, 0 to bush, 0 to weld

    Set the bar to x=0.004 y=0.000 at -100 and x=0.055 y=0.000 at 800.
      A: leave
      B: cut to between 130.000 and 130.063

    """
}

test "holes are only left if the row will then be in line" {
  holes = [
    bore("A", 0, center: "-0.030 0", bushes: 1),
    bore("B", 260, center: "0.040 0", bushes: 1),
    bore("C", 900, center: "-0.035 0", bushes: 1),
    bore("D", 1160, "129.500", "0.150 0", bushes: 1),
  ]

  expect plan_for(job_of(holes)) == """
    PLAN: 2 to leave, 1 to cut, 1 to bush, 0 to weld

    Set the bar to x=-0.044 y=0.000 at -150 and x=0.182 y=0.000 at 1400.
      A: leave
      B: leave
      C: cut for a bush to between 131.000 and 131.063
      D: cut to between 130.000 and 130.063

    """
}

test "one wild diameter gets no plan" {
  b = bore("B", 500).replace("80 0 130.030", "80 0 130.330")
  expect plan_for(job_of([bore("A", 0), b, bore("C", 1000)])) == """
    NO PLAN: measure first

      B: 130.330 at depth 80, 0° (line 17): without it, there'd be no oversize, taper or ovality

    """
}

test "the plan asks for its own readings, hole by hole" {
  b = bore("B", 260, "129.500").replace("diameter 10", "diameter 5")
  c = bore("C", 900, "130.600", bushes: 2).replace("80 0 130.600", "80 0 131.600")
  expect plan_for(job_of([bore("A", 0), b, c, bore("D", 1160)])) == """
    NO PLAN: measure first

      B: a center at depth 5, to see if a recut would clean up there
      C: line 28: without it, there'd be less work

    """
}

test "a row that passes has nothing to cut" {
  expect plan_for(job_of([bore("A", 0, bushes: 1), bore("B", 600, center: "0.010 0")]))
    == "PLAN: nothing to cut\n"
}

test "the report's doubts come before its missing readings, and leave out a rough hole's" {
  a = bore("A", 0, "129.5").replace("80 0 129.5", "80 0 129.6").replace("center 80 0 0\n", "")
  b = bore("B", 500).replace("part=20", "part=72")
  expect plan_for(job_of([a, b, bore("C", 1000)])) == """
    NO PLAN: measure first

      B: the part and gauge temperatures (line 13) are 52 °C apart
      A: a center in the back third

    """
}

test "a rough hole's doubts only count if a hole that isn't oversize is to be welded" {
  a = bore("A", 0, "129.5").replace("80 0 129.5", "80 0 129.6")
  sound = [bore("B", 300), bore("C", 600)]
  expect plan_for(job_of([a] + sound + [bore("D", 900, "130.1")]))
    .starts_with("PLAN: 2 to leave, 1 to cut, 0 to bush, 1 to weld")

  // D has one diameter over its max, which doesn't make it oversize.
  d = bore("D", 900, "129.5").replace("80 0 129.5", "80 0 130.1")
  expect plan_for(job_of([a] + sound + [d])) == """
    NO PLAN: measure first

      A: 129.600 at depth 80, 0° (line 8): without it, there'd be no taper or ovality
      D: 130.100 at depth 80, 0° (line 35): without it, there'd be no oversize, taper or ovality

    """
}
