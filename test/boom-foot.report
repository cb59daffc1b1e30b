FAIL: 1 passed, 2 failed, 1 to recheck

Hole         Verdict  Smallest  Largest  Taper  Ovality  Off axis
left-outer   PASS      130.028  130.034  0.003    0.005     0.007
left-inner   RECHECK   130.028  130.389  0.361    0.356     0.014
right-inner  FAIL      129.917  129.921  0.003    0.004     0.041
right-outer  FAIL      130.042  130.077  0.032    0.003     0.025

Sizes are in mm at 20 °C. The common axis runs from x=0.103 y=-0.044 at 10 to x=0.171 y=-0.059 at 1400.

Out of tolerance
  right-inner: undersize, min 130.000: 129.917 at depth 10, 0° (line 27)
  right-inner: out of line, limit 0.030: the center at depth 10 (line 31) is 0.058 (x=0.001 y=0.058) from the axis of left-outer, left-inner and right-outer
  right-inner: out of line, limit 0.030: the center at depth 45 (line 32) is 0.056 (x=0.003 y=0.056) from the axis of left-outer, left-inner and right-outer
  right-inner: out of line, limit 0.030: the center at depth 80 (line 33) is 0.054 (x=-0.001 y=0.054) from the axis of left-outer, left-inner and right-outer
  right-outer: oversize, max 130.063: 130.077 at depth 80, 90° (line 40)
  right-outer: taper of 0.032, limit 0.025: 130.074 at depth 80, 0° (line 39) against 130.042 at depth 10, 0° (line 37)

Too much metal gone
  right-outer: 130.074 at depth 80, 0° (line 39) is 0.011 over the max
  right-outer: 130.077 at depth 80, 90° (line 40) is 0.014 over the max

Can be recut
  right-inner: to between 130.037 and 130.063, on the axis of left-outer, left-inner and right-outer, from x=0.146 y=-0.070 at 900 to x=0.150 y=-0.072 at 990

Measure again
  left-inner: 130.389 at depth 80, 0° (line 19): without it, there'd be no oversize, taper or ovality
  Add each new reading as another line. If it bears out a fault, the hole fails. If it shows
  that the old reading was a slip, take that line out yourself, as the checker never will.
