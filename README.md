# Bores Out of Line

Checks a line boring crew's measurements of a row of holes. It corrects each diameter to 20 °C,
fits one axis through the centers, and tests each hole for size, taper, ovality and alignment. The
report says what's out of tolerance, what to measure again, what can be recut, and where too much
metal is already gone.

    stet build
    tmp/main examples/boom-foot.sheet

With no file, it reads standard input. That example's report ([in full](test/boom-foot.report))
begins:

    FAIL: 1 passed, 2 failed, 1 to recheck

    Hole         Verdict  Smallest  Largest  Taper  Ovality  Off axis
    left-outer   PASS      130.028  130.034  0.003    0.005     0.007
    left-inner   RECHECK   130.028  130.389  0.361    0.356     0.014
    right-inner  FAIL      129.917  129.921  0.003    0.004     0.041
    right-outer  FAIL      130.042  130.077  0.032    0.003     0.025

| Verdict | Exit code | Meaning |
|-|-|-|
| PASS | 0 | Fully measured, and every reading is within its limits. |
| FAIL | 1 | A fault that doesn't rest on any one diameter or center, within the limits below. |
| RECHECK | 3 | A fault rests on one reading, a reading is missing, or another hole pulls the axis away. |

The exit code is that of the worst hole, or 2 if the sheet can't be read or the report written.

To settle a doubt, add the new reading as another line. If it agrees with the old one, the fault is
confirmed. If it doesn't, the hole stays at RECHECK until you take the wrong line out yourself.

Before a hole is called out of line, each center of every suspected hole is left out in turn. If
that leaves none of the hole's centers suspected, the center *clears* it: the hole is RECHECK unless
its diameters fail it, and that center, which may be another hole's, is to be measured again. A
center isn't tried once it's *borne out* by a repeat at the same depth, no further from it than the
alignment limit.

**Measure three centers in each hole.** Where a hole has only two and something else is wrong in the
row, the sheet often can't tell a slip from a hole that's askew, and a sound hole can fail. And
before you weld a hole for being too far off, settle any doubtful centers in the others, since they
can move the axis that it's measured from.

**In a row that's only just in line, one slip can still fail a sound hole,** even with three centers.
That happens if the row would be slightly out without that center. So if one of a failed hole's
centers is far off and the others only just, measure them again before you weld it.

**Check the temperature lines yourself.** The checker never doubts one, and a wrong one moves all the
diameters below it alike. `part=72` for 27 takes 0.052 off a 100 mm hole in steel. That's enough to
fail a good hole as undersize and advise a recut, or to pass one that's oversize. The same slip in
`gauge=` can send a good hole to be welded. The expansions and limits are taken on trust too.

## The sheet

Lengths are in mm, angles in degrees and temperatures in °C. A `#` starts a comment.

    alignment 0.030                  # how far a center may be from the common axis
    expansion part=11.7 gauge=11.5   # in µm/m/K

    # `at` is where the hole's front face is along the row. Depths run on from there.
    hole left at=0 length=90 min=130.000 max=130.063 taper=0.025 ovality=0.020
    temperature part=27.5 gauge=21   # for the diameters below, until the next hole or temperature
    diameter 10  0 130.041           # depth, angle, size
    diameter 10 90 130.044
    diameter 80  0 130.038
    diameter 80 90 130.043
    center 10 0.102 -0.048           # depth, x, y: from a beam or wire that all the holes share
    center 80 0.105 -0.047

Repeat from `hole` for each of the others. A hole needs diameters and a center in its front third
and in its back third, two angles at least 45° apart, and each of its angles at each of its depths.

- **A corrected size** is size × (1 + gauge's α × (gauge's T − 20)) ÷ (1 + part's α × (part's T − 20)).
- **Taper** is the largest difference between diameters at one angle, and **ovality** the largest at
  one depth.
- **Off axis** is the distance of the hole's furthest center from the least-squares axis of them all.

## What's proved and what's tested

Proved, for any sheet that has been read and checked without a crash:
- A corrected size is the whole micrometer nearest to the formula's exact value.
- A hole passes only if it's fully measured, and all its diameters and centers, with none left out,
  are within their limits. The row passes exactly when every hole does.
- A hole fails on size, taper or ovality exactly when that fault is still there whichever one
  diameter is left out. It fails on alignment only if the row is still out whichever one center is.
- A hole is never called out of line while one of the centers to try clears it. It's spared only if
  one does, and then the centers found for it are exactly those that do.
- Trying centers never makes a hole pass, and never stops one from passing.
- Adding the same offset to every center changes nothing in the judgment of their alignment.
- A recut is advised only within the hole's limits, at a size that reaches every measured diameter
  and covers the move that was found for its centers.

Only tested: reading the sheet; fitting the axis and measuring a center's distance from it, which
the proofs take as given; which holes and centers are suspected in a row that's out, with or without
a center, and by how much, which they take as given too; which other readings are named for measuring
again; when a hole is called too far off to recut; and the report's text, its order and the exit code.
