# Notes

## Open questions about the spec
None.

## Rules that must always hold
README.md defines *borne out*, *open*, *mistyped*, *rough* and *clean-up size*.

1. A size is corrected for heat exactly, and rounded once to whole micrometers, before it's compared
   with a limit.
2. A suspicious reading is never dropped to make a hole pass, and a hole that hasn't been measured all
   over never passes.
3. Adding the same offset to every center never changes the verdict on their alignment, or anything in
   a plan but the bar's settings. So centers aren't corrected for heat.
4. One wrong diameter, or one wrong center that isn't borne out, never fails a row that would otherwise
   pass, or gets it cut. A wrong depth counts only if some diameter or center line gives the true one.
5. A hole is never called out of line while a center clears it. Clearing never makes a hole pass, and
   never stops one from passing.
6. A hole with a doubtful temperature never passes, and never fails on its diameters.
7. Every mistyped diameter is listed with its line, and changing its size to another mistyped one changes
   nothing but that line of the list. Its hole never passes, and isn't left or recut while one of its
   places has only mistyped diameters.
8. While any center is open, in any wording, or missing, there's no plan and no recut.
9. The crew is never told to recut a hole that has too little metal left. README.md's limits give the
   known exceptions.
10. Worked as planned, every hole cleans up within its planned limits, and the row is in line.

## Other rules

### The sheet
- One line that can't be understood refuses the whole sheet, as do overlapping holes, a repeated name
  and a depth outside its hole. Lines end in LF or CR LF, and any other line break in a comment refuses
  the sheet, since it could hide a reading.
- Limits, the skim and a bush's sizes have at most 3 decimal places and other lengths 6, and none is
  beyond 1 km. Temperatures (-273 to 1000) and angles (0 to 360) have 2 places, and expansions (-100 to
  500) have 3.
- `bar` comes at most once, anywhere, with its front less than its back. A bush's min is above the max of
  its hole and of that hole's earlier bushes, and not above its own max.

### Sizes
- A value exactly on its limit passes. Taper and ovality are differences of rounded sizes, and a center's
  distance from an axis is rounded once too. Half a micrometer rounds up, or away from 0 for a negative
  x or y.
- A repeat at the same depth and angle counts toward both taper and ovality. 180° is the same as 0°.
- If some diameters each explain all of a hole's doubtful faults, only those are to be measured again.
- **Doubtful temperatures.** The hole gets no line about size, taper, ovality, metal or recutting, but
  keeps its table figures and its missing readings. Each doubtful line comes first among its lines under
  "Measure again", in the sheet's order, even if it has no diameters below it.
- **Mistyped diameters.** Neither a bush nor a doubtful temperature changes which they are. In every other
  rule, a hole's diameters are the rest.
  - A mistyped one's depth and angle still count among those at which its hole needs diameters, in the
    sheet's order, and each such place without a real reading is listed as missing. Thirds and directions
    need real readings.
  - The report and every answer to `--plan` end with them, in the sheet's order and with corrected sizes.
  - A plan may leave the hole once those places have real readings. But if only mistyped diameters keep
    the row from passing, there's no plan, and their list is all there is to put right.

### Alignment
- The axis comes from the centers that there are, so a hole's verdict can change as others are measured.
- **Blame.** If a row that's out lines up without one center, each such center is *suspected*, and is to
  be measured again. If some of them are beyond the limit of the other centers' axis, only those are.
  Otherwise:
  1. Holes are set aside until the rest line up or two are left. The next to go is one that leaves the
     rest in line if any does, then the one that leaves them the least sum of squared distances, then the
     one with least far to move, and then the first on the sheet.
  2. If that sets aside more than one hole, each of them is paired with every other hole, and gathers the
     holes that are wholly within the limit of the pair's axis. Such a group of three or more becomes the
     rest if it lines up and is larger, or is as large with a smaller sum of squared distances.
  3. The centers beyond the limit of the rest's axis are suspected, or if there are none, those beyond the
     limit of the common axis. A hole with one is to have it measured again, and a hole with two or more is
     out of line unless it's cleared.
- **Clearing.** One center that isn't borne out clears a hole in any of three ways, and the first way
  that has such a center is taken. A center is left out alone, and the row is then judged by the rule on
  blame, with no further clearing.
  1. The center is in a hole that has a suspected one, and without it none of this hole's is suspected.
  2. Some other x and y for the center would put the whole row in line. Or its own would, at a depth
     within its hole that any diameter or center line gives, even a mistyped one or another hole's. If the
     best x and y miss the limit by 0.002 or less, the owner accepts either answer. Here they may clear at
     0.001 over, and never do at 0.002.
  3. The center is in any other hole, and without it another hole is out of line and none of this hole's
     centers is suspected.

  A cleared hole gets nothing about being out of line, bored on the axis or recut, and is RECHECK unless
  its diameters fail it. Each center that clears it is listed once under it in "Measure again", after its
  diameters and in the sheet's order. Holes that wait on it name it.

### Metal
- Too much metal is gone if two diameters are over the max, which makes the hole *oversize*. It's also gone
  if a hole is out of line and its largest diameter plus twice its furthest center's distance is over the
  max, which makes it *too far off*. Only centers beyond the limit count as a distance to move, whichever
  reading is left out below.
- If being too far off rests on one of the hole's own readings, that reading is to be measured again
  instead. Without a center that isn't borne out, the others are measured anew, from the holes that the row
  then points to, or else from the same ones.
- A hole that fails is recut if it has the metal, has no doubtful or missing reading, and isn't pulled off
  the axis by another. The recut starts at the least size within its limits that's sure to clean up.
- If a hole that's out of line has diameters nearer a face than its centers, a recut allows for the worst,
  which is that its outermost centers are each as far off as its furthest, on opposite sides. If that's
  over the max, centers at its outermost diameters are listed under "Not measured yet" instead.
- A recut on the axis of some holes gives that axis at the hole's two faces, in the sheet's coordinates,
  even if the axis is partly the hole's own.
- **Waiting.** Other holes can hold back the advice that a hole is to be recut or is too far off, but never
  that it's oversize. Call a center *in doubt* if its line under "Measure again" begins "the center at
  depth", even if it's borne out.
  1. If the hole is out of line and no center is in doubt, each center of the other holes that it's measured
     from is left out in turn, unless it's borne out, and the same holes' axis is fitted again. Each center
     that reverses whether it's too far off is to be measured again, in place of the advice.
  2. If that leaves the advice standing, the hole waits on every other hole that lists a center that's in
     doubt or open, or any center under "Not measured yet". They're named together, in the sheet's order.

### Plans
- `--plan` refuses a sheet with no `bar` or with too many holes even if the row passes.
- A cut, with or without a bush, starts from the larger of its min and the clean-up size. A weld is
  (clean-up size − min) ÷ 2, rounded up.
- If the row wouldn't be in line with the worked holes' centers moved onto the axis, no hole is left. If
  it would be in line by 0.002 or less, the owner accepts either answer. Here the test is exact, so the
  holes are left.
- Of axes that take the same work, the plan has the one with the least sum of all centers' squared rounded
  distances, and then that of the set with the first hole on the sheet that the other lacks.
- There's no plan if any of these has lines, and only the first that does is printed:
  1. The report's lines under "Measure again", followed by its lines under "Not measured yet". Under a rough
     hole, the doubts that aren't about an open center are excepted.
  2. All those excepted lines, if the plan welds a hole that isn't oversize.
  3. The plan's own, hole by hole. Each diameter, and each center that isn't borne out, is left out in turn.
     The chosen set's axis is fitted again if two depths remain, and otherwise stays. A line is listed under
     its own hole, in the sheet's order, if any hole takes less work without it than with it, in the order
     leave, cut, each bush, weld. Both sides of that comparison leave every hole that's within its limits.
     Then, if the hole is to be cut or bushed, but not if it's to be welded, a center is asked for at each
     outermost diameter beyond its centers.
