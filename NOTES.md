# Notes

## Open questions about the spec
None.

## Rules that must always hold
1. A size is corrected for heat exactly, and rounded once to whole micrometers, before it's
   compared with a limit.
2. A suspicious reading is never dropped to make a hole pass. So a hole with a mistyped diameter
   never passes.
3. Adding the same offset to every center never changes the verdict on their alignment.
4. One wrong diameter never fails a row that would otherwise pass, and nor does one wrong center that
   isn't borne out. Here and in rule 11, a wrong depth counts only if the sheet gives the true one on
   some diameter or center line.
5. A hole that hasn't been measured all over never passes.
6. The crew is never told to recut a hole that has too little metal left. (The limits that the
   owner has settled, below, are the known cases in which they are.)
7. A hole is never called out of line while one of the centers to try clears it.
8. Trying centers never makes a hole pass, and never stops one from passing.
9. A hole with a doubtful temperature never passes, and never fails on its diameters.
10. Worked as planned, every hole cleans up within its planned limits, and the row is in line.
11. One wrong diameter, or one wrong center that isn't borne out, never gets a row cut that would
    otherwise pass.
12. The same offset on every center changes nothing in a plan but the bar's settings.
13. Every diameter that's left out as mistyped is listed, with its line.
14. Changing one mistyped size to another changes nothing but its own line in that list.
15. The rules on mistyped diameters change no answer for a sheet that has none.
16. While any center is open or missing, there's no plan and no recut. A center is *open* if it's listed
    under "Measure again", in any wording, and isn't borne out.
17. No hole is left or recut while one of its places has only mistyped diameters.

## Other rules
- A value exactly on its limit passes. Taper and ovality are differences of rounded sizes, and a
  center's distance from the axis is rounded once too.
- A diameter is mistyped if its corrected size is under a fifth of its hole's min, or over five times
  its max, whatever its bushes and even if a temperature is doubtful. In the rules below, and in rules
  6 and 10, a hole's diameters are the others.
- A mistyped diameter's depth and angle still count among those at which its hole needs diameters, in
  the sheet's order. Each such place without a real reading is listed under "Not measured yet". Thirds
  and directions need real readings.
- The report and every answer to `--plan` end with the mistyped diameters, if there are any, in the
  sheet's order and with corrected sizes.
- A hole with a doubtful temperature (see README.md) gets no line about size, taper, ovality, metal or
  recutting, but keeps its table figures and its missing readings. Each doubtful line comes first
  among its lines under "Measure again", in the sheet's order, even if it has no diameters below it.
- A repeat at the same depth and angle counts toward both taper and ovality. 180° is the same as 0°.
- If some diameters each explain all of a hole's doubtful faults, only those are to be measured again.
- If the row lines up without one center, each such center is to be measured again. If some of them
  are beyond the limit of the other centers' axis, only those are.
- In a misaligned row, holes are set aside until the rest line up or two are left. The next to go is
  one that leaves the rest in line if any does, then the one that leaves them the least sum of squared
  distances, then the one with least far to move, and then the first on the sheet.
- If that sets aside more than one hole, each of them is paired with every other hole, and gathers the
  holes that are wholly within the limit of the pair's axis. Such a group of three or more becomes the
  rest if it lines up and is larger, or is as large with a smaller sum of squared distances.
- A hole with two or more centers off the rest's axis is out of line unless a center clears it, and a
  hole with one is to be measured again. If no center is off that axis, the common axis is used.
- The first centers to try are all those of every hole that has a center named, as out of line or to be
  measured again, except any that's borne out (see README.md). Each is left out alone, and the row
  is judged again with no further trials. It clears a hole if none of that hole's centers is
  then named.
- A hole that's still out of line is cleared if some other x and y for any one center of the row that
  isn't borne out would put the whole row in line. If the best value misses the limit by 0.002 or
  less, the owner accepts either answer. Here it may clear at 0.001 over, and never does at 0.002.
- Wherever other x and y values are tried for a center, so are its own at each depth that any diameter or
  center line gives, even a mistyped diameter's or another hole's, if that's within its hole. It's listed
  once, however many of them would put the row in line.
- If a hole is out of line even then, each remaining center of the row that isn't borne out is left out
  alone, and the row is judged again with no further trials. It clears the hole if none of that hole's
  centers is then named and another hole is out of line.
- A cleared hole gets nothing about being out of line, bored on the axis or recut. It gets a line
  under "Measure again" for each center that clears it, after its diameters and in the sheet's order.
  Holes that wait on it name it, and other holes' verdicts and figures don't change.
- A row of 12 holes with 5 centers each is checked within a second, however far out it is. Far
  larger misaligned rows may be slow: 100 holes of 10 centers take about a minute if two are displaced.
- The axis comes from the centers that there are, so a hole's verdict can change as others are measured.
- Too much metal is gone if oversize is confirmed, or if a hole is out of line and its largest
  diameter plus twice its furthest center's distance is over the max. If that sum rests on one
  of its own readings, the reading is to be measured again. Without a center that isn't borne out, the
  others are measured anew: from the holes that the row then points to, or else from the same ones.
- No recut is advised while a hole has a doubtful or missing reading, or is waiting on another hole.
- While other holes have a line under "Measure again" that begins "the center at depth", a hole that
  would be recut, or called too far off to bore on the axis, waits on all of them instead. An oversize
  hole doesn't wait.
- Otherwise, if it's out of line, each center of the other holes that it's measured from is left out
  in turn, unless it's borne out. The same holes' axis is fitted again, and the sum above is worked
  out anew. Each center that reverses the answer is to be measured again, in place of the advice.
- If a hole that's out of line has diameters nearer a face than its centers, a recut allows for the
  worst: that its outermost centers are each as far off as its furthest, on opposite sides. If that's
  over the max, centers at its outermost diameters are listed under "Not measured yet" instead.
- Last of all, a hole that would still be recut, called too far off or told to wait also waits on every
  other hole that lists an open center, or any center under "Not measured yet". They're all named
  together, in the sheet's order.
- A recut on other holes' axis gives that axis at the hole's two faces, in the sheet's coordinates.
- One line that can't be understood refuses the whole sheet, as do overlapping holes, a repeated
  name and a depth outside its hole. Each hole needs its own temperature line. Lines end in LF or
  CR LF, and any other line break in a comment refuses the sheet, since it could hide a reading.
- Limits have at most 3 decimal places and other lengths 6, and none is beyond 1 km. Temperatures
  (-273 to 1000) and angles (0 to 360) have 2 places, and expansions (-100 to 500) have 3.

### Plans
- `bar` comes at most once, anywhere, with its front less than its back. A `bush` belongs to the hole
  above it. Its min is above the max of that hole and of its earlier bushes, and not above its own
  max. The skim and a bush's sizes are written like limits. Neither line changes the report.
- `--plan` refuses a sheet with no `bar` or with over twelve holes, even if the row passes.
- A hole's clean-up size is its largest diameter, plus twice the skim, plus twice its furthest center's
  distance from the axis. It takes the first of these steps that applies:
  1. Leave it, if all its readings are within the size, taper, ovality and alignment limits.
  2. Cut it, if the clean-up size is at most its max.
  3. Cut for the first bush whose max is enough.
  4. Weld on (clean-up size − min) ÷ 2, rounded up, and then cut to its limits.
- Steps 2 and 3 start from the larger of their min and the clean-up size.
- If the row wouldn't be in line with the worked holes' centers moved onto the axis, step 1 is skipped
  for every hole. If it would be in line by 0.002 or less, the owner accepts either answer. Here the
  test is exact, so the holes are left.
- The least-squares axis of every set of holes is tried, except a lone hole's if it welds another. The
  plan has the fewest welds, then bushes, then cuts, then the least sum of all centers' squared rounded
  distances, and then the set with the first hole on the sheet that the other lacks.
- There's no plan if any of these has lines, and only the first that does is printed:
  - The report's lines under "Measure again", followed by its lines under "Not measured yet". Under a
    hole that fails on size, taper or ovality, the doubts that aren't about an open center are excepted.
  - All those excepted lines, if the plan welds a hole that isn't oversize.
  - The plan's own, hole by hole. Each diameter, and each center that isn't borne out, is left out in
    turn. The same set's axis is fitted again if two depths remain, and otherwise stays. A line is
    listed under its own hole, in the sheet's order, if any hole gets an earlier step or bush without
    it than with it. Step 1 is never skipped on either side of that comparison. Then, if the plan gives
    the hole step 2 or 3, a center is asked for at each outermost diameter beyond its centers.
- Nor is there a plan for a row that only its mistyped diameters keep from passing.
- Twelve holes with five centers each are planned within three seconds.

### Settled by the owner
- Positions, limits and expansions are trusted, and a temperature slip that leaves the part and the
  gauge within 20 °C of each other goes unseen.
- A hole is judged only where it was measured, and not out to its faces.
- Of three holes, the wrong one can be blamed. In longer rows with several holes displaced, the fewest
  holes that are found are blamed.
- A center is an x and a y offset from the crew's reference line, at one depth. Only diameters have an
  angle. Centers aren't corrected for heat, which would break rule 3.
- A diameter or a center is doubtful if a fault would go away without it. So a lone reading 1 µm over
  the limit is measured again, just like a wild one.
- The axis is by least squares over every center, with the tolerance as a radius around it.
- Half a micrometer rounds up, or away from 0 for a negative x or y.
- With another hole's center left out, a hole that's then within the limit isn't short of metal. Only
  centers beyond the limit count as a distance to move, as when one of its own is left out.
- Every recut "on the axis of" some holes gives the figures, even if that axis is partly the hole's own.
- A plan tries only the axes of sets of holes, and a slip in a rough hole can still cost a weld.
- A hole with a mistyped diameter never passes, but a plan may leave it once that place has a real reading.
- When a plan welds a hole, it takes two diameters over the max to make it "oversize", as in the report.
- A hole that's to be welded needs no centers at its outermost diameters.
- `--plan` doesn't refuse bearings that don't have the row between them.
