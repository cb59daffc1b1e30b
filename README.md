# Bores Out of Line

Checks a line boring crew's measurements of a row of holes. It corrects each diameter to 20 °C,
fits one axis through the centers, and tests each hole for size, taper, ovality and alignment. The
report says what's out of tolerance, what to measure again, what can be recut, and where too much
metal is already gone. With `--plan`, it [plans one cut for the whole row](#planning-a-cut) instead.

    stet build
    tmp/main examples/boom-foot.sheet

With no file, it reads standard input. That example's report ([in full](test/boom-foot.report))
begins:

    FAIL: 1 passed, 2 failed, 1 to recheck

    Hole         Verdict  Smallest  Largest  Taper  Ovality  Off axis
    left-outer   PASS      130.028  130.034  0.003    0.005     0.007
    left-inner   RECHECK   130.028  130.389  0.361    0.356     0.014
    right-inner  FAIL      129.917  129.921  0.003    0.004     0.041
    right-outer  FAIL      130.042  130.077  0.032    0.003     0.025

| Verdict | Exit code | Meaning |
|-|-|-|
| PASS | 0 | Fully measured, and every reading is within its limits. |
| FAIL | 1 | A fault that doesn't rest on any one diameter or center, within the limits below. |
| RECHECK | 3 | A fault rests on one reading, a temperature is doubtful, a reading is missing or mistyped, or another hole pulls the axis away. |

The exit code is that of the worst hole, or 2 if the sheet can't be read or the report written.

To settle a doubt, add the new reading as another line under its own hole, with a new temperature
line if that has changed. If it agrees with the old one, the fault is confirmed, or you're asked for
the reading that it's compared with. If it shows that the old one was a slip, the hole stays at
RECHECK until you take the wrong line out yourself.

A diameter is *mistyped* if its corrected size is less than a fifth of its hole's min, or more than
five times its max, as when a decimal point is misplaced or the size is in inches. A size exactly on
either bound isn't, bushes don't move the bounds, and a doubtful temperature makes no difference. The
hole's figures, faults and advice come from its other diameters. It still needs a real reading at the
mistyped one's depth and angle, and isn't recut or left until it has one. The report ends with a list:

    Left out as mistyped
      A: 13.034 at depth 10, 90° (line 6)

**A hole in that list never passes,** since no reading is dropped to make one pass. Even once the place
has been measured again, correct the line or take it out yourself.

**A smaller typing slip is still taken for a reading,** such as 103.034 for 130.034.

Before a hole is called out of line, each center of every suspected hole is left out in turn. If
that leaves none of the hole's centers suspected, the center *clears* it: the hole is RECHECK unless
its diameters fail it, and that center, which may be another hole's, is to be measured again. A
center isn't tried once it's *borne out* by a repeat at the same depth, no further from it than the
alignment limit.

A row that's only just in line can need every one of its centers. So a hole is also cleared if some
other x and y for any one center that isn't borne out would put the whole row in line, or if its own x
and y would at another depth. Each such center is to be measured again.

A slip that's too small to be suspected can still tip the blame onto the wrong hole. So last of all, each
remaining center that isn't borne out is left out in turn. It clears a hole if another is then out of line,
and none of this one's centers is suspected.

A temperature line is *doubtful* if the part and the gauge are more than 20 °C apart, unless another
temperature line of that hole has both figures within 3 °C of it. The hole is then RECHECK, or FAIL if
it's out of line, and its sizes aren't judged. If the part really was that hot, add a second line.

Other holes' centers set the axis that a hole is cut on. So the report doesn't say to recut a hole, or
that it's too far off to recut, while another hole lists a center that's missing or *open*, which means
that it's under "Measure again" and isn't borne out. And if one center of another hole decides between
those two, it asks for that center instead.

**Take centers at depths that you use elsewhere on the sheet.** A center is tried at each depth that any
diameter or center line gives, if that's within its hole. No other depth is tried. So in a row that's only
just in line, 4.7 for 47 can fail a sound hole and get it welded, unless another line has 47.

**Measure three centers in each hole.** Where a hole has only two and something else is wrong in the
row, the sheet often can't tell a slip from a hole that's askew, and a sound hole can fail.

**Measure close to the faces.** A hole is judged only where it was measured, and one that's askew is
further off at its faces than at its centers.

**Of three holes, the wrong one can be blamed.** Any two nearly line up, so a small displacement can
get a sound hole sent for welding. Moving the one that's named still straightens the row.

**Don't set the bar for a recut by the common axis.** The hole that's out of line has dragged it. Use
the x and y that the recut gives for the hole's two faces.

**Check small differences in temperature yourself.** A slip that leaves the part and the gauge within
20 °C of each other goes unseen, and moves all the diameters below it alike: `part=37` for 27 takes
0.012 off a 100 mm hole in steel. Each hole's `at=`, the limits and the expansions are trusted too.

## The sheet

Lengths are in mm, angles in degrees and temperatures in °C. A `#` starts a comment.

    alignment 0.030                  # how far a center may be from the common axis
    expansion part=11.7 gauge=11.5   # in µm/m/K

    # `at` is where the hole's front face is along the row. Depths run on from there.
    hole left at=0 length=90 min=130.000 max=130.063 taper=0.025 ovality=0.020
    temperature part=27.5 gauge=21   # for the diameters below, until the next hole or temperature
    diameter 10  0 130.041           # depth, angle, size
    diameter 10 90 130.044
    diameter 80  0 130.038
    diameter 80 90 130.043
    center 10 0.102 -0.048           # depth, x, y: from a beam or wire that all the holes share
    center 80 0.105 -0.047

Repeat from `hole` for each of the others. A hole needs diameters and a center in its front third
and in its back third, two angles at least 45° apart, and each of its angles at each of its depths.

- **A corrected size** is size × (1 + gauge's α × (gauge's T − 20)) ÷ (1 + part's α × (part's T − 20)).
- **Taper** is the largest difference between diameters at one angle, and **ovality** the largest at
  one depth.
- **Off axis** is the distance of the hole's furthest center from the least-squares axis of them all.

## Planning a cut

`tmp/main --plan SHEET` picks one axis to bore the whole row on, for up to twelve holes. The sheet needs a
`bar` line, anywhere, and each hole may list bushes, smallest first. Neither changes the report.

    bar front=-150 back=1400 skim=0.020   # where its bearings are along the row, and its least cut
    bush min=132.000 max=132.063          # under a hole: limits that it may be bored to instead

A plan looks like this:

    PLAN: 1 to leave, 1 to cut, 1 to bush, 1 to weld

    Set the bar to x=0.100 y=-0.050 at -150 and x=0.100 y=-0.050 at 1400.
      A: leave
      B: cut to between 130.000 and 130.063
      C: cut for a bush to between 132.000 and 132.063
      D: weld on 1.121 or more, then cut to between 130.000 and 130.063

| First line | Exit code | Meaning |
|-|-|-|
| `PLAN: nothing to cut` | 0 | The row passes. |
| `PLAN: 1 to leave, …` | 1 | Set the bar as it says, and give each hole its step. |
| `NO PLAN: measure first` | 3 | Take the readings that it lists, put right any that are mistyped, and run it again. |

A plan works from the diameters that aren't mistyped, and ends with the same list as the report, with
or without a plan. If only mistyped diameters keep the row from passing, there's no plan, and that list
is all there is to put right.

A hole's *clean-up size* is its largest diameter, plus twice the skim, plus twice its furthest center's
distance from the axis. A hole that's within all its limits is left, so long as the row will then be in
line. Any other is cut if its max is enough for that size, or else cut for the first bush whose max is,
or else welded. The axis that's taken has the fewest welds, then bushes, then cuts. [NOTES.md](NOTES.md#plans)
has the exact rules.

**Only some axes are tried:** the least-squares axis of each set of holes, except a lone hole's if it
welds another. Some other axis may take less work.

There's no plan while any center is missing or open, even in a hole that has to be cut anyway. A repeat
that agrees settles it.

**A slip in a rough hole can still cost a weld.** A hole that fails on size, taper or ovality doesn't have
every doubtful diameter measured again, and readings are only left out on the set of holes that was chosen.
A wild diameter can also thicken a weld with no warning, so read the report's "Measure again" before you cut.

**A weld is only worked out between the hole's centers.** If the hole is askew, it takes more near its faces.

**Keep the row between the bearings.** A plan is for the exact axis, and the bar's settings are rounded to
0.001. That moves it by less than 0.001 between the bearings, but by more the further it is beyond them.

## What's proved and what's tested

The proofs cover every run that ends without a crash. That none crashes is only tested, though an
overflow is checked for at run time and would stop the program.

**One wrong reading** should never fail a good row, or get it cut. That's proved for a diameter, and for
the x and y of a center that isn't borne out. It's proved for such a center's depth too, if another line of
the sheet gives the true one.

**Reading.** A sheet that's accepted has a hole for each hole line, with exactly the bushes,
temperatures, diameters and centers written below it, and with the values written. It has a bar exactly
when there's a bar line, with that line's values. Each diameter has the latest temperatures of its own
hole, and no line but a blank one or a comment is passed over. Only tested: that a proper sheet is
accepted, which mistakes refuse one, such as an odd line break in a comment or a bush that's too small,
and the messages.

**Mistyped diameters.** The diameters that are left out are exactly those beyond the bounds, and each is
recorded with its line, place and corrected size, in the sheet's order. The hole that's judged is the
sheet's in every other way, and is the same whatever the mistyped sizes are. A hole that has one never
passes. A hole isn't recut, and its row isn't planned, until it has a real reading wherever the sheet gives
it a diameter. Only tested: that the list is printed, and that a mistyped size changes no other line of a
report or a plan.

The rules below speak only of the diameters that aren't mistyped.

**Sizes.** A corrected size is the whole micrometer nearest to the formula's exact value. A hole fails
on size, taper or ovality exactly when none of its temperatures is doubtful and that fault is still
there whichever one diameter is left out, so changing one diameter of a good hole never fails it. Only
tested: which diameters are quoted, or named for measuring again, and which missing readings are listed.

**Temperatures.** The lines that are doubted are exactly those of the rule above. A hole that has one
never passes, fails only for being out of line, and gets no advice on its metal.

**Alignment.**
- No line is closer to the centers, by least squares, than the common axis. A center's distance from
  an axis is exact, and then rounded once.
- Adding the same offset to every center changes nothing in the judgment of their alignment.
- If a row that's out lines up without one center, no hole is out of line. The centers to measure
  again are exactly those that it lines up without, or, if some of those are off the
  others' axis, just those.
- Otherwise, holes are set aside by the rule in NOTES.md until the rest line up or two are left. The
  suspected centers are exactly those beyond the limit of the rest's axis, or of the common axis if
  that shows none. Another group of holes replaces the rest only if it lines up and is at least as
  large. Only tested: that such a group is found, and which of two tied holes is set aside first.
- A row that's out always has a hole that's out of line or a center to measure again.
- In a row of three or more holes, if there's just one that the others line up without, and it's off
  their axis, no other hole is called out of line. That's the hole that the readings point to, and no
  proof can say that it's the one that was really bored wrong.
- A hole with two or more suspected centers is out of line, unless one center that isn't borne out
  clears it. That happens in just three ways:
  - The center is in a suspected hole, and without it none of this hole's centers would be suspected.
    Exactly those centers are to be measured again.
  - Failing that, some other x and y for the center, or another of the sheet's depths, would put the whole
    row in line. Every such center is to be measured again. An x and y that would leave the row 0.001 over
    the limit may count too.
  - Failing both, the center is in any other hole, and without it another hole would have two or more
    suspected centers and this one none. Exactly those centers are to be measured again.
- Clearing never makes a hole pass, and never stops one from passing.

**Verdicts.** A hole passes only if it's fully measured, has no mistyped diameter, and all its diameters
and centers, with none left out, are within their limits. The row passes exactly when every hole does,
and fails exactly when one does. The exit code is that of the row's verdict, or with `--plan` that of
its answer, unless it's 2, and it's always 2 for a sheet that wasn't checked.

**Remedies,** for a hole that fails and has no doubtful temperature.
- A hole is called oversize exactly when two of its diameters are over the max.
- Otherwise, a hole that's out of line is short of metal if its largest diameter plus twice its
  furthest center's distance is over the max. It's too far off to recut exactly when it's still short
  whichever one of its readings is left out. If not, the readings that the shortage rests on are to be
  measured again. The axis is fitted again without each center that's left out, unless it's borne out.
- A hole can be recut exactly when it has no reading missing or in doubt, isn't pulled off the axis
  by another, and is sure to have enough metal left. The recut starts at the least size within the
  hole's limits that's sure to cover the move to the axis at every measured diameter. Beyond the
  outermost centers, that allows for a hole that's askew. Only tested: that the allowance is enough
  for a straight bore, and which centers are asked for when there isn't the metal for it.
- Other holes hold back "too far off" or "can be recut" in just two ways.
  - If no hole's alignment is in doubt, each of their centers that sets the axis and isn't borne out is
    left out in turn. Any that reverse whether too much metal is gone are named instead.
  - Otherwise, or if none does, the hole waits on exactly those others whose alignment is in doubt, that
    lack a center, or whose metal rests on one that isn't borne out. While there's such a hole, none is recut.

**The report** is only tested: that it prints these findings and remedies, under the right hole, and
its table, wording and order, and the axis that it gives for a recut. So is the speed.

**Plans,** for the exact axis, with each size and distance rounded once.
- There's nothing to cut exactly when the row passes, and a row is only cut if it fails.
- Each hole takes the first step that applies, with the least starting size or weld that will do.
- A hole that's left is within all its limits. Any other cleans up within its planned limits, with the
  skim, at its largest diameter and its furthest center. One that's cut or bushed has no diameter beyond
  its centers.
- If a hole is left, the row is in line once the others' centers are moved onto the axis. Holes that are
  within their limits are only worked if it wouldn't be.
- No set of holes that may be tried has an axis with fewer welds, then bushes, then cuts, and then a
  smaller sum of squared distances. Only tested: which of two tied sets is taken.
- If there's a plan both with and without the same offset on every center, it has the same set of holes
  and the same steps. Only tested: that the offset doesn't change what's to be measured first.
- There's no plan until every hole is fully measured, or while a hole that doesn't fail on size, taper or
  ovality has a doubtful temperature, diameter or center.
- There's no plan while any of the report's doubts is about a center that isn't borne out, under any hole.
  Only tested: that the report has a doubt for each center that it should, in every wording.
- If there's no plan, there's a reading to take or a mistyped diameter to put right.

Only tested, against a model on drawn rows: the rest of what's to be measured first, including the lines
without which there'd be less work, and all that's printed, including the bar's settings. The refusals
and the speed are only tested too.
