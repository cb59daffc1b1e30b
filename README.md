# Bores Out of Line

A line boring crew recuts the worn holes that carry an excavator's hinge pin, and all the holes in a
row must share one axis. This command checks the crew's sheet of measurements. It corrects each
diameter for heat, fits an axis through the centers, and tests each hole for size, taper, ovality and
alignment. It tells a bad hole from a single doubtful reading, so that a slip of the pen doesn't get
metal cut or welded.

It gives two kinds of answer. The **report** says what's out of tolerance, what to measure again,
what can be recut and where too much metal is gone. The **plan** says how to bore the whole row with
one setting of the bar. Read the [limits](#limits) before you cut by either of them.

To build the program as `tmp/main`, run `stet build` in this folder.

## Writing a sheet

A sheet is a text file with one item on each line. Lengths are in mm, angles are in degrees and
temperatures are in °C. A `#` starts a comment. This is [examples/bucket-pivot.sheet](examples/bucket-pivot.sheet):

```
# Bucket pivot, before the finishing cut.
alignment 0.030
expansion part=11.7 gauge=11.5
bar front=-150 back=1100 skim=0.020

hole left at=0 length=90 min=130.000 max=130.063 taper=0.025 ovality=0.020
temperature part=24 gauge=21
diameter 10  0 130.036
diameter 10 90 130.039
diameter 80  0 130.033
diameter 80 90 130.038
center 10 0.102 -0.048
center 45 0.104 -0.050
center 80 0.105 -0.049

hole middle at=420 length=90 min=130.000 max=130.063 taper=0.025 ovality=0.020
temperature part=31 gauge=21
diameter 10  0 129.841
diameter 10 90 129.846
diameter 80  0 129.838
diameter 80 90 129.844
center 10 0.121 -0.057
center 45 0.124 -0.060
center 80 0.123 -0.058

hole right at=840 length=90 min=130.000 max=130.063 taper=0.025 ovality=0.020
bush min=132.000 max=132.063
temperature part=24 gauge=21
diameter 10  0 130.212
diameter 10 90 130.220
diameter 80  0 130.207
diameter 80 90 130.216
center 10 0.139 -0.066
center 45 0.138 -0.069
center 80 0.142 -0.068
```

The first three kinds of line are for the whole row. The rest belong to the `hole` line above them.

| Line | What it says |
|-|-|
| `alignment LIMIT` | A center may be this far from the common axis, in any direction. |
| `expansion part= gauge=` | The part and the gauge grow this much with heat, in µm/m/K. Write it before any temperature. |
| `bar front= back= skim=` | The boring bar's bearings are at these places along the row, and the skim is the least that it can cut. Only a plan uses this line. |
| `hole NAME at= length= min= max= taper= ovality=` | A hole's front face is `at` this place along the row, and its depths run on from there. The last four values are its limits. |
| `bush min= max=` | The hole may be bored to these limits instead, to take a bush. A hole may list several, smallest first. Only a plan uses them. |
| `temperature part= gauge=` | The diameters below were taken at these temperatures, until the next such line. Each hole needs its own. |
| `diameter DEPTH ANGLE SIZE` | The gauge read this size at this depth and angle. |
| `center DEPTH X Y` | At this depth, the hole's center is this far from a beam or a wire that all the holes share. |

A hole is fully measured when it has diameters and a center in both its front third and its back
third, two angles that are at least 45° apart, and a diameter at each of its angles at each of its
depths. It's best to take three centers in each hole, with the outer ones close to the faces, and to
use the same depths throughout the sheet.

## Running the report

Give the program the sheet's file. With no file, it reads standard input.

```
$ tmp/main examples/bucket-pivot.sheet
FAIL: 1 passed, 2 failed, 0 to recheck

Hole    Verdict  Smallest  Largest  Taper  Ovality  Off axis
left    PASS      130.028  130.034  0.003    0.005     0.001
middle  FAIL      129.823  129.831  0.003    0.006     0.003
right   FAIL      130.202  130.215  0.005    0.009     0.002

Sizes are in mm at 20 °C. The common axis runs from x=0.103 y=-0.048 at 10 to x=0.141 y=-0.068 at 920.

Out of tolerance
  middle: undersize, min 130.000: 129.823 at depth 80, 0° (line 20)
  right: oversize, max 130.063: 130.215 at depth 10, 90° (line 30)

Too much metal gone
  right: 130.207 at depth 10, 0° (line 29) is 0.144 over the max
  right: 130.215 at depth 10, 90° (line 30) is 0.152 over the max
  right: 130.202 at depth 80, 0° (line 31) is 0.139 over the max
  right: 130.211 at depth 80, 90° (line 32) is 0.148 over the max

Can be recut
  middle: to between 130.000 and 130.063, on its present center
```

[examples/boom-foot.sheet](examples/boom-foot.sheet) has more wrong with it. [Its report](test/boom-foot.report)
also shows a hole that's out of line and a reading to measure again.

Each size is corrected to 20 °C, as size × (1 + gauge's α × (gauge's T − 20)) ÷ (1 + part's α ×
(part's T − 20)). **Taper** is the largest difference between diameters at one angle, and **ovality**
is the largest at one depth. The **common axis** is the least-squares line through every center, and
**Off axis** is the distance of the hole's furthest center from it.

| Verdict | Exit code | Meaning |
|-|-|-|
| PASS | 0 | The hole is fully measured, and every reading is within its limits. |
| FAIL | 1 | The hole has a fault that doesn't rest on any one diameter or center. |
| RECHECK | 3 | A reading is doubtful, missing or mistyped, or another hole pulls the axis away from this one. |

The row fails if any hole does, and passes only if they all do. The exit code is that of the row's
verdict, or 2 if the sheet can't be read or the answer can't be written.

### When the report asks for more

**Measure again** lists the doubtful readings. A diameter or a center is doubtful if a fault would go
away without it, even if it's only 0.001 over the limit. A center can be listed under another hole
than its own. Add each new reading as another line under its own hole, with a new temperature line if
that has changed. If it agrees with the old one, the fault is usually confirmed, or you're asked for
the reading that it's compared with. If it shows that the old one was a slip, take the wrong line out
yourself, since the program never drops a reading to make a hole pass.

A center is *borne out* once a repeat at the same depth is no further from it than the alignment
limit. A center that's listed here and isn't borne out is *open*.

A temperature line is doubtful if the part and the gauge are more than 20 °C apart, unless another
temperature line of that hole has both figures within 3 °C of it. The hole's sizes aren't judged until
that's settled. If the part really was that hot, add a second line.

**Not measured yet** lists the readings that are missing.

**Waiting on other holes** lists the holes that can't be judged or advised on until others are seen
to. The other holes' centers set the axis that a hole is cut on, so nothing is recut while any center
is open or missing.

**Left out as mistyped** lists each diameter whose corrected size is less than a fifth of its hole's
min or more than five times its max, as when a decimal point is misplaced or the size is in inches.
The hole is judged on its other diameters, but it doesn't pass until you correct that line or take
it out.

## Running the plan

With `--plan`, the program picks one axis to bore the whole row on, and says what each hole then needs.
The sheet must have a `bar` line, and at most twelve holes.

```
$ tmp/main --plan examples/bucket-pivot.sheet
PLAN: 1 to leave, 1 to cut, 1 to bush, 0 to weld

Set the bar to x=0.095 y=-0.045 at -150 and x=0.149 y=-0.072 at 1100.
  left: leave
  middle: cut to between 130.000 and 130.063
  right: cut for a bush to between 132.000 and 132.063
```

A hole that's within all its limits is left, so long as the row will then be in line. Any other has to
be bored to at least its *clean-up size*, which is its largest diameter, plus twice the skim, plus twice
its furthest center's distance from the axis. It's cut if its max is enough for that, or else cut for
the first bush whose max is, or else welded and then cut. The plan takes the axis with the fewest
welds, then the fewest bushes, and then the fewest cuts.

| First line | Exit code | Meaning |
|-|-|-|
| `PLAN: nothing to cut` | 0 | The row passes. |
| `PLAN: 1 to leave, …` | 1 | Set the bar as it says, and give each hole its step. |
| `NO PLAN: measure first` | 3 | Take the readings that it lists, put right any that are mistyped, and run it again. |

[NOTES.md](NOTES.md) has the finer rules of both the report and the plan.

## Limits

### Mistakes on the sheet that can go unseen
- A sheet that's cut short after a whole hole can pass, so check that the table has every hole.
- Each hole's `at=`, the limits and the expansions are trusted.
- A slip in a temperature goes unseen if it leaves the part and the gauge within 20 °C of each other.
  It moves all the diameters below it alike: `part=37` for 27 takes 0.012 off a 100 mm hole in steel.
- A small typing slip, such as 103.034 for 130.034, is taken for a reading. And a real diameter that's
  under a fifth of its hole's min is taken as mistyped, so a small pilot hole can't be planned.
- A center's mistyped depth is only caught if some diameter or center line gives the true one. In a
  row that's only just in line, 4.7 for 47 can fail a sound hole and get it welded, unless another
  line has 47.

### Verdicts that can mislead
- A hole is judged only where it was measured. One that's askew is further off at its faces than at its
  centers.
- A repeat that agrees with a doubted center can turn RECHECK into PASS, since the two pull the axis
  toward them.
- If a hole has only two centers and something else is wrong in the row, the sheet often can't tell a
  slip from a hole that's askew, and a sound hole can fail.
- Rarely, a slip beside a slightly displaced hole still fails a sound one, even with three centers each.
- Of three holes, the wrong one can be blamed, since any two nearly line up. A sound hole may then be
  sent for welding, though moving it does straighten the row. The same can happen to four holes in two
  pairs.
- If several holes of a longer row are displaced, the report blames the fewest that it finds, which
  needn't be those that were bored wrong.
- A hole that's already bored for its bush fails, and can be planned for a weld, until it's given the
  bush's limits. Write them on its `hole` line, and take out that `bush` line and any smaller one.

### Cutting by the report or the plan
- The report and the plan can weld different holes, and neither says that they disagree.
- The report's recut ignores the skim, so it can ask for a finer cut than the bar can make.
- Don't set the bar for a recut by the common axis, which the hole that's out of line has dragged. Use
  the x and y that the recut gives for the hole's two faces.
- A plan tries only the least-squares axis of each set of holes, and never welds one hole on the axis of
  just one other. Some other axis may take less work. Of two close holes, both can be welded where one
  would do.
- A slip in a rough hole, which is one that fails on size, taper or ovality, can cost a weld. A wild
  diameter can also thicken a weld with no warning, so read the report's "Measure again" before you cut.
- A slip in a displaced hole can cost a weld too, even if that hole isn't rough.
- A weld is only worked out between the hole's centers. If the hole is askew, it takes more near its faces.
- Keep the row between the bar's bearings, which the program doesn't check. Rounding the bar's settings
  moves the axis by less than 0.001 between them, but by more the further it is beyond them.

### Speed
A row of twelve holes with five centers each is checked within a second, however far out it is, and
planned within three. A far longer row that's out of line can be slow: 100 holes of 10 centers take
about a minute if two are displaced.

## What's proved and what's only tested

What's proved holds for every sheet, so long as the run ends without a crash. That no run crashes is
only tested, though an overflow is checked for as the program runs, and would stop it. The rules that
are named here are in [NOTES.md](NOTES.md).

**One wrong reading.** It's proved that one wrong diameter can't fail a good row or get it cut, and nor
can a wrong x and y for one center that isn't borne out. The same is proved of such a center's depth, if
another line of the sheet gives the true one.

**Reading the sheet.** It's proved that a sheet that's accepted has exactly the holes, bar, bushes and
readings that were written, with their values, and that each diameter has the latest temperatures of its
own hole. Only blank lines and comments are passed over. Which sheets are accepted or refused, and the
messages, are only tested.

**Mistyped diameters.** It's proved that exactly those beyond the bounds are left out, that each is
recorded with its line, and that their sizes make no difference to the hole that's judged. That hole
never passes, and isn't recut or planned until it has a real reading in each of their places. It's only
tested that the list is printed, and that a mistyped size changes no other line. The paragraphs below
speak of the other diameters.

**Sizes and temperatures.** It's proved that a corrected size is the whole micrometer nearest to the
formula's exact value, and that exactly the doubtful temperature lines are doubted. A hole that has one
never passes, fails only for being out of line, and gets no advice on its metal. Any other fails on size,
taper or ovality exactly when that fault is still there whichever one diameter is left out. Which
diameters are quoted or asked for again, and which missing readings are listed, is only tested.

**Alignment.** These things are proved:
- No line is closer to the centers, by least squares, than the common axis. A center's distance from an
  axis is exact, and then rounded once.
- Adding the same offset to every center changes nothing in the judgment of their alignment.
- A row that's out always has a hole that's out of line or a center to measure again. If it lines up
  without one center, no hole is out of line.
- The suspected centers are those that the rule on *blame* gives, with two gaps. Which of two tied holes
  is set aside first is only tested. So is the choice of a group in place of the rest, though it's proved
  that such a group lines up and is at least as large.
- A hole with two or more suspected centers is out of line exactly when the rule on *clearing* doesn't
  clear it, and a cleared hole is given just the centers of the first way that does. Clearing never makes
  a hole pass, or stops one from passing.
- In a row of three or more holes, if there's just one that the others line up without, and it's off
  their axis, no other hole is called out of line. No proof can say that it's the one that was really
  bored wrong.

**Verdicts.** It's proved that a hole passes only if it's fully measured and all its diameters and
centers, with none left out, are within their limits. The row's verdict follows from the holes', and the
exit code is that of the verdict or the plan's answer, unless it's 2. It's always 2 for a sheet that
wasn't checked.

**Advice on metal.** For a hole that fails and has no doubtful temperature, these things are proved:
- It's called oversize exactly when two of its diameters are over the max.
- It's only called too far off to recut if it's short of metal whichever one of its readings is left out.
  If some do decide that, exactly those are asked for.
- It's only recut if none of its readings is missing or in doubt, and it's sure to have the metal. The
  recut starts at the least size within its limits that covers the move at every measured diameter. It's
  only tested that the allowance beyond its outermost centers is enough for a straight bore, and which
  centers are asked for when there isn't the metal for it.
- Either advice is given whenever it applies, unless one center of another hole would reverse it, or the
  hole has to wait. It waits on exactly those other holes whose alignment is in doubt, that lack a center,
  or whose metal rests on a center that isn't borne out.

**Plans.** For the exact axis, with each size and distance rounded once, these things are proved:
- There's nothing to cut exactly when the row passes, and a row is only cut if it fails.
- Each hole takes the first step that applies, with the least starting size or weld that will do.
- A hole that's left is within all its limits. Any other cleans up within its planned limits, with the
  skim, at its largest diameter and its furthest center. One that's cut or bushed has no diameter beyond
  its centers.
- If a hole is left, the row is in line once the others' centers are moved onto the axis. Holes that are
  within their limits are only worked if it wouldn't be.
- No set of holes that may be tried has a better axis. Which of two tied sets is taken is only tested.
- If there's a plan both with and without the same offset on every center, it has the same set of holes
  and the same steps. It's only tested that the offset doesn't change what's to be measured first.
- There's no plan until every hole is fully measured, or while a hole that isn't rough has a doubtful
  temperature, diameter or center. Nor is there one while any of the report's doubts is about a center
  that isn't borne out. It's only tested that the report doubts each center that it should.
- If there's no plan, there's a reading to take or a mistyped diameter to put right. The rest of what's
  to be measured first is only tested, against a slow model on drawn rows.

**Everything that's printed is only tested.** That covers the table, the wording and order of the lines,
the hole that each is under, the axis that's given for a recut, and the bar's settings. The refusals of
`--plan` and the speed are only tested too.

To check all of this, run `stet prove --thorough` and then `stet test --thorough --scripts`.
