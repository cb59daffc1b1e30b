# Reviews

## 2027-01-09, at 3f8e8b8: one bug

### Bug: one center's mistyped depth fails a good row, and the plan welds a sound hole

    alignment 0.030
    expansion part=11.7 gauge=11.5
    bar front=-150 back=1400 skim=0.005
    hole A at=0 length=90 min=130.000 max=130.063 taper=0.025 ovality=0.020
    temperature part=20 gauge=20
    diameter 10 0 130.030
    diameter 10 90 130.030
    diameter 80 0 130.030
    diameter 80 90 130.030
    center 10 0.010 0
    center 45 0.013 0
    center 80 0.052 0
    hole B at=120 length=90 min=130.000 max=130.063 taper=0.025 ovality=0.020
    temperature part=20 gauge=20
    diameter 10 0 130.030
    diameter 10 90 130.030
    diameter 80 0 130.030
    diameter 80 90 130.030
    center 10 0.153 0
    center 4.5 0.188 0
    center 80 0.167 0

Line 20 has 4.5 for 45. With 45, the row passes, and `--plan` says "nothing to cut".

**The right answer** is RECHECK with a center to measure again, and no plan, both with exit 3. By rules 4
and 11 of NOTES.md, one wrong center that isn't borne out never fails a row that would otherwise pass,
or gets it cut. This one has no repeat. The positions that the owner trusts are, in README.md, each
hole's `at=`, and not the depths of its readings.

**The program** exits with 1 both times, and lists nothing to measure again. The report says FAIL, that B
is out of line, and under "Too much metal gone", "B: boring it on the axis takes it to 130.156". The plan
says "B: weld on 0.083 or more, then cut to between 130.000 and 130.063".

It's rare. Of 150,000 drawn rows that passed within 0.003 of the limit, 113 failed with some one depth
mistyped, in rows of two, three and four holes. The commonest slip was 8 for 80. For example, give A's
centers an x of -0.018, 0.074 and 0.107, and B's 0.127, 0.149 and 0.228. At depths 10, 45 and 80 the row
passes, 0.027 off at worst. With B's last depth typed as 8, B fails.

### For the owner to decide
These follow the tickets or NOTES.md, but could hurt a crew. Each is the sheet above with B at 600, and
with every center at 0 0 and at depth 10, 45 or 80, except as it says.

1. **A plan sets the bar by a center that the report doubts, and doesn't say so.** Make every diameter
   130.500, and A's last x 1.2. The report asks for that center again. The plan has no warning, and sets
   the bar to x=0.489 and -0.416, where 0 and 0 are right. Both holes are worn, as is usual before a
   repair, and README.md warns only that a slip can cost a weld.
2. **A wild diameter sets a weld's thickness.** Make A's diameters 130.500, with one typed as 310.500.
   The plan says "weld on 90.255 or more", for 0.255, and asks for nothing.
3. **A hole is recut or left though a whole depth of it is mistyped.** Make A's diameters 129.900, and add
   1302.50 and 1302.60 at depth 45. The report and the plan list both, but say to cut A, and don't ask for
   that depth. Typed rightly, as 130.250 and 130.260, they call for a weld. If A's other diameters are
   good and B needs a cut, the plan says "A: leave". (That's the second open question in NOTES.md.)
4. **A repeat that agrees can turn RECHECK into PASS.** With A's middle x at 0.050, that center is asked
   for again. Repeat it exactly, and the row passes, since the two pull the axis toward them. Every center
   is then within the limit of that axis, but README.md says that the fault is confirmed.
5. **A sheet that's cut short can pass.** examples/boom-foot.sheet fails, but passes as a row of one hole
   if it ends after its first hole, even in the middle of the last number.

The limits that the owner has settled are as README.md gives them. With A at 130.080, `part=37` for 27
passes an oversize hole. A wrong `at=`, or a slip in a hole with two centers when another hole is
displaced, gets a sound hole called too far off to recut. An askew hole passes, or gets too thin a weld,
if its centers are far from its faces. A pilot hole of 25 mm can't be planned.

### What else was tried, and found right
- The 31 given cases. Sizes on and beside both bounds for a mistyped diameter. Odd numbers, names, line
  ends and encodings. A sheet given twice, the program's own output, a link, a folder and a full disk.
- 4,000 drawn rows with mistyped diameters, against the same sheets without those lines. Each was listed
  with its line, no such row passed, and the figures, advice and plans were otherwise the same.
- 6,850 passing rows with a slip in one size, x or y, with and without a true repeat. None failed.
- 6,000 rows on which every reading that was asked for was added. All settled within eight rounds.
- 1,695 printed plans, and the printed recuts of 263 rows, worked through by a separate calculation. Every
  hole cleaned up at its centers, and every planned row ended in line.
- 6,000 sheets with values at the ends of their ranges. Nothing crashed.
- Speed. Rows of up to twelve holes with five centers took at most 0.2 s, and 0.4 s to plan. A hole with
  13,000 diameters took 1.3 s. Fifty scattered holes took 13 s, and twelve with an alignment limit of 3 m
  took 1 s.

## 2027-01-09, at c448828: two more bugs

The program is the same as in the review above, whose bug is still open. That review tried slips in good
rows. This one tried rows that have a real fault too, and rows that are only partly measured.

Every sheet below is this one, with B, C and D written like A but at 420, 900 and 1320, except as it says.

    alignment 0.030
    expansion part=11.7 gauge=11.5
    bar front=-150 back=1600 skim=0.005
    hole A at=0 length=90 min=130.000 max=130.063 taper=0.025 ovality=0.020
    temperature part=20 gauge=20
    diameter 10 0 130.030
    diameter 10 90 130.030
    diameter 80 0 130.030
    diameter 80 90 130.030
    center 10 0 0
    center 45 0 0
    center 80 0 0

### Bug 1: one slip sends a sound hole to be welded, in place of the one that's displaced

Give all of B's centers an x of 0.060. Then misread C's middle x (line 29) as 0.040.

**The right answer** doesn't fail A, and asks for line 29 again. With 0 there, or with that line taken out,
A passes and B fails. README.md says that FAIL is "a fault that doesn't rest on any one diameter or
center", and the owner has settled that a center is doubtful if a fault would go away without it. None of
README.md's limits applies: there are four holes with three centers each, and only one is displaced.

**The program** fails A and not B, passes C, and lists nothing to measure again. It says "A: boring it on
the axis takes it to 130.202", under "Too much metal gone". The plan says "A: weld on 0.106 or more" and
"B: leave". If B's diameters are 129.900, the report still condemns A, though without the slip it only
recuts B, and nothing needs a weld.

In 27,323 drawn rows of four to six holes, each with one hole displaced and one slip of 0.030 to 1.000,
this happened 362 times. All but two of those slips were 0.060 or less. Here, 0.035 to 0.058 all do it.
The program does follow NOTES.md's rule on which centers to try, so that rule and README.md disagree.

### Bug 2: a recut is advised while another hole has a center to measure again

Keep only A and B, with B at 120. Make A's diameters 129.500 and B's 129.950. Give A's centers an x of
0.400, and then misread the middle one (line 11) as -0.800.

**The right answer** has no advice on cutting B until line 11 is settled. README.md says that "the report
doesn't say to recut a hole … while another hole has a center to measure again", and NOTES.md says so too.
Here that center decides it. With 0.400, the report says "B: boring it on the axis takes it to 130.214".

**The program** prints both of these. (`--plan` rightly gives no plan.)

    Can be recut
      B: to between 130.000 and 130.063, on its present center

    Measure again
      A: line 11: without it, there'd be enough metal to recut

The two came together in 698 of 5,040 rows of two or four undersize holes, with a slip in a displaced one.
Only in 12, all of two close holes, did the true reading leave the recut hole short of metal. The ticket
that asked for the wait (2ea66f8) named only lines that begin "the center at depth".

### For the owner to decide
These follow the tickets or NOTES.md, but could hurt a crew.

1. **A recut is advised before the other holes have been measured.** Make A's diameters 129.950 and its x's
   0.100, and leave out B's centers. The report asks for those, but says to recut A "on its present center".
   Once they're added, it says that too much metal is gone from A. `--plan` waits for them.
2. **The report and the plan weld different holes.** Make A's x's 0.100, with no slip. The report condemns A,
   but the plan leaves A and welds B, which is exactly in line with C and D. Either straightens the row, but
   the plan tilts the pin, and nothing says that the two disagree.
3. **A hole that's been bored for its bush is welded.** Give B `bush min=132.000 max=132.063`, and diameters
   of 132.055, as after following a plan. The report fails it, and the plan says "weld on 1.033 or more".
4. **A slip in a displaced hole can cost a weld, even if the hole isn't rough.** Make C's diameters 129.700
   and D's x's 0.100, and the plan only cuts C. Type D's middle x as 1.000, and it also says "D: weld on
   1.020 or more". Neither it nor the report asks for that center, which is 0.900 from its neighbors.
5. **Of four holes, the wrong one can be blamed too.** README.md warns only of three. Put the holes in two
   pairs, at 0, 120, 1200 and 1320, with x's of 0.100, 0, 0.010 and -0.010. B is condemned, and not A.
6. **Of two close holes, both are welded where one would do.** Keep only A and B, with B at 120 and its x's
   0.500. The plan welds both, and sets the bar 5.327 off at its back bearing. A's own axis isn't tried.
7. **The report's recut ignores the skim.** Make B's diameters at depth 80 130.062. The report says to recut
   it "to between 130.062 and 130.063", which the sheet's bar can't do. The plan welds it.

### What else was tried, and found right
- 20,000 drawn rows with several faults, each also shuffled and measured from the other end. The verdicts
  and the holes to recut or weld were the same. Turning and tilting the reference line changed two, both
  within the 0.002 in which the owner accepts either answer.
- 4,548 of those reports had a recut for every hole that failed. Worked as printed, every row then passed.
- Odd arguments, such as two sheets, an empty name or a misspelled `--plan`, and a closed input or output.
- Speed. Four holes with 200 centers each took 1.5 s. Of 400 drawn rows of twelve holes with five
  centers, and limits up to 0.500, the slowest took 0.2 s, and 0.4 s to plan.
