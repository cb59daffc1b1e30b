#!/bin/sh
# Runs the built program, $PROGRAM, on a sheet far larger than a crew would write: 100 holes, each
# with 360 diameters and 10 centers. Hole 50 is displaced, and hole 70 has one wild diameter.
set -eu

awk 'BEGIN {
  print "alignment 0.025"
  print "expansion part=11.5 gauge=11.5"
  for (hole = 1; hole <= 100; hole++) {
    print "hole H" hole, "at=" hole * 200, "length=100 min=100 max=100.054 taper=0.02 ovality=0.02"
    print "temperature part=25 gauge=21"
    for (depth = 5; depth < 100; depth += 10) {
      print "center", depth, (hole == 50 ? "0.3" : "0"), 0
      for (angle = 0; angle < 180; angle += 5) {
        is_wild = hole == 70 && depth == 45 && angle == 90
        print "diameter", depth, angle, (is_wild ? "100.3" : "100.03")
      }
    }
  }
}' > sheet

code=0
"$PROGRAM" sheet > report || code=$?
[ "$code" = 1 ] || { echo "expected exit code 1, but got $code"; exit 1; }
grep -qx 'FAIL: 98 passed, 1 failed, 1 to recheck' report
grep -q '^H50  *FAIL' report
grep -q '^  H70: 100.295 at depth 45, 90°' report

# With every size in inches, all 36,000 diameters are listed, and no hole fails on them.
awk '$1 == "diameter" { $4 = "3.938" } { print }' sheet > inches
code=0
"$PROGRAM" inches > report || code=$?
[ "$code" = 1 ] || { echo "expected exit code 1, but got $code"; exit 1; }
grep -qx 'FAIL: 0 passed, 1 failed, 99 to recheck' report
[ "$(sed '1,/^Left out as mistyped$/d' report | grep -c ': 3.938 at depth')" = 36000 ]
