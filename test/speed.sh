#!/bin/sh
# The built program, $PROGRAM, has one second for 12 holes of 5 centers, however far out they are.
# Every center is scattered, so each of the 60 is tried and every trial sets ten holes aside.
set -eu

for scatter in 3 999999; do
  awk -v scatter=$scatter 'BEGIN {
    print "alignment 0.025"
    print "expansion part=11.5 gauge=11.5"
    for (hole = 1; hole <= 12; hole++) {
      print "hole H" hole, "at=" hole * 80000, "length=100 min=100 max=100.054 taper=0.02 ovality=0.02"
      for (depth = 10; depth < 100; depth += 20) {
        n++
        printf "center %d %.6f %.6f\n", depth, scatter * sin(n * n), scatter * cos(n * n * n)
      }
    }
  }' > sheet

  # This limits processor time, which a busy machine doesn't add to.
  code=0
  (ulimit -t 1; exec "$PROGRAM" sheet) > report || code=$?
  [ "$code" = 1 ] || { echo "expected exit code 1 within a second, but got $code"; exit 1; }
  grep -qx 'FAIL: 0 passed, 12 failed, 0 to recheck' report
done

# Two holes have repeats that are just too far apart for any axis to be near both. For every other
# center, that leaves a thin gap between two discs of values, which the search has to rule out.
awk 'BEGIN {
  print "alignment 0.030"
  for (hole = 1; hole <= 12; hole++) {
    print "hole H" hole, "at=" hole * 300, "length=100 min=100 max=100.054 taper=0.02 ovality=0.02"
    print "center 50 0 0"
    off = (hole == 4 || hole == 8) ? 0.0316 : 0
    for (depth = 10; depth < 100; depth += 80) {
      for (side = -1; side <= 1; side += 2) print "center", depth, side * off * 0.6, side * off * 0.8
    }
  }
}' > sheet

code=0
(ulimit -t 1; exec "$PROGRAM" sheet) > report || code=$?
[ "$code" = 1 ] || { echo "expected exit code 1 within a second, but got $code"; exit 1; }
grep -qx 'FAIL: 0 passed, 2 failed, 10 to recheck' report

# Every diameter has a depth of its own, and each of the 60 centers is tried at all 3,000 of them.
awk 'BEGIN {
  print "alignment 0.025"
  print "expansion part=11.5 gauge=11.5"
  for (hole = 1; hole <= 12; hole++) {
    print "hole H" hole, "at=" hole * 300, "length=100 min=100 max=100.054 taper=0.02 ovality=0.02"
    print "temperature part=20 gauge=20"
    for (depth = 10; depth < 100; depth += 20) print "center", depth, (hole == 7 ? 0.06 : 0), 0
    for (step = 0; step < 250; step++) {
      for (angle = 0; angle <= 90; angle += 90) {
        print "diameter", step * 0.4 + hole / 100, angle, 100.02
      }
    }
  }
}' > sheet

code=0
(ulimit -t 1; exec "$PROGRAM" sheet) > report || code=$?
[ "$code" = 1 ] || { echo "expected exit code 1 within a second, but got $code"; exit 1; }
grep -qx 'FAIL: 11 passed, 1 failed, 0 to recheck' report
