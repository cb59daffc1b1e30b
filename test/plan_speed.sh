#!/bin/sh
# The built program, $PROGRAM, has three seconds to plan 12 holes of 5 centers. Each row gets a plan,
# so every axis is tried and every reading is left out. In the first, most axes leave some holes.
set -eu

check() {
  awk -v scatter="$1" -v size="$2" -v every="$3" 'BEGIN {
    print "alignment 0.025"
    print "expansion part=11.5 gauge=11.5"
    print "bar front=0 back=1000000 skim=0.02"
    for (hole = 1; hole <= 12; hole++) {
      print "hole H" hole, "at=" hole * 80000 ".123457 length=100 min=100 max=100.054 taper=0.02 ovality=0.02"
      print "temperature part=20 gauge=20"
      for (depth = 10; depth < 100; depth += 20) {
        n++
        printf "center %d %.6f %.6f\n", depth, scatter * sin(n * n), scatter * cos(n * n * n)
        for (angle = 0; angle < 180; angle += 15) {
          print "diameter", depth, angle, (hole % every == 0 ? size : "100.02")
        }
      }
    }
  }' > sheet

  # This limits processor time, which a busy machine doesn't add to.
  code=0
  (ulimit -t 3; exec "$PROGRAM" --plan sheet) > plan || code=$?
  [ "$code" = 1 ] || { echo "expected exit code 1 within three seconds, but got $code"; exit 1; }
  grep -qx "PLAN: $4" plan
}

check 0.005 99 3 '8 to leave, 4 to cut, 0 to bush, 0 to weld'
check 3 70 1 '0 to leave, 12 to cut, 0 to bush, 0 to weld'
check 999999 101 1 '0 to leave, 0 to cut, 0 to bush, 12 to weld'

# A plan that couldn't be written mustn't look like one that was.
if [ -w /dev/full ]; then
  code=0
  "$PROGRAM" --plan sheet > /dev/full 2> error || code=$?
  [ "$code" = 2 ] || { echo "expected exit code 2, but got $code"; exit 1; }
  grep -q 'the plan was lost' error
fi
