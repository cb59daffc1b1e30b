#!/bin/sh
# Runs the built program, $PROGRAM, on the longer example.
set -eu

tests=$(dirname "$0")
code=0
"$PROGRAM" "$tests/../examples/boom-foot.sheet" > report || code=$?
diff "$tests/boom-foot.report" report
[ "$code" = 1 ] || { echo "expected exit code 1, but got $code"; exit 1; }

# A report that couldn't be written mustn't look like a verdict.
if [ -w /dev/full ]; then
  code=0
  "$PROGRAM" "$tests/../examples/boom-foot.sheet" > /dev/full 2> error || code=$?
  [ "$code" = 2 ] || { echo "expected exit code 2, but got $code"; exit 1; }
  grep -q 'the report was lost' error
fi
