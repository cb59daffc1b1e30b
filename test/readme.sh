#!/bin/sh
# Checks that README.md's examples run as shown, with the built program, $PROGRAM.
set -eu

top=$(dirname "$0")/..
sheet=examples/bucket-pivot.sheet

# Prints the rest of the block in README.md that begins with this line.
shown_after() {
  awk -v first="$1" 'is_in && /^```/ { exit } is_in { print } $0 == first { is_in = 1 }' "$top/README.md"
}

shown_after "$(head -n 1 "$top/$sheet")" > shown
tail -n +2 "$top/$sheet" | diff shown -

for option in "" "--plan "; do
  code=0
  "$PROGRAM" $option "$top/$sheet" > printed || code=$?
  [ "$code" = 1 ] || { echo "expected exit code 1, but got $code"; exit 1; }
  shown_after "\$ tmp/main $option$sheet" | diff - printed
done
