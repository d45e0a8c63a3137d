#!/bin/sh
# Runs the built program, $PROGRAM, on the example. It starts in an empty folder.
set -eu
example="$(dirname "$0")/../examples/living-room.txt"

"$PROGRAM" "$example" > first
"$PROGRAM" "$example" > second
cmp first second
grep -q '^9 frames in a group' first
test "$(grep -cE ' (nail|stud|ANCHOR)$' first)" = 11
