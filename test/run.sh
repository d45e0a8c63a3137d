#!/bin/sh
# Runs the built program, $PROGRAM, on the example. It starts in an empty folder.
set -eu
example="$(dirname "$0")/../examples/living-room.txt"

"$PROGRAM" "$example" a > first
"$PROGRAM" "$example" b > second
cmp first second
diff -r a b
grep -q '^9 frames in a group' first
test "$(grep -cE ' (nail|stud|ANCHOR)$' first)" = 11
