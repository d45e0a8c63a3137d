#!/bin/sh
# Hangs 150 frames, some of them heavy, on the longest wall that a job can have.
set -eu

printf '[wall]\nunits = cm\nsize = 10000 x 300\ngap = 5\nweight limit = 7\nstuds = 20 every 40\n' > job
for i in $(seq 150); do
  printf '[frame Print %d]\nsize = %d x %d\nweight = %d\ndrop = 3\nhooks = 2\nhook spacing = 12\n' \
    "$i" $((20 + i % 7 * 8)) $((20 + i % 5 * 10)) $((1 + i % 9)) >> job
done

"$PROGRAM" job out --tries 20 > plan
grep -q '^150 frames in a group' plan
test "$(grep -cE ' (nail|stud|ANCHOR)$' plan)" = 300
test "$(cat out/sheet-*.svg | grep -c '^<g transform')" = 300
